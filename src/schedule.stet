// Gives each leg of a trip its own setting.
import ./advice { Advice }
import ./calendar { Dates }
import ./house { House }
import ./weather { Weather }

pub data Leg {
  dates: Dates,
  advice: Advice,  // For the weather in the leg's window.
  hours: Size,     // How many hours on its own dates have a temperature, and how many don't.
  missing: Int,
}

pub data Schedule { trip: Dates, legs: List<Leg> }

pub fn plan(house: House, trip: Dates) -> Schedule {
  Schedule { trip, legs: trip.legs().map(dates => plan_leg(house, dates)) }
}

fn plan_leg(house: House, dates: Dates) -> Leg {
  hours = house.weather.on(dates).size()
  Leg {
    dates,
    advice: house.on(dates.window()).advise(),
    hours,
    missing: dates.spans_in(house.weather.span).sum(span => span.size()) - hours,
  }
}

pub fn first_leg_without_weather(weather: Weather, trip: Dates) -> Dates? {
  trip.legs().first_where(dates => weather.on(dates).size() == 0)
}
