// Gives each leg of a trip its own setting.
import ./advice { Advice }
import ./calendar { Dates }
import ./hourly { Period }
import ./house { House }
import ./model { Percent }
import ./rules
import ./units { Setting }
import ./weather { Coverage, Weather }

pub data Leg {
  dates: Dates,
  advice: Advice,      // For the weather in the leg's window.
  coverage: Coverage,  // Of its own dates.
}

pub data Schedule { trip: Dates, legs: List<Leg> }

pub fn plan(house: House, trip: Dates) -> Schedule {
  // Each leg's advice is right for its window, and is never above the main recommendation.
  claim every leg in result.legs {
    house.on(leg.dates.window()).is_right(leg.advice, house.exposures())
  }

  claim every leg in result.legs {
    if house.advise().setting is some(overall) {
      leg.advice.setting is some(setting) and setting <= overall
    }
  }

  // Each hour on the trip's dates is in exactly one leg, which counts it as supplied or missing.
  claim every hour: Int {
    result.legs.count(leg => leg.dates.includes(hour)) == Int(trip.includes(hour))
  }

  claim every leg in result.legs { house.weather.has_coverage(leg.dates, leg.coverage) }

  Schedule { trip, legs: trip.legs().map(dates => plan_leg(house, dates)) }
}

fn plan_leg(house: House, dates: Dates) -> Leg {
  claim house.on(dates.window()).is_right(result.advice, house.exposures())
  claim if house.advise().setting is some(overall) {
    result.advice.setting is some(setting) and setting <= overall
  }

  claim result.dates == dates and house.weather.has_coverage(dates, result.coverage)

  Leg { dates, advice: house.on(dates.window()).advise(), coverage: house.weather.coverage(dates) }
}

pub fn first_leg_without_weather(weather: Weather, trip: Dates) -> Dates? {
  trip.legs().first_where(dates => weather.on(dates).size() == 0)
}

// Returns each leg's setting, or none if some leg has no safe one.
pub fn Schedule.settings(self) -> List<Setting>? {
  var settings = List<Setting>()
  for leg in @legs { settings.push(try leg.advice.setting) }
  settings
}

// Returns what each leg's setting would be if this one spot were insulated.
pub fn Schedule.after_insulating(self, house: House, spot: Size, cut: Percent) -> List<Setting> {
  require spot < house.spots.size, @legs.all(leg => leg.advice.setting is not none)

  claim result.size == @legs.size
  claim every at, leg in @legs {
    rules.is_lowest_safe(
      result[at],
      house.weather.on(leg.dates.window()),
      house.insulated(spot, cut),
      house.goal,
    )
  }

  claim every setting in result {
    if house.advise().setting is some(overall) { setting <= overall }
  }

  @legs.map(leg => {
    house.on(leg.dates.window()).after_insulating(spot, cut).setting
      else panic("insulating never takes a safe setting away")
  })
}

// Every year's legs, in time order.
pub fn Schedule.periods(self, house: House) -> List<Period> {
  periods = @legs.flat_map(leg => {
    setting = leg.advice.setting_shown(house.goal)
    leg.dates.spans_in(house.weather.span).map(span => Period { span, setting })
  })

  periods.sorted_by(period => period.span.first)
}
