// What a trip's heating costs in each year that has enough weather.
import ./calendar { Dates }
import ./cost { Price }
import ./house { House }
import ./units { Setting }
import ./weather { Weather }

// The years are those in which a full trip leaves, in order.
pub data FullTrips { trip: Dates, years: List<Int> } where years.size > 0

pub fn full_trips(weather: Weather, trip: Dates) -> FullTrips? {
  var years = List<Int>()
  for year in trip.year_at(weather.span.first)..=trip.year_at(weather.span.last) {
    span = trip.in_year(year)
    if cost.is_full(weather, span.first, span.last + 1) { years.push(year) }
  }

  if years.is_empty() { none } else { FullTrips { trip, years } }
}

pub data TripCost { year: Int, cost: F64 }
pub data TripBill { average: F64, dearest: TripCost }

// There's a setting for each of the trip's legs.
pub fn FullTrips.bill(self, house: House, settings: [Setting]) -> TripBill {
  require settings.size == @trip.legs().size

  legs = @trip.legs()
  costs = @years.map(year => {
    var sum = 0.0
    for at, leg in legs {
      span = leg.in_year(year)
      sum += cost.between(house.weather, span.first, span.last + 1, settings[at], house.price())
    }

    TripCost { year, cost: sum }
  })

  TripBill {
    average: costs.sum(each => each.cost) / F64(costs.size),
    dearest: dearest(costs, @trip, house.price()),
  }
}

// Hours are priced in F32s, so trips that cost the same can seem this many degrees apart.
const rounding = 0.00002

// Returns the earliest of a tie, which rounding mustn't break.
fn dearest(costs: [TripCost], trip: Dates, price: Price) -> TripCost {
  top = costs.max_by(each => each.cost) else panic("some trip is full")
  days = F64(trip.in_year(top.year).size()) / 24.0
  costs.first_where(each => top.cost - each.cost <= rounding * days * F64(price))
    else panic("the dearest ties with itself")
}
