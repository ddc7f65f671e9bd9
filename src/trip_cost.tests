import ./search { Goal }
import ./units { Degrees }
import ./weather { Observation, Span }

fn dates(text: Str) -> Dates { Dates.read(text) else panic("the dates are good") }

// Each year's temperatures are for the first hours of its trip.
fn house_of(trip: Dates, years: [(Int, List<Degrees>)], price: Price = 24.0) -> House {
  observations = years.flat_map(((year, temperatures)) => {
    first = trip.in_year(year).first
    List.filled_by(temperatures.size, at => Observation {
      hour: first + at,
      outdoor: temperatures[at],
      wind: none,
    })
  })

  span = Span { first: observations[0].hour, last: observations[observations.size - 1].hour }
  House(:us, :unstated, Weather(observations, span), [], Goal { limit: 37.0, highest: 90 }, price)
}

fn steady(hours: Size, outdoor: Degrees) -> List<Degrees> { List.filled(hours, outdoor) }

test "a trip needs nine tenths of its calendar hours, with 29 February among them" {
  trip = dates("02-24:03-05")
  house = house_of(trip, [
    (2020, steady(237, 40.0)),
    (2021, steady(215, 40.0)),
    (2022, steady(216, 40.0)),
    (2024, steady(238, 40.0)),
    (2025, steady(215, 40.0)),
  ])
  expect full_trips(house.weather, trip)?.years == [2022, 2024]
}

test "each hour is priced at its leg's setting, in the year that the trip left" {
  trip = dates("12-31:01-01")
  house =
    house_of(trip, [(2020, steady(48, 40.0)), (2021, steady(44, 30.0)), (2022, steady(43, 0.0))])
  expect full_trips(house.weather, trip)?.bill(house, [50, 41])
    == TripBill { average: 482.0, dearest: TripCost { year: 2021, cost: 700.0 } }
}

test "the earliest wins a tie, but not if it's a tenth of a degree warmer for an hour" (
  tenths: u8,
  swing: u8,
  cents: u8,
) {
  trip = dates("01-15:01-15")
  even = steady(24, F32(tenths) / 10.0)
  uneven = steady(12, F32(Int(tenths) - swing) / 10.0) + steady(12, F32(Int(tenths) + swing) / 10.0)
  (earlier, later) = if each(true, false) { (even, uneven) } else { (uneven, even) }

  is_tie = each(true, false)
  var first = copy earlier
  if not is_tie { first[0] += 0.1 }
  house = house_of(trip, [(2020, first), (2021, later)], F32(Int(cents) + 1) / 100.0)
  expect full_trips(house.weather, trip)?.bill(house, [70]).dearest.year
    == if is_tie { 2020 } else { 2021 }
}
