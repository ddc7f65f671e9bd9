import ./pieces
import ./plain
import ./samples
import ./weather { Observation, Span }
import ./weather_file

fn is_close(estimate: F64, expected: F64) -> Bool {
  (estimate - expected).abs() <= expected * 1e-5 + 1e-9
}

test "costs agree with the plain version" (seed: u16, size: u8, setting: Setting, price: Price) {
  hours = samples.hours(seed, size)
  costs = hourly(hours.outdoor, setting, price)
  expected = hours.outdoor.map(outdoor => plain.cost(setting, outdoor, price))
  expect costs.size == expected.size
  for at, cost in costs { expect is_close(F64(cost), expected[at]) }

  observations =
    List.filled_by(size, hour => Observation { hour, outdoor: hours.outdoor[hour], wind: none })
  weather = Weather(observations, Span { first: 0, last: size })
  expect is_close(total(weather, 0, size, setting, price), expected.sum())
}

test "any stretch of scanned weather costs what the plain version says, in either units" (
  seed: u16,
  from: u8,
  thermostat: units.Units,
  setting: Setting,
  price: Price,
) {
  text = samples.weather_text(seed, 80)
  weather =
    pieces.parse(text, samples.conventions(thermostat), 500) else panic("the weather is good")
  hours = weather_file.parse(text, samples.conventions(thermostat)).observations()
  start = Int(from) % hours.size
  end = hours.size - Int(seed) % (hours.size - start + 1)
  expected = hours[start..end].sum(hour => plain.cost(setting, hour.outdoor, price))
  expect is_close(total(weather, start, end, setting, price), expected)
}

test "small hours aren't rounded away after dear ones" {
  costs = List.filled(lanes, F32(1e8)) + List.filled(100 * lanes + 3, F32(1))
  expect add_in_turn([0.0; lanes], costs, cost => cost).sum() == 1_600_001_603.0
}

test "a total doesn't depend on the blocks" (seed: u16, start: u8, setting: Setting, price: Price) {
  text = samples.weather_text(seed, 100)
  [whole, cut] = [10_000, 150].filter_map(
    bytes => pieces.parse(text, samples.conventions(:us), bytes)
  ) else panic("the weather is good")
  (from, to) = (Int(start) % whole.size(), whole.size())
  expect total(cut, from, to, setting, price) == total(whole, from, to, setting, price)
}

test "the lanes go on taking turns from one block to the next" {
  costs = List.filled_by(3 * lanes, at => F32(at))
  cut = each(0..costs.size)
  first_block = add_in_turn([0.0; lanes], costs[..cut], cost => cost)
  expect add_in_turn(first_block, costs[cut..], cost => cost)
    == add_in_turn([0.0; lanes], costs, cost => cost)
}

// Each run of hours has one temperature. At 50 degrees, an hour costs 1 for each degree below that.
fn bill_for(runs: [(Hour, Hour, units.Degrees)]) -> Bill {
  var observations = List<Observation>()
  for (start, end, outdoor) in runs {
    for hour in start..end { observations.push(Observation { hour, outdoor, wind: 0.0 }) }
  }

  weather = Weather(observations, Span { first: runs[0].0, last: runs[runs.size - 1].1 })
  bill(weather, 50, 24.0)
}

test "a winter runs from July to June, and a partial one only counts in the total" {
  july = month_start(2021, 7)
  billed = bill_for([
    (month_start(2021, 2), month_start(2021, 3), 40.0),
    (july - 1, july + 1, 45.0),
    (month_start(2021, 12), month_start(2022, 3), 49.0),
    (month_start(2022, 12), month_start(2023, 3), 47.0),
    (month_start(2023, 6), month_start(2023, 7), 70.0),
  ])
  expect billed.winters
    == [Winter { year: 2021, cost: 2165.0 }, Winter { year: 2022, cost: 6480.0 }]
  expect billed.average_winter() == 4322.5
  expect billed.total == 6720.0 + 5.0 + 2165.0 + 6480.0
}

test "a winter needs nine tenths of its 2,160 hours" {
  december = month_start(2021, 12)
  expect bill_for([(december, december + 1944, 49.0)]).average_winter() == 1944.0
  expect bill_for([(december, december + 1943, 49.0)]).average_winter() is none
}

test "the calendar's first and last years are billed" {
  start = each(month_start(0, 1), month_start(9999, 12))
  expect bill_for([(start, start + 2, 49.0)]) == Bill { total: 2.0, winters: [] }
}
