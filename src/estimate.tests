import ./plain
import ./samples

fn expect_plain_temperatures(hours: Hours, exposure: Exposure, setting: Setting) {
  estimates = temperatures(hours, exposure, setting)
  expect estimates.size == hours.size()
  for at, estimate in estimates {
    expected = plain.temperature(exposure, setting, hours.outdoor[at], hours.wind[at])
    expect (F64(estimate) - expected).abs() <= 0.001
  }
}

test "temperatures agree with the plain version" (seed: u16, size: u8, setting: Setting) {
  expect_plain_temperatures(samples.hours(seed, size), samples.exposures(seed, 1)[0], setting)
}

test "temperatures agree with the plain version at the ends of every range" (
  weather: List<(Degrees, Speed)>,
  exposure: Exposure,
  setting: Setting,
) {
  hours = Hours { outdoor: weather.map(hour => hour.0), wind: weather.map(hour => hour.1) }
  expect_plain_temperatures(hours, exposure, setting)
}

test "the coldest hour is found in any lane, and after the last whole vector" {
  at = each(0..70)
  var outdoor = List<Degrees>.filled(70, 20.0)
  outdoor[at] = 10.0
  outdoor[69] = 10.0
  hours = Hours { outdoor, wind: List.filled(70, 0.0) }
  expect coldest(hours, Exposure { calm: 0.5, per_wind: 0.0 }, 50) == Low { at, temperature: 30.0 }
}

test "a windy hour can be worse than a colder one" {
  hours = Hours { outdoor: [0.0, 10.0], wind: [0.0, 8.0] }
  expect coldest(hours, Exposure { calm: 0.25, per_wind: 0.0625 }, 50)
    == Low { at: 1, temperature: 20.0 }
}
