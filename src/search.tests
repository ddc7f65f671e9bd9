import ./plain
import ./samples

const goal = Goal { limit: 37.0, highest: 90 }

fn in_one_calm_hour(outdoor: Degrees, calm: model.Share) -> Setting? {
  hours = Hours { outdoor: [outdoor], wind: [0.0] }
  lowest_safe_setting(hours, [Exposure { calm, per_wind: 0.0 }], goal)
}

// A pipe that's exactly on the limit isn't above it, whichever way its exposure was rounded.
expect in_one_calm_hour(10.0, 0.5) == 65
expect in_one_calm_hour(7.0, 0.4) == 58
expect in_one_calm_hour(1.0, 0.1) == 42
expect in_one_calm_hour(37.0, 0.0) == 38

expect in_one_calm_hour(37.1, 0.5) == heating_off
expect in_one_calm_hour(-15.0, 0.5) == 90
expect in_one_calm_hour(-16.0, 0.5) is none
expect in_one_calm_hour(36.0, 1.0) is none

test "one cold hour counts wherever it is" {
  var outdoor = List<Degrees>.filled(150, 45.0)
  outdoor[each(0..150)] = 10.0
  hours = Hours { outdoor, wind: List.filled(150, 0.0) }
  spots = [Exposure { calm: 0.1, per_wind: 0.0 }, Exposure { calm: 0.5, per_wind: 0.0 }]
  expect lowest_safe_setting(hours, spots, goal) == 65
}

fn plain_coldest(hours: Hours, spots: [Exposure], setting: Int) -> F64 {
  var coldest = F64.infinity()
  for spot in spots {
    for at, outdoor in hours.outdoor {
      coldest = min(coldest, plain.temperature(spot, setting, outdoor, hours.wind[at]))
    }
  }

  coldest
}

test "the plain version finds the setting safe, and the one below it not" (seed: u16, size: u8) {
  hours = samples.hours(seed, size)
  spots = samples.exposures(seed, 3)
  found = lowest_safe_setting(hours, spots, goal)
  if found is some(setting) { expect plain_coldest(hours, spots, setting) > 37.0 }
  if found != heating_off {
    expect plain_coldest(hours, spots, (found else 91) - 1) <= 37.002
  }
}
