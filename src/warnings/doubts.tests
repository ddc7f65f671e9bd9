import ../model { Exposure }
import ../weather { Hour }

// This is just good enough in every way, for a margin of 5 °F.
const sound = Fit {
  exposure: Exposure { calm: 0.25, per_wind: 0.0 },
  readings: 3,
  worst_miss: 5.0,
  wind_range: 5.0,
  widest_gap: 18.0,
}

fn taken(hour: Hour, outdoor: Degrees, wind: units.Speed) -> Reading {
  Reading { hour, pipe: 55.0, indoor: 60.0, outdoor, wind }
}

const cold_days: List<Reading> = [taken(0, 42.0, 0.0), taken(1, 42.0, 0.0), taken(2, 42.0, 5.0)]

expect about(sound, cold_days, :us, 37.0).is_empty()
expect about(Fit { ..sound, readings: 2 }, cold_days[1..], :us, 37.0) == [:two_readings]
expect about(sound, cold_days[1..] + cold_days[2..], :us, 37.0) == [:two_readings]
expect about(Fit { ..sound, wind_range: 4.9 }, cold_days, :us, 37.0) == [:narrow_wind]
expect about(Fit { ..sound, widest_gap: 17.9 }, cold_days, :us, 37.0) == [:mild_weather]
expect about(Fit { ..sound, worst_miss: 5.1 }, cold_days, :us, 37.0) == [:poor_fit]
expect about(Fit { ..sound, worst_miss: 0.001 }, cold_days, :us, 32.0).is_empty()
expect about(sound, cold_days, :metric, 3.0) == [:narrow_wind, :poor_fit]

test "similar winds on cold days come last, and not if all the winds were similar" {
  readings = cold_days[..2] + [taken(2, 42.1, 5.0)]
  expect about(Fit { ..sound, worst_miss: 5.1 }, readings, :us, 37.0)
    == [:poor_fit, :narrow_cold_wind]
  expect about(Fit { ..sound, wind_range: 4.9 }, readings, :us, 37.0) == [:narrow_wind]
}

test "a pipe that's within a thousandth of the house is neither warmer nor colder" {
  (pipes, is_swapped) = each(
    ([60.0, 60.0, 60.0009], false),
    ([60.0, 60.0, 60.0011], true),
    ([59.9991, 60.0, 65.0], true),
    ([59.9989, 60.0, 65.0], false),
  )

  readings = List.filled_by(3, at => Reading { ..cold_days[at], pipe: F32(pipes[at]) })
  expect about(sound, readings, :us, 37.0).has(:swapped_values) == is_swapped
}
