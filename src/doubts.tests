import ./model { Exposure }

// This is just good enough in every way, for a margin of 5 °F.
const sound = Fit {
  exposure: Exposure { calm: 0.25, per_wind: 0.0 },
  readings: 3,
  worst_miss: 5.0,
  wind_range: 5.0,
  widest_gap: 18.0,
}

fn taken(hour: Hour, outdoor: Degrees, wind: units.Speed) -> Reading {
  Reading { hour, pipe: 55.0, indoor: 60.0, outdoor, wind }
}

const cold_days: List<Reading> = [taken(0, 42.0, 0.0), taken(1, 42.0, 0.0), taken(2, 42.0, 5.0)]

expect about(sound, cold_days, :us, 37.0).is_empty()
expect about(Fit { ..sound, readings: 2 }, cold_days[1..], :us, 37.0) == [:two_readings]
expect about(sound, cold_days[1..] + cold_days[2..], :us, 37.0) == [:two_readings]
expect about(Fit { ..sound, wind_range: 4.9 }, cold_days, :us, 37.0) == [:narrow_wind]
expect about(Fit { ..sound, widest_gap: 17.9 }, cold_days, :us, 37.0) == [:mild_weather]
expect about(Fit { ..sound, worst_miss: 5.1 }, cold_days, :us, 37.0) == [:poor_fit]
expect about(Fit { ..sound, worst_miss: 0.001 }, cold_days, :us, 32.0).is_empty()
expect about(sound, cold_days, :metric, 3.0) == [:narrow_wind, :poor_fit]

test "similar winds on cold days come last, and not if all the winds were similar" {
  readings = cold_days[..2] + [taken(2, 42.1, 5.0)]
  expect about(Fit { ..sound, worst_miss: 5.1 }, readings, :us, 37.0)
    == [:poor_fit, :narrow_cold_wind]
  expect about(Fit { ..sound, wind_range: 4.9 }, readings, :us, 37.0) == [:narrow_wind]
}

test "a pipe that's within a thousandth of the house is neither warmer nor colder" {
  (pipes, is_swapped) = each(
    ([60.0, 60.0, 60.0009], false),
    ([60.0, 60.0, 60.0011], true),
    ([59.9991, 60.0, 65.0], true),
    ([59.9989, 60.0, 65.0], false),
  )

  readings = List.filled_by(3, at => Reading { ..cold_days[at], pipe: F32(pipes[at]) })
  expect about(sound, readings, :us, 37.0).has(:swapped_values) == is_swapped
}

fn degrees(hundredths: Int) -> F32 { F32(F64(hundredths) / 100.0) }

// The pipe is halfway from indoors to outdoors, and the values are in hundredths.
fn halfway(hour: Hour, outdoor: Int, gap: Int) -> Reading {
  (pipe, indoor) = (degrees(outdoor + gap / 2), degrees(outdoor + gap))
  Reading { hour, pipe, indoor, outdoor: degrees(outdoor), wind: 0.0 }
}

test "the first of two readings that tie as they're written is named" (outdoor: u8, gap: u8) {
  readings = [halfway(9, outdoor, 3000 + Int(gap) * 2), halfway(1, outdoor, 6010)]
  expect evidence_against(50, readings, 37.0)?.hour == 9
  expect evidence_against(50, readings.reversed(), 37.0)?.hour == 1
}

test "a reading that's moved to within a thousandth of the limit is on it" (outdoor: u8) {
  (readings, moved) = ([halfway(0, outdoor, 6010)], 25.0 + F32(outdoor) / 200.0)
  expect evidence_against(50, readings, moved - 0.0009) is not none
  expect evidence_against(50, readings, moved - 0.0011) is none
}
