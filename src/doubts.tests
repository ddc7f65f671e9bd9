import ./model { Exposure }

// This is just good enough in every way, for a margin of 5 °F.
const sound = Fit {
  exposure: Exposure { calm: 0.25, per_wind: 0.0 },
  readings: 3,
  worst_miss: 5.0,
  wind_range: 5.0,
  widest_gap: 18.0,
}

expect about(sound, :us, 37.0).is_empty()
expect about(Fit { ..sound, readings: 2 }, :us, 37.0) == [:two_readings]
expect about(Fit { ..sound, wind_range: 4.9 }, :us, 37.0) == [:narrow_wind]
expect about(Fit { ..sound, widest_gap: 17.9 }, :us, 37.0) == [:mild_weather]
expect about(Fit { ..sound, worst_miss: 5.1 }, :us, 37.0) == [:poor_fit]
expect about(Fit { ..sound, worst_miss: 0.001 }, :us, 32.0).is_empty()
expect about(sound, :metric, 3.0) == [:narrow_wind, :poor_fit]
