import ./block { Block }
import ./pieces
import ./samples

test "each low is the first of the coldest hours" (seed: u16, rows: u8, setting: Setting) {
  weather = pieces.parse(samples.weather_text(seed, 1 + rows / 2), samples.conventions(:us), 100)
    else panic("the weather is good")
  observations = weather.observations()

  // A spot with no exposure has many hours that tie.
  spots = samples.exposures(seed, 2) + [Exposure { calm: 0.0, per_wind: 0.0 }]
  found = find(weather, spots.map(exposure => Trial { exposure, setting }))
  for at, exposure in spots {
    estimates = estimate.temperatures(Block.of(observations).hours(), exposure, setting)
    first = estimates.find_min_by(temperature => temperature) else panic("there are hours")
    expect found[at].temperature == estimates[first]
    expect found[at].hour(weather) == observations[first]
  }
}
