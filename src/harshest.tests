import ./advice
import ./clock { Zone }
import ./pieces
import ./samples
import ./search { Goal }

fn weather_of(text: Str) -> Weather {
  pieces.parse(text, samples.conventions(:us), 300) else panic("the weather is good")
}

test "each temperature keeps its strongest wind, and a windless hour isn't lost" {
  weather = weather_of("""
    time,outdoor_f,wind_mph
    2024-01-15 00:00,20,3
    2024-01-15 01:00,-130,
    2024-01-15 02:00,20,9.5
    2024-01-15 03:00,20,
    2024-01-15 04:00,160,1
    """)
  expect hours(weather, 37.0) == Hours { outdoor: [-130.0, 20.0, 160.0], wind: [0.0, 9.5, 1.0] }
}

test "the advice is what all the hours would give" (seed: u16, rows: u8, margin: u8) {
  // The scanner declines an M, so some of the blocks hold floats.
  weather = weather_of(samples.weather_text(seed, 1 + rows / 2).replace(",,", ",M,"))
  spots = samples.exposures(seed, 3)
  goal = Goal { limit: 32.0 + F32(margin) / 16.0, highest: 160 }
  expect advice.advise(hours(weather, goal.limit), spots, goal)
    == advice.advise(Block.of(weather.observations()).hours(), spots, goal)
}

test "an hour that's just on the limit is found among mild ones" {
  cold = each(0, 63, 64, 127, 128)
  rows = List.filled_by(130, hour => {
    "{Zone.unstated.format(hour)},{if hour == cold { "37.0" } else { "37.1" }},5\n"
  })

  weather = pieces.parse("time,outdoor_f,wind_mph\n{rows.join("")}", samples.conventions(:us))
    else panic("the weather is good")
  expect hours(weather, each(37.0, 36.9995)).outdoor.has(37.0)
}
