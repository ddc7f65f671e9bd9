import ./csv_files { ReadingLine, WeatherLine }
import ./model { Exposure }
import ./warnings/doubts { Doubt }
import ./weather_file

const weather_text = """
  time,outdoor_f,wind_mph
  2024-01-15 06:00Z,20,0
  2024-01-15 07:00Z,20,8
  2024-01-15 08:00Z,20,
  """

fn spots_of(rows: Str) -> List<Spot> {
  readings = parse("time,spot,indoor_f,pipe_f\n{rows}")
  readings.fit_spots(weather_file.parse(weather_text, readings.units, readings.zone))
}

fn refusal(rows: Str) -> Text {
  _ = spots_of(rows) catch e { return e.message }
  "accepted"
}

test "readings are grouped by spot, and matched with the weather of their hour" {
  spots = spots_of("""
    2024-01-15 00:59-06:00,Kitchen sink,60,50
    2024-01-15 06:00Z,Bath,60,55
    2024-01-15 07:00Z,Bath,60,55
    2024-01-15 01:00-06:00, kitchen SINK,60,40
    """)
  expect spots.map(spot => spot.name) == ["Kitchen sink", "Bath"]
  expect spots[0].fit.exposure == Exposure { calm: 0.25, per_wind: 0.03125 }
  expect spots[1].fit.exposure == Exposure { calm: 0.125, per_wind: 0.0 }
}

test "the indoor column sets the units" {
  readings = parse("time,spot,indoor_c,pipe_f\n2024-01-15 06:00,Bath,20,50")
  expect readings.units == :metric
  expect readings.spots[0].rows[0].pipe == 10.0
}

test "a reading that can't be used is refused, with the reason" {
  expect refusal("") == "it has no readings"
  expect refusal("2024-01-15 06:00Z,Bath,,50") == "line 2: the indoor temperature is missing"
  expect refusal("2024-01-15 06:00Z,Bath,60,") == "line 2: the pipe's temperature is missing"
  expect refusal("2024-01-15 06:00Z,{each("", "\u{1b}[2J")},60,50")
    == "line 2: the spot needs a name, with no control characters"
  expect refusal("2024-01-15 09:00Z,Bath,60,50")
    == "line 2: the weather file has no temperature for 2024-01-15 09:00Z"
  expect refusal("2024-01-15 08:00Z,Bath,60,50")
    == "line 2: the weather file has no wind for 2024-01-15 08:00Z"
  expect refusal("2024-01-15 06:00Z,Bath,20.5,20")
    == "line 2: a reading needs the house at least a degree warmer than outdoors"
  expect refusal("2024-01-15 06:00Z,Bath,60,50").starts_with(`can't fit "Bath": it needs readings`)
}

// A reading and its weather, in hundredths, so that the test's own arithmetic is exact.
data Hundredths { outdoor: Int, wind: Int, indoor: Int, pipe: Int }

fn decimal(hundredths: Int) -> F64 { F64(hundredths) / 100.0 }

// Returns none if the readings are refused. The margin is in hundredths too.
fn doubts_of(given: Units, rows: [Hundredths], margin: Int = 500) -> List<Doubt>? {
  var outside = List<WeatherLine>(), inside = List<ReadingLine>()
  for hour, row in rows {
    outside.push(WeatherLine { hour, outdoor: decimal(row.outdoor), wind: decimal(row.wind) })
    inside.push(ReadingLine {
      hour,
      spot: "Bath",
      indoor: decimal(row.indoor),
      pipe: decimal(row.pipe),
    })
  }

  readings = parse(csv_files.readings(inside, given, given))
  weather = weather_file.parse(csv_files.weather(outside, given, given), given, :unstated)
  spots = readings.fit_spots(weather) catch _ { return none }
  doubts.about(spots[0].fit, spots[0].readings, given, given.freezing + F32(margin) / 100.0)
}

// In these tests, a difference is either right on its limit or a hundredth on the wrong side.
test "the winds' span is judged as it's written" (seed: u16, given: Units, is_short: Bool) {
  calm = Hundredths { outdoor: 0, wind: Int(seed) * 37 % 20_000, indoor: 2000, pipe: 1500 }
  windy = Hundredths { ..calm, wind: calm.wind - Int(is_short) }
  expect (doubts_of(given, [calm, Hundredths { ..windy, wind: windy.wind + 100 }]) is none)
    == is_short

  enough = if given is :us { 500 } else { 800 }
  expect doubts_of(given, [calm, Hundredths { ..windy, wind: windy.wind + enough }])
      ?.has(:narrow_wind)
    == is_short
}

test "the house's lead over outdoors is judged as it's written" (
  seed: u16,
  given: Units,
  is_short: Bool,
) {
  outdoor = Int(seed) * 37 % 12_000 - 7000
  for lead in [100, if given is :us { 1800 } else { 1000 }] {
    indoor = outdoor + lead - Int(is_short)
    found =
      doubts_of(given, [0, 1000].map(wind => Hundredths { outdoor, wind, indoor, pipe: indoor }))
    expect (found is none) == (lead == 100 and is_short)
    if lead > 100 { expect found?.has(:mild_weather) == is_short }
  }
}

test "the fit's miss is judged as it's written" (
  seed: u16,
  margin: u8,
  given: Units,
  is_over: Bool,
) {
  (pipe, miss) = (Int(seed) * 37 % 2000, max(Int(margin), 50) + Int(is_over))
  rows = [(0, miss), (0, -miss), (1000, miss), (1000, -miss)].map(((wind, error)) => Hundredths {
    outdoor: -1000,
    wind,
    indoor: 3000,
    pipe: pipe + error,
  })

  expect doubts_of(given, rows, margin)?.has(:poor_fit) == is_over
}

test "a cold day, and the span of the cold days' winds, are judged as they're written" (
  seed: u16,
  given: Units,
  is_mild: Bool,
  is_short: Bool,
) {
  (outdoor, wind) = (Int(seed) * 37 % 12_000 - 7000, Int(seed) * 41 % 20_000)
  (lead, enough) = if given is :us { (1800, 500) } else { (1000, 800) }
  rows = [(lead, 0), (lead - Int(is_mild), enough - Int(is_short)), (500, 1500)].map(
    ((gap, more)) => Hundredths {
      outdoor,
      wind: wind + more,
      indoor: outdoor + gap,
      pipe: outdoor + gap,
    }
  )
  expect doubts_of(given, rows)?.has(:narrow_cold_wind) == (is_mild or is_short)
}
