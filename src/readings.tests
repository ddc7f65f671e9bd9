import ./model { Exposure }
import ./weather_file { Conventions }

const weather_text = """
  time,outdoor_f,wind_mph
  2024-01-15 06:00Z,20,0
  2024-01-15 07:00Z,20,8
  2024-01-15 08:00Z,20,
  """

fn spots_of(rows: Str) -> List<Spot> {
  readings = parse("time,spot,indoor_f,pipe_f\n{rows}")
  conventions = Conventions { units: readings.units, zone: readings.zone, no_value: none }
  readings.fit_spots(weather_file.parse(weather_text, conventions))
}

fn refusal(rows: Str) -> Text {
  _ = spots_of(rows) catch e { return e.message }
  "accepted"
}

test "readings are grouped by spot, and matched with the weather of their hour" {
  spots = spots_of("""
    2024-01-15 00:59-06:00,Kitchen sink,60,50
    2024-01-15 06:00Z,Bath,60,55
    2024-01-15 07:00Z,Bath,60,55
    2024-01-15 01:00-06:00, kitchen SINK,60,40
    """)
  expect spots.map(spot => spot.name) == ["Kitchen sink", "Bath"]
  expect spots[0].fit.exposure == Exposure { calm: 0.25, per_wind: 0.03125 }
  expect spots[1].fit.exposure == Exposure { calm: 0.125, per_wind: 0.0 }
}

test "the indoor column sets the units" {
  readings = parse("time,spot,indoor_c,pipe_f\n2024-01-15 06:00,Bath,20,50")
  expect readings.units == :metric
  expect readings.spots[0].rows[0].pipe == 10.0
}

test "a reading that can't be used is refused, with the reason" {
  expect refusal("") == "it has no readings"
  expect refusal("2024-01-15 06:00Z,Bath,,50") == "line 2: the indoor temperature is missing"
  expect refusal("2024-01-15 06:00Z,Bath,60,") == "line 2: the pipe's temperature is missing"
  expect refusal("2024-01-15 06:00Z,{each("", "\u{1b}[2J")},60,50")
    == "line 2: the spot needs a name, with no control characters"
  expect refusal("2024-01-15 09:00Z,Bath,60,50")
    == "line 2: the weather file has no temperature for 2024-01-15 09:00Z"
  expect refusal("2024-01-15 08:00Z,Bath,60,50")
    == "line 2: the weather file has no wind for 2024-01-15 08:00Z"
  expect refusal("2024-01-15 06:00Z,Bath,20.5,20")
    == "line 2: a reading needs the house at least a degree warmer than outdoors"
  expect refusal("2024-01-15 06:00Z,Bath,60,50").starts_with(`can't fit "Bath": it needs readings`)
}
