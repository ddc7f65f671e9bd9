// A plain model of the whole command, in °F and mph. It uses none of the program's code.
import random
import server/scenarios
import ./csv_files { ReadingLine, WeatherLine }
import ./main { run_on }
import ./units { Units }

data PlainHour { outdoor: F64, wind: F64 }
data PlainSpot { calm: F64, per_wind: F64 }

fn PlainSpot.pipe(self, indoor: F64, hour: PlainHour) -> F64 {
  inside = max(indoor, hour.outdoor)
  inside - min(@calm + @per_wind * hour.wind, 1.0) * (inside - hour.outdoor)
}

fn in_fahrenheit(degrees: F64, given: Units) -> F64 {
  if given is :us { degrees } else { degrees * 1.8 + 32.0 }
}

fn from_fahrenheit(degrees: F64, wanted: Units) -> F64 {
  if wanted is :us { degrees } else { (degrees - 32.0) / 1.8 }
}

// The first two rows are for the readings. The others have gaps, repeats and blanks.
fn any_rows(edit rng: random.Rng) -> List<WeatherLine> {
  var rows: List<WeatherLine> = [
    WeatherLine { hour: 0, outdoor: 2.0, wind: 0.0 },
    WeatherLine { hour: 1, outdoor: 2.0, wind: 12.0 },
  ]
  var hour = 2
  for _ in 0..20 {
    hour += rng.below(3)
    rows.push(WeatherLine {
      hour,
      outdoor: if rng.below(6) == 0 { none } else { F64(rng.below(8) * 85 - 201) / 10.0 },
      wind: if rng.below(6) == 0 { none } else { F64(rng.below(400)) / 10.0 },
    })
  }

  rows
}

fn plain_hours(rows: [WeatherLine], degrees: Units, speed: Units) -> List<PlainHour> {
  rows.group_by(row => row.hour).values().filter_map(repeats => {
    wind = repeats.filter_map(row => row.wind).max() else 0.0
    PlainHour {
      outdoor: in_fahrenheit(try repeats.filter_map(row => row.outdoor).min(), degrees),
      wind: if speed is :us { wind } else { wind / 1.609344 },
    }
  })
}

fn readings_text(spots: [PlainSpot], hours: [PlainHour], thermostat: Units) -> Text {
  var lines = List<ReadingLine>()
  for at, spot in spots {
    for hour in 0..2 {
      (indoor, pipe) = (from_fahrenheit(68.0, thermostat), spot.pipe(68.0, hours[hour]))
      lines.push(ReadingLine { hour, spot: "{at}", indoor, pipe })
    }
  }

  csv_files.readings(lines, thermostat, :us)
}

// How far the coldest pipe stays above the usual margin, in the thermostat's degrees.
fn to_spare(spots: [PlainSpot], hours: [PlainHour], setting: Int, thermostat: Units) -> F64 {
  indoor = in_fahrenheit(F64(setting), thermostat)
  coldest = spots.flat_map(spot => hours.map(hour => spot.pipe(indoor, hour))).min()
    else panic("there are hours")
  from_fahrenheit(coldest, thermostat) - if thermostat is :us { 37.0 } else { 3.0 }
}

fn number_after(text: Str, phrase: Str) -> Int {
  text.cut_text(phrase).1?.words().first()?.to_int() else panic("the report has that phrase")
}

type Layout = scanned | with_marks | reversed

test "the report agrees with the plain model, in any units and by either reader" (
  seed: u16,
  degrees: Units,
  speed: Units,
  thermostat: Units,
  layout: Layout,
  has_code: Bool,
) with scenarios {
  var rng = random.new(seed)
  var rows = any_rows(edit rng)
  hours = plain_hours(rows, degrees, speed)
  missing = rows[rows.size - 1].hour + 1 - hours.size
  spots =
    List.filled_by(3, _ => PlainSpot { calm: rng.float() * 0.2, per_wind: rng.float() * 0.005 })
  if layout is :reversed { rows.reverse() }
  code = ["-99", "999.9", "-9999", "55.5"][rng.below(4)]
  no_value = if has_code { code } else if layout is :with_marks { "M" } else { "" }

  outside = csv_files.weather(rows, degrees, speed, no_value)
  options = "--insulation 75" + if has_code { " --no-value {code}" } else { "" }
  text = run_on(outside, readings_text(spots, hours, thermostat), options).stdout
  expect number_after(text, "Missing hours:") == missing

  (setting, worst) = (number_after(text, "thermostat to"), number_after(text, "worst spot:"))
  expect to_spare(spots, hours, setting, thermostat) > 0.0
  expect to_spare([spots[worst]], hours, setting - 1, thermostat) <= 0.002

  var insulated = copy spots
  insulated[worst] = PlainSpot {
    calm: spots[worst].calm / 4.0,
    per_wind: spots[worst].per_wind / 4.0,
  }

  lowered = if text.contains("would not allow") {
    setting
  } else {
    number_after(text, "would allow")
  }

  expect to_spare(insulated, hours, lowered, thermostat) > 0.0
  expect to_spare(insulated, hours, lowered - 1, thermostat) <= 0.002
}
