// Reads the weather file, whose columns are time, outdoor_f or outdoor_c, and wind_mph or wind_kmh.
import ./clock { Zone }
import ./sheet { BadInput, Sheet }
import ./tenths { Conversion }
import ./units { Units }
import ./weather { Observation, Span, Weather }

// Converts the weather to `units`. Its times have to be of the kind that `zone` says.
pub fn parse(text: Str, units: Units, zone: Zone) -> Weather {
  match take parse_rows(text, units, zone) {
    some(weather) if weather.size() > 0 => weather
    else => fail BadInput { message: "it has no temperatures" }
  }
}

// The same, for a piece of the file, which needn't have a temperature. It's none if it has no rows.
pub fn parse_rows(text: Str, units: Units, zone: Zone) -> Weather? {
  var rows = Sheet(text, zone)
  time_column = rows.column("time")
  outdoor_column = rows.measure("outdoor_f", "outdoor_c")
  wind_column = rows.measure("wind_mph", "wind_kmh")

  var observations = List<Observation>(), first = Int.max_value(), last = Int.min_value()
  while rows.next() {
    hour = rows.hour(time_column)
    (first, last) = (min(first, hour), max(last, hour))
    wind = rows.speed(wind_column, units)
    if rows.degrees(outdoor_column, units) is some(outdoor) {
      observations.push(Observation { hour, outdoor, wind })
    }
  }

  if first > last { return none }
  Weather(observations, Span { first, last })
}

// Returns the columns' units, if the header has just the three, in the order that the scanner
// needs.
pub fn usual_columns(header: Str, thermostat: Units) -> Conversion? {
  rows = Sheet(header, none)
  outdoor = rows.measure("outdoor_f", "outdoor_c")
  wind = rows.measure("wind_mph", "wind_kmh")
  if (rows.column("time"), outdoor.column, wind.column, rows.width()) != (0, 1, 2, 3) {
    return none
  }

  Conversion { outdoor: outdoor.units, wind: wind.units, thermostat }
}
