// Reads the weather file, whose columns are time, outdoor_f or outdoor_c, and wind_mph or wind_kmh.
import ./clock { Zone }
import ./partial { Partial }
import ./sheet { BadInput, Measure, Sheet }
import ./tenths { Conversion }
import ./units { Code, Units }
import ./weather { LoneWind, Observation, Row, Span, Weather, lone_winds_in, observed_by, spans }

// What every reader of the weather has to be told, since the file doesn't say.
pub data Conventions {
  units: Units,  // The thermostat's, which the weather is converted to.
  zone: Zone,    // That of the readings. The weather's times have to be of the same kind.
  no_value: Code?,
}

pub fn parse(text: Str, conventions: Conventions) -> Weather {
  match take parse_rows(text, conventions) {
    some(Partial { weather, .. }) if weather.size() > 0 => weather
    else => fail BadInput { message: "it has no temperatures" }
  }
}

// The same, for a piece of the file, which needn't have a temperature. It's none if it has no rows.
pub fn parse_rows(text: Str, conventions: Conventions) -> Partial? {
  claim if succeeds {
    if result is some(weather) { weather.is_made_of(rows_read()) } else { rows_read().is_empty() }
  }

  // It reads to the end, and no bad line is passed over.
  claim if succeeds {
    last Sheet.next returned false
      and Sheet.next never failed
      and Sheet.bad_cell never called
      and read_row.calls.size == Sheet.next.calls.size - 1
  }

  claim before read_row(no_value: code) { code == conventions.no_value }

  var rows = Sheet(text, conventions.zone)
  columns = Columns {
    time: rows.column("time"),
    outdoor: rows.measure("outdoor_f", "outdoor_c"),
    wind: rows.measure("wind_mph", "wind_kmh"),
  }

  var observations = List<Observation>(), lone_winds = List<LoneWind>()
  var first = Int.max_value(), last = Int.min_value()
  while rows.next() {
    invariant identical(observations, observed_by(rows_read()))
    invariant identical(lone_winds, lone_winds_in(rows_read()))
    invariant spans(first, last, rows_read())

    spec earlier = rows_read()
    row = read_row(edit rows, columns, conventions.units, conventions.no_value)
    prove identical(rows_read(), earlier + [row])
    (first, last) = (min(first, row.hour), max(last, row.hour))
    if row.outdoor is some(outdoor) {
      observations.push(Observation { hour: row.hour, outdoor, wind: row.wind })
    } else if row.wind is some(speed) {
      lone_winds.push(LoneWind { hour: row.hour, speed })
    }
  }

  if first > last { return none }
  observed = Weather(observations, Span { first, last })
  spec before = observed
  spec winds = lone_winds
  parsed = Partial(observed, lone_winds)
  proof partial.rows_are_accounted_for(before.observed(), rows_read())
  proof partial.no_wind_is_left_out(parsed, before, winds, rows_read())
  parsed
}

data Columns { time: Size, outdoor: Measure, wind: Measure }

// A row that has the code keeps its hour and its other value, as rules 1 and 3 of NOTES.md need.
fn read_row(edit rows: Sheet, columns: Columns, units: Units, no_value: Code?) -> Row {
  // The code is never taken for a value, and any other cell is read as if no code were named.
  claim if succeeds {
    result.outdoor
      == if rows.has_code(columns.outdoor, no_value) {
        none
      } else {
        rows.degrees(columns.outdoor, units, none)
      }
  }

  claim if succeeds {
    result.wind
      == if rows.has_code(columns.wind, no_value) {
        none
      } else {
        rows.speed(columns.wind, units, none)
      }
  }

  hour = rows.hour(columns.time)
  wind = rows.speed(columns.wind, units, no_value)
  Row { hour, outdoor: rows.degrees(columns.outdoor, units, no_value), wind }
}

spec fn rows_read() -> [Row] { read_row.calls.filter_map(call => call.result) }

// Returns the columns' units, if the header has just the three, in the order that the scanner
// needs.
pub fn usual_columns(header: Str, thermostat: Units) -> Conversion? {
  rows = Sheet(header, none)
  outdoor = rows.measure("outdoor_f", "outdoor_c")
  wind = rows.measure("wind_mph", "wind_kmh")
  if (rows.column("time"), outdoor.column, wind.column, rows.width()) != (0, 1, 2, 3) {
    return none
  }

  Conversion { outdoor: outdoor.units, wind: wind.units, thermostat }
}
