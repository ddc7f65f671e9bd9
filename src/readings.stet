// Reads the thermometer readings, whose columns are time, spot, indoor_f or indoor_c, and pipe_f or
// pipe_c. Each is then matched with the weather of its hour, and each spot is fitted.
import unicode
import ./clock { Zone }
import ./fit { Fit, Reading }
import ./sheet { BadInput, Sheet, bad_line }
import ./units { Degrees, Units }
import ./weather { Hour, Weather }

data Row { line: Int, hour: Hour, indoor: Degrees, pipe: Degrees }
data SpotRows { name: Text, rows: List<Row> = [] }

pub type Readings {
  pub readonly units: Units,  // The indoor column's, which are taken to be the thermostat's.
  pub readonly zone: Zone,
  spots: List<SpotRows>,
}

pub data Spot { name: Text, readings: List<Reading>, fit: Fit }

pub fn parse(text: Str) -> Readings {
  // It reads to the end, and no bad line is passed over.
  claim if succeeds { last Sheet.next returned false and bad_line never called }

  var rows = Sheet(text, none)
  time_column = rows.column("time")
  spot_column = rows.column("spot")
  indoor_column = rows.measure("indoor_f", "indoor_c")
  pipe_column = rows.measure("pipe_f", "pipe_c")
  thermostat = indoor_column.units

  var spots = Map<Text, SpotRows>()
  while rows.next() {
    line = rows.line()
    row = Row {
      line,
      hour: rows.hour(time_column),
      indoor: rows.degrees(indoor_column, thermostat, no_value: none)
        else fail bad_line(line, "the indoor temperature is missing"),
      pipe: rows.degrees(pipe_column, thermostat, no_value: none)
        else fail bad_line(line, "the pipe's temperature is missing"),
    }

    name = rows.cell(spot_column)
    if name.is_empty() or name.char_list().any(char => char.is_unsafe_to_print()) {
      fail bad_line(line, "the spot needs a name, with no control characters")
    }

    spots.get_or_insert(unicode.name_key(name), SpotRows { name }).rows.push(row)
  }

  zone = rows.zone else fail BadInput { message: "it has no readings" }
  Readings { units: thermostat, zone, spots: spots.values() }
}

// Returns the spots in the order that the file first names them.
pub fn Readings.fit_spots(self, weather: Weather) -> List<Spot> {
  // No spot is dropped, and no reading that can't be used is passed over.
  claim if succeeds { result.size == @spots.size and bad_line never called }

  @spots.map(spot => {
    readings = spot.rows.map(row => @with_weather(row, weather))
    fitted = fit.fit(readings) catch problem {
      fail BadInput { message: "can't fit \"{spot.name}\": {problem.message}" }
    }

    Spot { name: spot.name, readings, fit: fitted }
  })
}

fn Readings.with_weather(self, row: Row, weather: Weather) -> Reading {
  when = @zone.format(row.hour)
  observation = weather.find(row.hour)
    else fail bad_line(row.line, "the weather file has no temperature for {when}")
  wind = observation.wind else fail bad_line(row.line, "the weather file has no wind for {when}")
  if not fit.is_heated(row.indoor, observation.outdoor) {
    fail bad_line(row.line, "a reading needs the house at least a degree warmer than outdoors")
  }

  Reading { hour: row.hour, pipe: row.pipe, indoor: row.indoor, outdoor: observation.outdoor, wind }
}
