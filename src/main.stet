// thermostat WEATHER READINGS
import cli
import io
import system
import ./advice
import ./cost { Price }
import ./hourly
import ./house { House }
import ./model { Percent }
import ./readings
import ./report
import ./search { Goal }
import ./sheet { BadInput }
import ./units { Setting }
import ./weather_file

type Margin = F32 where 0.0 <= it <= 100.0, "has to be from 0 to 100 degrees"

// Finds the lowest thermostat setting that keeps an empty house's pipes from freezing.
data Options {
  weather: cli.File,  // CSV with time, outdoor_f or outdoor_c, and wind_mph or wind_kmh
  readings: cli.File,  // CSV with time, spot, indoor_f or indoor_c, and pipe_f or pipe_c
  margin: Margin?,  // keep pipes more than this far above freezing (default: 5 F or 3 C)
  highest: Setting?,  // the thermostat's highest setting (default: 90 F or 32 C)
  price: Price?,  // the cost of heating for one degree-day (default: 0.25 for F or 0.45 for C)
  insulation: Percent = 50,  // how much of the worst spot's exposure insulation would remove
  hourly: Bool,  // print every hour's estimates as CSV, and the report on standard error
}

Options is cli.Cli {
  weather as "WEATHER",
  readings as "READINGS",
  margin as "--margin DEGREES",
  highest as "--highest DEGREES",
  price as "--price DOLLARS",
  insulation as "--insulation PERCENT"
}

const exit_no_safe_setting = 1
const exit_bad_input = 2
const exit_output_lost = 3

fn in_file(file: cli.File, problem: BadInput) -> BadInput {
  BadInput { message: "{file.text()}: {problem.message}" }
}

fn read_text(file: cli.File) -> Text {
  io.read_text(file.path()) catch e { fail BadInput { message: "{e.unquoted()}" } }
}

fn read_house(options: Options) -> House {
  weather_text = read_text(options.weather)
  readings_text = read_text(options.readings)
  taken = readings.parse(readings_text) catch e { fail in_file(options.readings, e) }
  (units, zone) = (taken.units, taken.zone)
  weather = weather_file.parse(weather_text, units, zone) catch e {
    fail in_file(options.weather, e)
  }

  spots = taken.fit_spots(weather) catch e { fail in_file(options.readings, e) }
  goal = Goal {
    limit: units.freezing + (options.margin else units.usual_margin),
    highest: options.highest else units.usual_highest,
  }

  House { units, zone, hours: weather.hours(), weather, spots, goal, given_price: options.price }
}

fn main() -> u8 {
  options = cli.read<Options>("thermostat") catch e { return cli.report(e) }
  house = read_house(options) catch e {
    return io.report(exit_bad_input, "thermostat: {system.unquoted_line(e.message)}")
  }

  advised = advice.advise(house.hours, house.exposures(), house.goal)
  text = report.report(house, advised, options.insulation)
  if options.hourly { io.print_error(text.trim_end()) }
  io.with_stdout(add => if options.hourly {
    hourly.write(house, advised.setting_shown(house.goal), add)
  } else {
    add(text)
  }) catch e {
    return io.report(exit_output_lost, "thermostat: the output is incomplete: {e}")
  }

  if advised.setting is none { exit_no_safe_setting } else { 0 }
}
