// thermostat WEATHER READINGS
import cli
import io
import system
import ./advice { Advice }
import ./away_report
import ./calendar { Dates }
import ./cost { Price }
import ./fit
import ./hourly { Period }
import ./house { House }
import ./model { Percent }
import ./pieces
import ./readings { Readings }
import ./report
import ./schedule { Schedule }
import ./search { Goal }
import ./sheet { BadInput }
import ./units { Code, Setting }
import ./weather { Weather }
import ./weather_file { Conventions }

type Margin = F32 where 0.0 <= it <= 100.0, "has to be from 0 to 100 degrees"

// Finds the lowest thermostat setting that keeps an empty house's pipes from freezing.
data Options {
  weather: cli.File,  // CSV with time, outdoor_f or outdoor_c, and wind_mph or wind_kmh
  readings: cli.File,  // CSV with time, spot, indoor_f or indoor_c, and pipe_f or pipe_c
  margin: Margin?,  // keep pipes more than this far above freezing (default: 5 F or 3 C)
  highest: Setting?,  // the thermostat's highest setting (default: 90 F or 32 C)
  price: Price?,  // the cost of heating for one degree-day (default: 0.25 for F or 0.45 for C)
  insulation: Percent = 50,  // how much of the worst spot's exposure insulation would remove
  away: Dates?,  // a trip's first and last days, to get a setting for each of its months
  no_value: Code?,  // what the weather has for a missing temperature or wind, such as -99
  hourly: Bool,  // print every hour's estimates as CSV, and the report on standard error
}

Options is cli.Cli {
  weather as "WEATHER",
  readings as "READINGS",
  margin as "--margin DEGREES",
  highest as "--highest DEGREES",
  price as "--price DOLLARS",
  insulation as "--insulation PERCENT",
  away as "--away MM-DD:MM-DD",
  no_value as "--no-value NUMBER"
}

const exit_no_safe_setting = 1
const exit_bad_input = 2
const exit_output_lost = 3

// Reads the command line, and refuses a second `--no-value`, which would silently replace the
// first. Any other option that's repeated keeps its last value.
fn read_options() -> Options {
  options = cli.read<Options>("thermostat")

  // They're counted here because cli's `reject_repeats` would refuse every repeated option.
  args = Env.args()
  end_of_options = args.find_where(arg => arg == "--") else args.size
  if args[..end_of_options].count(arg => arg.cut('=').0 == "--no-value") > 1 {
    fail cli.invalid("thermostat", "--no-value can be given only once")
  }

  options
}

fn in_file(file: cli.File, problem: BadInput) -> BadInput {
  BadInput { message: "{file.text()}: {problem.message}" }
}

fn read_text(file: cli.File) -> Text {
  io.read_text(file.path()) catch e { fail BadInput { message: "{e.unquoted()}" } }
}

fn read_readings(file: cli.File) -> Readings {
  text = read_text(file)
  readings.parse(text) catch e { fail in_file(file, e) }
}

fn Options.conventions(self, taken: Readings) -> Conventions {
  Conventions { units: taken.units, zone: taken.zone, no_value: @no_value }
}

fn parse_weather(file: cli.File, text: Str, conventions: Conventions) -> Weather {
  pieces.parse(text, conventions)
    else (weather_file.parse(text, conventions) catch e { fail in_file(file, e) })
}

fn read_files(options: Options) -> (Weather, Readings) {
  // Whichever way the weather is read, it's with the code that was named.
  claim before pieces.read(conventions: given) { given.no_value == options.no_value }
  claim before pieces.parse(conventions: given) { given.no_value == options.no_value }
  claim before weather_file.parse(conventions: given) { given.no_value == options.no_value }

  file = options.weather
  if not pieces.is_large_file(file.path()) {
    text = read_text(file)
    taken = read_readings(options.readings)
    return (parse_weather(file, text, options.conventions(taken)), taken)
  }

  taken = read_readings(options.readings) catch e {
    _ = read_text(file)  // Weather that can't be read is reported first, whatever its size.
    fail e
  }

  conventions = options.conventions(taken)
  weather =
    pieces.read(file.path(), conventions) else parse_weather(file, read_text(file), conventions)
  (weather, taken)
}

fn read_house(options: Options) -> House {
  // No refusal of a file or a fit is passed over.
  claim if succeeds {
    weather_file.parse never failed and readings.parse never failed and fit.fit never failed
  }

  // The advice is about all the weather that was read, and every spot that was fitted.
  claim if succeeds {
    last read_files returned files and identical(result.weather, files.0)
  }

  claim if succeeds {
    last Readings.fit_spots returned fitted and identical(result.spots, fitted)
  }

  // The goal is the one that was asked for.
  claim if succeeds {
    is_us = result.units is :us
    result.goal.limit
        == (if is_us { 32.0 + (options.margin else 5.0) } else { options.margin else 3.0 })
      and result.goal.highest == (options.highest else if is_us { 90 } else { 32 })
  }

  (weather, taken) = read_files(options)
  (units, zone) = (taken.units, taken.zone)
  spots = taken.fit_spots(weather) catch e { fail in_file(options.readings, e) }
  if options.away is some(trip) and schedule.first_leg_without_weather(weather, trip) is some(leg) {
    fail BadInput { message: "no weather for {leg.in_words()}" }
  }

  goal = Goal {
    limit: units.freezing + (options.margin else units.usual_margin),
    highest: options.highest else units.usual_highest,
  }

  House(units, zone, weather, spots, goal, options.price)
}

fn hourly_periods(house: House, advised: Advice, away: Schedule?) -> List<Period> {
  if away is some(planned) { return planned.periods(house) }
  [Period { span: house.weather.span, setting: advised.setting_shown(house.goal) }]
}

// Fails at the first page that's lost. Going on would have the runtime stop us, with its own code.
fn write_page(bytes: [u8]) {
  Stdout.write(bytes)
  if Stdout.flush() is :failed(reason) { fail io.Error { path: "standard output", reason } }
}

fn main() -> u8 {
  // Bad input never turns into advice.
  claim if read_house failed _ {
    result == exit_bad_input and report.report never called and io.with_stdout never called
  }

  // Good input always gets a report.
  claim after read_house(_) returned _ {
    House.advise called and report.report called and io.with_stdout called
  }

  claim read_house called or cli.report called

  // It never exits as if all were well when no setting is safe.
  claim every read_house(_) returned whole {
    result == exit_output_lost
      or result == if whole.advise().setting is none { exit_no_safe_setting } else { 0 }
  }

  // Advice that's lost, on either stream, always gets its own exit code.
  claim if io.with_stdout failed _ { result == exit_output_lost }
  claim if read_house returned _ and Stderr.write returned :failed(_) { result == exit_output_lost }

  options = read_options() catch e { return cli.report(e) }
  house = read_house(options) catch e {
    return io.report(exit_bad_input, "thermostat: {system.unquoted_line(e.message)}")
  }

  advised = house.advise()
  away = options.away.map(trip => schedule.plan(house, trip))
  var text = report.report(house, advised, options.insulation)
  if away is some(planned) {
    text.add("\n" + away_report.section(house, planned, advised.blame, options.insulation))
  }

  is_report_lost = options.hourly and Stderr.write(text) is :failed(_)
  io.with_stdout(add => if options.hourly {
    hourly.write(house, hourly_periods(house, advised, away), write_page)
  } else {
    add(text)
  }) catch e {
    return io.report(exit_output_lost, "thermostat: the output is incomplete: {e}")
  }

  if is_report_lost { return exit_output_lost }  // There's nowhere left to say so.
  if advised.setting is none { exit_no_safe_setting } else { 0 }
}
