// These tests run the real main on a simulated machine, for its options, its exit codes and the
// report as a whole. A test of one module's rule goes beside that module, and can call `run_on`.
import random
import server/scenarios { CommandResult, run_command, start_command, write_file }
import ./fixtures { kitchen, readings_csv, weather_csv }

fn with_tool(scene: fn()) {
  scenarios.run(main, autostart: false, files: [("w", weather_csv), ("r", readings_csv)], scene)
}

// Runs the command once, on this weather and these readings.
pub fn run_on(outside: Str, inside: Str, options: Str = "") -> CommandResult {
  var result = CommandResult {}
  with_tool(() => {
    write_file("w", outside)
    write_file("r", inside)
    result = run_command("w r {options}")
  })

  result
}

test "the whole report" with scenarios {
  stdout = """
    Set the thermostat to 65 °F.
    That keeps every pipe above 37.0 °F in the 4 hours of weather.

    The worst spot: Kitchen
    At 64 °F it falls to 37.0 °F on 2024-01-15 03:00,
    with 10.0 °F outside and a wind of 8.0 mph.

    Spot     Needs  Coldest at 65 °F  Indoor  Outdoor  Per 10 mph  Readings  Worst miss
    Bath     50 °F           48.8 °F   75.0%    25.0%       +0.0%         3      0.0 °F
    Kitchen  65 °F           37.5 °F   75.0%    25.0%      +31.3%         3      0.0 °F
    In still air a spot follows the indoor and outdoor temperatures in those shares.
    Wind adds to the outdoor share.

    Heating to 65 °F costs $2.19 over all the weather.
    That assumes $0.25 a degree-day. Give your own with --price.

    Insulating Kitchen, to cut its exposure by 50%,
    would allow 50 °F, and save $0.63 over all the weather.
    The worst spot would then be Bath.

    Weather: 2024-01-15 00:00 to 2024-01-15 06:00
    Missing hours: 3 of 7, in 2 gaps. They weren't checked. The longest:
      2 hours from 2024-01-15 04:00
      1 hour from 2024-01-15 02:00
    Hours with no wind speed: 1. They were checked as calm.

    """
  with_tool(() => { expect run_command("w r") == CommandResult { stdout } })
}

test "the margin moves the setting" with scenarios {
  with_tool(() => {
    expect run_command("w r --margin 0").stdout.starts_with("Set the thermostat to 55 °F.")
    expect run_command("w r --margin 7.25").stdout.starts_with("Set the thermostat to 69 °F.")
  })
}

test "the promise isn't rounded up past the coldest pipe" with scenarios {
  with_tool(() => {
    write_file("w", weather_csv + "\n2024-01-15 07:00,9.54,8")
    result = run_command("w r --margin 7.25 --hourly")
    expect result.stdout.ends_with(",39.270\n")
    expect result.stderr.contains("That keeps every pipe above 39.25 °F")
  })
}

test "the report names the limit that was asked for, whatever its verdict" (
  thousandths: u16,
  is_metric: Bool,
) with scenarios {
  margin = F64(thousandths) / 1000.0
  with_tool(() => {
    if is_metric {
      write_file("r", readings_csv.replace("indoor_f", "indoor_c").replace(",60,", ",15.6,"))
    }

    text = run_command("w r --margin {margin}").stdout
    named = text.cut_text("every pipe above").1?.words().first()?.to_float()
      else panic("every verdict names the limit")
    expect (named - margin - if is_metric { 0.0 } else { 32.0 }).abs() < 1e-9
  })
}

test "a price that's given isn't called assumed" with scenarios {
  with_tool(() => {
    expect run_command("w r --price 240").stdout.contains("$2,100.00 over all the weather.\n\n")
  })
}

test "a thermostat that doesn't go high enough gets no recommendation" with scenarios {
  with_tool(() => {
    expect run_command("w r --highest 65").exit_code == 0
    result = run_command("w r --highest 64")
    expect result.exit_code == 1
    expect result.stdout.starts_with("No setting up to 64 °F is safe.")
    expect result.stdout.contains("The worst spot: Kitchen")
    expect result.stdout.contains("Kitchen  over 64 °F")
  })
}

test "insulation can make a setting safe, or fall short" with scenarios {
  with_tool(() => {
    expect run_command("w r --highest 60").stdout.contains("would make 50 °F safe.")
    expect run_command("w r --highest 60 --insulation 5").stdout
      .contains("by 5%,\nwould still leave no safe setting.\n\n")
  })
}

test "insulating one of two equally bad spots saves nothing" with scenarios {
  with_tool(() => {
    write_file("r", readings_csv + "\n2024-01-15 00:00,Attic,60,50\n2024-01-15 01:00,Attic,60,40")
    expect run_command("w r").stdout
      .contains("lower setting, or save anything.\nThe worst spot would then be Attic.")
  })
}

test "mild weather needs no heat" with scenarios {
  with_tool(() => {
    write_file(
      "w",
      weather_csv.replace(",20,", ",45,").replace(",10,", ",38,").replace(",0,", ",40,"),
    )
    result = run_command("w r")
    expect result.exit_code == 0 and result.stdout.starts_with("No heating is needed.")
    expect not result.stdout.contains("worst spot")
  })
}

test "a house that needs no heat gets no worst spot and no costs" with scenarios {
  outside = """
    time,outdoor_f,wind_mph
    2024-01-15 00:00,40,0
    2024-01-15 01:00,40,10
    2024-01-15 02:00,38,5
    """
  inside = """
    time,spot,indoor_f,pipe_f
    2024-01-15 00:00,Kitchen,60,56
    2024-01-15 01:00,Kitchen,60,52
    2024-01-15 02:00,Kitchen,58,52
    """
  stdout = """
    No heating is needed.
    The outdoor air alone keeps every pipe above 37.0 °F in the 3 hours of weather.

    Spot       Needs  Coldest at no heat  Indoor  Outdoor  Per 10 mph  Readings  Worst miss
    Kitchen  no heat             38.0 °F   80.0%    20.0%      +20.0%         3      0.0 °F
    In still air a spot follows the indoor and outdoor temperatures in those shares.
    Wind adds to the outdoor share.

    Weather: 2024-01-15 00:00 to 2024-01-15 02:00
    Missing hours: 0 of 3

    """
  expect run_on(outside, inside) == CommandResult { stdout }
}

test "a Celsius thermostat gets a whole degree Celsius" with scenarios {
  with_tool(() => {
    // The kitchen is at 3 °C when the house is at 18.2.
    write_file("r", readings_csv.replace("indoor_f", "indoor_c").replace(",60,", ",15.5556,"))
    expect run_command("w r").stdout.starts_with("Set the thermostat to 19 °C.")
  })
}

test "--hourly prints each hour at the recommended setting" with scenarios {
  stdout = """
    Time,Outdoor °F,Wind mph,Cost $,Bath °F,Kitchen °F
    2024-01-15 00:00,20.00,0.00,0.4688,53.750,53.750
    2024-01-15 01:00,20.00,8.00,0.4688,53.750,42.500
    2024-01-15 03:00,10.00,8.00,0.5729,51.250,37.500
    2024-01-15 06:00,0.00,,0.6771,48.750,48.750

    """
  with_tool(() => {
    expect run_command("w r --hourly")
      == CommandResult { stdout, stderr: run_command("w r").stdout }
  })
}

test "--hourly uses the highest setting if none is safe" with scenarios {
  with_tool(() => {
    result = run_command("w r --hourly --highest 60")
    expect result.exit_code == 1
    expect result.stdout.contains("2024-01-15 03:00,10.00,8.00,0.5208,47.500,35.000\n")
  })
}

const cold_morning = """
  time,outdoor_f,wind_mph
  2024-01-15 05:00,0,0
  2024-01-15 06:00,0,10
  2024-01-15 07:00,10,5
  2024-01-15 09:00,-6,10
  """

const morning_kitchen: Text =
  kitchen.replace("00:00", "05:00").replace("01:00", "06:00").replace("02:00", "07:00")

test "--hourly quotes a row's cells from its first negative number on" with scenarios {
  stdout = """
    Time,Outdoor °F,Wind mph,Cost $,Kitchen °F
    2024-01-15 05:00,0.00,0.00,0.6600,52.800
    2024-01-15 06:00,0.00,10.00,0.6600,39.600
    2024-01-15 07:00,10.00,5.00,0.5600,49.200
    2024-01-15 09:00,"-6.00","10.00","0.7200","37.200"

    """
  result = run_on(cold_morning, morning_kitchen, "--price 0.24 --hourly")
  expect result.exit_code == 0 and result.stdout == stdout
  expect result.stderr.starts_with("Set the thermostat to 66 °F.")
}

test "a repeated --margin keeps its last value" with scenarios {
  stdout = """
    No setting up to 60 °F is safe.
    None keeps every pipe above 39.5 °F in the 4 hours of weather.

    The worst spot: Kitchen
    At 60 °F it falls to 33.6 °F on 2024-01-15 09:00,
    with -6.0 °F outside and a wind of 10.0 mph.

    Spot          Needs  Coldest at 60 °F  Indoor  Outdoor  Per 10 mph  Readings  Worst miss
    Kitchen  over 60 °F           33.6 °F   80.0%    20.0%      +20.0%         3      0.0 °F
    In still air a spot follows the indoor and outdoor temperatures in those shares.
    Wind adds to the outdoor share.

    Insulating Kitchen, to cut its exposure by 10%,
    would still leave no safe setting.

    Weather: 2024-01-15 05:00 to 2024-01-15 09:00
    Missing hours: 1 of 5, in 1 gap. They weren't checked. The longest:
      1 hour from 2024-01-15 08:00

    """
  expect run_on(
    cold_morning,
    morning_kitchen,
    "--margin 0 --margin 7.5 --highest 60 --insulation 10",
  ) == CommandResult { exit_code: 1, stdout }
}

pub fn refused(message: Str) -> CommandResult {
  CommandResult { exit_code: 2, stderr: "thermostat: {message}\n" }
}

test "bad input gets no advice" with scenarios {
  with_tool(() => {
    expect run_command("x r") == refused("x: no such file or folder")
    expect run_command("r w") == refused("w: it needs a column named spot")
    expect run_command("w r --margin -1").exit_code == 2
    write_file("r", readings_csv + "\n2024-01-15 02:00,Bath,60,50")
    expect run_command("w r")
      == refused("r: line 8: the weather file has no temperature for 2024-01-15 02:00")
    write_file("w", weather_csv + "\n2024-01-15 07:00,9999,0")
    expect run_command("w r")
      == refused(`w: line 7: outdoor_f "9999" isn't a possible air temperature`)
  })
}

test "a damaged file gets a report or a refusal, and never both" (
  in_weather: Bool,
  position: u8,
  new_byte: u8?,
) with scenarios {
  var damaged = copy (if in_weather { weather_csv } else { readings_csv }).bytes
  at = Int(position) % damaged.size
  if new_byte is some(byte) { damaged[at] = byte } else { damaged.truncate(at) }
  with_tool(() => {
    write_file(if in_weather { "w" } else { "r" }, damaged)
    result = run_command("w r")
    expect result.exit_code <= 2
    expect (result.exit_code == 2) == result.stdout.is_empty()
    expect (result.exit_code == 2) != result.stderr.is_empty()
  })
}

test "columns and rows can be in any order, and times can have offsets" with scenarios {
  outside = """
    wind_mph,station,time,outdoor_f
    10,DLH,2024-01-15T09:00:00Z,-6
    0,DLH,2024-01-15T05:00:00Z,0
    10,DLH,2024-01-15T06:00:00Z,0
    5,DLH,2024-01-15T07:00:00Z,10
    """
  inside = """
    spot,pipe_f,indoor_f,time
    Kitchen,48,60,2024-01-14 23:10-06:00
    KITCHEN,36,60,2024-01-15 00:59-06:00
    kitchen,45,60,2024-01-15 01:00-06:00
    """
  stdout = """
    Set the thermostat to 66 °F.
    That keeps every pipe above 37.0 °F in the 4 hours of weather.

    The worst spot: Kitchen
    At 65 °F it falls to 36.6 °F on 2024-01-15 09:00Z,
    with -6.0 °F outside and a wind of 10.0 mph.

    Spot     Needs  Coldest at 66 °F  Indoor  Outdoor  Per 10 mph  Readings  Worst miss
    Kitchen  66 °F           37.2 °F   80.0%    20.0%      +20.0%         3      0.0 °F
    In still air a spot follows the indoor and outdoor temperatures in those shares.
    Wind adds to the outdoor share.

    Heating to 66 °F costs $2.60 over all the weather.

    Insulating Kitchen, to cut its exposure by 50%,
    would allow 48 °F, and save $0.72 over all the weather.

    Weather: 2024-01-15 05:00Z to 2024-01-15 09:00Z
    Missing hours: 1 of 5, in 1 gap. They weren't checked. The longest:
      1 hour from 2024-01-15 08:00Z

    """
  expect run_on(outside, inside, "--price 0.24") == CommandResult { stdout }
}

// Returns the file with one more column.
fn with_column(text: Str, position: Int, name: Str, cell: Str) -> Text {
  var lines = List<Text>()
  for at, line in text.lines() {
    var cells = line.split(',').map(each => "{each}")
    cells.insert(position % (cells.size + 1), if at == 0 { name } else { cell })
    lines.push(cells.join(","))
  }

  lines.join("\n")
}

const other_names = ["flag", " FLAG", "", "outdoor", "\"two\"\"\""]
const other_cells = ["", "-999", "M", "2024-01-15 09:00", "\"a \"\"note\"\"\""]

test "other columns never change the report, whatever they're called or hold" (
  seed: u16,
  in_weather: Bool,
) with scenarios {
  var rng = random.new(seed), text: Text = if in_weather { weather_csv } else { readings_csv }
  for _ in 0..rng.below(6) {
    name = other_names[rng.below(other_names.size)]
    text = with_column(text, rng.below(10), name, other_cells[rng.below(other_cells.size)])
  }

  with_tool(() => {
    expected = run_command("w r")
    write_file(if in_weather { "w" } else { "r" }, text)
    expect run_command("w r") == expected
  })
}

test "a column that's used can't be there twice" with scenarios {
  in_weather = each(true, false)
  (file, text) = if in_weather { ("w", weather_csv) } else { ("r", readings_csv) }
  name = each(text.lines()[0].split(',').list())
  with_tool(() => {
    write_file(file, with_column(text, 0, name.upper_ascii(), "1"))
    expect run_command("w r") == refused("{file}: it has more than one column named {name}")
  })
}

test "a reader that goes away ends the tool with 141" with scenarios {
  with_tool(() => {
    process = start_command("w r")
    process.close_output()
    expect process.wait_for_exit(1m) == 141
  })
}

test "a file that's read in pieces gets the same report, or the same refusal" with scenarios {
  large = weather_csv + "\n".repeat(140_000)
  with_tool(() => {
    write_file("large", large)
    expect run_command("large r") == run_command("w r")
    write_file("large", "\n" + large)
    expect run_command("large r") == run_command("w r")
    write_file("large", large + "2024-01-15 07:00,cold,0")
    expect run_command("large r") == refused(`large: line 140006: outdoor_f "cold" isn't a number`)
    write_file("large", concat([large, [0xff]]))
    expect run_command("large w").stderr.starts_with("thermostat: large: ")
  })
}
