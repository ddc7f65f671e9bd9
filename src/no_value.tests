// These tests run the whole command with `--no-value`, the archive's code for a missing value.
import random
import server/scenarios { CommandResult }
import ./fixtures { kitchen, kitchen_and_cellar, three_hours }
import ./main { refused, run_on }

const with_outage = three_hours + """
  2024-01-15 03:00,-99,-99
  2024-01-15 04:00,-99.0,
  2024-01-15 05:00,20,0

  """

test "hours with just the archive's code are missing" with scenarios {
  stdout = """
    Set the thermostat to 62 °F.
    That keeps every pipe above 37.0 °F in the 4 hours of weather.

    The worst spot: Kitchen
    At 61 °F it falls to 36.6 °F on 2024-01-15 01:00,
    with 0.0 °F outside and a wind of 10.0 mph.

    Spot     Needs  Coldest at 62 °F  Indoor  Outdoor  Per 10 mph  Readings  Worst miss
    Kitchen  62 °F           37.2 °F   80.0%    20.0%      +20.0%         3      0.0 °F
    Cellar   53 °F           43.4 °F   70.0%    30.0%       +0.0%         3      0.0 °F
    In still air a spot follows the indoor and outdoor temperatures in those shares.
    Wind adds to the outdoor share.

    Heating to 62 °F costs $2.18 over all the weather.

    Insulating Kitchen, to cut its exposure by 50%,
    would allow 53 °F, and save $0.36 over all the weather.
    The worst spot would then be Cellar.

    Weather: 2024-01-15 00:00 to 2024-01-15 05:00
    Missing hours: 2 of 6, in 1 gap. They weren't checked. The longest:
      2 hours from 2024-01-15 03:00

    """
  expect run_on(with_outage, kitchen_and_cellar, "--price 0.24 --no-value -99")
    == CommandResult { stdout }
}

test "other rows in the code's hour still count" with scenarios {
  outside = three_hours + """
    2024-01-15 02:30,999.9,999.9
    2024-01-15 03:10,999.9,999.9
    2024-01-15 03:50,-6,10
    2024-01-15 04:00,M,999.90
    2024-01-15 05:00,20,0

    """
  stdout = """
    Set the thermostat to 66 °F.
    That keeps every pipe above 37.0 °F in the 5 hours of weather.

    The worst spot: Kitchen
    At 65 °F it falls to 36.6 °F on 2024-01-15 03:00,
    with -6.0 °F outside and a wind of 10.0 mph.

    Spot     Needs  Coldest at 66 °F  Indoor  Outdoor  Per 10 mph  Readings  Worst miss
    Kitchen  66 °F           37.2 °F   80.0%    20.0%      +20.0%         3      0.0 °F
    Cellar   56 °F           44.4 °F   70.0%    30.0%       +0.0%         3      0.0 °F
    In still air a spot follows the indoor and outdoor temperatures in those shares.
    Wind adds to the outdoor share.

    Heating to 66 °F costs $3.06 over all the weather.

    Insulating Kitchen, to cut its exposure by 50%,
    would allow 56 °F, and save $0.50 over all the weather.
    The worst spot would then be Cellar.

    Weather: 2024-01-15 00:00 to 2024-01-15 05:00
    Missing hours: 1 of 6, in 1 gap. They weren't checked. The longest:
      1 hour from 2024-01-15 04:00

    """
  expect run_on(outside, kitchen_and_cellar, "--price 0.24 --no-value 999.9")
    == CommandResult { stdout }
}

test "the code is in the file's units, and means nothing in other columns" with scenarios {
  outside = """
    time,snow_cm,outdoor_c,wind_mph
    2024-01-15 00:00,3,-20,0
    2024-01-15 01:00,-9999,-20,10
    2024-01-15 02:00,3,-10,5
    2024-01-15 03:00,-9999,-9999,-9999
    2024-01-15 04:00,3,-5,0

    """
  inside = """
    time,spot,indoor_f,pipe_f
    2024-01-15 00:00,Kitchen,56,44
    2024-01-15 01:00,Kitchen,56,32
    2024-01-15 02:00,Kitchen,54,42

    """
  stdout = """
    Set the thermostat to 65 °F.
    That keeps every pipe above 37.0 °F in the 4 hours of weather.

    The worst spot: Kitchen
    At 64 °F it falls to 36.8 °F on 2024-01-15 01:00,
    with -4.0 °F outside and a wind of 10.0 mph.

    Spot     Needs  Coldest at 65 °F  Indoor  Outdoor  Per 10 mph  Readings  Worst miss
    Kitchen  65 °F           37.4 °F   80.0%    20.0%      +20.0%         3      0.0 °F
    In still air a spot follows the indoor and outdoor temperatures in those shares.
    Wind adds to the outdoor share.

    Heating to 65 °F costs $2.31 over all the weather.

    Insulating Kitchen, to cut its exposure by 50%,
    would allow 48 °F, and save $0.68 over all the weather.

    Weather: 2024-01-15 00:00 to 2024-01-15 04:00
    Missing hours: 1 of 5, in 1 gap. They weren't checked. The longest:
      1 hour from 2024-01-15 03:00

    """
  expect run_on(outside, inside, "--price 0.24 --no-value -9999") == CommandResult { stdout }
}

test "--hourly has no row for the code" with scenarios {
  stdout = """
    Time,Outdoor °F,Wind mph,Cost $,Kitchen °F,Cellar °F
    2024-01-15 00:00,0.00,0.00,0.6200,49.600,43.400
    2024-01-15 01:00,0.00,10.00,0.6200,37.200,43.400
    2024-01-15 02:00,10.00,5.00,0.5200,46.400,46.400
    2024-01-15 05:00,20.00,0.00,0.4200,53.600,49.400

    """
  result = run_on(with_outage, kitchen_and_cellar, "--price 0.24 --hourly --no-value -99.0")
  expect result.exit_code == 0 and result.stdout == stdout
  expect result.stderr.contains("Missing hours: 2 of 6")
}

test "a leg counts the code's hours as missing" with scenarios {
  outside = three_hours + """
    2024-01-31 22:00,20,0
    2024-01-31 23:00,-99,-99
    2024-02-01 00:00,-99,-99
    2024-02-01 01:00,-99,-99
    2024-02-01 02:00,15,10

    """
  stdout = """
    Set the thermostat to 62 °F.
    That keeps every pipe above 37.0 °F in the 5 hours of weather.

    The worst spot: Kitchen
    At 61 °F it falls to 36.6 °F on 2024-01-15 01:00,
    with 0.0 °F outside and a wind of 10.0 mph.

    Spot     Needs  Coldest at 62 °F  Indoor  Outdoor  Per 10 mph  Readings  Worst miss
    Kitchen  62 °F           37.2 °F   80.0%    20.0%      +20.0%         3      0.0 °F
    Cellar   53 °F           43.4 °F   70.0%    30.0%       +0.0%         3      0.0 °F
    In still air a spot follows the indoor and outdoor temperatures in those shares.
    Wind adds to the outdoor share.

    Heating to 62 °F costs $2.65 over all the weather.

    Insulating Kitchen, to cut its exposure by 50%,
    would allow 53 °F, and save $0.45 over all the weather.
    The worst spot would then be Cellar.

    Weather: 2024-01-15 00:00 to 2024-02-01 02:00
    Missing hours: 406 of 411, in 2 gaps. They weren't checked. The longest:
      403 hours from 2024-01-15 03:00
      3 hours from 2024-01-31 23:00

    Away 01-31 to 02-01
    Dates           Setting  Worst spot  Hours  Missing
    01-31 to 01-31    52 °F  Kitchen         1       23
    02-01 to 02-01    52 °F  Kitchen         1        2
    No trip has enough weather for an average cost.

    """
  expect run_on(outside, kitchen_and_cellar, "--price 0.24 --away 01-31:02-01 --no-value -99")
    == CommandResult { stdout }
}

test "an impossible number that isn't the code is still refused" with scenarios {
  outside = three_hours + """
    2024-01-15 03:00,-99,-99
    2024-01-15 04:00,20,-99.1
    2024-01-15 05:00,20,0

    """
  expect run_on(outside, kitchen_and_cellar, "--price 0.24 --no-value -99")
    == refused(`w: line 6: wind_mph "-99.1" isn't a possible wind speed`)
}

test "a reading is refused if its hour has just the code" with scenarios {
  outside = three_hours + "2024-01-15 03:00,-99,-99\n2024-01-15 04:00,20,0\n"
  expect run_on(
    outside,
    kitchen_and_cellar + "2024-01-15 03:00,Cellar,60,45\n",
    "--price 0.24 --no-value -99",
  ) == refused("r: line 8: the weather file has no temperature for 2024-01-15 03:00")
}

test "the code has to be a finite number" with scenarios {
  result = run_on(
    three_hours,
    kitchen_and_cellar,
    "--no-value {each("down", "nan", "NaN", "inf", "-inf", "1e999", "")}",
  )
  expect result.exit_code == 2 and result.stdout == ""
  expect result.stderr.lines()[0].contains("--no-value")
}

test "a second code is refused, and doesn't replace the first" with scenarios {
  outside = three_hours + "2024-01-15 03:00,-99,999.9\n"
  result = run_on(outside, kitchen, "--price 0.24 --no-value -99 --no-value 999.9")
  expect result.exit_code == 2 and result.stdout == ""
  expect result.stderr.lines()[0].contains("--no-value")
}

test "--no-value is refused just if it's repeated, whatever its codes, spelling and places" (
  seed: u16,
) with scenarios {
  var rng = random.new(seed), options: List<Text> = ["--margin 9", "--margin 5", "--price 0.24"]
  count = rng.below(4)
  for _ in 0..count {
    options.push("--no-value" + [" ", "="][rng.below(2)] + ["-99", "-99.0", "999.9"][rng.below(3)])
  }

  rng.shuffle(edit options)
  result = run_on(three_hours, kitchen_and_cellar, options.join(" "))
  if count > 1 {
    expect result.exit_code == 2 and result.stdout == ""
    expect result.stderr.lines()[0].contains("--no-value")
  } else {
    expect result.exit_code == 0
  }
}

test "the code means nothing in the readings" with scenarios {
  expect run_on(three_hours, kitchen_and_cellar, "--no-value {each(60, 42)}")
    == run_on(three_hours, kitchen_and_cellar)
}

test "-99 °F is a temperature unless it's named as the code" with scenarios {
  outside = three_hours + "2024-01-15 03:00,-99,0\n"
  expect run_on(outside, kitchen_and_cellar, each("", "--no-value 999.9")).stdout
    .contains("with -99.0 °F outside")
}

// Without the row that has the code, each of these would get 62 °F, and the kitchen would freeze.
test "a real temperature or wind beside the code still raises the setting" with scenarios {
  rows = each(
    "2024-01-15 03:00,-20,-99\n2024-01-15 03:30,0,10",
    "2024-01-15 03:00,-99,10\n2024-01-15 03:30,-20,0",
  )

  // These send the file to each reader in turn.
  (start, end) = (each("", "\n"), "\n".repeat(each(1, 140_000)))
  expect run_on(start + three_hours + rows + end, kitchen_and_cellar, "--no-value -99").stdout
    .starts_with("Set the thermostat to 76 °F.")
}
