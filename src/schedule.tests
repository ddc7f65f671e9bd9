// These tests run the whole command with `--away`.
import server/scenarios { CommandResult }
import ./main { refused, run_on }

const one_winter = """
  time,outdoor_f,wind_mph
  2023-11-20 05:00,25,6
  2023-12-10 05:00,20,0
  2024-01-07 23:00,8,10
  2024-01-15 00:00,0,0
  2024-01-15 01:00,0,10
  2024-01-15 02:00,10,5
  2024-02-14 05:00,12,0
  2024-02-29 05:00,15,10
  2024-03-20 05:00,31,0
  2024-04-05 05:00,45,20
  2024-04-05 06:00,M,20

  """

const kitchen = """
  time,spot,indoor_f,pipe_f
  2024-01-15 00:00,Kitchen,60,48
  2024-01-15 01:00,Kitchen,60,36
  2024-01-15 02:00,Kitchen,60,45

  """

const kitchen_and_cellar = kitchen + """
  2024-01-15 00:00,Cellar,60,42
  2024-01-15 01:00,Cellar,60,42
  2024-01-15 02:00,Cellar,60,45

  """

test "a leg can have a safe setting when the whole year has none" with scenarios {
  stdout = """
    No setting up to 55 °F is safe.
    None keeps every pipe above 37.0 °F in the 10 hours of weather.

    The worst spot: Kitchen
    At 55 °F it falls to 33.0 °F on 2024-01-15 01:00,
    with 0.0 °F outside and a wind of 10.0 mph.

    Spot          Needs  Coldest at 55 °F  Indoor  Outdoor  Per 10 mph  Readings  Worst miss
    Kitchen  over 55 °F           33.0 °F   80.0%    20.0%      +20.0%         3      0.0 °F
    Cellar        53 °F           38.5 °F   70.0%    30.0%       +0.0%         3      0.0 °F
    In still air a spot follows the indoor and outdoor temperatures in those shares.
    Wind adds to the outdoor share.

    Insulating Kitchen, to cut its exposure by 50%,
    would make 53 °F safe.
    The worst spot would then be Cellar.

    Weather: 2023-11-20 05:00 to 2024-04-05 06:00
    Missing hours: 3,280 of 3,290, in 8 gaps. They weren't checked. The longest:
      722 hours from 2024-01-15 03:00
      689 hours from 2023-12-10 06:00
      479 hours from 2023-11-20 06:00

    Away 01-10 to 02-20
    Dates              Setting  Worst spot  Hours  Missing
    01-10 to 01-31  over 55 °F  Kitchen         3      525
    02-01 to 02-20       48 °F  Cellar          1      479

    """
  expect run_on(one_winter, kitchen_and_cellar, "--highest 55 --away 01-10:02-20")
    == CommandResult { exit_code: 1, stdout }
}

test "the first leg with no weather of its own stops the command" with scenarios {
  outside = """
    time,outdoor_f,wind_mph
    2024-01-15 00:00,0,0
    2024-01-15 01:00,0,10
    2024-01-15 02:00,10,5
    2024-02-01 00:00,10,0
    2024-02-28 00:00,10,0
    2024-03-02 00:00,M,5
    """
  expect run_on(outside, kitchen, "--away 01-10:04-10 {each("", "--hourly")}")
    == refused("no weather for 03-01 to 03-31")
}

test "bad dates are refused by the option's name" with scenarios {
  result = run_on(one_winter, kitchen, "--away {each("12-01:02-29", "04-31:05-01", "1-5:2-5", "")}")
  expect result.exit_code == 2 and result.stdout.is_empty() and result.stderr.contains("--away")
}

const cold_march = """
  time,outdoor_f,wind_mph
  2024-01-15 00:00,-30,0
  2024-03-15 00:00,0,0
  2024-03-15 01:00,0,10
  2024-03-15 02:00,0,5
  2024-03-15 03:00,0,5
  2024-04-05 05:00,30,0

  """

const one_cold_reading = """
  time,spot,indoor_f,pipe_f
  2024-03-15 00:00,Kitchen,50,39
  2024-03-15 01:00,Kitchen,50,39
  2024-03-15 02:00,Kitchen,50,39
  2024-03-15 03:00,Kitchen,50,33

  """

fn warnings(outside: Str, inside: Str, options: Str) -> List<Text> {
  stdout = run_on(outside, inside, options).stdout
  stdout.lines().filter(line => line.contains("at the setting for")).map(line => "{line}")
}

fn warning(spot: Str, pipe: Str, leg: Str) -> Text {
  "Warning about {spot}: its reading on 2024-03-15 03:00 would be {pipe} °F at the setting for {leg}, "
    + "so check it or set the thermostat higher."
}

test "a leg is tried against just the readings in its window" with scenarios {
  outside = cold_march + "2024-03-01 00:00,30,0\n2024-03-31 00:00,30,0\n"
  expect warnings(outside, one_cold_reading, "--away 03-01:03-08")
    == [warning("Kitchen", "33.0", "03-01 to 03-08")]
  expect warnings(outside, one_cold_reading, "--away 03-22:03-31")
    == [warning("Kitchen", "33.0", "03-22 to 03-31")]
  expect warnings(outside, one_cold_reading, "--away 03-01:03-07").is_empty()
  expect warnings(outside, one_cold_reading, "--away 03-23:03-31").is_empty()
}

test "a leg with no safe setting gets no warning" with scenarios {
  expect warnings(cold_march, one_cold_reading, "--away 03-01:04-10 --highest 49").is_empty()
}

test "warnings go by leg, and then by spot" with scenarios {
  attic = one_cold_reading.lines()[1..].join("\n").replace("Kitchen", "Attic")
  outside = cold_march.replace("03-15", "03-30")
  inside = (one_cold_reading + attic).replace("03-15", "03-30")
  expect warnings(outside, inside, "--away 03-01:04-10")
    == [
      warning("Kitchen", "33.0", "03-01 to 03-31"),
      warning("Attic", "33.0", "03-01 to 03-31"),
      warning("Kitchen", "33.0", "04-01 to 04-10"),
      warning("Attic", "33.0", "04-01 to 04-10"),
    ].map(line => line.replace("03-15", "03-30"))
}

test "a pipe that read colder than outdoors gets the usual words, even at no heat" with scenarios {
  outside = cold_march.replace(":00,0,", ":00,40,")
  inside = one_cold_reading.replace(",50,39", ",60,41").replace(",50,33", ",60,36.5")
  expect warnings(outside, inside, "--away 03-01:03-20")
    == [warning("Kitchen", "36.5", "03-01 to 03-20")]
}
