// These tests run the whole command with `--away`.
import server/scenarios { CommandResult }
import ./fixtures { kitchen, kitchen_and_cellar, three_hours }
import ./main { refused, run_on }

const one_winter = """
  time,outdoor_f,wind_mph
  2023-11-20 05:00,25,6
  2023-12-10 05:00,20,0
  2024-01-07 23:00,8,10
  2024-01-15 00:00,0,0
  2024-01-15 01:00,0,10
  2024-01-15 02:00,10,5
  2024-02-14 05:00,12,0
  2024-02-29 05:00,15,10
  2024-03-20 05:00,31,0
  2024-04-05 05:00,45,20
  2024-04-05 06:00,M,20

  """

test "a leg can have a safe setting when the whole year has none" with scenarios {
  stdout = """
    No setting up to 55 °F is safe.
    None keeps every pipe above 37.0 °F in the 10 hours of weather.

    The worst spot: Kitchen
    At 55 °F it falls to 33.0 °F on 2024-01-15 01:00,
    with 0.0 °F outside and a wind of 10.0 mph.

    Spot          Needs  Coldest at 55 °F  Indoor  Outdoor  Per 10 mph  Readings  Worst miss
    Kitchen  over 55 °F           33.0 °F   80.0%    20.0%      +20.0%         3      0.0 °F
    Cellar        53 °F           38.5 °F   70.0%    30.0%       +0.0%         3      0.0 °F
    In still air a spot follows the indoor and outdoor temperatures in those shares.
    Wind adds to the outdoor share.

    Insulating Kitchen, to cut its exposure by 50%,
    would make 53 °F safe.
    The worst spot would then be Cellar.

    Weather: 2023-11-20 05:00 to 2024-04-05 06:00
    Missing hours: 3,280 of 3,290, in 8 gaps. They weren't checked. The longest:
      722 hours from 2024-01-15 03:00
      689 hours from 2023-12-10 06:00
      479 hours from 2023-11-20 06:00

    Away 01-10 to 02-20
    Dates              Setting  Worst spot  Hours  Missing
    01-10 to 01-31  over 55 °F  Kitchen         3      525
    02-01 to 02-20       48 °F  Cellar          1      479

    """
  expect run_on(one_winter, kitchen_and_cellar, "--highest 55 --away 01-10:02-20")
    == CommandResult { exit_code: 1, stdout }
}

test "the first leg with no weather of its own stops the command" with scenarios {
  outside = three_hours + """
    2024-02-01 00:00,10,0
    2024-02-28 00:00,10,0
    2024-03-02 00:00,M,5
    """
  expect run_on(outside, kitchen, "--away 01-10:04-10 {each("", "--hourly")}")
    == refused("no weather for 03-01 to 03-31")
}

test "bad dates are refused by the option's name" with scenarios {
  result = run_on(one_winter, kitchen, "--away {each("12-01:02-29", "04-31:05-01", "1-5:2-5", "")}")
  expect result.exit_code == 2 and result.stdout.is_empty() and result.stderr.contains("--away")
}

// Rows for a date's hours from `start` up to `end`, all with these values.
fn rows(date: Str, values: Str, start: Int = 0, end: Int = 24) -> Text {
  List.filled_by(end - start, at => "{date} {(start + at).zero_pad(2)}:00,{values}\n").join("")
}

// Each of the lone cold hours is just inside a window, or just outside one.
const two_trips = three_hours
  + rows("2024-01-31", "20,0")
  + rows("2024-02-01", "20,0")
  + "2024-02-08 23:00,5,0\n2024-02-09 00:00,-10,0\n"
  + "2025-01-23 23:00,-12,10\n2025-01-24 00:00,3,10\n"
  + rows("2025-01-31", "30,0")
  + rows("2025-02-01", "30,0")

test "the whole schedule, with its costs" with scenarios {
  stdout = """
    Set the thermostat to 70 °F.
    That keeps every pipe above 37.0 °F in the 103 hours of weather.

    The worst spot: Kitchen
    At 69 °F it falls to 36.6 °F on 2025-01-23 23:00,
    with -12.0 °F outside and a wind of 10.0 mph.

    Spot     Needs  Coldest at 70 °F  Indoor  Outdoor  Per 10 mph  Readings  Worst miss
    Kitchen  70 °F           37.2 °F   80.0%    20.0%      +20.0%         3      0.0 °F
    Cellar   59 °F           45.4 °F   70.0%    30.0%       +0.0%         3      0.0 °F
    In still air a spot follows the indoor and outdoor temperatures in those shares.
    Wind adds to the outdoor share.

    Heating to 70 °F costs $48.14 over all the weather.

    Insulating Kitchen, to cut its exposure by 50%,
    would allow 59 °F, and save $11.33 over all the weather.
    The worst spot would then be Cellar.

    Weather: 2024-01-15 00:00 to 2025-02-01 23:00
    Missing hours: 9,113 of 9,216, in 4 gaps. They weren't checked. The longest:
      8,398 hours from 2024-02-09 01:00
      381 hours from 2024-01-15 03:00
      167 hours from 2024-02-02 00:00

    Away 01-31 to 02-01
    Dates           Setting  Worst spot  Hours  Missing
    01-31 to 01-31    60 °F  Kitchen        48        0
    02-01 to 02-01    51 °F  Cellar         48        0
    Over 2 full trips this averages $14.64, and reaches $17.04 in the trip from 2024-01-31.
    Holding 60 °F throughout would average $16.80.
    With Kitchen insulated, the schedule would average $12.72.

    """
  expect run_on(two_trips, kitchen_and_cellar, "--price 0.24 --away 01-31:02-01")
    == CommandResult { stdout }
}

test "a trip can cross New Year, and a leg can need no heat" with scenarios {
  stdout = """
    Set the thermostat to 62 °F.
    That keeps every pipe above 37.0 °F in the 10 hours of weather.

    The worst spot: Kitchen
    At 61 °F it falls to 36.6 °F on 2024-01-15 01:00,
    with 0.0 °F outside and a wind of 10.0 mph.

    Spot     Needs  Coldest at 62 °F  Indoor  Outdoor  Per 10 mph  Readings  Worst miss
    Kitchen  62 °F           37.2 °F   80.0%    20.0%      +20.0%         3      0.0 °F
    Cellar   53 °F           43.4 °F   70.0%    30.0%       +0.0%         3      0.0 °F
    In still air a spot follows the indoor and outdoor temperatures in those shares.
    Wind adds to the outdoor share.

    Heating to 62 °F costs $4.73 over all the weather.
    That assumes $0.25 a degree-day. Give your own with --price.

    Insulating Kitchen, to cut its exposure by 50%,
    would allow 53 °F, and save $0.94 over all the weather.
    The worst spot would then be Cellar.

    Weather: 2023-11-20 05:00 to 2024-04-05 06:00
    Missing hours: 3,280 of 3,290, in 8 gaps. They weren't checked. The longest:
      722 hours from 2024-01-15 03:00
      689 hours from 2023-12-10 06:00
      479 hours from 2023-11-20 06:00

    Away 11-15 to 04-10
    Dates           Setting  Worst spot  Hours  Missing
    11-15 to 11-30    43 °F  Kitchen         1      258
    12-01 to 12-31    57 °F  Kitchen         1      743
    01-01 to 01-31    62 °F  Kitchen         4      740
    02-01 to 02-28    52 °F  Kitchen         2      694
    03-01 to 03-31    52 °F  Kitchen         1      743
    04-01 to 04-10  no heat  -               1      102
    No trip has enough weather for an average cost.

    """
  expect run_on(one_winter, kitchen_and_cellar, "--away 11-15:04-10") == CommandResult { stdout }
}

test "a one-day trip on 02-28 takes in 29 February" with scenarios {
  outside = "time,outdoor_c,wind_kmh\n"
    + rows("2020-02-28", "-2,0", start: 4)
    + rows("2020-02-29", "-2,0", end: 23)
    + "2020-02-29 23:00,-12,10\n"
    + rows("2023-02-28", "-4,0", end: 22)
    + "2024-01-15 00:00,-20,0\n2024-01-15 01:00,-20,20\n2024-01-15 02:00,-10,10\n"
    + rows("2024-02-28", "-6,0")
    + rows("2024-02-29", "-6,0", end: 19)
  inside = """
    time,spot,indoor_c,pipe_c
    2024-01-15 00:00,Kitchen,20,12
    2024-01-15 01:00,Kitchen,20,4
    2024-01-15 02:00,Kitchen,20,11
    """
  stdout = """
    Set the thermostat to 19 °C.
    That keeps every pipe above 3.0 °C in the 112 hours of weather.

    The worst spot: Kitchen
    At 18 °C it falls to 2.8 °C on 2024-01-15 01:00,
    with -20.0 °C outside and a wind of 20.0 km/h.

    Spot     Needs  Coldest at 19 °C  Indoor  Outdoor  Per 10 km/h  Readings  Worst miss
    Kitchen  19 °C            3.4 °C   80.0%    20.0%       +10.0%         3      0.0 °C
    In still air a spot follows the indoor and outdoor temperatures in those shares.
    Wind adds to the outdoor share.

    Heating to 19 °C costs $52.44 over all the weather.

    Insulating Kitchen, to cut its exposure by 50%,
    would allow 9 °C, and save $22.40 over all the weather.

    Weather: 2020-02-28 04:00 to 2024-02-29 18:00
    Missing hours: 34,991 of 35,103, in 3 gaps. They weren't checked. The longest:
      26,256 hours from 2020-03-01 00:00
      7,682 hours from 2023-02-28 22:00
      1,053 hours from 2024-01-15 03:00

    Away 02-28 to 02-28
    Dates           Setting  Worst spot  Hours  Missing
    02-28 to 02-28    10 °C  Kitchen       109       50
    Over 2 full trips this averages $8.46, and reaches $10.76 in the trip from 2020-02-28.
    With Kitchen insulated, the schedule would average $5.82.

    """
  expect run_on(outside, inside, "--price 0.48 --away 02-28:02-28") == CommandResult { stdout }
}

test "nothing is said of costs if a leg has no safe setting" with scenarios {
  expect run_on(two_trips, kitchen_and_cellar, "--highest 59 --away 01-31:02-01").stdout
    .ends_with("02-01 to 02-01       51 °F  Cellar         48        0\n")
}

test "nothing is insulated if the report has no worst spot" with scenarios {
  outside =
    "time,outdoor_f,wind_mph\n2024-01-15 00:00,40,0\n" + rows("2024-01-15", "40,10", start: 1)
  expect run_on(outside, kitchen, "--away 01-15:01-15").stdout.ends_with(
    "Over 1 full trip this averages $0.00, and reaches $0.00 in the trip from 2024-01-15.\n"
  )
}

test "a full trip can run over either end of the calendar" with scenarios {
  (month, first_day, trip, leaves) =
    each(("0000-01", 1, "12-31:01-20", "-0001-12-31"), ("9999-12", 12, "12-12:01-01", "9999-12-12"))
  var outside = "time,outdoor_f,wind_mph\n{month}-15 01:00,0,10\n"
  outside.add("0000-12-31 00:00,0,0\n9999-01-01 00:00,0,0\n")  // Every leg needs some weather.
  for day in first_day..first_day + 20 { outside.add(rows("{month}-{day.zero_pad(2)}", "0,0")) }
  expect run_on(outside, kitchen.replace("2024-01", month), "--away {trip}").stdout
    .contains(" in the trip from {leaves}.\n")
}

test "--hourly has just the trip's hours, each at its leg's setting or the highest" with scenarios {
  stdout = """
    Time,Outdoor °F,Wind mph,Cost $,Kitchen °F,Cellar °F
    2024-01-15 00:00,0.00,0.00,0.6000,48.000,42.000
    2024-01-15 01:00,0.00,10.00,0.6000,36.000,42.000
    2024-01-15 02:00,10.00,5.00,0.5000,45.000,45.000
    2024-02-14 05:00,12.00,0.00,0.4000,44.000,40.000
    2024-02-29 05:00,15.00,10.00,0.3700,37.200,40.900
    2024-03-20 05:00,31.00,0.00,0.2100,47.800,45.700
    2024-04-05 05:00,45.00,20.00,0.0000,45.000,45.000

    """
  options = "--price 0.24 --highest 60 --away 01-10:04-10"
  stderr = run_on(one_winter, kitchen_and_cellar, options).stdout
  expect stderr.contains("Away 01-10 to 04-10")
  expect run_on(one_winter, kitchen_and_cellar, "{options} --hourly")
    == CommandResult { exit_code: 1, stdout, stderr }
}
