// Every test of warnings 1 to 6: on a few readings, on their limits, against a plain model, and
// then in the whole report.
import random
import server/scenarios { CommandResult }
import ../csv_files { ReadingLine, WeatherLine }
import ../fixtures { readings_csv, weather_csv }
import ../main { run_on }
import ../samples
import ../units { Speed }
import ../weather_file
import ./survey { Taken, any_survey, pick, warnings_about }

fn spot_of(taken: [Reading]) -> Spot { Spot { name: "Bath", readings: taken, fit: fit.fit(taken) } }

// Two calm readings, which the fit misses on either side, and then a windy one. As it stands,
// that's just good enough in every way, for a margin of 5 °F.
fn three_readings(miss: F32 = 5.0, wind: Speed = 5.0, outdoor: Degrees = 42.0) -> List<Reading> {
  [
    Reading { hour: 0, pipe: 51.0 - miss, indoor: 60.0, outdoor, wind: 0.0 },
    Reading { hour: 1, pipe: 51.0 + miss, indoor: 60.0, outdoor, wind: 0.0 },
    Reading { hour: 2, pipe: 51.0, indoor: 60.0, outdoor, wind },
  ]
}

test "each limit that's just missed gets its own warning" {
  sound = three_readings()
  expect about(spot_of(sound), :us, 37.0).is_empty()
  expect about(spot_of(sound[1..]), :us, 37.0) == [:two_readings]
  expect about(spot_of(sound[1..] + sound[2..]), :us, 37.0) == [:two_readings]
  expect about(spot_of(three_readings(wind: 4.9)), :us, 37.0) == [:narrow_wind]
  expect about(spot_of(three_readings(outdoor: 42.1)), :us, 37.0) == [:mild_weather]
  expect about(spot_of(three_readings(miss: 5.1)), :us, 37.0) == [:poor_fit]
}

expect about(spot_of(three_readings(miss: 0.001)), :us, 32.0).is_empty()
expect about(spot_of(three_readings()), :metric, 3.0) == [:narrow_wind, :poor_fit]

fn with_mild_windy_day(take taken: List<Reading>) -> Spot {
  taken[2] = Reading { ..taken[2], outdoor: 42.1 }
  spot_of(taken)
}

test "similar winds on cold days come last, and not if all the winds were similar" {
  expect about(with_mild_windy_day(three_readings(miss: 5.1)), :us, 37.0)
    == [:poor_fit, :narrow_cold_wind]
  expect about(with_mild_windy_day(three_readings(wind: 4.9)), :us, 37.0) == [:narrow_wind]
}

test "a pipe that's within a thousandth of the house is neither warmer nor colder" {
  (pipes, is_swapped) = each(
    ([60.0, 60.0, 60.0009], false),
    ([60.0, 60.0, 60.0011], true),
    ([59.9991, 60.0, 65.0], true),
    ([59.9989, 60.0, 65.0], false),
  )

  taken = List.filled_by(3, at => Reading { ..three_readings()[at], pipe: F32(pipes[at]) })
  expect about(spot_of(taken), :us, 37.0).has(:swapped_values) == is_swapped
}

// A reading and its weather, in hundredths, so that the test's own arithmetic is exact.
data Hundredths { outdoor: Int, wind: Int, indoor: Int, pipe: Int }

fn decimal(hundredths: Int) -> F64 { F64(hundredths) / 100.0 }

// Returns none if the readings are refused. The margin is in hundredths too.
fn doubts_of(given: Units, rows: [Hundredths], margin: Int = 500) -> List<Doubt>? {
  var outside = List<WeatherLine>(), inside = List<ReadingLine>()
  for hour, row in rows {
    outside.push(WeatherLine { hour, outdoor: decimal(row.outdoor), wind: decimal(row.wind) })
    inside.push(ReadingLine {
      hour,
      spot: "Bath",
      indoor: decimal(row.indoor),
      pipe: decimal(row.pipe),
    })
  }

  parsed = readings.parse(csv_files.readings(inside, given, given))
  weather = weather_file.parse(csv_files.weather(outside, given, given), samples.conventions(given))
  spots = parsed.fit_spots(weather) catch _ { return none }
  about(spots[0], given, given.freezing + F32(margin) / 100.0)
}

// In the next four tests, a difference is either right on its limit or a hundredth on the wrong
// side.
test "the winds' span is judged as it's written" (seed: u16, given: Units, is_short: Bool) {
  calm = Hundredths { outdoor: 0, wind: Int(seed) * 37 % 20_000, indoor: 2000, pipe: 1500 }
  windy = Hundredths { ..calm, wind: calm.wind - Int(is_short) }
  expect (doubts_of(given, [calm, Hundredths { ..windy, wind: windy.wind + 100 }]) is none)
    == is_short

  enough = if given is :us { 500 } else { 800 }
  expect doubts_of(given, [calm, Hundredths { ..windy, wind: windy.wind + enough }])
      ?.has(:narrow_wind)
    == is_short
}

test "the house's lead over outdoors is judged as it's written" (
  seed: u16,
  given: Units,
  is_short: Bool,
) {
  outdoor = Int(seed) * 37 % 12_000 - 7000
  for lead in [100, if given is :us { 1800 } else { 1000 }] {
    indoor = outdoor + lead - Int(is_short)
    found =
      doubts_of(given, [0, 1000].map(wind => Hundredths { outdoor, wind, indoor, pipe: indoor }))
    expect (found is none) == (lead == 100 and is_short)
    if lead > 100 { expect found?.has(:mild_weather) == is_short }
  }
}

test "the fit's miss is judged as it's written" (
  seed: u16,
  margin: u8,
  given: Units,
  is_over: Bool,
) {
  (pipe, miss) = (Int(seed) * 37 % 2000, max(Int(margin), 50) + Int(is_over))
  rows = [(0, miss), (0, -miss), (1000, miss), (1000, -miss)].map(((wind, error)) => Hundredths {
    outdoor: -1000,
    wind,
    indoor: 3000,
    pipe: pipe + error,
  })

  expect doubts_of(given, rows, margin)?.has(:poor_fit) == is_over
}

test "a cold day, and the span of the cold days' winds, are judged as they're written" (
  seed: u16,
  given: Units,
  is_mild: Bool,
  is_short: Bool,
) {
  (outdoor, wind) = (Int(seed) * 37 % 12_000 - 7000, Int(seed) * 41 % 20_000)
  (lead, enough) = if given is :us { (1800, 500) } else { (1000, 800) }
  rows = [(lead, 0), (lead - Int(is_mild), enough - Int(is_short)), (500, 1500)].map(
    ((gap, more)) => Hundredths {
      outdoor,
      wind: wind + more,
      indoor: outdoor + gap,
      pipe: outdoor + gap,
    }
  )
  expect doubts_of(given, rows)?.has(:narrow_cold_wind) == (is_mild or is_short)
}

const swap_warning = "it read warmer than the house and never colder, so check for swapped values."

test "a spot's first warning is of swapped values just if it read warmer and never colder" (
  seed: u16,
  units: Units,
) {
  var survey = any_survey(seed, units), rng = random.new(seed)
  for edit taken in survey.spots[0] {
    taken.pipe = taken.indoor + pick(edit rng, [-0.002, 0.0, 0.0, 0.002, 0.5, 9.0])
  }

  (_, text) = survey.run()
  for name, spot in survey.spots {
    said = warnings_about(name, text)
    if spot.any(each => each.pipe > each.indoor) and spot.all(each => each.pipe >= each.indoor) {
      expect said.first() == swap_warning
    } else {
      expect not said.has(swap_warning)
    }
  }
}

test "swaps aside, a spot's first warning asks for a third reading just if it has two hours" (
  seed: u16,
  units: Units,
) {
  survey = any_survey(seed, units)
  (_, text) = survey.run()
  for name, spot in survey.spots {
    hours = survey.hours.count(air => spot.any(taken => taken.air == air))
    first = warnings_about(name, text).first_where(warning => warning != swap_warning)
    expect (first?.starts_with("two readings") == true) == (hours == 2)
  }
}

fn has_varied_winds(spot: [Taken], units: Units) -> Bool {
  enough = if units is :us { 4.999 } else { 7.999 }
  spot.any(calmer => spot.any(windier => windier.air.wind - calmer.air.wind >= enough))
}

test "a spot gets a warning unless its cold-day readings show what the wind does" (
  seed: u16,
  units: Units,
) {
  survey = any_survey(seed, units)
  (_, text) = survey.run()
  enough = if units is :us { 17.999 } else { 9.999 }
  for name, spot in survey.spots {
    said = warnings_about(name, text).join("\n")
    cold = spot.filter(taken => taken.indoor - taken.air.outdoor >= enough)
    expect has_varied_winds(cold, units) or not said.is_empty()
    expect said.contains("its readings were all in mild weather") == cold.is_empty()
    expect said.contains("its readings had similar winds") != has_varied_winds(spot, units)
    expect said.contains("its cold-day readings had similar winds")
      == (cold.size > 0 and has_varied_winds(spot, units) and not has_varied_winds(cold, units))
  }
}

test "thin readings get a warning beside the advice" with scenarios {
  inside = readings_csv.replace("2024-01-15 03:00,Bath,60,47.5\n", "")
  expect run_on(weather_csv, inside).stdout.lines()[2]
    == "Warning about Bath: two readings always fit, so take a third to check them."
}

test "winds that are just far enough apart are enough" with scenarios {
  inside = readings_csv.replace(",40\n", ",50\n").replace(",35", ",47.5")
  outside = weather_csv.replace(",20,0", ",20,3.2")
  expect run_on(outside.replace(",8", ",4.2"), inside).stdout
    .starts_with("Set the thermostat to 50 °F.")
  expect not run_on(outside.replace(",8", ",8.2"), inside).stdout.contains("Warning")
}

test "a spot whose indoor and pipe values were swapped gets a warning" with scenarios {
  outside = """
    time,outdoor_f,wind_mph
    2024-01-15 00:00,20,0
    2024-01-15 01:00,20,5
    2024-01-15 02:00,20,10
    2024-01-15 03:00,-20,35

    """
  inside = """
    time,spot,indoor_f,pipe_f
    2024-01-15 00:00,Kitchen,59,60
    2024-01-15 01:00,Kitchen,57,60
    2024-01-15 02:00,Kitchen,55,60
    2024-01-15 00:00,Cellar,60,52
    2024-01-15 01:00,Cellar,60,52
    2024-01-15 02:00,Cellar,60,52
    2024-01-15 00:00,Hall,60,60
    2024-01-15 01:00,Hall,60,60
    2024-01-15 02:00,Hall,60,60

    """
  stdout = """
    Set the thermostat to 52 °F.
    That keeps every pipe above 37.0 °F in the 4 hours of weather.
    Warning about Kitchen: it read warmer than the house and never colder, so check for swapped values.

    The worst spot: Cellar
    At 51 °F it falls to 36.8 °F on 2024-01-15 03:00,
    with -20.0 °F outside and a wind of 35.0 mph.

    Spot     Needs  Coldest at 52 °F  Indoor  Outdoor  Per 10 mph  Readings  Worst miss
    Kitchen  38 °F           52.0 °F  100.0%     0.0%       +0.0%         3      5.0 °F
    Cellar   52 °F           37.6 °F   80.0%    20.0%       +0.0%         3      0.0 °F
    Hall     38 °F           52.0 °F  100.0%     0.0%       +0.0%         3      0.0 °F
    In still air a spot follows the indoor and outdoor temperatures in those shares.
    Wind adds to the outdoor share.

    Heating to 52 °F costs $1.68 over all the weather.

    Insulating Cellar, to cut its exposure by 50%,
    would allow 44 °F, and save $0.32 over all the weather.

    Weather: 2024-01-15 00:00 to 2024-01-15 03:00
    Missing hours: 0 of 4

    """
  expect run_on(outside, inside, "--price 0.24") == CommandResult { stdout }
}

test "two readings that are entered twice still get their warning" with scenarios {
  outside = """
    time,outdoor_f,wind_mph
    2024-01-15 00:00,0,0
    2024-01-15 01:00,0,10
    """
  inside = """
    time,spot,indoor_f,pipe_f
    2024-01-15 00:00,Kitchen,60,48
    2024-01-15 01:00,Kitchen,60,36
    2024-01-15 00:00,Kitchen,60,48
    2024-01-15 01:20,Kitchen,60,36
    """
  stdout = """
    Set the thermostat to 62 °F.
    That keeps every pipe above 37.0 °F in the 2 hours of weather.
    Warning about Kitchen: two readings always fit, so take a third to check them.

    The worst spot: Kitchen
    At 61 °F it falls to 36.6 °F on 2024-01-15 01:00,
    with 0.0 °F outside and a wind of 10.0 mph.

    Spot     Needs  Coldest at 62 °F  Indoor  Outdoor  Per 10 mph  Readings  Worst miss
    Kitchen  62 °F           37.2 °F   80.0%    20.0%      +20.0%         4      0.0 °F
    In still air a spot follows the indoor and outdoor temperatures in those shares.
    Wind adds to the outdoor share.

    Heating to 62 °F costs $1.29 over all the weather.
    That assumes $0.25 a degree-day. Give your own with --price.

    Insulating Kitchen, to cut its exposure by 50%,
    would allow 47 °F, and save $0.31 over all the weather.

    Weather: 2024-01-15 00:00 to 2024-01-15 01:00
    Missing hours: 0 of 2

    """
  expect run_on(outside, inside) == CommandResult { stdout }
}

test "a spot whose only windy reading was on a mild day gets a warning" with scenarios {
  outside = """
    time,outdoor_f,wind_mph
    2024-01-15 00:00,0,0
    2024-01-15 01:00,10,0
    2024-01-15 02:00,55,10
    2024-01-15 03:00,0,15
    """
  inside = """
    time,spot,indoor_f,pipe_f
    2024-01-15 00:00,Kitchen,60,48
    2024-01-15 01:00,Kitchen,60,50
    2024-01-15 02:00,Kitchen,60,58.5
    """
  stdout = """
    Set the thermostat to 57 °F.
    That keeps every pipe above 37.0 °F in the 4 hours of weather.
    Warning about Kitchen: its cold-day readings had similar winds, so take one on a calmer or windier cold day.

    The worst spot: Kitchen
    At 56 °F it falls to 36.4 °F on 2024-01-15 03:00,
    with 0.0 °F outside and a wind of 15.0 mph.

    Spot     Needs  Coldest at 57 °F  Indoor  Outdoor  Per 10 mph  Readings  Worst miss
    Kitchen  57 °F           37.0 °F   80.0%    20.0%      +10.0%         3      0.0 °F
    In still air a spot follows the indoor and outdoor temperatures in those shares.
    Wind adds to the outdoor share.

    Heating to 57 °F costs $1.70 over all the weather.
    That assumes $0.25 a degree-day. Give your own with --price.

    Insulating Kitchen, to cut its exposure by 50%,
    would allow 45 °F, and save $0.40 over all the weather.

    Weather: 2024-01-15 00:00 to 2024-01-15 03:00
    Missing hours: 0 of 4

    """
  expect run_on(outside, inside) == CommandResult { stdout }
}

test "a day that's just cold enough, and just windy enough, gets no warning" with scenarios {
  outside = """
    time,outdoor_f,wind_mph
    2024-01-15 00:00,0,0
    2024-01-15 01:00,42,5
    2024-01-15 02:00,55,10
    2024-01-15 03:00,0,15
    """
  inside = """
    time,spot,indoor_f,pipe_f
    2024-01-15 00:00,Kitchen,60,48
    2024-01-15 01:00,Kitchen,60,55.5
    2024-01-15 02:00,Kitchen,60,58.5
    """
  stdout = """
    Set the thermostat to 57 °F.
    That keeps every pipe above 37.0 °F in the 4 hours of weather.

    The worst spot: Kitchen
    At 56 °F it falls to 36.4 °F on 2024-01-15 03:00,
    with 0.0 °F outside and a wind of 15.0 mph.

    Spot     Needs  Coldest at 57 °F  Indoor  Outdoor  Per 10 mph  Readings  Worst miss
    Kitchen  57 °F           37.0 °F   80.0%    20.0%      +10.0%         3      0.0 °F
    In still air a spot follows the indoor and outdoor temperatures in those shares.
    Wind adds to the outdoor share.

    Heating to 57 °F costs $1.36 over all the weather.
    That assumes $0.25 a degree-day. Give your own with --price.

    Insulating Kitchen, to cut its exposure by 50%,
    would allow 45 °F, and save $0.40 over all the weather.

    Weather: 2024-01-15 00:00 to 2024-01-15 03:00
    Missing hours: 0 of 4

    """
  expect run_on(outside, inside) == CommandResult { stdout }
}

test "a spot's warnings come in order, and another spot gets none of them" with scenarios {
  outside = """
    time,outdoor_f,wind_mph
    2024-01-15 00:00,45,2
    2024-01-15 01:00,45,6
    2024-01-15 02:00,0,0
    2024-01-15 03:00,0,10
    2024-01-15 04:00,10,5
    """
  inside = """
    time,spot,indoor_f,pipe_f
    2024-01-15 00:00,Bath,60,60
    2024-01-15 01:00,Bath,60,63
    2024-01-15 02:00,Kitchen,60,48
    2024-01-15 03:00,Kitchen,60,36
    2024-01-15 04:00,Kitchen,60,45
    """
  stdout = """
    Set the thermostat to 57 °F.
    That keeps every pipe above 34.0 °F in the 5 hours of weather.
    Warning about Bath: it read warmer than the house and never colder, so check for swapped values.
    Warning about Bath: two readings always fit, so take a third to check them.
    Warning about Bath: its readings had similar winds, so take one on a calmer or windier day.
    Warning about Bath: its readings were all in mild weather, so take one on a cold day.
    Warning about Bath: the fit misses a reading by more than the margin, so check it or widen --margin.

    The worst spot: Kitchen
    At 56 °F it falls to 33.6 °F on 2024-01-15 03:00,
    with 0.0 °F outside and a wind of 10.0 mph.

    Spot     Needs  Coldest at 57 °F  Indoor  Outdoor  Per 10 mph  Readings  Worst miss
    Bath     35 °F           57.0 °F  100.0%     0.0%       +0.0%         2      3.0 °F
    Kitchen  57 °F           34.2 °F   80.0%    20.0%      +20.0%         3      0.0 °F
    In still air a spot follows the indoor and outdoor temperatures in those shares.
    Wind adds to the outdoor share.

    Heating to 57 °F costs $1.85 over all the weather.

    Insulating Kitchen, to cut its exposure by 50%,
    would allow 43 °F, and save $0.66 over all the weather.

    Weather: 2024-01-15 00:00 to 2024-01-15 04:00
    Missing hours: 0 of 5

    """
  expect run_on(outside, inside, "--price 0.24 --margin 2") == CommandResult { stdout }
}
