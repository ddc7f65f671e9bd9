import random
import server/scenarios { CommandResult }
import ./main { refused, run_on }
import ./plain
import ./samples

// A reading with the house at 60 degrees and the outdoor air at 20.
fn reading(pipe: Degrees, wind: Speed) -> Reading {
  Reading { hour: 0, pipe, indoor: 60.0, outdoor: 20.0, wind }
}

expect fit([reading(50.0, 0.0), reading(40.0, 8.0)])
  == Fit { exposure: Exposure { calm: 0.25, per_wind: 0.03125 }, worst_miss: 0.0 }

expect range_of_winds([reading(50.0, 0.0), reading(40.0, 8.0)]) == 8.0
expect reading(50.0, 0.0).gap() == 40.0

test "wind never warms a spot" {
  fitted = fit([reading(48.0, 0.0), reading(52.0, 20.0)])
  expect fitted.exposure == Exposure { calm: 0.25, per_wind: 0.0 }
  expect fitted.worst_miss == 2.0
}

test "a spot that's warmer than the house follows the house" {
  expect fit([reading(70.0, 0.0), reading(65.0, 20.0)]).exposure
    == Exposure { calm: 0.0, per_wind: 0.0 }
}

test "a spot that's colder than outdoors follows the outdoor air" {
  fitted = fit([reading(15.0, 0.0), reading(15.0, 20.0)])
  expect fitted.exposure.calm == 1.0 and fitted.worst_miss == 5.0
}

test "wind adds nothing to a spot that's always as cold as outdoors" {
  expect fit([reading(20.0, 5.0), reading(each(20.0, 15.0), 20.0)]).exposure
    == Exposure { calm: 1.0, per_wind: 0.0 }
}

test "a reading that's colder than outdoors brings the fit just up to the cap" {
  exposure = fit([
    Reading { ..reading(58.123386, 3.1), outdoor: 57.0 },
    Reading { ..reading(6.8060617, 9.3), outdoor: 9.9 },
  ]).exposure
  expect (exposure.in_wind(3.1) - 0.625538).abs() < 1e-6
  expect (exposure.calm + exposure.per_wind * 9.3 - 1.0).abs() < 1e-6
}

// Losing one step in 10 mph misses all four by half a step. Losing two misses the last by a step.
test "rounding doesn't break a tie between two quite different fits" (air: u8, size: u8) {
  (outdoor, step) = (F64(air) / 10.0, F64(size % 100 + 1) / 10.0)
  readings = [(3.0, 0.0), (1.0, 10.0), (1.0, 10.0), (1.0, 20.0)].map(((steps, wind)) => {
    Reading { ..reading(F32(outdoor + steps * step), F32(wind)), outdoor: F32(outdoor) }
  })

  expect (F64(fit(readings).exposure.per_wind) * 10.0 * (60.0 - outdoor) - step).abs() < 1e-4
}

expect fit([]) fails :one_wind
expect fit([reading(50.0, 5.0)]) fails :one_wind
expect fit([reading(50.0, 5.0), reading(40.0, 5.1)]) fails :one_wind
expect fit([reading(60.0, 0.0), reading(-20.0, 1.0)]) fails :implausible
expect fit([reading(56.0, 0.0), reading(20.0, 0.5), reading(20.0, 20.0)]) fails :implausible
expect fit([reading(60.0, 0.0), reading(20.0, 1.0), reading(20.0, 20.0)]).exposure.per_wind == 1.0

test "exact readings give back the spot that made them" (seed: u16) {
  spot = samples.exposures(seed, 1)[0]
  readings = [(68, 30.0, 2.0), (55, -5.0, 9.0), (62, 18.0, 24.0)].map(((indoor, air, speed)) => {
    (outdoor, wind) = (F32(air), F32(speed))
    pipe = F32(plain.temperature(spot, indoor, outdoor, wind))
    Reading { hour: 0, pipe, indoor: F32(indoor), outdoor, wind }
  })

  fitted = fit(readings)
  expect (fitted.exposure.calm - spot.calm).abs() < 1e-6
  expect (fitted.exposure.per_wind - spot.per_wind).abs() < 1e-7
  expect fitted.worst_miss < 1e-4
}

fn squared_error(readings: [Reading], calm: F64, per_wind: F64) -> F64 {
  readings.sum(r => {
    predicted = F64(r.indoor) - (calm + per_wind * F64(r.wind)) * F64(r.indoor - r.outdoor)
    (predicted - F64(r.pipe)).powi(2)
  })
}

test "without the cap, no nearby line is closer to noisy readings" (seed: u16) {
  var rng = random.new(seed)
  readings = List.filled_by(2 + rng.below(4), i => Reading {
    hour: i,
    pipe: F32(35 + rng.below(40)),
    indoor: F32(55 + rng.below(15)),
    outdoor: F32(rng.below(40)),
    wind: F32(i * 6 + rng.below(5)),
  })

  least_squares.Line { calm, per_wind } = Summary.of(readings.map(r => r.point())).best_line()
  expect calm >= 0.0 and per_wind >= 0.0
  for calm_step in [-1e-3, 0.0, 1e-3] {
    for wind_step in [-1e-4, 0.0, 1e-4] {
      expect squared_error(readings, calm, per_wind)
        <= squared_error(readings, max(calm + calm_step, 0.0), max(per_wind + wind_step, 0.0))
    }
  }
}

// The spot often gets as cold as outdoors, and a reading may be colder still, or warmer than the
// house. Winds repeat, but at least two differ, and by enough that the spot isn't refused.
fn drafty_readings(seed: u16) -> List<Reading> {
  var rng = random.new(seed)
  (calm, per_wind) = (rng.float(), rng.float() * 0.08)
  noise = [0.0, 0.05, 0.5, 2.0][rng.below(4)]
  var readings = List.filled_by(2 + rng.below(8), hour => {
    wind = 3.1 * F64(if hour == 0 { rng.below(2) } else { 2 + rng.below(10) })
    share = min(calm + per_wind * wind, 1.0) + noise * (rng.float() - 0.5)
    outdoor = F64(rng.below(580)) / 10.0
    pipe = 60.0 - share * (60.0 - outdoor)
    Reading { hour, pipe: F32(pipe), indoor: 60.0, outdoor: F32(outdoor), wind: F32(wind) }
  })

  rng.shuffle(edit readings)
  readings
}

// The root of the mean squared error of README.md's model, for readings with the house at 60.
fn plain_miss(readings: [Reading], exposure: Exposure) -> F64 {
  total =
    readings.sum(r => (plain.temperature(exposure, 60, r.outdoor, r.wind) - F64(r.pipe)).powi(2))
  (total / F64(readings.size)).sqrt()
}

// A grid over all the allowed exposures, since the cap gives the error several valleys, and some
// that are close to this one.
fn rivals(fitted: Exposure) -> List<Exposure> {
  var calms = List.filled_by(41, at => F32(at) / 40.0)
  var per_winds = List.filled_by(61, at => (F32(at) / 60.0).powi(3))
  for step in [-0.01, -0.001, 0.0, 0.001, 0.01] {
    calms.push((fitted.calm + F32(step)).clamp(0.0, 1.0))
    per_winds.push((fitted.per_wind + F32(step) / 10.0).clamp(0.0, 1.0))
  }

  calms.flat_map(calm => per_winds.map(per_wind => Exposure { calm, per_wind }))
}

test "no allowed exposure matches the readings better than the fitted one" (seed: u16) {
  readings = drafty_readings(seed)
  fitted = fit(readings).exposure
  to_beat = plain_miss(readings, fitted) - 1e-4
  expect rivals(fitted).first_where(rival => plain_miss(readings, rival) < to_beat) is none
}

test "no exposure with less effect of wind matches the readings as well as the fit" (seed: u16) {
  readings = drafty_readings(seed)
  fitted = fit(readings).exposure

  // A fit that reaches the cap in just one reading's wind can round to a little short of it.
  rounded_up = Exposure { ..fitted, per_wind: fitted.per_wind + 1e-7 }
  to_match = min(plain_miss(readings, fitted), plain_miss(readings, rounded_up))
  calmer = rivals(fitted).filter(rival => rival.per_wind < fitted.per_wind - 5e-5)
  expect calmer.first_where(rival => plain_miss(readings, rival) <= to_match) is none
}

test "any readings are fitted or refused" (readings: List<Reading>) {
  fitted = fit(readings) catch _ { return }
  expect 0.0 <= fitted.worst_miss <= 290.0
}

const rising_wind = """
  time,outdoor_f,wind_mph
  2024-01-15 00:00,40,0
  2024-01-15 01:00,40,10
  2024-01-15 02:00,40,20
  2024-01-15 03:00,40,35

  """

// It gets as cold as outdoors in a wind of 22.5 mph.
const crawl_space = """
  time,spot,indoor_f,pipe_f
  2024-01-15 00:00,Crawl space,60,58
  2024-01-15 01:00,Crawl space,60,50
  2024-01-15 02:00,Crawl space,60,42

  """

test "a reading that's as cold as outdoors doesn't make a setting safe" with scenarios {
  outside = rising_wind + "2024-01-15 04:00,25,20\n"
  inside = crawl_space + "2024-01-15 03:00,Crawl space,60,40\n"
  stdout = """
    No setting up to 90 °F is safe.
    None keeps every pipe above 37.0 °F in the 5 hours of weather.

    The worst spot: Crawl space
    At 90 °F it falls to 31.5 °F on 2024-01-15 04:00,
    with 25.0 °F outside and a wind of 20.0 mph.

    Spot              Needs  Coldest at 90 °F  Indoor  Outdoor  Per 10 mph  Readings  Worst miss
    Crawl space  over 90 °F           31.5 °F   90.0%    10.0%      +40.0%         4      0.0 °F
    In still air a spot follows the indoor and outdoor temperatures in those shares.
    Wind adds to the outdoor share.

    Insulating Crawl space, to cut its exposure by 50%,
    would make 47 °F safe.

    Weather: 2024-01-15 00:00 to 2024-01-15 04:00
    Missing hours: 0 of 5

    """
  expect run_on(outside, inside, "--price 0.24") == CommandResult { exit_code: 1, stdout }
}

test "a reading that's nearly as cold as outdoors doesn't lower the setting" with scenarios {
  outside = rising_wind + "2024-01-15 04:00,20,15\n"
  inside = crawl_space + "2024-01-15 03:00,Crawl space,60,40.5\n"
  stdout = """
    Set the thermostat to 77 °F.
    That keeps every pipe above 37.0 °F in the 5 hours of weather.

    The worst spot: Crawl space
    At 76 °F it falls to 36.8 °F on 2024-01-15 04:00,
    with 20.0 °F outside and a wind of 15.0 mph.

    Spot         Needs  Coldest at 77 °F  Indoor  Outdoor  Per 10 mph  Readings  Worst miss
    Crawl space  77 °F           37.1 °F   90.0%    10.0%      +40.0%         4      0.5 °F
    In still air a spot follows the indoor and outdoor temperatures in those shares.
    Wind adds to the outdoor share.

    Heating to 77 °F costs $2.05 over all the weather.

    Insulating Crawl space, to cut its exposure by 50%,
    would allow 47 °F, and save $1.50 over all the weather.

    Weather: 2024-01-15 00:00 to 2024-01-15 04:00
    Missing hours: 0 of 5

    """
  expect run_on(outside, inside, "--price 0.24") == CommandResult { stdout }
}

test "of fits that are equally good, the one with the least effect of wind is used" with scenarios {
  outside = rising_wind + "2024-01-15 04:00,21,12\n"
  inside = """
    time,spot,indoor_f,pipe_f
    2024-01-15 00:00,Crawl space,60,58
    2024-01-15 02:00,Crawl space,60,40
    2024-01-15 03:00,Crawl space,60,40

    """
  stdout = """
    Set the thermostat to 66 °F.
    That keeps every pipe above 37.0 °F in the 5 hours of weather.

    The worst spot: Crawl space
    At 65 °F it falls to 36.8 °F on 2024-01-15 04:00,
    with 21.0 °F outside and a wind of 12.0 mph.

    Spot         Needs  Coldest at 66 °F  Indoor  Outdoor  Per 10 mph  Readings  Worst miss
    Crawl space  66 °F           37.2 °F   90.0%    10.0%      +45.0%         3      0.0 °F
    In still air a spot follows the indoor and outdoor temperatures in those shares.
    Wind adds to the outdoor share.

    Heating to 66 °F costs $1.49 over all the weather.

    Insulating Crawl space, to cut its exposure by 50%,
    would allow 45 °F, and save $1.05 over all the weather.

    Weather: 2024-01-15 00:00 to 2024-01-15 04:00
    Missing hours: 0 of 5

    """
  expect run_on(outside, inside, "--price 0.24") == CommandResult { stdout }
}

const too_steep =
  `r: can't fit "Porch": its readings change more with the wind than any spot could, `
    + "so check them for a slip"

test "a spot is refused if its fit is too steep only with the cap" with scenarios {
  outside = """
    time,outdoor_f,wind_mph
    2024-01-15 00:00,20,0
    2024-01-15 01:00,20,0.5
    2024-01-15 02:00,20,20
    """
  inside = """
    time,spot,indoor_f,pipe_f
    2024-01-15 00:00,Porch,60,56
    2024-01-15 01:00,Porch,60,20
    2024-01-15 02:00,Porch,60,20
    """
  expect run_on(outside, inside) == refused(too_steep)
}

test "a spot is refused if its fit is too steep only without the cap" with scenarios {
  outside = """
    time,outdoor_f,wind_mph
    2024-01-15 00:00,20,0
    2024-01-15 01:00,20,1
    """
  inside = """
    time,spot,indoor_f,pipe_f
    2024-01-15 00:00,Porch,60,60
    2024-01-15 01:00,Porch,60,-20
    """
  expect run_on(outside, inside) == refused(too_steep)
}
