import random
import ./plain
import ./samples

// A reading with the house at 60 degrees and the outdoor air at 20.
fn reading(pipe: Degrees, wind: Speed) -> Reading {
  Reading { hour: 0, pipe, indoor: 60.0, outdoor: 20.0, wind }
}

expect fit([reading(50.0, 0.0), reading(40.0, 8.0)]) == Fit {
  exposure: Exposure { calm: 0.25, per_wind: 0.03125 },
  readings: 2,
  worst_miss: 0.0,
  wind_range: 8.0,
  widest_gap: 40.0,
}

test "wind never warms a spot" {
  fitted = fit([reading(48.0, 0.0), reading(52.0, 20.0)])
  expect fitted.exposure == Exposure { calm: 0.25, per_wind: 0.0 }
  expect fitted.worst_miss == 2.0
}

test "a spot that's warmer than the house follows the house" {
  expect fit([reading(70.0, 0.0), reading(65.0, 20.0)]).exposure
    == Exposure { calm: 0.0, per_wind: 0.0 }
}

test "a spot that's colder than outdoors follows the outdoor air" {
  fitted = fit([reading(15.0, 0.0), reading(15.0, 20.0)])
  expect fitted.exposure.calm == 1.0 and fitted.worst_miss == 5.0
}

expect fit([]) fails :one_wind
expect fit([reading(50.0, 5.0)]) fails :one_wind
expect fit([reading(50.0, 5.0), reading(40.0, 5.1)]) fails :one_wind
expect fit([reading(60.0, 0.0), reading(-20.0, 1.0)]) fails :implausible

test "exact readings give back the spot that made them" (seed: u16) {
  spot = samples.exposures(seed, 1)[0]
  readings = [(68, 30.0, 2.0), (55, -5.0, 9.0), (62, 18.0, 24.0)].map(((indoor, air, speed)) => {
    (outdoor, wind) = (F32(air), F32(speed))
    pipe = F32(plain.temperature(spot, indoor, outdoor, wind))
    Reading { hour: 0, pipe, indoor: F32(indoor), outdoor, wind }
  })

  fitted = fit(readings)
  expect (fitted.exposure.calm - spot.calm).abs() < 1e-6
  expect (fitted.exposure.per_wind - spot.per_wind).abs() < 1e-7
  expect fitted.worst_miss < 1e-4
}

fn squared_error(readings: [Reading], calm: F64, per_wind: F64) -> F64 {
  readings.sum(r => {
    predicted = F64(r.indoor) - (calm + per_wind * F64(r.wind)) * F64(r.indoor - r.outdoor)
    (predicted - F64(r.pipe)).powi(2)
  })
}

test "no nearby fit is closer to noisy readings" (seed: u16) {
  var rng = random.new(seed)
  readings = List.filled_by(2 + rng.below(4), i => Reading {
    hour: i,
    pipe: F32(35 + rng.below(40)),
    indoor: F32(55 + rng.below(15)),
    outdoor: F32(rng.below(40)),
    wind: F32(i * 6 + rng.below(5)),
  })

  (calm, per_wind) = least_squares(readings)
  expect calm >= 0.0 and per_wind >= 0.0
  for calm_step in [-1e-3, 0.0, 1e-3] {
    for wind_step in [-1e-4, 0.0, 1e-4] {
      expect squared_error(readings, calm, per_wind)
        <= squared_error(readings, max(calm + calm_step, 0.0), max(per_wind + wind_step, 0.0))
    }
  }
}

test "any readings are fitted or refused" (readings: List<Reading>) {
  fitted = fit(readings) catch _ { return }
  expect 0.0 <= fitted.worst_miss <= 290.0
}
