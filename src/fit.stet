// Fits a spot's exposure to its thermometer readings.
//
// A pipe's drop below the indoor air is `min(calm + per_wind * wind, 1) * (indoor - outdoor)`. That
// has only two unknowns, so a few readings settle it, even if all were at one thermostat setting.
import ./least_squares { Point, Summary }
import ./model { Exposure, Share }
import ./units { Degrees, Setting, Speed }
import ./weather { Hour }

// Household thermometers and weather records can't resolve a difference of under one degree, or of
// under one mph or km/h, and a fit that divided by one would only magnify noise.
const resolution = 1.0

// In F32s, 4.2 - 3.2 is a little under 1. So measured values, in degrees or in mph or km/h, count
// as equal if they're this close.
const measurement_rounding = 0.001

// Whether `a` is less than `b` by more than rounding could account for.
pub fn is_clearly_less(a: F64, b: F64) -> Bool { a < b - measurement_rounding }

pub fn is_heated(indoor: Degrees, outdoor: Degrees) -> Bool {
  not is_clearly_less(F64(indoor) - F64(outdoor), resolution)
}

pub data Reading { hour: Hour, pipe: Degrees, indoor: Degrees, outdoor: Degrees, wind: Speed }
  where is_heated(indoor, outdoor)

pub fn Reading.gap(self) -> F64 { F64(@indoor) - F64(@outdoor) }
fn Reading.drop(self) -> F64 { F64(@indoor) - F64(@pipe) }

// The pipe's temperature in the same weather with the house at this setting, if it lay the same
// share of the way from indoors to outdoors.
pub fn Reading.pipe_at(self, setting: Setting) -> F64 {
  inside = max(F64(setting), F64(@outdoor))
  inside - @drop() / @gap() * (inside - F64(@outdoor))
}

pub data Fit {
  exposure: Exposure,
  worst_miss: F64,  // How far the fit is from its farthest reading, in degrees.
}

pub table Problem | message: Str {
  one_wind        | "it needs readings in at least two different winds, such as a calm day and a windy one"
  implausible     | "its readings change more with the wind than any spot could, so check them for a slip"
}

pub fn fit(readings: [Reading]) -> Fit {
  // Readings that can't show the wind's effect are never fitted.
  claim if succeeds {
    any calmer in readings {
      any windier in readings { F64(windier.wind) - F64(calmer.wind) >= 0.999 }
    }
  }

  wind_range = range_of_winds(readings) else fail Problem.one_wind
  if is_clearly_less(wind_range, resolution) { fail Problem.one_wind }

  // The cap would hide a slip that puts a pipe far below the outdoor air, so the effect of the wind
  // has to be plausible without it too.
  points = readings.map(reading => reading.point())
  if F32(Summary.of(points).best_line().per_wind) > 1.0 { fail Problem.implausible }

  line = least_squares.best_capped_line(points)
  exposure = Exposure {
    calm: F32(line.calm),
    per_wind: Share.of(F32(line.per_wind)) else fail Problem.implausible,
  }

  var worst_miss = 0.0
  for reading in readings { worst_miss = max(worst_miss, miss(exposure, reading)) }
  Fit { exposure, worst_miss }
}

// The strongest wind among the readings, less the lightest, or none if there are no readings.
pub fn range_of_winds(readings: [Reading]) -> F64? {
  winds = readings.map(reading => F64(reading.wind))
  (try winds.max()) - (try winds.min())
}

// An error in the exposure is multiplied by the gap, so this weight makes it an error in degrees.
fn Reading.point(self) -> Point {
  Point { wind: F64(@wind), exposure: @drop() / @gap(), weight: @gap().powi(2) }
}

fn miss(exposure: Exposure, reading: Reading) -> F64 {
  (F64(exposure.in_wind(reading.wind)) * reading.gap() - reading.drop()).abs()
}
