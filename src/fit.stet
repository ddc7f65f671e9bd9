// Fits a spot's exposure to its thermometer readings.
//
// A pipe's drop below the indoor air is `(calm + per_wind * wind) * (indoor - outdoor)`. That has
// only two unknowns, so a few readings settle it, even if all were taken at one thermostat setting.
import ./model { Exposure, Share }
import ./units { Degrees, Setting, Speed }
import ./weather { Hour }

// Household thermometers and weather records can't resolve a difference of under one degree, or of
// under one mph or km/h, and a fit that divided by one would only magnify noise.
const resolution = 1.0

// Compares a measured difference with a limit. In F32s, 4.2 - 3.2 is a little under 1, so two
// numbers that are within a thousandth count as equal.
pub fn is_less(a: F64, b: F64) -> Bool { a < b - 0.001 }

pub fn is_heated(indoor: Degrees, outdoor: Degrees) -> Bool {
  not is_less(F64(indoor) - F64(outdoor), resolution)
}

pub data Reading { hour: Hour, pipe: Degrees, indoor: Degrees, outdoor: Degrees, wind: Speed }
  where is_heated(indoor, outdoor)

pub fn Reading.gap(self) -> F64 { F64(@indoor) - F64(@outdoor) }
fn Reading.drop(self) -> F64 { F64(@indoor) - F64(@pipe) }

// The pipe's temperature in the same weather with the house at this setting, if it lay the same
// share of the way from indoors to outdoors.
pub fn Reading.pipe_at(self, setting: Setting) -> F64 {
  inside = max(F64(setting), F64(@outdoor))
  inside - @drop() / @gap() * (inside - F64(@outdoor))
}

pub data Fit {
  exposure: Exposure,
  readings: Size,
  worst_miss: F64,  // How far the fit is from its farthest reading, in degrees.
  wind_range: F64,  // The strongest wind among the readings, less the lightest.
  widest_gap: F64,  // The most that the house was above the outdoor air in any of them.
}

pub table Problem | message: Str {
  one_wind        | "it needs readings in at least two different winds, such as a calm day and a windy one"
  implausible     | "its readings change more with the wind than any spot could, so check them for a slip"
}

pub fn fit(readings: [Reading]) -> Fit {
  // Readings that can't show the wind's effect are never fitted.
  claim if succeeds {
    any calmer in readings {
      any windier in readings { F64(windier.wind) - F64(calmer.wind) >= 0.999 }
    }
  }

  wind_range = range_of_winds(readings) else fail Problem.one_wind
  if is_less(wind_range, resolution) { fail Problem.one_wind }

  (calm, per_wind) = least_squares(readings)
  exposure = Exposure {
    calm: F32(min(calm, 1.0)),  // At 1 the spot is as cold as outdoors, which is the model's worst.
    per_wind: Share.of(F32(per_wind)) else fail Problem.implausible,
  }

  var worst_miss = 0.0, widest_gap = 0.0
  for reading in readings {
    worst_miss = max(worst_miss, miss(exposure, reading))
    widest_gap = max(widest_gap, reading.gap())
  }

  Fit { exposure, readings: readings.size, worst_miss, wind_range, widest_gap }
}

// The strongest wind among the readings, less the lightest, or none if there are no readings.
pub fn range_of_winds(readings: [Reading]) -> F64? {
  winds = readings.map(reading => F64(reading.wind))
  (try winds.max()) - (try winds.min())
}

// Returns the `(calm, per_wind)` with the least squared error in degrees. Neither is negative, or
// noise could make a cold night or a gale seem to warm the pipe.
fn least_squares(readings: [Reading]) -> (F64, F64) {
  // This is a line through each reading's wind and exposure, weighted by the square of its gap.
  weight = readings.sum(r => r.gap().powi(2))
  mean_wind = readings.sum(r => r.gap().powi(2) * F64(r.wind)) / weight
  mean_exposure = readings.sum(r => r.gap() * r.drop()) / weight
  slope = readings.sum(r => r.gap() * r.drop() * (F64(r.wind) - mean_wind))
    / readings.sum(r => (r.gap() * (F64(r.wind) - mean_wind)).powi(2))
  if slope <= 0.0 { return (max(mean_exposure, 0.0), 0.0) }

  intercept = mean_exposure - slope * mean_wind
  if intercept >= 0.0 { return (intercept, slope) }

  slope_from_zero = readings.sum(r => r.gap() * r.drop() * F64(r.wind))
    / readings.sum(r => (r.gap() * F64(r.wind)).powi(2))
  (0.0, max(slope_from_zero, 0.0))
}

fn miss(exposure: Exposure, reading: Reading) -> F64 {
  (F64(exposure.in_wind(reading.wind)) * reading.gap() - reading.drop()).abs()
}
