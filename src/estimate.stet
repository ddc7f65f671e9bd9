// The SIMD loops that go over every hour of the weather.
import cpu/simd512
import ./model { Exposure }
import ./units { Degrees, Setting, Speed }

// The weather, with an item in each list for each hour, so that a vector loads adjacent hours.
pub data Hours { outdoor: List<Degrees>, wind: List<Speed> } where outdoor.size == wind.size

pub fn Hours.size(self) -> Size { @outdoor.size }

pub fn Hours.followed_by(take self, more: Hours) -> Hours {
  Hours { outdoor, wind } = take self
  Hours { outdoor: outdoor + more.outdoor, wind: wind + more.wind }
}

// Four AVX2 vectors, so that each step needn't wait for the one before it.
const lanes = 32

// Returns a spot's temperature in each hour.
pub simd fn temperatures(hours: Hours, exposure: Exposure, setting: Setting) -> List<F32> {
  claim result.size == hours.size()
  claim every at in 0..hours.size() {
    identical(result[at], hours.temperature(at, exposure, setting))
  }

  claim every at in 0..hours.size() {
    (F64(result[at]) - exposure.plain(setting, hours.outdoor[at], hours.wind[at])).abs() <= 0.001
  }

  var estimates = List.filled(hours.size(), F32(0))
  for at in 0..hours.size() {
    estimates[at] = exposure.temperature(setting, hours.outdoor[at], hours.wind[at])
  }

  estimates
}

pub inline fn Hours.is_safe(
  self,
  at: Size,
  exposure: Exposure,
  setting: Setting,
  limit: Degrees,
) -> Bool {
  require at < @outdoor.size

  // Rounding never passes a pipe that's too cold, or fails one that's clear of the limit.
  claim if result {
    exposure.plain(setting, @outdoor[at], @wind[at]) > F64(limit)
  } else {
    exposure.plain(setting, @outdoor[at], @wind[at]) <= F64(limit) + 0.002
  }

  model.is_above(exposure.temperature(setting, @outdoor[at], @wind[at]), limit)
}

// Returns the position of the first hour in which a spot isn't above the limit.
pub simd fn first_unsafe_hour(
  hours: Hours,
  exposure: Exposure,
  setting: Setting,
  limit: Degrees,
) -> Size? {
  claim if result is some(found) {
    found < hours.size() and not hours.is_safe(found, exposure, setting, limit)
  } else {
    every at in 0..hours.size() { hours.is_safe(at, exposure, setting, limit) }
  }

  for at in 0..hours.size() {
    if not hours.is_safe(at, exposure, setting, limit) { return at }
  }

  none
}

// The hour in which a spot is coldest, as a position in Hours, and its temperature then.
pub data Low { at: Size, temperature: F32 }

// If several hours tie, this returns the first.
pub fn coldest(hours: Hours, exposure: Exposure, setting: Setting) -> Low {
  require hours.size() > 0

  claim is_lowest(result.temperature, hours, exposure, setting)
  claim result.at < hours.size()
    and hours.temperature(result.at, exposure, setting) == result.temperature

  temperature = lowest(hours, exposure, setting)
  at = temperatures(hours, exposure, setting).find(temperature)
    else panic("the lowest is one of the estimates")
  Low { at, temperature }
}

pub spec fn Hours.temperature(self, at: Int, exposure: Exposure, setting: Setting) -> F32 {
  require 0 <= at < @outdoor.size

  exposure.temperature(setting, @outdoor[at], @wind[at])
}

// No hour's estimate is below `low`, and some hour's is just that, unless there are no hours.
pub spec fn is_lowest(low: F32, hours: Hours, exposure: Exposure, setting: Setting) -> Bool {
  (every at in 0..hours.size() { low <= hours.temperature(at, exposure, setting) })
    and is_reached(low, hours, exposure, setting)
}

pub spec fn is_reached(low: F32, hours: Hours, exposure: Exposure, setting: Setting) -> Bool {
  low == F32.infinity()
    or any at in 0..hours.size() { low == hours.temperature(at, exposure, setting) }
}

// Returns the least of `temperatures`, without storing them. It's infinite if there are no hours.
pub simd fn lowest(hours: Hours, exposure: Exposure, setting: Setting) -> F32 {
  claim is_lowest(result, hours, exposure, setting)
  claim result == (temperatures(hours, exposure, setting).min() else F32.infinity())

  simd512.enable()
  var lows = [F32.infinity(); lanes], at: Size = 0
  while at + lanes <= hours.size() {
    invariant at % lanes == 0
    invariant every k in 0..lanes { is_reached(lows[k], hours, exposure, setting) }
    invariant every done in 0..at {
      lows[done % lanes] <= hours.temperature(done, exposure, setting)
    }

    for lane in 0..lanes {
      estimate = exposure.temperature(setting, hours.outdoor[at + lane], hours.wind[at + lane])
      lows[lane] = lower(estimate, lows[lane])
    }

    at += lanes
  }

  for lane in 0..hours.size() - at {
    invariant every done in 0..at + lane {
      lows[done % lanes] <= hours.temperature(done, exposure, setting)
    }

    estimate = exposure.temperature(setting, hours.outdoor[at + lane], hours.wind[at + lane])
    lows[lane] = lower(estimate, lows[lane])
  }

  var low = F32.infinity()
  for lane, value in lows {
    invariant is_reached(low, hours, exposure, setting) and every k in 0..lane { low <= lows[k] }

    low = lower(value, low)
  }

  low
}

// Unlike `min`, this doesn't allow for NaN, so it's one instruction.
inline fn lower(a: F32, b: F32) -> F32 {
  if a < b { a } else { b }
}
