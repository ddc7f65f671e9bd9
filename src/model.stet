// The temperature beside a pipe in one hour. This is the arithmetic of one SIMD lane.
//
// A spot lies somewhere between the indoor air and the outdoor air. Its exposure says where: at 0
// it follows the indoor temperature alone, and at 1 the outdoor one. Wind adds to the exposure.
import ./units { Degrees, Setting, Speed }

// The most that an estimate differs from plain F64 arithmetic, in degrees.
pub const tolerance = 0.001

pub type Share = F32 where 0.0 <= it <= 1.0

// `calm` is the exposure in still air, and `per_wind` is what each mph or km/h adds to it.
pub data Exposure { calm: Share, per_wind: Share }

// No wind makes a pipe colder than the outdoor air, so this stops at 1.
pub inline fn Exposure.in_wind(self, wind: Speed) -> F32 {
  claim 0.0 <= result <= 1.0
  claim (F64(result) - min(F64(@calm) + F64(@per_wind) * F64(wind), 1.0)).abs() <= 3e-7

  exposure = @calm + @per_wind * wind
  if exposure < 1.0 { exposure } else { 1.0 }
}

// How much of a spot's exposure insulation removes.
pub type Percent = Int where 1 <= it <= 100

// Insulation between the pipe and the outdoors keeps out cold and wind alike.
pub fn Exposure.insulated(self, cut: Percent) -> Exposure {
  claim never panics
  claim result.calm <= @calm and result.per_wind <= @per_wind
  claim (F64(result.calm) - F64(@calm) * (1.0 - F64(cut) / 100.0)).abs() <= 3e-7
  claim (F64(result.per_wind) - F64(@per_wind) * (1.0 - F64(cut) / 100.0)).abs() <= 3e-7

  kept = F32(100 - cut) / 100.0
  Exposure { calm: @calm * kept, per_wind: @per_wind * kept }
}

// What the estimates are held to: the same model, worked out from the indoor side in F64.
pub spec fn Exposure.plain(self, setting: Setting, outdoor: Degrees, wind: Speed) -> F64 {
  inside = max(F64(setting), F64(outdoor))
  inside - min(F64(@calm) + F64(@per_wind) * F64(wind), 1.0) * (inside - F64(outdoor))
}

// How far the heating lifts the house above the outdoor air. It never cools the house.
pub inline fn lift(setting: Setting, outdoor: Degrees) -> F32 {
  claim 0.0 <= result <= 291.0
  claim (F64(result) - (max(F64(setting), F64(outdoor)) - F64(outdoor))).abs() <= 4e-5

  lift_from(setting, outdoor)
}

// The same, for a loop whose temperatures are known to be in range, but aren't typed so.
pub inline fn lift_from(setting: Setting, outdoor: F32) -> F32 {
  gap = F32(setting) - outdoor
  if gap > 0.0 { gap } else { 0.0 }
}

pub inline fn Exposure.temperature(self, setting: Setting, outdoor: Degrees, wind: Speed) -> F32 {
  claim outdoor <= result <= 500.0
  claim (F64(result) - @plain(setting, outdoor, wind)).abs() <= 0.0005

  exposure = @in_wind(wind)
  gap = lift(setting, outdoor)
  estimate = outdoor + (1.0 - exposure) * gap
  prove (F64(estimate) - (F64(outdoor) + (1.0 - F64(exposure)) * F64(gap))).abs() <= 0.0001
  estimate
}

// An estimate within the tolerance of the limit counts as being on it, so rounding never passes a
// pipe that exact arithmetic would fail.
pub inline fn is_above(estimate: F32, limit: Degrees) -> Bool { estimate - limit > F32(tolerance) }

// The estimate is below the other one, or ties with it by being at most 0.001 degree above. This is
// what the claims hold `advice.tie_width` to, so it spells the number out.
pub spec fn is_colder_or_tied(estimate: F32, other: F32) -> Bool { estimate - 0.001 <= other }

// Each step of the estimate moves just one way with the exposure, so this survives rounding.
pub proof fn shelter_is_warmer(
  exposed: Exposure,
  sheltered: Exposure,
  strong: Speed,
  light: Speed,
  setting: Setting,
  outdoor: Degrees,
) {
  require sheltered.calm <= exposed.calm, sheltered.per_wind <= exposed.per_wind, light <= strong

  claim sheltered.temperature(setting, outdoor, light)
    >= exposed.temperature(setting, outdoor, strong)

  prove sheltered.per_wind * light <= sheltered.per_wind * strong
  prove sheltered.per_wind * strong <= exposed.per_wind * strong
  prove sheltered.calm + sheltered.per_wind * light <= exposed.calm + exposed.per_wind * strong
  prove sheltered.in_wind(light) <= exposed.in_wind(strong)
  prove 1.0 - sheltered.in_wind(light) >= 1.0 - exposed.in_wind(strong)
  prove (1.0 - sheltered.in_wind(light)) * lift(setting, outdoor)
    >= (1.0 - exposed.in_wind(strong)) * lift(setting, outdoor)
  prove sheltered.temperature(setting, outdoor, light)
    >= exposed.temperature(setting, outdoor, strong)
}

// Equal floats can still differ, as 0 and -0 do.
pub proof fn equal_air_is_as_warm(
  spot: Exposure,
  setting: Setting,
  outdoor: Degrees,
  equal: Degrees,
  wind: Speed,
) {
  require outdoor == equal

  claim spot.temperature(setting, outdoor, wind) == spot.temperature(setting, equal, wind)

  prove lift(setting, outdoor) == lift(setting, equal)
}

pub proof fn warmer_is_above(limit: Degrees) {
  claim every colder: F32 {
    every warmer: F32 {
      if colder <= warmer and is_above(colder, limit) { is_above(warmer, limit) }
    }
  }
}

pub proof fn ties_keep_order() {
  claim every colder: F32 {
    every warmer: F32 {
      if colder <= warmer {
        is_colder_or_tied(colder, warmer) and colder - 0.001 <= warmer - 0.001
      }
    }
  } by {
    subtracting_keeps_order(colder, warmer)
  }
}

proof fn subtracting_keeps_order(colder: F32, warmer: F32) {
  claim if colder <= warmer { colder - 0.001 <= warmer - 0.001 }
}

const wall = Exposure { calm: 0.25, per_wind: 0.0625 }

expect wall.temperature(50, 10.0, 0.0) == 40.0
expect wall.temperature(50, 10.0, 4.0) == 30.0
expect wall.temperature(50, 10.0, 100.0) == 10.0
expect wall.temperature(50, 70.0, 4.0) == 70.0
expect wall.insulated(75) == Exposure { calm: 0.0625, per_wind: 0.015625 }
expect is_above(37.002, 37.0)
expect not is_above(37.0005, 37.0)
