// Reasons to distrust a fit. The advice stretches a few readings to the worst night in decades, so
// the report says when they're too thin for that.
import ./fit { Fit, is_less }
import ./units { Degrees, Units }

pub table Doubt | message: Str {
  two_readings  | "two readings always fit, so take a third to check them"
  narrow_wind   | "its readings had similar winds, so take one on a calmer or windier day"
  mild_weather  | "its readings were all in mild weather, so take one on a cold day"
  poor_fit      | "the fit misses a reading by more than the margin, so check it or widen --margin"
}

table enough_wind_range(units: Units) -> F64 {
  :us     => 5.0
  :metric => 8.0
}

table enough_gap(units: Units) -> F64 {
  :us     => 18.0
  :metric => 10.0
}

// Even with no margin, a miss that a thermometer couldn't show isn't worth a warning.
const harmless_miss = 0.5

pub fn about(fitted: Fit, units: Units, limit: Degrees) -> List<Doubt> {
  margin = F64(limit - units.freezing)
  Doubt.all.filter(doubt => match doubt {
    :two_readings => fitted.readings == 2
    :narrow_wind => is_less(fitted.wind_range, enough_wind_range(units))
    :mild_weather => is_less(fitted.widest_gap, enough_gap(units))
    :poor_fit => is_less(max(margin, harmless_miss), fitted.worst_miss)
  })
}
