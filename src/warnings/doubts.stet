// Reasons to distrust a fit. The advice stretches a few readings to the worst night in decades, so
// the report says when they're too thin for that. These are README.md's warnings 1 to 6.
import ../fit { Reading, is_clearly_less }
import ../readings { Spot }
import ../units { Degrees, Units }

// The report gives them in this order.
pub table Doubt    | message: Str {
  swapped_values   | "it read warmer than the house and never colder, so check for swapped values"
  two_readings     | "two readings always fit, so take a third to check them"
  narrow_wind      | "its readings had similar winds, so take one on a calmer or windier day"
  mild_weather     | "its readings were all in mild weather, so take one on a cold day"
  poor_fit         | "the fit misses a reading by more than the margin, so check it or widen --margin"
  narrow_cold_wind | "its cold-day readings had similar winds, so take one on a calmer or windier cold day"
}

table enough_wind_range(units: Units) -> F64 {
  :us     => 5.0
  :metric => 8.0
}

table enough_gap(units: Units) -> F64 {
  :us     => 18.0
  :metric => 10.0
}

// Even with no margin, a miss that a thermometer couldn't show isn't worth a warning.
const harmless_miss = 0.5

pub fn about(spot: Spot, units: Units, limit: Degrees) -> List<Doubt> {
  margin = F64(limit - units.freezing)
  is_narrow = have_similar_winds(spot.readings, units)

  // On a mild day, half a degree of error looks like a strong effect of the wind.
  cold_days = spot.readings.filter(reading => not is_clearly_less(reading.gap(), enough_gap(units)))
  Doubt.all.filter(doubt => match doubt {
    :swapped_values => was_warmer_and_never_colder(spot.readings)
    :two_readings => Set.of(spot.readings.map(reading => reading.hour)).size == 2
    :narrow_wind => is_narrow
    :mild_weather => cold_days.is_empty()
    :poor_fit => is_clearly_less(max(margin, harmless_miss), spot.fit.worst_miss)
    :narrow_cold_wind => not is_narrow and have_similar_winds(cold_days, units)
  })
}

// A boiler beside the pipe could do that too, so it's no reason to refuse the readings.
fn was_warmer_and_never_colder(readings: [Reading]) -> Bool {
  readings.any(reading => is_clearly_less(F64(reading.indoor), F64(reading.pipe)))
    and not readings.any(reading => is_clearly_less(F64(reading.pipe), F64(reading.indoor)))
}

// This is false if there are no readings.
fn have_similar_winds(readings: [Reading], units: Units) -> Bool {
  fit.range_of_winds(readings) is some(range) and is_clearly_less(range, enough_wind_range(units))
}
