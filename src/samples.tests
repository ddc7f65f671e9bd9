// Generated weather and spots. Each comes from a seed, since generated lists are too short to fill
// a vector.
import random
import ./clock { Zone }
import ./estimate { Hours }
import ./model { Exposure }
import ./units { Code, Units }
import ./weather_file { Conventions }

// Hours from -30 to 70 degrees, with winds up to 40.
pub fn hours(seed: u16, size: Size) -> Hours {
  var rng = random.new(seed)
  Hours {
    outdoor: List.filled_by(size, _ => F32(rng.below(1001) - 300) / 10.0),
    wind: List.filled_by(size, _ => F32(rng.below(401)) / 10.0),
  }
}

// Spots that range from snug to beyond the help of any setting.
pub fn exposures(seed: u16, count: Size) -> List<Exposure> {
  var rng = random.new(seed)
  List.filled_by(count, _ => Exposure {
    calm: F32(rng.below(400)) / 1000.0,
    per_wind: F32(rng.below(80)) / 10_000.0,
  })
}

// A weather file in time order, with gaps, blank cells and repeated hours.
pub fn weather_text(seed: u16, rows: Size) -> Text {
  var rng = random.new(seed), text = "time,outdoor_f,wind_mph\n"
  var hour = rng.below(1_000_000) - 500_000
  for row in 0..rows {
    hour += if rng.below(8) == 0 { rng.below(2) * rng.below(400) } else { 1 }
    outdoor = if row > 0 and rng.below(12) == 0 { "" } else { in_tenths(rng.below(1401) - 300) }
    wind = if rng.below(12) == 0 { "" } else { in_tenths(rng.below(401)) }
    text.add("{Zone.unstated.format(hour)},{outdoor},{wind}\n")
  }

  text
}

fn in_tenths(tenths: Int) -> Text { (F64(tenths) / 10.0).to_fixed(1) }

// For a weather file whose times have no offset.
pub fn conventions(units: Units, no_value: Code? = none) -> Conventions {
  Conventions { units, zone: :unstated, no_value }
}
