// Generated weather and spots. Each comes from a seed, since generated lists are too short to fill
// a vector.
import random
import ./estimate { Hours }
import ./model { Exposure }

// Hours from -30 to 70 degrees, with winds up to 40.
pub fn hours(seed: u16, size: Size) -> Hours {
  var rng = random.new(seed)
  Hours {
    outdoor: List.filled_by(size, _ => F32(rng.below(1001) - 300) / 10.0),
    wind: List.filled_by(size, _ => F32(rng.below(401)) / 10.0),
  }
}

// Spots that range from snug to beyond the help of any setting.
pub fn exposures(seed: u16, count: Size) -> List<Exposure> {
  var rng = random.new(seed)
  List.filled_by(count, _ => Exposure {
    calm: F32(rng.below(400)) / 1000.0,
    per_wind: F32(rng.below(80)) / 10_000.0,
  })
}
