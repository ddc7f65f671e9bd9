// Finds observations by their hour, or by their position.
part of weather

// Where an observation is: its block, and its position in that.
data Place { block: Size, at: Size }

// Returns the place of the first observation that's in or after this hour. If there's none, that's
// the start of a block past the last.
fn Weather.place(self, hour: Hour) -> Place {
  block = @blocks.partition_point(each => each.last_hour() < hour)
  Place { block, at: @blocks.get(block)?.position(hour) else 0 }
}

// Returns how many observations are before this hour.
pub fn Weather.position(self, hour: Hour) -> Size {
  place = @place(hour)
  @starts[place.block] + place.at
}

pub fn Weather.find(self, hour: Hour) -> Observation? {
  // A reading is never matched with another hour's weather.
  claim if result is some(found) { found.hour == hour and @observed().has(found) }

  place = @place(hour)
  observation = (try @blocks.get(place.block)).observation(place.at)
  if observation.hour == hour { observation } else { none }
}

// Calls `visit` with each block that has observations from position `start` up to `end`, and with
// where those start and end in it.
pub fn Weather.each_part(self, start: Size, end: Size, visit: fn(Block, Size, Size)) {
  for at in @starts.partition_point(each => each <= start) - 1..@blocks.size {
    (from, to) = (max(start, @starts[at]), min(end, @starts[at + 1]))
    if from >= to { break }
    visit(@blocks[at], from - @starts[at], to - @starts[at])
  }
}
