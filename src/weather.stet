// Weather observations in time order, one for each hour. This file has the types, and each job is a
// part in weather/. They're listed below in the order to read them: the claims' terms, the two
// steps that make a Weather, the three that use one, and the lemmas.
import ./block { Block, observations_ascend }
import ./calendar { Dates }
import ./units { Degrees, Speed }

part weather/terms, weather/merging, weather/lone_winds, weather/gaps, weather/lookups
part weather/on_dates, proofs/weather

// Whole hours since 1970 began.
pub type Hour = Int

// A line of the weather file.
pub data Row { hour: Hour, outdoor: Degrees?, wind: Speed? }

pub data Observation { hour: Hour, outdoor: Degrees, wind: Speed? }

// An hour with no wind speed is estimated as calm. Leaving it out could hide the coldest hour.
pub fn Observation.wind_or_calm(self) -> Speed { @wind else 0.0 }

// A run of hours, with both ends included.
pub data Span { first: Hour, last: Hour } where first <= last

pub fn Span.size(self) -> Int { @last - @first + 1 }

pub type Weather {
  pub readonly span: Span,  // From the file's earliest row to its latest, even if those are blank.
  pub readonly blocks: List<Block>,
  starts: List<Size>,  // How many observations come before each block, and then how many in all.
} where are_in_order(blocks, span), starts == starts_of(blocks)

fn Weather.of_ordered(take blocks: List<Block>, span: Span) -> Weather {
  Weather { span, starts: starts_of(blocks), blocks }
}

fn are_in_order(blocks: [Block], span: Span) -> Bool {
  claim if result { follow_in_order(blocks, span) }

  var earliest = span.first
  for at, block in blocks {
    invariant follow_in_order(blocks[..at], span) and earliest >= span.first
    invariant at == 0 or earliest == blocks[at - 1].last_hour() + 1

    if block.first_hour() < earliest or block.last_hour() > span.last { return false }
    earliest = block.last_hour() + 1
  }

  true
}

fn starts_of(blocks: [Block]) -> List<Size> {
  claim result.size == blocks.size + 1
  claim every at, start in result { start == observed_in(blocks[..at]).size }

  var starts: List<Size> = [0]
  for at, block in blocks { starts.push(starts[at] + block.size()) }
  starts
}

// Copies out every observation. The estimates use the blocks, which is far quicker.
pub fn Weather.observations(self) -> List<Observation> { all_observations(@blocks) }

fn all_observations(blocks: [Block]) -> List<Observation> {
  claim identical(result, observed_in(blocks))

  blocks.flat_map(block => block.observations())
}

pub fn Weather.into_blocks(take self) -> List<Block> {
  Weather { blocks, .. } = take self
  blocks
}

// Whether two have the same weather, however it's split into blocks.
pub fn Weather.is_same(self, other: Weather) -> Bool {
  @span == other.span and @observations() == other.observations()
}

// The number of hours that have an observation.
pub fn Weather.size(self) -> Size {
  claim never panics

  @starts[@blocks.size]
}
