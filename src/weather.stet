// Puts weather observations in order, one for each hour, and finds the hours that have none.
import ./block { Block, observations_ascend }
import ./calendar { Dates }
import ./units { Degrees, Speed }

part weather/terms, proofs/weather

// Whole hours since 1970 began.
pub type Hour = Int

pub data Observation { hour: Hour, outdoor: Degrees, wind: Speed? }

// An hour with no wind speed is estimated as calm. Leaving it out could hide the coldest hour.
pub fn Observation.wind_or_calm(self) -> Speed { @wind else 0.0 }

// A run of hours, with both ends included.
pub data Span { first: Hour, last: Hour } where first <= last

pub fn Span.size(self) -> Int { @last - @first + 1 }

pub type Weather {
  pub readonly span: Span,  // From the file's earliest row to its latest, even if those are blank.
  pub readonly blocks: List<Block>,
  starts: List<Size>,  // How many observations come before each block, and then how many in all.
} where are_in_order(blocks, span), starts == starts_of(blocks)

// A line of the weather file.
pub data Row { hour: Hour, outdoor: Degrees?, wind: Speed? }

// The wind in a row that has no temperature. It counts if another row gives its hour one.
pub data LoneWind { hour: Hour, speed: Speed }

fn Weather.of_ordered(take blocks: List<Block>, span: Span) -> Weather {
  Weather { span, starts: starts_of(blocks), blocks }
}

fn are_in_order(blocks: [Block], span: Span) -> Bool {
  claim if result { follow_in_order(blocks, span) }

  var earliest = span.first
  for at, block in blocks {
    invariant follow_in_order(blocks[..at], span) and earliest >= span.first
    invariant at == 0 or earliest == blocks[at - 1].last_hour() + 1

    if block.first_hour() < earliest or block.last_hour() > span.last { return false }
    earliest = block.last_hour() + 1
  }

  true
}

fn starts_of(blocks: [Block]) -> List<Size> {
  claim result.size == blocks.size + 1
  claim every at, start in result { start == observed_in(blocks[..at]).size }

  var starts: List<Size> = [0]
  for at, block in blocks { starts.push(starts[at] + block.size()) }
  starts
}

// Copies out every observation. The estimates use the blocks, which is far quicker.
pub fn Weather.observations(self) -> List<Observation> { all_observations(@blocks) }

fn all_observations(blocks: [Block]) -> List<Observation> {
  claim identical(result, observed_in(blocks))

  blocks.flat_map(block => block.observations())
}

pub fn Weather.into_blocks(take self) -> List<Block> {
  Weather { blocks, .. } = take self
  blocks
}

// Whether two have the same weather, however it's split into blocks.
pub fn Weather.is_same(self, other: Weather) -> Bool {
  @span == other.span and @observations() == other.observations()
}

// The number of hours that have an observation.
pub fn Weather.size(self) -> Size {
  claim never panics

  @starts[@blocks.size]
}

pub fn Weather.windless_hours(self) -> Int { @blocks.sum(block => block.windless_hours()) }

const hours_per_block = 4096

// The observations may be in any order, and several may be in one hour.
pub fn Weather.new(take observations: List<Observation>, span: Span) -> Weather {
  require observations.all(observation => span.first <= observation.hour <= span.last)

  claim result.span == span and is_ascending(result.observed())

  // No hour is lost, and none is made up. One that's observed more than once has its lowest
  // temperature and its strongest wind.
  claim is_merged_from(result.observed(), old observations)

  Weather.of_ordered(in_blocks(in_order(observations)), span)
}

fn in_blocks(ordered: [Observation]) -> List<Block> {
  claim identical(observed_in(result), ordered)

  var blocks = List<Block>(), start: Size = 0
  while start < ordered.size {
    end = min(start + hours_per_block, ordered.size)
    blocks.push(Block.of(ordered[start..end]))
    start = end
  }

  blocks
}

// The blocks may be in any order, and may overlap. This is quick if they're in order and neighbors
// share at most an hour, as they do when a sorted file is read in pieces.
pub fn Weather.join(take blocks: List<Block>, span: Span) -> Weather {
  require blocks.all(block => span.first <= block.first_hour() and block.last_hour() <= span.last)

  // As `merged_one_way` shows, that's just what `Weather.new` makes of the same observations.
  claim result.span == span and is_merged_from(result.observed(), observed_in(old blocks))

  for at in 1..blocks.size {
    if blocks[at].first_hour() < blocks[at - 1].last_hour() {
      return Weather(all_observations(blocks), span)
    }
  }

  var joined = List<Block>()
  for at, next in take blocks {
    invariant is_merged_from(observed_in(joined), observed_in((old blocks)[..at]))

    add_block(edit joined, next)
  }

  Weather.of_ordered(joined, span)
}

// If `next` starts with the hour that `joined` ends with, that hour gets a block of its own.
fn add_block(edit joined: List<Block>, take next: Block) {
  spec rows = observed_in(old joined) + (old next).observed()
  claim is_merged_from(observed_in(joined), rows)

  proof merged_with_more([], [], rows)
  if joined.last()?.last_hour() == next.first_hour() and joined.pop() is some(previous) {
    last = previous.size() - 1
    (a, b) = (previous.observation(last), next.observation(0))
    spec earlier = observed_in(joined) + previous.observed()[..last]
    spec later = next.observed()[1..]
    proof {
      observations_ascend(next)
      prove identical(observed_in(old joined), observed_in(joined) + previous.observed())
      merged_with_repeat(earlier, a, b, later, rows)
    }

    if previous.part(0, last) is some(before) { joined.push(before) }
    joined.push(Block.of([harsher(a, b)]))
    prove identical(observed_in(joined), earlier + [harsher(a, b)])
    if next.part(1, next.size()) is some(after) { joined.push(after) }
  } else {
    joined.push(next)
  }
}

// Raises each hour's wind to the strongest of its lone winds. A missing hour stays missing.
pub fn Weather.with_winds(take self, winds: [LoneWind]) -> Weather {
  proved require winds.sorted((a, b) => a.hour < b.hour)

  claim result.span == old @span and are_raised(result.observed(), (old self).observed(), winds)

  span = @span
  var blocks = List<Block>()
  for at, next in take @into_blocks() {
    invariant are_raised(observed_in(blocks), observed_in((old @blocks)[..at]), winds)

    blocks.push(next.with_winds(winds))
  }

  Weather.of_ordered(blocks, span)
}

// Sorts the observations, and merges those that are in one hour.
fn in_order(take observations: List<Observation>) -> List<Observation> {
  claim is_ascending(result)
  claim is_merged_from(result, old observations)

  observations.sort_by_int(observation => observation.hour)
  one_for_each_hour(observations)
}

// An hour that's observed more than once gets its lowest temperature and its strongest wind.
fn one_for_each_hour(sorted: [Observation]) -> List<Observation> {
  proved require sorted.sorted((a, b) => a.hour < b.hour)

  claim is_ascending(result)
  claim is_merged_from(result, sorted)

  var merged = List<Observation>()
  for at, next in sorted {
    invariant if at == 0 {
      merged.size == 0
    } else {
      merged.size > 0 and merged[merged.size - 1].hour == sorted[at - 1].hour
    }

    if merged.last() is some(previous) and previous.hour == next.hour {
      merged[merged.size - 1] = harsher(previous, next)
    } else {
      merged.push(next)
    }
  }

  merged
}

pub fn harsher(a: Observation, b: Observation) -> Observation {
  claim result.is_as_harsh(a) and (a.hour != b.hour or result.is_as_harsh(b))
  claim (result.outdoor == a.outdoor or result.outdoor == b.outdoor)
    and (result.wind == a.wind or result.wind == b.wind)

  Observation {
    hour: a.hour,
    outdoor: if b.outdoor < a.outdoor { b.outdoor } else { a.outdoor },
    wind: if a.wind is none or b.wind_or_calm() > a.wind_or_calm() { b.wind } else { a.wind },
  }
}

pub fn Weather.missing_hours(self) -> Int {
  claim result == count_missing(@observed(), @span.first, @span.last + 1)

  proof is_well_ordered(self)
  proof each_observation_fills_one_hour(@observed(), @span.first, @span.last + 1)
  @span.size() - @size()
}

// Calls `visit` with each run of missing hours, in order.
inline fn Weather.each_gap(self, visit: fn(Span)) {
  var expected = @span.first
  for block in @blocks {
    for run in block.runs {
      if run.first > expected { visit(Span { first: expected, last: run.first - 1 }) }
      expected = run.last() + 1
    }
  }

  if expected <= @span.last { visit(Span { first: expected, last: @span.last }) }
}

// How many runs of missing hours there are, and the longest few. A tie goes to the earlier.
pub data Gaps { count: Int, longest: List<Span> }

pub fn Weather.gaps(self, most_to_list: Size) -> Gaps {
  var count = 0, longest = List<Span>(), size_to_beat = 0
  @each_gap(gap => {
    count += 1
    if gap.size() > size_to_beat {
      longest.insert(longest.partition_point(other => other.size() >= gap.size()), gap)
      if longest.size > most_to_list { size_to_beat = longest.remove(most_to_list).size() }
    }
  })

  Gaps { count, longest }
}

// Where an observation is: its block, and its position in that.
data Place { block: Size, at: Size }

// Returns the place of the first observation that's in or after this hour. If there's none, that's
// the start of a block past the last.
fn Weather.place(self, hour: Hour) -> Place {
  block = @blocks.partition_point(each => each.last_hour() < hour)
  Place { block, at: @blocks.get(block)?.position(hour) else 0 }
}

// Returns how many observations are before this hour.
pub fn Weather.position(self, hour: Hour) -> Size {
  place = @place(hour)
  @starts[place.block] + place.at
}

pub fn Weather.find(self, hour: Hour) -> Observation? {
  // A reading is never matched with another hour's weather.
  claim if result is some(found) { found.hour == hour and @observed().has(found) }

  place = @place(hour)
  observation = (try @blocks.get(place.block)).observation(place.at)
  if observation.hour == hour { observation } else { none }
}

// Calls `visit` with each block that has observations from position `start` up to `end`, and with
// where those start and end in it.
pub fn Weather.each_part(self, start: Size, end: Size, visit: fn(Block, Size, Size)) {
  for at in @starts.partition_point(each => each <= start) - 1..@blocks.size {
    (from, to) = (max(start, @starts[at]), min(end, @starts[at + 1]))
    if from >= to { break }
    visit(@blocks[at], from - @starts[at], to - @starts[at])
  }
}

// Returns just the observations on these dates, from every year. The span stays as it is.
pub fn Weather.on(self, dates: Dates) -> Weather {
  claim result.span == @span and identical(result.observed(), on_dates(@observed(), dates))

  var parts = List<Block>()
  for at, block in @blocks {
    invariant identical(observed_in(parts), on_dates(observed_in(@blocks[..at]), dates))

    parts.append(block.parts_on(dates))
  }

  Weather.of_ordered(parts, @span)
}

// How many hours have a temperature, and how many are missing.
pub data Coverage { hours: Size, missing: Int }

pub fn Weather.coverage(self, dates: Dates) -> Coverage {
  claim @has_coverage(dates, result)

  picked = @on(dates)
  proof {
    is_well_ordered(picked)
    each_observation_fills_one_hour(picked.observed(), @span.first, @span.last + 1)
    counts_on_dates(@observed(), dates, @span.first, @span.last + 1)
  }

  Coverage { hours: picked.size(), missing: dates.hours_in(@span) - picked.size() }
}
