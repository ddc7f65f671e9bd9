// Makes a Weather from observations or blocks, and merges those that are in one hour.
part of weather

const hours_per_block = 4096

// The observations may be in any order, and several may be in one hour.
pub fn Weather.new(take observations: List<Observation>, span: Span) -> Weather {
  require observations.all(observation => span.first <= observation.hour <= span.last)

  claim result.span == span and is_ascending(result.observed())

  // No hour is lost, and none is made up. One that's observed more than once has its lowest
  // temperature and its strongest wind.
  claim is_merged_from(result.observed(), old observations)

  Weather.of_ordered(in_blocks(in_order(observations)), span)
}

// Sorts the observations, and merges those that are in one hour.
fn in_order(take observations: List<Observation>) -> List<Observation> {
  claim is_ascending(result)
  claim is_merged_from(result, old observations)

  observations.sort_by_int(observation => observation.hour)
  one_for_each_hour(observations)
}

// An hour that's observed more than once gets its lowest temperature and its strongest wind.
fn one_for_each_hour(sorted: [Observation]) -> List<Observation> {
  proved require sorted.sorted((a, b) => a.hour < b.hour)

  claim is_ascending(result)
  claim is_merged_from(result, sorted)

  var merged = List<Observation>()
  for at, next in sorted {
    invariant if at == 0 {
      merged.size == 0
    } else {
      merged.size > 0 and merged[merged.size - 1].hour == sorted[at - 1].hour
    }

    if merged.last() is some(previous) and previous.hour == next.hour {
      merged[merged.size - 1] = harsher(previous, next)
    } else {
      merged.push(next)
    }
  }

  merged
}

pub fn harsher(a: Observation, b: Observation) -> Observation {
  claim result.is_as_harsh(a) and (a.hour != b.hour or result.is_as_harsh(b))
  claim (result.outdoor == a.outdoor or result.outdoor == b.outdoor)
    and (result.wind == a.wind or result.wind == b.wind)

  Observation {
    hour: a.hour,
    outdoor: if b.outdoor < a.outdoor { b.outdoor } else { a.outdoor },
    wind: if a.wind is none or b.wind_or_calm() > a.wind_or_calm() { b.wind } else { a.wind },
  }
}

fn in_blocks(ordered: [Observation]) -> List<Block> {
  claim identical(observed_in(result), ordered)

  var blocks = List<Block>(), start: Size = 0
  while start < ordered.size {
    end = min(start + hours_per_block, ordered.size)
    blocks.push(Block.of(ordered[start..end]))
    start = end
  }

  blocks
}

// The blocks may be in any order, and may overlap. This is quick if they're in order and neighbors
// share at most an hour, as they do when a sorted file is read in pieces.
pub fn Weather.join(take blocks: List<Block>, span: Span) -> Weather {
  require blocks.all(block => span.first <= block.first_hour() and block.last_hour() <= span.last)

  // As `merged_one_way` shows, that's just what `Weather.new` makes of the same observations.
  claim result.span == span and is_merged_from(result.observed(), observed_in(old blocks))

  for at in 1..blocks.size {
    if blocks[at].first_hour() < blocks[at - 1].last_hour() {
      return Weather(all_observations(blocks), span)
    }
  }

  var joined = List<Block>()
  for at, next in take blocks {
    invariant is_merged_from(observed_in(joined), observed_in((old blocks)[..at]))

    add_block(edit joined, next)
  }

  Weather.of_ordered(joined, span)
}

// If `next` starts with the hour that `joined` ends with, that hour gets a block of its own.
fn add_block(edit joined: List<Block>, take next: Block) {
  spec rows = observed_in(old joined) + (old next).observed()
  claim is_merged_from(observed_in(joined), rows)

  proof merged_with_more([], [], rows)
  if joined.last()?.last_hour() == next.first_hour() and joined.pop() is some(previous) {
    last = previous.size() - 1
    (a, b) = (previous.observation(last), next.observation(0))
    spec earlier = observed_in(joined) + previous.observed()[..last]
    spec later = next.observed()[1..]
    proof {
      observations_ascend(next)
      prove identical(observed_in(old joined), observed_in(joined) + previous.observed())
      merged_with_repeat(earlier, a, b, later, rows)
    }

    if previous.part(0, last) is some(before) { joined.push(before) }
    joined.push(Block.of([harsher(a, b)]))
    prove identical(observed_in(joined), earlier + [harsher(a, b)])
    if next.part(1, next.size()) is some(after) { joined.push(after) }
  } else {
    joined.push(next)
  }
}
