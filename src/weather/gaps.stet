// Counts the hours that have no temperature or no wind, and finds the longest gaps.
part of weather

pub fn Weather.missing_hours(self) -> Int {
  claim result == count_missing(@observed(), @span.first, @span.last + 1)

  proof is_well_ordered(self)
  proof each_observation_fills_one_hour(@observed(), @span.first, @span.last + 1)
  @span.size() - @size()
}

pub fn Weather.windless_hours(self) -> Int { @blocks.sum(block => block.windless_hours()) }

// Calls `visit` with each run of missing hours, in order.
inline fn Weather.each_gap(self, visit: fn(Span)) {
  var expected = @span.first
  for block in @blocks {
    for run in block.runs {
      if run.first > expected { visit(Span { first: expected, last: run.first - 1 }) }
      expected = run.last() + 1
    }
  }

  if expected <= @span.last { visit(Span { first: expected, last: @span.last }) }
}

// How many runs of missing hours there are, and the longest few. A tie goes to the earlier.
pub data Gaps { count: Int, longest: List<Span> }

pub fn Weather.gaps(self, most_to_list: Size) -> Gaps {
  var count = 0, longest = List<Span>(), size_to_beat = 0
  @each_gap(gap => {
    count += 1
    if gap.size() > size_to_beat {
      longest.insert(longest.partition_point(other => other.size() >= gap.size()), gap)
      if longest.size > most_to_list { size_to_beat = longest.remove(most_to_list).size() }
    }
  })

  Gaps { count, longest }
}
