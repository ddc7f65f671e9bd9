// Lemmas about merging observations, their order and how many hours they fill.
part of weather

// There's only one way to merge some rows, and have each hour once and in order.
pub proof fn merged_one_way(a: [Observation], b: [Observation], rows: [Observation]) {
  require is_ascending(a), is_merged_from(a, rows), is_ascending(b), is_merged_from(b, rows)

  claim a == b

  // Each has the same hours, with the harshest values that the rows give them.
  prove (every each in a { b.has(each) }) and every each in b { a.has(each) }

  same_members_ascending(a, b)
}

// Each hour is there at most once, in order and inside the span.
pub proof fn is_well_ordered(weather: Weather) {
  claim is_ascending(weather.observed()) and weather.size() == weather.observed().size
  claim every observation in weather.observed() {
    weather.span.first <= observation.hour <= weather.span.last
  }

  blocks_ascend(weather.blocks, weather.span)
}

// This is why `missing_hours` only has to subtract.
pub proof fn each_observation_fills_one_hour(observations: [Observation], first: Int, end: Int) {
  require first <= end, is_ascending(observations)
  require every observation in observations { first <= observation.hour < end }
  decreases end - first

  claim count_missing(observations, first, end) == end - first - observations.size

  // By induction on the last hour, which either has the last observation or is missing.
  if observations.size > 0 and observations[observations.size - 1].hour == end - 1 {
    earlier = observations[..observations.size - 1]
    each_observation_fills_one_hour(earlier, first, end - 1)
    count_same(
      range_list(first, end - 1),
      hour => not has_hour(observations, hour),
      hour => not has_hour(earlier, hour),
    )
  } else if first < end {
    each_observation_fills_one_hour(observations, first, end - 1)
  }
}

pub proof fn merged_with_more(merged: [Observation], rows: [Observation], more: [Observation]) {
  require is_merged_from(merged, rows)

  claim is_merged_from(merged + more, rows + more)
}

pub proof fn merged_with_repeat(
  before: [Observation],
  a: Observation,
  b: Observation,
  after: [Observation],
  rows: [Observation],
) {
  require a.hour == b.hour, is_merged_from(before + [a, b] + after, rows)

  claim is_merged_from(before + [harsher(a, b)] + after, rows)
}

proof fn same_members_ascending(a: [Observation], b: [Observation]) {
  require is_ascending(a),
    is_ascending(b),
    every each in a { b.has(each) },
    every each in b { a.has(each) }

  claim a == b

  if b.size > 0 { same_members_ascending(a[..a.size - 1], b[..b.size - 1]) }
}

// What a loop that looks for the span holds, after these rows.
pub spec fn spans(first: Int, last: Int, rows: [Row]) -> Bool {
  if rows.is_empty() {
    first == Int.max_value() and last == Int.min_value()
  } else {
    is_span_of(first, last, rows)
  }
}

spec fn follow_in_order(blocks: [Block], span: Span) -> Bool {
  (every block in blocks {
    span.first <= block.first_hour() and block.last_hour() <= span.last
  }) and every at in 1..blocks.size { blocks[at - 1].last_hour() < blocks[at].first_hour() }
}

proof fn blocks_ascend(blocks: [Block], span: Span) {
  require follow_in_order(blocks, span)

  claim is_ascending(observed_in(blocks))
  claim every each in observed_in(blocks) {
    blocks.last() is some(last) and span.first <= each.hour <= last.last_hour()
  }

  if blocks.last() is some(last) {
    earlier = blocks[..blocks.size - 1]
    blocks_ascend(earlier, span)
    observations_ascend(last)
  }
}

// An hour on these dates either has one of their observations or is missing.
proof fn counts_on_dates(observations: [Observation], dates: Dates, first: Int, end: Int) {
  spec all = range_list(first, end)
  spec supplied = all.count(hour => dates.includes(hour) and has_hour(observations, hour))

  require first <= end
  decreases end - first

  claim supplied == end - first - count_missing(on_dates(observations, dates), first, end)
  claim supplied + all.count(hour => dates.includes(hour) and not has_hour(observations, hour))
    == dates.count_hours(first, end)

  if first < end {
    counts_on_dates(observations, dates, first, end - 1)
    prove has_hour(on_dates(observations, dates), end - 1)
      == (dates.includes(end - 1) and has_hour(observations, end - 1))
  }
}
