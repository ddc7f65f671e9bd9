// Lemmas about merging observations.
part of weather

// Merging in stages is as good as merging all at once.
pub proof fn merged_twice(last: [Observation], middle: [Observation], rows: [Observation]) {
  require is_merged_from(last, middle), is_merged_from(middle, rows)

  claim is_merged_from(last, rows)

  prove every row in rows { has_as_harsh(last, row) } by {
    prove has_as_harsh(middle, row)
    if middle.first_where(each => each.is_as_harsh(row)) is some(found) {
      prove has_as_harsh(last, found)
    }
  }

  prove every observation in last { is_drawn_from(observation, rows) } by {
    prove is_drawn_from(observation, middle)
  }
}

pub proof fn merged_with_more(merged: [Observation], rows: [Observation], more: [Observation]) {
  require is_merged_from(merged, rows)

  claim is_merged_from(merged + more, rows + more)

  prove every row in rows { has_as_harsh(merged + more, row) }
  prove every row in more { has_as_harsh(merged + more, row) }
  prove every observation in merged { is_drawn_from(observation, rows + more) }
  prove every observation in more { is_drawn_from(observation, rows + more) }
}

pub proof fn merged_with_repeat(
  before: [Observation],
  a: Observation,
  b: Observation,
  after: [Observation],
  rows: [Observation],
) {
  require a.hour == b.hour, is_merged_from(before + [a, b] + after, rows)

  claim is_merged_from(before + [harsher(a, b)] + after, rows)

  both = before + [a, b] + after
  one = before + [harsher(a, b)] + after
  prove every at in 0..both.size { has_as_harsh(one, both[at]) } by {
    prove one[if at <= before.size { at } else { at - 1 }].is_as_harsh(both[at])
  }

  prove every at in 0..one.size { is_drawn_from(one[at], both) } by {
    if at == before.size {
      prove identical(both[at], a) and identical(both[at + 1], b)
    } else {
      prove identical(one[at], both[if at < before.size { at } else { at + 1 }])
    }
  }

  merged_twice(one, both, rows)
}

proof fn is_in_both(a: [Observation], b: [Observation], rows: [Observation], at: Int) {
  require is_ascending(a), is_merged_from(a, rows), is_ascending(b), is_merged_from(b, rows)
  require 0 <= at < a.size

  claim b.has(a[at])

  prove is_drawn_from(a[at], rows)
  prove has_hour(b, a[at].hour)

  if b.find_where(each => each.hour == a[at].hour) is some(other) {
    prove is_drawn_from(b[other], rows)
    is_harshest(a, rows, at)
    is_harshest(b, rows, other)
    prove a[at].outdoor == b[other].outdoor
    prove a[at].wind == b[other].wind
  }
}

proof fn is_harshest(merged: [Observation], rows: [Observation], at: Int) {
  require is_ascending(merged), is_merged_from(merged, rows), 0 <= at < merged.size

  claim every row in rows { row.hour != merged[at].hour or merged[at].is_as_harsh(row) }
}

proof fn same_members_ascending(a: [Observation], b: [Observation]) {
  require is_ascending(a),
    is_ascending(b),
    every each in a { b.has(each) },
    every each in b { a.has(each) }

  claim a == b

  if a.size > 0 { prove b.has(a[a.size - 1]) }
  if b.size > 0 {
    prove a.has(b[b.size - 1])
    prove a[a.size - 1] == b[b.size - 1]
    same_members_ascending(a[..a.size - 1], b[..b.size - 1])
  }
}

spec fn follow_in_order(blocks: [Block], span: Span) -> Bool {
  (every block in blocks {
    span.first <= block.first_hour() and block.last_hour() <= span.last
  }) and every at in 1..blocks.size { blocks[at - 1].last_hour() < blocks[at].first_hour() }
}

proof fn blocks_ascend(blocks: [Block], span: Span) {
  require follow_in_order(blocks, span)

  claim is_ascending(observed_in(blocks))
  claim every each in observed_in(blocks) {
    blocks.last() is some(last) and span.first <= each.hour <= last.last_hour()
  }

  if blocks.last() is some(last) {
    earlier = blocks[..blocks.size - 1]
    blocks_ascend(earlier, span)
    is_in_order(last)
    prove identical(observed_in(blocks), observed_in(earlier) + last.observed())
    prove every each in observed_in(earlier) { each.hour < last.first_hour() }
    prove every each in last.observed() { last.first_hour() <= each.hour <= last.last_hour() }
  }
}

pub proof fn rows_add_up(
  merged: [Observation],
  rows: [Row],
  more: [Observation],
  more_rows: [Row],
) {
  require is_merged_from(merged, observed_by(rows)), is_merged_from(more, observed_by(more_rows))

  claim is_merged_from(merged + more, observed_by(rows + more_rows))

  all = observed_by(rows) + observed_by(more_rows)
  prove identical(observed_by(rows + more_rows), all)
  prove every row in observed_by(rows) { has_as_harsh(merged + more, row) }
  prove every row in observed_by(more_rows) { has_as_harsh(merged + more, row) }
  prove every observation in merged { is_drawn_from(observation, all) }
  prove every observation in more { is_drawn_from(observation, all) }
}
