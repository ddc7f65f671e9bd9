// Lemmas about merging observations.
part of weather

// Merging in stages is as good as merging all at once.
pub proof fn merged_twice(last: [Observation], middle: [Observation], rows: [Observation]) {
  require is_merged_from(last, middle), is_merged_from(middle, rows)

  claim is_merged_from(last, rows)

  prove every row in rows { has_as_harsh(last, row) } by {
    prove has_as_harsh(middle, row)
    if middle.first_where(each => each.is_as_harsh(row)) is some(found) {
      prove has_as_harsh(last, found)
    }
  }

  prove every observation in last { is_drawn_from(observation, rows) } by {
    prove is_drawn_from(observation, middle)
  }
}

pub proof fn merged_with_more(merged: [Observation], rows: [Observation], more: [Observation]) {
  require is_merged_from(merged, rows)

  claim is_merged_from(merged + more, rows + more)

  prove every row in rows { has_as_harsh(merged + more, row) }
  prove every row in more { has_as_harsh(merged + more, row) }
  prove every observation in merged { is_drawn_from(observation, rows + more) }
  prove every observation in more { is_drawn_from(observation, rows + more) }
}

proof fn merged_with_repeat(
  before: [Observation],
  a: Observation,
  b: Observation,
  after: [Observation],
  rows: [Observation],
) {
  require a.hour == b.hour, is_merged_from(before + [a, b] + after, rows)

  claim is_merged_from(before + [harsher(a, b)] + after, rows)

  both = before + [a, b] + after
  one = before + [harsher(a, b)] + after
  prove every at in 0..both.size { has_as_harsh(one, both[at]) } by {
    prove one[if at <= before.size { at } else { at - 1 }].is_as_harsh(both[at])
  }

  prove every at in 0..one.size { is_drawn_from(one[at], both) } by {
    if at == before.size {
      prove identical(both[at], a) and identical(both[at + 1], b)
    } else {
      prove identical(one[at], both[if at < before.size { at } else { at + 1 }])
    }
  }

  merged_twice(one, both, rows)
}
