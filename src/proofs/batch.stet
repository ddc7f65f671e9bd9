// Why the batches have every line once, and in order.
part of scanner

// The windows hold the `count` lines that follow the first `done`, and no other starts by `end`.
spec fn has_lines(windows: [u8], count: Int, lines: [u8], done: Int, end: Int) -> Bool {
  starts = line_starts(lines, end)
  0 <= count
    and count * window_bytes <= windows.size
    and 0 <= done
    and 0 <= end <= lines.size
    and starts.size == done + count
    and every row in 0..count {
      cells.window(windows, row) == window_at(lines, starts[done + row])
    }
}

// Of the 64 bytes from `at`, the mask has a bit for each line feed from `reached` on.
spec fn marks_feeds(feeds: u64, lines: [u8], at: Int, reached: Int) -> Bool {
  0 <= at <= reached <= at + 64 < lines.size and every k in 0..64 {
    has_bit(feeds, k) == (at + k >= reached and lines[at + k] == '\n')
  }
}

spec fn Rows.values(self, at: Int) -> usual_row.Values {
  require 0 <= at < batch_rows

  usual_row.Values { year: @year[at], slot: @slot[at], outdoor: @outdoor[at], wind: @wind[at] }
}

spec fn Rows.are_spelled(self, count: Int, batch: Batch) -> Bool {
  count <= batch_rows and every at in 0..count {
    usual_row.values_in(cells.window(batch.windows, at)) == @values(at)
  }
}

spec fn have_been_read(rows: [Row], lines: [u8], end: Int, conversion: Conversion) -> Bool {
  starts = line_starts(lines, end)
  rows.size <= starts.size and every at, row in rows {
    identical(usual_row.row_in(window_at(lines, starts[at]), conversion), some(row))
  }
}

proof fn starts_grow(lines: [u8], from: Int, end: Int) {
  require from <= end
  decreases end - from

  claim line_starts(lines, from).is_prefix_of(line_starts(lines, end))

  if from < end { starts_grow(lines, from, end - 1) }
}

proof fn no_line_starts(lines: [u8], from: Int, end: Int) {
  require 0 <= from <= end <= lines.size, every at in from..end { lines[at] != '\n' }
  decreases end

  claim line_starts(lines, end) == line_starts(lines, from)

  if from < end { no_line_starts(lines, from, end - 1) }
}

proof fn one_bit_fewer(mask: u64) {
  claim masks.clear_first_set_bit(mask).count_ones() == max(mask.count_ones() - 1, 0)
  claim (mask == 0) == (mask.count_ones() == 0)
}

proof fn next_feed(feeds: u64, lines: [u8], at: Int, reached: Int) {
  require marks_feeds(feeds, lines, at, reached)

  spec feed = at + masks.first_set_bit(feeds)
  spec others = masks.clear_first_set_bit(feeds)
  claim feed >= reached and line_starts(lines, feed) == line_starts(lines, reached)
  claim others.count_ones() == max(feeds.count_ones() - 1, 0)
    and (feeds == 0) == (feeds.count_ones() == 0)
  claim if feeds != 0 {
    marks_feeds(others, lines, at, feed + 1)
      and line_starts(lines, feed + 1) == line_starts(lines, reached) + [feed + 1]
  }

  one_bit_fewer(feeds)
  prove every place in reached..feed { lines[place] != '\n' } by {
    prove not has_bit(feeds, place - at)
  }

  no_line_starts(lines, reached, feed)
}

proof fn batch_is_read(
  earlier: [Row],
  batch: Batch,
  rows: Rows,
  lines: [u8],
  end: Int,
  conversion: Conversion,
) {
  require have_been_read(earlier, lines, end, conversion),
    has_lines(batch.windows, batch.count, lines, earlier.size, end)
  require rows.are_spelled(batch.count, batch), rows.are_possible(batch.count, conversion)
  require every at in 0..batch.count { rows.hour(at) is not none }

  claim have_been_read(earlier + rows.listed(0, batch.count, conversion), lines, end, conversion)

  prove every at in 0..batch.count {
    identical(
      usual_row.row_in(cells.window(batch.windows, at), conversion),
      some(rows.row(at, conversion)),
    )
  }
}
