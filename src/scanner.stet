// Reads weather rows of the usual shape with SIMD: in time order, and like
// `2024-01-15 06:00,-12.3,4.5`. It declines any others, good or bad, which weather_file then reads.
import masks
import time
import cpu/simd512
import ./block { Block, Run, end_of, hour_at }
import ./cells { slots_per_month, time_bytes, window_bytes }
import ./clock { Zone }
import ./partial { Partial, account_for }
import ./tenths { Conversion, Scale, Tenths, blank, conversion_keeps_order }
import ./units { Code }
import ./usual_row { hour_of, lack_code, line_starts, observation, window_at }
import ./weather {
  Hour, LoneWind, Observation, Row, Span, Weather, is_merged_from, observed_by, spans,
}

part proofs/batch, proofs/merger

// Rows go through each stage this many at a time, which keeps them in the nearest cache.
const batch_rows = 256

// Rows are read, compared and copied this many at a time, so their lists have that much to spare.
const stride = cells.lanes

// `lines` are whole lines, from below a header whose columns are time, outdoor and wind. They're
// declined if any has the code, even one that could be real weather.
pub fn scan(lines: [u8], conversion: Conversion, zone: Zone, no_value: Code?) -> Partial? {
  // No line is bad, skipped or misread. Times with seconds or a zone are left to the tests.
  claim if result is some(scanned) and lines.find(',') == time_bytes {
    usual_row.spell(lines, conversion, scanned)
  }

  claim if result is not none and lines.find(',') == time_bytes {
    lack_code(lines, line_starts(lines, lines.size), no_value)
  }

  (first_time, _) = lines.cut(',')
  if (try clock.parse(first_time)).zone != zone or lines.ends_with("\r") { return none }

  suffix = first_time[time_bytes..]
  if suffix.is_empty() { return scan_bare(lines, conversion, no_value) }

  moves_the_hour = (suffix.has('+') or suffix.has('-')) and not suffix.ends_with("00:00")
  if moves_the_hour {
    none
  } else {
    scan_bare(try without_suffix(lines, suffix), conversion, no_value)
  }
}

// Takes out what follows the minutes, such as `:00Z`. It's none unless every line has the same.
fn without_suffix(lines: [u8], suffix: [u8]) -> List<u8>? {
  var bare = List<u8>(), copied: Size = 0, start: Size = 0
  bare.reserve(lines.size)
  while start < lines.size {
    rest = try (try lines.slice(start + time_bytes, lines.size)).strip_prefix(suffix)
    if lines[start..start + time_bytes].has('\n') { return none }
    bare.extend(lines[copied..start + time_bytes])
    copied = lines.size - rest.size
    start = copied + rest.find_or_end('\n') + 1
  }

  bare.extend(lines[copied..])
  bare
}

fn scan_bare(lines: [u8], conversion: Conversion, no_value: Code?) -> Partial? {
  claim if result is some(scanned) { usual_row.spell(lines, conversion, scanned) }
  claim if result is not none { lack_code(lines, line_starts(lines, lines.size), no_value) }

  var batch = Batch {}
  var rows = Rows {}
  var merger = Merger(count_feeds(lines) + 1, conversion)
  var at: Size = 0
  batch.push(lines)
  loop {
    // The merger has had the lines before the batch's, and the batch has the rest up to `at`.
    invariant merger.is_sound()
      and have_been_read(merger.seen, lines, at, conversion)
      and has_lines(batch.windows, batch.count, lines, merger.seen.size, at)
    invariant lack_code(lines, line_starts(lines, at)[..merger.seen.size], no_value)

    spec earlier = merger.seen
    spec from = at
    at = batch.fill(lines, at)
    proof starts_grow(lines, from, at)
    if batch.count == 0 {
      proof no_line_starts(lines, at, lines.size)
      return merger.finish()
    }

    if not rows.decode(batch, conversion) or not merger.add_batch(rows, batch.count) { return none }
    if no_value is some(code) and rows.has_code(batch.count, code) { return none }
    proof batch_is_read(earlier, batch, rows, lines, at, conversion)
    batch.count = 0
  }
}

simd fn count_feeds(lines: [u8]) -> Size {
  simd512.enable()
  var count = 0, at: Size = 0
  while at + 64 <= lines.size {
    count += masks.bitmask_x64(lane => lines[at + lane] == '\n').count_ones()
    at += 64
  }

  count + lines[at..].count(byte => byte == '\n')
}

type RowCount = Int where 0 <= it <= batch_rows

// The first bytes of `count` lines, evenly spaced so that vectors can load them.
data Batch {
  windows: [u8; batch_rows * window_bytes] = [0; batch_rows * window_bytes],
  count: RowCount = 0,
}

// Adds the first line of `text`. The padding ends a last line that has no line feed.
fn Batch.push(edit self, text: [u8]) {
  claim @count == old @count + 1 and cells.window(@windows, old @count) == window_at(text, 0)
  claim every row in 0..old @count {
    cells.window(@windows, row) == cells.window(old @windows, row)
  }

  edit window = @windows.chunk(@count, window_bytes)
  window.fill('\n')
  window.first_items(text.size).copy_from(text.first_items(window_bytes))
  @count += 1
}

// Adds the line after each line feed from `from` on, while there's room. Returns where it stopped.
fn Batch.fill(edit self, lines: [u8], from: Size) -> Size {
  spec done = line_starts(lines, from).size - old @count
  proved require has_lines(@windows, @count, lines, done, from)

  claim result >= from and has_lines(@windows, @count, lines, done, result)
  claim @count > 0 or not lines[result..].has('\n')

  var at = @fill_quickly(lines, from)
  if at + reach <= lines.size { return at }

  while @count < batch_rows and lines[at..].find('\n') is some(feed) {
    proof no_line_starts(lines, at, at + feed)
    at += feed + 1
    if at < lines.size { @push(lines[at..]) }
  }

  at
}

// How far past its place `fill_quickly` reads.
const reach = 64 + 1 + window_bytes

simd fn Batch.fill_quickly(edit self, lines: [u8], from: Size) -> Size {
  spec done = line_starts(lines, from).size - old @count
  proved require has_lines(@windows, @count, lines, done, from)

  claim result >= from and has_lines(@windows, @count, lines, done, result)
  claim @count > 0 or result + reach > lines.size

  simd512.enable()
  var at = from, count = @count
  while at + reach <= lines.size and count + 3 <= batch_rows {
    invariant at >= from and has_lines(@windows, count, lines, done, at)

    near = lines[at..at + reach]
    var feeds = masks.bitmask_x64(lane => near[lane] == '\n')
    found = feeds.count_ones()

    spec var reached = at

    // Copying three lines, even if there are fewer, saves a branch that couldn't be predicted.
    for slot in 0..3 {
      invariant feeds.count_ones() == max(found - slot, 0)
        and marks_feeds(feeds, lines, at, reached)
      invariant has_lines(@windows, count + min(slot, found), lines, done, reached)

      (start, to) = (masks.first_set_bit(feeds) + 1, (count + slot) * window_bytes)
      @windows[to..to + window_bytes].copy_from(near[start..start + window_bytes])

      proof next_feed(feeds, lines, at, reached)
      spec reached = if feeds == 0 { reached } else { at + start }
      feeds = masks.clear_first_set_bit(feeds)
    }

    proof next_feed(feeds, lines, at, reached)
    if found > 3 {
      (count, at) = (count + 3, at + masks.first_set_bit(feeds))
      continue
    }

    (count, at) = (count + found, at + 64)
  }

  @count = count
  at
}

// The values in a batch.
data Rows {
  year: [i16; batch_rows + stride] = [0; batch_rows + stride],
  slot: [i16; batch_rows + stride] = [0; batch_rows + stride],
  outdoor: [i16; batch_rows + stride] = [0; batch_rows + stride],
  wind: [i16; batch_rows + stride] = [0; batch_rows + stride],
}

spec fn Rows.are_possible(self, count: Int, conversion: Conversion) -> Bool {
  count <= batch_rows and every at in 0..count {
    conversion.degrees().has_or_is_blank(@outdoor[at])
      and conversion.speed().has_or_is_blank(@wind[at])
  }
}

// Whether the next row is for the next hour, and both have a temperature.
spec fn Rows.continues(self, at: Int) -> Bool {
  0 <= at < batch_rows + stride - 1
    and @slot[at + 1] -% @slot[at] == 1
    and @year[at + 1] == @year[at]
    and @outdoor[at] != blank
    and @outdoor[at + 1] != blank
}

// Returns false if a row isn't of the usual shape, and then the values are nonsense.
simd fn Rows.decode(edit self, batch: Batch, conversion: Conversion) -> Bool {
  claim if result {
    @are_possible(batch.count, conversion) and @are_spelled(batch.count, batch)
  }

  simd512.enable()
  (degrees, speed) = (conversion.degrees(), conversion.speed())
  for first in 0..batch.count by stride {
    read = cells.read(batch.windows[first * window_bytes..(first + stride) * window_bytes])
    for k in 0..stride { @year[first + k] = read.year[k] }
    for k in 0..stride { @slot[first + k] = read.slot[k] }
    for k in 0..stride { @outdoor[first + k] = read.outdoor[k] }
    for k in 0..stride { @wind[first + k] = read.wind[k] }

    unusual = read.unusual | impossible(read.outdoor, degrees) | impossible(read.wind, speed)
    if unusual != 0 and first + masks.first_set_bit(unusual) < batch.count { return false }

    prove every row in first..min(first + stride, batch.count) {
      usual_row.values_in(cells.window(batch.windows, row)) == @values(row)
    }
  }

  true
}

inline fn impossible(values: [i16; stride], scale: Scale) -> u64 {
  claim every k in 0..stride { has_bit(result, k) or scale.has_or_is_blank(values[k]) }

  masks.bitmask_x64(k => values[k] > scale.highest)
    | masks.bitmask_x64(k => (values[k] < scale.lowest) & (values[k] != blank))
}

// Dividing gives the very F64 that the cell's text would be parsed as.
simd fn Rows.has_code(self, count: RowCount, code: Code) -> Bool {
  claim result or every at in 0..count { not @values(at).has_code(code) }

  simd512.enable()
  var is_found = false
  for at in 0..count {
    is_found |= (F64(@outdoor[at]) / 10.0 == code) | (F64(@wind[at]) / 10.0 == code)
  }

  is_found
}

// Gathers the batches into a block. It merges repeats, and sets the lone winds aside.
data Merger {
  conversion: Conversion,
  outdoor: List<i16>,
  wind: List<i16>,
  size: Size = 0,  // How much of those lists is in use.
  runs: List<Run> = [],
  lone_winds: List<LoneWind> = [],
  first_hour: Hour = Int.max_value(),  // Of any row, even one with no temperature.
  last_hour: Hour = Int.min_value(),
  month: Month = Month {},
  seen: ProofOnly<List<Row>> = proof_only([]),  // Every row that has been added.
}

fn Merger.new(rows: Size, conversion: Conversion) -> Merger {
  Merger { conversion, outdoor: List.filled(rows + stride, 0), wind: List.filled(rows + stride, 0) }
}

// A month's hours are those from `first_slot` up to `end_slot`.
data Month { year: Int = 0, first_slot: Int = 0, end_slot: Int = 0, start: Hour = 0 }

fn Month.of(year: Int, slot: Int) -> Month? {
  claim if result is some(month) { month.is_real() }

  number = slot / slots_per_month
  start = clock.start_of(try time.Date.of(year, number, 1))
  first_slot = number * slots_per_month + 24
  Month { year, first_slot, end_slot: first_slot + 24 * time.days_in_month(year, number), start }
}

inline fn Month.has(self, year: Int, first_slot: Int, last_slot: Int) -> Bool {
  year == @year and @first_slot <= first_slot <= last_slot < @end_slot
}

// Cuts a batch into stretches of consecutive hours in one month. A row with no temperature is a
// stretch by itself. Returns false if a date doesn't exist, or is out of order.
simd fn Merger.add_batch(edit self, rows: Rows, count: Size) -> Bool {
  require 1 <= count <= batch_rows
  proved require @is_sound(), rows.are_possible(count, @conversion)

  claim if result { @has_added(old @seen, rows, 0, count) }

  simd512.enable()
  var start: Size = 0
  for at in 0..count by stride {
    invariant start <= count
      and (at < count or start == count)
      and @has_added(old @seen, rows, 0, start)
    invariant start <= at and every row in start..at { rows.continues(row) }

    var ends = masks.bitmask_x64(k => rows.slot[at + k + 1] -% rows.slot[at + k] != 1)
      | masks.bitmask_x64(k => min(rows.outdoor[at + k], rows.outdoor[at + k + 1]) == blank)
      | masks.bitmask_x64(k => rows.year[at + k + 1] != rows.year[at + k])
    prove every k in 0..stride { has_bit(ends, k) != rows.continues(at + k) }
    if count - at <= stride { ends = ending_at(ends, count - at - 1) }

    while ends != 0 {
      invariant @has_added(old @seen, rows, 0, start)
      invariant start <= min(at + stride, count) and every row in start..at { rows.continues(row) }
      invariant every row in at..at + stride {
        has_bit(ends, row - at)
          == (start <= row < count and (row == count - 1 or not rows.continues(row)))
      }

      end = at + masks.first_set_bit(ends) + 1
      if not @add_stretch(rows, start, end) { return false }
      prove identical(
        rows.listed(0, start, @conversion) + rows.listed(start, end, @conversion),
        rows.listed(0, end, @conversion),
      )
      (start, ends) = (end, masks.clear_first_set_bit(ends))
    }
  }

  true
}

// Sets the bit at `last`, and clears those above it.
inline fn ending_at(ends: u64, last: Int) -> u64 {
  require 0 <= last < 64

  claim every k in 0..64 {
    has_bit(result, k) == (k == last or (k < last and has_bit(ends, k)))
  }

  last_row = u64(1) << last
  (ends & (last_row - 1)) | last_row
}

inline fn Merger.add_stretch(edit self, rows: Rows, start: Size, end: Size) -> Bool {
  proved require @is_sound(), rows.are_possible(end, @conversion)
  proved require start < end, every row in start..end - 1 { rows.continues(row) }

  claim if result { @has_added(old @seen, rows, start, end) }

  (year, first_slot, last_slot) = (rows.year[start], rows.slot[start], rows.slot[end - 1])
  if not @month.has(year, first_slot, last_slot) {
    @month = Month.of(year, first_slot) else return false
    if not @month.has(year, first_slot, last_slot) { return false }
  }

  first = @month.start + first_slot - @month.first_slot
  if first < @last_hour { return false }

  spec added = rows.listed(start, end, @conversion)
  spec before = @observed()
  proof stretch_has_hours(rows, start, end, @month)
  proof span_grows(@first_hour, @last_hour, @seen, first, added)
  (@first_hour, @last_hour) = (min(@first_hour, first), first + end - start - 1)
  if rows.outdoor[start] == blank {
    // A row with no temperature is a stretch by itself.
    prove not rows.continues(start) and identical(added, [rows.row(start, @conversion)])
    @add_wind(rows, start, first)
  } else {
    @add_values(rows, start, end, first)
    proof partial.accounts_for_more(before, @lone_winds, @seen, added, @observed())
  }

  @seen = proof_only(@seen + added)
  true
}

// Adds a row that has no temperature. Some files have one after every hour's first row, and merging
// those at once is quicker than setting them all aside.
inline fn Merger.add_wind(edit self, rows: Rows, at: Size, hour: Hour) {
  proved require @is_in_range(), account_for(@observed(), @lone_winds, @seen)
  proved require rows.are_possible(at + 1, @conversion), rows.hour(at) == hour
  proved require rows.outdoor[at] == blank

  spec row = rows.row(at, old @conversion)
  claim @is_in_range() and account_for(@observed(), @lone_winds, @seen + [row])

  spec before = @observed()
  if @runs.last()?.last() == hour {
    @repeat_last(@outdoor[@size - 1], rows.wind[at])
    proof partial.accounts_for_repeat(before, @lone_winds, @seen, row, @observed()[@size - 1])
  } else if @conversion.to_speed(rows.wind[at]) is some(speed) {
    @lone_winds.push(LoneWind { hour, speed })
  }
}

// `first` is the hour of the row at `start`.
inline fn Merger.add_values(edit self, rows: Rows, start: Size, end: Size, first: Hour) {
  proved require @is_in_range(),
    rows.are_possible(end, @conversion),
    rows.run_from(first, start, end)
  proved require start < end, every row in start..end - 1 { rows.continues(row) }
  proved require rows.outdoor[start] != blank

  spec unmerged = (old self).observed() + observed_by(rows.listed(start, end, old @conversion))
  claim @is_in_range() and is_merged_from(@observed(), unmerged)

  proof weather.merged_with_more([], [], unmerged)
  proof all_are_observed(rows, start, end, @conversion)
  var from = start
  if @runs.last()?.last() == first {
    spec earlier = @observed()[..@size - 1]
    spec previous = @observed()[@size - 1]
    spec repeat = rows.observation(start, @conversion)
    spec later = rows.observed(start + 1, end, @conversion)
    prove identical(rows.observed(start, end, @conversion), [repeat] + later)
    proof weather.merged_with_repeat(earlier, previous, repeat, later, unmerged)
    @repeat_last(rows.outdoor[start], rows.wind[start])
    from += 1
  }

  if from < end { @append(rows, from, end, first + from - start) }
}

inline fn Merger.repeat_last(edit self, outdoor: i16, wind: i16) {
  proved require @is_in_range(), @size > 0
  proved require @conversion.degrees().has(outdoor), @conversion.speed().has_or_is_blank(wind)

  spec before = (old self).observed()
  spec previous = before[before.size - 1]
  spec merged =
    weather.harsher(previous, observation(previous.hour, outdoor, wind, old @conversion))
  claim @is_in_range() and identical(@observed(), before[..before.size - 1] + [merged])

  proof harsher_in_tenths(
    hour_at(@runs, @size - 1),
    @outdoor[@size - 1],
    @wind[@size - 1],
    outdoor,
    wind,
    @conversion,
  )
  @outdoor[@size - 1] = min(@outdoor[@size - 1], outdoor)
  @wind[@size - 1] = max(@wind[@size - 1], wind)
}

inline fn Merger.append(edit self, rows: Rows, from: Size, end: Size, first: Hour) {
  proved require @is_in_range(),
    rows.are_possible(end, @conversion),
    rows.run_from(first, from, end)
  proved require from < end, every row in from..end { rows.outdoor[row] != blank }

  spec before = (old self).observed()
  spec added = rows.observed(from, end, old @conversion)
  claim @is_in_range() and identical(@observed(), before + added)

  block.add_hours(edit @runs, first, u32(end - from))
  copy_rows(edit @outdoor, @size, rows.outdoor, from, end)
  copy_rows(edit @wind, @size, rows.wind, from, end)
  @size += end - from
}

// Puts `values[from..end]` after the first `size` of `kept`, and may write nonsense after those.
inline fn copy_rows(
  edit kept: [i16],
  size: Size,
  values: [i16; batch_rows + stride],
  from: Size,
  end: Size,
) {
  proved require from < end <= batch_rows, size <= kept.size

  claim size + end - from <= kept.size
  claim every k in 0..size + end - from {
    kept[k] == if k < size { (old kept)[k] } else { values[from + k - size] }
  }

  var at = from
  while at < end {
    to = size + at - from
    kept[to..to + stride].copy_from(values[at..at + stride])
    at += stride
  }
}

fn Merger.finish(take self) -> Partial {
  proved require @is_sound()

  claim result.is_made_of(old @seen)

  spec kept = @observed()
  (span, size) = (Span { first: @first_hour, last: @last_hour }, @size)
  var blocks = List<Block>()
  if size > 0 {
    var outdoor = take @outdoor, wind = take @wind
    outdoor.truncate(size)
    wind.truncate(size)
    blocks.push(Block { runs: take @runs, values: :tenths(Tenths(outdoor, wind, @conversion)) })
    prove identical(blocks[0].observed(), kept)
  }

  prove identical(weather.observed_in(blocks), kept)
  observed = Weather.join(blocks, span)
  spec before = observed
  scanned = Partial(observed, take @lone_winds)
  proof partial.no_wind_is_left_out(scanned, before, old @lone_winds, old @seen)
  scanned
}
