// Reads weather rows of the usual shape with SIMD: in time order, and like
// `2024-01-15 06:00,-12.3,4.5`. It declines any others, good or bad, which weather_file then reads.
import hint
import masks
import time
import cpu/simd512
import ./block { Block, Run }
import ./cells
import ./clock { Zone }
import ./tenths { Conversion, Tenths, blank }
import ./weather { Hour, Span, Weather }

// The size of `2024-01-15 06:00`.
const time_bytes = 16

// A time, two commas and a line feed.
const shortest_line = time_bytes + 3

// Rows go through each stage this many at a time, which keeps them in the nearest cache.
const batch_rows = 256

// Rows are compared and copied this many at a time, so their lists have that much room to spare.
const stride = 64

// What the lines all have to share with the first. `suffix` follows the minutes, as `:00Z` does.
data Shape { suffix: [u8], has_return: Bool }

fn Shape.of(lines: [u8], zone: Zone) -> Shape? {
  (time_cell, _) = lines.cut(',')
  if (try clock.parse(time_cell)).zone != zone { return none }

  suffix = time_cell[time_bytes..]
  moves_the_hour = (suffix.has('+') or suffix.has('-')) and not suffix.ends_with("00:00")
  if moves_the_hour { return none }
  Shape { suffix, has_return: lines.cut('\n').0.ends_with("\r") }
}

fn Shape.fits(self, lines: [u8], starts: [u32]) -> Bool {
  if @suffix.is_empty() and not @has_return { return true }
  for row in 1..starts.size {
    (start, end) = (Int(starts[row - 1]), Int(starts[row]))
    if @has_return and lines.slice(end - 2, end) is not some(['\r', '\n']) { return false }
    if not lines[start + time_bytes..].starts_with(@suffix) { return false }
  }

  true
}

// `lines` are whole lines, from below a header whose columns are time, outdoor and wind.
pub fn scan(lines: [u8], conversion: Conversion, zone: Zone) -> Weather? {
  shape = try Shape.of(lines, zone)
  starts = try line_starts(lines)
  if not shape.fits(lines, starts) { return none }

  row_count = starts.size - 1
  var words = Words {}, rows = Rows {}, merger = Merger(row_count)
  for first in 0..row_count by batch_rows {
    batch = starts[first..min(first + batch_rows, row_count) + 1]
    words.load(lines, batch, shape)
    if not rows.decode(words, batch, shape, conversion) { return none }
    if not merger.add_batch(words, rows, batch.size - 1) { return none }
  }

  merger.finish(conversion)
}

// Returns where each line starts, and then where a next one would. It's none if one is too short.
simd fn line_starts(lines: [u8]) -> List<u32>? {
  simd512.enable()
  if i32.of(lines.size) is none { return none }

  var starts = List.filled(lines.size / shortest_line + 5, u32(0)), count: Size = 1, at: Size = 0
  while at + 64 <= lines.size {
    var feeds = masks.bitmask_x64(lane => lines[at + lane] == '\n')
    found = feeds.count_ones()
    if found > 4 or count + 4 > starts.size { return none }

    // Storing four, however many there are, saves a branch that couldn't be predicted.
    for slot in 0..4 {
      starts[count + slot] = u32(at + 1 + masks.first_set_bit(feeds))
      feeds = masks.clear_first_set_bit(feeds)
    }

    (count, at) = (count + found, at + 64)
  }

  starts.truncate(count)
  for rest in at..lines.size {
    if lines[rest] == '\n' { starts.push(u32(rest + 1)) }
  }

  if not lines.ends_with("\n") { starts.push(u32(lines.size + 1)) }

  var shortest = u32.max_value()
  for row in 1..starts.size { shortest = min(shortest, starts[row] - starts[row - 1]) }
  if shortest < shortest_line { none } else { starts }
}

// Eight bytes from each of four places in every row of a batch, so that a vector loads many rows.
data Words {
  month: [u64; batch_rows + stride] = [0; batch_rows + stride],  // `2024-01-`
  time: [u64; batch_rows] = [0; batch_rows],                     // `15 06:00`
  after_time: [u64; batch_rows] = [0; batch_rows],               // `,-12.3,4`
  ending: [u64; batch_rows] = [0; batch_rows],                   // `12.3,4.5`
}

fn Words.load(edit self, lines: [u8], starts: [u32], shape: Shape) {
  require starts.size <= batch_rows + 1

  hint.no_inline()  // It needs all the registers.
  (to_comma, from_end) = (time_bytes + shape.suffix.size, 9 + Int(shape.has_return))
  for row in 0..starts.size - 1 {
    start = Int(starts[row])
    @month[row] = lines.load_le64(start)
    @time[row] = lines.load_le64(start + 8)
    @after_time[row] =
      lines.le64(start + to_comma) else lines[start + to_comma..].load_le64_padded()
    @ending[row] = lines.load_le64(starts[row + 1] - from_end)
  }
}

// The values in a batch. Each hour counts from the start of its row's month.
data Rows {
  hour: [i16; batch_rows + stride] = [0; batch_rows + stride],
  outdoor: [i16; batch_rows + stride] = [0; batch_rows + stride],
  wind: [i16; batch_rows + stride] = [0; batch_rows + stride],
}

// Returns false if a row isn't of the usual shape, and then the values are nonsense.
simd fn Rows.decode(
  edit self,
  words: Words,
  starts: [u32],
  shape: Shape,
  conversion: Conversion,
) -> Bool {
  require starts.size <= batch_rows + 1

  simd512.enable()
  (degrees, speed) = (conversion.degrees(), conversion.speed())
  fixed_bytes = u32(shortest_line + shape.suffix.size + Int(shape.has_return))
  var faults: u32 = 0
  for row in 0..starts.size - 1 {
    (after_time, ending) = (words.after_time[row], words.ending[row])
    hour = cells.hour_of_month(words.time[row])
    wind_size = cells.last_cell_size(ending)
    wind = cells.number(bytes_from(ending, 8 - wind_size), bytes_from(ending, 6), wind_size, speed)

    // The temperature is all that's left, so a comma too many or too few is a fault in it.
    size = starts[row + 1] -% starts[row] -% fixed_bytes -% wind_size
    outdoor =
      cells.number(bytes_from(after_time, 1), bytes_from(after_time, size -% 1), size, degrees)

    faults |= hour.faults | wind.faults | outdoor.faults | ((u32.wrap(after_time) & 0xff) ^ ',')
    @hour[row] = i16.wrap(hour.value)
    @outdoor[row] = i16.wrap(outdoor.value)
    @wind[row] = i16.wrap(wind.value)
  }

  faults == 0
}

// Returns four bytes of a word, after skipping some. The count is taken modulo 8.
inline fn bytes_from(word: u64, skipped: u32) -> u32 { u32.wrap(word >> Int((skipped & 7) << 3)) }

// Gathers the batches into a block. It drops the rows with no temperature, and merges repeats.
data Merger {
  outdoor: List<i16>,
  wind: List<i16>,
  size: Size = 0,  // How much of those lists is in use.
  runs: List<Run> = [],
  first_hour: Hour = Int.max_value(),  // Of any row, even one with no temperature.
  last_hour: Hour = Int.min_value(),
  month: Month = Month { word: 0, start: 0, hours: 0 },
}

fn Merger.new(rows: Size) -> Merger {
  Merger { outdoor: List.filled(rows + stride, 0), wind: List.filled(rows + stride, 0) }
}

data Month { word: u64, start: Hour, hours: Int }

// A word that isn't a month has no hours, so no row can be in it.
fn Month.of(word: u64) -> Month {
  hint.no_inline()
  date = time.Date.parse(concat([word.le_bytes(), "01"]))
    else return Month { word, start: 0, hours: 0 }
  Month { word, start: clock.start_of(date), hours: 24 * time.days_in_month(date.year, date.month) }
}

// Cuts a batch into stretches of consecutive hours in one month. A row with no temperature is a
// stretch by itself. Returns false if a date doesn't exist, or is out of order.
simd fn Merger.add_batch(edit self, words: Words, rows: Rows, count: Size) -> Bool {
  require 1 <= count <= batch_rows

  simd512.enable()
  var start: Size = 0
  for at in 0..count by stride {
    var ends = masks.bitmask_x64(k => rows.hour[at + k + 1] -% rows.hour[at + k] != 1)
      | masks.bitmask_x64(k => min(rows.outdoor[at + k], rows.outdoor[at + k + 1]) == blank)
      | masks.bitmask_x64(k => words.month[at + k + 1] != words.month[at + k])
    if count - at <= stride {
      last_row = u64(1) << (count - at - 1)
      ends = (ends & (last_row - 1)) | last_row
    }

    while ends != 0 {
      end = at + masks.first_set_bit(ends) + 1
      if words.month[start] != @month.word { @month = Month.of(words.month[start]) }
      if not @add_stretch(rows, start, end) { return false }
      (start, ends) = (end, masks.clear_first_set_bit(ends))
    }
  }

  true
}

inline fn Merger.add_stretch(edit self, rows: Rows, start: Size, end: Size) -> Bool {
  (first, last) = (@month.start + rows.hour[start], @month.start + rows.hour[end - 1])
  if rows.hour[start] < 0 or rows.hour[end - 1] >= @month.hours or first < @last_hour {
    return false
  }

  (@first_hour, @last_hour) = (min(@first_hour, first), last)
  if rows.outdoor[start] == blank { return true }

  var from = start
  if @runs.last()?.last() == first {
    @outdoor[@size - 1] = min(@outdoor[@size - 1], rows.outdoor[start])
    @wind[@size - 1] = max(@wind[@size - 1], rows.wind[start])
    from += 1
    if from == end { return true }
  }

  block.add_hours(edit @runs, first + from - start, u32(end - from))
  for at in from..end by stride {
    to = @size + at - from
    @outdoor[to..to + stride].copy_from(rows.outdoor[at..at + stride])
    @wind[to..to + stride].copy_from(rows.wind[at..at + stride])
  }

  @size += end - from
  true
}

fn Merger.finish(take self, conversion: Conversion) -> Weather {
  (span, size) = (Span { first: @first_hour, last: @last_hour }, @size)
  if size == 0 { return Weather.join([], span) }

  var outdoor = take @outdoor, wind = take @wind
  outdoor.truncate(size)
  wind.truncate(size)
  values = Tenths { outdoor, wind, conversion }
  Weather.join([Block { runs: take @runs, values: :tenths(values) }], span)
}
