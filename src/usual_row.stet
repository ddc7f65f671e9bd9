// What a weather row of the usual shape says, such as `2024-01-15 06:00,-12.3,4.5`. The SIMD
// scanner is proved against this.
import time
import ./cells { slots_per_month, time_bytes, window_bytes }
import ./partial { Partial }
import ./tenths { Conversion, blank }
import ./units { Code }
import ./weather { Observation, Row }

// Every line is a good row of the usual shape, and the weather is made of just those rows.
pub spec fn spell(lines: [u8], conversion: Conversion, weather: Partial) -> Bool {
  any found: Found {
    are_rows_of(found.rows, lines, conversion) and weather.is_made_of(found.rows)
  }
}

pub spec data Found { rows: List<Row> }

// Whether each line of the text is a good row of the usual shape, and these are those rows.
pub spec fn are_rows_of(rows: [Row], lines: [u8], conversion: Conversion) -> Bool {
  starts = line_starts(lines, lines.size)
  rows.size == starts.size and every at, start in starts {
    identical(row_in(window_at(lines, start), conversion), some(rows[at]))
  }
}

// None of the lines that start at these places has the code for its temperature or its wind.
pub spec fn lack_code(lines: [u8], starts: [Int], no_value: Code?) -> Bool {
  every start in starts {
    values_in(window_at(lines, start)) is some(values) and not values.has_code(no_value)
  }
}

// Where lines start, up to and including `end`. No line starts at the very end of the text.
pub spec fn line_starts(lines: [u8], end: Int) -> [Int] {
  if end <= 0 { return [0] }

  earlier = line_starts(lines, end - 1)
  if end < lines.size and lines[end - 1] == '\n' { earlier + [end] } else { earlier }
}

// The first bytes of a line, with line feeds past the end of the text.
pub spec fn window_at(lines: [u8], start: Int) -> [u8] {
  opaque

  claim result.size == window_bytes
    and every at, byte in result { byte == (lines.get(start + at) else '\n') }

  range_list(0, window_bytes).map(at => lines.get(start + at) else '\n')
}

// This is none for a row of another shape, or with a date or a value that can't be.
pub spec fn row_in(text: [u8], conversion: Conversion) -> Row? {
  values = try values_in(text)
  if not (blank <= values.outdoor <= 9999 and blank <= values.wind <= 9999) { return none }

  (outdoor, wind) = (i16(values.outdoor), i16(values.wind))
  if not conversion.degrees().has_or_is_blank(outdoor)
      or not conversion.speed().has_or_is_blank(wind) {
    return none
  }

  found = observation(try hour_of(values.year, values.slot), outdoor, wind, conversion)
  Row {
    hour: found.hour,
    outdoor: if outdoor == blank { none } else { found.outdoor },
    wind: found.wind,
  }
}

// The hour that a slot stands for, or none if there's no such date.
pub spec fn hour_of(year: Int, slot: Int) -> Int? {
  claim if result is some(hour) { hour.abs() < 1 << 40 }

  if not (0 <= year <= 9999 and 0 <= slot <= 13 * slots_per_month) { return none }
  date = try time.Date.of(year, slot / slots_per_month, slot % slots_per_month / 24)
  date.day_number() * 24 + slot % 24
}

pub spec fn observation(hour: Int, outdoor: i16, wind: i16, conversion: Conversion) -> Observation {
  Observation {
    hour,
    outdoor: if conversion.degrees().has(outdoor) { conversion.to_degrees(outdoor) } else { 0.0 },
    wind: if conversion.speed().has(wind) { conversion.to_speed(wind) } else { none },
  }
}

// The temperature and the wind are in tenths, or `blank`.
pub spec data Values { year: Int, slot: Int, outdoor: Int, wind: Int }

pub spec fn Values.has_code(self, no_value: Code?) -> Bool {
  no_value is some(code) and (is_code(@outdoor, code) or is_code(@wind, code))
}

spec fn is_code(tenths: Int, code: Code) -> Bool {
  blank < tenths <= 9999 and F64(i16(tenths)) / 10.0 == code
}

// `text` starts with the row, and goes at least as far as its line feed.
pub spec fn values_in(text: [u8]) -> Values? {
  opaque
  if not starts_with_time(text) { return none }

  (outdoor, wind) = try numbers_in(text[time_bytes + 1..])
  Values {
    year: two_digits(text, 0) * 100 + two_digits(text, 2),
    slot: two_digits(text, 5) * slots_per_month + two_digits(text, 8) * 24 + two_digits(text, 11),
    outdoor,
    wind,
  }
}

pub spec fn starts_with_time(text: [u8]) -> Bool {
  text.size > time_bytes
    and (every at in 0..time_bytes + 1 { fits_time(text[at], at) })
    and two_digits(text, 5) <= 12
    and two_digits(text, 8) <= 31
    and two_digits(text, 11) <= 23
}

pub spec fn fits_time(byte: u8, at: Int) -> Bool {
  match at {
    4 | 7 => byte == '-'
    10 => byte is ' ' | 'T'
    13 => byte == ':'
    14 => byte is '0'..='5'
    16 => byte == ','
    else => byte.is_digit()
  }
}

pub spec fn two_digits(text: [u8], at: Int) -> Int {
  require 0 <= at < text.size - 1

  (text[at] - '0') * 10 + (text[at + 1] - '0')
}

pub spec fn numbers_in(text: [u8]) -> (Int, Int)? {
  comma = try text.find(',')
  feed = try text.find('\n')
  if feed <= comma { return none }

  end = if text[feed - 1] == '\r' { feed - 1 } else { feed }
  outdoor = if comma > 1 and text[0] == '-' {
    -(try tenths_in(text[1..comma]))
  } else {
    try tenths_in(text[..comma])
  }

  (outdoor, try tenths_in(text[comma + 1..end]))
}

pub spec fn tenths_in(cell: [u8]) -> Int? {
  if cell.is_empty() { return Int(blank) }

  point = cell.size - 2
  if point > 0 and cell[point] == '.' {
    (try whole_in(cell[..point])) * 10 + (try whole_in(cell[point + 1..]))
  } else {
    (try whole_in(cell)) * 10
  }
}

pub spec fn whole_in(digits: [u8]) -> Int? {
  if not digits.all(byte => byte.is_digit()) { return none }

  match digits.size {
    1 => Int(digits[0]) - '0'
    2 => two_digits(digits, 0)
    3 => two_digits(digits, 0) * 10 + (digits[2] - '0')
    else => none
  }
}
