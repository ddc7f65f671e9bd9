// What a weather row of the usual shape says, such as `2024-01-15 06:00,-12.3,4.5`. The SIMD
// scanner is proved against this.
import ./cells { slots_per_month, time_bytes }
import ./tenths { blank }

// The temperature and the wind are in tenths, or `blank`.
pub spec data Values { year: Int, slot: Int, outdoor: Int, wind: Int }

// `text` starts with the row, and goes at least as far as its line feed.
pub spec fn values_in(text: [u8]) -> Values? {
  if not starts_with_time(text) { return none }

  (outdoor, wind) = try numbers_in(text[time_bytes + 1..])
  Values {
    year: two_digits(text, 0) * 100 + two_digits(text, 2),
    slot: two_digits(text, 5) * slots_per_month + two_digits(text, 8) * 24 + two_digits(text, 11),
    outdoor,
    wind,
  }
}

pub spec fn starts_with_time(text: [u8]) -> Bool {
  text.size > time_bytes
    and (every at in 0..time_bytes + 1 { fits_time(text[at], at) })
    and two_digits(text, 5) <= 12
    and two_digits(text, 8) <= 31
    and two_digits(text, 11) <= 23
}

pub spec fn fits_time(byte: u8, at: Int) -> Bool {
  match at {
    4 | 7 => byte == '-'
    10 => byte is ' ' | 'T'
    13 => byte == ':'
    14 => byte is '0'..='5'
    16 => byte == ','
    else => byte.is_digit()
  }
}

pub spec fn two_digits(text: [u8], at: Int) -> Int {
  require 0 <= at < text.size - 1

  (text[at] - '0') * 10 + (text[at + 1] - '0')
}

pub spec fn numbers_in(text: [u8]) -> (Int, Int)? {
  comma = try text.find(',')
  feed = try text.find('\n')
  if feed <= comma { return none }

  end = if text[feed - 1] == '\r' { feed - 1 } else { feed }
  outdoor = if comma > 1 and text[0] == '-' {
    -(try tenths_in(text[1..comma]))
  } else {
    try tenths_in(text[..comma])
  }

  (outdoor, try tenths_in(text[comma + 1..end]))
}

pub spec fn tenths_in(cell: [u8]) -> Int? {
  if cell.is_empty() { return Int(blank) }

  point = cell.size - 2
  if point > 0 and cell[point] == '.' {
    (try whole_in(cell[..point])) * 10 + (try whole_in(cell[point + 1..]))
  } else {
    (try whole_in(cell)) * 10
  }
}

pub spec fn whole_in(digits: [u8]) -> Int? {
  if not digits.all(byte => byte.is_digit()) { return none }

  match digits.size {
    1 => Int(digits[0]) - '0'
    2 => two_digits(digits, 0)
    3 => two_digits(digits, 0) * 10 + (digits[2] - '0')
    else => none
  }
}
