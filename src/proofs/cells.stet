// What each stage leaves in a lane, and why that adds up to `usual_row.values_in`.
part of cells

// One row's bytes, out of text that's on its side.
spec fn lane(columns: [Column], k: Int) -> [u8] {
  opaque

  require 0 <= k < lanes

  claim result.size == columns.size and every at, byte in result { byte == columns[at][k] }

  columns.map(column => column[k])
}

// `skip` has done the columns before `end`, and the lanes of that one before `end_lane`.
spec fn has_skipped(
  rest: Rest,
  before: Rest,
  flags: Column,
  count: Size,
  end: Int,
  end_lane: Int,
) -> Bool {
  every at in 0..rest_bytes {
    every k in 0..lanes {
      is_done = at < end or (at == end and k < end_lane)
      rest[at][k]
        == if is_done and flags[k] != 0 and at + count < rest_bytes {
          before[at + count][k]
        } else {
          before[at][k]
        }
    }
  }
}

// The last `count` bytes of `after` are left over from before.
spec fn has_moved(after: [u8], before: [u8], count: Int) -> Bool {
  after.size == rest_bytes
    and before.size == rest_bytes
    and count >= 0
    and every at in 0..rest_bytes - count { after[at] == before[at + count] }
}

spec fn sign_size(text: [u8]) -> Int {
  if text.size > 1 and text[0] == '-' and text[1].is_digit() { 1 } else { 0 }
}

spec fn whole_size(a: u8, b: u8, c: u8) -> Int {
  if not a.is_digit() {
    0
  } else if not b.is_digit() {
    1
  } else if a <= '1' and c.is_digit() {
    3
  } else {
    2
  }
}

spec fn whole_value(a: u8, b: u8, c: u8) -> Int {
  match whole_size(a, b, c) {
    3 => (a - '0') * 100 + (b - '0') * 10 + (c - '0')
    2 => (a - '0') * 10 + (b - '0')
    else => a - '0'
  }
}

spec fn is_whole(found: (u8, u8, u8, u8), a: u8, b: u8, c: u8) -> Bool {
  size = whole_size(a, b, c)
  found.0 == flag(size >= 1)
    and found.1 == flag(size >= 2)
    and found.2 == flag(size == 1 or size == 3)
    and (size == 0 or found.3 == whole_value(a, b, c))
}

spec fn number_size(text: [u8]) -> Int {
  require text.size == rest_bytes

  claim 0 <= result <= 5 and every at in 0..result { text[at].is_digit() or text[at] == '.' }

  size = whole_size(text[0], text[1], text[2])
  if size > 0 and text[size] == '.' and text[size + 1].is_digit() { size + 2 } else { size }
}

spec fn has_taken(after: [u8], before: [u8], tenths: Int) -> Bool {
  before.size == rest_bytes
    and has_moved(after, before, number_size(before))
    and usual_row.tenths_in(before[..number_size(before)]) == tenths
    and (tenths >= 0) == before[0].is_digit()
}

proof fn spells_number(text: [u8], at_point: [u8], after: [u8], tenths: Int) {
  require text.size == rest_bytes, has_moved(at_point, text, whole_size(text[0], text[1], text[2]))
  require if text[0].is_digit() and at_point[0] == '.' and at_point[1].is_digit() {
    has_moved(after, at_point, 2)
      and tenths == whole_value(text[0], text[1], text[2]) * 10 + (at_point[1] - '0')
  } else {
    has_moved(after, at_point, 0)
      and tenths
        == if text[0].is_digit() { whole_value(text[0], text[1], text[2]) * 10 } else { Int(blank) }
  }

  claim has_taken(after, text, tenths)
}

proof fn spells_both(
  text: [u8],
  at_outdoor: [u8],
  at_comma: [u8],
  at_wind: [u8],
  at_end: [u8],
  unsigned: Int,
  wind: Int,
) {
  require has_moved(at_outdoor, text, sign_size(text)), has_taken(at_comma, at_outdoor, unsigned)
  require has_moved(at_wind, at_comma, 1), has_taken(at_end, at_wind, wind)
  require at_comma[0] == ',', (if at_end[0] == '\r' { at_end[1] } else { at_end[0] }) == '\n'

  claim numbers_in(text) == (if sign_size(text) == 1 { -unsigned } else { unsigned }, wind)
  claim sign_size(text) == 0 or unsigned >= 0

  sign = sign_size(text)
  comma = sign + number_size(at_outdoor)
  end = comma + 1 + number_size(at_wind)
  prove has_moved(at_comma, text, comma)
  prove has_moved(at_wind, text, comma + 1)
  prove has_moved(at_end, text, end)
  prove text[sign..comma] == at_outdoor[..number_size(at_outdoor)]

  prove text.find(',') == comma
}

proof fn has_both(comma: u8, feed: u8) {
  claim if (comma ^ ',') | (feed ^ '\n') == 0 { comma == ',' and feed == '\n' }
}
