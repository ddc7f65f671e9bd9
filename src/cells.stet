// Reads the cells of 64 weather rows at once. The text is turned on its side, so that a vector
// holds the same byte of every row, and each lane reads one row without branching. That works on
// any text, wrapping where it's nonsense, and says afterward which rows were of the usual shape.
import masks
import ./tenths { blank }

pub const lanes = 64

// Enough for the longest usual row, which is `2024-01-15 06:00,-112.3,104.5` and CR LF.
pub const window_bytes = 32

// The size of `2024-01-15 06:00`.
pub const time_bytes = 16

// A slot numbers an hour within its year, as if every month had days from 0 to 31.
pub const slots_per_month = 32 * 24

// It's for the caller to check that the month has the day, and that the values are in range.
pub data Cells {
  year: [i16; lanes],
  slot: [i16; lanes],
  outdoor: [i16; lanes],  // In tenths, or `blank`.
  wind: [i16; lanes],
  unusual: u64,  // Has a bit for each row whose values are nonsense.
}

type Column = [u8; lanes]

const zeros = [u8(0); lanes]

// `windows` has the first `window_bytes` from the start of each row.
pub inline fn read(windows: [u8]) -> Cells {
  require windows.size == lanes * window_bytes

  var text = [[u8(0); lanes]; window_bytes]
  for at in 0..window_bytes {
    for k in 0..lanes { text[at][k] = windows[k * window_bytes + at] }
  }

  var faults = time_faults(text), year = [i16(0); lanes], slot = [i16(0); lanes]
  (century, years) = (pair(text[0], text[1]), pair(text[2], text[3]))
  (month, day, hour) = (pair(text[5], text[6]), pair(text[8], text[9]), pair(text[11], text[12]))
  for k in 0..lanes {
    faults[k] |= excess(month[k], 12) | excess(day[k], 31) | excess(hour[k], 23)
  }

  for k in 0..lanes { year[k] = i16(century[k]) * 100 + i16(years[k]) }
  for k in 0..lanes {
    slot[k] = (i16(month[k]) * 32 + i16(day[k])) *% 24 +% i16(hour[k])
  }

  var rest: Rest = [[0; lanes]; rest_bytes], has_sign = zeros
  for at in 0..rest_bytes { rest[at] = text[time_bytes + 1 + at] }
  for k in 0..lanes {
    has_sign[k] = flag(rest[0][k] == '-') & flag(digit(rest[1][k]) <= 9)
  }

  skip(edit rest, has_sign, 1)
  var outdoor = take_number(edit rest)
  for k in 0..lanes {
    outdoor[k] = if has_sign[k] != 0 { 0 -% outdoor[k] } else { outdoor[k] }
  }

  for k in 0..lanes { faults[k] |= rest[0][k] ^ ',' }

  for at in 1..rest_bytes { rest[at - 1] = rest[at] }
  wind = take_number(edit rest)
  for k in 0..lanes {
    faults[k] |= (if rest[0][k] == '\r' { rest[1][k] } else { rest[0][k] }) ^ '\n'
  }

  Cells { year, slot, outdoor, wind, unusual: masks.bitmask_x64(k => faults[k] != 0) }
}

// A lane is 0 if its row starts like `2024-01-15 06:00,`, or has a T for the space.
inline fn time_faults(text: [Column; window_bytes]) -> Column {
  var faults = zeros
  for at in 0..time_bytes + 1 {
    for k in 0..lanes {
      byte = text[at][k]
      faults[k] |= match at {
        4 | 7 => byte ^ '-'
        10 => min(byte ^ ' ', byte ^ 'T')
        13 => byte ^ ':'
        14 => excess(digit(byte), 5)
        16 => byte ^ ','
        else => excess(digit(byte), 9)
      }
    }
  }

  faults
}

// This is over 9 for a byte that isn't a digit.
inline fn digit(byte: u8) -> u8 { byte -% '0' }

inline fn excess(value: u8, most: u8) -> u8 { value.saturating_sub(most) }

inline fn flag(is_set: Bool) -> u8 {
  if is_set { 0xff } else { 0 }
}

inline fn pair(tens: Column, units: Column) -> Column {
  var values = zeros
  for k in 0..lanes { values[k] = digit(tens[k]) *% 10 +% digit(units[k]) }
  values
}

// What's left to read after the time and its comma.
const rest_bytes = window_bytes - time_bytes - 1
type Rest = [Column; rest_bytes]

// Moves on by `count` bytes, in the rows that are flagged.
inline fn skip(edit rest: Rest, flags: Column, count: Size) {
  for at in 0..rest_bytes - count {
    for k in 0..lanes {
      rest[at][k] = if flags[k] != 0 { rest[at + count][k] } else { rest[at][k] }
    }
  }
}

// Takes as much as makes a number below 200 with one decimal place or none, and returns its tenths.
// That's `blank` if there's no digit.
inline fn take_number(edit rest: Rest) -> [i16; lanes] {
  var has_one = zeros, has_two = zeros, is_odd = zeros, whole = zeros
  for k in 0..lanes {
    (first, second, third) = (digit(rest[0][k]), digit(rest[1][k]), digit(rest[2][k]))
    has_one[k] = flag(first <= 9)
    has_two[k] = flag(max(first, second) <= 9)
    has_three = flag(first <= 1) & flag(max(second, third) <= 9)
    is_odd[k] = has_one[k] ^ has_two[k] ^ has_three
    leading = if has_two[k] != 0 { first *% 10 +% second } else { first }
    whole[k] = if has_three != 0 { leading *% 10 +% third } else { leading }
  }

  skip(edit rest, has_two, 2)
  skip(edit rest, is_odd, 1)

  var has_tenth = zeros, tenth = zeros, tenths = [i16(0); lanes]
  for k in 0..lanes {
    has_tenth[k] = has_one[k] & flag(rest[0][k] == '.') & flag(digit(rest[1][k]) <= 9)
    tenth[k] = has_tenth[k] & digit(rest[1][k])
  }

  skip(edit rest, has_tenth, 2)
  for k in 0..lanes {
    tenths[k] = if has_one[k] != 0 { i16(whole[k]) * 10 + i16(tenth[k]) } else { blank }
  }

  tenths
}
