// Reads the cells of 64 weather rows at once. The text is turned on its side, so that a vector
// holds the same byte of every row, and each lane reads one row without branching. That works on
// any text, wrapping where it's nonsense, and says afterward which rows were of the usual shape.
import masks
import ./tenths { blank }
import ./usual_row { Values, fits_time, numbers_in, two_digits, values_in }

part proofs/cells

pub const lanes = 64

// Enough for the longest usual row, which is `2024-01-15 06:00,-112.3,104.5` and CR LF.
pub const window_bytes = 32

// The size of `2024-01-15 06:00`.
pub const time_bytes = 16

// A slot numbers an hour within its year, as if every month had days from 0 to 31.
pub const slots_per_month = 32 * 24

// It's for the caller to check that the month has the day, and that the values are in range.
pub data Cells {
  year: [i16; lanes],
  slot: [i16; lanes],
  outdoor: [i16; lanes],  // In tenths, or `blank`.
  wind: [i16; lanes],
  unusual: u64,  // Has a bit for each row whose values are nonsense.
}

pub spec fn Cells.values(self, k: Int) -> Values {
  require 0 <= k < lanes

  Values { year: @year[k], slot: @slot[k], outdoor: @outdoor[k], wind: @wind[k] }
}

pub spec fn window(windows: [u8], row: Int) -> [u8] {
  require 0 <= row, (row + 1) * window_bytes <= windows.size

  windows[row * window_bytes..(row + 1) * window_bytes]
}

type Column = [u8; lanes]

const zeros = [u8(0); lanes]

// `windows` has the first `window_bytes` from the start of each row.
pub inline fn read(windows: [u8]) -> Cells {
  require windows.size == lanes * window_bytes

  // A row that isn't marked is of the usual shape, and has the values that it spells.
  claim every k in 0..lanes {
    has_bit(result.unusual, k) or values_in(window(windows, k)) == result.values(k)
  }

  text = on_its_side(windows)
  (year, slot, in_time) = read_time(text)
  var rest: Rest = [[0; lanes]; rest_bytes]
  for at in 0..rest_bytes { rest[at] = text[time_bytes + 1 + at] }
  prove every k in 0..lanes { lane(rest, k) == lane(text, k)[time_bytes + 1..] }

  (outdoor, wind, in_numbers) = read_numbers(edit rest)
  unusual = masks.bitmask_x64(k => (in_time[k] | in_numbers[k]) != 0)
  prove every k in 0..lanes {
    has_bit(unusual, k) or (in_time[k] == 0 and in_numbers[k] == 0)
  }

  Cells { year, slot, outdoor, wind, unusual }
}

inline fn on_its_side(windows: [u8]) -> [Column; window_bytes] {
  require windows.size == lanes * window_bytes

  claim every k in 0..lanes { lane(result, k) == window(windows, k) }

  var text = [[u8(0); lanes]; window_bytes]
  for at in 0..window_bytes { text[at] = column_at(windows, at) }

  text
}

inline fn column_at(windows: [u8], at: Size) -> Column {
  require windows.size == lanes * window_bytes, at < window_bytes

  claim every k in 0..lanes { result[k] == windows[k * window_bytes + at] }

  var column = zeros
  for k in 0..lanes { column[k] = windows[k * window_bytes + at] }
  column
}

type Numbers = [i16; lanes]

// Returns the years, the slots, and a lane that's 0 for each row whose time is usual.
inline fn read_time(text: [Column; window_bytes]) -> (Numbers, Numbers, Column) {
  claim every k in 0..lanes {
    row = lane(text, k)
    if result.2[k] == 0 {
      usual_row.starts_with_time(row)
        and result.0[k] == two_digits(row, 0) * 100 + two_digits(row, 2)
        and result.1[k]
          == two_digits(row, 5) * slots_per_month + two_digits(row, 8) * 24 + two_digits(row, 11)
    }
  }

  var faults = time_faults(text), year = [i16(0); lanes], slot = [i16(0); lanes]
  spec in_shape = faults
  (century, years) = (pair(text[0], text[1]), pair(text[2], text[3]))
  (month, day, hour) = (pair(text[5], text[6]), pair(text[8], text[9]), pair(text[11], text[12]))
  for k in 0..lanes {
    faults[k] |= excess(month[k], 12) | excess(day[k], 31) | excess(hour[k], 23)
  }

  prove every k in 0..lanes {
    if faults[k] == 0 {
      in_shape[k] == 0 and month[k] <= 12 and day[k] <= 31 and hour[k] <= 23
    }
  }

  prove every k in 0..lanes {
    row = lane(text, k)
    if in_shape[k] == 0 {
      century[k] == two_digits(row, 0)
        and years[k] == two_digits(row, 2)
        and month[k] == two_digits(row, 5)
        and day[k] == two_digits(row, 8)
        and hour[k] == two_digits(row, 11)
    }
  }

  for k in 0..lanes { year[k] = i16(century[k]) * 100 + i16(years[k]) }
  for k in 0..lanes {
    slot[k] = (i16(month[k]) * 32 + i16(day[k])) *% 24 +% i16(hour[k])
  }

  (year, slot, faults)
}

// Returns the temperatures, the winds, and a lane that's 0 for each row that has just those left.
inline fn read_numbers(edit rest: Rest) -> (Numbers, Numbers, Column) {
  claim every k in 0..lanes {
    if result.2[k] == 0 {
      numbers_in(lane(old rest, k)) == (Int(result.0[k]), Int(result.1[k]))
    }
  }

  var has_sign = zeros, faults = zeros, outdoor = [i16(0); lanes]
  for k in 0..lanes {
    has_sign[k] = flag(rest[0][k] == '-') & flag(digit(rest[1][k]) <= 9)
  }

  prove every k in 0..lanes {
    (has_sign[k] != 0) == (rest[0][k] == '-' and rest[1][k].is_digit())
  }

  skip(edit rest, has_sign, 1)
  spec at_outdoor = rest
  prove every k in 0..lanes {
    has_moved(lane(rest, k), lane(old rest, k), sign_size(lane(old rest, k)))
  }

  unsigned = take_number(edit rest)
  for k in 0..lanes {
    outdoor[k] = if has_sign[k] != 0 { 0 -% unsigned[k] } else { unsigned[k] }
  }

  for k in 0..lanes { faults[k] = rest[0][k] ^ ',' }

  spec at_comma = rest
  for at in 1..rest_bytes { rest[at - 1] = rest[at] }
  spec at_wind = rest
  prove every k in 0..lanes { has_moved(lane(rest, k), lane(at_comma, k), 1) }
  wind = take_number(edit rest)
  for k in 0..lanes {
    faults[k] |= (if rest[0][k] == '\r' { rest[1][k] } else { rest[0][k] }) ^ '\n'
  }

  prove every k in 0..lanes {
    if faults[k] == 0 {
      numbers_in(lane(old rest, k)) == (Int(outdoor[k]), Int(wind[k]))
    }
  } by {
    ending = if rest[0][k] == '\r' { rest[1][k] } else { rest[0][k] }
    has_both(at_comma[0][k], ending)
    prove at_comma[0][k] == ','
      and (if rest[0][k] == '\r' { rest[1][k] } else { rest[0][k] }) == '\n'
    spells_both(
      lane(old rest, k),
      lane(at_outdoor, k),
      lane(at_comma, k),
      lane(at_wind, k),
      lane(rest, k),
      unsigned[k],
      wind[k],
    )
  }

  (outdoor, wind, faults)
}

// A lane is 0 if its row starts like `2024-01-15 06:00,`, or has a T for the space.
inline fn time_faults(text: [Column; window_bytes]) -> Column {
  claim every k in 0..lanes {
    result[k] != 0 or every at in 0..time_bytes + 1 { fits_time(text[at][k], at) }
  }

  var faults = zeros
  for at in 0..time_bytes + 1 {
    for k in 0..lanes { faults[k] |= time_fault(text[at][k], at) }
  }

  faults
}

inline fn time_fault(byte: u8, at: Size) -> u8 {
  claim (result == 0) == fits_time(byte, at)

  match at {
    4 | 7 => byte ^ '-'
    10 => min(byte ^ ' ', byte ^ 'T')
    13 => byte ^ ':'
    14 => excess(digit(byte), 5)
    16 => byte ^ ','
    else => excess(digit(byte), 9)
  }
}

// This is over 9 for a byte that isn't a digit.
inline fn digit(byte: u8) -> u8 { byte -% '0' }

inline fn excess(value: u8, most: u8) -> u8 { value.saturating_sub(most) }

inline fn flag(is_set: Bool) -> u8 {
  if is_set { 0xff } else { 0 }
}

inline fn pair(tens: Column, units: Column) -> Column {
  var values = zeros
  for k in 0..lanes { values[k] = digit(tens[k]) *% 10 +% digit(units[k]) }
  values
}

// What's left to read after the time and its comma.
const rest_bytes = window_bytes - time_bytes - 1
type Rest = [Column; rest_bytes]

// Moves on by `count` bytes, in the rows that are flagged.
inline fn skip(edit rest: Rest, flags: Column, count: Size) {
  require 1 <= count <= 2

  claim has_skipped(rest, old rest, flags, count, rest_bytes - count, 0)

  for at in 0..rest_bytes - count {
    for k in 0..lanes {
      invariant has_skipped(rest, old rest, flags, count, at, k)

      rest[at][k] = if flags[k] != 0 { rest[at + count][k] } else { rest[at][k] }
    }
  }
}

// Takes as much as makes a number below 200 with one decimal place or none, and returns its tenths.
// That's `blank` if there's no digit.
inline fn take_number(edit rest: Rest) -> Numbers {
  claim every k in 0..lanes { has_taken(lane(rest, k), lane(old rest, k), result[k]) }

  var has_one = zeros, has_two = zeros, is_odd = zeros, whole = zeros
  for k in 0..lanes {
    (has_one[k], has_two[k], is_odd[k], whole[k]) = read_whole(rest[0][k], rest[1][k], rest[2][k])
  }

  prove every k in 0..lanes {
    is_whole((has_one[k], has_two[k], is_odd[k], whole[k]), rest[0][k], rest[1][k], rest[2][k])
  }

  skip(edit rest, has_two, 2)
  skip(edit rest, is_odd, 1)
  spec at_point = rest
  prove every k in 0..lanes {
    has_moved(
      lane(rest, k),
      lane(old rest, k),
      whole_size((old rest)[0][k], (old rest)[1][k], (old rest)[2][k]),
    )
  }

  var has_tenth = zeros, tenth = zeros, tenths = [i16(0); lanes]
  for k in 0..lanes {
    has_tenth[k] = has_one[k] & flag(rest[0][k] == '.') & flag(digit(rest[1][k]) <= 9)
    tenth[k] = has_tenth[k] & digit(rest[1][k])
  }

  prove every k in 0..lanes {
    if has_one[k] != 0 and rest[0][k] == '.' and rest[1][k].is_digit() {
      has_tenth[k] != 0 and tenth[k] == rest[1][k] - '0'
    } else {
      has_tenth[k] == 0 and tenth[k] == 0
    }
  }

  skip(edit rest, has_tenth, 2)
  prove every k in 0..lanes {
    has_moved(lane(rest, k), lane(at_point, k), if has_tenth[k] != 0 { 2 } else { 0 })
  }

  for k in 0..lanes {
    tenths[k] = if has_one[k] != 0 { i16(whole[k]) * 10 + i16(tenth[k]) } else { blank }
  }

  prove every k in 0..lanes { has_taken(lane(rest, k), lane(old rest, k), tenths[k]) } by {
    spells_number(lane(old rest, k), lane(at_point, k), lane(rest, k), tenths[k])
  }

  tenths
}

// Flags whether the whole part has a digit, two or more, and an odd count. Its value comes last.
inline fn read_whole(a: u8, b: u8, c: u8) -> (u8, u8, u8, u8) {
  claim is_whole(result, a, b, c)

  (first, second, third) = (digit(a), digit(b), digit(c))
  has_one = flag(first <= 9)
  has_two = flag(max(first, second) <= 9)
  has_three = flag(first <= 1) & flag(max(second, third) <= 9)
  leading = if has_two != 0 { first *% 10 +% second } else { first }
  (
    has_one,
    has_two,
    has_one ^ has_two ^ has_three,
    if has_three != 0 { leading *% 10 +% third } else { leading },
  )
}
