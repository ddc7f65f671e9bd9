// Prints numbers as `to_fixed` does, with SIMD. Each becomes a CSV cell in one word, whose first
// byte is the lowest: a comma, and then the number.
import masks
import cpu/simd512

// How many numbers are printed at a time.
pub const batch = 64

// The most bytes that a word holds.
pub const word_bytes = 8

pub data Cells {
  words: [u8; batch * word_bytes] = [0; batch * word_bytes],
  sizes: [u8; batch] = [0; batch],  // Over `word_bytes` if the number didn't fit in its word.
  unusual: u64 = 0,                 // Has a bit for each number that's negative or didn't fit.
}

pub type Places = Int where 2 <= it <= 4

pub simd fn Cells.print(edit self, values: [F32], places: Places) {
  require values.size == batch

  simd512.enable()
  match places {
    2 => @print_with(values, 2, 100)
    3 => @print_with(values, 3, 1000)
    else => @print_with(values, 4, 10_000)
  }

  var negative = masks.bitmask_x64(at => values[at] < 0.0)
  @unusual = negative | masks.bitmask_x64(at => @sizes[at] > word_bytes)
  while negative != 0 {
    @add_sign(masks.first_set_bit(negative))
    negative = masks.clear_first_set_bit(negative)
  }
}

// A byte for each number, so that one vector holds the same part of them all.
type Column = [u8; batch]

const most_digits = 6

// Stands for every number that has more digits than a word has room for.
const too_long = 1_000_000

// Three digits of a number, or the first four of `too_long`.
type Group = u16 where it <= 1000

// `unit` is 10 to the power of `places`.
inline fn Cells.print_with(edit self, values: [F32], places: Places, unit: u16) {
  require values.size == batch

  // An F32 times `unit` is exact in an F64, so only a true tie is rounded away from zero.
  var scaled = [u32(0); batch], high: [Group; batch] = [0; batch], low: [Group; batch] = [0; batch]
  for k in 0..batch {
    scaled[k] = u32((F64(values[k].abs()) * F64(unit) + 0.5).to_int_clamped(0, too_long))
  }

  for k in 0..batch { high[k] = u16(scaled[k] / 1000) }
  for k in 0..batch { low[k] = u16(scaled[k] % 1000) }
  (front, back) = (three_digits(high), three_digits(low))

  var text = [[u8(','); batch]; word_bytes], sizes = [u8(0); batch]
  whole_digits = most_digits - places
  for at in 0..most_digits {
    place = if at < whole_digits { at + 1 } else { at + 2 }
    text[place] = if at < 3 { front[at] } else { back[at - 3] }
  }

  text[whole_digits + 1] = ['.'; batch]
  for k in 0..batch {
    sizes[k] = if front[0][k] > '9' { word_bytes + 1 } else { word_bytes }
  }

  drop_leading_zero(edit text, edit sizes)
  if whole_digits > 2 { drop_leading_zero(edit text, edit sizes) }
  if whole_digits > 3 { drop_leading_zero(edit text, edit sizes) }

  for k in 0..batch {
    for at in 0..word_bytes { @words[k * word_bytes + at] = text[at][k] }
  }

  @sizes = sizes
}

// The first is over '9' for a number that has more than three.
inline fn three_digits(numbers: [Group; batch]) -> [Column; 3] {
  var digits = [[u8(0); batch]; 3]
  for k in 0..batch { digits[0][k] = '0' + u8(numbers[k] / 100) }
  for k in 0..batch { digits[1][k] = '0' + u8(numbers[k] / 10 % 10) }
  for k in 0..batch { digits[2][k] = '0' + u8(numbers[k] % 10) }
  digits
}

inline fn drop_leading_zero(edit text: [Column; word_bytes], edit sizes: Column) {
  first = text[1]
  for k in 0..batch {
    sizes[k] -= if first[k] == '0' { 1 } else { 0 }
  }

  for at in 1..word_bytes - 1 {
    for k in 0..batch {
      text[at][k] = if first[k] == '0' { text[at + 1][k] } else { text[at][k] }
    }
  }
}

// The sign can push the last digit out of the word, and then the size says so.
fn Cells.add_sign(edit self, at: Size) {
  @words.store_le64(at * word_bytes, ((@word(at) >> 8) <<% 16) | (u64('-') << 8) | ',')
  @sizes[at] += 1
}

pub inline fn Cells.word(self, at: Size) -> u64 { @words.load_le64(at * word_bytes) }

// Leaves only a cell's comma.
pub inline fn Cells.clear(edit self, at: Size) { @sizes[at] = 1 }
