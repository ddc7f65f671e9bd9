// Reads a weather row's cells from words of its text, whose first byte is the lowest. This is the
// arithmetic of one SIMD lane, so it has no branches: it works on any bytes, wrapping where they're
// nonsense, and returns `faults`, which is 0 only if they were what it expected.
import ./tenths { Scale, blank }

pub data Cell { value: i32, faults: u32 }

inline fn fault_if(is_wrong: Bool) -> u32 {
  if is_wrong { 1 } else { 0 }
}

// Returns 0 unless some byte of `bytes` is above the same byte of `most`.
inline fn bytes_above(bytes: u32, most: u32) -> u32 {
  ((bytes +% (0x7f7f_7f7f - most)) | bytes) & 0x8080_8080
}

// Reads `DD HH:MM`, which may have a T for its space, as the hours since the month began. It's for
// the caller to check that the month has that day.
pub inline fn hour_of_month(word: u64) -> Cell {
  (front, back) = (u32.wrap(word), u32(word >> 32))

  // Taking out the bits of "00 0" and "0:00" leaves each digit's value, and 0 for each separator.
  left = front ^ (if (front & 0x00ff_0000) == 0x0054_0000 { u32(0x3054_3030) } else { 0x3020_3030 })
  right = back ^ 0x3030_3a30
  day = (left & 0xff) * 10 + ((left >> 8) & 0xff)
  hour = (left >> 24) * 10 + (right & 0xff)
  Cell {
    value: i32(day * 24 + hour) - 24,
    faults: bytes_above(left, 0x0900_0909) | bytes_above(right, 0x0905_0009) | fault_if(hour > 23),
  }
}

// The longest number that `number` reads, such as -12.3.
const longest_number = 5

// Returns the size of the cell that ends a line, given the line's last eight bytes. If that's over
// `longest_number`, so is the result.
pub inline fn last_cell_size(word: u64) -> u32 {
  (front, back) = (u32.wrap(word), u32(word >> 32))
  var size: u32 = longest_number + 1
  size = if ((front >> 16) & 0xff) == ',' { 5 } else { size }
  size = if (front >> 24) == ',' { 4 } else { size }
  size = if (back & 0xff) == ',' { 3 } else { size }
  size = if ((back >> 8) & 0xff) == ',' { 2 } else { size }
  size = if ((back >> 16) & 0xff) == ',' { 1 } else { size }
  if (back >> 24) == ',' { 0 } else { size }
}

// Reads a number with one decimal place or none, in tenths, or an empty cell as `blank`. The cell
// has `size` bytes. `front` is the four bytes from its start, and `back` begins with its last two.
pub inline fn number(front: u32, back: u32, size: u32, scale: Scale) -> Cell {
  has_point = (back & 0xff) == '.'
  is_negative = (front & 0xff) == '-'
  tenth = if has_point { ((back >> 8) & 0xff) ^ '0' } else { 0 }
  whole_size = if has_point { size -% 2 } else { size }
  digit_count = if is_negative { whole_size -% 1 } else { whole_size }

  // The sign becomes a leading zero, and the units digit moves to the top byte.
  unsigned = front ^ (if is_negative { u32(0x3030_302d) } else { 0x3030_3030 })
  digits = unsigned <<% Int(((4 -% whole_size) <<% 3) & 31)

  // Each product adds neighbors up, with their place values.
  pairs = ((digits *% (10 * 256 + 1)) >> 8) & 0x00ff_00ff
  magnitude = i32(((pairs *% (1000 * 65_536 + 10)) >> 16) + tenth)
  value = if is_negative { -magnitude } else { magnitude }

  faults = bytes_above(digits, 0x0909_0909)
    | fault_if((tenth > 9) | (digit_count -% 1 > 2) | (size > longest_number))
    | fault_if((value < scale.lowest) | (value > scale.highest))
  Cell { value: if size == 0 { blank } else { value }, faults: if size == 0 { 0 } else { faults } }
}
