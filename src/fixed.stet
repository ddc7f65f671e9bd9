// Prints numbers as `to_fixed` does, with SIMD. Each becomes a CSV cell in one word, whose first
// byte is the lowest: a comma, and then the number.
import masks
import cpu/simd512

// How many numbers are printed at a time.
pub const batch = 64

// The most bytes that a word holds.
pub const word_bytes = 8

pub data Cells {
  words: [u64; batch] = [0; batch],
  sizes: [u8; batch] = [0; batch],  // Over `word_bytes` if the number didn't fit in its word.
  unusual: u64 = 0,                 // Has a bit for each number that's negative or didn't fit.
}

pub type Places = Int where 2 <= it <= 4

pub simd fn Cells.print(edit self, values: [F32], places: Places) {
  require values.size == batch

  simd512.enable()
  match places {
    2 => @print_with(values, 2, 100)
    3 => @print_with(values, 3, 1000)
    else => @print_with(values, 4, 10_000)
  }

  @unusual =
    masks.bitmask_x64(at => values[at] < 0.0) | masks.bitmask_x64(at => @sizes[at] > word_bytes)
}

// Any number with seven digits is too long, so this one stands for them all.
const too_long = 1_000_000

// `unit` is 10 to the power of `places`.
inline fn Cells.print_with(edit self, values: [F32], places: Places, unit: u16) {
  require values.size == batch

  for at in 0..batch {
    // An F32 times `unit` is exact in an F64, so only a true tie is rounded away from zero.
    scaled = u32((F64(values[at].abs()) * F64(unit) + 0.5).to_int_clamped(0, too_long))
    (high, low) = (three_digits(scaled / 1000), three_digits(scaled % 1000))
    digits = u64(high) | (u64(low) << 24)

    whole_bits = 8 * (6 - places)
    whole = digits & ((u64(1) << whole_bits) - 1)
    padded = whole | (u64('.') << whole_bits) | ((digits ^ whole) << 8)

    var zeros: u32 = 0
    zeros = if scaled < 100_000 { 1 } else { zeros }
    zeros = if (places < 4) & (scaled < 10_000) { 2 } else { zeros }
    zeros = if (places < 3) & (scaled < 1000) { 3 } else { zeros }

    // The sign can push the last digit out of the word, and then the size says so.
    is_negative = values[at] < 0.0
    unsigned = padded >> Int(8 * zeros)
    signed = if is_negative { (unsigned <<% 8) | '-' } else { unsigned }
    size = word_bytes - zeros + (if is_negative | (scaled == too_long) { u32(1) } else { 0 })
    @words[at] = (signed <<% 8) | ','
    @sizes[at] = u8(size)
  }
}

inline fn three_digits(number: u32) -> u32 {
  require number <= 1000  // Only `too_long` gives 1,000, and its word isn't used.

  // Up to 1,000, these are divisions by 100 and by 10.
  (hundreds, tens) = ((number * 41) >> 12, (number * 205) >> 11)
  hundreds | ((tens -% 10 * hundreds) <<% 8) | ((number -% 10 * tens) <<% 16) | 0x30_3030
}

// Leaves only a cell's comma.
pub inline fn Cells.clear(edit self, at: Size) { @sizes[at] = 1 }
