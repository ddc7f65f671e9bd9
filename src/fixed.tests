fn expect_as_to_fixed(values: [F32], places: Places) {
  var cells = Cells {}
  cells.print(values, places)
  for at, value in values {
    expected = ",{F64(value).to_fixed(places)}"
    is_too_long = expected.size > word_bytes
    expect ((cells.unusual >> at) & 1 == 1) == (is_too_long or expected.has('-'))
    if is_too_long {
      expect cells.sizes[at] > word_bytes
    } else {
      expect cells.word(at).le_bytes()[..cells.sizes[at]] == expected.bytes
    }
  }
}

// Adjacent F32s, with this one in the middle.
fn around(middle: F64) -> List<F32> {
  List.filled_by(batch, at => F32.from_bits(F32(middle).bits() + u32(at) - batch / 2))
}

test "numbers on either side of a tie print as to_fixed has them" (steps: i32, places: Places) {
  expect_as_to_fixed(around((F64(steps % 1_100_000) + 0.5) / 10.0.powi(places)), places)
}

test "numbers that gain a digit print as to_fixed has them" {
  (places, digits, sign) = (each(2..=4), each(0..=12), each(1.0, -1.0))
  expect_as_to_fixed(around(sign * (10.0.powi(digits) - 0.5) / 10.0.powi(places)), places)
}

test "exact ties, and both zeros, print as to_fixed has them" {
  sign = F32(each(1.0, -1.0))
  expect_as_to_fixed(List.filled_by(batch, at => sign * F32(at) / 32.0), each(2..=4))
}

test "every three digits" {
  for first in 0..1000 by batch {
    var numbers: [Group; batch] = [0; batch]
    for k in 0..batch { numbers[k] = u16((first + k) % 1000) }
    digits = three_digits(numbers)
    for k, number in numbers {
      expect digits.map(column => column[k]) == number.zero_pad(3).bytes
    }
  }
}
