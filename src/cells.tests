import ./clock
import ./tenths { Conversion }

const fahrenheit = Conversion { outdoor: :us, wind: :us, thermostat: :us }.degrees()

fn Cell.accepted(self) -> Int? {
  if @faults == 0 { Int(@value) } else { none }
}

fn tenths_in(cell: [u8]) -> Int? {
  line = concat(["0,", cell, ",1.5\n"])
  number(line.load_le32(2), line.load_le32(cell.size), u32(cell.size), fahrenheit).accepted()
}

expect tenths_in("") == Int(blank)
expect tenths_in("-0.0") == 0
expect tenths_in(each("-", ".", "1.", "1.25", "160.1", "-131", "1 ", "1,2", "M", "--1")) is none

test "every usual number is read" {
  for tenths in -999..=1600 { expect tenths_in((F64(tenths) / 10.0).to_fixed(1)) == tenths }
  for whole in -130..=160 { expect tenths_in("{whole}") == whole * 10 }
}

// Digits, the bytes on either side of them, and others that could pass for a part of a number.
const suspects: List<u8> = ['0', '1', '9', '/', ':', '-', '.', 0, 0xb1]

test "no short cell is read as anything but the number that it spells" {
  size = each(1..=5)
  for choice in 0..suspects.size.pow(size) {
    cell = List.filled_by(size, at => suspects[choice / suspects.size.pow(at) % suspects.size])
    if tenths_in(cell) is some(tenths) { expect cell.to_float() == F64(tenths) / 10.0 }
  }
}

test "a time with any one byte changed is read as clock.parse reads it" {
  var text = copy each("1970-01-19 19:59", "1970-01-20T20:00").bytes
  at = each(8..16)
  for byte in 0..256 {
    text[at] = u8(byte)
    hour = hour_of_month(text.load_le64(8)).accepted()
    in_january = if hour is some(found) and 0 <= found < 31 * 24 { hour } else { none }
    expect in_january == clock.parse(text)?.hour
  }
}

test "the last cell starts after the last comma" {
  size = each(0..8)
  text = ",".repeat(8 - size) + "1".repeat(size)
  expect last_cell_size(text.bytes.load_le64(0)) == min(size, 6)
}
