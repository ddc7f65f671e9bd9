import ./clock

data Row { year: Int, slot: Int, outdoor: Int, wind: Int }

fn read_rows(lines: [List<u8>]) -> List<Row?> {
  var rows = List<Row?>()
  for group in lines.chunks(lanes) {
    var windows = List.filled(lanes * window_bytes, u8('\n'))
    for k, line in group { windows.chunk(k, window_bytes)[..line.size].copy_from(line) }
    cells = read(windows)
    for k in 0..group.size {
      (year, slot, outdoor, wind) = (cells.year[k], cells.slot[k], cells.outdoor[k], cells.wind[k])
      rows.push(
        if (cells.unusual >> k) & 1 == 0 { Row { year, slot, outdoor, wind } } else { none }
      )
    }
  }

  rows
}

fn line_with(outdoor: [u8], wind: [u8]) -> List<u8> {
  concat(["2024-01-15 06:00,", outdoor, ",", wind])
}

fn tenths_in(cell: [u8]) -> Int? { read_rows([line_with(cell, "1.5")])[0]?.outdoor }

expect tenths_in("") == Int(blank)
expect tenths_in("-0.0") == 0
expect tenths_in(each("-", ".", "1.", "1.25", "256", "1000", "1 ", "1,2", "M", "--1")) is none

expect read_rows([line_with("-112.3", "104.5\r")])[0]
  == Row { year: 2024, slot: (32 + 15) * 24 + 6, outdoor: -1123, wind: 1045 }

test "every usual number is read" {
  (places, step) = each((1, 1), (0, 10))
  values = List.filled_by(2900 / step + 1, at => at * step - 1300)
  texts = values.map(tenths => (F64(tenths) / 10.0).to_fixed(places))
  for at, row in read_rows(texts.map(text => line_with(text, text.trim_prefix("-")))) {
    expect row?.outdoor == values[at] and row?.wind == values[at].abs()
  }
}

// Digits, the bytes on either side of them, and others that could pass for a part of a number.
const suspects: List<u8> = ['0', '1', '9', '/', ':', '-', '.', 0, 0xb1]

test "no short cell is read as anything but the number that it spells" {
  size = each(1..=5)
  texts = List.filled_by(suspects.size.pow(size), choice => {
    List.filled_by(size, at => suspects[choice / suspects.size.pow(at) % suspects.size])
  })

  is_wind = each(false, true)
  lines = texts.map(text => if is_wind { line_with("5", text) } else { line_with(text, "5") })
  for at, found in read_rows(lines) {
    row = found else continue
    expect texts[at].to_float() == F64(if is_wind { row.wind } else { row.outdoor }) / 10.0
  }
}

test "a time with any one byte changed is read as clock.parse reads it" {
  (text, at) = (each("1970-01-19 19:59,,", "1970-01-20T20:00,,").bytes, each(8..16))
  lines = List.filled_by(256, byte => concat([text[..at], [u8(byte)], text[at + 1..]]))
  for byte, row in read_rows(lines) {
    hour = row.map(found => found.slot - slots_per_month - 24)
    in_january = if hour is some(found) and 0 <= found < 31 * 24 { hour } else { none }
    expect in_january == clock.parse(lines[byte][..time_bytes])?.hour
  }
}
