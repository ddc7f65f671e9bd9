import random
import system { FakeDisk }
import ./clock { Zone }
import ./samples
import ./units { Units }
import ./weather { Observation }

with Fs, Disk, FileInfo, FileControl = FakeDisk.new()

fn expect_accepted(text: Str, piece_bytes: PieceBytes) {
  whole = weather_file.parse(text, samples.conventions(:us))
  expect parse(text, samples.conventions(:us), piece_bytes)?.is_same(whole) == true
  Fs.files["w"] = text.bytes
  expect read("w", samples.conventions(:us), piece_bytes)?.is_same(whole) == true
}

test "pieces of any size give the weather of the whole text" (seed: u16, rows: u8, size: u8) {
  expect_accepted(samples.weather_text(seed, 5 + rows % 64), 1 + Int(size) * 3)
}

test "pieces can have rows out of order, blank lines, CR LF and a last line with no ending" {
  text = "\u{feff}wind_mph,Time,outdoor_c\r\n3,2024-01-15 07:00,1\r\n\r\n,2024-01-15 09:00,\r\n"
    + "\"4\",2024-01-15 06:00,2\r\n9,2024-01-15 07:30,5"
  expect_accepted(text, each(1..140))
}

type Order = by_time | reversed | in_two_halves | shuffled

// Rows for a dozen hours, with many blanks. A few winds have too many decimals for the scanner.
fn crowded_rows(edit rng: random.Rng, order: Order) -> List<Row> {
  var rows = List.filled_by(30, at => Row {
    hour: rng.below(12),
    outdoor: if at > 0 and rng.below(2) == 0 { none } else { F32(rng.below(80) - 40) / 2.0 },
    wind: match rng.below(20) {
      0 => F32(rng.below(160)) / 4.0
      1..=6 => none
      else => F32(rng.below(12) * 7) / 2.0
    },
  })

  match order {
    :by_time => rows.sort_by(row => row.hour)
    :reversed => rows.sort_by(row => -row.hour)
    :in_two_halves => for start in [0, 15] { rows[start..start + 15].sort_by(row => row.hour) }
    :shuffled => {}
  }

  rows
}

test "an hour has the harshest values of all its rows, in any order and however they're cut" (
  seed: u16,
  order: Order,
  units: Units,
) {
  var rng = random.new(seed), text = "time,outdoor_f,wind_mph\n"
  rows = crowded_rows(edit rng, order)
  for row in rows {
    cells = [row.outdoor.map(value => "{value}") else "", row.wind.map(value => "{value}") else ""]
    text.add("{Zone.unstated.format(row.hour)},{cells.join(",")}\n")
  }

  var expected = List<Observation>()
  for hour in 0..12 {
    own = rows.filter(row => row.hour == hour)
    coldest = own.filter_map(row => units.to_degrees(F64(try row.outdoor), :us)).min()
    wind = own.filter_map(row => units.to_speed(F64(try row.wind), :us)).max()
    if coldest is some(outdoor) { expected.push(Observation { hour, outdoor, wind }) }
  }

  expect weather_file.parse(text, samples.conventions(units)).observations() == expected
  Fs.files["w"] = text.bytes
  for piece_bytes in [20, 30 + rng.below(400), 2000] {
    expect parse(text, samples.conventions(units), piece_bytes)?.observations() == expected
    expect read("w", samples.conventions(units), piece_bytes)?.observations() == expected
  }
}

test "the code gives the weather that blank cells do, however the file is cut" (
  seed: u16,
  size: u8,
  units: Units,
) {
  code = each(-99.0, 123.4, 999.9, -9999.0)
  clean = samples.weather_text(seed, 40)
  coded = clean.replace(",,", ",{code},").replace(",\n", ",{code}\n")
  expected = weather_file.parse(clean, samples.conventions(units))
  for text in [clean, coded] {
    Fs.files["w"] = text.bytes
    expect parse(text, samples.conventions(units, code), 20 + Int(size))?.is_same(expected) == true
    expect read("w", samples.conventions(units, code), 20 + Int(size))?.is_same(expected) == true
  }
}

test "a line can be longer than the overlap" {
  long = "x".repeat(3 * overlap_bytes)
  expect_accepted(
    "{long},time,outdoor_f,wind_mph\n{long},2024-01-15 06:00,1,23\n,2024-01-15 08:00,1,2\n",
    500,
  )
}

test "a line in a quoted cell is never taken for a row" {
  text = "time,outdoor_f,wind_mph,note\n2024-01-15 06:00,1,2,\"a\n2024-01-15 07:00,-9,2,b\n\"\n"
  expect parse(text, samples.conventions(:us), each(1..90))?.size() is none | some(1)
}

test "bad weather is declined" {
  rows = each("", "2024-01-15 06:00,,2", "2024-01-15 06:00,1,2\n2024-01-15 07:00,cold,2")
  expect parse("time,outdoor_f,wind_mph\n{rows}", samples.conventions(:us), each(1, 30, 500))
    is none
}

const troublemakers = ["\"", "\n", "\r", "\r\n", ",", "-", "9", "Z", " ", "\u{feff}", ""]

// A byte is replaced, or has something put before it.
data Damage { at: u16, with_what: u8, replaces: Bool }

test "a damaged file is declined, or read as the plain reader does" (
  seed: u16,
  size: u8,
  first: Damage,
  second: Damage?,
) {
  var bytes = samples.weather_text(seed, 12).into_bytes()
  for damage in [some(first), second].filter_map(each => each) {
    at = (Int(damage.at) + seed) % bytes.size
    added = troublemakers[damage.with_what % troublemakers.size]
    bytes = concat([bytes[..at], added, bytes[at + if damage.replaces { 1 } else { 0 }..]])
  }

  Fs.files["w"] = bytes
  found = read("w", samples.conventions(:us), 1 + Int(size))
  text = bytes.utf8() else {
    expect found is none
    return
  }

  expect found == parse(text, samples.conventions(:us), 1 + Int(size))
  if found is some(weather) {
    expect weather.is_same(weather_file.parse(text, samples.conventions(:us)))
  }
}

test "a bad line in any piece of a file has it declined" {
  var lines = samples.weather_text(3, 12).lines().map(line => "{line}")
  lines[each(1..13)] += ","
  Fs.files["w"] = lines.join("\n").bytes
  expect read("w", samples.conventions(:us), each(1, 26, 100)) is none
}

test "a failing disk never gives just a part of the weather" {
  text = samples.weather_text(3, 12)
  Fs.files["w"] = text.bytes
  simulate(() => {
    if read("w", samples.conventions(:us), 100) is some(weather) {
      expect weather.is_same(weather_file.parse(text, samples.conventions(:us)))
    }
  })
}
