import system { FakeDisk }
import ./samples

with Fs, Disk, FileInfo, FileControl = FakeDisk.new()

fn expect_accepted(text: Str, piece_bytes: PieceBytes) {
  whole = weather_file.parse(text, :us, :unstated)
  expect parse(text, :us, :unstated, piece_bytes)?.is_same(whole) == true
  Fs.files["w"] = text.bytes
  expect read("w", :us, :unstated, piece_bytes)?.is_same(whole) == true
}

test "pieces of any size give the weather of the whole text" (seed: u16, rows: u8, size: u8) {
  expect_accepted(samples.weather_text(seed, 5 + rows % 64), 1 + Int(size) * 3)
}

test "so do rows out of order, blank lines, CR LF and a last line with no ending" {
  text = "\u{feff}wind_mph,Time,outdoor_c\r\n3,2024-01-15 07:00,1\r\n\r\n,2024-01-15 09:00,\r\n"
    + "\"4\",2024-01-15 06:00,2\r\n9,2024-01-15 07:30,5"
  expect_accepted(text, each(1..140))
}

test "a line can be longer than the overlap" {
  long = "x".repeat(3 * overlap_bytes)
  expect_accepted(
    "{long},time,outdoor_f,wind_mph\n{long},2024-01-15 06:00,1,23\n,2024-01-15 08:00,1,2\n",
    500,
  )
}

test "a line in a quoted cell is never taken for a row" {
  text = "time,outdoor_f,wind_mph,note\n2024-01-15 06:00,1,2,\"a\n2024-01-15 07:00,-9,2,b\n\"\n"
  expect parse(text, :us, :unstated, each(1..90))?.size() is none | some(1)
}

test "bad weather is declined" {
  rows = each("", "2024-01-15 06:00,,2", "2024-01-15 06:00,1,2\n2024-01-15 07:00,cold,2")
  expect parse("time,outdoor_f,wind_mph\n{rows}", :us, :unstated, each(1, 30, 500)) is none
}
