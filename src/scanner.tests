import ./samples
import ./units { Units }
import ./weather_file { Conventions }

const us = Conversion { outdoor: :us, wind: :us, thermostat: :us }

fn unused_winds(found: Partial) -> List<LoneWind> {
  found.lone_winds.filter(lone => found.weather.find(lone.hour) is none)
}

// Returns whether the lines were scanned. If so, the plain reader has to agree about them.
fn is_scanned(
  lines: [u8],
  zone: Zone = :unstated,
  conversion: Conversion = us,
  no_value: Code? = none,
) -> Bool {
  scanned = scan(lines, conversion, zone, no_value) else return false
  outdoor = if conversion.outdoor is :us { "outdoor_f" } else { "outdoor_c" }
  wind = if conversion.wind is :us { "wind_mph" } else { "wind_kmh" }
  text = "time,{outdoor},{wind}\n{lines.utf8() else panic("only text is scanned")}"
  conventions = Conventions { units: conversion.thermostat, zone, no_value }
  plain = weather_file.parse_rows(text, conventions) else panic("there are rows")
  expect plain.weather.is_same(scanned.weather) and unused_winds(plain) == unused_winds(scanned)
  true
}

fn sample_lines(seed: u16, rows: Size) -> Text {
  samples.weather_text(seed, rows).trim_prefix("time,outdoor_f,wind_mph\n")
}

test "usual rows are scanned, in any units" (seed: u16, rows: u8, given: Units, wanted: Units) {
  conversion = Conversion { outdoor: :us, wind: given, thermostat: wanted }
  expect is_scanned(sample_lines(seed, 1 + Int(rows) * 3), :unstated, conversion)
}

test "a batch can end anywhere" {
  expect is_scanned(sample_lines(7, each(1, 63, 64, 65, 255, 256, 257, 512, 513)))
}

test "an unbroken run goes on over batches, a leap day and a new month" {
  start = clock.start_of(time.Date.of(2024, 2, 20) else panic("it's a date"))
  lines = List.filled_by(600, at => "{Zone.unstated.format(start + at)},{at % 71},{at % 9}.5\n")
  expect is_scanned(lines.join(""), :unstated, Conversion { ..us, outdoor: each(Units.all) })
}

test "times can have seconds or be in UTC, and lines can end in CR LF" {
  (suffix, zone) = each(("", Zone.unstated), (":30", :unstated), ("Z", :utc), (":00+00:00", :utc))
  end = each("\n", "\r\n")
  expect is_scanned("2024-01-15T06:00{suffix},-12.5,3{end}2024-01-15T08:00{suffix},,{end}", zone)
}

test "a suffix is taken off every line, and a line with another is declined" (seed: u16, row: u8) {
  var lines = sample_lines(seed, 70).lines().map(line => line.replace(":00,", ":00:00+00:00,"))
  expect is_scanned(lines.join("\n"), :utc)

  edit odd = lines[Int(row) % 70]
  odd = odd.replace("+00:00", ["", "+01:00", "+00:000"][seed % 3])
  expect not is_scanned(lines.join("\n"), :utc)
}

expect is_scanned("2024-01-15 06:00,1,2\n2024-01-15 07:00,1,2")
expect is_scanned("2024-01-15 06:00,,\n".repeat(40))

test "other rows are declined" {
  expect not is_scanned("2024-01-15 06:00-06:00,1,2\n", :utc)
  expect not is_scanned("2024-01-15 06:00,1,2\n", :utc)
  expect not is_scanned("2024-01-15 06:00,1,2\r\n2024-01-15 07:00,1,2\r")
  expect not is_scanned(
    "2023-02-28 23:00,1,2\n" + each(
      "2023-02-28 22:00,1,2",
      "2023-02-29 00:00,1,2",
      "2023-03-00 23:00,1,2",
      "2023-13-01 00:00,,",
      "2023-03-01 00:00,12",
      "2023-03-01 00:00,1,2,3",
      "2023-03-01 00:00,,,",
      "2023-03-01 00:00,,-1",
      "2023-03-01 00:00,1,254.8",
      "2023-03-01 00:00,160.1,2",
      "2023-03-01 00:00,-131,2",
      "\n".repeat(200),
    )
  )
}

test "a row with the code is declined, wherever it is in a batch" {
  var lines = List.filled(600, "2024-01-15 06:00,1,20\n")
  lines[each(0, 63, 64, 255, 256, 599)] =
    each("2024-01-15 06:00,9.9,20\n", "2024-01-15 06:00,1,9.9\n")
  expect not is_scanned(lines.join(""), no_value: 9.9)
  expect is_scanned(lines.join(""), no_value: each(-9.9, 9.91, 99.0, 0.0, 1e300))
}

test "any number that can be scanned can be the code" {
  for tenths in -1300..=1600 {
    cell = (F64(tenths) / 10.0).to_fixed(1)
    code = cell.to_float() else panic("it's a number")
    expect not is_scanned("2024-01-15 06:00,{cell},\n", no_value: code)
  }
}

test "a row with any one byte changed or removed is declined, or read as the plain reader does" {
  (lines, zone) = each(
    ("2024-01-31 22:00,-12.3,14.5\n2024-01-31 23:10,7,\n2024-02-01 00:00,,0.5\n", Zone.unstated),
    ("2024-01-31T22:00:00Z,1.5,2\r\n2024-01-31T23:00:00Z,100.1,3.5\r\n", :utc),
  )
  at = each(0..lines.size)
  _ = is_scanned(concat([lines.bytes[..at], lines.bytes[at + 1..]]), zone)
  var damaged = copy lines.bytes
  for byte in concat(["0123459/:-+.,TZMe \"\r\n", [0, 0xb1]]) {
    damaged[at] = byte
    _ = is_scanned(damaged, zone)
  }
}
