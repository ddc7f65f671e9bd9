// Writes the command's two files from values, for the tests that draw their input.
import ./units { Units }

// Hours are counted from 2024-01-15 00:00.
pub data WeatherLine { hour: Int, outdoor: F64?, wind: F64? }
pub data ReadingLine { hour: Int, spot: Text, indoor: F64, pipe: F64 }

pub fn time(hour: Int) -> Text { "2024-01-{15 + hour / 24} {(hour % 24).zero_pad(2)}:00" }

// `no_value` is the cell to write for a value that's none.
pub fn weather(lines: [WeatherLine], degrees: Units, speed: Units, no_value: Str = "") -> Text {
  var text = "time,outdoor_{degree_suffix(degrees)},wind_{speed_suffix(speed)}\n"
  for line in lines {
    cells = [line.outdoor, line.wind].map(cell => cell.map(value => "{value}") else "{no_value}")
    text.add("{time(line.hour)},{cells.join(",")}\n")
  }

  text
}

pub fn readings(lines: [ReadingLine], indoor: Units, pipe: Units) -> Text {
  "time,spot,indoor_{degree_suffix(indoor)},pipe_{degree_suffix(pipe)}\n"
    + lines.map(line => "{time(line.hour)},{line.spot},{line.indoor},{line.pipe}\n").join("")
}

table degree_suffix(units: Units) -> Str {
  :us     => "f"
  :metric => "c"
}

table speed_suffix(units: Units) -> Str {
  :us     => "mph"
  :metric => "kmh"
}
