// Reads and prints the times in the input files, to the hour.
import time
import ./weather { Hour }

// A time with Z or an offset is put in UTC. One without is on some clock that we can't name, so the
// two kinds can't be compared.
pub table Zone | suffix: Str {
  utc          | "Z"
  unstated     | ""
}

pub data Stamp { hour: Hour, zone: Zone }

const ms_per_minute = 60_000
const ms_per_hour = 60 * ms_per_minute

// Reads a time such as `2024-01-15 06:53`, `2024-01-15T06:00:00Z` or `2024-01-15 06:00-06:00`, and
// returns the hour that it falls in.
pub fn parse(text: [u8]) -> Stamp? {
  if text.get(10) is not some(' ' | 'T') { return none }

  date = try time.Date.parse(text[..10])
  rest = text[11..]
  zone_at = rest.find_where(byte => byte is 'Z' | '+' | '-') else rest.size
  time_of_day = try time.TimeOfDay.parse(rest[..zone_at])
  offset = try offset_ms(rest[zone_at..])
  ms = start_of(date) * ms_per_hour + time_of_day.ms_since_midnight() - offset
  if not (time.min_millis <= ms <= time.max_millis) { return none }

  Stamp {
    hour: ms.floor_div(ms_per_hour),
    zone: if zone_at < rest.size { :utc } else { :unstated },
  }
}

fn offset_ms(text: [u8]) -> Int? {
  match text {
    [] | ['Z'] => 0
    ['+', _, _, ':', _, _] => (try time.TimeOfDay.parse(text[1..])).ms_since_midnight()
    ['-', _, _, ':', _, _] => -(try time.TimeOfDay.parse(text[1..])).ms_since_midnight()
    else => none
  }
}

pub fn start_of(date: time.Date) -> Hour { date.day_number() * 24 }

pub fn date_of(hour: Hour) -> time.Date { time.Date.from_day_number(hour.floor_div(24)) }

pub fn Zone.format(self, hour: Hour) -> Text {
  "{date_of(hour)} {hour.floor_mod(24).zero_pad(2)}:00{@suffix}"
}

expect parse("1970-01-02 01:59") == Stamp { hour: 25, zone: :unstated }
expect parse("1969-12-31T23:30:15") == Stamp { hour: -1, zone: :unstated }
expect parse("1970-01-01T00:00:00Z") == Stamp { hour: 0, zone: :utc }
expect parse("1970-01-01 00:45-03:30") == Stamp { hour: 4, zone: :utc }
expect parse("1970-01-01 00:00+01:00") == Stamp { hour: -1, zone: :utc }
expect parse(each("", "2023-02-29 00:00", "2024-01-15", "2024-01-15 24:00")) is none
expect parse(each("2024-01-15 06:00+1", "2024-01-15 06:00 PM", "0000-01-01 00:00+01:00")) is none

test "a printed hour reads back" (day: time.DayNumber, hour_of_day: time.Hour, zone: Zone) {
  hour = day * 24 + hour_of_day
  expect parse(zone.format(hour)) == Stamp { hour, zone }
}
