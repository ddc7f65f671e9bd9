import ./clock

fn dates(text: Str) -> Dates { Dates.read(text) else panic("the dates are good") }

fn hour(text: Str) -> Hour { clock.parse(text)?.hour else panic("the time is good") }

fn legs_of(trip: Str) -> Text { dates(trip).legs().map(leg => "{leg}").join(" ") }

test "only two real dates, written in full, are a trip" {
  expect dates("11-15:04-10").in_words() == "11-15 to 04-10"
  expect Dates.read(each("", ":", "11-15", "11-15:", "11-15-04-10", "11-15:04-10:05-01")) is none

  bad = each(
    "02-29",
    "02-30",
    "04-31",
    "13-01",
    "00-10",
    "01-00",
    "1-15",
    "01-5",
    "+1-15",
    " 01-15",
    "01/15",
    "2024-01-15",
  )
  expect Dates.read("{bad}:04-10") is none and Dates.read("04-10:{bad}") is none
}

test "a trip is cut at the first of each month" {
  expect legs_of("11-15:02-01") == "11-15:11-30 12-01:12-31 01-01:01-31 02-01:02-01"
  expect legs_of("02-28:02-28") == "02-28:02-28"
  expect legs_of("02-01:03-31") == "02-01:02-28 03-01:03-31"
  expect legs_of("01-15:01-14")
    == "01-15:01-31 02-01:02-28 03-01:03-31 04-01:04-30 05-01:05-31 06-01:06-30 07-01:07-31 "
      + "08-01:08-31 09-01:09-30 10-01:10-31 11-01:11-30 12-01:12-31 01-01:01-14"
}

test "a window has seven days on either side, even across New Year" {
  expect dates("01-01:01-31").window().in_words() == "12-25 to 02-07"
  expect dates("12-01:12-31").window().in_words() == "11-24 to 01-07"
  expect dates("03-01:03-01").window().in_words() == "02-22 to 03-08"
}

test "29 February is dated 02-28" {
  leap_day = hour("2024-02-29 12:00")
  expect dates("02-28:02-28").has(leap_day) and not dates("03-01:02-27").has(leap_day)
  expect [1900, 2000, 2023, 2024].map(year => dates("02-28:02-28").in_year(year).size())
    == [24, 48, 24, 48]
}

test "a year's trip runs from its first midnight to the end of its last day" {
  trip = dates("11-15:04-10")
  span = trip.in_year(1969)
  expect span == Span { first: hour("1969-11-15 00:00"), last: hour("1970-04-10 23:00") }
  edges = [span.first - 1, span.first, span.last, span.last + 1]
  expect edges.map(edge => trip.has(edge)) == [false, true, true, false]
  expect edges.map(edge => trip.year_at(edge)) == [1968, 1969, 1969, 1969]
}

test "an hour is on the date that the report prints" (day: time.DayNumber, of_day: time.Hour) {
  at = day * 24 + of_day
  printed = "{clock.date_of(at)}"[5..].replace("02-29", "02-28")
  one_day = dates("{printed}:{printed}")
  expect one_day.has(at) and one_day.year_at(at) == clock.date_of(at).year

  span = one_day.in_year(one_day.year_at(at))
  expect span.first <= at <= span.last
}
