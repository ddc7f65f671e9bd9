import ./samples

fn with_rows(rows: Str, no_value: Code? = none) -> Weather {
  parse("time,outdoor_f,wind_mph\n{rows}", samples.conventions(:us, no_value))
}

fn refusal(text: Str, no_value: Code? = none) -> Text {
  _ = parse(text, samples.conventions(:us, no_value)) catch e { return e.message }
  "accepted"
}

fn row_refusal(row: Str, no_value: Code? = none) -> Text {
  refusal("time,outdoor_f,wind_mph\n{row}", no_value)
}

test "columns are found by name, and converted to the thermostat's units" {
  text =
    "\u{feff}Wind_kmh,station, TIME ,outdoor_c\r\n16.09344,\"Duluth, MN\",1970-01-01 03:00, -40\r\n"
  expect parse(text, samples.conventions(:us)).observations()
    == [Observation { hour: 3, outdoor: -40.0, wind: 10.0 }]
}

test "other columns may share a name" {
  text = "time,outdoor_f,Flag,wind_mph,flag\n1970-01-01 03:00,5,A,10,B"
  expect parse(text, samples.conventions(:us)).observations()
    == [Observation { hour: 3, outdoor: 5.0, wind: 10.0 }]
}

test "a row with no temperature is a missing hour, even at either end" {
  blank = each("", " ", "M", "NA", "NaN")
  parsed = with_rows("1970-01-01 00:00,{blank},3\n1970-01-01 01:00,5,{blank}\n1970-01-01 03:00,,")
  expect parsed.observations() == [Observation { hour: 1, outdoor: 5.0, wind: none }]
  expect parsed.missing_hours() == 3
}

test "leap days are counted" {
  expect with_rows("2000-03-01 00:00,1,1\n2000-02-28 23:00,1,1").missing_hours() == 24
  expect with_rows("1900-03-01 00:00,1,1\n1900-02-28 23:00,1,1").missing_hours() == 0
}

test "a bad file is refused, with the reason" {
  expect refusal("") == "it needs a column named time"
  expect refusal("time,outdoor,wind_mph")
    == "it needs exactly one of the columns outdoor_f and outdoor_c"
  expect refusal("time,outdoor_f,wind_mph,wind_kmh")
    == "it needs exactly one of the columns wind_mph and wind_kmh"
  expect row_refusal(each("", "2024-01-15 06:00,,4")) == "it has no temperatures"
  expect row_refusal("2024-01-15 06:00,cold,4") == `line 2: outdoor_f "cold" isn't a number`
  expect row_refusal("2024-01-15 06:00,-999,4")
    == `line 2: outdoor_f "-999" isn't a possible air temperature`
  expect row_refusal("2024-01-15 06:00,,-4") == `line 2: wind_mph "-4" isn't a possible wind speed`
  expect row_refusal("1/15/24,3,4")
    == `line 2: time "1/15/24" isn't a time such as 2024-01-15 06:00`
  expect row_refusal("2024-01-15 06:00Z,3,4").ends_with("give every time an offset, or none")
  expect row_refusal("2024-01-15 06:00,3,4\n2024-01-15 07:00,{each("3", "3,4,", "3,5,4,5")}")
    == "line 3: a row has a different number of cells than the header"
}

test "the code is read as a blank cell is, and the rest of its row counts" {
  (code, cell) = each((-99.0, "-99"), (-99.0, " -9.90e1"), (999.9, "\"999.90\""), (0.0, "-0"))
  parsed = with_rows(
    """
      1970-01-01 00:00,{cell},{cell}
      1970-01-01 01:00,-20,{cell}
      1970-01-01 02:00,5,3
      1970-01-01 02:30,{cell},30
      1970-01-01 03:00,{cell},40
      """,
    code,
  )
  expect parsed.observations() == [
    Observation { hour: 1, outdoor: -20.0, wind: none },
    Observation { hour: 2, outdoor: 5.0, wind: 30.0 },
  ]
  expect parsed.missing_hours() == 2
}

test "the code is matched exactly, and before any conversion" {
  text = "time,outdoor_c,wind_kmh\n1970-01-01 00:00,10,80.4672\n1970-01-01 01:00,50,50"
  expect parse(text, samples.conventions(:us, 50.0)).observations()
    == [Observation { hour: 0, outdoor: 50.0, wind: 50.0 }]
  expect with_rows("1970-01-01 00:00,{each("-99.1", "-99.000001", "99")},", -99.0).size() == 1
}

test "the code excuses nothing else in its row" {
  expect row_refusal("2024-01-15 06:00,-99,-4", -99.0)
    == `line 2: wind_mph "-4" isn't a possible wind speed`
  expect row_refusal("2024-01-15 06:00,-999,-99", -99.0)
    == `line 2: outdoor_f "-999" isn't a possible air temperature`
  expect row_refusal("-99,-99,-99", -99.0)
    == `line 2: time "-99" isn't a time such as 2024-01-15 06:00`
  expect row_refusal("2024-01-15 06:00,-99,-99", -99.0) == "it has no temperatures"
}
