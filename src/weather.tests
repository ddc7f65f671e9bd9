// There are few of these, so that generated observations often share an hour.
type NearHour = Int where -8 <= it <= 8

fn weather_of(rows: [(NearHour, Degrees, Speed?)]) -> Weather {
  observations = rows.map(((hour, outdoor, wind)) => Observation { hour, outdoor, wind })
  Weather(observations, Span { first: -8, last: 8 })
}

test "gaps at the start, in the middle and at the end are all counted" {
  weather = weather_of([(5, 0.0, 0.0), (-6, 0.0, 0.0), (5, 0.0, 0.0), (3, 0.0, none)])
  expect weather.missing_hours() == 14
  expect weather.gaps().map(gap => (gap.first, gap.last)) == [(-8, -7), (-5, 2), (4, 4), (6, 8)]
}

test "the gaps hold just the hours that have no observation" (
  rows: List<(NearHour, Degrees, Speed?)>,
) {
  weather = weather_of(rows)
  var missing = List<Int>(), in_gaps = List<Int>()
  for hour in -8..=8 {
    if not rows.any(row => row.0 == hour) { missing.push(hour) }
  }

  for gap in weather.gaps() {
    for hour in gap.first..=gap.last { in_gaps.push(hour) }
  }

  expect in_gaps == missing
  expect weather.missing_hours() == missing.size
}

test "an hour has the lowest temperature and strongest wind seen in it" (
  rows: List<(NearHour, Degrees, Speed?)>,
) {
  weather = weather_of(rows)
  for hour in -9..=9 {
    seen = rows.filter(row => row.0 == hour)
    expect weather.find(hour)?.outdoor == seen.map(row => row.1).min()
    expect weather.find(hour)?.wind == seen.filter_map(row => row.2).max()
  }
}

test "an hour with no wind speed is kept, as a calm one" {
  hours = weather_of([(1, -20.0, none), (0, 10.0, 5.0)]).hours()
  expect hours == Hours { outdoor: [10.0, -20.0], wind: [5.0, 0.0] }
}
