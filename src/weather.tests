import ./estimate { Hours }
import ./pieces
import ./samples

// There are few of these, so that generated observations often share an hour.
type NearHour = Int where -8 <= it <= 8

fn weather_of(rows: [(NearHour, Degrees, Speed?)]) -> Weather {
  observations = rows.map(((hour, outdoor, wind)) => Observation { hour, outdoor, wind })
  Weather(observations, Span { first: -8, last: 8 })
}

fn Weather.all_gaps(self) -> List<Span> {
  var gaps = List<Span>()
  @each_gap(gap => gaps.push(gap))
  gaps
}

test "gaps at the start, in the middle and at the end are all counted" {
  weather = weather_of([(5, 0.0, 0.0), (-6, 0.0, 0.0), (5, 0.0, 0.0), (3, 0.0, none)])
  expect weather.missing_hours() == 14
  expect weather.all_gaps().map(gap => (gap.first, gap.last)) == [(-8, -7), (-5, 2), (4, 4), (6, 8)]
}

test "the gaps hold just the hours that have no observation" (
  rows: List<(NearHour, Degrees, Speed?)>,
) {
  weather = weather_of(rows)
  var missing = List<Int>(), in_gaps = List<Int>()
  for hour in -8..=8 {
    if not rows.any(row => row.0 == hour) { missing.push(hour) }
  }

  for gap in weather.all_gaps() {
    for hour in gap.first..=gap.last { in_gaps.push(hour) }
  }

  expect in_gaps == missing
  expect weather.missing_hours() == missing.size
}

test "an hour has the lowest temperature and strongest wind seen in it" (
  rows: List<(NearHour, Degrees, Speed?)>,
) {
  weather = weather_of(rows)
  for hour in -9..=9 {
    seen = rows.filter(row => row.0 == hour)
    expect weather.find(hour)?.outdoor == seen.map(row => row.1).min()
    expect weather.find(hour)?.wind == seen.filter_map(row => row.2).max()
  }
}

test "an hour with no wind speed is kept, as a calm one" {
  hours = weather_of([(1, -20.0, none), (0, 10.0, 5.0)]).blocks[0].hours()
  expect hours == Hours { outdoor: [10.0, -20.0], wind: [5.0, 0.0] }
}

test "the longest gaps are those that a sort puts first" (hours: List<NearHour>, most: u8) {
  weather = weather_of(hours.map(hour => (hour, F32(0), none)))
  sorted = weather.all_gaps().sorted_by(gap => -gap.size())
  expect weather.gaps(most % 5)
    == Gaps { count: sorted.size, longest: sorted.first_items(most % 5) }
}

test "it makes no difference how the rows are split into blocks" (
  any_rows: List<(NearHour, Degrees, Speed?)>,
  is_sorted: Bool,
  size: u8,
) {
  rows = any_rows.sorted_by(row => if is_sorted { row.0 } else { 0 })
  whole = weather_of(rows)
  blocks = rows.chunks(1 + size % 4).list().flat_map(chunk => weather_of(chunk).blocks)
  joined = Weather.join(blocks, whole.span)
  expect joined.observations() == whole.observations()
  expect joined.all_gaps() == whole.all_gaps()
  expect joined.missing_hours() == whole.missing_hours()
  expect joined.windless_hours() == whole.observations().count(each => each.wind is none)
  for hour in -9..=9 {
    expect joined.position(hour) == whole.observations().count(each => each.hour < hour)
    expect joined.find(hour) == whole.find(hour)
  }
}

test "the weather on some dates has their hours, and no others" (seed: u16, first: u16, days: u16) {
  text = samples.weather_text(seed, 800)
  scanned = pieces.parse(text, :us, :unstated, 5000) else panic("the weather is good")
  dates = Dates { first: i16(first % 365), last: i16(first % 365 + days % 365) }
  expected = scanned.observations().filter(each => dates.has(each.hour))
  expect scanned.on(dates).observations() == expected
  expect Weather(scanned.observations(), scanned.span).on(dates).observations() == expected
}
