import server/scenarios { CommandResult }
import ./estimate { Hours }
import ./fixtures { kitchen, three_hours }
import ./main { run_on }
import ./pieces
import ./samples

// There are few of these, so that generated observations often share an hour.
type NearHour = Int where -8 <= it <= 8

fn weather_of(rows: [(NearHour, Degrees, Speed?)]) -> Weather {
  observations = rows.map(((hour, outdoor, wind)) => Observation { hour, outdoor, wind })
  Weather(observations, Span { first: -8, last: 8 })
}

fn Weather.all_gaps(self) -> List<Span> {
  var gaps = List<Span>()
  @each_gap(gap => gaps.push(gap))
  gaps
}

test "gaps at the start, in the middle and at the end are all counted" {
  weather = weather_of([(5, 0.0, 0.0), (-6, 0.0, 0.0), (5, 0.0, 0.0), (3, 0.0, none)])
  expect weather.missing_hours() == 14
  expect weather.all_gaps().map(gap => (gap.first, gap.last)) == [(-8, -7), (-5, 2), (4, 4), (6, 8)]
}

test "the gaps hold just the hours that have no observation" (
  rows: List<(NearHour, Degrees, Speed?)>,
) {
  weather = weather_of(rows)
  var missing = List<Int>(), in_gaps = List<Int>()
  for hour in -8..=8 {
    if not rows.any(row => row.0 == hour) { missing.push(hour) }
  }

  for gap in weather.all_gaps() {
    for hour in gap.first..=gap.last { in_gaps.push(hour) }
  }

  expect in_gaps == missing
  expect weather.missing_hours() == missing.size
}

test "an hour has the lowest temperature and strongest wind seen in it" (
  rows: List<(NearHour, Degrees, Speed?)>,
) {
  weather = weather_of(rows)
  for hour in -9..=9 {
    seen = rows.filter(row => row.0 == hour)
    expect weather.find(hour)?.outdoor == seen.map(row => row.1).min()
    expect weather.find(hour)?.wind == seen.filter_map(row => row.2).max()
  }
}

test "an hour with no wind speed is kept, as a calm one" {
  hours = weather_of([(1, -20.0, none), (0, 10.0, 5.0)]).blocks[0].hours()
  expect hours == Hours { outdoor: [10.0, -20.0], wind: [5.0, 0.0] }
}

test "the longest gaps are those that a sort puts first" (hours: List<NearHour>, most: u8) {
  weather = weather_of(hours.map(hour => (hour, F32(0), none)))
  sorted = weather.all_gaps().sorted_by(gap => -gap.size())
  expect weather.gaps(most % 5)
    == Gaps { count: sorted.size, longest: sorted.first_items(most % 5) }
}

test "it makes no difference how the rows are split into blocks" (
  any_rows: List<(NearHour, Degrees, Speed?)>,
  is_sorted: Bool,
  size: u8,
) {
  rows = any_rows.sorted_by(row => if is_sorted { row.0 } else { 0 })
  whole = weather_of(rows)
  blocks = rows.chunks(1 + size % 4).list().flat_map(chunk => weather_of(chunk).blocks)
  joined = Weather.join(blocks, whole.span)
  expect joined.observations() == whole.observations()
  expect joined.all_gaps() == whole.all_gaps()
  expect joined.missing_hours() == whole.missing_hours()
  expect joined.windless_hours() == whole.observations().count(each => each.wind is none)
  for hour in -9..=9 {
    expect joined.position(hour) == whole.observations().count(each => each.hour < hour)
    expect joined.find(hour) == whole.find(hour)
  }
}

test "the weather on some dates has their hours, and no others" (seed: u16, first: u16, days: u16) {
  text = samples.weather_text(seed, 800)
  scanned = pieces.parse(text, samples.conventions(:us), 5000) else panic("the weather is good")
  dates = Dates { first: i16(first % 365), last: i16(first % 365 + days % 365) }
  expected = scanned.observations().filter(each => dates.has(each.hour))
  expect scanned.on(dates).observations() == expected
  expect Weather(scanned.observations(), scanned.span).on(dates).observations() == expected
}

test "a wind counts even if its row has no temperature" with scenarios {
  outside = three_hours + """
    2024-01-15 02:30,12,1
    2024-01-15 03:00,-12,0
    2024-01-15 03:30,M,10
    """
  stdout = """
    Set the thermostat to 70 °F.
    That keeps every pipe above 37.0 °F in the 4 hours of weather.

    The worst spot: Kitchen
    At 69 °F it falls to 36.6 °F on 2024-01-15 03:00,
    with -12.0 °F outside and a wind of 10.0 mph.

    Spot     Needs  Coldest at 70 °F  Indoor  Outdoor  Per 10 mph  Readings  Worst miss
    Kitchen  70 °F           37.2 °F   80.0%    20.0%      +20.0%         3      0.0 °F
    In still air a spot follows the indoor and outdoor temperatures in those shares.
    Wind adds to the outdoor share.

    Heating to 70 °F costs $2.94 over all the weather.
    That assumes $0.25 a degree-day. Give your own with --price.

    Insulating Kitchen, to cut its exposure by 50%,
    would allow 50 °F, and save $0.83 over all the weather.

    Weather: 2024-01-15 00:00 to 2024-01-15 03:00
    Missing hours: 0 of 4

    """
  expect run_on(outside, kitchen) == CommandResult { stdout }
}

test "a wind with no temperature counts in the fit and --hourly, for just its hour" with scenarios {
  outside = """
    time,outdoor_f,wind_mph
    2024-01-15 03:10,,12
    2024-01-15 00:00,0,0
    2024-01-15 01:00,0,
    2024-01-15 02:00,10,5
    2024-01-15 02:20,NA,3
    2024-01-15 03:50,0,2
    2024-01-15 04:00,M,40
    2024-01-15 05:00,20,
    2024-01-15 01:45,M,10
    """
  stdout = """
    Time,Outdoor °F,Wind mph,Cost $,Kitchen °F
    2024-01-15 00:00,0.00,0.00,0.6979,53.600
    2024-01-15 01:00,0.00,10.00,0.6979,40.200
    2024-01-15 02:00,10.00,5.00,0.5938,49.900
    2024-01-15 03:00,0.00,12.00,0.6979,37.520
    2024-01-15 05:00,20.00,,0.4896,57.600

    """
  result = run_on(outside, kitchen, "--hourly")
  expect result.exit_code == 0 and result.stdout == stdout
  expect result.stderr.contains("Hours with no wind speed: 1.")
}
