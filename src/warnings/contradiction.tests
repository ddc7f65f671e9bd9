// Every test of warning 7: on a few readings, against a plain model, and then in the whole report,
// for the recommendation, the offer after insulating and a trip's legs.
import server/scenarios { CommandResult }
import ../fixtures { ten_degrees }
import ../main { run_on }
import ../units { Units }
import ./survey { Air, Taken, any_survey, warnings_about }

fn degrees(hundredths: Int) -> F32 { F32(F64(hundredths) / 100.0) }

// The pipe is halfway from indoors to outdoors, and the values are in hundredths.
fn halfway(hour: Hour, outdoor: Int, gap: Int) -> Reading {
  (pipe, indoor) = (degrees(outdoor + gap / 2), degrees(outdoor + gap))
  Reading { hour, pipe, indoor, outdoor: degrees(outdoor), wind: 0.0 }
}

test "the first of two readings that tie as they're written is named" (outdoor: u8, gap: u8) {
  readings = [halfway(9, outdoor, 3000 + Int(gap) * 2), halfway(1, outdoor, 6010)]
  expect evidence_against(50, readings, 37.0)?.hour == 9
  expect evidence_against(50, readings.reversed(), 37.0)?.hour == 1
}

test "a reading that's moved to within a thousandth of the limit is on it" (outdoor: u8) {
  (readings, moved) = ([halfway(0, outdoor, 6010)], 25.0 + F32(outdoor) / 200.0)
  expect evidence_against(50, readings, moved - 0.0009) is not none
  expect evidence_against(50, readings, moved - 0.0011) is none
}

fn Taken.at(self, setting: Setting) -> F64 {
  inside = max(F64(setting), @air.outdoor)
  @air.outdoor + (inside - @air.outdoor) * (@pipe - @air.outdoor) / (@indoor - @air.outdoor)
}

// The reading to name, and its temperature.
fn plain_contradiction(spot: [Taken], setting: Setting, limit: F64) -> (Air, F64)? {
  moved = spot.map(taken => (taken.air, taken.at(setting)))
  measured =
    spot.filter(taken => taken.indoor >= F64(setting) - 0.001).map(taken => (taken.air, taken.pipe))
  for candidates in [moved, measured] {
    if candidates.map(each => each.1).min() is some(lowest) and lowest <= limit + 0.001 {
      return candidates.first_where(each => each.1 <= min(lowest, limit) + 0.001)
    }
  }

  none
}

test "a pipe that was too cold with the house as warm as is advised always gets a warning" (
  seed: u16,
  units: Units,
) {
  survey = any_survey(seed, units)
  (some(setting), text) = survey.run() else return
  for name, spot in survey.spots {
    if spot.any(taken => taken.indoor >= F64(setting) and taken.pipe <= survey.limit + 1e-9) {
      expect text.contains("Warning about {name}: its reading on ")
    }
  }
}

test "a spot's last warning names its coldest reading, if that's too cold at the setting" (
  seed: u16,
  units: Units,
) {
  survey = any_survey(seed, units)
  (answer, text) = survey.run()
  for name, spot in survey.spots {
    said = warnings_about(name, text)
    count = said.count(warning => warning.starts_with("its reading on "))
    if answer is some(setting)
        and plain_contradiction(spot, setting, survey.limit) is some((air, pipe)) {
      expect count == 1
      quoted = said.last()?.strip_prefix("its reading on {air.time()} would be ")?.words().first()
      expect quoted?.to_float() is some(number) and (number - pipe).abs() <= 0.051
    } else {
      expect count == 0
    }
  }
}

// The insulating paragraph, the spot that it's about, and any setting that it names.
data Offer { paragraph: Text, spot: Int, setting: Int? }

fn offer_in(text: Str) -> Offer? {
  paragraph = try text.split_text("\n\n").first_where(each => each.starts_with("Insulating "))
  (spot, outcome) = (paragraph.cut(',').0.words().last()?.to_int(), paragraph.lines()[1])
  Offer {
    paragraph,
    spot: spot else panic("a spot's name is a number"),
    setting: outcome.words().get(2)?.to_int(),
  }
}

test "no setting is offered in silence if another pipe was too cold with the house that warm" (
  seed: u16,
  units: Units,
) {
  survey = any_survey(seed, units, 4)
  offer = offer_in(survey.run(each(90, Int(seed) % 91)).1) else return
  setting = offer.setting else return
  for name, spot in survey.spots {
    if name != offer.spot
        and spot.any(taken => taken.indoor >= F64(setting) and taken.pipe <= survey.limit + 1e-9) {
      expect offer.paragraph.contains("Warning about {name}: its reading on ")
    }
  }
}

test "an offer ends with each other spot's coldest reading, if that's too cold at its setting" (
  seed: u16,
  units: Units,
) {
  survey = any_survey(seed, units, 4)
  offer = offer_in(survey.run(each(90, Int(seed) % 91)).1) else return
  var said = offer.paragraph.lines()[2..].filter(line => not line.starts_with("The worst spot"))
  for name, spot in survey.spots {
    if name != offer.spot
        and offer.setting is some(setting)
        and plain_contradiction(spot, setting, survey.limit) is some((air, pipe)) {
      expect said.size > 0
      rest =
        said.remove(0).strip_prefix("Warning about {name}: its reading on {air.time()} would be ")
      expect rest?.words().first()?.to_float() is some(number) and (number - pipe).abs() <= 0.051
    }
  }

  expect said.is_empty()
}

const zero_weather = """
  time,outdoor_f,wind_mph
  2024-01-15 00:00,0,0
  2024-01-15 01:00,0,10
  2024-01-15 02:00,0,5
  2024-01-15 03:00,0,5
  """

const one_cold_reading = """
  time,spot,indoor_f,pipe_f
  2024-01-15 00:00,Kitchen,50,39
  2024-01-15 01:00,Kitchen,50,39
  2024-01-15 02:00,Kitchen,50,39
  2024-01-15 03:00,Kitchen,50,33
  """

test "a reading that contradicts the advice gets a warning" with scenarios {
  stdout = """
    Set the thermostat to 50 °F.
    That keeps every pipe above 37.0 °F in the 4 hours of weather.
    Warning about Kitchen: its reading on 2024-01-15 03:00 would be 33.0 °F at this setting, so check it or set the thermostat higher.

    The worst spot: Kitchen
    At 49 °F it falls to 36.8 °F on 2024-01-15 00:00,
    with 0.0 °F outside and a wind of 0.0 mph.

    Spot     Needs  Coldest at 50 °F  Indoor  Outdoor  Per 10 mph  Readings  Worst miss
    Kitchen  50 °F           37.5 °F   75.0%    25.0%       +0.0%         4      4.5 °F
    In still air a spot follows the indoor and outdoor temperatures in those shares.
    Wind adds to the outdoor share.

    Heating to 50 °F costs $2.08 over all the weather.
    That assumes $0.25 a degree-day. Give your own with --price.

    Insulating Kitchen, to cut its exposure by 50%,
    would allow 43 °F, and save $0.29 over all the weather.

    Weather: 2024-01-15 00:00 to 2024-01-15 03:00
    Missing hours: 0 of 4

    """
  expect run_on(zero_weather, one_cold_reading) == CommandResult { stdout }
}

test "a reading that would be too cold at the recommended setting gets a warning" with scenarios {
  inside = """
    time,spot,indoor_f,pipe_f
    2024-01-15 00:00,Bath,70,63
    2024-01-15 01:00,Bath,70,56
    2024-01-15 02:00,Bath,70,59.5
    2024-01-15 00:00,Kitchen,70,56
    2024-01-15 01:00,Kitchen,70,56
    2024-01-15 02:00,Kitchen,70,51.8
    2024-01-15 03:00,Kitchen,70,49
    """
  stdout = """
    Set the thermostat to 49 °F.
    That keeps every pipe above 37.0 °F in the 4 hours of weather.
    Warning about Kitchen: its reading on 2024-01-15 03:00 would be 34.3 °F at this setting, so check it or set the thermostat higher.

    The worst spot: Kitchen
    At 48 °F it falls to 36.5 °F on 2024-01-15 00:00,
    with 0.0 °F outside and a wind of 0.0 mph.

    Spot     Needs  Coldest at 49 °F  Indoor  Outdoor  Per 10 mph  Readings  Worst miss
    Bath     47 °F           39.2 °F   90.0%    10.0%      +10.0%         3      0.0 °F
    Kitchen  49 °F           37.2 °F   76.0%    24.0%       +0.0%         4      4.2 °F
    In still air a spot follows the indoor and outdoor temperatures in those shares.
    Wind adds to the outdoor share.

    Heating to 49 °F costs $2.04 over all the weather.
    That assumes $0.25 a degree-day. Give your own with --price.

    Insulating Kitchen, to cut its exposure by 50%,
    would allow 47 °F, and save $0.08 over all the weather.
    The worst spot would then be Bath.

    Weather: 2024-01-15 00:00 to 2024-01-15 03:00
    Missing hours: 0 of 4

    """
  expect run_on(zero_weather, inside) == CommandResult { stdout }
}

test "a cold reading gets no warning when no setting is safe" with scenarios {
  stdout = """
    No setting up to 49 °F is safe.
    None keeps every pipe above 37.0 °F in the 4 hours of weather.

    The worst spot: Kitchen
    At 49 °F it falls to 36.8 °F on 2024-01-15 00:00,
    with 0.0 °F outside and a wind of 0.0 mph.

    Spot          Needs  Coldest at 49 °F  Indoor  Outdoor  Per 10 mph  Readings  Worst miss
    Kitchen  over 49 °F           36.8 °F   75.0%    25.0%       +0.0%         4      4.5 °F
    In still air a spot follows the indoor and outdoor temperatures in those shares.
    Wind adds to the outdoor share.

    Insulating Kitchen, to cut its exposure by 50%,
    would make 43 °F safe.

    Weather: 2024-01-15 00:00 to 2024-01-15 03:00
    Missing hours: 0 of 4

    """
  expect run_on(zero_weather, one_cold_reading, "--highest 49")
    == CommandResult { exit_code: 1, stdout }
}

test "a cold pipe gets its warning even if it was colder than the outdoor air" with scenarios {
  outside = "time,outdoor_f,wind_mph\n2024-01-15 00:00,40,0\n2024-01-15 01:00,40,10\n"
    + "2024-01-15 02:00,40,5\n2024-01-15 03:00,38,5\n"
  inside = one_cold_reading.replace(",50,39", ",60,41").replace(",50,33", ",60,36.5")
  expect run_on(outside, inside).stdout.lines()[..4] == [
    "No heating is needed.",
    "The outdoor air alone keeps every pipe above 37.0 °F in the 4 hours of weather.",
    "Warning about Kitchen: its reading on 2024-01-15 03:00 would be 36.5 °F at this setting, so check it or set the thermostat higher.",
    "",
  ]
}

const one_cold_bath_reading = """
  time,spot,indoor_f,pipe_f
  2024-01-15 00:00,Kitchen,60,45
  2024-01-15 01:00,Kitchen,60,42
  2024-01-15 02:00,Kitchen,60,39
  2024-01-15 00:00,Bath,50,43
  2024-01-15 01:00,Bath,50,36
  2024-01-15 02:00,Bath,50,43

  """

test "another spot's reading that contradicts the offer gets a warning" with scenarios {
  stdout = """
    Set the thermostat to 57 °F.
    That keeps every pipe above 37.0 °F in the 3 hours of weather.

    The worst spot: Kitchen
    At 56 °F it falls to 36.7 °F on 2024-01-15 02:00,
    with 10.0 °F outside and a wind of 20.0 mph.

    Spot     Needs  Coldest at 57 °F  Indoor  Outdoor  Per 10 mph  Readings  Worst miss
    Kitchen  57 °F           37.3 °F   70.0%    30.0%       +6.0%         3      0.0 °F
    Bath     46 °F           46.0 °F   76.7%    23.3%       +0.0%         3      4.7 °F
    In still air a spot follows the indoor and outdoor temperatures in those shares.
    Wind adds to the outdoor share.

    Heating to 57 °F costs $1.41 over all the weather.

    Insulating Kitchen, to cut its exposure by 50%,
    would allow 46 °F, and save $0.33 over all the weather.
    The worst spot would then be Bath.
    Warning about Bath: its reading on 2024-01-15 01:00 would be 33.4 °F at the setting after insulating, so check it or set the thermostat higher.

    Weather: 2024-01-15 00:00 to 2024-01-15 02:00
    Missing hours: 0 of 3

    """
  expect run_on(ten_degrees, one_cold_bath_reading, "--price 0.24") == CommandResult { stdout }
}

test "an offer that makes a setting safe is tried against other spots' readings" with scenarios {
  stdout = """
    No setting up to 55 °F is safe.
    None keeps every pipe above 37.0 °F in the 3 hours of weather.

    The worst spot: Kitchen
    At 55 °F it falls to 36.1 °F on 2024-01-15 02:00,
    with 10.0 °F outside and a wind of 20.0 mph.

    Spot          Needs  Coldest at 55 °F  Indoor  Outdoor  Per 10 mph  Readings  Worst miss
    Kitchen  over 55 °F           36.1 °F   70.0%    30.0%       +6.0%         3      0.0 °F
    Bath          46 °F           44.5 °F   76.7%    23.3%       +0.0%         3      4.7 °F
    In still air a spot follows the indoor and outdoor temperatures in those shares.
    Wind adds to the outdoor share.

    Insulating Kitchen, to cut its exposure by 50%,
    would make 46 °F safe.
    The worst spot would then be Bath.
    Warning about Bath: its reading on 2024-01-15 01:00 would be 33.4 °F at the setting after insulating, so check it or set the thermostat higher.

    Weather: 2024-01-15 00:00 to 2024-01-15 02:00
    Missing hours: 0 of 3

    """
  expect run_on(ten_degrees, one_cold_bath_reading, "--price 0.24 --highest 55")
    == CommandResult { exit_code: 1, stdout }
}

const cold_march = """
  time,outdoor_f,wind_mph
  2024-01-15 00:00,-30,0
  2024-03-15 00:00,0,0
  2024-03-15 01:00,0,10
  2024-03-15 02:00,0,5
  2024-03-15 03:00,0,5
  2024-04-05 05:00,30,0

  """

const one_cold_march_reading: Text = one_cold_reading.replace("01-15", "03-15") + "\n"

fn leg_warnings(outside: Str, inside: Str, options: Str) -> List<Text> {
  stdout = run_on(outside, inside, options).stdout
  stdout.lines().filter(line => line.contains("at the setting for")).map(line => "{line}")
}

fn leg_warning(spot: Str, pipe: Str, leg: Str) -> Text {
  "Warning about {spot}: its reading on 2024-03-15 03:00 would be {pipe} °F at the setting for {leg}, "
    + "so check it or set the thermostat higher."
}

test "a leg is tried against just the readings in its window" with scenarios {
  outside = cold_march + "2024-03-01 00:00,30,0\n2024-03-31 00:00,30,0\n"
  expect leg_warnings(outside, one_cold_march_reading, "--away 03-01:03-08")
    == [leg_warning("Kitchen", "33.0", "03-01 to 03-08")]
  expect leg_warnings(outside, one_cold_march_reading, "--away 03-22:03-31")
    == [leg_warning("Kitchen", "33.0", "03-22 to 03-31")]
  expect leg_warnings(outside, one_cold_march_reading, "--away 03-01:03-07").is_empty()
  expect leg_warnings(outside, one_cold_march_reading, "--away 03-23:03-31").is_empty()
}

test "a leg with no safe setting gets no warning" with scenarios {
  expect leg_warnings(cold_march, one_cold_march_reading, "--away 03-01:04-10 --highest 49")
    .is_empty()
}

test "warnings go by leg, and then by spot" with scenarios {
  attic = one_cold_march_reading.lines()[1..].join("\n").replace("Kitchen", "Attic")
  outside = cold_march.replace("03-15", "03-30")
  inside = (one_cold_march_reading + attic).replace("03-15", "03-30")
  expect leg_warnings(outside, inside, "--away 03-01:04-10")
    == [
      leg_warning("Kitchen", "33.0", "03-01 to 03-31"),
      leg_warning("Attic", "33.0", "03-01 to 03-31"),
      leg_warning("Kitchen", "33.0", "04-01 to 04-10"),
      leg_warning("Attic", "33.0", "04-01 to 04-10"),
    ].map(line => line.replace("03-15", "03-30"))
}

test "a pipe that read colder than outdoors gets the usual words, even at no heat" with scenarios {
  outside = cold_march.replace(":00,0,", ":00,40,")
  inside = one_cold_march_reading.replace(",50,39", ",60,41").replace(",50,33", ",60,36.5")
  expect leg_warnings(outside, inside, "--away 03-01:03-20")
    == [leg_warning("Kitchen", "36.5", "03-01 to 03-20")]
}

test "a leg's warning comes between the table and the costs" with scenarios {
  stdout = """
    Set the thermostat to 60 °F.
    That keeps every pipe above 37.0 °F in the 6 hours of weather.

    The worst spot: Kitchen
    At 59 °F it falls to 36.8 °F on 2024-01-15 00:00,
    with -30.0 °F outside and a wind of 0.0 mph.

    Spot     Needs  Coldest at 60 °F  Indoor  Outdoor  Per 10 mph  Readings  Worst miss
    Kitchen  60 °F           37.5 °F   75.0%    25.0%       +0.0%         4      4.5 °F
    In still air a spot follows the indoor and outdoor temperatures in those shares.
    Wind adds to the outdoor share.

    Heating to 60 °F costs $3.75 over all the weather.
    That assumes $0.25 a degree-day. Give your own with --price.

    Insulating Kitchen, to cut its exposure by 50%,
    would allow 47 °F, and save $0.81 over all the weather.

    Weather: 2024-01-15 00:00 to 2024-04-05 05:00
    Missing hours: 1,944 of 1,950, in 2 gaps. They weren't checked. The longest:
      1,439 hours from 2024-01-15 01:00
      505 hours from 2024-03-15 04:00

    Away 03-01 to 04-10
    Dates           Setting  Worst spot  Hours  Missing
    03-01 to 03-31    50 °F  Kitchen         4      740
    04-01 to 04-10    40 °F  Kitchen         1      101
    Warning about Kitchen: its reading on 2024-03-15 03:00 would be 33.0 °F at the setting for 03-01 to 03-31, so check it or set the thermostat higher.
    No trip has enough weather for an average cost.

    """
  expect run_on(cold_march, one_cold_march_reading, "--away 03-01:04-10")
    == CommandResult { stdout }
}
