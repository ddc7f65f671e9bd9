// The warnings, against a plain model of them that uses none of the program's arithmetic.
import random
import ./csv_files { ReadingLine, WeatherLine }
import ./readings
import ./search { Goal }
import ./units { Units }
import ./weather_file

data Air { hour: Int, outdoor: F64, wind: F64 }
data Taken { air: Air, indoor: F64, pipe: F64 }

// Each spot is named for its position.
data Survey { units: Units, limit: F64, hours: List<Air>, spots: List<List<Taken>> }

fn pick(edit rng: random.Rng, choices: [F64]) -> F64 { choices[rng.below(choices.size)] }

// The values often tie or lie on a limit. Some pipes are warmer than the house, and some are colder
// than outdoors. Every spot has readings in hours 0 and 1, whose winds differ, so none is refused.
fn any_survey(seed: u16, units: Units, spot_count: Size = 2) -> Survey {
  var rng = random.new(seed)
  limit = if units is :us { 37.0 } else { 3.0 }
  coldest = limit + pick(edit rng, [-17.3, -8.0, -0.7, 0.5])
  hours = List.filled_by(4, hour => Air {
    hour,
    outdoor: coldest + pick(edit rng, [0.0, 0.0, 1.7, 9.0]),
    wind: if hour == 0 { 0.2 } else { pick(edit rng, [3.2, 5.1, 5.2, 8.1, 8.2, 11.2]) },
  })

  spots = List.filled_by(spot_count, _ => {
    usual_share = pick(edit rng, [0.1, 0.25, 0.5])
    var taken = List.filled_by(2 + rng.below(4), at => {
      air = hours[if at < 2 { at } else { rng.below(4) }]
      gap = pick(edit rng, [5.0, 9.9, 10.0, 17.9, 18.0, 40.0])
      share = if rng.below(3) > 0 { usual_share } else { pick(edit rng, [-0.1, 0.2, 0.6, 1.2]) }
      Taken { air, indoor: air.outdoor + gap, pipe: air.outdoor + gap * (1.0 - share) }
    })

    taken.rotate_left(rng.below(taken.size))
    taken
  })

  Survey { units, limit, hours, spots }
}

fn Air.time(self) -> Text { csv_files.time(@hour) }

fn Survey.weather_text(self) -> Text {
  lines = @hours.map(air => WeatherLine {
    hour: air.hour,
    outdoor: air.outdoor.round_to(1),
    wind: air.wind,
  })

  csv_files.weather(lines, @units, @units)
}

fn Survey.readings_text(self) -> Text {
  var lines = List<ReadingLine>()
  for name, spot in @spots {
    for taken in spot {
      (indoor, pipe) = (taken.indoor.round_to(1), taken.pipe.round_to(3))
      lines.push(ReadingLine { hour: taken.air.hour, spot: "{name}", indoor, pipe })
    }
  }

  csv_files.readings(lines, @units, @units)
}

// Returns the recommended setting and the report.
fn Survey.run(self, highest: Setting = 90) -> (Setting?, Text) {
  weather = weather_file.parse(@weather_text(), @units, :unstated)
  spots = readings.parse(@readings_text()).fit_spots(weather)
  house = House(@units, :unstated, weather, spots, Goal { limit: F32(@limit), highest }, none)
  advised = house.advise()
  (advised.setting, report(house, advised, 50))
}

// Leaves out the warnings on the offer after insulating, which have tests of their own.
fn warnings_about(name: Int, text: Str) -> List<Str> {
  text.lines()
    .filter(line => not line.contains(" at the setting after insulating, "))
    .filter_map(line => line.strip_prefix("Warning about {name}: "))
}

fn Taken.at(self, setting: Setting) -> F64 {
  inside = max(F64(setting), @air.outdoor)
  @air.outdoor + (inside - @air.outdoor) * (@pipe - @air.outdoor) / (@indoor - @air.outdoor)
}

// The reading to name, and its temperature.
fn plain_contradiction(spot: [Taken], setting: Setting, limit: F64) -> (Air, F64)? {
  moved = spot.map(taken => (taken.air, taken.at(setting)))
  measured =
    spot.filter(taken => taken.indoor >= F64(setting) - 0.001).map(taken => (taken.air, taken.pipe))
  for candidates in [moved, measured] {
    if candidates.map(each => each.1).min() is some(lowest) and lowest <= limit + 0.001 {
      return candidates.first_where(each => each.1 <= min(lowest, limit) + 0.001)
    }
  }

  none
}

test "a pipe that was too cold with the house as warm as is advised always gets a warning" (
  seed: u16,
  units: Units,
) {
  survey = any_survey(seed, units)
  (some(setting), text) = survey.run() else return
  for name, spot in survey.spots {
    if spot.any(taken => taken.indoor >= F64(setting) and taken.pipe <= survey.limit + 1e-9) {
      expect text.contains("Warning about {name}: its reading on ")
    }
  }
}

test "a spot's last warning names its coldest reading, if that's too cold at the setting" (
  seed: u16,
  units: Units,
) {
  survey = any_survey(seed, units)
  (answer, text) = survey.run()
  for name, spot in survey.spots {
    said = warnings_about(name, text)
    count = said.count(warning => warning.starts_with("its reading on "))
    if answer is some(setting)
        and plain_contradiction(spot, setting, survey.limit) is some((air, pipe)) {
      expect count == 1
      quoted = said.last()?.strip_prefix("its reading on {air.time()} would be ")?.words().first()
      expect quoted?.to_float() is some(number) and (number - pipe).abs() <= 0.051
    } else {
      expect count == 0
    }
  }
}

fn has_varied_winds(spot: [Taken], units: Units) -> Bool {
  enough = if units is :us { 4.999 } else { 7.999 }
  spot.any(calmer => spot.any(windier => windier.air.wind - calmer.air.wind >= enough))
}

test "a spot gets a warning unless its cold-day readings show what the wind does" (
  seed: u16,
  units: Units,
) {
  survey = any_survey(seed, units)
  (_, text) = survey.run()
  enough = if units is :us { 17.999 } else { 9.999 }
  for name, spot in survey.spots {
    said = warnings_about(name, text).join("\n")
    cold = spot.filter(taken => taken.indoor - taken.air.outdoor >= enough)
    expect has_varied_winds(cold, units) or not said.is_empty()
    expect said.contains("its readings were all in mild weather") == cold.is_empty()
    expect said.contains("its readings had similar winds") != has_varied_winds(spot, units)
    expect said.contains("its cold-day readings had similar winds")
      == (cold.size > 0 and has_varied_winds(spot, units) and not has_varied_winds(cold, units))
  }
}

test "swaps aside, a spot's first warning asks for a third reading just if it has two hours" (
  seed: u16,
  units: Units,
) {
  survey = any_survey(seed, units)
  (_, text) = survey.run()
  for name, spot in survey.spots {
    hours = survey.hours.count(air => spot.any(taken => taken.air == air))
    first = warnings_about(name, text).first_where(warning => warning != swap_warning)
    expect (first?.starts_with("two readings") == true) == (hours == 2)
  }
}

const swap_warning = "it read warmer than the house and never colder, so check for swapped values."

test "a spot's first warning is of swapped values just if it read warmer and never colder" (
  seed: u16,
  units: Units,
) {
  var survey = any_survey(seed, units), rng = random.new(seed)
  for edit taken in survey.spots[0] {
    taken.pipe = taken.indoor + pick(edit rng, [-0.002, 0.0, 0.0, 0.002, 0.5, 9.0])
  }

  (_, text) = survey.run()
  for name, spot in survey.spots {
    said = warnings_about(name, text)
    if spot.any(each => each.pipe > each.indoor) and spot.all(each => each.pipe >= each.indoor) {
      expect said.first() == swap_warning
    } else {
      expect not said.has(swap_warning)
    }
  }
}

// The insulating paragraph, the spot that it's about, and any setting that it names.
data Offer { paragraph: Text, spot: Int, setting: Int? }

fn offer_in(text: Str) -> Offer? {
  paragraph = try text.split_text("\n\n").first_where(each => each.starts_with("Insulating "))
  (spot, outcome) = (paragraph.cut(',').0.words().last()?.to_int(), paragraph.lines()[1])
  Offer {
    paragraph,
    spot: spot else panic("a spot's name is a number"),
    setting: outcome.words().get(2)?.to_int(),
  }
}

test "no setting is offered in silence if another pipe was too cold with the house that warm" (
  seed: u16,
  units: Units,
) {
  survey = any_survey(seed, units, 4)
  offer = offer_in(survey.run(each(90, Int(seed) % 91)).1) else return
  setting = offer.setting else return
  for name, spot in survey.spots {
    if name != offer.spot
        and spot.any(taken => taken.indoor >= F64(setting) and taken.pipe <= survey.limit + 1e-9) {
      expect offer.paragraph.contains("Warning about {name}: its reading on ")
    }
  }
}

test "an offer ends with each other spot's coldest reading, if that's too cold at its setting" (
  seed: u16,
  units: Units,
) {
  survey = any_survey(seed, units, 4)
  offer = offer_in(survey.run(each(90, Int(seed) % 91)).1) else return
  var said = offer.paragraph.lines()[2..].filter(line => not line.starts_with("The worst spot"))
  for name, spot in survey.spots {
    if name != offer.spot
        and offer.setting is some(setting)
        and plain_contradiction(spot, setting, survey.limit) is some((air, pipe)) {
      expect said.size > 0
      rest =
        said.remove(0).strip_prefix("Warning about {name}: its reading on {air.time()} would be ")
      expect rest?.words().first()?.to_float() is some(number) and (number - pipe).abs() <= 0.051
    }
  }

  expect said.is_empty()
}
