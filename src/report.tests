import ./units { Units }
import ./warnings/survey { Air, Taken, any_survey, warnings_about }

fn Taken.at(self, setting: Setting) -> F64 {
  inside = max(F64(setting), @air.outdoor)
  @air.outdoor + (inside - @air.outdoor) * (@pipe - @air.outdoor) / (@indoor - @air.outdoor)
}

// The reading to name, and its temperature.
fn plain_contradiction(spot: [Taken], setting: Setting, limit: F64) -> (Air, F64)? {
  moved = spot.map(taken => (taken.air, taken.at(setting)))
  measured =
    spot.filter(taken => taken.indoor >= F64(setting) - 0.001).map(taken => (taken.air, taken.pipe))
  for candidates in [moved, measured] {
    if candidates.map(each => each.1).min() is some(lowest) and lowest <= limit + 0.001 {
      return candidates.first_where(each => each.1 <= min(lowest, limit) + 0.001)
    }
  }

  none
}

test "a pipe that was too cold with the house as warm as is advised always gets a warning" (
  seed: u16,
  units: Units,
) {
  survey = any_survey(seed, units)
  (some(setting), text) = survey.run() else return
  for name, spot in survey.spots {
    if spot.any(taken => taken.indoor >= F64(setting) and taken.pipe <= survey.limit + 1e-9) {
      expect text.contains("Warning about {name}: its reading on ")
    }
  }
}

test "a spot's last warning names its coldest reading, if that's too cold at the setting" (
  seed: u16,
  units: Units,
) {
  survey = any_survey(seed, units)
  (answer, text) = survey.run()
  for name, spot in survey.spots {
    said = warnings_about(name, text)
    count = said.count(warning => warning.starts_with("its reading on "))
    if answer is some(setting)
        and plain_contradiction(spot, setting, survey.limit) is some((air, pipe)) {
      expect count == 1
      quoted = said.last()?.strip_prefix("its reading on {air.time()} would be ")?.words().first()
      expect quoted?.to_float() is some(number) and (number - pipe).abs() <= 0.051
    } else {
      expect count == 0
    }
  }
}

// The insulating paragraph, the spot that it's about, and any setting that it names.
data Offer { paragraph: Text, spot: Int, setting: Int? }

fn offer_in(text: Str) -> Offer? {
  paragraph = try text.split_text("\n\n").first_where(each => each.starts_with("Insulating "))
  (spot, outcome) = (paragraph.cut(',').0.words().last()?.to_int(), paragraph.lines()[1])
  Offer {
    paragraph,
    spot: spot else panic("a spot's name is a number"),
    setting: outcome.words().get(2)?.to_int(),
  }
}

test "no setting is offered in silence if another pipe was too cold with the house that warm" (
  seed: u16,
  units: Units,
) {
  survey = any_survey(seed, units, 4)
  offer = offer_in(survey.run(each(90, Int(seed) % 91)).1) else return
  setting = offer.setting else return
  for name, spot in survey.spots {
    if name != offer.spot
        and spot.any(taken => taken.indoor >= F64(setting) and taken.pipe <= survey.limit + 1e-9) {
      expect offer.paragraph.contains("Warning about {name}: its reading on ")
    }
  }
}

test "an offer ends with each other spot's coldest reading, if that's too cold at its setting" (
  seed: u16,
  units: Units,
) {
  survey = any_survey(seed, units, 4)
  offer = offer_in(survey.run(each(90, Int(seed) % 91)).1) else return
  var said = offer.paragraph.lines()[2..].filter(line => not line.starts_with("The worst spot"))
  for name, spot in survey.spots {
    if name != offer.spot
        and offer.setting is some(setting)
        and plain_contradiction(spot, setting, survey.limit) is some((air, pipe)) {
      expect said.size > 0
      rest =
        said.remove(0).strip_prefix("Warning about {name}: its reading on {air.time()} would be ")
      expect rest?.words().first()?.to_float() is some(number) and (number - pipe).abs() <= 0.051
    }
  }

  expect said.is_empty()
}
