// Writes the warnings that go with a setting. The two modules in warnings/ decide which are due,
// and every test of a warning is beside the one that decides it.
import ./fit { Reading }
import ./house { House }
import ./readings { Spot }
import ./schedule { Leg }
import ./units { Degrees, Setting }
import ./warnings/contradiction { Evidence }
import ./warnings/doubts

// A place where the report may name a setting. The setting is none if it doesn't.
pub type Occasion = recommendation(Setting?) | after_insulating(spot: Size, Setting?) | leg(Leg)

fn Occasion.setting(self) -> Setting? {
  match self {
    :recommendation(answer) | :after_insulating(_, answer) => answer
    :leg(leg) => leg.advice.setting
  }
}

fn Occasion.setting_in_words(self) -> Text {
  match self {
    :recommendation(_) => "this setting"
    :after_insulating(_, _) => "the setting after insulating"
    :leg(leg) => "the setting for {leg.dates.in_words()}"
  }
}

// Returns a line for each warning, spot by spot. The doubts about a fit go with the recommendation,
// even if no setting is safe.
pub fn about(house: House, occasion: Occasion) -> Text {
  // A setting is never advised in silence if a pipe was measured too cold with the house that warm.
  claim every spot in house.spots {
    if occasion is :recommendation(answer) and is_contradicted(answer, spot, house.goal.limit) {
      not result.is_empty()
    }
  }

  // After insulating, that goes for the other pipes.
  claim every other, spot in house.spots {
    if occasion is :after_insulating(insulated, answer)
        and other != insulated
        and is_contradicted(answer, spot, house.goal.limit) {
      result.ends_with("set the thermostat higher.\n")
    }
  }

  // For a leg, it goes for the readings in its window.
  claim every spot in house.spots {
    every reading in spot.readings {
      if occasion is :leg(leg)
          and leg.advice.setting is some(advised)
          and leg.dates.window().has(reading.hour)
          and contradiction.was_too_cold(reading, advised, house.goal.limit) {
        not result.is_empty()
      }
    }
  }

  limit = house.goal.limit
  var text = ""
  for at, spot in house.spots {
    if occasion is :recommendation(_) {
      for doubt in doubts.about(spot, house.units, limit) {
        text.add("Warning about {spot.name}: {doubt.message}.\n")
      }
    }

    if occasion.evidence_against(at, spot.readings, limit) is some(evidence) {
      text.add(cold_reading(house, spot, evidence, occasion.setting_in_words()))
    }
  }

  text
}

// Tries the setting against those of one spot's readings that bear on it.
fn Occasion.evidence_against(self, spot: Size, readings: [Reading], limit: Degrees) -> Evidence? {
  setting = try @setting()
  match self {
    // The insulated spot's readings are from before the insulation.
    :after_insulating(insulated, _) if insulated == spot => none
    :leg(leg) => {
      window = leg.dates.window()
      in_window = readings.filter(reading => window.has(reading.hour))
      contradiction.evidence_against(setting, in_window, limit)
    }
    :recommendation(_) | :after_insulating(_, _) =>
      contradiction.evidence_against(setting, readings, limit)
  }
}

fn cold_reading(house: House, spot: Spot, evidence: Evidence, setting: Str) -> Text {
  (when, pipe) = (house.zone.format(evidence.hour), house.degrees(F32(evidence.pipe)))
  "Warning about {spot.name}: its reading on {when} would be {pipe} at {setting}, "
    + "so check it or set the thermostat higher.\n"
}

pub spec fn is_contradicted(answer: Setting?, spot: Spot, limit: Degrees) -> Bool {
  answer is some(setting)
    and any reading in spot.readings { contradiction.was_too_cold(reading, setting, limit) }
}
