// Finds a reading that contradicts a setting, whatever the fit says. That's README.md's warning 7.
import ../fit { Reading, is_clearly_less }
import ../units { Degrees, Setting }
import ../weather { Hour }

// A reading's hour, and how cold it shows that its pipe would be at some setting.
pub data Evidence { hour: Hour, pipe: F64 }

// Returns the coldest of the readings that put their pipe at or below the limit at this setting.
pub fn evidence_against(setting: Setting, readings: [Reading], limit: Degrees) -> Evidence? {
  claim every reading in readings {
    if reading.pipe_at(setting) <= F64(limit) or was_too_cold(reading, setting, limit) {
      result is not none
    }
  }

  moved = readings.map(reading => Evidence { hour: reading.hour, pipe: reading.pipe_at(setting) })
  if coldest_unsafe(moved, limit) is some(coldest) { return coldest }

  // Moving a pipe that was colder than outdoors has it warm up as the house cools. That mustn't
  // hide one that was measured too cold.
  measured = readings
    .filter(reading => not is_clearly_less(F64(reading.indoor), F64(setting)))
    .map(reading => Evidence { hour: reading.hour, pipe: F64(reading.pipe) })
  coldest_unsafe(measured, limit)
}

// The pipe was measured at or below the limit, with the house at least as warm as this setting.
pub spec fn was_too_cold(reading: Reading, setting: Setting, limit: Degrees) -> Bool {
  F64(reading.indoor) >= F64(setting) and reading.pipe <= limit
}

// Returns the first of a tie, which rounding mustn't break.
fn coldest_unsafe(evidence: [Evidence], limit: Degrees) -> Evidence? {
  claim every each in evidence {
    if each.pipe <= F64(limit) { result is not none }
  }

  too_cold = evidence.filter(each => not is_clearly_less(F64(limit), each.pipe))
  lowest = try too_cold.map(each => each.pipe).min()
  too_cold.first_where(each => not is_clearly_less(lowest, each.pipe))
}
