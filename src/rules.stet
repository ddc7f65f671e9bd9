// The words that rules 1, 2 and 5 of NOTES.md are claimed in. They're about every hour of the
// weather, and know nothing of how the search picks among those. That's why search.stet and
// advice.stet have twins of some, for the picked hours.
import ./model { Exposure }
import ./search { Goal }
import ./units { Degrees, Setting, heating_off }
import ./weather { Observation, Weather }

pub spec fn temperature(spot: Exposure, setting: Setting, hour: Observation) -> F32 {
  spot.temperature(setting, hour.outdoor, hour.wind_or_calm())
}

pub spec fn stays_safe(weather: Weather, spot: Exposure, setting: Setting, limit: Degrees) -> Bool {
  every hour in weather.observed() { model.is_above(temperature(spot, setting, hour), limit) }
}

pub spec fn keeps_safe(
  weather: Weather,
  spots: [Exposure],
  setting: Setting,
  limit: Degrees,
) -> Bool {
  every spot in spots { stays_safe(weather, spot, setting, limit) }
}

// The answer keeps every spot safe, and no lower setting does. If the answer is none, no setting up
// to the highest does.
pub spec fn is_lowest_safe(
  answer: Setting?,
  weather: Weather,
  spots: [Exposure],
  goal: Goal,
) -> Bool {
  is_safe = if answer is some(setting) {
    setting <= goal.highest and keeps_safe(weather, spots, setting, goal.limit)
  } else {
    true
  }

  is_safe and every lower in heating_off..(answer else goal.highest + 1) {
    not keeps_safe(weather, spots, lower, goal.limit)
  }
}

// Of the spots that tie for coldest, this is the first.
pub spec fn is_worst(
  spot: Int,
  weather: Weather,
  spots: [Exposure],
  setting: Setting,
  limit: Degrees,
) -> Bool {
  0 <= spot < spots.size
    and ties_for_coldest(spots[spot], weather, spots, setting, limit)
    and every earlier in 0..spot {
      not ties_for_coldest(spots[earlier], weather, spots, setting, limit)
    }
}

// In some hour, this spot is too cold, and within 0.001 degree of the coldest that any spot gets.
pub spec fn ties_for_coldest(
  spot: Exposure,
  weather: Weather,
  spots: [Exposure],
  setting: Setting,
  limit: Degrees,
) -> Bool {
  any hour in weather.observed() {
    low = temperature(spot, setting, hour)
    not model.is_above(low, limit) and is_unbeaten(low, weather, spots, setting)
  }
}

pub spec fn is_unbeaten(low: F32, weather: Weather, spots: [Exposure], setting: Setting) -> Bool {
  every other in 0..spots.size {
    every hour in weather.observed() {
      model.is_colder_or_tied(low, temperature(spots[other], setting, hour))
    }
  }
}

// What being safe means in plain F64 arithmetic. A pipe that's called safe never gets down to the
// limit, and one that isn't comes within 0.002 degree of it.
pub proof fn safe_in_plain_terms(
  weather: Weather,
  spot: Exposure,
  setting: Setting,
  limit: Degrees,
) {
  claim if stays_safe(weather, spot, setting, limit) {
    every hour in weather.observed() {
      spot.plain(setting, hour.outdoor, hour.wind else 0.0) > F64(limit)
    }
  } else {
    any hour in weather.observed() {
      spot.plain(setting, hour.outdoor, hour.wind else 0.0) <= F64(limit) + 0.002
    }
  }

  prove every hour in weather.observed() {
    plain = spot.plain(setting, hour.outdoor, hour.wind else 0.0)
    if model.is_above(temperature(spot, setting, hour), limit) {
      plain > F64(limit)
    } else {
      plain <= F64(limit) + 0.002
    }
  } by {
    above_in_plain_terms(spot, setting, hour.outdoor, hour.wind else 0.0, limit)
  }
}

proof fn above_in_plain_terms(
  spot: Exposure,
  setting: Setting,
  outdoor: Degrees,
  wind: units.Speed,
  limit: Degrees,
) {
  spec plain = spot.plain(setting, outdoor, wind)
  claim if model.is_above(spot.temperature(setting, outdoor, wind), limit) {
    plain > F64(limit)
  } else {
    plain <= F64(limit) + 0.002
  }
}
