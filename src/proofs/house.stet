// Why what's true of the harshest hours is true of all the weather.
part of house

proof fn is_no_colder(
  spot: Exposure,
  setting: Setting,
  outdoor: Degrees,
  light: units.Speed,
  equal: Degrees,
  strong: units.Speed,
) {
  require outdoor == equal, light <= strong

  claim spot.temperature(setting, outdoor, light) >= spot.temperature(setting, equal, strong)

  model.shelter_is_warmer(spot, spot, strong, light, setting, outdoor)
  model.equal_air_is_as_warm(spot, setting, outdoor, equal, strong)
}

proof fn has_a_pick(house: House, spot: Exposure, setting: Setting, hour: Observation) {
  spec picked = house.harshest
  spec estimate = rules.temperature(spot, setting, hour)

  require model.is_above(hour.outdoor, house.goal.limit)
    or harshest.has_match(picked, hour.outdoor, hour.wind_or_calm())

  claim model.is_above(estimate, house.goal.limit)
    or any at in 0..picked.size() { picked.temperature(at, spot, setting) <= estimate }

  prove every at in 0..picked.size() {
    if picked.outdoor[at] == hour.outdoor and picked.wind[at] >= hour.wind_or_calm() {
      picked.temperature(at, spot, setting) <= estimate
    }
  } by {
    is_no_colder(
      spot,
      setting,
      hour.outdoor,
      hour.wind_or_calm(),
      picked.outdoor[at],
      picked.wind[at],
    )
  }
}

proof fn has_an_hour(house: House, spot: Exposure, setting: Setting, at: Int) {
  spec picked = house.harshest

  require 0 <= at < picked.size()

  claim any hour in house.weather.observed() {
    rules.temperature(spot, setting, hour) <= picked.temperature(at, spot, setting)
  }

  prove every hour in house.weather.observed() {
    if hour.outdoor == picked.outdoor[at] and hour.wind_or_calm() == picked.wind[at] {
      rules.temperature(spot, setting, hour) <= picked.temperature(at, spot, setting)
    }
  } by {
    is_no_colder(
      spot,
      setting,
      picked.outdoor[at],
      picked.wind[at],
      hour.outdoor,
      hour.wind_or_calm(),
    )
  }
}

proof fn safety_carries_over(house: House, spot: Exposure, setting: Setting) {
  spec picked = house.harshest
  spec limit = house.goal.limit
  claim rules.stays_safe(house.weather, spot, setting, limit)
    == every at in 0..picked.size() { picked.is_safe(at, spot, setting, limit) }

  model.warmer_is_above(limit)
  if rules.stays_safe(house.weather, spot, setting, limit) {
    prove every at in 0..picked.size() { picked.is_safe(at, spot, setting, limit) } by {
      has_an_hour(house, spot, setting, at)
    }
  } else if every at in 0..picked.size() { picked.is_safe(at, spot, setting, limit) } {
    prove every hour in house.weather.observed() {
      model.is_above(rules.temperature(spot, setting, hour), limit)
    } by {
      has_a_pick(house, spot, setting, hour)
    }
  }
}

proof fn setting_carries_over(house: House, answer: Setting?, spots: [Exposure]) {
  require search.is_lowest_safe(answer, house.harshest, spots, house.goal)

  claim rules.is_lowest_safe(answer, house.weather, spots, house.goal)

  (picked, limit) = (house.harshest, house.goal.limit)
  prove every setting: Setting {
    rules.keeps_safe(house.weather, spots, setting, limit)
      == search.keeps_safe(picked, spots, setting, limit)
  } by {
    prove every spot in spots {
      rules.stays_safe(house.weather, spot, setting, limit)
        == every at in 0..picked.size() { picked.is_safe(at, spot, setting, limit) }
    } by {
      safety_carries_over(house, spot, setting)
    }
  }
}

proof fn low_carries_over(house: House, low: F32, spots: [Exposure], setting: Setting) {
  spec picked = house.harshest

  require not low.is_nan(), not model.is_above(low, house.goal.limit)

  claim rules.is_unbeaten(low, house.weather, spots, setting)
    == advice.is_unbeaten(low, picked, spots, setting)

  model.warmer_is_above(house.goal.limit)
  model.ties_keep_order()
  if advice.is_unbeaten(low, picked, spots, setting) {
    prove every other in 0..spots.size {
      every hour in house.weather.observed() {
        model.is_colder_or_tied(low, rules.temperature(spots[other], setting, hour))
      }
    } by {
      has_a_pick(house, spots[other], setting, hour)
    }
  } else if rules.is_unbeaten(low, house.weather, spots, setting) {
    prove every other in 0..spots.size {
      every at in 0..picked.size() {
        model.is_colder_or_tied(low, picked.temperature(at, spots[other], setting))
      }
    } by {
      has_an_hour(house, spots[other], setting, at)
    }
  }
}

proof fn tie_carries_over(house: House, spot: Exposure, spots: [Exposure], setting: Setting) {
  spec picked = house.harshest
  spec limit = house.goal.limit
  claim rules.ties_for_coldest(spot, house.weather, spots, setting, limit)
    == advice.ties_for_coldest(spot, picked, spots, setting, limit)

  model.warmer_is_above(limit)
  model.ties_keep_order()
  prove every at in 0..picked.size() {
    low = picked.temperature(at, spot, setting)
    if not model.is_above(low, limit) and advice.is_unbeaten(low, picked, spots, setting) {
      rules.ties_for_coldest(spot, house.weather, spots, setting, limit)
    }
  } by {
    low_carries_over(house, picked.temperature(at, spot, setting), spots, setting)
    has_an_hour(house, spot, setting, at)
  }

  prove every hour in house.weather.observed() {
    low = rules.temperature(spot, setting, hour)
    if not model.is_above(low, limit) and rules.is_unbeaten(low, house.weather, spots, setting) {
      advice.ties_for_coldest(spot, picked, spots, setting, limit)
    }
  } by {
    low_carries_over(house, rules.temperature(spot, setting, hour), spots, setting)
    has_a_pick(house, spot, setting, hour)
  }
}

proof fn advice_carries_over(house: House, advised: Advice, spots: [Exposure]) {
  require advised.is_right(house.harshest, spots, house.goal)

  claim house.is_right(advised, spots)

  setting_carries_over(house, advised.setting, spots)
  if advised.blame is some(blame) {
    (setting, limit) = (blame.too_low, house.goal.limit)
    prove every spot in spots {
      rules.ties_for_coldest(spot, house.weather, spots, setting, limit)
        == advice.ties_for_coldest(spot, house.harshest, spots, setting, limit)
    } by {
      tie_carries_over(house, spot, spots, setting)
    }
  }
}

proof fn safe_on_any_dates(house: House, picked: Weather, dates: Dates, setting: Setting) {
  spec spots = house.spots.map(spot => spot.fit.exposure)

  require identical(picked.observed(), weather.on_dates(house.weather.observed(), dates))
  require rules.keeps_safe(house.weather, spots, setting, house.goal.limit)

  claim rules.keeps_safe(picked, spots, setting, house.goal.limit)
}
