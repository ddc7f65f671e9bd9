// Decides what to recommend, and which spot is to blame for it.
import ./estimate { Hours }
import ./model { Exposure, Percent }
import ./search { Goal, keeps_safe }
import ./units { Degrees, Setting, heating_off }

// The worst spot, by its position, and a setting that leaves it too cold.
pub data Blame { spot: Size, too_low: Setting }

pub data Advice {
  setting: Setting?,  // None if no setting is safe, and `heating_off` if no heat is needed.
  blame: Blame?,      // None if no heat is needed.
}

// The setting that the tables are for, which is the highest if none is safe.
pub fn Advice.setting_shown(self, goal: Goal) -> Setting { @setting else goal.highest }

// The next three terms have twins in rules.stet. Those are about every hour of the weather, and say
// what the owner is promised. These are about just the `Hours` that the search is given, which are
// the harshest. proofs/house.stet shows that the two agree. With one shared definition, the promise
// would depend on how the hours are picked, and a slip in that would change it too.

// Of the spots that tie for coldest, this is the first.
pub spec fn is_worst(
  spot: Int,
  hours: Hours,
  spots: [Exposure],
  setting: Setting,
  limit: Degrees,
) -> Bool {
  0 <= spot < spots.size
    and ties_for_coldest(spots[spot], hours, spots, setting, limit)
    and every earlier in 0..spot {
      not ties_for_coldest(spots[earlier], hours, spots, setting, limit)
    }
}

// In some hour, this spot is too cold, and within 0.001 degree of the coldest that any spot gets.
pub spec fn ties_for_coldest(
  spot: Exposure,
  hours: Hours,
  spots: [Exposure],
  setting: Setting,
  limit: Degrees,
) -> Bool {
  any at in 0..hours.size() {
    low = hours.temperature(at, spot, setting)
    not model.is_above(low, limit) and is_unbeaten(low, hours, spots, setting)
  }
}

pub spec fn is_unbeaten(low: F32, hours: Hours, spots: [Exposure], setting: Setting) -> Bool {
  every other in 0..spots.size {
    every at in 0..hours.size() {
      model.is_colder_or_tied(low, hours.temperature(at, spots[other], setting))
    }
  }
}

// The setting is the lowest that's safe in these hours. Unless no heat is needed, a spot is blamed.
// It's the first that's too cold and ties for coldest, one degree lower, or at the highest setting
// if none is safe.
pub spec fn Advice.is_right(self, hours: Hours, spots: [Exposure], goal: Goal) -> Bool {
  search.is_lowest_safe(@setting, hours, spots, goal)
    and if @blame is some(blame) {
      blame.too_low == (@setting else goal.highest + 1) - 1
        and is_worst(blame.spot, hours, spots, blame.too_low, goal.limit)
        and any at in 0..hours.size() {
          not hours.is_safe(at, spots[blame.spot], blame.too_low, goal.limit)
        }
    } else {
      @setting == heating_off
    }
}

pub fn advise(hours: Hours, spots: [Exposure], goal: Goal) -> Advice {
  claim result.is_right(hours, spots, goal)

  setting = search.lowest_safe_setting(hours, spots, goal)
  if setting == heating_off { return Advice { setting, blame: none } }

  too_low = if setting is some(safe) { safe - 1 } else { goal.highest }
  Advice { setting, blame: Blame { spot: worst_spot(hours, spots, too_low, goal.limit), too_low } }
}

// Returns what the advice would be if this one spot were insulated.
pub fn after_insulating(
  hours: Hours,
  spots: [Exposure],
  goal: Goal,
  spot: Size,
  cut: Percent,
) -> Advice {
  require spot < spots.size

  // The other spots, as they are today, have to be safe too.
  claim result.is_right(hours, spots.with_item_at(spot, spots[spot].insulated(cut)), goal)

  // Insulating never raises the setting, or takes a safe one away.
  claim every today in heating_off..goal.highest + 1 {
    if keeps_safe(hours, spots, today, goal.limit) {
      result.setting is some(after) and after <= today
    }
  }

  var changed = copy spots
  changed[spot] = spots[spot].insulated(cut)
  prove every today in heating_off..goal.highest + 1 {
    if keeps_safe(hours, spots, today, goal.limit) { keeps_safe(hours, changed, today, goal.limit) }
  } by {
    prove every at in 0..hours.size() { hours.is_safe(at, changed[spot], today, goal.limit) } by {
      prove hours.is_safe(at, spots[spot], today, goal.limit)
      model.shelter_is_warmer(
        spots[spot],
        changed[spot],
        hours.wind[at],
        hours.wind[at],
        today,
        hours.outdoor[at],
      )
      model.warmer_is_above(goal.limit)
    }
  }

  advise(hours, changed, goal)
}

// A spot ties for coldest if it's within this many degrees of the coldest.
const tie_width: F32 = 0.001

// Of the spots that this setting leaves too cold, returns the first that ties for coldest.
fn worst_spot(hours: Hours, spots: [Exposure], setting: Setting, limit: Degrees) -> Size {
  proved require not keeps_safe(hours, spots, setting, limit)

  claim never panics
  claim result < spots.size
  claim any at in 0..hours.size() { not hours.is_safe(at, spots[result], setting, limit) }
  claim is_worst(result, hours, spots, setting, limit)

  lows = spots.map(exposure => estimate.lowest(hours, exposure, setting))
  coldest = lows.min() else panic("a setting that isn't safe has some spot")
  prove every spot in 0..spots.size {
    ties_for_coldest(spots[spot], hours, spots, setting, limit)
      == (not model.is_above(lows[spot], limit) and model.is_colder_or_tied(lows[spot], coldest))
  } by {
    lowest_decides_a_tie(lows[spot], spots[spot], hours, spots, setting, limit)
    prove is_unbeaten(lows[spot], hours, spots, setting)
      == model.is_colder_or_tied(lows[spot], coldest)
  }

  // The coldest spot is too cold, and ties with itself, so some spot is found.
  proof model.warmer_is_above(limit)
  proof model.ties_keep_order()
  prove not model.is_above(coldest, limit) and model.is_colder_or_tied(coldest, coldest)
  lows.find_where(low => not model.is_above(low, limit) and low - tie_width <= coldest)
    else panic("a setting that isn't safe leaves the coldest spot too cold")
}

proof fn lowest_decides_a_tie(
  low: F32,
  spot: Exposure,
  hours: Hours,
  spots: [Exposure],
  setting: Setting,
  limit: Degrees,
) {
  require estimate.is_lowest(low, hours, spot, setting)

  claim ties_for_coldest(spot, hours, spots, setting, limit)
    == (not model.is_above(low, limit) and is_unbeaten(low, hours, spots, setting))

  model.warmer_is_above(limit)
  model.ties_keep_order()
}
