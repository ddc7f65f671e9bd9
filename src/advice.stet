// Decides what to recommend, and which spot is to blame for it.
import ./estimate { Hours }
import ./model { Exposure, Percent }
import ./search { Goal, keeps_safe }
import ./units { Degrees, Setting, heating_off }

// The worst spot, by its position, and a setting that leaves it too cold.
pub data Blame { spot: Size, too_low: Setting }

pub data Advice {
  setting: Setting?,  // None if no setting is safe, and `heating_off` if no heat is needed.
  blame: Blame?,      // None if no heat is needed.
}

// The setting that the tables are for, which is the highest if none is safe.
pub fn Advice.setting_shown(self, goal: Goal) -> Setting { @setting else goal.highest }

pub fn advise(hours: Hours, spots: [Exposure], goal: Goal) -> Advice {
  claim search.is_lowest_safe(result.setting, hours, spots, goal)

  // The blamed spot is too cold one degree lower, or at the highest setting if none is safe.
  claim (result.blame is none) == (result.setting == heating_off)
  claim if result.blame is some(blame) {
    blame.spot < spots.size
      and blame.too_low == (result.setting else goal.highest + 1) - 1
      and any at in 0..hours.size() {
        not hours.is_safe(at, spots[blame.spot], blame.too_low, goal.limit)
      }
  }

  setting = search.lowest_safe_setting(hours, spots, goal)
  if setting == heating_off { return Advice { setting, blame: none } }

  too_low = if setting is some(safe) { safe - 1 } else { goal.highest }
  Advice { setting, blame: Blame { spot: worst_spot(hours, spots, too_low, goal.limit), too_low } }
}

// Returns what the advice would be if this one spot were insulated.
pub fn after_insulating(
  hours: Hours,
  spots: [Exposure],
  goal: Goal,
  spot: Size,
  cut: Percent,
) -> Advice {
  require spot < spots.size

  // The other spots, as they are today, have to be safe too.
  claim search.is_lowest_safe(
    result.setting,
    hours,
    spots.with_item_at(spot, spots[spot].insulated(cut)),
    goal,
  )

  var changed = copy spots
  changed[spot] = spots[spot].insulated(cut)
  advise(hours, changed, goal)
}

// Of the spots that this setting leaves too cold, returns the coldest, or the first of a tie.
fn worst_spot(hours: Hours, spots: [Exposure], setting: Setting, limit: Degrees) -> Size {
  proved require not keeps_safe(hours, spots, setting, limit)

  claim result < spots.size
  claim any at in 0..hours.size() { not hours.is_safe(at, spots[result], setting, limit) }

  var worst: Size? = none, lowest = F32(0)
  for spot, exposure in spots {
    if estimate.first_unsafe_hour(hours, exposure, setting, limit) is none { continue }
    temperature = estimate.lowest(hours, exposure, setting)
    if worst is none or temperature < lowest { (worst, lowest) = (spot, temperature) }
  }

  worst else panic("a setting that isn't safe leaves some spot too cold")
}
