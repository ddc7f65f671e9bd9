// Finds the lowest setting that keeps a set of spots safe.
import ./estimate { Hours }
import ./model { Exposure }
import ./units { Degrees, Setting, heating_off }

// Pipes have to stay above `limit`, and the thermostat goes no higher than `highest`.
pub data Goal { limit: Degrees, highest: Setting }

pub spec fn keeps_safe(hours: Hours, spots: [Exposure], setting: Setting, limit: Degrees) -> Bool {
  every spot in 0..spots.size {
    every at in 0..hours.size() { hours.is_safe(at, spots[spot], setting, limit) }
  }
}

// The answer keeps every spot safe in every hour, and no lower setting does. If the answer is none,
// no setting up to the highest does.
pub spec fn is_lowest_safe(answer: Setting?, hours: Hours, spots: [Exposure], goal: Goal) -> Bool {
  is_safe = if answer is some(setting) {
    setting <= goal.highest and keeps_safe(hours, spots, setting, goal.limit)
  } else {
    true
  }

  is_safe and every lower in heating_off..(answer else goal.highest + 1) {
    not keeps_safe(hours, spots, lower, goal.limit)
  }
}

// A spot and an hour, by position, that show a setting to be too low.
data Danger { spot: Size, at: Size }

fn find_danger(hours: Hours, spots: [Exposure], setting: Setting, limit: Degrees) -> Danger? {
  claim if result is some(danger) {
    danger.spot < spots.size
      and danger.at < hours.size()
      and not hours.is_safe(danger.at, spots[danger.spot], setting, limit)
  } else {
    keeps_safe(hours, spots, setting, limit)
  }

  for spot, exposure in spots {
    if estimate.first_unsafe_hour(hours, exposure, setting, limit) is some(at) {
      return Danger { spot, at }
    }
  }

  none
}

// Returns `heating_off` if the spots need no heat, and none if even the highest setting is too low.
pub fn lowest_safe_setting(hours: Hours, spots: [Exposure], goal: Goal) -> Setting? {
  claim is_lowest_safe(result, hours, spots, goal)

  // The hour that ruled out one setting usually rules out the next, which saves a pass over them
  // all.
  var last_danger: Danger? = none
  for setting in heating_off..goal.highest + 1 {
    if last_danger is some(danger)
        and not hours.is_safe(danger.at, spots[danger.spot], setting, goal.limit) {
      continue
    }

    last_danger = find_danger(hours, spots, setting, goal.limit)
    if last_danger is none { return setting }
  }

  none
}
