// Estimates the spots' temperatures in every hour, on all cores, to find how cold each one gets.
import parallel
import ./block { Block }
import ./estimate
import ./model { Exposure }
import ./rules
import ./units { Setting }
import ./weather { Observation, Weather }

// A spot, with the house at some setting.
pub data Trial { exposure: Exposure, setting: Setting }

// The spot's lowest temperature, and the first block of the weather in which it gets that cold.
pub data Lowest { trial: Trial, temperature: F32, block: Size }

// The spot is this cold in some hour of its block. In the blocks from `start` up to `end` it's
// never colder, and it isn't as cold in an earlier one.
pub spec fn Lowest.is_lowest_in(self, blocks: [Block], start: Int, end: Int) -> Bool {
  0 <= start <= end <= blocks.size
    and (every at in start..end { @is_below(blocks[at], at < @block) })
    and if start == end {
      @temperature == F32.infinity()
    } else {
      start <= @block < end and @is_reached_in(blocks[@block])
    }
}

pub spec fn Lowest.is_below(self, block: Block, is_strict: Bool) -> Bool {
  every hour in block.observed() {
    if is_strict {
      @temperature < @trial.temperature(hour)
    } else {
      @temperature <= @trial.temperature(hour)
    }
  }
}

pub spec fn Lowest.is_reached_in(self, block: Block) -> Bool {
  any hour in block.observed() { @temperature == @trial.temperature(hour) }
}

pub spec fn Trial.temperature(self, hour: Observation) -> F32 {
  rules.temperature(@exposure, @setting, hour)
}

pub spec fn are_lowest(
  lows: [Lowest],
  trials: [Trial],
  blocks: [Block],
  start: Int,
  end: Int,
) -> Bool {
  lows.size == trials.size and every at, low in lows {
    identical(low.trial, trials[at]) and low.is_lowest_in(blocks, start, end)
  }
}

// Enough for the cores to share evenly.
const parts = 16

// The trials share one pass, so that each block is fetched and unpacked only once.
pub fn find(weather: Weather, trials: [Trial]) -> List<Lowest> {
  require weather.size() > 0

  claim are_lowest(result, trials, weather.blocks, 0, weather.blocks.size)

  blocks = weather.blocks
  found = parallel.filled_by(parts, part => {
    find_in(blocks, blocks.size * part / parts, blocks.size * (part + 1) / parts, trials)
  })

  var lows = untried(trials)
  for part, later in found {
    // The parts are in time order, so `lows` covers the blocks before this one's.
    invariant are_lowest(lows, trials, blocks, 0, blocks.size * part / parts)

    spec earlier = lows
    lower_to(edit lows, later)
    proof lows_add_up(
      earlier,
      later,
      lows,
      trials,
      blocks,
      0,
      blocks.size * part / parts,
      blocks.size * (part + 1) / parts,
    )
  }

  lows
}

fn untried(trials: [Trial]) -> List<Lowest> {
  trials.map(trial => Lowest { trial, temperature: F32.infinity(), block: 0 })
}

fn find_in(blocks: [Block], start: Size, end: Size, trials: [Trial]) -> List<Lowest> {
  require start <= end <= blocks.size

  claim are_lowest(result, trials, blocks, start, end)

  var lows = untried(trials)
  for block in start..end {
    spec earlier = lows
    later = find_in_block(blocks, block, trials)
    lower_to(edit lows, later)
    proof lows_add_up(earlier, later, lows, trials, blocks, start, block, block + 1)
  }

  lows
}

fn find_in_block(blocks: [Block], block: Size, trials: [Trial]) -> List<Lowest> {
  claim are_lowest(result, trials, blocks, block, block + 1)

  hours = blocks[block].hours()
  lows = trials.map(trial => Lowest {
    trial,
    temperature: estimate.lowest(hours, trial.exposure, trial.setting),
    block,
  })

  prove every low in lows {
    low.is_below(blocks[block], false) and low.is_reached_in(blocks[block])
  } by {
    prove estimate.is_lowest(low.temperature, hours, low.trial.exposure, low.trial.setting)
    prove every at in 0..hours.size() {
      identical(
        hours.temperature(at, low.trial.exposure, low.trial.setting),
        low.trial.temperature(blocks[block].observed()[at]),
      )
    }

    prove low.temperature <= hours.temperature(0, low.trial.exposure, low.trial.setting)
  }

  lows
}

// A tie goes to the earlier.
fn colder(earlier: Lowest, later: Lowest) -> Lowest {
  if later.temperature < earlier.temperature { later } else { earlier }
}

fn lower_to(edit lows: [Lowest], later: [Lowest]) {
  require lows.size == later.size

  claim every at, low in lows { identical(low, colder((old lows)[at], later[at])) }

  for at, low in later { lows[at] = colder(lows[at], low) }
}

proof fn lows_add_up(
  earlier: [Lowest],
  later: [Lowest],
  both: [Lowest],
  trials: [Trial],
  blocks: [Block],
  start: Int,
  middle: Int,
  end: Int,
) {
  require are_lowest(earlier, trials, blocks, start, middle),
    are_lowest(later, trials, blocks, middle, end)
  require both.size == trials.size,
    every at, low in both { identical(low, colder(earlier[at], later[at])) }

  claim are_lowest(both, trials, blocks, start, end)

  prove every at in 0..both.size { both[at].is_lowest_in(blocks, start, end) } by {
    prove earlier[at].is_lowest_in(blocks, start, middle)
      and later[at].is_lowest_in(blocks, middle, end)
    cases later[at].temperature < earlier[at].temperature
  }
}

// Returns the first hour in which the spot is this cold.
pub fn Lowest.hour(self, weather: Weather) -> Observation {
  block = weather.blocks[@block]
  block.observation(estimate.coldest(block.hours(), @trial.exposure, @trial.setting).at)
}
