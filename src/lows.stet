// Estimates the spots' temperatures in every hour, on all cores, to find how cold each one gets.
import parallel
import ./estimate
import ./model { Exposure }
import ./units { Setting }
import ./weather { Observation, Weather }

// A spot, with the house at some setting.
pub data Trial { exposure: Exposure, setting: Setting }

// The spot's lowest temperature, and the first block of the weather in which it gets that cold.
pub data Lowest { trial: Trial, temperature: F32, block: Size }

// Enough for the cores to share evenly.
const parts = 16

// The trials share one pass, so that each block is fetched and unpacked only once.
pub fn find(weather: Weather, trials: [Trial]) -> List<Lowest> {
  require weather.size() > 0

  parallel.fold(
    weather.blocks.size,
    parts,
    trials.map(trial => Lowest { trial, temperature: F32.infinity(), block: 0 }),
    (edit lows, block) => {
      hours = weather.blocks[block].hours()
      for edit low in lows {
        low.lower_to(estimate.lowest(hours, low.trial.exposure, low.trial.setting), block)
      }
    },
    (edit lows, take later) => {
      for at, low in later { lows[at].lower_to(low.temperature, low.block) }
    },
  )
}

fn Lowest.lower_to(edit self, temperature: F32, block: Size) {
  if temperature < @temperature { (@temperature, @block) = (temperature, block) }
}

// Returns the first hour in which the spot is this cold.
pub fn Lowest.hour(self, weather: Weather) -> Observation {
  block = weather.blocks[@block]
  block.observation(estimate.coldest(block.hours(), @trial.exposure, @trial.setting).at)
}
