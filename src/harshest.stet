// Picks the hours that decide whether a setting is safe, so that the search can skip the rest.
//
// Of two hours with one temperature, the windier is at least as cold for every spot at every
// setting. That survives rounding, as each step of the estimate moves just one way with the wind.
// It isn't so of the temperature, which the estimate both adds and subtracts, so every one is kept.
import parallel
import ./block { Block }
import ./estimate { Hours }
import ./tenths { Conversion, Tenths, blank }
import ./weather { Weather }

// Whether each hour of `others` has a match in `hours` that's just as cold and at least as windy.
spec fn stands_for(hours: Hours, others: Hours) -> Bool {
  every other, outdoor in others.outdoor {
    any at, wind in hours.wind { hours.outdoor[at] == outdoor and wind >= others.wind[other] }
  }
}

spec fn every_hour(weather: Weather) -> Hours {
  Hours {
    outdoor: weather.observations().map(observation => observation.outdoor),
    wind: weather.observations().map(observation => observation.wind_or_calm()),
  }
}

// Decades of weather in tenths come down to about a thousand hours, in no useful order.
pub fn hours(weather: Weather) -> Hours {
  // No hour is harsher than these, and none of these is harsher than the real ones.
  tested claim stands_for(result, every_hour(weather)) and stands_for(every_hour(weather), result)

  var picked = Hours { outdoor: [], wind: [] }, conversions = List<Conversion>()
  for block in weather.blocks {
    match block.values {
      :tenths(tenths) => conversions.push_unique(tenths.conversion)
      :floats(floats) => picked = picked.followed_by(floats.hours)
    }
  }

  for conversion in conversions {
    picked = picked.followed_by(windiest(weather.blocks, conversion).hours())
  }

  picked
}

// Enough for the cores to share evenly, and few enough that merging their tables costs little.
const parts = 8

// Returns each temperature in the blocks that have these units, with its strongest wind.
fn windiest(blocks: [Block], conversion: Conversion) -> Tenths {
  scale = conversion.degrees()
  strongest = parallel.fold(
    blocks.size,
    parts,
    List.filled(scale.highest - scale.lowest + 1, blank),
    (edit winds, at) => {
      if blocks[at].values is :tenths(tenths) and tenths.conversion == conversion {
        note_winds(edit winds, scale.lowest, tenths)
      }
    },
    (edit winds, take others) => {
      for slot, wind in others { winds[slot] = max(winds[slot], wind) }
    },
  )

  var outdoor = List<i16>(), wind = List<i16>()
  for slot, speed in strongest {
    if speed == blank { continue }
    outdoor.push(i16(scale.lowest + slot))
    wind.push(speed)
  }

  Tenths { outdoor, wind, conversion }
}

// `strongest` has a slot for each temperature from `lowest` up. An hour with no wind counts as
// calm.
fn note_winds(edit strongest: [i16], lowest: Int, tenths: Tenths) {
  for at, outdoor in tenths.outdoor {
    edit wind = strongest[outdoor - lowest]
    wind = max(wind, max(tenths.wind[at], 0))
  }
}
