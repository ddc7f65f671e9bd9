// Picks the hours that decide whether a setting is safe, so that the search can skip the rest.
//
// Of two hours with one temperature, the windier is at least as cold for every spot at every
// setting. That survives rounding, as each step of the estimate moves just one way with the wind.
// It isn't so of the temperature, which the estimate both adds and subtracts, so every one is kept.
// An hour whose outdoor air is above the limit is safe at any setting, so it can be left out.
import masks
import parallel
import ./block { Block }
import ./estimate { Hours }
import ./model
import ./tenths { Conversion, Tenths, blank }
import ./units { Degrees, Speed }
import ./weather { Weather }

// Whether each hour of `others` is mild, or has a match that's just as cold and at least as windy.
spec fn stands_for(hours: Hours, others: Hours, limit: Degrees) -> Bool {
  every other, outdoor in others.outdoor {
    model.is_above(outdoor, limit)
      or any at, wind in hours.wind { hours.outdoor[at] == outdoor and wind >= others.wind[other] }
  }
}

spec fn every_hour(weather: Weather) -> Hours {
  Hours {
    outdoor: weather.observations().map(observation => observation.outdoor),
    wind: weather.observations().map(observation => observation.wind_or_calm()),
  }
}

// Decades of weather in tenths come down to under a thousand hours, in no useful order.
pub fn hours(weather: Weather, limit: Degrees) -> Hours {
  // No hour is harsher than these, and none of these is harsher than the real ones.
  tested claim stands_for(result, every_hour(weather), limit)
  tested claim stands_for(every_hour(weather), result, limit)

  var picked = among_floats(weather.blocks), conversions = List<Conversion>()
  for block in weather.blocks {
    if block.values is :tenths(tenths) { conversions.push_unique(tenths.conversion) }
  }

  for conversion in conversions {
    picked = picked.followed_by(windiest(weather.blocks, conversion, limit).hours())
  }

  picked
}

const float_slot_bits = 13

// Picks from the blocks that aren't in tenths. Each slot remembers one temperature that was picked,
// so two that share a slot may be picked more than once, which only costs a little time.
fn among_floats(blocks: [Block]) -> Hours {
  var outdoor = List<Degrees>(), wind = List<Speed>(), slots = List<Size>()
  for block in blocks {
    :floats(floats) = block.values else continue
    slots.grow_to(1 << float_slot_bits, 0)
    for at, degrees in floats.hours.outdoor {
      speed = floats.hours.wind[at]
      edit picked = slots[(degrees.bits() *% 0x9e37_79b1) >> (32 - float_slot_bits)]
      if outdoor.get(picked) != degrees {
        picked = outdoor.size
        outdoor.push(degrees)
        wind.push(speed)
      } else if speed > wind[picked] {
        wind[picked] = speed
      }
    }
  }

  Hours { outdoor, wind }
}

// Enough for the cores to share evenly, and few enough that merging their tables costs little.
const parts = 8

// Returns each temperature in the blocks that have these units, with its strongest wind.
fn windiest(blocks: [Block], conversion: Conversion, limit: Degrees) -> Tenths {
  scale = conversion.degrees()
  var mild = scale.lowest
  while mild <= scale.highest and not model.is_above(scale.convert(mild), limit) { mild += 1 }

  slots = scale.highest - scale.lowest + 1
  tables = parallel.filled_by(parts, part => {
    strongest_winds(
      blocks[blocks.size * part / parts..blocks.size * (part + 1) / parts],
      conversion,
      mild,
    )
  })

  var strongest = List.filled(slots, blank)
  for winds in tables {
    invariant is_table(strongest, conversion)

    prove is_table(winds, conversion)
    for slot, wind in winds { strongest[slot] = max(strongest[slot], wind) }
  }

  var outdoor = List<i16>(), wind = List<i16>()
  for slot, speed in strongest {
    invariant conversion.accepts(outdoor, wind)

    if speed == blank { continue }
    outdoor.push(i16(scale.lowest + slot))
    wind.push(speed)
  }

  Tenths(outdoor, wind, conversion)
}

// A table has a slot for each temperature from the lowest up, which holds a wind or is blank.
spec fn is_table(winds: [i16], conversion: Conversion) -> Bool {
  winds.size == conversion.degrees().highest - conversion.degrees().lowest + 1
    and every wind in winds { conversion.speed().has_or_is_blank(wind) }
}

fn strongest_winds(blocks: [Block], conversion: Conversion, mild: i16) -> List<i16> {
  claim is_table(result, conversion)

  scale = conversion.degrees()
  var winds = List.filled(scale.highest - scale.lowest + 1, blank)
  for block in blocks {
    invariant is_table(winds, conversion)

    if block.values is :tenths(tenths) and tenths.conversion == conversion {
      note_winds(edit winds, scale.lowest, mild, tenths)
    }
  }

  winds
}

// `strongest` has a slot for each temperature from `lowest` up. An hour with no wind counts as
// calm. Hours that are `mild` or warmer are skipped where 64 of them come together.
simd fn note_winds(edit strongest: [i16], lowest: i16, mild: i16, tenths: Tenths) {
  proved require is_table(strongest, tenths.conversion)

  claim is_table(strongest, tenths.conversion)

  size = tenths.outdoor.size
  for start in 0..size by 64 {
    end = min(start + 64, size)
    (outdoor, wind) = (tenths.outdoor[start..end], tenths.wind[start..end])
    if outdoor.size == 64 and masks.bitmask_x64(at => outdoor[at] < mild) == 0 { continue }
    for at, degrees in outdoor {
      edit slot = strongest[Int(degrees) - lowest]
      slot = max(slot, max(wind[at], 0))
    }
  }
}
