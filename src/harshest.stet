// Picks the hours that decide whether a setting is safe, so that the search can skip the rest.
//
// Of two hours with one temperature, the windier is at least as cold for every spot at every
// setting. That survives rounding, as each step of the estimate moves just one way with the wind.
// It isn't so of the temperature, which the estimate both adds and subtracts, so every one is kept.
// An hour whose outdoor air is above the limit is safe at any setting, so it can be left out.
import masks
import parallel
import ./block { Block }
import ./estimate { Hours }
import ./model
import ./tenths { Conversion, Scale, Tenths, blank, calm_stays_calm, conversion_keeps_order }
import ./units { Degrees, Speed }
import ./weather { Observation, Weather, observed_in }

part proofs/harshest

// Each observation is mild, or has a match in `picked` that's just as cold and at least as windy.
// And each picked hour is a real one.
pub spec fn stands_for(picked: Hours, observations: [Observation], limit: Degrees) -> Bool {
  (every each in observations {
    model.is_above(each.outdoor, limit) or has_match(picked, each.outdoor, each.wind_or_calm())
  })
    and every at in 0..picked.size() {
      was_observed(observations, picked.outdoor[at], picked.wind[at])
    }
}

pub spec fn has_match(picked: Hours, outdoor: F32, wind: F32) -> Bool {
  any at in 0..picked.size() { picked.outdoor[at] == outdoor and picked.wind[at] >= wind }
}

pub spec fn was_observed(observations: [Observation], outdoor: F32, wind: F32) -> Bool {
  any each in observations { each.outdoor == outdoor and each.wind_or_calm() == wind }
}

// Decades of weather in tenths come down to under a thousand hours, in no useful order.
pub fn hours(weather: Weather, limit: Degrees) -> Hours {
  claim stands_for(result, weather.observed(), limit)

  var picked = among_floats(weather.blocks)
  conversions = conversions_in(weather.blocks)
  for at, conversion in conversions {
    invariant every block in weather.blocks {
      (block.values is :tenths(tenths) and not conversions[..at].has(tenths.conversion))
        or is_matched(block, picked, limit)
    }

    more = among_tenths(weather.blocks, conversion, limit)
    picked = picked.followed_by(more)
  }

  proof stands_for_blocks(picked, weather.blocks, limit)
  picked
}

fn conversions_in(blocks: [Block]) -> List<Conversion> {
  claim every block in blocks {
    if block.values is :tenths(tenths) { result.has(tenths.conversion) }
  }

  var conversions = List<Conversion>()
  for block in blocks {
    if block.values is :tenths(tenths) { conversions.push_unique(tenths.conversion) }
  }

  conversions
}

const float_slot_bits = 13

// Picks from the blocks that aren't in tenths. Each slot remembers one temperature that was picked,
// so two that share a slot may be picked more than once, which only costs a little time.
fn among_floats(blocks: [Block]) -> Hours {
  claim are_real(result.outdoor, result.wind, blocks)
  claim every block in blocks {
    if block.values is :floats(floats) {
      match_up_to(result.outdoor, result.wind, floats.hours, floats.hours.size())
    }
  }

  var outdoor = List<Degrees>(), wind = List<Speed>(), slots = List<Size>()
  for done, block in blocks {
    invariant every each in blocks[..done] {
      if each.values is :floats(floats) {
        match_up_to(outdoor, wind, floats.hours, floats.hours.size())
      }
    }

    :floats(floats) = block.values else continue
    slots.grow_to(1 << float_slot_bits, 0)
    for at, degrees in floats.hours.outdoor {
      invariant are_real(outdoor, wind, blocks) and match_up_to(outdoor, wind, floats.hours, at)
      invariant every each in blocks[..done] {
        if each.values is :floats(other) {
          match_up_to(outdoor, wind, other.hours, other.hours.size())
        }
      }

      proof is_observed(blocks, done, at)
      speed = floats.hours.wind[at]
      edit picked = slots[(degrees.bits() *% 0x9e37_79b1) >> (32 - float_slot_bits)]
      if outdoor.get(picked) != degrees {
        picked = outdoor.size
        outdoor.push(degrees)
        wind.push(speed)
      } else if speed > wind[picked] {
        wind[picked] = speed
      }
    }
  }

  Hours { outdoor, wind }
}

// Enough for the cores to share evenly, and few enough that merging their tables costs little.
const parts = 8

// Returns each temperature in the blocks that have these units, with its strongest wind.
fn among_tenths(blocks: [Block], conversion: Conversion, limit: Degrees) -> Hours {
  claim are_real(result.outdoor, result.wind, blocks)
  claim every block in blocks {
    if block.values is :tenths(tenths) and tenths.conversion == conversion {
      is_matched(block, result, limit)
    }
  }

  mild = first_mild(conversion.degrees(), limit)
  strongest = strongest_winds(blocks, conversion, mild)
  listed = list_table(strongest, conversion)
  picked = listed.hours()
  proof table_is_real(strongest, listed, picked, blocks)
  prove every block in blocks {
    if block.values is :tenths(tenths) and tenths.conversion == conversion {
      is_matched(block, picked, limit)
    }
  } by {
    table_matches(strongest, listed, picked, block, mild, limit)
  }

  picked
}

// Returns the temperature from which all are above the limit.
fn first_mild(scale: Scale, limit: Degrees) -> i16 {
  claim are_mild_from(result, scale, limit)

  var mild = scale.highest + 1
  while mild > scale.lowest and model.is_above(scale.convert(mild - 1), limit) { mild -= 1 }

  mild
}

// A table has a slot for each temperature from the lowest up, which holds a wind or is blank.
fn blank_table(scale: Scale) -> List<i16> { List.filled(scale.highest - scale.lowest + 1, blank) }

fn strongest_winds(blocks: [Block], conversion: Conversion, mild: i16) -> List<i16> {
  claim is_table_of(result, blocks, conversion)
  claim every block in blocks { is_noted(block, result, conversion, mild) }

  tables = parallel.filled_by(parts, part => {
    strongest_in(
      blocks,
      blocks.size * part / parts,
      blocks.size * (part + 1) / parts,
      conversion,
      mild,
    )
  })

  var strongest = blank_table(conversion.degrees())
  for part, winds in tables {
    invariant every at in 0..min(blocks.size * part / parts, blocks.size) {
      is_noted(blocks[at], strongest, conversion, mild)
    }

    keep_stronger(edit strongest, winds)
  }

  strongest
}

inline fn keep_stronger(edit strongest: [i16], winds: [i16]) {
  require strongest.size == winds.size

  claim every slot, wind in strongest { wind == max((old strongest)[slot], winds[slot]) }

  for slot, wind in winds { strongest[slot] = max(strongest[slot], wind) }
}

// The same, for just the blocks from `start` up to `end`.
fn strongest_in(
  blocks: [Block],
  start: Size,
  end: Size,
  conversion: Conversion,
  mild: i16,
) -> List<i16> {
  require end <= blocks.size

  claim is_table_of(result, blocks, conversion)
  claim every at in start..end { is_noted(blocks[at], result, conversion, mild) }

  var winds = blank_table(conversion.degrees())
  for at in start..end {
    if blocks[at].values is :tenths(tenths) and tenths.conversion == conversion {
      note_winds(edit winds, conversion.degrees().lowest, mild, tenths)
    }
  }

  winds
}

// `strongest` has a slot for each temperature from `lowest` up. An hour with no wind counts as
// calm. Hours that are `mild` or warmer are skipped where 64 of them come together.
simd fn note_winds(edit strongest: [i16], lowest: i16, mild: i16, tenths: Tenths) {
  claim has_grown_by(strongest, old strongest, lowest, tenths)
  claim notes_up_to(strongest, lowest, mild, tenths, tenths.outdoor.size)

  size = tenths.outdoor.size
  var start: Size = 0
  while start < size {
    end = min(start + 64, size)
    (outdoor, wind) = (tenths.outdoor[start..end], tenths.wind[start..end])
    if outdoor.size != 64 or masks.bitmask_x64(at => outdoor[at] < mild) != 0 {
      for at, degrees in outdoor {
        invariant notes_up_to(strongest, lowest, mild, tenths, start + at)

        edit slot = strongest[Int(degrees) - lowest]
        slot = max(slot, max(wind[at], 0))
      }
    }

    start = end
  }
}

fn list_table(strongest: [i16], conversion: Conversion) -> Tenths {
  proved require is_table(strongest, conversion)

  claim result.conversion == conversion
    and lists(result.outdoor, result.wind, strongest, conversion.degrees().lowest)

  lowest = conversion.degrees().lowest
  var outdoor = List<i16>(), wind = List<i16>()
  for slot, speed in strongest {
    if speed == blank { continue }
    outdoor.push(i16(lowest + slot))
    wind.push(speed)
  }

  Tenths(outdoor, wind, conversion)
}
