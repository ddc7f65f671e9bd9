// What each stage of the picking has done, and why that adds up to `stands_for`.
part of harshest

spec fn are_real(outdoor: [Degrees], wind: [Speed], blocks: [Block]) -> Bool {
  outdoor.size == wind.size
    and every at in 0..outdoor.size { was_observed(observed_in(blocks), outdoor[at], wind[at]) }
}

spec fn is_matched(block: Block, picked: Hours, limit: Degrees) -> Bool {
  every at in 0..block.size() {
    each = block.observed_at(at)
    model.is_above(each.outdoor, limit) or has_match(picked, each.outdoor, each.wind_or_calm())
  }
}

spec fn match_up_to(outdoor: [Degrees], wind: [Speed], others: Hours, end: Int) -> Bool {
  outdoor.size == wind.size and end <= others.size() and every other in 0..end {
    any at in 0..outdoor.size {
      outdoor[at] == others.outdoor[other] and wind[at] >= others.wind[other]
    }
  }
}

spec fn are_mild_from(mild: i16, scale: Scale, limit: Degrees) -> Bool {
  every tenths: i16 {
    if mild <= tenths <= scale.highest { model.is_above(scale.convert(tenths), limit) }
  }
}

spec fn has_hour(tenths: Tenths, outdoor: Int, wind: i16) -> Bool {
  any at in 0..tenths.outdoor.size {
    tenths.outdoor[at] == outdoor and max(tenths.wind[at], 0) == wind
  }
}

spec fn is_table(winds: [i16], conversion: Conversion) -> Bool {
  winds.size == conversion.degrees().highest - conversion.degrees().lowest + 1
    and every wind in winds { conversion.speed().has_or_is_blank(wind) }
}

// Each wind in the table is that of a real hour at its slot's temperature.
spec fn is_table_of(winds: [i16], blocks: [Block], conversion: Conversion) -> Bool {
  is_table(winds, conversion) and every slot, wind in winds {
    wind == blank or any block in blocks {
      block.values is :tenths(tenths)
        and tenths.conversion == conversion
        and has_hour(tenths, conversion.degrees().lowest + slot, wind)
    }
  }
}

spec fn has_grown_by(winds: [i16], before: [i16], lowest: i16, tenths: Tenths) -> Bool {
  winds.size == before.size and every slot, wind in winds {
    wind == before[slot] or (wind > before[slot] and has_hour(tenths, lowest + slot, wind))
  }
}

spec fn notes_up_to(winds: [i16], lowest: i16, mild: i16, tenths: Tenths, end: Int) -> Bool {
  end <= tenths.outdoor.size and every at in 0..end {
    slot = tenths.outdoor[at] - lowest
    tenths.outdoor[at] >= mild
      or (0 <= slot < winds.size and winds[slot] >= max(tenths.wind[at], 0))
  }
}

spec fn is_noted(block: Block, winds: [i16], conversion: Conversion, mild: i16) -> Bool {
  :tenths(tenths) = block.values else return true
  tenths.conversion != conversion
    or notes_up_to(winds, conversion.degrees().lowest, mild, tenths, tenths.outdoor.size)
}

// There's an hour for each slot that isn't blank, and no other.
spec fn lists(outdoor: [i16], wind: [i16], winds: [i16], lowest: i16) -> Bool {
  outdoor.size == wind.size
    and (every at, speed in wind { speed != blank and winds.get(outdoor[at] - lowest) == speed })
    and every slot, speed in winds {
      speed == blank
        or any at in 0..outdoor.size { outdoor[at] == lowest + slot and wind[at] == speed }
    }
}

proof fn is_observed(blocks: [Block], block: Int, at: Int) {
  require 0 <= block < blocks.size, 0 <= at < blocks[block].size()

  spec each = blocks[block].observed_at(at)
  claim was_observed(observed_in(blocks), each.outdoor, each.wind_or_calm())

  prove identical(blocks[block].observed()[at], each)
}

proof fn table_is_real(winds: [i16], listed: Tenths, picked: Hours, blocks: [Block]) {
  require is_table_of(winds, blocks, listed.conversion), listed.converts_to(picked)
  require lists(listed.outdoor, listed.wind, winds, listed.conversion.degrees().lowest)

  claim are_real(picked.outdoor, picked.wind, blocks)

  calm_stays_calm(listed.conversion)
  prove every pick in 0..picked.size() {
    was_observed(observed_in(blocks), picked.outdoor[pick], picked.wind[pick])
  } by {
    (outdoor, wind) = (listed.outdoor[pick], listed.wind[pick])
    if blocks.find_where(
      each => each.values is :tenths(tenths)
        and tenths.conversion == listed.conversion
        and has_hour(tenths, outdoor, wind)
    ) is some(block) and blocks[block].values is :tenths(tenths) {
      prove every at in 0..tenths.outdoor.size {
        if tenths.outdoor[at] == outdoor and max(tenths.wind[at], 0) == wind {
          was_observed(observed_in(blocks), picked.outdoor[pick], picked.wind[pick])
        }
      } by {
        is_observed(blocks, block, at)
      }
    }
  }
}

proof fn table_matches(
  winds: [i16],
  listed: Tenths,
  picked: Hours,
  block: Block,
  mild: i16,
  limit: Degrees,
) {
  spec conversion = listed.conversion

  require lists(listed.outdoor, listed.wind, winds, conversion.degrees().lowest),
    listed.converts_to(picked)
  require block.values is :tenths(tenths) and tenths.conversion == conversion
  require is_noted(block, winds, conversion, mild), are_mild_from(mild, conversion.degrees(), limit)

  claim is_matched(block, picked, limit)

  if block.values is :tenths(tenths) {
    prove every at in 0..block.size() {
      model.is_above(tenths.degrees(at), limit)
        or has_match(picked, tenths.degrees(at), tenths.speed(at) else 0.0)
    } by {
      if tenths.outdoor[at] < mild {
        strongest = winds[tenths.outdoor[at] - conversion.degrees().lowest]
        prove strongest >= max(tenths.wind[at], 0)
        prove listed.outdoor.has(tenths.outdoor[at])
        if listed.outdoor.find(tenths.outdoor[at]) is some(pick) {
          prove listed.wind[pick] == strongest
          if tenths.wind[at] < strongest {
            conversion_keeps_order(conversion, tenths.wind[at], strongest)
          }

          prove picked.outdoor[pick] == tenths.degrees(at)
          prove picked.wind[pick] >= (tenths.speed(at) else 0.0)
        }
      }
    }
  }
}

proof fn stands_for_blocks(picked: Hours, blocks: [Block], limit: Degrees) {
  require are_real(picked.outdoor, picked.wind, blocks),
    every block in blocks { is_matched(block, picked, limit) }

  claim stands_for(picked, observed_in(blocks), limit)
}
