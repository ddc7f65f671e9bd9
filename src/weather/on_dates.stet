// Picks out and counts the weather on a trip's dates.
part of weather

// Returns just the observations on these dates, from every year. The span stays as it is.
pub fn Weather.on(self, dates: Dates) -> Weather {
  claim result.span == @span and identical(result.observed(), on_dates(@observed(), dates))

  var parts = List<Block>()
  for at, block in @blocks {
    invariant identical(observed_in(parts), on_dates(observed_in(@blocks[..at]), dates))

    parts.append(block.parts_on(dates))
  }

  Weather.of_ordered(parts, @span)
}

// How many hours have a temperature, and how many are missing.
pub data Coverage { hours: Size, missing: Int }

pub fn Weather.coverage(self, dates: Dates) -> Coverage {
  claim @has_coverage(dates, result)

  picked = @on(dates)
  proof {
    is_well_ordered(picked)
    each_observation_fills_one_hour(picked.observed(), @span.first, @span.last + 1)
    counts_on_dates(@observed(), dates, @span.first, @span.last + 1)
  }

  Coverage { hours: picked.size(), missing: dates.hours_in(@span) - picked.size() }
}
