// Why setting the lone winds aside, and adding them afterward, gives each hour its strongest wind.
part of partial

pub proof fn rows_are_accounted_for(observations: [Observation], rows: [Row]) {
  require weather.is_merged_from(observations, weather.observed_by(rows))

  claim account_for(observations, weather.lone_winds_in(rows), rows)
}

proof fn merging_loses_nothing(
  merged: [Observation],
  before: [Observation],
  winds: [LoneWind],
  rows: [Row],
) {
  require account_for(before, winds, rows), weather.is_merged_from(merged, before)

  claim account_for(merged, winds, rows)
}

pub proof fn accounts_for_more(
  before: [Observation],
  winds: [LoneWind],
  rows: [Row],
  more: [Row],
  after: [Observation],
) {
  spec added = weather.observed_by(more)

  require account_for(before, winds, rows), weather.is_merged_from(after, before + added)
  require every row in more { row.outdoor is not none }

  claim account_for(after, winds, rows + more)

  merging_loses_nothing(after, before + added, winds, rows + more)
}

// A row with no temperature can be merged into the last observation, if that's of the same hour.
pub proof fn accounts_for_repeat(
  before: [Observation],
  winds: [LoneWind],
  rows: [Row],
  row: Row,
  merged: Observation,
) {
  require account_for(before, winds, rows), row.outdoor is none
  require before.last() is some(last)
    and last.hour == row.hour
    and merged == weather.harsher(last, Observation { ..last, wind: row.wind })

  claim account_for(before[..before.size - 1] + [merged], winds, rows + [row])
}

pub proof fn no_wind_is_left_out(
  found: Partial,
  observed: Weather,
  winds: [LoneWind],
  rows: [Row],
) {
  require weather.is_span_of(observed.span.first, observed.span.last, rows)
  require account_for(observed.observed(), winds, rows), found.combines(observed, winds)

  claim found.is_made_of(rows)

  weather.is_well_ordered(found.weather)
}
