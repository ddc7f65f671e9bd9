// Why setting the lone winds aside, and adding them afterward, gives each hour its strongest wind.
part of partial

proof fn rows_are_accounted_for(observations: [Observation], rows: [Row]) {
  require weather.is_merged_from(observations, weather.observed_by(rows))

  claim account_for(observations, weather.lone_winds_in(rows), rows)
}

pub proof fn no_wind_is_left_out(
  found: Partial,
  observed: Weather,
  winds: [LoneWind],
  rows: [Row],
) {
  require weather.is_span_of(observed.span.first, observed.span.last, rows)
  require weather.is_merged_from(observed.observed(), weather.observed_by(rows))
  require identical(winds, weather.lone_winds_in(rows)), found.combines(observed, winds)

  claim found.is_made_of(rows)

  rows_are_accounted_for(observed.observed(), rows)
  weather.is_well_ordered(found.weather)
}
