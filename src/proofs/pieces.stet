// Steps in cutting a file into pieces, and in joining their weather.
part of pieces

// None of the pieces from position `from` on has a row before this hour.
spec fn start_from(pieces: [Partial?], from: Int, hour: Int) -> Bool {
  every at, piece in pieces {
    if at >= from and piece is some(found) { hour <= found.weather.span.first }
  }
}

// A wind is only left out if its hour has no temperature, and no later piece can give it one.
spec fn has_gathered(
  observations: [Observation],
  winds: [LoneWind],
  first: Int,
  last: Int,
  is_in_order: Bool,
  rows: [Row],
) -> Bool {
  spans(first, last, rows)
    and weather.come_from(observations, rows)
    and partial.winds_come_from(winds, rows)
    and every row in rows {
      partial.have_wind_of(observations, winds, row)
        or (is_in_order and row.hour < last and not weather.has_hour(observations, row.hour))
    }
}

proof fn gathers_piece(
  observations: [Observation],
  winds: [LoneWind],
  first: Int,
  last: Int,
  is_in_order: Bool,
  rows: [Row],
  piece: Partial,
  shared: [LoneWind],
  more: [Row],
) {
  spec span = piece.weather.span

  require has_gathered(observations, winds, first, last, is_in_order, rows), piece.is_made_of(more)
  require not is_in_order or last <= span.first
  require every lone in shared { piece.lone_winds.has(lone) }
  require every lone in piece.lone_winds {
    shared.has(lone) or (is_in_order and span.first < lone.hour < span.last)
  }

  claim has_gathered(
    observations + piece.weather.observed(),
    winds + shared,
    min(first, span.first),
    max(last, span.last),
    is_in_order,
    rows + more,
  )
}

proof fn gathered_is_whole(
  observations: [Observation],
  winds: [LoneWind],
  is_in_order: Bool,
  rows: [Row],
  joined: Weather,
  whole: Partial,
) {
  require has_gathered(observations, winds, joined.span.first, joined.span.last, is_in_order, rows)
  require weather.is_merged_from(joined.observed(), observations), whole.combines(joined, winds)

  claim whole.weather.is_made_of(rows)

  weather.is_well_ordered(joined)
}
