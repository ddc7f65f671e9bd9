// The terms that the claims about weather are stated in. They go from a Weather's observations to
// merging them, a file's rows, lone winds, and then counting hours.
part of weather

// The observations that the claims are about, however they're split into blocks.
pub spec fn Weather.observed(self) -> [Observation] { observed_in(@blocks) }

pub spec fn observed_in(blocks: [Block]) -> [Observation] {
  blocks.flat_map(block => block.observed())
}

pub spec fn is_ascending(observations: [Observation]) -> Bool {
  every later in 0..observations.size {
    every earlier in 0..later { observations[earlier].hour < observations[later].hour }
  }
}

pub spec fn has_hour(observations: [Observation], hour: Int) -> Bool {
  any observation in observations { observation.hour == hour }
}

// Even a calm counts for more than no wind speed at all.
pub spec fn is_as_windy(wind: Speed?, other: Speed?) -> Bool {
  other is none or (wind is not none and (wind else 0.0) >= (other else 0.0))
}

// Whether this is the same hour, at least as cold and at least as windy.
pub spec fn Observation.is_as_harsh(self, other: Observation) -> Bool {
  @hour == other.hour and @outdoor <= other.outdoor and is_as_windy(@wind, other.wind)
}

// Some observation of this row's hour is at least as cold and as windy.
pub spec fn has_as_harsh(observations: [Observation], row: Observation) -> Bool {
  any observation in observations { observation.is_as_harsh(row) }
}

// Some row of this observation's hour has its temperature, and some row has its wind.
pub spec fn is_drawn_from(observation: Observation, rows: [Observation]) -> Bool {
  (any row in rows {
    row.hour == observation.hour and row.outdoor == observation.outdoor
  })
    and any row in rows {
      row.hour == observation.hour and row.wind == observation.wind
    }
}

// No row is lost or made milder, and no hour or value is made up. So if `merged` has each hour
// once, it has that hour's lowest temperature and strongest wind.
pub spec fn is_merged_from(merged: [Observation], rows: [Observation]) -> Bool {
  (every row in rows { has_as_harsh(merged, row) })
    and every observation in merged { is_drawn_from(observation, rows) }
}

// A row with no temperature isn't an observation, but it may have a LoneWind.
pub spec fn Row.observed(self) -> [Observation] {
  if @outdoor is some(outdoor) { [Observation { hour: @hour, outdoor, wind: @wind }] } else { [] }
}

pub spec fn observed_by(rows: [Row]) -> [Observation] { rows.flat_map(row => row.observed()) }

// Whether these are the earliest and the latest of the rows' hours.
pub spec fn is_span_of(first: Int, last: Int, rows: [Row]) -> Bool {
  (every row in rows { first <= row.hour <= last })
    and (any row in rows { row.hour == first })
    and any row in rows { row.hour == last }
}

// No temperature is lost or made milder, and no hour or value is made up.
pub spec fn come_from(observations: [Observation], rows: [Row]) -> Bool {
  (every row in rows {
    if row.outdoor is some(outdoor) {
      any each in observations { each.hour == row.hour and each.outdoor <= outdoor }
    }
  })
    and every each in observations {
      (any row in rows { row.hour == each.hour and row.outdoor == each.outdoor })
        and any row in rows { row.hour == each.hour and row.wind == each.wind }
    }
}

// What any reader has to make of the rows that it finds. Each hour that has a temperature is there,
// with the lowest temperature and the strongest wind of all its rows.
pub spec fn Weather.is_made_of(self, rows: [Row]) -> Bool {
  is_span_of(@span.first, @span.last, rows) and come_from(@observed(), rows) and every row in rows {
    every each in @observed() { each.hour != row.hour or is_as_windy(each.wind, row.wind) }
  }
}

pub spec fn Row.lone_winds(self) -> [LoneWind] {
  if @outdoor is none and @wind is some(speed) { [LoneWind { hour: @hour, speed }] } else { [] }
}

pub spec fn lone_winds_in(rows: [Row]) -> [LoneWind] { rows.flat_map(row => row.lone_winds()) }

// Whether `after` is the strongest of `before` and the lone winds of this hour.
pub spec fn is_raised(after: Speed?, before: Speed?, hour: Int, winds: [LoneWind]) -> Bool {
  is_as_windy(after, before)
    and (every lone in winds { lone.hour != hour or is_as_windy(after, lone.speed) })
    and (after == before or any lone in winds { lone.hour == hour and after == lone.speed })
}

pub spec fn are_raised(after: [Observation], before: [Observation], winds: [LoneWind]) -> Bool {
  after.size == before.size and every at, each in after {
    each.hour == before[at].hour
      and each.outdoor == before[at].outdoor
      and is_raised(each.wind, before[at].wind, each.hour, winds)
  }
}

pub spec fn count_missing(observations: [Observation], first: Int, end: Int) -> Int {
  range_list(first, end).count(hour => not has_hour(observations, hour))
}

pub spec fn on_dates(observations: [Observation], dates: Dates) -> [Observation] {
  observations.filter(each => dates.includes(each.hour))
}

pub spec fn Weather.has_coverage(self, dates: Dates, coverage: Coverage) -> Bool {
  all = range_list(@span.first, @span.last + 1)
  coverage.hours == all.count(hour => dates.includes(hour) and has_hour(@observed(), hour))
    and coverage.missing
      == all.count(hour => dates.includes(hour) and not has_hour(@observed(), hour))
}
