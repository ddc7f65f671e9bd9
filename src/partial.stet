// The weather of some of a file's rows, such as those in one piece.
import ./weather { LoneWind, Observation, Row, Weather, are_raised, come_from, is_as_windy }

part proofs/partial

// The lone winds are kept, since rows elsewhere in the file may give their hours a temperature.
pub data Partial { weather: Weather, lone_winds: List<LoneWind> }

pub spec fn Partial.is_made_of(self, rows: [Row]) -> Bool {
  @weather.is_made_of(rows) and account_for(@weather.observed(), @lone_winds, rows)
}

// Between them, the observations and the winds have all that the rows say, and nothing else.
pub spec fn account_for(observations: [Observation], winds: [LoneWind], rows: [Row]) -> Bool {
  come_from(observations, rows)
    and winds_come_from(winds, rows)
    and every row in rows { have_wind_of(observations, winds, row) }
}

pub spec fn winds_come_from(winds: [LoneWind], rows: [Row]) -> Bool {
  every lone in winds {
    any row in rows { row.hour == lone.hour and row.wind == lone.speed }
  }
}

pub spec fn have_wind_of(observations: [Observation], winds: [LoneWind], row: Row) -> Bool {
  row.wind is none
    or (any each in observations { each.hour == row.hour and is_as_windy(each.wind, row.wind) })
    or any lone in winds { lone.hour == row.hour and is_as_windy(lone.speed, row.wind) }
}

pub spec fn Partial.combines(self, observed: Weather, winds: [LoneWind]) -> Bool {
  @weather.span == observed.span
    and are_raised(@weather.observed(), observed.observed(), winds)
    and is_permutation(@lone_winds, winds)
}

// Gives the observed hours their lone winds, which may be in any order.
pub fn Partial.new(take observed: Weather, take lone_winds: List<LoneWind>) -> Partial {
  claim result.combines(old observed, old lone_winds)

  lone_winds.sort_by_int(lone => lone.hour)
  Partial { weather: observed.with_winds(lone_winds), lone_winds }
}
