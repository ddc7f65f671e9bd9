// All that's known about the house, once its files have been read.
import ./clock { Zone }
import ./estimate { Hours }
import ./model { Exposure }
import ./readings { Spot }
import ./search { Goal }
import ./units { Setting, Units, heating_off }
import ./weather { Weather }
import ./words { one_place }

pub data House {
  units: Units,
  zone: Zone,
  weather: Weather,
  hours: Hours,  // The weather's observations, position for position.
  spots: List<Spot>,
  goal: Goal,
}

pub fn House.exposures(self) -> List<Exposure> { @spots.map(spot => spot.fit.exposure) }

// The time of the hour at this position.
pub fn House.time(self, at: Size) -> Text { @zone.format(@weather.observations[at].hour) }

pub fn House.dial(self, setting: Setting) -> Text {
  if setting == heating_off { "no heat" } else { "{setting} {@units.degree}" }
}

pub fn House.degrees(self, value: F32) -> Text { "{one_place(F64(value))} {@units.degree}" }
