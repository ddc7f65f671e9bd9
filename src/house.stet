// All that's known about the house, once its files have been read.
import ./clock { Zone }
import ./cost { Bill, Price }
import ./estimate { Hours }
import ./model { Exposure }
import ./readings { Spot }
import ./search { Goal }
import ./units { Setting, Units, heating_off }
import ./weather { Weather }
import ./words { one_place }

pub data House {
  units: Units,
  zone: Zone,
  weather: Weather,
  harshest: Hours,  // A setting is safe in these hours just if it's safe in all the weather.
  spots: List<Spot>,
  goal: Goal,
  given_price: Price?,
}

pub fn House.exposures(self) -> List<Exposure> { @spots.map(spot => spot.fit.exposure) }

pub fn House.price(self) -> Price { @given_price else assumed_price(@units) }

// About $1,750 a year for a house that's lived in, in a cold climate.
table assumed_price(units: Units) -> Price {
  :us     => 0.25
  :metric => 0.45
}

pub fn House.bill(self, setting: Setting) -> Bill { cost.bill(@weather, setting, @price()) }

pub fn House.dial(self, setting: Setting) -> Text {
  if setting == heating_off { "no heat" } else { "{setting} {@units.degree}" }
}

pub fn House.degrees(self, value: F32) -> Text { "{one_place(F64(value))} {@units.degree}" }
