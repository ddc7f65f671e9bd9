// Temperatures and wind speeds, in either system of units. A run works in the thermostat's units
// throughout, so that a whole degree is one that can be dialed.

// These ranges hold any weather that has been recorded on Earth, in either system.
pub type Degrees = F32 where -130.0 <= it <= 160.0
pub type Speed = F32 where 0.0 <= it <= 410.0

// What an archive writes for a temperature or a wind that it doesn't have, such as -99. It's
// matched with a cell's number before any conversion.
pub type Code = F64 where it.is_finite(), "has to be a finite number"

// A thermostat's setting, in whole degrees.
pub type Setting = Int where -130 <= it <= 160

// No weather is colder than this setting, so the heating never runs.
pub const heating_off: Setting = -130

pub table Units | degree: Str | speed: Str | freezing: F32 | usual_margin: F32
    | usual_highest: Setting {
  us     | "°F" | "mph"  | 32.0 | 5.0 | 90
  metric | "°C" | "km/h" | 0.0  | 3.0 | 32
}

pub const km_per_mile = 1.609344

// Converts a temperature to these units. Returns none for one that no weather has, such as the -999
// that archives write for a broken sensor.
pub fn Units.to_degrees(self, value: F64, given_in: Units) -> Degrees? {
  fahrenheit = if given_in is :us { value } else { value * 1.8 + 32.0 }
  if not (-130.0 <= fahrenheit <= 160.0) { return none }

  celsius = if given_in is :metric { value } else { (value - 32.0) / 1.8 }
  Degrees.of(F32(if self is :us { fahrenheit } else { celsius }))
}

// Converts a wind speed to these units. Returns none for one that no weather has.
pub fn Units.to_speed(self, value: F64, given_in: Units) -> Speed? {
  kmh = if given_in is :metric { value } else { value * km_per_mile }
  if not (0.0 <= kmh <= 410.0) { return none }

  mph = if given_in is :us { value } else { value / km_per_mile }
  Speed.of(F32(if self is :us { mph } else { kmh }))
}

expect Units.us.to_degrees(-40.0, :metric) == -40.0
expect Units.us.to_degrees(10.0, :metric) == 50.0
expect Units.metric.to_degrees(50.0, :us) == 10.0
expect Units.metric.to_degrees(-12.5, :metric) == -12.5
expect Units.metric.to_degrees(99.9, :metric) is none
expect Units.metric.to_degrees(-199.0, :us) is none
expect Units.metric.to_speed(10.0, :us) == 16.09344
expect Units.us.to_speed(16.09344, :metric) == 10.0
expect Units.us.to_speed(300.0, :us) is none
expect Units.us.to_speed(-1.0, :us) is none
