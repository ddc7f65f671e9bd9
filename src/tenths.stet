// Weather as nearly every archive gives it, in tenths of the file's own units. That takes half the
// memory of F32s, and has so few different temperatures that a table can be indexed by them.
import cpu/simd512
import ./estimate { Hours }
import ./units { Degrees, Speed, Units, km_per_mile }

// The tenths from `lowest` to `highest` are those that Units.to_degrees or Units.to_speed accepts.
// For each of them, `convert` gives the very F32 that it does, which the tests check one by one.
pub data Scale { lowest: i16, highest: i16, shift: F64, factor: F64 }

inline fn Scale.convert(self, tenths: i16) -> F32 { F32((F64(tenths) + @shift) * @factor) }

table degree_scale(given_in: Units, wanted_in: Units) -> Scale {
  :us     | :us     => Scale { lowest: -1300, highest: 1600, shift: 0.0, factor: 0.1 }
  :us     | :metric => Scale { lowest: -1300, highest: 1600, shift: -320.0, factor: 1.0 / 18.0 }
  :metric | :us     => Scale { lowest: -900, highest: 711, shift: 320.0 / 1.8, factor: 0.18 }
  :metric | :metric => Scale { lowest: -900, highest: 711, shift: 0.0, factor: 0.1 }
}

table speed_scale(given_in: Units, wanted_in: Units) -> Scale {
  :us     | :us     => Scale { lowest: 0, highest: 2547, shift: 0.0, factor: 0.1 }
  :us     | :metric => Scale { lowest: 0, highest: 2547, shift: 0.0, factor: 0.1 * km_per_mile }
  :metric | :us     => Scale { lowest: 0, highest: 4100, shift: 0.0, factor: 0.1 / km_per_mile }
  :metric | :metric => Scale { lowest: 0, highest: 4100, shift: 0.0, factor: 0.1 }
}

// The units of the file's two columns, and those that the estimates are in.
pub data Conversion { outdoor: Units, wind: Units, thermostat: Units }

pub fn Conversion.degrees(self) -> Scale { degree_scale(@outdoor, @thermostat) }

pub fn Conversion.speed(self) -> Scale { speed_scale(@wind, @thermostat) }

// A cell with no value. It's below every wind, so the stronger of two winds is the larger number.
pub const blank: i16 = -32_768

// Only a wind can be `blank`.
pub data Tenths { outdoor: List<i16>, wind: List<i16>, conversion: Conversion }
  where outdoor.size == wind.size

pub fn Tenths.degrees(self, at: Size) -> Degrees { @conversion.degrees().convert(@outdoor[at]) }

pub fn Tenths.speed(self, at: Size) -> Speed? {
  if @wind[at] == blank { none } else { @conversion.speed().convert(@wind[at]) }
}

pub simd fn Tenths.all_degrees(self, start: Size, end: Size) -> List<Degrees> {
  simd512.enable()
  degrees = @conversion.degrees()
  @outdoor[start..end].map(tenths => degrees.convert(tenths))
}

pub simd fn Tenths.hours(self) -> Hours {
  simd512.enable()
  speed = @conversion.speed()
  Hours {
    outdoor: @all_degrees(0, @outdoor.size),
    wind: @wind.map(tenths => speed.convert(if tenths == blank { 0 } else { tenths })),
  }
}

pub fn Tenths.part(self, start: Size, end: Size) -> Tenths {
  Tenths { outdoor: @outdoor[start..end], wind: @wind[start..end], conversion: @conversion }
}
