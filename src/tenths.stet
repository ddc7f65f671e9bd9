// Weather as nearly every archive gives it, in tenths of the file's own units. That takes half the
// memory of F32s, and has so few different temperatures that a table can be indexed by them.
import cpu/simd512
import ./estimate { Hours }
import ./units { Degrees, Speed, Units, km_per_mile }

part proofs/tenths

// The tenths from `lowest` to `highest` are those that Units.to_degrees or Units.to_speed accepts.
// For each of them, `convert` gives the very F32 that it does.
pub data Scale { lowest: i16, highest: i16, formula: Formula }

pub fn Scale.has(self, tenths: i16) -> Bool { @lowest <= tenths <= @highest }

pub inline fn Scale.convert(self, tenths: i16) -> F32 { @formula.apply(F32(tenths)) }

// Returns the tenths that convert to just this value, if there are any.
fn Scale.tenths_of(self, value: F32) -> i16? {
  claim if result is some(tenths) { @has(tenths) and @convert(tenths) == value }

  nearest = ((value / @formula.factor - @formula.plus) / @formula.times).round()
  tenths = try i16.of(try nearest.to_int())
  if @has(tenths) and @convert(tenths) == value { tenths } else { none }
}

// `(tenths * times + plus) * factor`. The sum is a whole number, and the factor is split over two
// F32s, so that the only rounding to speak of is the last.
data Formula { times: F32, plus: F32, factor: F32, rest_of_factor: F32 }

fn Formula.new(times: F32, plus: F32, factor: F64) -> Formula {
  Formula { times, plus, factor: F32(factor), rest_of_factor: F32(factor - F64(F32(factor))) }
}

inline fn Formula.apply(self, tenths: F32) -> F32 {
  whole = tenths.mul_add(@times, @plus)
  whole.mul_add(@factor, whole * @rest_of_factor)
}

const unconverted = Formula(1.0, 0.0, 0.1)
const to_celsius = Formula(1.0, -320.0, 1.0 / 18.0)
const to_fahrenheit = Formula(18.0, 3200.0, 0.01)
const to_kmh = Formula(1.0, 0.0, 0.1 * km_per_mile)
const to_mph = Formula(1.0, 0.0, 0.1 / km_per_mile)

table degree_scale(given_in: Units, wanted_in: Units) -> Scale {
  :us     | :us     => Scale { lowest: -1300, highest: 1600, formula: unconverted }
  :us     | :metric => Scale { lowest: -1300, highest: 1600, formula: to_celsius }
  :metric | :us     => Scale { lowest: -900, highest: 711, formula: to_fahrenheit }
  :metric | :metric => Scale { lowest: -900, highest: 711, formula: unconverted }
}

table speed_scale(given_in: Units, wanted_in: Units) -> Scale {
  :us     | :us     => Scale { lowest: 0, highest: 2547, formula: unconverted }
  :us     | :metric => Scale { lowest: 0, highest: 2547, formula: to_kmh }
  :metric | :us     => Scale { lowest: 0, highest: 4100, formula: to_mph }
  :metric | :metric => Scale { lowest: 0, highest: 4100, formula: unconverted }
}

// The units of the file's two columns, and those that the estimates are in.
pub data Conversion { outdoor: Units, wind: Units, thermostat: Units }

pub fn Conversion.degrees(self) -> Scale { degree_scale(@outdoor, @thermostat) }

pub fn Conversion.speed(self) -> Scale { speed_scale(@wind, @thermostat) }

// The plain reader would accept these tenths too, and would convert them to the same value.
pub proof fn converts_as_units_do(conversion: Conversion, tenths: i16) {
  spec value = F64(tenths) / 10.0
  claim if conversion.degrees().has(tenths) {
    conversion.thermostat.to_degrees(value, conversion.outdoor)
      == conversion.degrees().convert(tenths)
  }

  claim if conversion.speed().has(tenths) {
    conversion.thermostat.to_speed(value, conversion.wind) == conversion.speed().convert(tenths)
  }

  was_tried(conversion, tenths)
}

pub proof fn calm_stays_calm(conversion: Conversion) {
  claim identical(conversion.speed().convert(0), 0.0)

  was_tried(conversion, 0)
}

// More tenths convert to a larger value, so the two can be compared in place of each other.
pub proof fn conversion_keeps_order(conversion: Conversion, less: i16, more: i16) {
  require less < more
  decreases Int(more) - less

  claim conversion.degrees().rises(less, more) and conversion.speed().rises(less, more)

  was_tried(conversion, more)
  if less < more - 1 { conversion_keeps_order(conversion, less, more - 1) }
}

pub fn Scale.rises(self, from: i16, to: i16) -> Bool {
  not (@has(from) and @has(to)) or @convert(from) < @convert(to)
}

// A cell with no value. It's below every wind, so the stronger of two winds is the larger number.
pub const blank: i16 = -32_768

pub spec fn Scale.has_or_is_blank(self, tenths: i16) -> Bool { tenths == blank or @has(tenths) }

// Only a wind can be `blank`.
pub spec fn Conversion.accepts(self, outdoor: [i16], wind: [i16]) -> Bool {
  (every tenths in outdoor { @degrees().has(tenths) })
    and every tenths in wind { @speed().has_or_is_blank(tenths) }
}

pub type Tenths {
  pub readonly outdoor: List<i16>,
  pub readonly wind: List<i16>,
  pub readonly conversion: Conversion,
} where outdoor.size == wind.size
  // No impossible temperature or wind is ever kept.
  claim @conversion.accepts(@outdoor, @wind)

pub fn Tenths.new(take outdoor: List<i16>, take wind: List<i16>, conversion: Conversion) -> Tenths {
  proved require conversion.accepts(outdoor, wind)

  Tenths { outdoor, wind, conversion }
}

pub fn Conversion.to_degrees(self, tenths: i16) -> Degrees {
  proved require @degrees().has(tenths)

  claim never panics

  @degrees().convert(tenths)
}

pub fn Conversion.to_speed(self, tenths: i16) -> Speed? {
  proved require @speed().has_or_is_blank(tenths)

  claim never panics

  proof converts_as_units_do(self, tenths)
  if tenths == blank { none } else { @speed().convert(tenths) }
}

pub fn Tenths.degrees(self, at: Size) -> Degrees { @conversion.to_degrees(@outdoor[at]) }

pub fn Tenths.speed(self, at: Size) -> Speed? { @conversion.to_speed(@wind[at]) }

// Returns false, and changes nothing, if the speed isn't a whole number of tenths.
pub fn Tenths.set_speed(edit self, at: Size, speed: Speed) -> Bool {
  tenths = @conversion.speed().tenths_of(speed) else return false
  @wind[at] = tenths
  true
}

// An hour with no wind is calm.
pub spec fn Tenths.converts_to(self, hours: Hours) -> Bool {
  hours.size() == @outdoor.size and every at in 0..@outdoor.size {
    identical(hours.outdoor[at], @degrees(at)) and identical(hours.wind[at], @speed(at) else 0.0)
  }
}

pub simd fn Tenths.hours(self) -> Hours {
  claim @converts_to(result)

  simd512.enable()
  (degrees, speed) = (@conversion.degrees(), @conversion.speed())
  proof calm_stays_calm(@conversion)
  Hours {
    outdoor: @outdoor.map(tenths => degrees.convert(tenths)),
    wind: @wind.map(tenths => speed.convert(if tenths == blank { 0 } else { tenths })),
  }
}

pub fn Tenths.part(self, start: Size, end: Size) -> Tenths {
  Tenths { outdoor: @outdoor[start..end], wind: @wind[start..end], conversion: @conversion }
}
