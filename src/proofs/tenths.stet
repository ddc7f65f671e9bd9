// There are few enough tenths for the build to try every one, in every choice of units.
part of tenths

// Every scale lies within these.
const least_tenths = -1300
const most_tenths = 4100

type Tried = i16 where least_tenths <= it <= most_tenths

fn Conversion.is_sound_at(self, tenths: Tried) -> Bool {
  (value, degrees, speed) = (F64(tenths) / 10.0, @degrees(), @speed())
  (not degrees.has(tenths) or @thermostat.to_degrees(value, @outdoor) == degrees.convert(tenths))
    and (not speed.has(tenths) or @thermostat.to_speed(value, @wind) == speed.convert(tenths))
    and degrees.rises(tenths - 1, tenths)
    and speed.rises(tenths - 1, tenths)
    and speed.convert(0).bits() == 0
}

fn Conversion.is_sound(self) -> Bool {
  claim if result {
    every tenths: Tried { @is_sound_at(tenths) }
  }

  every tenths in least_tenths..most_tenths + 1 { @is_sound_at(i16(tenths)) }
}

// A proof knows a constant's value and its type's claims, but not how it was worked out.
type Verdict { has_passed: Bool }
  claim if @has_passed {
    every conversion: Conversion { conversion.is_sound() }
  }

fn try_every_conversion() -> Verdict {
  Verdict { has_passed: are_sound_for(:us) and are_sound_for(:metric) }
}

fn are_sound_for(thermostat: Units) -> Bool {
  Conversion { outdoor: :us, wind: :us, thermostat }.is_sound()
    and Conversion { outdoor: :us, wind: :metric, thermostat }.is_sound()
    and Conversion { outdoor: :metric, wind: :us, thermostat }.is_sound()
    and Conversion { outdoor: :metric, wind: :metric, thermostat }.is_sound()
}

const verdict = try_every_conversion()

proof fn was_tried(conversion: Conversion, tenths: i16) {
  claim if least_tenths <= tenths <= most_tenths { conversion.is_sound_at(tenths) }

  passed_means_sound(verdict, conversion)
}

proof fn passed_means_sound(found: Verdict, conversion: Conversion) {
  require found.has_passed

  claim conversion.is_sound()
}
