fn Scale.accept(self, tenths: Int) -> F32? {
  if @lowest <= tenths <= @highest { @convert(i16(tenths)) } else { none }
}

test "every value is accepted and converted just as its text would be" {
  (given_in, wanted_in) = (each(Units.all), each(Units.all))
  for tenths in -1400..=4200 {
    value = F64(tenths) / 10.0
    expect degree_scale(given_in, wanted_in).accept(tenths) == wanted_in.to_degrees(value, given_in)
    expect speed_scale(given_in, wanted_in).accept(tenths) == wanted_in.to_speed(value, given_in)
  }
}

test "a converted value gives back its tenths, and one between two tenths doesn't" {
  (given_in, wanted_in) = (each(Units.all), each(Units.all))
  scale = each(degree_scale(given_in, wanted_in), speed_scale(given_in, wanted_in))
  for tenths in scale.lowest..=scale.highest {
    expect scale.tenths_of(scale.convert(tenths)) == tenths
    expect scale.tenths_of(scale.convert(tenths) + 0.01) is none
  }
}
