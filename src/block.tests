import ./tenths { Conversion }

test "a block of tenths reads like one of floats" {
  conversion = Conversion { outdoor: :metric, wind: :us, thermostat: :us }
  packed = Block {
    runs: [Run { first: 5, start: 0, size: 2 }, Run { first: 9, start: 2, size: 1 }],
    values: :tenths(Tenths([-400, 0, 25], [15, blank, 0], conversion)),
  }

  observations = [
    Observation { hour: 5, outdoor: -40.0, wind: 1.5 },
    Observation { hour: 6, outdoor: 32.0, wind: none },
    Observation { hour: 9, outdoor: 36.5, wind: 0.0 },
  ]
  expect packed.observations() == observations[..]
  expect packed.part(1, 3)?.observations() == observations[1..].list()
  expect packed.hours() == Block.of(observations).hours()
  expect packed.windless_hours() == 1
}
