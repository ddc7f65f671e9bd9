import ./cost { Price }
import ./estimate
import ./fit { Fit }
import ./model { Exposure }
import ./pieces
import ./readings { Spot }
import ./samples
import ./search { Goal }
import ./units { Units }
import ./weather { Observation, Span, Weather }

// The plain version, which leaves the numbers to `to_fixed` and the quotes to the csv library.
fn plain_text(house: House, setting: Setting) -> Text {
  observations = house.weather.observations()
  hours = Block.of(observations).hours()
  costs = cost.hourly(hours.outdoor, setting, house.price())
  columns = house.exposures().map(exposure => estimate.temperatures(hours, exposure, setting))

  var out = csv.Writer.for_people(',', line_ending: :lf)
  for at, observation in observations {
    out.write_cell(house.zone.format(observation.hour))
    out.write_cell(F64(observation.outdoor).to_fixed(2))
    out.write_cell(if observation.wind is some(wind) { F64(wind).to_fixed(2) } else { "" })
    out.write_cell(F64(costs[at]).to_fixed(4))
    for column in columns { out.write_cell(F64(column[at]).to_fixed(3)) }
    out.end_row()
  }

  heading(house) + out.take_text()
}

fn expect_plain_text(house: House, setting: Setting) {
  var written = List<u8>()
  periods = [Period { span: house.weather.span, setting }]
  write(house, periods, bytes => written.extend(bytes), each(7, 100))
  expect written.utf8_lossy() == plain_text(house, setting)
}

fn house_of(take weather: Weather, zone: Zone, exposures: [Exposure], price: Price) -> House {
  spots = exposures.map(exposure => Spot {
    name: "Bath",
    readings: [],
    fit: Fit { exposure, worst_miss: 0.0 },
  })

  House(:us, zone, weather, spots, Goal { limit: 37.0, highest: 90 }, price)
}

test "usual weather is printed as the plain version has it" (seed: u16, rows: u8, units: Units) {
  text = samples.weather_text(seed, 1 + rows / 2)
  weather = pieces.parse(text, samples.conventions(units), if seed % 2 == 0 { 150 } else { 10_000 })
    else panic("the weather is good")
  expect_plain_text(house_of(weather, :unstated, samples.exposures(seed, 3), 0.31), 55)
}

test "the ends of every range are printed as the plain version has them" (
  first: (i16, Degrees, Speed?),
  more: List<(i16, Degrees, Speed?)>,
  zone: Zone,
  exposures: List<Exposure>,
  price: Price,
  setting: Setting,
) {
  observations =
    (more + [first]).map(((hour, outdoor, wind)) => Observation { hour, outdoor, wind })
  weather = Weather(observations, Span { first: -32_768, last: 32_767 })
  expect_plain_text(house_of(weather, zone, exposures, price), setting)
}

test "a page grows to hold rows of the longest numbers" {
  observations = List.filled_by(200, hour => Observation { hour, outdoor: -130.0, wind: 410.0 })
  weather = Weather(observations, Span { first: 0, last: 200 })
  exposures = List.filled(5, Exposure { calm: 1.0, per_wind: 0.0 })
  expect_plain_text(house_of(weather, :utc, exposures, 1e9), 160)
}
