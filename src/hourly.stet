// Writes the estimates for every hour as CSV, for a spreadsheet.
import csv
import ./cost
import ./estimate
import ./house { House }
import ./units { Setting }

pub fn write<E>(house: House, setting: Setting, add: fn([u8]) fails E) {
  hours = house.weather.hours()
  costs = cost.hourly(hours.outdoor, setting, house.price())
  columns = house.exposures().map(exposure => estimate.temperatures(hours, exposure, setting))

  var out = csv.Writer.for_people(',', line_ending: :lf)
  (degree, speed) = (house.units.degree, house.units.speed)
  for heading in ["Time", "Outdoor {degree}", "Wind {speed}", "Cost $"] { out.write_cell(heading) }
  for spot in house.spots { out.write_cell("{spot.name} {degree}") }
  add(out.take_text())

  for at, observation in house.weather.observations() {
    out.write_cell(house.zone.format(observation.hour))
    out.write_cell(F64(observation.outdoor).to_fixed(2))
    out.write_cell(if observation.wind is some(wind) { F64(wind).to_fixed(2) } else { "" })
    out.write_cell(F64(costs[at]).to_fixed(4))
    for column in columns { out.write_cell(F64(column[at]).to_fixed(3)) }
    add(out.take_text())
  }
}
