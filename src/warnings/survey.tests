// Drawn houses, for comparing the warnings with plain models that use none of the program's
// arithmetic.
import random
import ../csv_files { ReadingLine, WeatherLine }
import ../house { House }
import ../readings
import ../report
import ../samples
import ../search { Goal }
import ../units { Setting, Units }
import ../weather_file

pub data Air { hour: Int, outdoor: F64, wind: F64 }
pub data Taken { air: Air, indoor: F64, pipe: F64 }

// Each spot is named for its position.
pub data Survey { units: Units, limit: F64, hours: List<Air>, spots: List<List<Taken>> }

pub fn pick(edit rng: random.Rng, choices: [F64]) -> F64 { choices[rng.below(choices.size)] }

// The values often tie or lie on a limit. Some pipes are warmer than the house, and some are colder
// than outdoors. Every spot has readings in hours 0 and 1, whose winds differ, so none is refused.
pub fn any_survey(seed: u16, units: Units, spot_count: Size = 2) -> Survey {
  var rng = random.new(seed)
  limit = if units is :us { 37.0 } else { 3.0 }
  coldest = limit + pick(edit rng, [-17.3, -8.0, -0.7, 0.5])
  hours = List.filled_by(4, hour => Air {
    hour,
    outdoor: coldest + pick(edit rng, [0.0, 0.0, 1.7, 9.0]),
    wind: if hour == 0 { 0.2 } else { pick(edit rng, [3.2, 5.1, 5.2, 8.1, 8.2, 11.2]) },
  })

  spots = List.filled_by(spot_count, _ => {
    usual_share = pick(edit rng, [0.1, 0.25, 0.5])
    var taken = List.filled_by(2 + rng.below(4), at => {
      air = hours[if at < 2 { at } else { rng.below(4) }]
      gap = pick(edit rng, [5.0, 9.9, 10.0, 17.9, 18.0, 40.0])
      share = if rng.below(3) > 0 { usual_share } else { pick(edit rng, [-0.1, 0.2, 0.6, 1.2]) }
      Taken { air, indoor: air.outdoor + gap, pipe: air.outdoor + gap * (1.0 - share) }
    })

    taken.rotate_left(rng.below(taken.size))
    taken
  })

  Survey { units, limit, hours, spots }
}

pub fn Air.time(self) -> Text { csv_files.time(@hour) }

fn Survey.weather_text(self) -> Text {
  lines = @hours.map(air => WeatherLine {
    hour: air.hour,
    outdoor: air.outdoor.round_to(1),
    wind: air.wind,
  })

  csv_files.weather(lines, @units, @units)
}

fn Survey.readings_text(self) -> Text {
  var lines = List<ReadingLine>()
  for name, spot in @spots {
    for taken in spot {
      (indoor, pipe) = (taken.indoor.round_to(1), taken.pipe.round_to(3))
      lines.push(ReadingLine { hour: taken.air.hour, spot: "{name}", indoor, pipe })
    }
  }

  csv_files.readings(lines, @units, @units)
}

// Returns the recommended setting and the report.
pub fn Survey.run(self, highest: Setting = 90) -> (Setting?, Text) {
  weather = weather_file.parse(@weather_text(), samples.conventions(@units))
  spots = readings.parse(@readings_text()).fit_spots(weather)
  house = House(@units, :unstated, weather, spots, Goal { limit: F32(@limit), highest }, none)
  advised = house.advise()
  (advised.setting, report.report(house, advised, 50))
}

// Leaves out the warnings on the offer after insulating, which have tests of their own.
pub fn warnings_about(name: Int, text: Str) -> List<Str> {
  text.lines()
    .filter(line => not line.contains(" at the setting after insulating, "))
    .filter_map(line => line.strip_prefix("Warning about {name}: "))
}
