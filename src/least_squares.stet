// Finds the line of exposure against wind that has the least weighted squared error.

pub data Point { wind: F64, exposure: F64, weight: F64 }

// Neither is ever negative, or noise could make a cold night or a gale seem to warm the pipe.
pub data Line { calm: F64, per_wind: F64 }

fn Line.at(self, wind: F64) -> F64 { @calm + @per_wind * wind }

// All that a line's error needs of some points. The last three are weighted sums of the products of
// their distances from the means, which lose less to rounding than plain sums do.
pub type Summary {
  weight: F64 = 0.0,
  mean_wind: F64 = 0.0,
  mean_exposure: F64 = 0.0,
  wind_squares: F64 = 0.0,
  exposure_squares: F64 = 0.0,
  cross_products: F64 = 0.0,
}

pub fn Summary.of(points: [Point]) -> Summary {
  var summary = Summary {}
  for point in points { summary.add(point) }
  summary
}

// This is Welford's update.
fn Summary.add(edit self, point: Point) {
  (wind, exposure) = (point.wind - @mean_wind, point.exposure - @mean_exposure)
  share = point.weight / (@weight + point.weight)
  @wind_squares += @weight * share * wind * wind
  @exposure_squares += @weight * share * exposure * exposure
  @cross_products += @weight * share * wind * exposure
  @mean_wind += share * wind
  @mean_exposure += share * exposure
  @weight += point.weight
}

// The line's squared error, with no cap.
fn Summary.error(self, line: Line) -> F64 {
  @exposure_squares
    - 2.0 * line.per_wind * @cross_products
    + line.per_wind.powi(2) * @wind_squares
    + @weight * (line.at(@mean_wind) - @mean_exposure).powi(2)
}

// The slope of the best line that has this exposure in this wind. Some point needs another wind.
fn Summary.slope_through(self, wind: F64, exposure: F64) -> F64 {
  (run, rise) = (wind - @mean_wind, exposure - @mean_exposure)
  (@cross_products + @weight * run * rise) / (@wind_squares + @weight * run * run)
}

// Returns the best line, with no cap.
pub fn Summary.best_line(self) -> Line {
  if @cross_products <= 0.0 {
    return Line { calm: max(@mean_exposure, 0.0), per_wind: 0.0 }
  }

  per_wind = @cross_products / @wind_squares
  calm = @mean_exposure - per_wind * @mean_wind
  if calm >= 0.0 { return Line { calm, per_wind } }
  Line { calm: 0.0, per_wind: max(@slope_through(0.0, 0.0), 0.0) }
}

// Returns the best line that's just 1 in this wind, which is stronger than any of the points'.
fn Summary.best_line_to_cap(self, wind: F64) -> Line {
  rise = (@slope_through(wind, 1.0) * wind).clamp(0.0, 1.0)
  Line { calm: 1.0 - rise, per_wind: rise / wind }
}

// A line, and the root of its mean squared error once it's capped.
data Candidate { line: Line, miss: F64 }

// Storing a reading in F32s can move it by this many degrees, which mustn't break a tie.
const rounding = 1e-5

// Returns the line that's best once it's capped at 1, or of several, the one with the least
// `per_wind`. Its `calm` is at most 1. The points need two different winds.
//
// The cap gives the error several valleys, so this tries each place where a line could reach it,
// from one wind up to the next. The windier points are then at the cap whatever the line is, and
// the calmer ones are an ordinary least squares. So the best there is the calmer points' own line,
// or else one that reaches the cap in just one of the two winds.
pub fn best_capped_line(take points: List<Point>) -> Line {
  points.sort_by(point => point.wind)
  cap = Line { calm: 1.0, per_wind: 0.0 }
  all_at_cap = Summary.of(points).error(cap)

  var calmer = Summary {}, candidates = List<Candidate>()
  for at, point in points {
    calmer.add(point)
    next_wind = points.get(at + 1)?.wind
    if next_wind == point.wind { continue }

    windier_at_cap = all_at_cap - calmer.error(cap)
    for line in calmer.lines_to_try(point.wind, next_wind) {
      error = max(calmer.error(line) + windier_at_cap, 0.0)  // A perfect fit may round to below 0.
      candidates.push(Candidate { line, miss: (error / F64(points.size)).sqrt() })
    }
  }

  least = candidates.map(each => each.miss).min() else panic("two winds give a line to try")
  candidates.filter(each => each.miss <= least + rounding).min_by(each => each.line.per_wind)?.line
    else panic("the best candidate ties with itself")
}

// Each of these is at most 1 in the points' strongest wind, and at least 1 in the next, if any.
fn Summary.lines_to_try(self, strongest_wind: F64, next_wind: F64?) -> List<Line> {
  own = @best_line()
  var lines: List<Line> = if own.at(strongest_wind) <= 1.0 { [own] } else { [] }
  if next_wind is some(wind) {
    lines.retain(line => line.at(wind) >= 1.0)
    lines.push(@best_line_to_cap(wind))
  }

  lines
}
