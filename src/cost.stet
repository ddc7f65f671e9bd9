// What the heating costs: in each hour, in all of them, and in each winter.
import time
import ./clock
import ./estimate { Hours }
import ./model
import ./units { Setting }
import ./weather { Hour, Weather }

// What it costs to keep the house one degree above the outdoor air for a day. The top of the range
// is far beyond any house, and keeps an hour's cost inside an F32.
pub type Price = F32 where 0.0 <= it <= 1e9, "has to be from 0 to a billion"

pub simd fn hourly(hours: Hours, setting: Setting, price: Price) -> List<F32> {
  per_degree_hour = price / 24.0
  var costs = List.filled(hours.size(), F32(0))
  for at, outdoor in hours.outdoor { costs[at] = model.lift(setting, outdoor) * per_degree_hour }
  costs
}

// Four AVX2 vectors of F64s.
const lanes = 16

// This adds in F64, since an F32 total of several decades would round small hours away.
simd fn total(costs: [F32]) -> F64 {
  var sums = [0.0; lanes], at: Size = 0
  while at + lanes <= costs.size {
    for lane in 0..lanes { sums[lane] += F64(costs[at + lane]) }
    at += lanes
  }

  sums.sum() + costs[at..].sum(cost => F64(cost))
}

// A winter runs from July of `year` to the next June.
pub data Winter { year: Int, cost: F64 }

// `total` covers every hour. `winters` has only the full ones, since a file that starts in January
// would otherwise drag their average down.
pub data Bill { total: F64, winters: List<Winter> }

pub fn Bill.average_winter(self) -> F64? {
  if @winters.is_empty() { return none }
  @winters.sum(winter => winter.cost) / F64(@winters.size)
}

pub fn bill(weather: Weather, hours: Hours, setting: Setting, price: Price) -> Bill {
  require hours.size() == weather.size()

  costs = hourly(hours, setting, price)
  var winters = List<Winter>()
  for year in clock.date_of(weather.span.first).year..clock.date_of(weather.span.last).year {
    if not is_full_winter(weather, year) { continue }
    start = weather.position(month_start(year, 7))
    end = weather.position(month_start(year + 1, 7))
    winters.push(Winter { year, cost: total(costs[start..end]) })
  }

  Bill { total: total(costs), winters }
}

// A full winter has nine tenths of its hours from December to February.
fn is_full_winter(weather: Weather, year: Int) -> Bool {
  (start, end) = (month_start(year, 12), month_start(year + 1, 3))
  (weather.position(end) - weather.position(start)) * 10 >= (end - start) * 9
}

fn month_start(year: Int, month: Int) -> Hour {
  clock.start_of(time.Date.of(year, month, 1) else panic("the year is within the weather's"))
}
