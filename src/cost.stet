// What the heating costs: in each hour, in all of them, and in each winter.
import parallel
import time
import cpu/simd512
import ./block { Block }
import ./clock
import ./model
import ./units { Degrees, Setting }
import ./weather { Hour, Weather }

part proofs/cost

// What it costs to keep the house one degree above the outdoor air for a day. The top of the range
// is far beyond any house, and keeps an hour's cost inside an F32.
pub type Price = F32 where 0.0 <= it <= 1e9, "has to be from 0 to a billion"

// What an hour's cost is held to.
pub spec fn plain_cost(outdoor: F32, setting: Setting, price: Price) -> F64 {
  max(F64(setting) - F64(outdoor), 0.0) * F64(price) / 24.0
}

// Within 0.0001%, which leaves the rest of rule 4's 0.001% for adding up. The second term is for
// costs that are too small for an F32.
pub spec fn is_accurate(cost: F32, outdoor: F32, setting: Setting, price: Price) -> Bool {
  expected = plain_cost(outdoor, setting, price)
  (F64(cost) - expected).abs() <= expected * 1e-6 + 1e-30
}

pub simd fn hourly(outdoor: [Degrees], setting: Setting, price: Price) -> List<F32> {
  claim result.size == outdoor.size
  claim every at, cost in result { is_accurate(cost, outdoor[at], setting, price) }

  simd512.enable()
  outdoor.map(degrees => of_hour(degrees, setting, price))
}

pub inline fn of_hour(outdoor: F32, setting: Setting, price: Price) -> F32 {
  claim if -130.0 <= outdoor <= 160.0 {
    result >= 0.0 and is_accurate(result, outdoor, setting, price)
  }

  proof if -130.0 <= outdoor <= 160.0 { rounds_little(outdoor, setting, price) }
  model.lift_from(setting, outdoor) * (price / 24.0)
}

// Four AVX2 vectors of F64s.
const lanes = 16

// Adds up the cost of the observations from position `start` up to `end`, in F64, since an F32
// total of several decades would round small hours away. The lanes take the hours in turn, whatever
// block they're in, so the rounding doesn't depend on where the file was cut.
fn total(weather: Weather, start: Size, end: Size, setting: Setting, price: Price) -> F64 {
  rest_start = end - (end - start) % lanes
  var sums = [0.0; lanes], rest = 0.0
  weather.each_part(start, rest_start, (block, from, to) => {
    sums = add_costs(sums, block, from, to, setting, price)
  })

  weather.each_part(rest_start, end, (block, from, to) => {
    for at in from..to { rest += F64(of_hour(block.outdoor(at), setting, price)) }
  })

  sums.sum() + rest
}

// The sum whose turn is next comes first.
type Sums = [F64; lanes]

simd fn add_costs(
  sums: Sums,
  block: Block,
  start: Size,
  end: Size,
  setting: Setting,
  price: Price,
) -> Sums {
  simd512.enable()
  match block.values {
    :tenths(tenths) => {
      scale = tenths.conversion.degrees()
      add_in_turn(
        sums,
        tenths.outdoor[start..end],
        value => of_hour(scale.convert(value), setting, price),
      )
    }
    :floats(floats) =>
      add_in_turn(sums, floats.hours.outdoor[start..end], value => of_hour(value, setting, price))
  }
}

inline fn add_in_turn<T: Plain>(before: Sums, hours: [T], cost: fn(T) -> F32) -> Sums {
  var sums = before, at: Size = 0
  while at + lanes <= hours.size {
    // As one loop, this would be widened to F64 a lane at a time.
    var costs = [F32(0); lanes]
    for lane in 0..lanes { costs[lane] = cost(hours[at + lane]) }
    for lane in 0..lanes { sums[lane] += F64(costs[lane]) }
    at += lanes
  }

  // Indexing `sums` by a count that varies would keep it out of registers.
  var after = sums
  for lane, hour in hours[at..] { after[lane] += F64(cost(hour)) }
  after.rotate_left(hours.size - at)
  after
}

// A winter runs from July of `year` to the next June.
pub data Winter { year: Int, cost: F64 }

// `total` covers every hour. `winters` has only the full ones, since a file that starts in January
// would otherwise drag their average down.
pub data Bill { total: F64, winters: List<Winter> }

pub fn Bill.average_winter(self) -> F64? {
  if @winters.is_empty() { return none }
  @winters.sum(winter => winter.cost) / F64(@winters.size)
}

pub fn bill(weather: Weather, setting: Setting, price: Price) -> Bill {
  (overall, winters) = parallel.both_complete(
    () => total(weather, 0, weather.size(), setting, price),
    () => full_winters(weather, setting, price),
  )

  Bill { total: overall, winters }
}

fn full_winters(weather: Weather, setting: Setting, price: Price) -> List<Winter> {
  var winters = List<Winter>()
  for year in clock.date_of(weather.span.first).year..clock.date_of(weather.span.last).year {
    if not is_full_winter(weather, year) { continue }
    (start, end) = (month_start(year, 7), month_start(year + 1, 7))
    winters.push(Winter { year, cost: between(weather, start, end, setting, price) })
  }

  winters
}

// A full winter has nine tenths of its hours from December to February.
fn is_full_winter(weather: Weather, year: Int) -> Bool {
  is_full(weather, month_start(year, 12), month_start(year + 1, 3))
}

// The cost of the supplied hours from `start` up to `end`.
pub fn between(weather: Weather, start: Hour, end: Hour, setting: Setting, price: Price) -> F64 {
  total(weather, weather.position(start), weather.position(end), setting, price)
}

// Whether nine tenths of the hours from `start` up to `end` have a temperature.
pub fn is_full(weather: Weather, start: Hour, end: Hour) -> Bool {
  (weather.position(end) - weather.position(start)) * 10 >= (end - start) * 9
}

fn month_start(year: Int, month: Int) -> Hour {
  clock.start_of(time.Date.of(year, month, 1) else panic("the year is within the weather's"))
}
