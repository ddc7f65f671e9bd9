// A few thousand observations in time order, laid out for the SIMD loops. A block is small enough
// to stay in a core's cache, and different cores can work on different blocks.
import ./calendar { Dates }
import ./estimate { Hours }
import ./tenths { Tenths, blank }
import ./units { Degrees, Speed }
import ./weather { Hour, LoneWind, Observation, Span, are_raised, is_as_windy, is_raised, on_dates }

part proofs/block

// Consecutive hours that all have an observation. The first is at position `start` in its block.
pub data Run { first: Hour, start: u32, size: u32 } where size > 0, first + size <= Int.max_value()

pub fn Run.last(self) -> Hour { @first + @size - 1 }

pub fn Run.end(self) -> Size { @start + @size }

// How many positions the runs fill.
pub spec fn end_of(runs: [Run]) -> Int { runs.last()?.end() else 0 }

// The hour that the runs give to a position.
pub spec fn hour_at(runs: [Run], at: Int) -> Int {
  claim Int.min_value() <= result < Int.max_value()

  run = runs.last() else return 0
  if run.start <= at < run.end() {
    run.first + at - run.start
  } else {
    hour_at(runs[..runs.size - 1], at)
  }
}

// Adds `size` consecutive hours, which are later than those in `runs`.
pub inline fn add_hours(edit runs: List<Run>, first: Hour, size: u32) {
  spec start = end_of(old runs)
  claim end_of(runs) == start + size
  claim every at in 0..start + size {
    hour_at(runs, at) == if at < start { hour_at(old runs, at) } else { first + at - start }
  }

  if edit runs.last() is some(run) and run.last() + 1 == first {
    run.size += size
  } else {
    runs.push(Run { first, start: u32(runs.last()?.end() else 0), size })
  }
}

// Weather that needn't be in whole tenths.
pub type Floats { pub readonly hours: Hours, pub readonly has_wind: List<Bool> }
  where has_wind.size == hours.size()
  claim every at, wind in @hours.wind { @has_wind[at] or wind.bits() == 0 }

pub type Values = tenths(Tenths) | floats(Floats)

fn Values.size(self) -> Size {
  match self {
    :tenths(tenths) => tenths.outdoor.size
    :floats(floats) => floats.hours.size()
  }
}

fn Values.outdoor(self, at: Size) -> Degrees {
  require at < @size()

  claim never panics

  match self {
    :tenths(tenths) => tenths.degrees(at)
    :floats(floats) => floats.hours.outdoor[at]
  }
}

fn Values.wind(self, at: Size) -> Speed? {
  require at < @size()

  claim never panics

  match self {
    :tenths(tenths) => tenths.speed(at)
    :floats(floats) => if floats.has_wind[at] { floats.hours.wind[at] } else { none }
  }
}

pub data Block { runs: List<Run>, values: Values } where covers(runs, values.size())

// Whether the runs give an hour to each of `size` positions, in order. A block is never empty.
fn covers(runs: [Run], size: Size) -> Bool {
  claim if result {
    are_laid_out(runs) and runs.size > 0 and end_of(runs) == size
  }

  for at in 1..runs.size {
    (before, run) = (runs[at - 1], runs[at])
    if run.start != before.end() or run.first <= before.last() { return false }
  }

  runs.first()?.start == 0 and runs.last()?.end() == size
}

// What a block holds at one position, however its values are kept.
pub spec fn Block.observed_at(self, at: Int) -> Observation {
  require 0 <= at < @size()

  Observation { hour: hour_at(@runs, at), outdoor: @outdoor(at), wind: @wind(at) }
}

pub spec fn Block.observed(self) -> [Observation] {
  opaque

  claim result.size == @size()
  claim every at in 0..@size() { identical(result[at], @observed_at(at)) }

  range_list(0, @size()).map(at => @observed_at(at))
}

pub fn Block.of(observations: [Observation]) -> Block {
  require observations.size > 0
  require every at in 1..observations.size { observations[at - 1].hour < observations[at].hour }

  claim identical(result.observed(), observations)

  var runs = List<Run>()
  for at, observation in observations {
    invariant end_of(runs) == at
      and every done in 0..at { hour_at(runs, done) == observations[done].hour }

    add_hours(edit runs, observation.hour, 1)
  }

  hours = Hours {
    outdoor: observations.map(observation => observation.outdoor),
    wind: observations.map(observation => observation.wind_or_calm()),
  }

  has_wind = observations.map(observation => observation.wind is not none)
  Block { runs, values: :floats(Floats { hours, has_wind }) }
}

pub fn Block.size(self) -> Size { @values.size() }

pub fn Block.first_hour(self) -> Hour { @runs[0].first }

pub fn Block.last_hour(self) -> Hour { @runs[@runs.size - 1].last() }

pub fn Block.hours(self) -> Hours {
  claim result.size() == @size()
  claim every at, observation in @observed() {
    identical(result.outdoor[at], observation.outdoor)
      and identical(result.wind[at], observation.wind_or_calm())
  }

  match @values {
    :tenths(tenths) => tenths.hours()
    :floats(floats) => floats.hours
  }
}

pub fn Block.outdoor(self, at: Size) -> Degrees {
  require at < @size()

  claim never panics

  @values.outdoor(at)
}

fn Block.wind(self, at: Size) -> Speed? {
  require at < @size()

  claim never panics

  @values.wind(at)
}

pub inline fn Block.has_wind(self, at: Size) -> Bool {
  match @values {
    :tenths(tenths) => tenths.wind[at] != blank
    :floats(floats) => floats.has_wind[at]
  }
}

pub simd fn Block.windless_hours(self) -> Int {
  match @values {
    :tenths(tenths) => tenths.wind.count(wind => wind == blank)
    :floats(floats) => floats.has_wind.count(has_wind => not has_wind)
  }
}

// Returns how many of the observations are before this hour.
pub fn Block.position(self, hour: Hour) -> Size {
  claim result <= @size() and every at, each in @observed() { (at < result) == (each.hour < hour) }

  found = @runs.partition_point(each => each.last() < hour)
  proof hours_around_run(@runs, min(found, @runs.size - 1))
  run = @runs.get(found) else return @size()
  run.start + max(hour - run.first, 0)
}

pub fn Block.observation(self, at: Size) -> Observation {
  claim at < @size() and identical(result, @observed()[at])

  found = @runs.partition_point(each => each.end() <= at)
  run = @runs[found]
  proof hour_in_run(@runs, found, at)
  Observation { hour: run.first + at - run.start, outdoor: @outdoor(at), wind: @wind(at) }
}

pub fn Block.observations(self) -> List<Observation> {
  claim identical(result, @observed())

  List.filled_by(@size(), at => @observation(at))
}

// Returns the observations from position `start` up to `end`, or none if there aren't any.
pub fn Block.part(self, start: Size, end: Size) -> Block? {
  claim (result is none) == (start == end)
  claim if result is some(part) {
    start < end <= @size() and identical(part.observed(), @observed()[start..end])
  }

  if start == end { return none }

  var runs = List<Run>()
  for at, run in @runs {
    invariant end_of(runs) == max(min(end_of(@runs[..at]), end) - start, 0)
    invariant every done in 0..end_of(runs) { hour_at(runs, done) == hour_at(@runs, start + done) }

    prove every position in Int(run.start)..run.end() {
      hour_at(@runs, position) == run.first + position - run.start
    } by {
      hour_in_run(@runs, at, position)
    }

    (from, to) = (max(Int(run.start), start), min(run.end(), end))
    if from < to {
      add_hours(edit runs, run.first + from - run.start, u32(to - from))
    }
  }

  values: Values = match @values {
    :tenths(tenths) => :tenths(tenths.part(start, end))
    :floats(floats) => :floats(floats.part(start, end))
  }

  Block { runs, values }
}

// Returns the observations on these dates, with a block for each year that has any.
pub fn Block.parts_on(self, dates: Dates) -> List<Block> {
  spec observed = @observed()
  claim identical(weather.observed_in(result), on_dates(observed, dates))

  proof observations_ascend(self)
  spans = dates.spans_in(Span { first: @first_hour(), last: @last_hour() })

  var parts = List<Block>()
  spec var done = 0
  for at, span in spans {
    invariant 0 <= done <= observed.size
      and identical(weather.observed_in(parts), on_dates(observed[..done], dates))
    invariant every position, each in observed {
      (position < done) == (at > 0 and each.hour <= spans[at - 1].last)
    }

    (from, to) = (@position(span.first), @position(span.last + 1))
    proof keeps_one_stretch(observed, dates, done, from, to)
    if @part(from, to) is some(part) { parts.push(part) }
    spec done = to
  }

  proof keeps_one_stretch(observed, dates, done, observed.size, observed.size)
  parts
}

fn Floats.part(self, start: Size, end: Size) -> Floats {
  hours = Hours { outdoor: @hours.outdoor[start..end], wind: @hours.wind[start..end] }
  Floats { hours, has_wind: @has_wind[start..end] }
}

// Raises each hour's wind to the strongest of its lone winds, and passes over those of other hours.
pub fn Block.with_winds(take self, winds: [LoneWind]) -> Block {
  proved require winds.sorted((a, b) => a.hour < b.hour)

  claim are_raised(result.observed(), (old self).observed(), winds)

  var next = winds.partition_point(lone => lone.hour < @first_hour())
  Block { runs, values } = take self
  var raised = values
  proof hours_around_run(runs, 0)
  for at, run in runs {
    invariant 0 <= next <= winds.size and raised.is_raised_from(old @values, runs, winds[..next])

    proof hours_around_run(runs, at)
    while next < winds.size and winds[next].hour <= run.last() {
      invariant 0 <= next <= winds.size and raised.is_raised_from(old @values, runs, winds[..next])
      invariant every lone in winds[next..] { at == 0 or lone.hour > runs[at - 1].last() }

      lone = winds[next]
      if lone.hour >= run.first {
        raised.raise_wind(lone.hour - run.first + run.start, lone.speed)
      }

      next += 1
    }
  }

  proof hours_around_run(runs, runs.size - 1)
  Block { runs, values: raised }
}

// Tenths only turn into floats for a speed that they can't hold.
fn Values.raise_wind(edit self, at: Size, speed: Speed) {
  require at < @size()

  claim @size() == (old self).size()
  claim @wind(at)
    == if is_as_windy((old self).wind(at), speed) { (old self).wind(at) } else { speed }
  claim every other in 0..@size() {
    @outdoor(other) == (old self).outdoor(other)
      and (other == at or @wind(other) == (old self).wind(other))
  }

  if @wind(at) is some(wind) and wind >= speed { return }

  if edit self is :tenths(tenths) {
    if tenths.set_speed(at, speed) { return }
    self = :floats(Floats.of(tenths))
  }

  if edit self is :floats(floats) {
    floats.has_wind[at] = true
    floats.hours.wind[at] = speed
  }
}

fn Floats.of(tenths: Tenths) -> Floats {
  Floats { hours: tenths.hours(), has_wind: tenths.wind.map(wind => wind != blank) }
}
