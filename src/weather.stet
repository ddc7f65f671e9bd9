// Puts weather observations in order, one for each hour, and finds the hours that have none.
import ./estimate { Hours }
import ./units { Degrees, Speed }

// Whole hours since 1970 began.
pub type Hour = Int

pub data Observation { hour: Hour, outdoor: Degrees, wind: Speed? }

// An hour with no wind speed is estimated as calm. Leaving it out could hide the coldest hour.
fn Observation.wind_or_calm(self) -> Speed { @wind else 0.0 }

// A run of hours, with both ends included.
pub data Span { first: Hour, last: Hour } where first <= last

pub fn Span.size(self) -> Int { @last - @first + 1 }

pub spec fn is_ascending(observations: [Observation]) -> Bool {
  every later in 0..observations.size {
    every earlier in 0..later { observations[earlier].hour < observations[later].hour }
  }
}

pub spec fn has_hour(observations: [Observation], hour: Int) -> Bool {
  any observation in observations { observation.hour == hour }
}

pub type Weather {
  pub readonly span: Span,  // From the file's earliest row to its latest, even if those are blank.
  pub readonly observations: List<Observation>,
}
  claim is_ascending(@observations)
  claim every observation in @observations { @span.first <= observation.hour <= @span.last }

// The observations may be in any order, and several may be in one hour.
pub fn Weather.new(take observations: List<Observation>, span: Span) -> Weather {
  require observations.all(observation => span.first <= observation.hour <= span.last)

  // No hour is lost, and none is made up.
  claim result.span == span
  claim every hour: Int {
    has_hour(result.observations, hour) == has_hour(old observations, hour)
  }

  observations.sort_by_int(observation => observation.hour)
  Weather { span, observations: one_for_each_hour(observations) }
}

// An hour that's observed more than once gets its lowest temperature and its strongest wind.
fn one_for_each_hour(sorted: [Observation]) -> List<Observation> {
  proved require sorted.sorted((a, b) => a.hour < b.hour)

  claim is_ascending(result)
  claim every hour: Int { has_hour(result, hour) == has_hour(sorted, hour) }

  var merged = List<Observation>()
  for at, next in sorted {
    invariant if at == 0 {
      merged.size == 0
    } else {
      merged.size > 0 and merged[merged.size - 1].hour == sorted[at - 1].hour
    }

    if merged.last() is some(previous) and previous.hour == next.hour {
      merged[merged.size - 1] = harsher(previous, next)
    } else {
      merged.push(next)
    }
  }

  merged
}

fn harsher(a: Observation, b: Observation) -> Observation {
  Observation {
    hour: a.hour,
    outdoor: if b.outdoor < a.outdoor { b.outdoor } else { a.outdoor },
    wind: if a.wind is none or b.wind_or_calm() > a.wind_or_calm() { b.wind } else { a.wind },
  }
}

pub fn Weather.missing_hours(self) -> Int {
  claim result == count_missing(@observations, @span.first, @span.last + 1)

  proof each_observation_fills_one_hour(@observations, @span.first, @span.last + 1)
  @span.size() - @observations.size
}

spec fn count_missing(observations: [Observation], first: Int, end: Int) -> Int {
  range_list(first, end).count(hour => not has_hour(observations, hour))
}

proof fn each_observation_fills_one_hour(observations: [Observation], first: Int, end: Int) {
  require first <= end, is_ascending(observations)
  require every observation in observations { first <= observation.hour < end }
  decreases end - first

  claim count_missing(observations, first, end) == end - first - observations.size

  // By induction on the last hour, which either has the last observation or is missing.
  if observations.size > 0 and observations[observations.size - 1].hour == end - 1 {
    earlier = observations[..observations.size - 1]
    each_observation_fills_one_hour(earlier, first, end - 1)
    count_same(
      range_list(first, end - 1),
      hour => not has_hour(observations, hour),
      hour => not has_hour(earlier, hour),
    )
  } else if first < end {
    each_observation_fills_one_hour(observations, first, end - 1)
  }
}

// Returns each run of missing hours, in order.
pub fn Weather.gaps(self) -> List<Span> {
  var gaps = List<Span>(), expected = @span.first
  for observation in @observations {
    if observation.hour > expected {
      gaps.push(Span { first: expected, last: observation.hour - 1 })
    }

    expected = observation.hour + 1
  }

  if expected <= @span.last { gaps.push(Span { first: expected, last: @span.last }) }
  gaps
}

// Returns the position of the first observation that's in or after this hour.
pub fn Weather.position(self, hour: Hour) -> Size {
  @observations.partition_point(observation => observation.hour < hour)
}

pub fn Weather.find(self, hour: Hour) -> Observation? {
  observation = try @observations.get(@position(hour))
  if observation.hour == hour { observation } else { none }
}

// Lays the observations out for the SIMD loops, in the same order.
pub fn Weather.hours(self) -> Hours {
  claim result.size() == @observations.size
  claim every at, observation in @observations {
    result.outdoor[at] == observation.outdoor and result.wind[at] == (observation.wind else 0.0)
  }

  Hours {
    outdoor: @observations.map(observation => observation.outdoor),
    wind: @observations.map(observation => observation.wind_or_calm()),
  }
}
