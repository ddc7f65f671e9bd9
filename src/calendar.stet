// Dates that come round every year, such as a trip's, and the hours that fall on them.
import time
import ./weather { Hour, Span }

part proofs/calendar

// Days are counted from the start of the year 0, as if every year had 365. In a leap year, 02-28
// lasts through 29 February.
type Day = Int

const days_per_year = 365
const month_starts = [0, 31, 59, 90, 120, 151, 181, 212, 243, 273, 304, 334]
const first_of_march = 59

// The real days from 1 March of the year 0 to the start of 1970.
const days_to_1970 = 719_468

// A proof's numbers have no limit, so a claim has to say which of them the code can be given.
spec fn is_hour(hour: Int) -> Bool { Int.min_value() <= hour <= Int.max_value() }

fn start_of(day: Day) -> Hour {
  claim every hour: Int {
    if is_hour(hour) { (result <= hour) == (day <= day_of(hour)) }
  }

  since_march = day - first_of_march
  years = since_march.floor_div(days_per_year)
  leap_days = years.floor_div(4) - years.floor_div(100) + years.floor_div(400)
  start = (since_march + leap_days - days_to_1970) * 24
  proof day_starts_at(start, years, since_march.floor_mod(days_per_year))
  start
}

fn day_of(hour: Hour) -> Day {
  since_march = hour.floor_div(24) + days_to_1970

  // Four centuries have 146,097 days. With the three leap days that they skip put back, every
  // 1,461st day is a leap day.
  centuries = (4 * since_march + 3).floor_div(146_097)
  padded = since_march + centuries - centuries.floor_div(4)
  first_of_march + padded - (padded + 1).floor_div(1461)
}

// An hour's day is the date that the report prints for it, with 29 February as 02-28.
pub proof fn days_follow_the_calendar(date: time.Date, of_day: time.Hour) {
  claim day_of(date.day_number() * 24 + of_day)
    == date.year * 365
      + month_starts[date.month - 1]
      + min(date.day, time.days_in_month(1970, date.month))
      - 1

  is_early = date.month <= 2
  days = month_starts[date.month - 1]
    + date.day
    - 1
    - first_of_march
    + if is_early { 365 } else { 0 }
  year = date.year - Int(is_early)

  day_since_march(date.day_number() * 24 + of_day, year, days)
}

// Up to a year of dates, with both ends included. They're counted from 1 January of the year that
// a trip leaves in, so those after New Year are 365 or more.
pub data Dates { first: i16, last: i16 } where first <= last < first + days_per_year

Dates is Shown {
  fn text(self) -> Text { "{month_and_day(@first)}:{month_and_day(@last)}" }
}

pub Dates is FromText {
  misfit = "has to be two real dates other than 02-29, as in 11-15:04-10"

  fn read(text: Str) -> Dates? {
    (from, to) = text.cut(':')
    (first, last) = (try parse_day(from), try parse_day(try to))
    Dates { first, last: if last < first { last + days_per_year } else { last } }
  }
}

// Any year that has no 29 February would do for these two.
fn parse_day(text: Str) -> i16? { i16((try time.Date.parse("1970-{text}")).day_number()) }

fn month_and_day(day: Day) -> Text {
  date = time.Date.from_day_number(day.floor_mod(days_per_year))
  "{date.month.zero_pad(2)}-{date.day.zero_pad(2)}"
}

pub fn Dates.in_words(self) -> Text { "{month_and_day(@first)} to {month_and_day(@last)}" }

// Unlike a time.Date, this can be in the year before the calendar's first, as a trip's start can.
pub fn Dates.first_date(self, year: Int) -> Text {
  "{if year < 0 { "-" } else { "" }}{year.abs().zero_pad(4)}-{month_and_day(@first)}"
}

// Whether the hour is on these dates, in any year.
pub fn Dates.has(self, hour: Hour) -> Bool {
  (day_of(hour) - @first).floor_mod(days_per_year) <= @last - @first
}

// The same, for claims.
pub spec fn Dates.includes(self, hour: Int) -> Bool {
  opaque

  is_hour(hour) and @has(hour)
}

// Cuts a trip at the first of each month.
pub fn Dates.legs(self) -> List<Dates> {
  // Each of the trip's hours is in exactly one leg, and no other hour is in any.
  claim every hour: Int {
    result.count(leg => leg.includes(hour)) == Int(@includes(hour))
  }

  var legs = List<Dates>(), first = @first
  for day in @first..@last {
    invariant @first <= first <= day
    invariant every hour: Int {
      legs.count(leg => leg.includes(hour))
        == Int(is_hour(hour) and (day_of(hour) - @first).floor_mod(days_per_year) < first - @first)
    }

    if month_starts.has((Int(day) + 1).floor_mod(days_per_year)) {
      legs.push(Dates { first, last: day })
      first = day + 1
    }
  }

  legs.push(Dates { first, last: @last })
  legs
}

// A cold snap can come this many days early or late.
const days_either_side = 7

pub fn Dates.window(self) -> Dates {
  claim result.first == @first - 7 and result.last == @last + 7

  Dates { first: @first - days_either_side, last: @last + days_either_side }
}

// The hours on these dates in the trip that leaves in this year.
pub fn Dates.in_year(self, year: Int) -> Span {
  claim every hour: Int {
    (result.first <= hour <= result.last) == (@includes(hour) and @year_at(hour) == year)
  }

  new_year = year * days_per_year
  Span { first: start_of(new_year + @first), last: start_of(new_year + @last + 1) - 1 }
}

// The year of the trip in which these dates last began, as of this hour.
pub fn Dates.year_at(self, hour: Hour) -> Int { (day_of(hour) - @first).floor_div(days_per_year) }

pub spec fn is_in_any(hour: Int, spans: [Span]) -> Bool {
  any span in spans { span.first <= hour <= span.last }
}

pub spec fn are_in_order(spans: [Span]) -> Bool {
  every later in 0..spans.size {
    every earlier in 0..later { spans[earlier].last < spans[later].first }
  }
}

// The hours of `whole` that are on these dates, in order.
pub fn Dates.spans_in(self, whole: Span) -> List<Span> {
  claim every hour: Int {
    is_in_any(hour, result) == (whole.first <= hour <= whole.last and @includes(hour))
  }

  claim are_in_order(result)

  // Days never go backward, so the loop passes through every hour's year.
  prove every hour in whole.first..whole.last + 1 {
    @year_at(whole.first) <= @year_at(hour) <= @year_at(whole.last)
  } by {
    days_rise(whole.first, hour)
    days_rise(hour, whole.last)
  }

  var spans = List<Span>()
  for year in @year_at(whole.first)..@year_at(whole.last) + 1 {
    invariant every hour: Int {
      is_in_any(hour, spans)
        == (whole.first <= hour <= whole.last and @includes(hour) and @year_at(hour) < year)
    }

    span = @in_year(year)
    prove every each in spans { each.last < span.first } by {
      if span.first <= each.last { days_rise(span.first, each.last) }
    }

    (first, last) = (max(span.first, whole.first), min(span.last, whole.last))
    if first <= last { spans.push(Span { first, last }) }
  }

  spans
}

pub spec fn Dates.count_hours(self, first: Int, end: Int) -> Int {
  range_list(first, end).count(hour => @includes(hour))
}

// How many hours of `whole` are on these dates.
pub fn Dates.hours_in(self, whole: Span) -> Int {
  claim result == @count_hours(whole.first, whole.last + 1)

  spans = @spans_in(whole)
  var hours = 0
  spec var done = whole.first
  for at, span in spans {
    invariant done == if at == 0 { whole.first } else { spans[at - 1].last + 1 }
    invariant whole.first <= done <= whole.last + 1 and hours == @count_hours(whole.first, done)

    prove is_in_any(span.first, spans) and is_in_any(span.last, spans)
    proof counts_one_stretch(self, whole.first, done, span.first, span.last + 1)
    hours += span.size()
    spec done = span.last + 1
  }

  proof counts_one_stretch(self, whole.first, done, whole.last + 1, whole.last + 1)
  hours
}
