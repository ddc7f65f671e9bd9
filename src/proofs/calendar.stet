// Lemmas about leap years, and about counting the hours on some dates.
part of calendar

// The hour falls `days` after 1 March of `year`, so 365 is a 29 February.
proof fn day_since_march(hour: Int, year: Int, days: Int) {
  spec since_march =
    year * 365 + year.floor_div(4) - year.floor_div(100) + year.floor_div(400) + days

  require is_hour(hour), hour.floor_div(24) + days_to_1970 == since_march
  require 0 <= days < 365
    or (days == 365
      and year.floor_mod(4) == 3
      and (year.floor_mod(100) != 99 or year.floor_mod(400) == 399))

  claim day_of(hour) == first_of_march + year * 365 + min(days, 364)

  centuries = year.floor_div(100)
  prove centuries.floor_div(4) == year.floor_div(400)
  prove (4 * since_march + 3).floor_div(146_097) == centuries
}

proof fn days_rise(earlier: Int, later: Int) {
  require is_hour(earlier), is_hour(later), earlier <= later

  claim day_of(earlier) <= day_of(later)

  (a, b) = (earlier.floor_div(24) + days_to_1970, later.floor_div(24) + days_to_1970)
  (centuries_a, centuries_b) = ((4 * a + 3).floor_div(146_097), (4 * b + 3).floor_div(146_097))
  prove centuries_a <= centuries_b
}

proof fn day_starts_at(start: Int, year: Int, days: Int) {
  require is_hour(start), 0 <= days < 365
  require start
    == (
      year * 365 + year.floor_div(4) - year.floor_div(100) + year.floor_div(400) + days
        - days_to_1970
    ) * 24

  claim every hour: Int {
    if is_hour(hour) {
      (start <= hour) == (first_of_march + year * 365 + days <= day_of(hour))
    }
  } by {
    if start <= hour { days_rise(start, hour) } else { days_rise(hour, start - 1) }
  }

  day_since_march(start, year, days)
  if days > 0 {
    day_since_march(start - 1, year, days - 1)
  } else if year.floor_mod(4) == 0 and (year.floor_mod(100) != 0 or year.floor_mod(400) == 0) {
    day_since_march(start - 1, year - 1, 365)
  } else {
    day_since_march(start - 1, year - 1, 364)
  }
}

// Between `done` and `to`, the hours on these dates are just those from `from` on.
proof fn counts_one_stretch(dates: Dates, first: Int, done: Int, from: Int, to: Int) {
  require first <= done <= from <= to
  require every hour in done..to { dates.includes(hour) == (hour >= from) }
  decreases to - done

  claim dates.count_hours(first, to) == dates.count_hours(first, done) + to - from

  if done < to {
    counts_one_stretch(dates, first, done, min(from, to - 1), to - 1)
  }
}
