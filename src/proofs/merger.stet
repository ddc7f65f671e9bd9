// What a Merger holds, and why adding a stretch of rows keeps that right.
part of scanner

spec fn Month.is_real(self) -> Bool {
  0 <= @first_slot
    and @end_slot <= 13 * slots_per_month
    and every slot in @first_slot..@end_slot { hour_of(@year, slot) == @start + slot - @first_slot }
}

spec fn Rows.hour(self, at: Int) -> Int? {
  if 0 <= at < batch_rows { hour_of(@year[at], @slot[at]) } else { none }
}

spec fn Rows.run_from(self, first: Int, start: Int, end: Int) -> Bool {
  every at in start..end { @hour(at) == first + at - start }
}

spec fn Rows.observation(self, at: Int, conversion: Conversion) -> Observation {
  require 0 <= at < batch_rows

  observation(@hour(at) else 0, @outdoor[at], @wind[at], conversion)
}

spec fn Rows.row(self, at: Int, conversion: Conversion) -> Row {
  require 0 <= at < batch_rows

  values = @observation(at, conversion)
  Row {
    hour: values.hour,
    outdoor: if @outdoor[at] == blank { none } else { values.outdoor },
    wind: values.wind,
  }
}

spec fn Rows.listed(self, start: Int, end: Int, conversion: Conversion) -> [Row] {
  opaque

  require 0 <= start <= end <= batch_rows

  claim result.size == end - start
  claim every at, row in result { identical(row, @row(start + at, conversion)) }

  range_list(start, end).map(at => @row(at, conversion))
}

spec fn Rows.observed(self, start: Int, end: Int, conversion: Conversion) -> [Observation] {
  opaque

  require 0 <= start <= end <= batch_rows

  claim result.size == end - start
  claim every at, each in result { identical(each, @observation(start + at, conversion)) }

  range_list(start, end).map(at => @observation(at, conversion))
}

spec fn kept_in(
  runs: [Run],
  outdoor: [i16],
  wind: [i16],
  size: Size,
  conversion: Conversion,
) -> [Observation] {
  opaque

  require size <= outdoor.size, size <= wind.size

  claim result.size == size
  claim every at, each in result {
    identical(each, observation(hour_at(runs, at), outdoor[at], wind[at], conversion))
  }

  range_list(0, size).map(at => observation(hour_at(runs, at), outdoor[at], wind[at], conversion))
}

spec fn Merger.observed(self) -> [Observation] {
  require @size <= @outdoor.size, @size <= @wind.size

  kept_in(@runs, @outdoor, @wind, @size, @conversion)
}

spec fn Merger.is_in_range(self) -> Bool {
  @size == end_of(@runs)
    and @size <= @outdoor.size
    and @size <= @wind.size
    and every at in 0..@size {
      @conversion.degrees().has(@outdoor[at]) and @conversion.speed().has_or_is_blank(@wind[at])
    }
}

spec fn Merger.is_sound(self) -> Bool {
  @is_in_range()
    and @month.is_real()
    and spans(@first_hour, @last_hour, @seen)
    and account_for(@observed(), @lone_winds, @seen)
}

spec fn Merger.has_added(self, earlier: [Row], rows: Rows, start: Int, end: Int) -> Bool {
  0 <= start <= end <= batch_rows
    and @is_sound()
    and identical(@seen, earlier + rows.listed(start, end, @conversion))
    and every at in start..end { rows.hour(at) is not none }
}

proof fn stretch_has_hours(rows: Rows, start: Int, end: Int, month: Month) {
  require 0 <= start < end <= batch_rows, every row in start..end - 1 { rows.continues(row) }
  require month.is_real(), month.has(rows.year[start], rows.slot[start], rows.slot[end - 1])

  claim rows.run_from(month.start + rows.slot[start] - month.first_slot, start, end)

  prove every at in start..end {
    rows.year[at] == month.year and rows.slot[at] == rows.slot[start] + at - start
  } by {
    prove at == start or rows.continues(at - 1)
  }
}

proof fn span_grows(first: Int, last: Int, rows: [Row], next: Int, more: [Row]) {
  require spans(first, last, rows),
    last <= next,
    more.size > 0,
    every at, row in more { row.hour == next + at }

  claim spans(min(first, next), next + more.size - 1, rows + more)
}

proof fn all_are_observed(rows: Rows, start: Int, end: Int, conversion: Conversion) {
  require 0 <= start <= end <= batch_rows, every at in start..end { rows.outdoor[at] != blank }
  decreases end

  claim identical(
    observed_by(rows.listed(start, end, conversion)),
    rows.observed(start, end, conversion),
  )

  if start < end { all_are_observed(rows, start, end - 1, conversion) }
}

proof fn harsher_in_tenths(
  hour: Int,
  outdoor: i16,
  wind: i16,
  other_outdoor: i16,
  other_wind: i16,
  conversion: Conversion,
) {
  require conversion.degrees().has(outdoor), conversion.degrees().has(other_outdoor)
  require conversion.speed().has_or_is_blank(wind), conversion.speed().has_or_is_blank(other_wind)

  claim identical(
    observation(hour, min(outdoor, other_outdoor), max(wind, other_wind), conversion),
    weather.harsher(
      observation(hour, outdoor, wind, conversion),
      observation(hour, other_outdoor, other_wind, conversion),
    ),
  )

  if outdoor != other_outdoor {
    conversion_keeps_order(conversion, min(outdoor, other_outdoor), max(outdoor, other_outdoor))
  }

  if wind != other_wind {
    conversion_keeps_order(conversion, min(wind, other_wind), max(wind, other_wind))
  }
}
