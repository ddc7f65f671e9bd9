// Lemmas about the hours that runs give.
part of block

spec fn are_laid_out(runs: [Run]) -> Bool {
  (runs.size == 0 or runs[0].start == 0) and every at in 1..runs.size {
    runs[at].start == runs[at - 1].end() and runs[at].first > runs[at - 1].last()
  }
}

proof fn hour_in_run(runs: [Run], run: Int, at: Int) {
  require are_laid_out(runs), 0 <= run < runs.size, runs[run].start <= at < runs[run].end()

  claim at < end_of(runs) and hour_at(runs, at) == runs[run].first + at - runs[run].start

  if run < runs.size - 1 { hour_in_run(runs[..runs.size - 1], run, at) }
}

proof fn hours_rise(runs: [Run], earlier: Int, later: Int) {
  require are_laid_out(runs), 0 <= earlier <= later < end_of(runs)

  claim hour_at(runs, later) - hour_at(runs, earlier) >= later - earlier

  last = runs[runs.size - 1]
  if earlier < last.start {
    hours_rise(runs[..runs.size - 1], earlier, min(later, last.start - 1))
  }
}

pub proof fn observations_ascend(block: Block) {
  spec observed = block.observed()
  claim observed.size > 0 and weather.is_ascending(observed)
  claim observed[0].hour == block.first_hour()
    and observed[observed.size - 1].hour == block.last_hour()

  hour_in_run(block.runs, 0, 0)
  prove every later in 0..block.size() {
    every earlier in 0..later { hour_at(block.runs, earlier) < hour_at(block.runs, later) }
  } by {
    hours_rise(block.runs, earlier, later)
  }
}

// The run has its own hours, and every other position is in an earlier run or a later one.
proof fn hours_around_run(runs: [Run], at: Int) {
  require are_laid_out(runs), 0 <= at < runs.size

  spec run = runs[at]
  claim run.end() <= end_of(runs)
  claim every position in 0..end_of(runs) {
    hour = hour_at(runs, position)
    if position < run.start {
      at > 0 and hour <= runs[at - 1].last()
    } else if position < run.end() {
      hour == run.first + position - run.start
    } else {
      hour > run.last()
    }
  } by {
    if position < run.start {
      hour_in_run(runs, at - 1, run.start - 1)
      hours_rise(runs, position, run.start - 1)
    } else if position < run.end() {
      hour_in_run(runs, at, position)
    } else {
      hours_rise(runs, run.end() - 1, position)
    }
  }
}

spec fn Values.is_raised_from(self, before: Values, runs: [Run], winds: [LoneWind]) -> Bool {
  @size() == before.size() and every at in 0..@size() {
    @outdoor(at) == before.outdoor(at)
      and is_raised(@wind(at), before.wind(at), hour_at(runs, at), winds)
  }
}

// Between `done` and `to`, the observations on these dates are just those from `from` on.
proof fn keeps_one_stretch(observed: [Observation], dates: Dates, done: Int, from: Int, to: Int) {
  require 0 <= done <= from <= to <= observed.size
  require every at in done..to { dates.includes(observed[at].hour) == (at >= from) }

  claim identical(
    on_dates(observed[..to], dates),
    on_dates(observed[..done], dates) + observed[from..to],
  )

  filter_none(observed[done..from], each => dates.includes(each.hour))
}
