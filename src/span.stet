// Runs of consecutive days.
import json { Json }
import sql { Row }
import ./calendar { Calendar, Date, Day, first_day, gregorian, last_day }

// Both ends are included. One that's at the end of Day's range stands for no limit.
pub data Span { first: Day, last: Day } where first <= last

pub const all_time = Span { first: first_day, last: last_day }

pub spec fn Span.has(self, day: Int) -> Bool { @first <= day <= @last }

pub spec fn allows(spans: [Span], day: Int) -> Bool {
  any span in spans { span.has(day) }
}

pub spec fn is_wholly_before(first: [Span], second: [Span]) -> Bool {
  every a in first {
    every b in second { a.last < b.first }
  }
}

pub Span is Shown {
  fn text(self) -> Text {
    if @first == @last {
      "{gregorian(@first)}"
    } else {
      "{gregorian(@first)} to {gregorian(@last)}"
    }
  }
}

pub fn Span.only(day: Day) -> Span { Span { first: day, last: day } }

// Returns none if there are no such days.
pub fn Span.of(first: Day, last: Day) -> Span? {
  if first <= last { Span { first, last } } else { none }
}

pub fn Span.overlap(self, other: Span) -> Span? {
  claim every day: Int {
    (result is some(both) and both.has(day)) == (@has(day) and other.has(day))
  }

  Span.of(max(@first, other.first), min(@last, other.last))
}

// The days of these spans that are in the window.
pub fn within(spans: [Span], window: Span) -> List<Span> {
  claim every day: Int {
    allows(result, day) == (allows(spans, day) and window.has(day))
  }

  spans.filter_map(span => span.overlap(window))
}

spec fn are_apart(spans: [Span]) -> Bool {
  every later in 0..spans.size {
    every earlier in 0..later { spans[earlier].last + 1 < spans[later].first }
  }
}

// The same days, in order and in as few spans as possible.
pub fn merged(spans: [Span]) -> List<Span> {
  claim every day: Int { allows(result, day) == allows(spans, day) }
  claim are_apart(result)

  var runs = List<Span>()
  sorted = spans.sorted_by(each => each.first)
  for at, span in sorted {
    invariant every day: Int { allows(runs, day) == allows(sorted[..at], day) }
    invariant every run in runs {
      every later in at..sorted.size { run.first <= sorted[later].first }
    }

    if runs.last() is some(run) and span.first <= run.last + 1 {
      runs[runs.size - 1] = Span { first: run.first, last: max(run.last, span.last) }
    } else {
      runs.push(span)
    }
  }

  runs
}

// The days that are in none of the others.
pub fn Span.without(self, others: [Span]) -> List<Span> {
  claim every day: Int {
    allows(result, day) == (@has(day) and not allows(others, day))
  }

  var gaps = List<Span>(), next: Int = @first
  runs = merged(within(others, self))
  prove every run in runs { allows(runs, run.first) and allows(runs, run.last) }
  for at, taken in runs {
    invariant next == if at == 0 { @first } else { runs[at - 1].last + 1 }
    invariant every day: Int {
      allows(gaps, day) == (@first <= day < next and not allows(runs, day))
    }

    if next < taken.first { gaps.push(Span { first: next, last: taken.first - 1 }) }
    next = taken.last + 1
  }

  if next <= @last { gaps.push(Span { first: next, last: @last }) }
  gaps
}

pub type GregorianDate = Date
  where Calendar.gregorian.day_of(it) is not none, "must be a day of the Gregorian calendar"

fn day_of(date: GregorianDate?) -> Day? { Calendar.gregorian.day_of(try date) }

// A Span as it's sent and stored, in Gregorian dates. An end that has no limit is left out.
pub data Period { first: GregorianDate? = none, last: GregorianDate? = none }
  where (day_of(first) else first_day) <= (day_of(last) else last_day), "can't end before it begins"

pub Period is Json

pub Period is Row {
  first as "first_day"
  last as "last_day"
}

pub fn Period.span(self) -> Span {
  Span { first: day_of(@first) else first_day, last: day_of(@last) else last_day }
}

pub Span is StandIn {
  fn stand_in(self) -> Period {
    claim result.span() == self

    Period {
      first: if @first == first_day { none } else { gregorian(@first) },
      last: if @last == last_day { none } else { gregorian(@last) },
    }
  }

  fn from_stand_in(take period: Period) -> Span? { period.span() }
}

pub Span is Json
