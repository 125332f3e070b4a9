// Runs of consecutive days.
import json { Json }
import sql { Row }
import ./calendar { Calendar, Date, Day, first_day, gregorian, last_day }

// Both ends are included. One that's at the end of Day's range stands for no limit.
pub data Span { first: Day, last: Day } where first <= last

pub const all_time = Span { first: first_day, last: last_day }

pub Span is Shown {
  fn text(self) -> Text {
    if @first == @last {
      "{gregorian(@first)}"
    } else {
      "{gregorian(@first)} to {gregorian(@last)}"
    }
  }
}

// Returns none if there are no such days.
pub fn Span.of(first: Day, last: Day) -> Span? {
  if first <= last { Span { first, last } } else { none }
}

pub fn Span.overlap(self, other: Span) -> Span? {
  Span.of(max(@first, other.first), min(@last, other.last))
}

// The same days, in order and in as few spans as possible.
pub fn merged(spans: [Span]) -> List<Span> {
  var runs = List<Span>()
  for span in spans.sorted_by(each => each.first) {
    if runs.last() is some(run) and span.first <= run.last + 1 {
      runs[runs.size - 1] = Span { first: run.first, last: max(run.last, span.last) }
    } else {
      runs.push(span)
    }
  }

  runs
}

// The days that are in none of the others.
pub fn Span.without(self, others: [Span]) -> List<Span> {
  var gaps = List<Span>(), next: Int = @first
  for taken in merged(others.filter_map(other => @overlap(other))) {
    if next < taken.first { gaps.push(Span { first: next, last: taken.first - 1 }) }
    next = taken.last + 1
  }

  if next <= @last { gaps.push(Span { first: next, last: @last }) }
  gaps
}

pub type GregorianDate = Date
  where Calendar.gregorian.day_of(it) is not none, "must be a day of the Gregorian calendar"

fn day_of(date: GregorianDate?) -> Day? { Calendar.gregorian.day_of(try date) }

// A Span as it's sent and stored, in Gregorian dates. An end that has no limit is left out.
pub data Period { first: GregorianDate? = none, last: GregorianDate? = none }
  where (day_of(first) else first_day) <= (day_of(last) else last_day), "can't end before it begins"

pub Period is Json

pub Period is Row {
  first as "first_day"
  last as "last_day"
}

pub fn Period.span(self) -> Span {
  Span { first: day_of(@first) else first_day, last: day_of(@last) else last_day }
}

pub Span is StandIn {
  fn stand_in(self) -> Period {
    Period {
      first: if @first == first_day { none } else { gregorian(@first) },
      last: if @last == last_day { none } else { gregorian(@last) },
    }
  }

  fn from_stand_in(take period: Period) -> Span? { period.span() }
}

pub Span is Json
