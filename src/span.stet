// Runs of consecutive days.
import json { Json }
import sql { Row }
import ./calendar { Calendar, Date, Day, first_day, gregorian, last_day }

// Both ends are included. One that's at the end of Day's range stands for no limit.
pub data Span { first: Day, last: Day } where first <= last

pub const all_time = Span { first: first_day, last: last_day }

pub Span is Shown {
  fn text(self) -> Text {
    if @first == @last {
      "{gregorian(@first)}"
    } else {
      "{gregorian(@first)} to {gregorian(@last)}"
    }
  }
}

// Returns none if there are no such days.
pub fn Span.of(first: Day, last: Day) -> Span? {
  if first <= last { Span { first, last } } else { none }
}

pub fn Span.overlap(self, other: Span) -> Span? {
  Span.of(max(@first, other.first), min(@last, other.last))
}

pub type GregorianDate = Date
  where Calendar.gregorian.day_of(it) is not none, "must be a day of the Gregorian calendar"

fn day_of(date: GregorianDate?) -> Day? { Calendar.gregorian.day_of(try date) }

// A Span as it's sent and stored, in Gregorian dates. An end that has no limit is left out.
pub data Period { first: GregorianDate? = none, last: GregorianDate? = none }
  where (day_of(first) else first_day) <= (day_of(last) else last_day), "can't end before it begins"

pub Period is Json

pub Period is Row {
  first as "first_day"
  last as "last_day"
}
