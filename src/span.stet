// Runs of consecutive days.
import ./calendar { Day, first_day, last_day }

// Both ends are included. One that's at the end of Day's range stands for no limit.
pub data Span { first: Day, last: Day } where first <= last

pub const all_time = Span { first: first_day, last: last_day }

// Returns none if there are no such days.
pub fn Span.of(first: Day, last: Day) -> Span? {
  if first <= last { Span { first, last } } else { none }
}

pub fn Span.overlap(self, other: Span) -> Span? {
  Span.of(max(@first, other.first), min(@last, other.last))
}
