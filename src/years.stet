// The years in which a correspondence was written. They only supply what a date leaves out.
import json { Json }

pub type FullYear = Int where 1000 <= it <= 9999

fn can_bound(first: FullYear, last: FullYear) -> Bool { first <= last < first + 100 }

// Both ends are included.
pub data Years { first: FullYear, last: FullYear }
  where can_bound(first, last), "must be in order, and cover at most 100 years"

pub Years is Json

pub fn Years.of(first: FullYear, last: FullYear) -> Years? {
  if can_bound(first, last) { Years { first, last } } else { none }
}

// There can't be two, since the years cover at most a century.
pub fn Years.ending_in(self, digits: Int) -> FullYear? {
  claim if result is some(year) { @first <= year <= @last and year % 100 == digits }
  claim every year in @first..@last + 1 {
    if year % 100 == digits { result is some(found) and found == year }
  }

  for year in @first..@last + 1 {
    if year % 100 == digits { return year }
  }

  none
}
