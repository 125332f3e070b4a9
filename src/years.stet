// The years in which a correspondence was written. They only supply what a date leaves out.
import json { Json }

pub type FullYear = Int where 1000 <= it <= 9999

const max_years = 100

// Both ends are included.
pub data Years { first: FullYear, last: FullYear }
  where first <= last < first + max_years, "must be in order, and cover at most 100 years"

pub Years is Json
