// The Julian and Gregorian calendars. A date is what someone writes, and a day is when that was:
// one date names different days in the two calendars.
import json { Json }

pub table Calendar | title: Str {
  julian           | "Julian"
  gregorian        | "Gregorian"
}

pub Calendar is Json

// 1 January 1 and 31 December 9999, Gregorian. Between them, both calendars' years have four
// digits.
pub const first_day = 1_721_426
pub const last_day = 5_373_484

// 15 October 1582, the first day on which anyone used the Gregorian calendar.
pub const reform_day = 2_299_161

// A Julian Day Number, which counts days without regard to any calendar.
pub type Day = Int where first_day <= it <= last_day

pub type Year = Int where 1 <= it <= 9999
pub type Month = Int where 1 <= it <= 12
pub type DayOfMonth = Int where 1 <= it <= 31

// It needn't exist: 30 February is a Date, and 29 February 1700 is valid in only one calendar.
pub data Date { year: Year, month: Month, day: DayOfMonth }

pub Date is Shown {
  fn text(self) -> Text {
    "{@year.zero_pad(4)}-{@month.zero_pad(2)}-{@day.zero_pad(2)}"
  }
}

pub Date is FromText {
  misfit = "must be a date such as 1700-03-01"

  fn read(text: Str) -> Date? {
    [year, month, day] = text.split('-').list() else return none
    if year.size != 4 or month.size != 2 or day.size != 2 or text.has('+') { return none }
    Date.of(try year.to_int(), try month.to_int(), try day.to_int())
  }
}

pub fn Date.of(year: Int, month: Int, day: Int) -> Date? {
  Date { year: try Year.of(year), month: try Month.of(month), day: try DayOfMonth.of(day) }
}

fn Calendar.is_leap(self, year: Year) -> Bool {
  year % 4 == 0 and (self == :julian or year % 100 != 0 or year % 400 == 0)
}

pub fn Calendar.month_size(self, year: Year, month: Month) -> DayOfMonth {
  match month {
    2 => if @is_leap(year) { 29 } else { 28 }
    4 | 6 | 9 | 11 => 30
    else => 31
  }
}

// Both directions count years from 1 March, which puts the leap day at a year's end.
// This is the number of 1 March in the given year.
fn Calendar.march_first(self, year: Int) -> Int {
  require 0 <= year <= 10_001

  match self {
    :julian => 1_721_118 + 365 * year + year / 4
    :gregorian => 1_721_120 + 365 * year + year / 4 - year / 100 + year / 400
  }
}

// Returns none if the calendar has no such date, or if its day is outside Day's range.
pub fn Calendar.day_of(self, date: Date) -> Day? {
  claim if 1 < date.year < 9999 {
    (result is none) == (date.day > @month_size(date.year, date.month))
  }

  if date.day > @month_size(date.year, date.month) { return none }
  Day.of(@last_day_until(date))
}

// This and the next take a date that needn't exist, and may give a day outside Day's range.
pub fn Calendar.last_day_until(self, date: Date) -> Int {
  year = if date.month <= 2 { date.year - 1 } else { date.year }
  months_since_march = (date.month + 9) % 12
  day = min(date.day, @month_size(date.year, date.month))
  @march_first(year) + (153 * months_since_march + 2) / 5 + day - 1
}

pub fn Calendar.first_day_from(self, date: Date) -> Int {
  @last_day_until(date) + if date.day > @month_size(date.year, date.month) { 1 } else { 0 }
}

// The year of the last 1 March that isn't after the day.
fn Calendar.march_year(self, day: Day) -> Int {
  claim 0 <= result <= 9999 and @march_first(result) <= day < @march_first(result + 1)

  // That's exact for the Julian calendar, and the Gregorian is never a whole year away.
  year = (4 * (day - Calendar.julian.march_first(0)) + 3) / 1461
  if day < @march_first(year) { return year - 1 }
  if day < @march_first(year + 1) { year } else { year + 1 }
}

pub fn Calendar.date_of(self, day: Day) -> Date {
  claim never panics
  claim @day_of(result) == day

  year = @march_year(day)
  days_since_march = day - @march_first(year)
  months_since_march = (5 * days_since_march + 2) / 153
  Date {
    year: if months_since_march >= 10 { year + 1 } else { year },
    month: (months_since_march + 2) % 12 + 1,
    day: days_since_march - (153 * months_since_march + 2) / 5 + 1,
  }
}

pub fn convert(date: Date, from: Calendar, to: Calendar) -> Date? {
  claim never panics

  to.date_of(try from.day_of(date))
}

// A valid date converts to one that names the same day, and that one converts back to it.
pub proof fn converts_back(date: Date, from: Calendar, to: Calendar) {
  require from.day_of(date) is not none

  claim convert(date, from, to) is some(other)
    and to.day_of(other) == from.day_of(date)
    and convert(other, to, from) == date
}

pub spec fn Date.is_before(self, other: Date) -> Bool {
  (@year, @month, @day) < (other.year, other.month, other.day)
}

// Days are in the order of their dates, even beside a date that doesn't exist.
pub proof fn keeps_order(calendar: Calendar, day: Day, date: Date) {
  claim (day < calendar.first_day_from(date)) == calendar.date_of(day).is_before(date)
  claim (day > calendar.last_day_until(date)) == date.is_before(calendar.date_of(day))
}

// Every day that the service shows or is given is Gregorian, unless it's named as Julian.
pub fn gregorian(day: Day) -> Date { Calendar.gregorian.date_of(day) }

// The week ran on unbroken through every switch, so a day's weekday is the same in both calendars.
pub table Weekday | title: Str {
  monday          | "Monday"
  tuesday         | "Tuesday"
  wednesday       | "Wednesday"
  thursday        | "Thursday"
  friday          | "Friday"
  saturday        | "Saturday"
  sunday          | "Sunday"
}

pub fn weekday_of(day: Day) -> Weekday { Weekday.all[day % 7] }
