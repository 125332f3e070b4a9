import time
import ./samples { date }

test "known days have their dates in both calendars" {
  (old_style, new_style) = each(
    ("1582-10-05", "1582-10-15"),
    ("1648-10-14", "1648-10-24"),  // the Peace of Westphalia
    ("1700-02-18", "1700-02-28"),
    ("1700-02-19", "1700-03-01"),
    ("1700-02-29", "1700-03-11"),
    ("1917-10-25", "1917-11-07"),
    ("0001-01-03", "0001-01-01"),
    ("9999-10-19", "9999-12-31"),
  )
  expect convert(date(old_style), :julian, :gregorian) == date(new_style)
  expect convert(date(new_style), :gregorian, :julian) == date(old_style)
}

expect gregorian(reform_day) == date("1582-10-15")
expect Calendar.gregorian.day_of(date("1700-02-29")) is none
expect Calendar.gregorian.day_of(date("1600-02-29")) is not none

expect Calendar.julian.day_of(date(each("1699-02-29", "1699-04-31", "0001-01-02", "9999-10-20")))
  is none

expect Date.read(each("", "1700-3-1", "1700-13-01", "0000-01-01", "+700-01-01", "1700-01-01-"))
  is none

test "Gregorian dates agree with the standard library's" (day: Day) {
  unix_epoch = 2_440_588
  expect time.format(Moment.from_seconds((day - unix_epoch) * 86_400))
    .starts_with("{gregorian(day)}T")
}
