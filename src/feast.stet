// Church feasts, by which many letters are dated. Each calendar has its own Easter, so a movable
// feast may fall weeks apart in two neighboring towns.
import ./calendar { Calendar, Date, Day, DayOfMonth, Month, Weekday, Year, weekday_of }

pub type Feast = fixed(Month, DayOfMonth) | from_easter(days: Int)

// Saints whose days differed from one diocese to the next are left out.
pub const feasts: [(Str, Feast)] = [
  ("neujahr|neujahrstag|circumcisionis", :fixed(1, 1)),
  ("epiphaniae|epiphanias|trium regum", :fixed(1, 6)),
  ("lichtmess|mariae lichtmess|purificationis mariae", :fixed(2, 2)),
  ("annuntiationis mariae|annunciationis mariae", :fixed(3, 25)),
  ("johannis|johanni|johannis baptistae", :fixed(6, 24)),
  ("jacobi|jakobi", :fixed(7, 25)),
  ("laurentii", :fixed(8, 10)),
  ("mariae himmelfahrt|assumptionis mariae", :fixed(8, 15)),
  ("bartholomaei|bartholomei", :fixed(8, 24)),
  ("michaelis|michaeli", :fixed(9, 29)),
  ("galli", :fixed(10, 16)),
  ("allerheiligen|omnium sanctorum", :fixed(11, 1)),
  ("martini", :fixed(11, 11)),
  ("andreae", :fixed(11, 30)),
  ("nicolai|nikolai", :fixed(12, 6)),
  ("weihnachten|christtag|nativitatis christi", :fixed(12, 25)),
  ("estomihi", :from_easter(-49)),
  ("aschermittwoch", :from_easter(-46)),
  ("invocavit|invokavit", :from_easter(-42)),
  ("reminiscere", :from_easter(-35)),
  ("oculi|okuli", :from_easter(-28)),
  ("laetare|letare", :from_easter(-21)),
  ("judica|judika", :from_easter(-14)),
  ("palmarum|palmsonntag", :from_easter(-7)),
  ("karfreitag|charfreitag", :from_easter(-2)),
  ("ostern|ostertag|ostersonntag", :from_easter(0)),
  ("ostermontag", :from_easter(1)),
  ("quasimodogeniti", :from_easter(7)),
  ("misericordias|misericordia", :from_easter(14)),
  ("jubilate", :from_easter(21)),
  ("cantate|kantate", :from_easter(28)),
  ("rogate|vocem jucunditatis", :from_easter(35)),
  ("himmelfahrt|christi himmelfahrt|ascensionis", :from_easter(39)),
  ("exaudi", :from_easter(42)),
  ("pfingsten|pfingstsonntag", :from_easter(49)),
  ("pfingstmontag", :from_easter(50)),
  ("trinitatis", :from_easter(56)),
  ("fronleichnam|corporis christi", :from_easter(60)),
]

pub fn Feast.always_falls_on(self, weekday: Weekday) -> Bool {
  self is :from_easter(days) and (Int(Weekday.sunday) + days).floor_mod(7) == Int(weekday)
}

// As in "Dienstag nach Laetare". It's never the feast's own day.
pub type Shift = after(Weekday) | before(Weekday)

pub fn Shift.from(self, day: Day) -> Day? {
  today = Int(weekday_of(day))
  match self {
    :after(weekday) => Day.of(day + 1 + (Int(weekday) - today - 1).floor_mod(7))
    :before(weekday) => Day.of(day - 1 - (today - Int(weekday) - 1).floor_mod(7))
  }
}

pub data Counted { day: Day, feast_day: Day }

// New Year may lie between the day and its feast, and the year that's written may then be either's.
pub fn Shift.days(self, named: Feast, calendar: Calendar, written: Year) -> List<Counted> {
  [written - 1, written, written + 1].filter_map(year => Year.of(year)).flat_map(year => {
    named.days(calendar, year)
      .filter_map(kept => Counted { day: try @from(kept), feast_day: kept })
      .filter(counted => year == written or calendar.date_of(counted.day).year == written)
  })
}

// The days on which it may have been kept.
pub fn Feast.days(self, calendar: Calendar, year: Year) -> List<Day> {
  match self {
    :fixed(month, day) => if calendar.day_of(Date { year, month, day }) is some(kept) {
      [kept]
    } else {
      []
    }
    :from_easter(days) => easters(calendar, year).filter_map(sunday => Day.of(sunday + days))
  }
}

// The Protestant estates took the Gregorian dates in 1700, but found Easter by astronomy. Twice,
// that put theirs a week ahead. Territories have no confession here, so both days stay possible.
fn easters(calendar: Calendar, year: Year) -> List<Day> {
  sunday = easter(calendar, year) else panic("Day's range has every year's spring")
  if calendar == :gregorian and year is 1724 | 1744 { [sunday - 7, sunday] } else { [sunday] }
}

// The Sunday after the church's first full moon of spring, by Gauss's rule.
fn easter(calendar: Calendar, year: Year) -> Day? {
  (lunar_year, century) = (year % 19, year / 100)
  correction = if calendar == :julian { 0 } else { century - century / 4 - (8 * century + 13) / 25 }
  var days_to_full_moon = (19 * lunar_year + 15 + correction) % 30
  if days_to_full_moon == 29 or (days_to_full_moon == 28 and lunar_year > 10) {
    days_to_full_moon -= 1
  }

  equinox = try calendar.day_of(Date { year, month: 3, day: 21 })
  Shift.after(:sunday).from(equinox + days_to_full_moon)
}
