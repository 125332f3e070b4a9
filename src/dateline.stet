// What a written date says, and which days it could mean before the place is considered.
import ./calendar { Calendar, Date, Day, Month, Weekday, Year, weekday_of }
import ./feast { Feast, Shift }
import ./span { Span }
import ./vocabulary { Token }

// The numbers as written, which needn't make a date in either calendar.
data Numbers { year: Int, month: Int, day: Int }
Numbers is Ordered

type When =
  | year(Year)
  | month(Year, Month)
  | day(Numbers)
  | double(julian: Numbers, gregorian: Numbers)  // as in "10./20. März"
  | feast(Year, Feast, Shift?)

pub type Dateline { when: When, style: Calendar?, weekday: Weekday? }

// Returns none unless the words are understood in full, and have a year.
pub fn parse(tokens: [Token]) -> Dateline? {
  var style: Calendar? = none, weekday: Weekday? = none, rest = List<Token>()
  for token in tokens {
    match token {
      :word_for_month => {}
      :style(named) if style is none => style = named
      :weekday(named) if weekday is none => weekday = named
      else => rest.push(token)
    }
  }

  when: When = match rest {
    [:year(year)] if weekday is none => :year(year)
    [:month(month), :year(year)] if weekday is none => :month(year, month)
    [:feast(named), :year(year)] => :feast(year, named, none)
    [:shift(shift), :feast(named), :year(year)] => {
      // A second weekday is part of the feast's name, as in "Dienstag nach Sonntag Laetare".
      if weekday.take() is some(second) and not named.always_falls_on(second) { return none }
      :feast(year, named, shift)
    }
    else => if rest.find(:slash) is some(at) {
      try double_date(rest[..at], style_of_first_half(tokens), rest[at + 1..])
    } else {
      :day(try full_date(rest))
    }
  }

  Dateline { when, style, weekday }
}

fn full_date(tokens: [Token]) -> Numbers? {
  match tokens {
    [:number(day), :number(month), :year(year)] => Numbers { year, month, day }
    [:number(day), :month(month), :year(year)] => Numbers { year, month, day }
    [:year(year), :number(day), :month(month)] => Numbers { year, month, day }
    [:year(year), :month(month), :number(day)] => Numbers { year, month, day }
    else => none
  }
}

// The calendar that a double date names between its first number and its slash. One that's named
// ahead of that number is the whole date's.
fn style_of_first_half(tokens: [Token]) -> Calendar? {
  first_half = tokens[..try tokens.find(:slash)]
  start = try first_half.find_where(token => token is :number(_) | :year(_))
  Calendar.all.first_where(each => first_half[start..].has(:style(each)))
}

// The first half takes what it leaves out from the second. Unless it names its calendar, the
// lower date is the Julian one.
fn double_date(first_half: [Token], first_style: Calendar?, second_half: [Token]) -> When? {
  second = try full_date(second_half)
  first = match first_half {
    [:number(day)] => Numbers { ..second, day }
    [:number(day), :month(12)] if second.month == 1 => Numbers {
      year: second.year - 1,
      month: 12,
      day,
    }
    [:number(day), :month(1)] if second.month == 12 => Numbers {
      year: second.year + 1,
      month: 1,
      day,
    }
    [:number(day), :month(month)] => Numbers { year: second.year, month, day }
    else => try full_date(first_half)
  }

  is_first_julian = if first_style is some(named) { named == :julian } else { first < second }
  if is_first_julian { :double(first, second) } else { :double(second, first) }
}

// Why a date can't have been meant in some calendar, wherever it was written.
pub type Flaw =
  | no_such_date
  | no_such_year
  | wrong_weekday(actual: Weekday)
  | halves_differ
  | empty_limit

// How a date gives its days. calendar_use.stet has all that this changes once the place is known.
pub type Form = outright | counted_from(feast_day: Day) | limit

// The date, taken in one calendar. It has no days if there's no such date.
pub data Meaning {
  calendar: Calendar,
  is_calendar_stated: Bool,
  form: Form = :outright,
  days: Span?,
  flaw: Flaw?,
  supplied_year: Year? = none,  // if the date has none of its own
}

// Whether the writer said which calendar they meant.
fn Dateline.names_calendar(self) -> Bool { @style is not none or @when is :double(_, _) }

pub fn Dateline.meanings(self) -> List<Meaning> {
  if @when is :double(_, _) {
    if @when.days_in(:julian) == @when.days_in(:gregorian) { return @meanings_in(:gregorian) }
    halves = @meanings_in(:julian) + @meanings_in(:gregorian)
    return halves.map(half => Meaning { ..half, flaw: half.flaw else :halves_differ })
  }

  calendars_for(@style).flat_map(calendar => @meanings_in(calendar))
}

pub fn calendars_for(style: Calendar?) -> List<Calendar> {
  Calendar.all.filter(calendar => style is none or style == calendar)
}

pub fn Dateline.impossible(self, flaw: Flaw) -> List<Meaning> {
  calendars_for(@style).map(calendar => @meaning(calendar, none, flaw))
}

fn Dateline.meanings_in(self, calendar: Calendar) -> List<Meaning> {
  found = @when.days_in(calendar)
  if found.is_empty() { return [@meaning(calendar, none, :no_such_date)] }
  found.map(((days, form)) => Meaning {
    ..@meaning(calendar, days, @weekday_flaw(weekday_of(days.first))),
    form,
  })
}

fn Dateline.meaning(self, calendar: Calendar, days: Span?, flaw: Flaw?) -> Meaning {
  Meaning { calendar, is_calendar_stated: @names_calendar(), days, flaw }
}

fn Dateline.weekday_flaw(self, actual: Weekday) -> Flaw? {
  if @weekday is none or @weekday == actual { none } else { :wrong_weekday(actual) }
}

fn When.days_in(self, calendar: Calendar) -> List<(Span, Form)> {
  (first, last) = match self {
    :year(year) => (Numbers { year, month: 1, day: 1 }, Numbers { year, month: 12, day: 31 })
    :month(year, month) => (
      Numbers { year, month, day: 1 },
      Numbers { year, month, day: calendar.month_size(year, month) },
    )
    :day(numbers) => (numbers, numbers)
    :double(julian, gregorian) => if calendar == :julian {
      (julian, julian)
    } else {
      (gregorian, gregorian)
    }
    :feast(year, named, none) =>
      return named.days(calendar, year).map(day => (Span.only(day), Form.outright))
    :feast(year, named, some(shift)) => return shift.days(named, calendar, year)
      .map(each => (Span.only(each.day), Form.counted_from(each.feast_day)))
  }

  first_day = first.day_in(calendar) else return []
  last_day = last.day_in(calendar) else return []
  [(Span { first: first_day, last: last_day }, :outright)]
}

fn Numbers.day_in(self, calendar: Calendar) -> Day? {
  calendar.day_of(try Date.of(@year, @month, @day))
}

// ## A limit's ends

// A day, a month or a feast, with its year and nothing else.
pub type Landmark { when: When }

pub fn parse_landmark(tokens: [Token]) -> Landmark? {
  Dateline { when, style, weekday } = try parse(tokens)
  is_plain =
    style is none and weekday is none and when is :day(_) | :month(_, _) | :feast(_, _, none)
  if is_plain { Landmark { when } } else { none }
}

pub fn Landmark.exists_in(self, calendar: Calendar) -> Bool {
  not @when.days_in(calendar).is_empty()
}

// Both ends are included, and neither need exist.
pub data Dates { first: Date, last: Date }

// A feast that may have been kept on two days has two.
pub fn Landmark.dates_in(self, calendar: Calendar) -> List<Dates> {
  single_dates: List<Date> = match @when {
    :month(year, month) =>
      return [Dates { first: Date { year, month, day: 1 }, last: Date { year, month, day: 31 } }]
    :day(Numbers { year, month, day }) => [Date.of(year, month, day) else return []]
    :feast(year, :fixed(month, day), _) => [Date { year, month, day }]
    :feast(year, named, _) => named.days(calendar, year).map(day => calendar.date_of(day))
    :year(_) | :double(_, _) => panic("parse_landmark refuses those")
  }

  single_dates.map(date => Dates { first: date, last: date })
}
