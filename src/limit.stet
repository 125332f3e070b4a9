// Dates that only give a limit, such as "nach Ostern 1699". Each day is judged by the date that it
// has in a calendar, so a limit's own date needn't be one that the place ever had.
import ./calendar { Calendar, Date, Day, first_day, keeps_order, last_day }
import ./dateline { Flaw, Landmark, Meaning }
import ./span { Span }
import ./vocabulary { Token }

type Limit = before(Landmark) | after(Landmark) | between(Landmark, Landmark)

// Returns none unless the words are a limit that's understood in full.
pub fn meanings_of(tokens: [Token]) -> List<Meaning>? {
  style: Calendar? = if tokens.last() is some(:style(named)) { named } else { none }
  limit = try parse(if style is none { tokens } else { tokens[..tokens.size - 1] })
  calendars = dateline.calendars_for(style)
  exists = limit.ends().all(end => calendars.any(calendar => end.exists_in(calendar)))
  calendars.map(calendar => {
    days = if exists { limit.days_in(calendar) } else { none }
    flaw: Flaw? = if not exists {
      :no_such_date
    } else if days is none {
      :empty_limit
    } else {
      none
    }

    Meaning { calendar, is_calendar_stated: style is not none, form: :limit, days, flaw }
  })
}

fn parse(tokens: [Token]) -> Limit? {
  match tokens {
    [:limit(:before), ..] => :before(try dateline.parse_landmark(tokens[1..]))
    [:limit(:after), ..] => :after(try dateline.parse_landmark(tokens[1..]))
    [:limit(:between), ..] => {
      at = try tokens.find(:word_for_and)
      :between(
        try dateline.parse_landmark(tokens[1..at]),
        try dateline.parse_landmark(tokens[at + 1..]),
      )
    }
    else => none
  }
}

fn Limit.ends(self) -> List<Landmark> {
  match self {
    :before(end) | :after(end) => [end]
    :between(from, to) => [from, to]
  }
}

// Where a feast has two days, a date is allowed if either of them allows it.
spec fn Limit.allows(self, calendar: Calendar, date: Date) -> Bool {
  match self {
    :before(end) => any dates in end.dates_in(calendar) { date.is_before(dates.first) }
    :after(end) => any dates in end.dates_in(calendar) { dates.last.is_before(date) }
    :between(from, to) => (any dates in from.dates_in(calendar) { not date.is_before(dates.first) })
      and any dates in to.dates_in(calendar) { not dates.last.is_before(date) }
  }
}

fn Limit.days_in(self, calendar: Calendar) -> Span? {
  claim every day: Day {
    (result is some(days) and days.has(day)) == @allows(calendar, calendar.date_of(day))
  }

  prove every day: Day {
    every date: Date {
      (day < calendar.first_day_from(date)) == calendar.date_of(day).is_before(date)
        and (day > calendar.last_day_until(date)) == date.is_before(calendar.date_of(day))
    }
  } by {
    keeps_order(calendar, day, date)
  }

  (first, last) = match self {
    :before(end) => (first_day, (try first_days(end, calendar).max()) - 1)
    :after(end) => ((try last_days(end, calendar).min()) + 1, last_day)
    :between(from, to) => (try first_days(from, calendar).min(), try last_days(to, calendar).max())
  }

  Span.of(try Day.of(max(first, first_day)), try Day.of(min(last, last_day)))
}

fn first_days(end: Landmark, calendar: Calendar) -> List<Int> {
  end.dates_in(calendar).map(dates => calendar.first_day_from(dates.first))
}

fn last_days(end: Landmark, calendar: Calendar) -> List<Int> {
  end.dates_in(calendar).map(dates => calendar.last_day_until(dates.last))
}
