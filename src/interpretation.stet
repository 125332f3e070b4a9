// Every way to understand a written date at a written place. Those that can't be right are kept,
// with the reason.
import json { Json }
import ./calendar { Calendar, Day, Year, reform_day }
import ./completion { meanings_of }
import ./dateline { Flaw, Meaning }
import ./gazetteer { Gazetteer, Naming, Place, Setting, Situation, Territory, covers }
import ./span { Span, all_time, allows, merged }
import ./years { Years }

pub type Reason =
  | no_such_date
  | no_such_year
  | wrong_weekday
  | halves_differ
  | calendar_not_in_use
  | too_early
  | too_late

pub data Objection { reason: Reason, explanation: Text }

// One wording of the date, in one calendar, at one place and under one ruler. A correspondence
// can have a great many of these, so they share their texts.
pub data Alternative {
  date_wording: Frozen<Text>,
  place_wording: Frozen<Text>,
  calendar: Calendar,
  is_calendar_stated: Bool,
  is_limit: Bool = false,
  supplied_year: Year? = none,
  feast_day: Day? = none,
  days: Span? = none,
  place: Frozen<Place>? = none,
  territory: Frozen<Territory>? = none,
  ruled_out: Objection? = none,
}

pub Alternative is Json {
  skip is_limit
  skip feast_day
}

pub fn Alternative.open_days(self) -> Span? {
  if @ruled_out is none { @days } else { none }
}

// One day of an Alternative.
pub spec data Sense {
  date_wording: Frozen<Text>,
  place_wording: Frozen<Text>,
  calendar: Calendar,
  is_calendar_stated: Bool,
  is_limit: Bool,
  feast_day: Day?,
  situation: Situation,
}

spec fn Alternative.sense_on(self, day: Day) -> Sense {
  Sense {
    date_wording: @date_wording,
    place_wording: @place_wording,
    calendar: @calendar,
    is_calendar_stated: @is_calendar_stated,
    is_limit: @is_limit,
    feast_day: @feast_day,
    situation: Situation { day, place: @place, territory: @territory },
  }
}

spec fn Alternative.reads_as(self, sense: Sense) -> Bool {
  @date_wording == sense.date_wording
    and @place_wording == sense.place_wording
    and @calendar == sense.calendar
    and @is_calendar_stated == sense.is_calendar_stated
    and @is_limit == sense.is_limit
    and @feast_day == sense.feast_day
}

spec fn Alternative.has(self, sense: Sense) -> Bool {
  @reads_as(sense)
    and @days is some(days)
    and days.has(sense.situation.day)
    and @place == sense.situation.place
    and @territory == sense.situation.territory
}

pub spec fn shows(alternatives: [Alternative], sense: Sense) -> Bool {
  any alternative in alternatives { alternative.has(sense) }
}

pub spec fn leaves_open(alternatives: [Alternative], sense: Sense) -> Bool {
  any alternative in alternatives { alternative.has(sense) and alternative.ruled_out is none }
}

// The calendar existed, and either the writer named it or the place may have used it. A limit
// that names its calendar has its days whether or not that existed yet.
spec fn Sense.suits(self, situation: Situation) -> Bool {
  (@calendar == :julian or situation.day >= reform_day or (@is_limit and @is_calendar_stated))
    and (@is_calendar_stated or situation.may_use(@calendar))
}

// Its calendar suits its own day, or the feast that the day is counted from.
pub spec fn Sense.is_plausible(self, known: Gazetteer) -> Bool {
  @suits(@situation) or @suits_feast(known)
}

spec fn Sense.suits_feast(self, known: Gazetteer) -> Bool {
  @feast_day is some(day) and any feast: Situation {
    feast.day == day and known.carries_over(@situation, feast) and @suits(feast)
  }
}

// The date's wording can mean that day in that calendar, and the place's can mean that place.
pub spec fn Sense.is_meaning_of(
  self,
  known: Gazetteer,
  dates: [Text],
  places: [Text],
  years: Years?,
) -> Bool {
  (any date in dates {
    @date_wording.value == date and @is_meaning_of_date(date, years)
  })
    and any place in places {
      @place_wording.value == place and known.bears_out(known.namings(place), @situation)
    }
}

spec fn Sense.is_meaning_of_date(self, date: Str, years: Years?) -> Bool {
  meanings = meanings_of(date, years) else return false
  any meaning in meanings { @is_day_of(meaning) }
}

spec fn Sense.is_day_of(self, meaning: Meaning) -> Bool {
  meaning.calendar == @calendar
    and meaning.is_calendar_stated == @is_calendar_stated
    and meaning.is_limit == @is_limit
    and meaning.feast_day == @feast_day
    and meaning.flaw is none
    and meaning.days is some(days)
    and days.has(@situation.day)
}

// A place's wording, and the places that have borne that name.
pub data Lookup { wording: Frozen<Text>, namings: List<Naming> }

pub data Interpretation {
  lookups: List<Lookup>,
  alternatives: List<Alternative> = [],
  unreadable: List<Text> = [],
  // When its places may have used either calendar. Only a limit needs this, so others have none.
  days_with_both_calendars: List<Span> = [],
}

// A date that couldn't be read might mean any day.
pub spec fn Interpretation.has(self, day: Day) -> Bool {
  not @unreadable.is_empty() or any each in @alternatives {
    each.ruled_out is none and each.days is some(days) and days.has(day)
  }
}

pub proof fn has_open_sense(found: Interpretation, day: Day) {
  require found.has(day)
  claim not found.unreadable.is_empty() or any sense: Sense {
    leaves_open(found.alternatives, sense) and sense.situation.day == day
  }

  prove every each in found.alternatives {
    if each.days is some(days) and days.has(day) { each.has(each.sense_on(day)) }
  }
}

pub spec fn Interpretation.is_impossible(self) -> Bool {
  every day: Day { not @has(day) }
}

pub fn Interpretation.days(self) -> List<Span> {
  claim every day: Day { allows(result, day) == @has(day) }
  claim result.is_empty() == @is_impossible()

  if not @unreadable.is_empty() { return [all_time] }
  merged(@alternatives.filter_map(alternative => alternative.open_days()))
}

// Where a letter may have come from. It has no place for the days when none bore that name.
pub data Origin { wording: Frozen<Text>, place: Frozen<Place>? }

// A date that's unreadable or impossible narrows nothing, so any day in `window` then counts.
pub fn Interpretation.origins(self, window: Span) -> List<Origin> {
  dated = @alternatives
    .filter(each => each.ruled_out is none)
    .map(each => Origin { wording: each.place_wording, place: each.place })
  if @unreadable.is_empty() and not dated.is_empty() { return dated }
  @lookups.flat_map(lookup => lookup.origins(window))
}

fn Lookup.origins(self, window: Span) -> List<Origin> {
  named = @namings.filter(naming => naming.during.overlap(window) is not none)
  gaps = window.without(named.map(naming => naming.during))
  named.map(naming => Origin { wording: @wording, place: naming.place })
    + gaps.map(_ => Origin { wording: @wording, place: none })
}

// Rules out every day outside `allowed`. An alternative that's partly inside is divided.
pub fn Interpretation.restrict(edit self, allowed: Span, objection: Objection) {
  claim every sense: Sense {
    shows(@alternatives, sense) == shows(old @alternatives, sense)
  }

  claim every sense: Sense {
    leaves_open(@alternatives, sense)
      == (leaves_open(old @alternatives, sense) and allowed.has(sense.situation.day))
  }

  for alternative in replace(edit @alternatives, []) {
    alternative.divide_into(edit @alternatives, allowed, objection)
  }
}

fn Alternative.divide_into(
  self,
  edit parts: List<Alternative>,
  allowed: Span,
  objection: Objection,
) {
  claim every sense: Sense {
    shows(parts, sense) == (shows(old parts, sense) or @has(sense))
  }

  claim every sense: Sense {
    leaves_open(parts, sense)
      == (leaves_open(old parts, sense)
        or (@has(sense) and @ruled_out is none and allowed.has(sense.situation.day)))
  }

  open_days = @open_days() else return parts.push(self)
  if open_days.overlap(allowed) is some(days) { parts.push(Alternative { ..self, days }) }
  parts.append(open_days.without([allowed])
    .map(days => Alternative { ..self, days, ruled_out: objection }))
}

pub spec fn is_unreadable(date: Str, years: Years?) -> Bool { meanings_of(date, years) is none }

pub fn interpret(
  known: Gazetteer,
  dates: [Text],
  places: [Text],
  years: Years? = none,
) -> Interpretation {
  claim every date in dates {
    if is_unreadable(date, years) { result.unreadable.has(date) }
  }

  claim every sense: Sense {
    if sense.is_meaning_of(known, dates, places, years) {
      accounts_for(known, result.alternatives, sense)
    }
  }

  // Nothing else is left open.
  claim every date in result.unreadable { dates.has(date) and is_unreadable(date, years) }
  claim every sense: Sense {
    if leaves_open(result.alternatives, sense) {
      sense.is_meaning_of(known, dates, places, years) and sense.is_plausible(known)
    }
  }

  lookups =
    places.map(place => Lookup { wording: Frozen.of(copy place), namings: known.namings(place) })
  var found = Interpretation { lookups }
  for at, date in dates {
    invariant every sense: Sense {
      if sense.is_meaning_of(known, dates[..at], places, years) {
        accounts_for(known, found.alternatives, sense)
      }
    }

    invariant every sense: Sense {
      if leaves_open(found.alternatives, sense) {
        sense.is_meaning_of(known, dates, places, years) and sense.is_plausible(known)
      }
    }

    meanings = meanings_of(date, years) else {
      found.unreadable.push(date)
      continue
    }

    date_wording = Frozen.of(copy date)
    alternatives =
      meanings.flat_map(meaning => at_each_place(known, date_wording, meaning, lookups))
    prove every sense: Sense {
      if sense.is_meaning_of(known, [date], places, years) {
        accounts_for(known, alternatives, sense)
      }
    }

    found.alternatives.append(alternatives)
  }

  if found.alternatives.any(each => each.is_limit) {
    settings = lookups.flat_map(lookup => known.settings(lookup.namings, all_time))
    found.days_with_both_calendars = gazetteer.days_with_both_calendars(settings)
  }

  found
}

// It's visible, and isn't ruled out unless its calendar is.
pub spec fn accounts_for(known: Gazetteer, alternatives: [Alternative], sense: Sense) -> Bool {
  shows(alternatives, sense) and if sense.is_plausible(known) { leaves_open(alternatives, sense) }
}

fn at_each_place(
  known: Gazetteer,
  date_wording: Frozen<Text>,
  meaning: Meaning,
  lookups: [Lookup],
) -> List<Alternative> {
  claim every sense: Sense {
    if sense.date_wording == date_wording
        and sense.is_day_of(meaning)
        and (any each in lookups {
          sense.place_wording == each.wording and known.bears_out(each.namings, sense.situation)
        }) {
      accounts_for(known, result, sense)
    }
  }

  claim every sense: Sense {
    if leaves_open(result, sense) {
      sense.date_wording == date_wording
        and sense.is_day_of(meaning)
        and sense.is_plausible(known)
        and any each in lookups {
          sense.place_wording == each.wording and known.bears_out(each.namings, sense.situation)
        }
    }
  }

  lookups.flat_map(lookup => {
    anywhere = Alternative {
      date_wording,
      place_wording: lookup.wording,
      calendar: meaning.calendar,
      is_calendar_stated: meaning.is_calendar_stated,
      is_limit: meaning.is_limit,
      supplied_year: meaning.supplied_year,
      feast_day: meaning.feast_day,
      days: meaning.days,
      ruled_out: meaning.flaw.map(flaw => objection_to(flaw, meaning.calendar)),
    }

    anywhere.in_each_setting(known, lookup.namings)
  })
}

fn objection_to(flaw: Flaw, calendar: Calendar) -> Objection {
  match flaw {
    :no_such_date => Objection {
      reason: :no_such_date,
      explanation: "The {calendar.title} calendar has no such date.",
    }
    :no_such_year => Objection {
      reason: :no_such_year,
      explanation: "None of the correspondence's years ends in those two digits.",
    }
    :wrong_weekday(actual) => Objection {
      reason: :wrong_weekday,
      explanation: "In the {calendar.title} calendar, that date is a {actual.title}.",
    }
    :halves_differ => Objection {
      reason: :halves_differ,
      explanation: "The two halves of the double date aren't the same day.",
    }
    :empty_limit => Objection {
      reason: :no_such_date,
      explanation: "In the {calendar.title} calendar, no day lies within those limits.",
    }
  }
}

// Divides its days by place, by ruler, and by whether its calendar was in use.
fn Alternative.in_each_setting(self, known: Gazetteer, namings: [Naming]) -> List<Alternative> {
  claim every sense: Sense {
    if @reads_as(sense)
        and @open_days() is some(days)
        and days.has(sense.situation.day)
        and known.bears_out(namings, sense.situation) {
      accounts_for(known, result, sense)
    }
  }

  claim every sense: Sense {
    if leaves_open(result, sense) {
      @reads_as(sense)
        and sense.is_plausible(known)
        and @open_days() is some(days)
        and days.has(sense.situation.day)
        and known.bears_out(namings, sense.situation)
    }
  }

  open_days = @open_days() else return [self]
  var parts = List<Alternative>()
  for setting in known.settings(namings, open_days) { @divide_by_use(edit parts, known, setting) }
  parts
}

fn Alternative.divide_by_use(
  self,
  edit parts: List<Alternative>,
  known: Gazetteer,
  setting: Setting,
) {
  require @ruled_out is none
  claim every sense: Sense {
    if accounts_for(known, old parts, sense)
        or (@reads_as(sense) and setting.has(sense.situation)) {
      accounts_for(known, parts, sense)
    }
  }

  claim every sense: Sense {
    if leaves_open(parts, sense) and not leaves_open(old parts, sense) {
      @reads_as(sense) and setting.has(sense.situation) and sense.is_plausible(known)
    }
  }

  here = Alternative { ..self, place: setting.place, territory: setting.territory }
  usable: List<Span> = if @is_usable_on_feast(known, setting) {
    [setting.days]
  } else {
    @usable_days(setting)
  }

  for days in usable { parts.push(Alternative { ..here, days }) }
  for days in setting.days.without(usable) {
    parts.push(Alternative { ..here, days, ruled_out: here.not_in_use(days) })
  }
}

fn Alternative.is_usable_on_feast(self, known: Gazetteer, setting: Setting) -> Bool {
  claim every sense: Sense {
    if @reads_as(sense) and setting.has(sense.situation) { result == sense.suits_feast(known) }
  }

  day = @feast_day else return false
  on_feast = known.carried_to(setting, day)
  prove every each in on_feast {
    every days in @usable_days(each) { covers(on_feast, Setting { ..each, days }.on_first_day()) }
  }

  on_feast.any(each => not @usable_days(each).is_empty())
}

// A writer who names the calendar is believed over the local custom, once that calendar exists.
fn Alternative.usable_days(self, setting: Setting) -> List<Span> {
  claim every sense: Sense {
    every situation: Situation {
      if @reads_as(sense) and setting.has(situation) {
        allows(result, situation.day) == sense.suits(situation)
      }
    }
  }

  // In a limit, the calendar only says which days the ends are.
  if @is_limit and @is_calendar_stated { return [setting.days] }
  existing = if @calendar == :gregorian { Span { ..all_time, first: reform_day } } else { all_time }
  customary = if @is_calendar_stated { some(setting.days) } else { setting.days_using(@calendar) }
  if customary?.overlap(existing) is some(days) { [days] } else { [] }
}

fn Alternative.not_in_use(self, days: Span) -> Objection {
  explanation: Text = if @territory is some(ruler) and days.last >= reform_day {
    "{ruler.name} wasn't using the {@calendar.title} calendar then."
  } else {
    "The Gregorian calendar didn't exist before 1582-10-15."
  }

  Objection { reason: :calendar_not_in_use, explanation }
}
