// Every way to understand a written date at a written place. Those that can't be right are kept,
// with the reason.
import json { Json }
import ./calendar { Calendar, reform_day }
import ./dateline { Dateline, Flaw, Meaning }
import ./gazetteer { Gazetteer, Naming, Place, Setting, Territory }
import ./span { Span, all_time, merged }

pub type Reason =
  | no_such_date
  | wrong_weekday
  | halves_differ
  | calendar_not_in_use
  | too_early
  | too_late

pub data Objection { reason: Reason, explanation: Text }

// One wording of the date, in one calendar, at one place and under one ruler. A correspondence
// can have a great many of these, so they share their texts.
pub data Alternative {
  date_wording: Frozen<Text>,
  place_wording: Frozen<Text>,
  calendar: Calendar,
  is_calendar_stated: Bool,
  days: Span? = none,
  place: Frozen<Place>? = none,
  territory: Frozen<Territory>? = none,
  ruled_out: Objection? = none,
}

pub Alternative is Json

pub fn Alternative.open_days(self) -> Span? {
  if @ruled_out is none { @days } else { none }
}

pub data Interpretation { alternatives: List<Alternative> = [], unreadable: List<Text> = [] }

// A date that couldn't be read might mean any day. If there are no days, the date is impossible.
pub fn Interpretation.days(self) -> List<Span> {
  if not @unreadable.is_empty() { return [all_time] }
  merged(@alternatives.filter_map(alternative => alternative.open_days()))
}

// Rules out every day outside `allowed`. An alternative that's partly inside is divided.
pub fn Interpretation.restrict(edit self, allowed: Span, objection: Objection) {
  for alternative in replace(edit @alternatives, []) {
    open_days = alternative.open_days() else {
      @alternatives.push(alternative)
      continue
    }

    if open_days.overlap(allowed) is some(days) {
      @alternatives.push(Alternative { ..alternative, days })
    }

    for days in open_days.without([allowed]) {
      @alternatives.push(Alternative { ..alternative, days, ruled_out: objection })
    }
  }
}

pub fn interpret(known: Gazetteer, dates: [Text], places: [Text]) -> Interpretation {
  var found = Interpretation {}
  looked_up = places.map(place => (Frozen.of(copy place), copy known.namings(place)))
  for date in dates {
    written = dateline.parse(date) else {
      found.unreadable.push(date)
      continue
    }

    date_wording = Frozen.of(copy date)
    for meaning in written.meanings() {
      for (place_wording, namings) in looked_up {
        unplaced = Alternative {
          date_wording,
          place_wording,
          calendar: meaning.calendar,
          is_calendar_stated: written.names_calendar(),
          days: meaning.days,
          ruled_out: meaning.flaw.map(flaw => objection_to(flaw, meaning.calendar)),
        }

        found.alternatives.append(unplaced.in_each_setting(known, namings))
      }
    }
  }

  found
}

fn objection_to(flaw: Flaw, calendar: Calendar) -> Objection {
  match flaw {
    :no_such_date => Objection {
      reason: :no_such_date,
      explanation: "The {calendar.title} calendar has no such date.",
    }
    :wrong_weekday(actual) => Objection {
      reason: :wrong_weekday,
      explanation: "In the {calendar.title} calendar, that date is a {actual.title}.",
    }
    :halves_differ => Objection {
      reason: :halves_differ,
      explanation: "The two halves of the double date aren't the same day.",
    }
  }
}

// Divides its days by place, by ruler, and by whether its calendar was in use.
fn Alternative.in_each_setting(self, known: Gazetteer, namings: [Naming]) -> List<Alternative> {
  open_days = @open_days() else return [self]
  var parts = List<Alternative>()
  for setting in known.settings(namings, open_days) {
    placed = Alternative { ..self, place: setting.place, territory: setting.territory }
    usable = @usable_days(setting)
    for days in usable { parts.push(Alternative { ..placed, days }) }
    for days in setting.days.without(usable) {
      parts.push(Alternative { ..placed, days, ruled_out: placed.not_in_use(days) })
    }
  }

  parts
}

// A writer who names the calendar is believed over the local custom, once that calendar exists.
fn Alternative.usable_days(self, setting: Setting) -> List<Span> {
  existing = if @calendar == :gregorian { Span { ..all_time, first: reform_day } } else { all_time }
  customary = if @is_calendar_stated { some(setting.days) } else { setting.days_using(@calendar) }
  if customary?.overlap(existing) is some(days) { [days] } else { [] }
}

fn Alternative.not_in_use(self, days: Span) -> Objection {
  explanation: Text = if @territory is some(ruler) and days.last >= reform_day {
    "{ruler.name} wasn't using the {@calendar.title} calendar then."
  } else {
    "The Gregorian calendar didn't exist before 1582-10-15."
  }

  Objection { reason: :calendar_not_in_use, explanation }
}
