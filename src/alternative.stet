// One way to understand a letter's date and place, and the reasons for which it may be ruled out.
import json { Json }
import ./calendar { Calendar, Year, reform_day }
import ./dateline { Flaw }
import ./gazetteer { Place, Territory }
import ./span { Span }

pub type Reason =
  | no_such_date
  | no_such_year
  | wrong_weekday
  | halves_differ
  | calendar_not_in_use
  | too_early
  | too_late

pub data Objection { reason: Reason, explanation: Text }

// How it was decided whether a calendar was in use.
pub type Judged =
  | by_date     // on the days that the date names
  | by_feast    // on the feast that the day is counted from, since it wasn't in use on the day
  | day_by_day  // on each day of a period that may run on from one calendar into the other

// One wording of the date, in one calendar, at one place and under one ruler. A correspondence
// can have a great many of these, so they share their texts.
pub data Alternative {
  date_wording: Frozen<Text>,
  place_wording: Frozen<Text>,
  calendar: Calendar,
  is_calendar_stated: Bool,
  supplied_year: Year? = none,
  days: Span? = none,
  place: Frozen<Place>? = none,
  territory: Frozen<Territory>? = none,
  ruled_out: Objection? = none,
  judged: Judged? = none,  // none if the date has a flaw, so that its place wasn't considered
}

// A reader learns how it was judged from the doubts.
pub Alternative is Json { skip judged }

pub fn Alternative.open_days(self) -> Span? {
  if @ruled_out is none { @days } else { none }
}

pub fn objection_to(flaw: Flaw, calendar: Calendar) -> Objection {
  match flaw {
    :no_such_date => Objection {
      reason: :no_such_date,
      explanation: "The {calendar.title} calendar has no such date.",
    }
    :no_such_year => Objection {
      reason: :no_such_year,
      explanation: "None of the correspondence's years ends in those two digits.",
    }
    :wrong_weekday(actual) => Objection {
      reason: :wrong_weekday,
      explanation: "In the {calendar.title} calendar, that date is a {actual.title}.",
    }
    :halves_differ => Objection {
      reason: :halves_differ,
      explanation: "The two halves of the double date aren't the same day.",
    }
    :empty_limit => Objection {
      reason: :no_such_date,
      explanation: "In the {calendar.title} calendar, no day lies within those limits.",
    }
  }
}

pub fn Alternative.not_in_use(self, days: Span) -> Objection {
  explanation: Text = if @territory is some(ruler) and days.last >= reform_day {
    "{ruler.name} wasn't using the {@calendar.title} calendar then."
  } else {
    "The Gregorian calendar didn't exist before 1582-10-15."
  }

  Objection { reason: :calendar_not_in_use, explanation }
}
