// The terms in which the claims speak of alternatives. None of this runs.
import ./alternative { Alternative }
import ./calendar { Calendar, Day, reform_day }
import ./completion { meanings_of }
import ./dateline { Meaning }
import ./gazetteer { Gazetteer, Situation }
import ./years { Years }

// One day of an Alternative.
pub spec data Sense {
  date_wording: Frozen<Text>,
  place_wording: Frozen<Text>,
  calendar: Calendar,
  is_calendar_stated: Bool,
  situation: Situation,
}

pub spec fn sense_of(alternative: Alternative, day: Day) -> Sense {
  Sense {
    date_wording: alternative.date_wording,
    place_wording: alternative.place_wording,
    calendar: alternative.calendar,
    is_calendar_stated: alternative.is_calendar_stated,
    situation: Situation { day, place: alternative.place, territory: alternative.territory },
  }
}

pub spec fn Sense.reads_as(self, alternative: Alternative) -> Bool {
  @date_wording == alternative.date_wording
    and @place_wording == alternative.place_wording
    and @calendar == alternative.calendar
    and @is_calendar_stated == alternative.is_calendar_stated
}

pub spec fn Sense.is_in(self, alternative: Alternative) -> Bool {
  @reads_as(alternative)
    and alternative.days is some(days)
    and days.has(@situation.day)
    and @situation.place == alternative.place
    and @situation.territory == alternative.territory
}

pub spec fn shows(alternatives: [Alternative], sense: Sense) -> Bool {
  any alternative in alternatives { sense.is_in(alternative) }
}

pub spec fn leaves_open(alternatives: [Alternative], sense: Sense) -> Bool {
  any alternative in alternatives { sense.is_in(alternative) and alternative.ruled_out is none }
}

// The calendar existed, and either the writer named it or the place may have used it. A limit
// that names its calendar has its days whether or not that existed yet.
pub spec fn suits(meaning: Meaning, situation: Situation) -> Bool {
  Meaning { calendar, is_calendar_stated, form, .. } = meaning
  (calendar == :julian or situation.day >= reform_day or (form is :limit and is_calendar_stated))
    and (is_calendar_stated or situation.may_use(calendar))
}

// The same holds on another day, at that place.
pub spec fn suits_on(day: Day, known: Gazetteer, meaning: Meaning, situation: Situation) -> Bool {
  any other: Situation {
    other.day == day and known.carries_over(situation, other) and suits(meaning, other)
  }
}

// Its calendar suits its own day, or the feast that the day is counted from.
pub spec fn is_plausible(known: Gazetteer, meaning: Meaning, situation: Situation) -> Bool {
  suits(meaning, situation)
    or (meaning.form is :counted_from(feast_day) and suits_on(feast_day, known, meaning, situation))
}

// The date's wording can mean that day in that calendar, and the place's can mean that place.
pub spec fn Sense.is_meaning_of(
  self,
  known: Gazetteer,
  dates: [Text],
  places: [Text],
  years: Years?,
) -> Bool {
  (any date in dates {
    @date_wording.value == date and @is_meaning_of_date(date, years)
  }) and @is_at_one_of(known, places)
}

spec fn Sense.is_meaning_of_date(self, date: Str, years: Years?) -> Bool {
  meanings = meanings_of(date, years) else return false
  any meaning in meanings { @is_day_of(meaning) }
}

// It's such a meaning, and its calendar is plausible there.
pub spec fn Sense.is_plausible_meaning_of(
  self,
  known: Gazetteer,
  dates: [Text],
  places: [Text],
  years: Years?,
) -> Bool {
  (any date in dates {
    @date_wording.value == date and @is_plausible_for_date(known, date, years)
  }) and @is_at_one_of(known, places)
}

spec fn Sense.is_plausible_for_date(self, known: Gazetteer, date: Str, years: Years?) -> Bool {
  meanings = meanings_of(date, years) else return false
  any meaning in meanings {
    @is_day_of(meaning) and is_plausible(known, meaning, @situation)
  }
}

pub spec fn Sense.is_at_one_of(self, known: Gazetteer, places: [Text]) -> Bool {
  any place in places {
    @place_wording.value == place and known.bears_out(known.namings(place), @situation)
  }
}

pub spec fn Sense.is_day_of(self, meaning: Meaning) -> Bool {
  meaning.calendar == @calendar
    and meaning.is_calendar_stated == @is_calendar_stated
    and meaning.flaw is none
    and meaning.days is some(days)
    and days.has(@situation.day)
}

// It's visible, and is ruled out just if its calendar is.
pub spec fn accounts_for(
  known: Gazetteer,
  meaning: Meaning,
  alternatives: [Alternative],
  sense: Sense,
) -> Bool {
  shows(alternatives, sense)
    and leaves_open(alternatives, sense) == is_plausible(known, meaning, sense.situation)
}

pub spec fn is_unreadable(date: Str, years: Years?) -> Bool { meanings_of(date, years) is none }
