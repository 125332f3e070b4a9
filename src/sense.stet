// The terms in which the claims speak of alternatives. None of this runs.
import ./alternative { Alternative }
import ./calendar { Calendar, Day, reform_day }
import ./completion { meanings_of }
import ./dateline { Meaning }
import ./gazetteer { Gazetteer, Situation }
import ./years { Years }

// One day of an Alternative.
pub spec data Sense {
  date_wording: Frozen<Text>,
  place_wording: Frozen<Text>,
  calendar: Calendar,
  is_calendar_stated: Bool,
  is_limit: Bool,
  feast_day: Day?,
  situation: Situation,
}

pub spec fn sense_of(alternative: Alternative, day: Day) -> Sense {
  Sense {
    date_wording: alternative.date_wording,
    place_wording: alternative.place_wording,
    calendar: alternative.calendar,
    is_calendar_stated: alternative.is_calendar_stated,
    is_limit: alternative.is_limit,
    feast_day: alternative.feast_day,
    situation: Situation { day, place: alternative.place, territory: alternative.territory },
  }
}

pub spec fn Sense.reads_as(self, alternative: Alternative) -> Bool {
  @date_wording == alternative.date_wording
    and @place_wording == alternative.place_wording
    and @calendar == alternative.calendar
    and @is_calendar_stated == alternative.is_calendar_stated
    and @is_limit == alternative.is_limit
    and @feast_day == alternative.feast_day
}

pub spec fn Sense.is_in(self, alternative: Alternative) -> Bool {
  @reads_as(alternative)
    and alternative.days is some(days)
    and days.has(@situation.day)
    and @situation.place == alternative.place
    and @situation.territory == alternative.territory
}

pub spec fn shows(alternatives: [Alternative], sense: Sense) -> Bool {
  any alternative in alternatives { sense.is_in(alternative) }
}

pub spec fn leaves_open(alternatives: [Alternative], sense: Sense) -> Bool {
  any alternative in alternatives { sense.is_in(alternative) and alternative.ruled_out is none }
}

// The calendar existed, and either the writer named it or the place may have used it. A limit
// that names its calendar has its days whether or not that existed yet.
pub spec fn Sense.suits(self, situation: Situation) -> Bool {
  (@calendar == :julian or situation.day >= reform_day or (@is_limit and @is_calendar_stated))
    and (@is_calendar_stated or situation.may_use(@calendar))
}

// Its calendar suits its own day, or the feast that the day is counted from.
pub spec fn Sense.is_plausible(self, known: Gazetteer) -> Bool {
  @suits(@situation) or @suits_feast(known)
}

pub spec fn Sense.suits_feast(self, known: Gazetteer) -> Bool {
  @feast_day is some(day) and any feast: Situation {
    feast.day == day and known.carries_over(@situation, feast) and @suits(feast)
  }
}

// The date's wording can mean that day in that calendar, and the place's can mean that place.
pub spec fn Sense.is_meaning_of(
  self,
  known: Gazetteer,
  dates: [Text],
  places: [Text],
  years: Years?,
) -> Bool {
  (any date in dates {
    @date_wording.value == date and @is_meaning_of_date(date, years)
  })
    and any place in places {
      @place_wording.value == place and known.bears_out(known.namings(place), @situation)
    }
}

spec fn Sense.is_meaning_of_date(self, date: Str, years: Years?) -> Bool {
  meanings = meanings_of(date, years) else return false
  any meaning in meanings { @is_day_of(meaning) }
}

pub spec fn Sense.is_day_of(self, meaning: Meaning) -> Bool {
  meaning.calendar == @calendar
    and meaning.is_calendar_stated == @is_calendar_stated
    and meaning.is_limit == @is_limit
    and meaning.feast_day == @feast_day
    and meaning.flaw is none
    and meaning.days is some(days)
    and days.has(@situation.day)
}

// It's visible, and isn't ruled out unless its calendar is.
pub spec fn accounts_for(known: Gazetteer, alternatives: [Alternative], sense: Sense) -> Bool {
  shows(alternatives, sense) and if sense.is_plausible(known) { leaves_open(alternatives, sense) }
}

pub spec fn is_unreadable(date: Str, years: Years?) -> Bool { meanings_of(date, years) is none }
