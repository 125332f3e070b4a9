// Decides on which days a place may have meant a date in some calendar, and what that leaves in
// doubt. Limits and days that are counted from a feast have their own rules, which are all here.
import ./alternative { Alternative, Judged }
import ./calendar { Calendar, Day, reform_day }
import ./dateline { Meaning }
import ./gazetteer { Gazetteer, Setting, Situation, covers, days_with_both_calendars }
import ./sense { is_plausible, suits_on }
import ./span { Span, all_time, allows, merged, within }

// Those of a setting's days on which a meaning's calendar is possible.
pub data Use { days: List<Span>, judged: Judged }

pub fn use_in(setting: Setting, known: Gazetteer, meaning: Meaning) -> Use {
  claim every day: Int {
    if allows(result.days, day) { setting.days.has(day) }
  }

  claim every situation: Situation {
    if setting.has(situation) {
      allows(result.days, situation.day) == is_plausible(known, meaning, situation)
    }
  }

  days = usable_days(setting, meaning)
  match meaning.form {
    :outright => Use { days, judged: :by_date }
    :counted_from(feast_day) => if not days.has(setting.days)
        and is_usable_on(feast_day, setting, known, meaning) {
      Use { days: [setting.days], judged: :by_feast }
    } else {
      Use { days, judged: :by_date }
    }
    // A calendar that a limit names only says which days its ends are.
    :limit => Use {
      days: if meaning.is_calendar_stated { [setting.days] } else { days },
      judged: :day_by_day,
    }
  }
}

// A writer who names the calendar is believed over the local custom, once that calendar exists.
fn usable_days(setting: Setting, meaning: Meaning) -> List<Span> {
  Meaning { calendar, is_calendar_stated, .. } = meaning
  existing = if calendar == :gregorian { Span { ..all_time, first: reform_day } } else { all_time }
  customary = if is_calendar_stated { some(setting.days) } else { setting.days_using(calendar) }
  if customary?.overlap(existing) is some(days) { [days] } else { [] }
}

fn is_usable_on(feast_day: Day, setting: Setting, known: Gazetteer, meaning: Meaning) -> Bool {
  proved require meaning.form is not :limit
  claim every situation: Situation {
    if setting.has(situation) { result == suits_on(feast_day, known, meaning, situation) }
  }

  on_feast = known.carried_to(setting, feast_day)
  prove every each in on_feast {
    every days in usable_days(each, meaning) {
      covers(on_feast, Setting { ..each, days }.on_first_day())
    }
  }

  on_feast.any(each => not usable_days(each, meaning).is_empty())
}

// ## What's left in doubt

// The calendar that the alternative takes its whole date in. One that was judged day by day has
// none, since its date runs on into the other calendar's alternatives.
pub fn chosen_calendar(alternative: Alternative) -> Calendar? {
  if alternative.judged == :day_by_day { none } else { alternative.calendar }
}

// The open alternatives whose calendar is a guess. A period that only runs on through a clean
// switch needs none, so those count only if one of their days may have had either calendar.
pub fn guesses(alternatives: [Alternative]) -> List<Alternative> {
  var inferred = alternatives.filter(each => each.ruled_out is none and not each.is_calendar_stated)
  periods = merged(inferred.filter_map(each => period_of(each)))
  if periods.is_empty() { return inferred }

  // With those that are ruled out, the alternatives have every place and ruler of those days.
  with_both = days_with_both_calendars(alternatives.filter_map(each => Setting {
    days: try period_of(each),
    territory: each.territory,
  }))

  if periods.all(days => within(with_both, days).is_empty()) {
    inferred.retain(each => period_of(each) is none)
  }

  inferred
}

// Its days, if it was judged day by day.
fn period_of(alternative: Alternative) -> Span? {
  if alternative.judged == :day_by_day { alternative.days } else { none }
}
