// Every way to understand a written date at a written place. Those that can't be right are kept,
// with the reason.
import ./alternative { Alternative, Objection, objection_to }
import ./calendar { Day }
import ./calendar_use { Use, use_in }
import ./completion { meanings_of }
import ./dateline { Meaning }
import ./gazetteer { Gazetteer, Naming, Place, Setting }
import ./sense { Sense, accounts_for, is_plausible, is_unreadable, leaves_open, sense_of, shows }
import ./span { Span, all_time, allows, merged }
import ./years { Years }

// A place's wording, and the places that have borne that name.
pub data Lookup { wording: Frozen<Text>, namings: List<Naming> }

pub data Interpretation {
  lookups: List<Lookup>,
  alternatives: List<Alternative> = [],
  unreadable: List<Text> = [],
}

// A date that couldn't be read might mean any day.
pub spec fn Interpretation.has(self, day: Day) -> Bool {
  not @unreadable.is_empty() or any each in @alternatives {
    each.ruled_out is none and each.days is some(days) and days.has(day)
  }
}

pub proof fn has_open_sense(found: Interpretation, day: Day) {
  require found.has(day)
  claim not found.unreadable.is_empty() or any sense: Sense {
    leaves_open(found.alternatives, sense) and sense.situation.day == day
  }

  prove every each in found.alternatives {
    if each.days is some(days) and days.has(day) { sense_of(each, day).is_in(each) }
  }
}

pub spec fn Interpretation.is_impossible(self) -> Bool {
  every day: Day { not @has(day) }
}

pub fn Interpretation.days(self) -> List<Span> {
  claim every day: Day { allows(result, day) == @has(day) }
  claim result.is_empty() == @is_impossible()

  if not @unreadable.is_empty() { return [all_time] }
  merged(@alternatives.filter_map(alternative => alternative.open_days()))
}

// Where a letter may have come from. It has no place for the days when none bore that name.
pub data Origin { wording: Frozen<Text>, place: Frozen<Place>? }

// A date that's unreadable or impossible narrows nothing, so any day in `window` then counts.
pub fn Interpretation.origins(self, window: Span) -> List<Origin> {
  dated = @alternatives
    .filter(each => each.ruled_out is none)
    .map(each => Origin { wording: each.place_wording, place: each.place })
  if @unreadable.is_empty() and not dated.is_empty() { return dated }
  @lookups.flat_map(lookup => lookup.origins(window))
}

fn Lookup.origins(self, window: Span) -> List<Origin> {
  named = @namings.filter(naming => naming.during.overlap(window) is not none)
  gaps = window.without(named.map(naming => naming.during))
  named.map(naming => Origin { wording: @wording, place: naming.place })
    + gaps.map(_ => Origin { wording: @wording, place: none })
}

// Rules out every day outside `allowed`. An alternative that's partly inside is divided.
pub fn Interpretation.restrict(edit self, allowed: Span, objection: Objection) {
  claim every sense: Sense {
    shows(@alternatives, sense) == shows(old @alternatives, sense)
  }

  claim every sense: Sense {
    leaves_open(@alternatives, sense)
      == (leaves_open(old @alternatives, sense) and allowed.has(sense.situation.day))
  }

  for alternative in replace(edit @alternatives, []) {
    divide_into(alternative, edit @alternatives, allowed, objection)
  }
}

fn divide_into(
  whole: Alternative,
  edit parts: List<Alternative>,
  allowed: Span,
  objection: Objection,
) {
  claim every sense: Sense {
    shows(parts, sense) == (shows(old parts, sense) or sense.is_in(whole))
  }

  claim every sense: Sense {
    leaves_open(parts, sense)
      == (leaves_open(old parts, sense)
        or (sense.is_in(whole) and whole.ruled_out is none and allowed.has(sense.situation.day)))
  }

  open_days = whole.open_days() else return parts.push(whole)
  if open_days.overlap(allowed) is some(days) { parts.push(Alternative { ..whole, days }) }
  parts.append(open_days.without([allowed])
    .map(days => Alternative { ..whole, days, ruled_out: objection }))
}

pub fn interpret(
  known: Gazetteer,
  dates: [Text],
  places: [Text],
  years: Years? = none,
) -> Interpretation {
  claim every date in dates {
    if is_unreadable(date, years) { result.unreadable.has(date) }
  }

  claim every date in result.unreadable { dates.has(date) and is_unreadable(date, years) }

  // Every meaning is visible, and just those whose calendar is plausible are left open.
  claim every sense: Sense {
    if sense.is_meaning_of(known, dates, places, years) { shows(result.alternatives, sense) }
  }

  claim every sense: Sense {
    leaves_open(result.alternatives, sense)
      == sense.is_plausible_meaning_of(known, dates, places, years)
  }

  lookups =
    places.map(place => Lookup { wording: Frozen.of(copy place), namings: known.namings(place) })
  prove every sense: Sense {
    is_looked_up(known, lookups, sense) == sense.is_at_one_of(known, places)
  }

  var found = Interpretation { lookups }
  for at, date in dates {
    invariant every sense: Sense {
      if sense.is_meaning_of(known, dates[..at], places, years) { shows(found.alternatives, sense) }
    }

    invariant every sense: Sense {
      leaves_open(found.alternatives, sense)
        == sense.is_plausible_meaning_of(known, dates[..at], places, years)
    }

    meanings = meanings_of(date, years) else {
      found.unreadable.push(date)
      continue
    }

    found.alternatives.append(alternatives_for(known, date, meanings, lookups))
  }

  found
}

// One of the place's wordings can mean the sense's place and ruler.
spec fn is_looked_up(known: Gazetteer, lookups: [Lookup], sense: Sense) -> Bool {
  any each in lookups {
    sense.place_wording == each.wording and known.bears_out(each.namings, sense.situation)
  }
}

fn alternatives_for(
  known: Gazetteer,
  date: Str,
  meanings: [Meaning],
  lookups: [Lookup],
) -> List<Alternative> {
  claim every sense: Sense {
    if sense.date_wording.value == date
        and is_looked_up(known, lookups, sense)
        and (any each in meanings { sense.is_day_of(each) }) {
      shows(result, sense)
    }
  }

  claim every sense: Sense {
    leaves_open(result, sense)
      == (sense.date_wording.value == date
        and is_looked_up(known, lookups, sense)
        and any each in meanings {
          sense.is_day_of(each) and is_plausible(known, each, sense.situation)
        })
  }

  date_wording = Frozen.of(copy date)
  meanings.flat_map(meaning => at_each_place(known, date_wording, meaning, lookups))
}

fn at_each_place(
  known: Gazetteer,
  date_wording: Frozen<Text>,
  meaning: Meaning,
  lookups: [Lookup],
) -> List<Alternative> {
  claim every sense: Sense {
    if sense.date_wording == date_wording
        and sense.is_day_of(meaning)
        and is_looked_up(known, lookups, sense) {
      accounts_for(known, meaning, result, sense)
    } else {
      not leaves_open(result, sense)
    }
  }

  lookups.flat_map(lookup => {
    anywhere = Alternative {
      date_wording,
      place_wording: lookup.wording,
      calendar: meaning.calendar,
      is_calendar_stated: meaning.is_calendar_stated,
      supplied_year: meaning.supplied_year,
      days: meaning.days,
      ruled_out: meaning.flaw.map(flaw => objection_to(flaw, meaning.calendar)),
    }

    in_each_setting(anywhere, known, meaning, lookup.namings)
  })
}

// Divides its days by place, by ruler, and by whether its calendar was in use.
fn in_each_setting(
  whole: Alternative,
  known: Gazetteer,
  meaning: Meaning,
  namings: [Naming],
) -> List<Alternative> {
  claim every sense: Sense {
    if sense.reads_as(whole)
        and whole.open_days() is some(days)
        and days.has(sense.situation.day)
        and known.bears_out(namings, sense.situation) {
      accounts_for(known, meaning, result, sense)
    } else {
      not leaves_open(result, sense)
    }
  }

  open_days = whole.open_days() else return [whole]
  var parts = List<Alternative>()
  for setting in known.settings(namings, open_days) {
    divide_by_use(whole, edit parts, setting, use_in(setting, known, meaning))
  }

  parts
}

fn divide_by_use(whole: Alternative, edit parts: List<Alternative>, setting: Setting, usable: Use) {
  require whole.ruled_out is none
  claim every sense: Sense {
    if shows(old parts, sense) or (sense.reads_as(whole) and setting.has(sense.situation)) {
      shows(parts, sense)
    }
  }

  claim every sense: Sense {
    leaves_open(parts, sense)
      == (leaves_open(old parts, sense)
        or (sense.reads_as(whole)
          and sense.situation.place == setting.place
          and sense.situation.territory == setting.territory
          and allows(usable.days, sense.situation.day)))
  }

  here = Alternative {
    ..whole,
    place: setting.place,
    territory: setting.territory,
    judged: usable.judged,
  }

  for days in usable.days { parts.push(Alternative { ..here, days }) }
  for days in setting.days.without(usable.days) {
    parts.push(Alternative { ..here, days, ruled_out: here.not_in_use(days) })
  }
}
