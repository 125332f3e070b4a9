// What the editors know: what each place was called, who held it, and which calendar they used.
import json { Json }
import sql { Row }
import unicode
import ./calendar { Calendar, Date, Day, first_day, last_day, reform_day }
import ./span { Span, all_time, allows, merged, within }

// Each date is in its own calendar, as in "18 February 1700 was followed by 1 March". If the two
// overlap, because the switch was gradual or its day isn't known, either calendar is possible then.
pub data Switch is Json { last_julian: Date, first_gregorian: Date }

// Returns none if the calendar doesn't have the date that was given for it.
fn Switch.days_using(self, calendar: Calendar) -> Span? {
  match calendar {
    :julian => Span.of(first_day, try calendar.day_of(@last_julian))
    :gregorian => Span.of(try calendar.day_of(@first_gregorian), last_day)
  }
}

// Both dates exist, the Gregorian calendar did too, and no day is left without a calendar.
pub fn Switch.is_possible(self) -> Bool {
  julian = @days_using(:julian) else return false
  gregorian = @days_using(:gregorian) else return false
  reform_day <= gregorian.first <= julian.last + 1
}

// With no switch, nobody has recorded which calendar it used.
pub data Territory is Json { id: Int, name: Text, switch: Switch? }

// The label tells readers which place is meant. Letters are matched by its dated names alone.
pub data Place is Json, Row { id: Int, label: Text }

pub data Naming { place: Frozen<Place>, during: Span }
pub data Control { territory: Frozen<Territory>, during: Span }

pub type Gazetteer {
  namings_by_key: Map<Text, List<Naming>> = Map(),
  control_by_place: Map<Int, List<Control>> = Map(),
}

pub fn Gazetteer.new() -> Gazetteer { Gazetteer {} }

pub fn Gazetteer.add_name(edit self, name: Str, take naming: Naming) {
  @namings_by_key.get_or_insert(name_key(name), []).push(naming)
}

pub fn Gazetteer.add_control(edit self, place_id: Int, take control: Control) {
  @control_by_place.get_or_insert(place_id, []).push(control)
}

// Where a name may have referred to on some days, and under whose rule. None means unknown.
pub data Setting { days: Span, place: Frozen<Place>? = none, territory: Frozen<Territory>? = none }

pub fn Gazetteer.namings(self, name: Str) -> [Naming] {
  @namings_by_key.get(name_key(name)) else []
}

// One day of a Setting.
pub spec data Situation { day: Int, place: Frozen<Place>?, territory: Frozen<Territory>? }

pub spec fn Setting.has(self, situation: Situation) -> Bool {
  @days.has(situation.day) and @place == situation.place and @territory == situation.territory
}

pub spec fn Setting.on_first_day(self) -> Situation {
  Situation { day: @days.first, place: @place, territory: @territory }
}

pub spec fn covers(settings: [Setting], situation: Situation) -> Bool {
  any setting in settings { setting.has(situation) }
}

// On that day the place bore the name, and the territory held the place. Either is unknown just if
// there's no such record.
pub spec fn Gazetteer.bears_out(self, namings: [Naming], situation: Situation) -> Bool {
  match situation.place {
    some(place) => @bears_out_ruler(place.id, situation)
      and any naming in namings { naming.place == place and naming.during.has(situation.day) }
    none => situation.territory is none
      and every naming in namings { not naming.during.has(situation.day) }
  }
}

spec fn Gazetteer.bears_out_ruler(self, place_id: Int, situation: Situation) -> Bool {
  control = @control_by_place.get(place_id) else return situation.territory is none
  match situation.territory {
    some(ruler) => any each in control {
      each.territory == ruler and each.during.has(situation.day)
    }
    none => every each in control { not each.during.has(situation.day) }
  }
}

// Each of the days is in at least one setting, and in several if the name or the rule was shared.
pub fn Gazetteer.settings(self, namings: [Naming], days: Span) -> List<Setting> {
  claim every situation: Situation {
    if days.has(situation.day) and @bears_out(namings, situation) { covers(result, situation) }
  }

  claim every situation: Situation {
    if covers(result, situation) { days.has(situation.day) and @bears_out(namings, situation) }
  }

  var settings = List<Setting>()
  named_days = days_by_place(namings, days)
  for place, spans in named_days {
    invariant every situation: Situation {
      if situation.place is some(done)
          and not _rest.has(done)
          and named_days.get(done) is some(named)
          and allows(named, situation.day)
          and @bears_out_ruler(done.id, situation) {
        covers(settings, situation)
      }
    }

    settings.append(@settings_during(place, spans))
  }

  gaps = days.without(namings.map(naming => naming.during))
  settings + gaps.map(gap => Setting { days: gap })
}

fn days_by_place(namings: [Naming], days: Span) -> Map<Frozen<Place>, List<Span>> {
  claim every naming in namings {
    every day: Int {
      if days.has(day) and naming.during.has(day) {
        result.get(naming.place) is some(spans) and allows(spans, day)
      }
    }
  }

  claim every place, spans in result {
    every day: Int {
      if allows(spans, day) {
        days.has(day) and any naming in namings { naming.place == place and naming.during.has(day) }
      }
    }
  }

  var named_days = Map<Frozen<Place>, List<Span>>()
  for naming in namings {
    named = naming.during.overlap(days) else continue
    named_days.get_or_insert(naming.place, []).push(named)
  }

  named_days
}

fn Gazetteer.settings_during(self, place: Frozen<Place>, spans: [Span]) -> List<Setting> {
  claim every situation: Situation {
    covers(result, situation)
      == (allows(spans, situation.day)
        and situation.place == place
        and @bears_out_ruler(place.id, situation))
  }

  merged(spans).flat_map(days => @settings_at(place, days))
}

fn Gazetteer.settings_at(self, place: Frozen<Place>, days: Span) -> List<Setting> {
  claim every situation: Situation {
    covers(result, situation)
      == (days.has(situation.day)
        and situation.place == place
        and @bears_out_ruler(place.id, situation))
  }

  control = @control_by_place.get(place.id) else return [Setting { days, place }]
  held = control.filter_map(each => Setting {
    days: try each.during.overlap(days),
    place,
    territory: each.territory,
  })

  held + days.without(held.map(setting => setting.days)).map(gap => Setting { days: gap, place })
}

// `other` is the same place on another day, under a ruler that held it then. One that shares the
// place with this situation's ruler doesn't count, since it has a situation of its own.
pub spec fn Gazetteer.carries_over(self, situation: Situation, other: Situation) -> Bool {
  other.place == situation.place and match situation.place {
    some(place) => @bears_out_ruler(place.id, other)
      and (other.territory == situation.territory
        or not @bears_out_ruler(place.id, Situation { ..other, day: situation.day }))
    none => other.territory is none
  }
}

// What a setting of one day was or became on another.
pub fn Gazetteer.carried_to(self, setting: Setting, day: Day) -> List<Setting> {
  require setting.days.first == setting.days.last
  claim every situation: Situation {
    every other: Situation {
      if setting.has(situation) {
        covers(result, other) == (other.day == day and @carries_over(situation, other))
      }
    }
  }

  place = setting.place else return [Setting { days: Span.only(day) }]
  @settings_at(place, Span.only(day)).filter(
    other => other.territory == setting.territory
      or not @is_ruler(other.territory, place, setting.days.first)
  )
}

fn Gazetteer.is_ruler(self, territory: Frozen<Territory>?, place: Frozen<Place>, day: Day) -> Bool {
  claim result == @bears_out_ruler(place.id, Situation { day, place, territory })

  settings = @settings_at(place, Span.only(day))
  prove every each in settings { covers(settings, each.on_first_day()) }
  settings.any(each => each.territory == territory)
}

// What isn't known rules nothing out.
pub spec fn Situation.may_use(self, calendar: Calendar) -> Bool {
  switch = @territory?.switch else return true
  match calendar {
    :julian => calendar.day_of(switch.last_julian) is some(last) and @day <= last
    :gregorian => calendar.day_of(switch.first_gregorian) is some(first) and @day >= first
  }
}

// The days on which the calendar may have been used there.
pub fn Setting.days_using(self, calendar: Calendar) -> Span? {
  claim every situation: Situation {
    if @has(situation) {
      (result is some(days) and days.has(situation.day)) == situation.may_use(calendar)
    }
  }

  switch = @territory?.switch else return @days
  @days.overlap(switch.days_using(calendar) else panic("only possible switches are recorded"))
}

// The days on which one calendar may have been used in one of these settings, and so may the other.
pub fn days_with_both_calendars(settings: [Setting]) -> List<Span> {
  julian = merged(settings.filter_map(setting => setting.days_using(:julian)))
  gregorian = merged(settings.filter_map(setting => setting.days_using(:gregorian)))
  within(gregorian, Span { ..all_time, first: reform_day }).flat_map(days => within(julian, days))
}

// Two spellings of a place's name match if they differ only in case, spacing and punctuation.
// The keys are stored, so a change here needs a migration.
pub fn name_key(name: Str) -> Text {
  unicode
    .split_where(unicode.name_key(name), c => c.is_space() or unicode.is_punctuation_or_symbol(c))
    .join("")
}
