// What the editors know: what each place was called, who held it, and which calendar they used.
import json { Json }
import sql { Row }
import unicode
import ./calendar { Calendar, Date, first_day, last_day, reform_day }
import ./span { Span, all_time, merged }

// Each date is in its own calendar, as in "18 February 1700 was followed by 1 March". If the two
// overlap, because the switch was gradual or its day isn't known, either calendar is possible then.
pub data Switch is Json { last_julian: Date, first_gregorian: Date }

// Returns none if the calendar doesn't have the date that was given for it.
fn Switch.days_using(self, calendar: Calendar) -> Span? {
  match calendar {
    :julian => Span.of(first_day, try calendar.day_of(@last_julian))
    :gregorian => Span.of(try calendar.day_of(@first_gregorian), last_day)
  }
}

// Both dates exist, the Gregorian calendar did too, and no day is left without a calendar.
pub fn Switch.is_possible(self) -> Bool {
  julian = @days_using(:julian) else return false
  gregorian = @days_using(:gregorian) else return false
  reform_day <= gregorian.first <= julian.last + 1
}

// With no switch, nobody has recorded which calendar it used.
pub data Territory is Json { id: Int, name: Text, switch: Switch? }

// The label tells readers which place is meant. Letters are matched by its dated names alone.
pub data Place is Json, Row { id: Int, label: Text }

pub data Naming { place: Frozen<Place>, during: Span }
pub data Control { territory: Frozen<Territory>, during: Span }

pub type Gazetteer {
  namings_by_key: Map<Text, List<Naming>> = Map(),
  control_by_place: Map<Int, List<Control>> = Map(),
}

pub fn Gazetteer.new() -> Gazetteer { Gazetteer {} }

pub fn Gazetteer.add_name(edit self, name: Str, take naming: Naming) {
  @namings_by_key.get_or_insert(name_key(name), []).push(naming)
}

pub fn Gazetteer.add_control(edit self, place_id: Int, take control: Control) {
  @control_by_place.get_or_insert(place_id, []).push(control)
}

// Where a name may have referred to on some days, and under whose rule. None means unknown.
pub data Setting { days: Span, place: Frozen<Place>? = none, territory: Frozen<Territory>? = none }

pub fn Gazetteer.namings(self, name: Str) -> [Naming] {
  @namings_by_key.get(name_key(name)) else []
}

// Each of the days is in at least one setting, and in several if the name or the rule was shared.
pub fn Gazetteer.settings(self, namings: [Naming], days: Span) -> List<Setting> {
  var named_days = Map<Frozen<Place>, List<Span>>()
  for naming in namings {
    named = naming.during.overlap(days) else continue
    named_days.get_or_insert(naming.place, []).push(named)
  }

  var settings = List<Setting>()
  for place, spans in named_days {
    for named in merged(spans) { settings.append(@settings_at(place, named)) }
  }

  settings + days.without(namings.map(naming => naming.during)).map(gap => Setting { days: gap })
}

fn Gazetteer.settings_at(self, place: Frozen<Place>, days: Span) -> List<Setting> {
  control = @control_by_place.get(place.id) else return [Setting { days, place }]
  held = control.filter_map(each => Setting {
    days: try each.during.overlap(days),
    place,
    territory: each.territory,
  })

  held + days.without(held.map(setting => setting.days)).map(gap => Setting { days: gap, place })
}

// The days on which the calendar may have been used there. What isn't known rules nothing out.
pub fn Setting.days_using(self, calendar: Calendar) -> Span? {
  switch = @territory?.switch else return @days
  @days.overlap(switch.days_using(calendar) else panic("only possible switches are recorded"))
}

// Two spellings of a place's name match if they differ only in case, spacing and punctuation.
pub fn name_key(name: Str) -> Text {
  unicode
    .split_where(unicode.name_key(name), c => c.is_space() or unicode.is_punctuation_or_symbol(c))
    .filter(word => not word.is_empty())
    .join(" ")
}
