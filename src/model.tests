// A slow, plain account of NOTES.md's rules, for tests to compare the service with. It goes a day
// at a time, and shares none of the service's code but the calendars.
import ./calendar { Calendar, Day, reform_day }
import ./drawing { Draft, Exchange, WrittenDate }
import ./interpretation { Alternative }
import ./span { Span }

// ## What a date can mean

// An alternative, on one of its days.
pub data Sense {
  day: Day,
  date_wording: Text,
  place_wording: Text,
  calendar: Calendar,
  place_id: Int?,
  territory_id: Int?,
  is_open: Bool,
}

pub fn senses(exchange: Exchange, draft: Draft) -> List<Sense> {
  var all = List<Sense>()
  for day in exchange.window.first..=exchange.window.last {
    for calendar in Calendar.all {
      for written in draft.dates.filter(date => names(date, calendar, day)) {
        for name in draft.places {
          for (place_id, territory_id) in rulers(exchange, name, day) {
            is_customary = had_in_use(exchange, territory_id, calendar, day)
            all.push(Sense {
              day,
              date_wording: written.wording(),
              place_wording: name,
              calendar,
              place_id,
              territory_id,
              is_open: (calendar == :julian or day >= reform_day)
                and (written.style is not none or is_customary),
            })
          }
        }
      }
    }
  }

  all
}

fn names(written: WrittenDate, calendar: Calendar, day: Day) -> Bool {
  date = calendar.date_of(day)
  (written.year, written.month) == (Int(date.year), Int(date.month))
    and (written.day else date.day) == date.day
    and (written.style else calendar) == calendar
}

// The ids of each place that bore the name, and of each territory that held that place.
fn rulers(exchange: Exchange, name: Str, day: Day) -> List<(Int?, Int?)> {
  named = exchange.names.filter(each => each.name == name and is_in(day, each.during))
  or_unknown(named.map(each => each.place_id)).flat_map(place_id => {
    held = exchange.control.filter(each => place_id == each.place_id and is_in(day, each.during))
    or_unknown(held.map(each => each.territory_id)).map(territory_id => (place_id, territory_id))
  })
}

fn or_unknown(ids: [Int]) -> List<Int?> {
  if ids.is_empty() { [none] } else { ids.map(id => some(id)) }
}

fn is_in(day: Day, span: Span) -> Bool { span.first <= day <= span.last }

fn had_in_use(exchange: Exchange, territory_id: Int?, calendar: Calendar, day: Day) -> Bool {
  id = territory_id else return true
  switch = exchange.switches[id - 1] else return true
  if calendar == :julian { day <= switch.last_julian } else { day >= switch.first_gregorian }
}

// The service's answer, in the model's terms.
pub fn senses_shown(alternatives: [Alternative]) -> Set<Sense> {
  var shown = Set<Sense>()
  for each in alternatives {
    days = each.days else continue
    for day in days.first..=days.last {
      shown.add(Sense {
        day,
        date_wording: "{each.date_wording}",
        place_wording: "{each.place_wording}",
        calendar: each.calendar,
        place_id: each.place?.id,
        territory_id: each.territory?.id,
        is_open: each.ruled_out is none,
      })
    }
  }

  shown
}
