// A slow, plain account of NOTES.md's rules, for tests to compare the service with. It goes a day
// at a time, and shares none of the service's code but the calendars.
import ./alternative { Alternative }
import ./calendar { Calendar, Date, Day, reform_day }
import ./drawing { Draft, Exchange, WrittenDate }
import ./letter { Letter }
import ./span { Span }
import ./years { Years }

// ## What a date can mean

// An alternative, on one of its days.
pub data Sense {
  day: Day,
  date_wording: Text,
  place_wording: Text,
  calendar: Calendar,
  is_calendar_stated: Bool,
  is_limit: Bool = false,
  supplied_year: Int? = none,
  place_id: Int? = none,
  territory_id: Int? = none,
  is_open: Bool = false,
}

pub fn senses(exchange: Exchange, draft: Draft) -> List<Sense> {
  var all = List<Sense>()
  for day in exchange.window.first..=exchange.window.last {
    for calendar in Calendar.all {
      for written in draft.dates.filter(date => names(date, exchange.years, calendar, day)) {
        for name in draft.places {
          for (place_id, territory_id) in rulers(exchange, name, day) {
            all.push(Sense {
              day,
              date_wording: written.wording(),
              place_wording: name,
              calendar,
              is_calendar_stated: written.style is not none,
              is_limit: written.limit is not none,
              supplied_year: if written.year_form == :missing {
                calendar.date_of(day).year
              } else {
                none
              },
              place_id,
              territory_id,
              is_open: if written.style is none {
                had_in_use(exchange, territory_id, calendar, day)
              } else {
                written.limit is not none or existed(calendar, day)
              },
            })
          }
        }
      }
    }
  }

  all
}

// A sense whose day is counted from a feast, at each place and under each ruler.
pub fn counted_senses(exchange: Exchange, sense: Sense, feast: Day) -> List<Sense> {
  on_the_day = rulers(exchange, sense.place_wording, sense.day)
  on_the_day.map(((place_id, territory_id)) => {
    // Another ruler that holds the place on the day has its own alternative.
    on_the_feast = holders(exchange, place_id, feast)
      .filter(id => id == territory_id or not on_the_day.has((place_id, id)))
    is_open = if sense.is_calendar_stated {
      existed(sense.calendar, max(sense.day, feast))
    } else {
      had_in_use(exchange, territory_id, sense.calendar, sense.day)
        or on_the_feast.any(id => had_in_use(exchange, id, sense.calendar, feast))
    }

    Sense { ..sense, place_id, territory_id, is_open }
  })
}

fn names(written: WrittenDate, years: Years?, calendar: Calendar, day: Day) -> Bool {
  date = calendar.date_of(day)
  if (written.style else calendar) != calendar { return false }
  if written.limit is some(limit) { return is_within(written, limit, date) }
  may_be_in(written, years, date.year)
    and written.month == date.month
    and (written.day else date.day) == date.day
}

fn is_within(written: WrittenDate, limit: drawing.Limit, date: Date) -> Bool {
  year = written.year
  today = (Int(date.year), Int(date.month), Int(date.day))
  first = (year, written.month, written.day else 1)
  last = (year, written.month, written.day else 31)
  exists(written, written.month, written.day) and match limit {
    :before => today < first
    :after => today > last
    :until(month, day) =>
      exists(written, month, day) and first <= today <= (year, month, day else 31)
  }
}

// In some calendar that the limit may be in.
fn exists(written: WrittenDate, month: Int, day: Int?) -> Bool {
  date = Date { year: written.year, month, day: day else 1 }
  Calendar.all.any(each => (written.style else each) == each and each.day_of(date) is not none)
}

fn may_be_in(written: WrittenDate, years: Years?, year: Int) -> Bool {
  is_among_years = years is some(known) and known.first <= year <= known.last
  match written.year_form {
    :full => year == written.year
    :short => is_among_years and year % 100 == written.year % 100
    :missing => is_among_years
  }
}

// The ids of each place that bore the name, and of each territory that held that place.
fn rulers(exchange: Exchange, name: Str, day: Day) -> List<(Int?, Int?)> {
  named = exchange.names.filter(each => each.name == name and is_in(day, each.during))
  or_unknown(named.map(each => each.place_id)).flat_map(place_id => {
    holders(exchange, place_id, day).map(territory_id => (place_id, territory_id))
  })
}

fn holders(exchange: Exchange, place_id: Int?, day: Day) -> List<Int?> {
  held = exchange.control.filter(each => place_id == each.place_id and is_in(day, each.during))
  or_unknown(held.map(each => each.territory_id))
}

// The ids of the places that bore one of the letter's names on one of these days.
pub fn places(exchange: Exchange, draft: Draft, days: [Int]) -> List<Int?> {
  days
    .flat_map(day => draft.places.flat_map(name => rulers(exchange, name, day)))
    .map(pair => pair.0)
}

fn or_unknown(ids: [Int]) -> List<Int?> {
  if ids.is_empty() { [none] } else { ids.map(id => some(id)) }
}

fn is_in(day: Day, span: Span) -> Bool { span.first <= day <= span.last }

fn existed(calendar: Calendar, day: Day) -> Bool { calendar == :julian or day >= reform_day }

fn had_in_use(exchange: Exchange, territory_id: Int?, calendar: Calendar, day: Day) -> Bool {
  if not existed(calendar, day) { return false }
  id = territory_id else return true
  switch = exchange.switches[id - 1] else return true
  if calendar == :julian { day <= switch.last_julian } else { day >= switch.first_gregorian }
}

// The service's answer, in the model's terms. A limit's days may run on past the window.
pub fn senses_shown(alternatives: [Alternative], window: Span) -> Set<Sense> {
  var shown = Set<Sense>()
  for each in alternatives {
    is_limit = each.judged == :day_by_day
    days = (if is_limit { each.days?.overlap(window) } else { each.days }) else continue
    for day in days.first..=days.last {
      shown.add(Sense {
        day,
        date_wording: "{each.date_wording}",
        place_wording: "{each.place_wording}",
        calendar: each.calendar,
        is_calendar_stated: each.is_calendar_stated,
        is_limit,
        supplied_year: each.supplied_year,
        place_id: each.place?.id,
        territory_id: each.territory?.id,
        is_open: each.ruled_out is none,
      })
    }
  }

  shown
}

// ## Doubts
// Each of these takes the senses that are still open.

pub fn is_year_uncertain(open: [Sense]) -> Bool {
  Set.of(open.filter_map(sense => sense.supplied_year)).size > 1
}

// A limit has several days, or another wording has several in one year and calendar.
pub fn is_imprecise(open: [Sense]) -> Bool {
  open.any(
    a => open.any(
      b => a.day != b.day
        and a.date_wording == b.date_wording
        and (a.is_limit or (a.calendar, a.supplied_year) == (b.calendar, b.supplied_year))
    )
  )
}

pub fn is_calendar_uncertain(exchange: Exchange, draft: Draft, open: [Sense]) -> Bool {
  inferred = open.filter(sense => not sense.is_calendar_stated)
  do_limits_count = inferred.any(sense => sense.is_limit and had_both(exchange, draft, sense.day))
  counted = inferred.filter(sense => do_limits_count or not sense.is_limit)
  Calendar.all.all(calendar => counted.any(sense => sense.calendar == calendar))
}

fn had_both(exchange: Exchange, draft: Draft, day: Day) -> Bool {
  ids = draft.places.flat_map(name => rulers(exchange, name, day)).map(pair => pair.1)
  Calendar.all.all(calendar => ids.any(id => had_in_use(exchange, id, calendar, day)))
}

// ## References

// Pairs of ids: a letter, and one that its references lead to. Each letter leads to itself.
pub type Chains { direct: List<(Int, Int)>, all: Set<(Int, Int)> }

pub fn Chains.new(letters: [Letter]) -> Chains {
  direct =
    letters.flat_map(each => (each.notes.answers + each.notes.mentions).map(id => (each.id, id)))
  var all = Set.of(letters.map(each => (each.id, each.id)))
  for _ in letters {
    for (from, through) in all.keys() {
      all.extend(direct.filter(pair => pair.0 == through).map(pair => (from, pair.1)))
    }
  }

  Chains { direct, all }
}

pub fn Chains.go_round(self, a: Int, b: Int) -> Bool { @all.has((a, b)) and @all.has((b, a)) }

pub fn Chains.follows(self, later: Int, earlier: Int) -> Bool {
  @all.has((later, earlier)) and not @all.has((earlier, later))
}

// A reference from or to a letter in a circle counts for the whole circle.
fn Chains.directly_follows(self, later: Int, earlier: Int) -> Bool {
  @follows(later, earlier)
    and @direct.any(((from, to)) => @go_round(later, from) and @go_round(to, earlier))
}

// ## Narrowing

// Some days for each letter, in order.
pub type DaysById = Map<Int, List<Int>>

// The days that each letter's date allows, or any day if that isn't believed.
pub fn believing(own: DaysById, window: Span, is_believed: fn(Int) -> Bool) -> DaysById {
  Map.of_pairs(
    own.map((id, days) => (id, if is_believed(id) { copy days } else { days_in([window], window) }))
  )
}

pub fn own_days(exchange: Exchange) -> DaysById {
  var own = DaysById()
  for at, draft in exchange.drafts {
    open = senses(exchange, draft).filter(sense => sense.is_open).map(sense => Int(sense.day))
    own[at + 1] = days_in([exchange.window], exchange.window)
      .filter(day => draft.dates.is_empty() or open.has(day))
  }

  own
}

pub fn days_in(spans: [Span], window: Span) -> List<Int> {
  List
    .filled_by(window.last - window.first + 1, n => window.first + n)
    .filter(day => spans.any(span => is_in(day, span)))
}

// Strikes out each day that leaves another letter with none. Returns none if a letter loses all.
pub fn narrowed(take days: DaysById, chains: Chains) -> DaysById? {
  pairs = chains.all.keys().filter(((later, earlier)) => chains.follows(later, earlier))
  loop {
    before = copy days
    for (later, earlier) in pairs {
      (first, last) = (copy try days[earlier].first(), copy try days[later].last())
      days[later].retain(day => day >= first)
      days[earlier].retain(day => day <= last)
    }

    if days == before { return days }
  }
}

// Whether each of these letters that has a likely day can have been written on it, all at once.
pub fn can_be_as_likely(letters: [Letter], take possible: DaysById, chains: Chains) -> Bool {
  for letter in letters {
    likely = letter.notes.likely_day else continue
    possible[letter.id].retain(day => Calendar.gregorian.date_of(day) == likely)
  }

  narrowed(possible, chains) is some(left) and left.all((_, days) => not days.is_empty())
}

// ## Which letters are flagged

pub fn subsets(ids: [Int]) -> List<List<Int>> {
  first = ids.first() else return [[]]
  subsets(ids[1..]).flat_map(rest => [copy rest, rest + [first]])
}

// Going backward is going forward with the days negated.
pub table Direction | sign: Int {
  forward           | 1
  backward          | -1
}

// A day, and the letters whose dates are to blame for it. There are several if they tie.
data Barrier { day: Int, causes: List<Int> }

// The contradictions, each as (later, earlier), of which a pass has to report one at this letter.
pub fn clashes_at(id: Int, days: DaysById, chains: Chains, going: Direction) -> List<(Int, Int)> {
  barrier = barrier_on(id, days, chains, going) else return []
  if days[id].any(day => going.sign * day >= barrier.day) { return [] }
  barrier.causes.map(cause => if going == :forward { (id, cause) } else { (cause, id) })
}

fn barrier_on(id: Int, days: DaysById, chains: Chains, going: Direction) -> Barrier? {
  barriers = days.keys()
    .filter(other => if going == :forward {
      chains.directly_follows(id, other)
    } else {
      chains.directly_follows(other, id)
    })
    .map(other => barrier_from(other, days, chains, going))
  day = try barriers.map(barrier => barrier.day).max()
  Barrier {
    day,
    causes: barriers.filter(barrier => barrier.day == day).flat_map(barrier => copy barrier.causes),
  }
}

fn barrier_from(id: Int, days: DaysById, chains: Chains, going: Direction) -> Barrier {
  own = days[id].map(day => going.sign * day).sorted()
  if barrier_on(id, days, chains, going) is some(barrier) and own[0] < barrier.day {
    if own.first_where(day => day >= barrier.day) is some(day) {
      return Barrier { day, causes: barrier.causes }
    }
  }

  Barrier { day: own[0], causes: [id] }
}
