// Draws a small gazetteer and an exchange of letters, in two months when calendars were changing.
// A date without its year may also mean those months of the next year.
import random { Rng }
import ./calendar { Calendar, Date, Day, gregorian, reform_day, weekday_of }
import ./gazetteer { Control, Gazetteer, Naming, Place, Switch, Territory }
import ./letter { Letter, Notes, Original, Wording }
import ./samples { days }
import ./span { Span, all_time }
import ./years { Years }

// The ids of letters, places and territories count from 1, as in an empty database.
pub data Exchange {
  window: Span,  // It has every day that a date can name, and at least one more at each end.
  years: Years?,
  switches: List<SwitchDays?>,
  names: List<Named>,
  control: List<Held>,
  drafts: List<Draft>,
}

pub data SwitchDays { last_julian: Day, first_gregorian: Day }
pub data Named { name: Text, place_id: Int, during: Span }
pub data Held { place_id: Int, territory_id: Int, during: Span }

// One with no dates is undated.
pub data Draft {
  dates: List<WrittenDate>,
  places: List<Wording>,
  answers: List<Int> = [],
  mentions: List<Int> = [],
  likely_day: Day? = none,
}

// One with no day names the whole month.
pub data WrittenDate {
  year: Int,
  month: Int,
  day: Int?,
  style: Calendar?,
  year_form: YearForm = :full,
  limit: Limit? = none,
}

pub type YearForm = full | short | missing

// With `until`, the date is the first end of a "zwischen", and this is the second.
pub type Limit = before | after | until(month: Int, day: Int?)

pub const place_count = 3
const territory_count = 3
const max_letters = 8
const town_names: List<Text> = ["Halle", "Neustadt", "Ulm"]

pub const month_names: List<Text> = [
  "Januar", "Februar", "März", "April", "Mai", "Juni", "Juli", "August", "September", "Oktober",
  "November", "Dezember",
]

const weekday_names: [Str] = [
  "Montag", "Dienstag", "Mittwoch", "Donnerstag", "Freitag", "Sonnabend", "Sonntag",
]

pub fn weekday_name(day: Day) -> Str { weekday_names[Int(weekday_of(day))] }

pub fn draw(seed: u64) -> Exchange {
  var rng = random.new(seed)
  window = one_of(edit rng, [days("1582-09-30", "1582-12-11"), days("1700-01-31", "1700-04-12")])
  switches = List.filled_by(territory_count, _ => draw_switch(edit rng, window))
  names = List.filled_by(rng.between(2, 5), _ => Named {
    name: one_of(edit rng, town_names),
    place_id: rng.between(1, place_count),
    during: draw_period(edit rng, window),
  })

  control = List.filled_by(rng.between(2, 6), _ => Held {
    place_id: rng.between(1, place_count),
    territory_id: rng.between(1, territory_count),
    during: draw_period(edit rng, window),
  })

  var drafts = draw_drafts(edit rng, window)
  year = gregorian(window.first).year
  years: Years? = one_of(edit rng, [
    none,
    none,
    some(Years { first: year, last: year }),
    some(Years { first: year, last: year + 1 }),
    some(Years { first: year, last: year + 1 }),
    some(Years { first: year + 1, last: year + 1 }),
  ])

  for edit draft in drafts {
    for edit date in draft.dates {
      if rng.chance(0.15) {
        date.limit = draw_limit(edit rng, window)
      } else if years is not none {
        date.year_form = one_of(edit rng, YearForm.all)
      }
    }
  }

  opinions = one_of(edit rng, [0.0, 0.4])
  for edit draft in drafts {
    if rng.chance(opinions) { draft.likely_day = rng.between(window.first, window.last) }
  }

  last = window.last + 365 * ((years?.last else year) - year)
  Exchange { window: Span { ..window, last }, years, switches, names, control, drafts }
}

fn one_of<T: Copy>(edit rng: Rng, items: [T]) -> T {
  rng.choice(items) else panic("there's something to choose from")
}

fn draw_switch(edit rng: Rng, window: Span) -> SwitchDays? {
  if rng.chance(0.15) { return none }
  first_gregorian = rng.between(max(window.first, reform_day), window.last)
  SwitchDays { first_gregorian, last_julian: first_gregorian + one_of(edit rng, [-1, -1, 0, 15]) }
}

fn draw_period(edit rng: Rng, window: Span) -> Span {
  first = rng.between(window.first, window.last)
  last = rng.between(first, window.last)
  one_of(edit rng, [
    all_time,
    all_time,
    Span { ..all_time, first },
    Span { ..all_time, last },
    Span { first, last },
  ])
}

// The letters are written in turn, a few days apart, and numbered in another order. Some exchanges
// have mistakes: a wrong or impossible date, or a reference to a letter that's yet to be written.
fn draw_drafts(edit rng: Rng, window: Span) -> List<Draft> {
  var ids = List.filled_by(rng.between(1, max_letters), at => at + 1)
  rng.shuffle(edit ids)
  wrong_dates = one_of(edit rng, [0.0, 0.2, 0.8])
  wrong_references = one_of(edit rng, [0.0, 0.0, 0.1])

  // Either calendar gives these days a date in one of the two months.
  (first, last) = (window.first + 11, window.last - 12)

  var drafts = List.filled(ids.size, Draft { dates: [], places: [] }), today: Int = first
  for turn, id in ids {
    today += rng.between(0, 6)
    edit draft = drafts[id - 1]
    for reading in 0..one_of(edit rng, [0, 1, 1, 1, 1, 2, 3]) {
      day = if reading > 0 or rng.chance(wrong_dates) { rng.between(first, last) } else { today }
      var date = draw_date(edit rng, day)
      if rng.chance(wrong_dates / 4.0) { date.day = 31 }
      draft.dates.push_unique(date)
    }

    for _ in 0..one_of(edit rng, [1, 1, 1, 2]) {
      draft.places.push_unique(one_of(edit rng, town_names))
    }

    for other_turn, other in ids {
      likelihood = if other_turn > turn {
        wrong_references
      } else if other_turn == turn - 1 {
        0.7
      } else {
        0.2
      }

      if other == id or not rng.chance(likelihood) { continue }
      if rng.chance(0.7) { draft.answers.push(other) }
      if not draft.answers.has(other) or rng.chance(0.1) { draft.mentions.push(other) }
    }
  }

  drafts
}

fn draw_date(edit rng: Rng, day: Day) -> WrittenDate {
  calendar = one_of(edit rng, Calendar.all)
  date = calendar.date_of(day)
  WrittenDate {
    year: date.year,
    month: date.month,
    day: if rng.chance(0.8) { date.day } else { none },
    style: if rng.chance(0.3) { calendar } else { none },
  }
}

fn draw_limit(edit rng: Rng, window: Span) -> Limit {
  end = draw_date(edit rng, rng.between(window.first + 11, window.last - 12))
  one_of(edit rng, [Limit.before, Limit.after, Limit.until(end.month, end.day)])
}

// It has every day that the next three draws can name, and at least one more at each end.
pub const around_may = days("1699-04-27", "1699-06-02")

// Letters from Wien in one week. Many lack an earliest or a last day, and they have so few
// references that most of their order is left to their days.
pub fn draw_open_ended(seed: u64) -> List<Letter> {
  var rng = random.new(seed)
  ids = List.filled_by(max_letters, at => at + 1)
  ids.map(id => {
    day = "{rng.between(1, 7)}. Mai 1699"
    dates: List<Wording> = [
      "",
      "im Lenz",
      "30. Febr. 1699",
      "Mai 1699",
      day,
      day,
      "vor {day}",
      "vor {day}",
      "nach {day}",
    ]
    notes = Notes {
      answers: ids.filter(other => other != id and rng.chance(0.07)),
      mentions: ids.filter(other => other != id and rng.chance(0.04)),
      date_readings: List.filled_by(one_of(edit rng, [0, 0, 1, 2]), _ => one_of(edit rng, dates)),
    }

    original = Original { date: one_of(edit rng, dates), place: "Wien" }
    Letter { id, correspondence_id: 1, original, notes }
  })
}

// The same letters, and about half have a likely day in or near that week. It needn't be possible.
pub fn draw_with_likely_days(seed: u64) -> List<Letter> {
  var rng = random.new(~seed), letters = draw_open_ended(seed)
  near = days("1699-04-29", "1699-05-09")
  for edit letter in letters {
    if rng.chance(0.5) {
      letter.notes.likely_day = gregorian(rng.between(near.first, near.last))
    }
  }

  letters
}

// Letters from Wien in long chains, written from 2 to 20 May 1699. Most have a few scattered days,
// as a date without its year does, so they can leave two other letters no room.
pub fn draw_scattered(seed: u64) -> List<Letter> {
  var rng = random.new(seed)
  ids = List.filled_by(max_letters, at => at + 1)
  ids.map(id => {
    var own = List.filled_by(rng.between(0, 3), _ => rng.between(id + 1, id + 12))
    if not own.is_empty() and rng.chance(0.6) { own.extend([2, 20]) }

    var notes = Notes {
      answers: ids[..id - 1].filter(other => rng.chance(if other == id - 1 { 0.8 } else { 0.15 })),
      mentions: ids[id..].filter(_ => rng.chance(0.01)),
      date_readings: own.map(day => "{day}. Mai 1699"),
    }

    if rng.chance(0.5) {
      notes.likely_day = Date { year: 1699, month: 5, day: rng.choice(own) else rng.between(2, 20) }
    }

    Letter { id, correspondence_id: 1, original: Original { date: "", place: "Wien" }, notes }
  })
}

// ## As the service is given it

pub fn WrittenDate.wording(self) -> Text {
  date = @words_for(@month, @day)
  whole: Text = match @limit {
    some(:before) => "vor {date}"
    some(:after) => "nach {date}"
    some(:until(month, day)) => "zwischen {date} und {@words_for(month, day)}"
    none => date
  }

  match @style {
    some(:julian) => "{whole} st. v."
    some(:gregorian) => "{whole} st. n."
    none => whole
  }
}

fn WrittenDate.words_for(self, month: Int, day: Int?) -> Text {
  number: Text = if day is some(known) { "{known}. " } else { "" }
  year: Text = match @year_form {
    :full => " {@year}"
    :short => " Anno {(@year % 100).zero_pad(2)}"
    :missing => ""
  }

  "{number}{month_names[month - 1]}{year}"
}

pub fn Exchange.letters(self) -> List<Letter> {
  List.filled_by(@drafts.size, at => {
    Draft { dates, places, answers, mentions, likely_day } = @drafts[at]
    date_readings: List<Wording> = dates.map(date => date.wording())
    original = Original { date: date_readings.first() else "", place: places[0] }
    var notes = Notes { answers: answers.sorted(), mentions: mentions.sorted() }
    notes.likely_day = likely_day.map(day => gregorian(day))
    if dates.size > 1 { notes.date_readings = date_readings }
    if places.size > 1 { notes.place_readings = places }
    Letter { id: at + 1, correspondence_id: 1, original, notes }
  })
}

pub fn Exchange.territories(self) -> List<Territory> {
  List.filled_by(@switches.size, at => Territory {
    id: at + 1,
    name: "Territory {at + 1}",
    switch: @switches[at].map(switch => Switch {
      last_julian: Calendar.julian.date_of(switch.last_julian),
      first_gregorian: gregorian(switch.first_gregorian),
    }),
  })
}

pub fn place(id: Int) -> Place { Place { id, label: "Place {id}" } }

pub fn Exchange.gazetteer(self) -> Gazetteer {
  var known = Gazetteer()
  for named in @names {
    known.add_name(named.name, Naming {
      place: Frozen.of(place(named.place_id)),
      during: named.during,
    })
  }

  for held in @control {
    territory = Frozen.of(@territories()[held.territory_id - 1])
    known.add_control(held.place_id, Control { territory, during: held.during })
  }

  known
}
