// Explains why a letter's day, its place or its position isn't settled.
import json { Json }
import unicode
import ./alternative { Alternative }
import ./calendar { Calendar, Year }
import ./calendar_use { chosen_calendar, guesses }
import ./interpretation { Interpretation, Origin }
import ./span { Span, all_time }

pub type DoubtKind =
  | date_missing
  | date_unreadable
  | date_imprecise
  | year_uncertain
  | several_readings
  | place_unknown
  | place_ambiguous
  | calendar_uncertain
  | order_uncertain
  | reference_unplaced

// `letters` has the ids of the others that it concerns.
pub data Doubt is Json { kind: DoubtKind, explanation: Text, letters: List<Int> = [] }

fn Doubt.new(kind: DoubtKind, take explanation: Text) -> Doubt { Doubt { kind, explanation } }

// Only the alternatives that are still open cause doubt. `window` has the days that the letter's
// references leave it.
pub fn about(found: Interpretation, window: Span = all_time) -> List<Doubt> {
  open = found.alternatives.filter(alternative => alternative.ruled_out is none)
  found.unreadable.map(wording => unreadable(wording))
    + about_wording(open)
    + about_year(open)
    + about_place(found.origins(window))
    + about_calendar(guesses(found.alternatives))
}

fn differ_in<K: Equal>(open: [Alternative], key: fn(Alternative) -> K) -> Bool {
  open.any(other => key(other) != key(open[0]))
}

fn unreadable(wording: Str) -> Doubt {
  if unicode.trim(wording).is_empty() { return Doubt(:date_missing, "It has no date.") }
  Doubt(:date_unreadable, "“{wording}” wasn't understood as a date, so it may mean any day.")
}

fn about_wording(open: [Alternative]) -> List<Doubt> {
  var doubts = List<Doubt>()
  if differ_in(open, each => (copy each.date_wording, copy each.place_wording)) {
    doubts.push(Doubt(:several_readings, "More than one of the translator's readings is possible."))
  }

  for (wording, _, _), same in open.group_by(each => understanding(each)) {
    if differ_in(same, each => each.days) or same.any(each => each.days?.first != each.days?.last) {
      doubts.push_unique(Doubt(:date_imprecise, "“{wording}” doesn't name a single day."))
    }
  }

  doubts
}

// Days that differ only by calendar or year have their own doubts.
fn understanding(alternative: Alternative) -> (Frozen<Text>, Calendar?, Year?) {
  (alternative.date_wording, chosen_calendar(alternative), alternative.supplied_year)
}

// Two years can come to the same day, if it's counted from a feast across New Year.
fn about_year(open: [Alternative]) -> List<Doubt> {
  yearless = open.filter(each => each.supplied_year is not none)
  years = Set.of(yearless.filter_map(each => each.supplied_year)).keys().sorted()
  if years.size < 2 or not differ_in(yearless, each => each.days) { return [] }
  [Doubt(:year_uncertain, "The year may be {years.map(year => "{year}").join(" or ")}.")]
}

fn about_place(origins: [Origin]) -> List<Doubt> {
  var doubts = List<Doubt>(), labels = Set<Text>()
  for each in origins {
    if each.place is some(place) {
      labels.add(place.label)
    } else if unicode.trim(each.wording).is_empty() {
      doubts.push_unique(Doubt(:place_unknown, "It names no place."))
    } else {
      doubts.push_unique(
        Doubt(
          :place_unknown,
          "On some or all of its days, no known place was called “{each.wording}”.",
        )
      )
    }
  }

  if labels.size > 1 {
    doubts.push(Doubt(:place_ambiguous, "The place may be {labels.keys().join(" or ")}."))
  }

  doubts
}

fn about_calendar(guessed: [Alternative]) -> List<Doubt> {
  if not differ_in(guessed, each => each.calendar) { return [] }
  grounds = Set.of(guessed.map(each => ground_for(each))).keys()
  [Doubt(:calendar_uncertain, "The date may be Julian or Gregorian: {grounds.join("; ")}.")]
}

// Why an alternative's calendar is possible.
fn ground_for(alternative: Alternative) -> Text {
  place = alternative.place else return "the place isn't known"
  ruler = alternative.territory else return "nobody has recorded who held {place.label} then"
  if ruler.switch is none { return "nobody has recorded when {ruler.name} switched" }
  if alternative.judged == :by_feast {
    return "{place.label} may have had the {alternative.calendar.title} calendar in use on the feast"
  }

  "{ruler.name} held {place.label} and had the {alternative.calendar.title} calendar in use"
}

const max_letters_named = 10

// `rivals` are the letters listed ahead of this one that it may precede, in their listed order.
pub fn about_order(rivals: [Int]) -> Doubt {
  Doubt {
    kind: :order_uncertain,
    explanation: "It may have been written before {rivals.size} of the letters listed ahead of it.",
    letters: rivals.last_items(max_letters_named),
  }
}

pub fn about_references(take unplaced: List<Int>) -> Doubt {
  explanation = "It has no place in the order until the letters that it refers to have one."
  Doubt { kind: :reference_unplaced, explanation, letters: unplaced }
}
