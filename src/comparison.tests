// Compares the chronology with model.tests, on drawn exchanges that mix calendars, months, rulers
// and places that share a name.
import ./arranging { Arranged, arranged, ids_set_aside, named_by }
import ./doubt
import ./drawing { draw }
import ./entry { Entry }
import ./flag
import ./letter { Letter, Notes }
import ./model { Chains, DaysById, Direction, believing, days_in, narrowed, subsets }
import ./span { Span }

// A drawn exchange, as the model and the service each see it.
data Trial {
  exchange: drawing.Exchange,
  own: DaysById,
  chains: Chains,
  listed: List<Entry>,
  placed_count: Size,
}

fn Trial.new(seed: u64) -> Trial {
  exchange = draw(seed)
  Arranged { entries, all, .. } = arranged(exchange.letters(), exchange.years, exchange.gazetteer())
  (own, chains) = (model.own_days(exchange), Chains(exchange.letters()))
  Trial { exchange, own, chains, listed: all, placed_count: entries.size }
}

// Each letter's days, with the dates of these letters set aside, and any that never happened.
fn Trial.days_without(self, ids: [Int]) -> DaysById {
  believing(@own, @exchange.window, id => not ids.has(id) and not @own[id].is_empty())
}

fn flagged_for(entry: Entry, kind: flag.FlagKind) -> List<Int> {
  entry.flags.filter(each => each.kind == kind).flat_map(each => copy each.letters)
}

// The other flagged letter is the first that a flag names.
fn flagged_with(entry: Entry, kind: flag.FlagKind) -> List<Int> {
  entry.flags.filter(each => each.kind == kind).map(each => each.letters[0])
}

// Each is (later, earlier).
fn Trial.flagged_pairs(self) -> List<(Int, Int)> {
  @listed
    .flat_map(entry => flagged_with(entry, :too_early).map(id => (entry.letter.id, id)))
    .sorted()
}

test "a letter is listed after all that it follows, and is unplaced just if a circle is among them" (
  seed: u64,
) {
  Trial { exchange, chains, listed, placed_count, .. } = Trial(seed)
  letters = listed.map(entry => copy entry.letter)
  expect letters.sorted_by(letter => letter.id) == exchange.letters()

  answers = Chains(letters.map(letter => Letter {
    ..letter,
    notes: Notes { answers: letter.notes.answers },
  }))

  circular = listed
    .filter(entry => entry.flags.any(each => each.kind == :circular))
    .map(entry => entry.letter.id)
  for at, letter in letters {
    id = letter.id
    for below in letters[at + 1..] {
      expect not chains.follows(id, below.id)
      expect not letter.notes.answers.has(below.id) or answers.go_round(id, below.id)
    }

    in_circle = letter.references().filter(other => chains.go_round(id, other))
    expect flagged_for(listed[at], :circular) == in_circle
      and circular.has(id) == not in_circle.is_empty()

    is_behind_circle = not circular.has(id) and circular.any(other => chains.follows(id, other))
    expect (at >= placed_count) == (circular.has(id) or is_behind_circle)
    expect named_by(listed[at], :reference_unplaced).is_empty() == not is_behind_circle
  }
}

test "the letters that are flagged are just those that the rule names" (seed: u64) {
  trial = Trial(seed)
  flagged = trial.flagged_pairs()
  for entry in trial.listed {
    id = entry.letter.id
    expect entry.flags.any(each => each.kind == :impossible_date) == trial.own[id].is_empty()
    expect flagged_with(entry, :too_late).sorted()
      == flagged.filter(pair => pair.1 == id).map(pair => pair.0)
  }

  var explained = List<(Int, Int)>()
  loop {
    days_left = trial.days_without(explained.flat_map(((later, earlier)) => [later, earlier]))
    if narrowed(days_left, trial.chains) is not none { break }
    for id in trial.own.keys() {
      for going in Direction.all {
        tied = model.clashes_at(id, days_left, trial.chains, going)
        expect tied.is_empty() or tied.any(pair => flagged.has(pair))
        for pair in tied.filter(pair => flagged.has(pair)) { explained.push_unique(pair) }
      }
    }
  }

  expect flagged == explained.sorted()
}

// This says what would be unfair, whatever the rule is.
test "a flagged pair is in a contradiction that would go with either one's date" (seed: u64) {
  trial = Trial(seed)
  for (later, earlier) in trial.flagged_pairs() {
    expect trial.chains.follows(later, earlier)

    others = trial.own.keys().filter(id => id != later and id != earlier)
    expect subsets(others)
      .reversed()
      .any(
        ignored => not trial.is_possible_without(ignored)
          and trial.is_possible_without(ignored + [later])
          and trial.is_possible_without(ignored + [earlier])
      )
  }
}

fn Trial.is_possible_without(self, ids: [Int]) -> Bool {
  narrowed(@days_without(ids), @chains) is not none
}

test "each letter has just the days that the unflagged dates leave, and all its alternatives" (
  seed: u64,
) {
  trial = Trial(seed)
  set_aside = ids_set_aside(trial.listed)
  possible = narrowed(trial.days_without(set_aside), trial.chains)
    else panic("a contradiction wasn't flagged")
  for at, entry in trial.listed {
    id = entry.letter.id
    expect days_in(entry.possible_days, trial.exchange.window) == possible[id]

    var senses = model.senses(trial.exchange, trial.exchange.drafts[id - 1])
    for edit sense in senses {
      if not set_aside.has(id) and not possible[id].has(sense.day) { sense.is_open = false }
    }

    expect model.senses_shown(entry.alternatives, trial.exchange.window) == Set.of(senses)

    rivals = trial.listed[..at]
      .map(ahead => ahead.letter.id)
      .filter(
        other => not trial.chains.follows(id, other)
          and possible[other].any(day => day >= possible[id][0])
      )
    expect named_by(entry, :order_uncertain) == rivals
  }
}

test "every letter's place is settled, or else its doubts name just the candidates" (seed: u64) {
  Trial { exchange, own, listed, .. } = Trial(seed)

  // A name's period may stop at the window's edge.
  around = Span { first: exchange.window.first - 1, last: exchange.window.last + 1 }
  for entry in listed {
    draft = exchange.drafts[entry.letter.id - 1]
    candidates = Set.of(
      if draft.dates.is_empty() or own[entry.letter.id].is_empty() {
        model.places(exchange, draft, days_in(entry.possible_days, around))
      } else {
        entry.alternatives.filter(each => each.ruled_out is none).map(each => each.place?.id)
      }
    )

    expect entry.doubts.any(each => each.kind == :place_unknown) == candidates.has(none)

    is_ambiguous = candidates.count(id => id is not none) > 1
    told = entry.doubts.filter(each => each.kind == :place_ambiguous)
    for id in 1..=drawing.place_count {
      expect told.any(each => each.explanation.contains(drawing.place(id).label))
        == (is_ambiguous and candidates.has(id))
    }
  }
}

test "the doubts about each letter's date are just the model's" (seed: u64) {
  Trial { exchange, listed, .. } = Trial(seed)

  // No name, ruler or calendar changes outside these days.
  around = Span { first: exchange.window.first - 2, last: exchange.window.last + 17 }
  for entry in listed {
    draft = exchange.drafts[entry.letter.id - 1]
    open = model.senses_shown(entry.alternatives, around).keys().filter(sense => sense.is_open)
    has = Set.of(entry.doubts.map(each => each.kind))
    expect has.has(:year_uncertain) == model.is_year_uncertain(open)
    expect has.has(:date_imprecise) == model.is_imprecise(open)
    expect has.has(:calendar_uncertain) == model.is_calendar_uncertain(exchange, draft, open)
  }
}

test "the drawn exchanges have every kind of trouble, and many have none" {
  trials = List.filled_by(100, seed => Trial(u64(seed)))
  expect trials.count(
    trial => trial.listed.size > 4 and trial.listed.all(entry => entry.flags.is_empty())
  ) >= 3

  entries = trials.flat_map(trial => copy trial.listed)
  for kind in flag.FlagKind.all {
    expect entries.count(entry => entry.flags.any(each => each.kind == kind)) >= 10
  }

  for kind in doubt.DoubtKind.all.filter(kind => kind != :date_unreadable) {
    expect entries.count(entry => entry.doubts.any(each => each.kind == kind)) >= 10
  }
}
