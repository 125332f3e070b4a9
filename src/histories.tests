// Compares the chronology with a model that tries every way of giving a few letters days in one
// week of May 1699. A letter may be dated the 2nd to the 6th, so an undated one that can be on the
// 1st or the 7th has no limit there.
import ./arranging { Arranged, arranged, ids_of, ids_set_aside, named_by, written }
import ./letter { Letter }
import ./model { Chains }
import ./samples { days }
import ./span { Span }

type DayOfMay = Int where 2 <= it <= 6
type Position = Int where 0 <= it < 4
type FewDays = List<DayOfMay> where it.size <= 3
type FewPositions = List<Position> where it.size <= 2

// One with no days is undated.
data Sketch { days: FewDays, answers: FewPositions, mentions: Position? }

type Sketches = List<Sketch> where it.size <= 4

// A letter's id is its position.
fn letters_of(sketches: Sketches) -> List<Letter> {
  List.filled_by(sketches.size, id => {
    var letter = written(
      id,
      "",
      "München",
      sketches[id].answers.filter(to => to != id and to < sketches.size).map(to => Int(to)),
    )
    letter.notes.date_readings = sketches[id].days.map(day => "{day}. Mai 1699")
    if sketches[id].mentions is some(to) and to != id and to < sketches.size {
      letter.notes.mentions = [to]
    }

    letter
  })
}

fn all_histories(sketches: Sketches, set_aside: [Int] = []) -> List<List<Int>> {
  var histories: List<List<Int>> = [[]]
  for id, sketch in sketches {
    var longer = List<List<Int>>()
    for history in histories {
      for day in 1..=7 {
        if sketch.days.is_empty() or set_aside.has(id) or sketch.days.any(dated => dated == day) {
          longer.push(history + [day])
        }
      }
    }

    histories = longer
  }

  chains = Chains(letters_of(sketches))
  for later in 0..sketches.size {
    for earlier in 0..sketches.size {
      if chains.follows(later, earlier) {
        histories.retain(history => history[earlier] <= history[later])
      }
    }
  }

  histories
}

fn has_day_of_may(spans: [Span], day: Int) -> Bool {
  wanted = days("1699-05-0{day}").first
  spans.any(span => span.first <= wanted <= span.last)
}

test "each letter is shown once, and a reply never ahead of what it answers" (sketches: Sketches) {
  Arranged { entries, all, .. } = arranged(letters_of(sketches))
  expect all.map(entry => copy entry.letter).sorted_by(letter => letter.id) == letters_of(sketches)
  for at, reply in entries {
    for id in reply.letter.notes.answers + reply.letter.notes.mentions {
      answered = entries.find_where(entry => entry.letter.id == id) else entries.size
      expect answered < at
      expect entries[answered].possible_days[0].first <= reply.possible_days[0].first
    }
  }

  for entry in all {
    shown = entry.alternatives.filter_map(alternative => alternative.days)
    expect sketches[entry.letter.id].days.all(day => has_day_of_may(shown, day))
  }
}

test "flags, possible days and doubts about the order are just the model's" (sketches: Sketches) {
  Arranged { unplaced, all: listed, .. } = arranged(letters_of(sketches))

  // Take away each letter whose references have all been taken. Only a circle leaves some over.
  var left = letters_of(sketches)
  for _ in sketches {
    ids = left.map(letter => letter.id)
    left.retain(letter => (letter.notes.answers + letter.notes.mentions).any(id => ids.has(id)))
  }

  expect ids_of(unplaced).sorted() == left.map(letter => letter.id)

  set_aside = ids_set_aside(listed)
  expect set_aside.is_empty() == not all_histories(sketches).is_empty()

  (histories, chains) = (all_histories(sketches, set_aside), Chains(letters_of(sketches)))
  expect not histories.is_empty()
  for at, entry in listed {
    id = entry.letter.id
    open = entry.alternatives.filter_map(alternative => alternative.open_days())
    for day in 1..=7 {
      is_possible = histories.any(history => history[id] == day)
      expect has_day_of_may(entry.possible_days, day) == is_possible
      is_dated_so = sketches[id].days.any(dated => dated == day)
      expect has_day_of_may(open, day) == (is_dated_so and (is_possible or set_aside.has(id)))
    }

    if not set_aside.has(id) and histories.any(history => history[id] != histories[0][id]) {
      expect entry.doubts.any(each => each.letters.is_empty())
    }

    // On one day either letter may be the first, unless one leads back to the other.
    ahead =
      listed[..at].map(other => other.letter.id).filter(other => not chains.follows(id, other))
    expect named_by(entry, :order_uncertain)
      == ahead.filter(other => histories.any(history => history[id] <= history[other]))
  }
}
