import ./arranging { Arranged, arranged, doubts_of, from_wien, ids_of, summaries_of, written }
import ./drawing { draw_open_ended, draw_scattered, draw_with_likely_days }
import ./entry { Entry }
import ./model { Chains }
import ./narrowing { Node, narrow }
import ./samples { node }
import ./span { all_time }

test "an undated letter is shown just ahead of its reply, or else last" {
  undated = Node { days: [all_time], earlier: [] }
  nodes = [undated, undated, node([9], [1]), node([2])]
  bounds = narrow(nodes) else panic("nothing contradicts")
  days = List.filled_by(nodes.size, at => usual_day(bounds, at))
  expect reading_order(nodes.map(each => copy each.earlier), days) == [3, 1, 2, 0]
}

// ## Letters that have no earliest day

test "a letter that has only a last day is listed by it, and its doubt about the order follows" {
  letters = from_wien(["vor Ostern 1699", "1. Jan. 1699", "1. Mai 1705", "1. Mai 1716"])
  expect summaries_of(arranged(letters).entries)
    == ["2: 1699-01-01", "1: 0001-01-01 to 1699-04-18", "3: 1705-05-01", "4: 1716-05-01"]
  expect doubts_of(arranged(letters).all) == ["", "date_imprecise[] order_uncertain[2]", "", ""]
}

test "a later mention doesn't hold a letter back from its last day" {
  var letters = from_wien(["vor Ostern 1699", "1. Mai 1705", "1. Mai 1716"])
  letters[2].notes.mentions = [1]
  expect ids_of(arranged(letters).entries) == [1, 2, 3]
  expect doubts_of(arranged(letters).all) == ["date_imprecise[]", "", ""]
}

test "a letter is listed by the last day that a reading gives it" {
  var undated = written(3, "", "Hannover")
  undated.notes.date_readings = ["vor dem 3. Mai 1699"]
  expect summaries_of(arranged(from_wien(["13. Mai 1699", "11. Mai 1699"]) + [undated]).entries)
    == ["2: 1699-05-11", "3: 0001-01-01 to 1699-05-12", "1: 1699-05-13"]
}

test "a letter is listed by the last day that a reply leaves it, and one with no end is last" {
  no_help = each("", "im Lenz", "30. Febr. 1699")
  var letters = from_wien([no_help, "vor Ostern 1699", "1. Jan. 1699", "1. Mai 1705", ""])
  letters[1].notes.answers = [1]
  expect ids_of(arranged(letters).entries) == [3, 1, 2, 4, 5]
}

test "a letter goes ahead of a reply that's listed before its last day" {
  var letters = from_wien(["vor Juni 1699", "im Mai 1699", "10. Mai 1699"])
  letters[1].notes.answers = [1]
  expect ids_of(arranged(letters).entries) == [1, 2, 3]
}

test "a limit that gets an earliest day from its references is listed by that" {
  var letters = from_wien(["1. Jan. 1699", "vor Ostern 1699", "1. März 1699"])
  letters[1].notes.answers = [1]
  expect summaries_of(arranged(letters).entries)
    == ["1: 1699-01-01", "2: 1699-01-01 to 1699-04-18", "3: 1699-03-01"]
}

test "a last day ties with an earliest day as two earliest days do" {
  letters = from_wien(["18. April 1699", "vor Ostern 1699", "18. April 1699"])
  expect ids_of(arranged(letters).entries) == [1, 2, 3]
}

test "an unplaced letter is listed by its last day too" {
  letters = [
    written(1, "", "Wien", [2]),
    written(2, "", "Wien", [1]),
    written(3, "vor Ostern 1699", "Wien", [2]),
    written(4, "1. Mai 1705", "Wien", [2]),
    written(5, "1. Jan. 1699", "Wien", [2]),
  ]
  expect summaries_of(arranged(letters).unplaced)[2..]
    == ["5: 1699-01-01", "3: 0001-01-01 to 1699-04-18", "4: 1705-05-01"]
}

test "in a circle, a letter stays ahead of a reply that's listed by its last day" {
  var letters = [
    written(1, "1. Mai 1700", "Wien", [2]),
    written(2, "1. Mai 1700", "Wien", [1]),
    written(3, "vor Ostern 1699", "Wien", [4]),
    written(4, "1. Mai 1705", "Wien"),
  ]
  letters[3].notes.mentions = [3]
  expect summaries_of(arranged(letters).unplaced)[..2]
    == ["4: 1705-05-01 circular[3]", "3: 0001-01-01 to 1699-04-18 circular[4]"]
}

// ## Drawn orders

fn is_certainly_later(entry: Entry, other: Entry) -> Bool {
  entry.possible_days.all(a => other.possible_days.all(b => a.first > b.last))
}

// This says what would mislead a reader, whatever the rule is.
test "no entry is listed behind one whose days all come after its own" (seed: u64) {
  for letters in [draw_open_ended(seed), draw_with_likely_days(seed), draw_scattered(seed)] {
    entries = arranged(letters).entries
    for at, entry in entries {
      for ahead in entries[..at] { expect not is_certainly_later(ahead, entry) }
    }
  }
}

// One that has neither end belongs after every day.
fn earliest_or_last(entry: Entry) -> Int {
  ends = entry.possible_days.flat_map(span => [Int(span.first), Int(span.last)]).sorted()
  if not ends.has(all_time.first) { return ends[0] }
  if ends.has(all_time.last) { Int.max_value() } else { ends[ends.size - 1] }
}

// Each letter takes its own day, or that of the first that follows it if that's sooner.
fn days_listed_by(listed: [Entry]) -> List<Int> {
  chains = Chains(listed.map(entry => copy entry.letter))
  var listed_by = listed.map(entry => earliest_or_last(entry))
  for at, entry in reverse listed {
    for below in at + 1..listed.size {
      other = listed[below].letter
      expect not chains.follows(entry.letter.id, other.id)
      if chains.follows(other.id, entry.letter.id) or other.references().has(entry.letter.id) {
        listed_by[at] = min(listed_by[at], listed_by[below])
      }
    }
  }

  listed_by
}

test "a letter is listed by its earliest day or else its last, unless a reply is sooner" (
  seed: u64,
) {
  Arranged { entries, all, .. } = arranged(draw_open_ended(seed))
  listed_by = days_listed_by(all)
  expect listed_by[..entries.size].is_sorted()
  expect listed_by[entries.size..].is_sorted()
}
