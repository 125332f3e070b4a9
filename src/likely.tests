import ./arranging {
  arranged, chain, doubts_of, flags_of, from_wien, ids_of, ids_set_aside, summaries_of, written,
}
import ./drawing { around_may, draw, draw_open_ended, draw_scattered, draw_with_likely_days }
import ./entry { Entry }
import ./flag
import ./gazetteer { Gazetteer }
import ./letter { Letter, Notes }
import ./model { Chains, DaysById, days_in }
import ./samples { decade, empire, second_of_june }
import ./span { all_time }
import ./years { Years }

fn Letter.likely_on(take self, day: Str) -> Letter {
  Letter { ..self, notes: Notes { ..@notes, likely_day: samples.date(day) } }
}

test "a letter is listed by its likely day, and keeps its days and its doubts" {
  var letters = from_wien(["den 2. Junij", "1. Mai 1699", "1. Mai 1704"])
  letters[0] = letters[0].likely_on("1702-06-02")
  expect ids_of(arranged(letters, decade).entries) == [2, 1, 3]
  expect doubts_of(arranged(letters, decade).all)
    == ["", "year_uncertain[] order_uncertain[2]", "order_uncertain[1]"]
  expect arranged(letters, decade).entries[1].possible_days
    == List.filled_by(11, n => second_of_june(1695 + n))
}

test "an undated letter that has a likely day doesn't wait at the end" {
  var letters = from_wien(["", "1. Mai 1699", "1. Mai 1704"])
  letters[0] = letters[0].likely_on("1700-01-01")
  expect summaries_of(arranged(letters).entries)
    == ["2: 1699-05-01", "1: {all_time}", "3: 1704-05-01"]
  expect doubts_of(arranged(letters).all)[1] == "date_missing[] order_uncertain[2]"
}

test "a likely day places a letter among the days that its references leave" {
  letters = [
    written(1, "10. Mai 1699", "Wien"),
    written(2, "", "Wien", [1]).likely_on("1699-06-20"),
    written(3, "1. Juli 1699", "Wien", [2]),
    written(4, "1. Juni 1699", "Wien"),
  ]
  expect summaries_of(arranged(letters).entries)
    == ["1: 1699-05-10", "4: 1699-06-01", "2: 1699-05-10 to 1699-07-01", "3: 1699-07-01"]
}

test "a likely day is Gregorian, whatever calendar the writer used" {
  letters = [
    written(1, "im Mai 1699", "Hannover").likely_on("1699-05-20"),
    written(2, "15. Mai 1699", "Wien"),
    written(3, "25. Mai 1699", "Wien"),
  ]
  expect summaries_of(arranged(letters).entries)
    == ["2: 1699-05-15", "1: 1699-05-11 to 1699-06-10", "3: 1699-05-25"]
}

test "a likely day takes the place of a last day" {
  var letters = from_wien(["vor Ostern 1699", "1. Jan. 1699", "1. Mai 1698"])
  letters[0] = letters[0].likely_on("1698-10-01")
  expect ids_of(arranged(letters).entries) == [3, 1, 2]
}

test "a likely day ties with an earliest day as two earliest days do" {
  var letters = from_wien(["18. April 1699", "", "18. April 1699"])
  letters[1] = letters[1].likely_on("1699-04-18")
  expect ids_of(arranged(letters).entries) == [1, 2, 3]
}

test "an unplaced letter is listed by its likely day too" {
  letters = [
    written(1, "", "Wien", [2]),
    written(2, "", "Wien", [1]),
    written(3, "", "Wien", [2]).likely_on("1700-01-01"),
    written(4, "1. Mai 1705", "Wien", [2]),
    written(5, "1. Jan. 1699", "Wien", [2]),
  ]
  expect summaries_of(arranged(letters).unplaced)[2..]
    == ["5: 1699-01-01", "3: {all_time}", "4: 1705-05-01"]
}

test "a reply waits for a likely day, unless its own contradicts that" {
  var letters = from_wien(["den 2. Junij", "den 9. Junij", "1. Mai 1699"])
  letters[0] = letters[0].likely_on("1702-06-02")
  letters[1].notes.answers = [1]
  expect ids_of(arranged(letters, decade).entries) == [3, 1, 2]

  letters[1] = letters[1].likely_on("1702-06-09")
  expect ids_of(arranged(letters, decade).entries) == [3, 1, 2]

  letters[1] = letters[1].likely_on("1700-06-09")
  expect flags_of(arranged(letters, decade).all)
    == ["1 impossible_likely_day[2]", "2 impossible_likely_day[1]", "3"]
}

test "a likely day that isn't possible is ignored, even beside a letter whose days overlap" {
  var letters = from_wien(["1. Mai 1699", "nach Mai 1698", "1. Mai 1704"])
  letters[0] = letters[0].likely_on("1698-01-01")
  expect ids_of(arranged(letters).entries) == [2, 1, 3]

  letters[0] = letters[0].likely_on("1703-01-01")
  letters[1] = letters[1].likely_on("1702-01-01")
  expect ids_of(arranged(letters).entries) == [1, 2, 3]
}

test "a possible likely day is followed, though another letter's is impossible" {
  var letters = from_wien(["1. Mai 1695", "1699", "1. Mai 1699", "1. Mai 1704", ""])
  letters[4] = letters[4].likely_on("1702-01-01")
  letters[1] = letters[1].likely_on("1710-01-01")
  expect ids_of(arranged(letters).entries) == [1, 2, 3, 5, 4]

  letters[1] = letters[1].likely_on("1690-01-01")
  expect ids_of(arranged(letters).entries) == [1, 2, 3, 5, 4]
}

test "a reply's likely day doesn't pull a letter ahead of one that's certainly earlier" {
  var letters = from_wien(["10. Mai 1699", "", "1. Mai 1695"])
  letters[1] = letters[1].likely_on("1690-01-01")
  letters[1].notes.answers = [1]
  expect ids_of(arranged(letters).entries) == [3, 1, 2]

  // Nor does it if the reply is unplaced.
  letters[1].notes.mentions = [4]
  letters.push(written(4, "", "Wien", [2]))
  expect ids_of(arranged(letters).entries) == [3, 1]
}

test "a likely day that isn't possible is flagged, and moves no letter" {
  var letters = from_wien(["1699", "im Mai 1699", "1. Mai 1720", "1. Mai 1725", "den 2. Junij"])
  for (at, day) in [(0, "1699-06-15"), (1, "1699-07-01"), (2, "1730-01-01"), (4, "1702-06-12")] {
    letters[at] = letters[at].likely_on(day)
  }

  expected: List<Text> = [
    "2: 1699-05-01 to 1699-05-31 impossible_likely_day[]",
    "1: 1699-01-01 to 1699-12-31",
    "3: 1720-05-01 impossible_likely_day[]",
    "4: 1725-05-01",
  ]
  expect summaries_of(arranged(letters[..2], decade).entries) == expected[..2]
  expect summaries_of(arranged(letters[..4], decade).entries) == expected
  expect flags_of(arranged(letters, decade).all)[0] == "5 impossible_likely_day[]"

  letters[4] = letters[4].likely_on("1702-06-02")
  expect flags_of(arranged(letters, decade).all)[2] == "5"
}

test "two likely days that leave no day for a letter between them are both flagged" {
  plain = chain(["2. Juni", "1. Mai", "1. Juli"], others: ["1. Mai 1699"])
  var letters = copy plain
  letters[0] = letters[0].likely_on("1702-06-02")
  letters[2] = letters[2].likely_on(each("1702-07-01", "1701-07-01"))
  expect flags_of(arranged(letters, decade).all)
    == ["1 impossible_likely_day[3]", "2", "3 impossible_likely_day[1]", "4"]
  expect findings(empire(), letters, decade) == findings(empire(), plain, decade)

  letters[2] = letters[2].likely_on("1703-07-01")
  expect flags_of(arranged(letters, decade).all) == ["4", "1", "2", "3"]
  expect findings(empire(), letters, decade) == findings(empire(), plain, decade)
}

test "an unplaced letter's likely day is flagged too, and doesn't move it" {
  var letters = chain(["1. Mai 1690", "2. Mai 1690", "1. Mai 1699"], others: ["1. Mai 1704"])
  letters[0].notes.mentions = [2]
  letters[2] = letters[2].likely_on("1710-01-01")
  letters[3].notes.answers = [2]
  expect summaries_of(arranged(letters).unplaced) == [
    "1: 1690-05-01 circular[2]",
    "2: 1690-05-02 circular[1]",
    "3: 1699-05-01 impossible_likely_day[]",
    "4: 1704-05-01",
  ]
}

test "replies wait for a likely day, and keep all their possible days" {
  var letters = chain(["2. März", "2. April", "2. Mai"], others: ["1. Mai 1699", "15. April 1702"])
  letters[0] = letters[0].likely_on("1702-03-02")
  expect flags_of(arranged(letters, decade).all) == ["4", "1", "2", "5", "3"]
  expect arranged(letters, decade).entries.map(entry => entry.possible_days.size)
    == [1, 11, 11, 1, 11]
}

test "an undated reply waits for a likely day too" {
  var letters = chain(["den 2. Junij", "", "1. Juli 1702"], others: ["1. Mai 1699"])
  letters[0] = letters[0].likely_on("1702-06-02")
  expect flags_of(arranged(letters, decade).all) == ["4", "1", "2", "3"]
  expect summaries_of(arranged(letters, decade).entries)[2] == "2: 1695-06-02 to 1702-07-01"
}

test "in a circle, a reply doesn't wait for a likely day, just as it doesn't for a date" {
  var letters = chain(["den 2. Junij", "den 9. Junij"], others: ["1. Mai 1699", "2. Mai 1699"])
  letters[0] = letters[0].likely_on("1702-06-02")
  letters[0].notes.mentions = [2]
  letters[2].notes.mentions = [4]
  letters[3].notes.answers = [3]
  expect flags_of(arranged(letters, decade).all)
    == ["1 circular[2]", "2 circular[1]", "3 circular[4]", "4 circular[3]"]
}

// ## Drawn likely days

test "drawn likely days are often followed, often impossible, and often conflict" {
  named = List
    .filled_by(100, seed => arranged(draw_scattered(u64(seed))).all)
    .flat_map(listed => listed.filter(entry => entry.letter.notes.likely_day is not none))
    .map(entry => likely_flags(entry).map(each => copy each.letters))
  expect named.count(each => each is []) >= 30
  expect named.count(each => each is [[]]) >= 30
  expect named.count(each => each is [[_]]) >= 30
}

fn days_by_id(listed: [Entry]) -> DaysById {
  Map.of(listed, entry => (entry.letter.id, days_in(entry.possible_days, around_may)))
}

fn likely_flags(entry: Entry) -> List<flag.Flag> {
  entry.flags.filter(each => each.kind == :impossible_likely_day)
}

test "a likely day is flagged just if it can't be true, alone or with another" (seed: u64) {
  for letters in [draw_with_likely_days(seed), draw_scattered(seed)] {
    listed = arranged(letters).all
    (possible, chains) = (days_by_id(listed), Chains(letters))
    credible = letters.filter(letter => model.can_be_as_likely([letter], possible, chains))
    for entry in listed {
      named = likely_flags(entry).map(each => copy each.letters)
      if not credible.has(entry.letter) {
        expect named is [[]]
        continue
      }

      conflicting = credible
        .filter(other => not model.can_be_as_likely([entry.letter, other], possible, chains))
        .map(other => other.id)
      expect if conflicting.is_empty() {
        named is []
      } else {
        named is [[id]] and conflicting.has(id)
      }
    }
  }
}

test "a likely day that isn't possible, or is flagged, has no effect on the order" (seed: u64) {
  for letters in [draw_with_likely_days(seed), draw_scattered(seed)] {
    listed = arranged(letters).all
    (possible, chains) = (days_by_id(listed), Chains(letters))
    var without = copy letters
    for entry in listed {
      if likely_flags(entry) != [] or not model.can_be_as_likely([entry.letter], possible, chains) {
        without[entry.letter.id - 1].notes.likely_day = none
      }
    }

    expect ids_of(arranged(letters).all) == ids_of(arranged(without).all)
  }
}

// The letter without its likely day, and dated that day instead unless it's flagged.
fn redated(entry: Entry) -> Letter {
  var letter = copy entry.letter
  if ids_set_aside([entry]) != [] { letter.notes.date_readings = [""] }
  if letter.notes.likely_day.take() is some(day) and likely_flags(entry) == [] {
    letter.notes.date_readings = ["{day} st. n."]
  }

  letter
}

test "letters are listed as if each unflagged likely day were its letter's date" (seed: u64) {
  for letters in [draw_with_likely_days(seed), draw_scattered(seed)] {
    dated = arranged(letters).all.map(entry => redated(entry)).sorted_by(letter => letter.id)
    expect ids_set_aside(arranged(dated).all) == []
    expect ids_of(arranged(letters).all) == ids_of(arranged(dated).all)
  }
}

// All that's said of each letter, but for its likely day, that day's flag and the doubt about
// order.
fn findings(known: Gazetteer, letters: [Letter], years: Years? = none) -> List<Entry> {
  var listed = arranged(letters, years, known).all.sorted_by(entry => entry.letter.id)
  for edit entry in listed {
    entry.letter.notes.likely_day = none
    entry.flags.retain(each => each.kind != :impossible_likely_day)
    entry.doubts.retain(each => each.kind != :order_uncertain)
  }

  listed
}

test "a likely day changes no letter's days, alternatives, or other flags and doubts" (seed: u64) {
  expect findings(empire(), draw_with_likely_days(seed))
    == findings(empire(), draw_open_ended(seed))

  exchange = draw(seed)
  var plain = exchange.letters()
  for edit letter in plain { letter.notes.likely_day = none }
  expect findings(exchange.gazetteer(), exchange.letters(), exchange.years)
    == findings(exchange.gazetteer(), plain, exchange.years)
}
