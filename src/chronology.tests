import ./arranging {
  Arranged, arranged, chain, doubts_of, flags_of, from_wien, ids_of, summaries_of, written,
}
import ./drawing { around_may, draw_open_ended, draw_scattered, draw_with_likely_days }
import ./flag
import ./model { Chains, believing, days_in, narrowed, subsets }
import ./samples { decade, empire, second_of_june }
import ./span { all_time }

test "a reply settles which calendar was meant, and the other stays visible" {
  letters = [written(1, "3. Mai 1699", "Erfurt"), written(2, "8. Mai 1699", "München", [1])]
  expect summaries_of(arranged(letters).entries) == ["1: 1699-05-03", "2: 1699-05-08"]
  expect arranged(letters).entries[0].alternatives
      .filter_map(each => copy each.ruled_out?.explanation)
    == [
      "Mainz wasn't using the Julian calendar then.",
      "It precedes letter 2, which was written by 1699-05-08.",
      "Saxony wasn't using the Gregorian calendar then.",
    ]
}

test "a letter with a vague date, or none, lies between its neighbors" {
  letters = [
    written(1, "20. Mai 1699", "München", [2]),
    written(2, each("", "Mai 1699", "1699"), "München", [3]),
    written(3, "3. Mai 1699", "München"),
  ]
  expect summaries_of(arranged(letters).entries)
    == ["3: 1699-05-03", "2: 1699-05-03 to 1699-05-20", "1: 1699-05-20"]
}

test "a date that never happened is flagged, and its letter is still placed" {
  letters = [
    written(1, "20. Febr. 1700", "München"),
    written(2, "24. Febr. 1700", "Leipzig", [1]),
    written(3, "20. März 1700", "München", [2]),
  ]
  expect summaries_of(arranged(letters).entries)[1]
    == "2: 1700-02-20 to 1700-03-20 impossible_date[]"
}

test "a reply that's too early in every calendar is flagged, and still comes second" {
  letters = [
    written(1, "8. Mai 1699", "München", [2]),
    written(2, "3. Mai 1699", "Leipzig", [4]),
    written(3, "1. Juni 1699", "München", [1]),
    written(4, "1. April 1699", "München"),
  ]
  expect summaries_of(arranged(letters).entries) == [
    "4: 1699-04-01",
    "2: 1699-04-01 to 1699-06-01 too_late[1]",
    "1: 1699-04-01 to 1699-06-01 too_early[2]",
    "3: 1699-06-01",
  ]
}

test "a date that only contradicts one that's been set aside isn't flagged" {
  letters = [
    written(1, "20. Mai 1699 st. n.", "Leipzig"),
    written(2, "1. Mai 1699 st. n.", "Leipzig", [1]),
    written(3, "5. Mai 1699 st. n.", "Leipzig", [2]),
  ]
  expect summaries_of(arranged(letters).entries) == [
    "1: 0001-01-01 to 1699-05-05 too_late[2]",
    "2: 0001-01-01 to 1699-05-05 too_early[1]",
    "3: 1699-05-05",
  ]
}

test "a short year that isn't among the years is flagged" {
  expect summaries_of(arranged([written(1, "3. May 84", "Hannover")], decade).entries)
    == ["1: {all_time} impossible_date[]"]
}

test "a reply without a year is in the next one, or else too early" {
  letters = [written(1, "10. Mai 1699", "Wien"), written(2, "1. Mai", "Wien", [1])]
  expect summaries_of(arranged(letters, Years { first: 1699, last: 1700 }).entries)
    == ["1: 1699-05-10", "2: 1700-05-01"]
  expect summaries_of(arranged(letters, Years { first: 1699, last: 1699 }).entries)
    == ["1: {all_time} too_late[2]", "2: {all_time} too_early[1]"]
}

test "letters that answer each other are flagged and not placed, and a reply waits behind them" {
  letters = [
    written(1, "3. Mai 1699", "München", [2]),
    written(2, "3. Mai 1699", "München", [1]),
    written(3, "9. Mai 1699", "München", [2]),
    written(4, "20. Mai 1699", "München"),
  ]
  expect summaries_of(arranged(letters).entries) == ["4: 1699-05-20"]
  expect summaries_of(arranged(letters).unplaced)[..2].sorted()
    == ["1: 1699-05-03 circular[2]", "2: 1699-05-03 circular[1]"]
  expect summaries_of(arranged(letters).unplaced)[2..] == ["3: 1699-05-09"]
}

// The second letter also mentions the third. They're given in either order.
fn with_circle(take letters: List<Letter>) -> List<Letter> {
  letters[1].notes.mentions = [3]
  if each(false, true) { letters.reversed() } else { letters }
}

test "a contradiction is found through a circle, whose answers keep their order" {
  letters = with_circle(chain(["20. Mai 1699", "", "", "1. Mai 1699"]))
  expect summaries_of(arranged(letters).entries) == ["1: {all_time} too_late[4]"]
  expect summaries_of(arranged(letters).unplaced)
    == ["2: {all_time} circular[3]", "3: {all_time} circular[2]", "4: {all_time} too_early[1]"]
}

test "days are narrowed through a circle" {
  letters = with_circle(chain(["20. Mai 1699", "", "", "Mai 1699"]))
  expect summaries_of(arranged(letters).entries) == ["1: 1699-05-20"]
  expect summaries_of(arranged(letters).unplaced) == [
    "2: 1699-05-20 to 1699-05-31 circular[3]",
    "3: 1699-05-20 to 1699-05-31 circular[2]",
    "4: 1699-05-20 to 1699-05-31",
  ]
}

test "the letters of a circle keep their dates, which only other letters can contradict" {
  dated = with_circle(chain(["1. Mai 1699", "5. Mai 1699", "9. Mai 1699", "7. Mai 1699"]))
  expect summaries_of(arranged(dated).unplaced) == [
    "2: 1699-05-05 circular[3]",
    "3: 1699-05-01 to 9999-12-31 too_late[4] circular[2]",
    "4: 1699-05-05 to 9999-12-31 too_early[3]",
  ]
}

test "the order is in doubt unless the days or the references fix it" {
  letters = [
    written(1, "3. Mai 1699", "Erfurt"),
    written(2, "8. Mai 1699", "München"),
    written(3, "8. Mai 1699", "München", [2]),
    written(4, "8. Mai 1699", "München", [3]),
    written(5, "14. Mai 1699", "München"),
  ]
  expect doubts_of(arranged(letters).all) == [
    "calendar_uncertain[]", "order_uncertain[1]", "order_uncertain[1]", "order_uncertain[1]", "",
  ]
}

test "a doubt about the order counts all the letters ahead, and names the nearest ten" {
  letters = from_wien(List.filled(13, "3. Mai 1699"[..]))
  told = arranged(letters, decade).entries[12].doubts
  expect told.map(each => each.kind) == [:order_uncertain]
  expect told[0].explanation
    == "It may have been written before 12 of the letters listed ahead of it."
  expect told[0].letters == [3, 4, 5, 6, 7, 8, 9, 10, 11, 12]
}

test "the years that the references leave are in doubt, and the others stay visible" {
  letters = [
    written(1, "10. Mai 1699", "Wien"),
    written(2, "9. May 1699", "Hannover", [1]),
    written(3, "den 2. Junij", "Wien", [2]),
  ]
  expect doubts_of(arranged(letters, decade).all) == ["", "", "year_uncertain[]"]

  third = arranged(letters, decade).entries[2]
  expect third.possible_days == List.filled_by(7, n => second_of_june(1699 + n))
  expect third.doubts[0].explanation
    == "The year may be 1699 or 1700 or 1701 or 1702 or 1703 or 1704 or 1705."
  expect third.alternatives
      .filter(each => each.calendar == :gregorian and each.ruled_out?.reason == :too_early)
      .filter_map(each => each.days)
    == List.filled_by(4, n => second_of_june(1695 + n))
}

test "two years that come to the same day are no doubt" {
  letters = chain(["1. Dec. 1650", "Freitag vor Neujahr", "1. Febr. 1651"])
  expect doubts_of(arranged(letters, Years { first: 1650, last: 1651 }).all) == ["", "", ""]
}

test "a limit's doubts are about the days that its references leave" {
  limited = written(2, "nach Mai 1699", "Erfurt", [1])  // It had two calendars until 1700.
  expect doubts_of(arranged([written(1, "3. Jan. 1700", "Wien"), limited]).all)[1]
    == "date_imprecise[] calendar_uncertain[]"
  expect doubts_of(arranged([written(1, "3. Mai 1700", "Wien"), limited]).all)[1]
    == "date_imprecise[]"
  letters = [written(1, "3. Mai 1700", "Wien"), limited, written(3, "3. Mai 1700", "Wien", [2])]
  expect doubts_of(arranged(letters).all) == ["", "", ""]
}

test "a doubtful place is explained even if the date is no help" {
  expect doubts_of(arranged([written(1, "", "Franckfurt")]).all)
    == ["date_missing[] place_ambiguous[]"]
  expect doubts_of(arranged([written(1, "im Lenz", "Atlantis")]).all)
    == ["date_unreadable[] place_unknown[]"]
  expect doubts_of(arranged([written(1, "30. Febr. 1699", "Franckfurt")]).all)
    == ["place_ambiguous[]"]
}

test "an undated letter's place is looked up for the days that its references leave" {
  undated = written(2, "", "Carlshaven", [1])  // It had that name from 1717.
  expect doubts_of(arranged([written(1, "3. Mai 1716", "München"), undated]).all)[1]
    == "date_missing[] place_unknown[]"
  expect doubts_of(arranged([written(1, "3. Mai 1717", "München"), undated]).all)[1]
    == "date_missing[]"
}

test "a reply to an unplaced letter says so" {
  letters = [
    written(1, "", "", [2]),
    written(2, "", "", [1]),
    written(3, "9. Mai 1699", "München", [2]),
  ]
  expect doubts_of(arranged(letters).all)[2] == "reference_unplaced[2]"
}

// ## Letters that have no earliest day

test "a letter that has only a last day is listed by it, and its doubt about the order follows" {
  letters = from_wien(["vor Ostern 1699", "1. Jan. 1699", "1. Mai 1705", "1. Mai 1716"])
  expect summaries_of(arranged(letters).entries)
    == ["2: 1699-01-01", "1: 0001-01-01 to 1699-04-18", "3: 1705-05-01", "4: 1716-05-01"]
  expect doubts_of(arranged(letters).all) == ["", "date_imprecise[] order_uncertain[2]", "", ""]
}

test "a later mention doesn't hold a letter back from its last day" {
  var letters = from_wien(["vor Ostern 1699", "1. Mai 1705", "1. Mai 1716"])
  letters[2].notes.mentions = [1]
  expect ids_of(arranged(letters).entries) == [1, 2, 3]
  expect doubts_of(arranged(letters).all) == ["date_imprecise[]", "", ""]
}

test "a letter is listed by the last day that a reading gives it" {
  var undated = written(3, "", "Hannover")
  undated.notes.date_readings = ["vor dem 3. Mai 1699"]
  expect summaries_of(arranged(from_wien(["13. Mai 1699", "11. Mai 1699"]) + [undated]).entries)
    == ["2: 1699-05-11", "3: 0001-01-01 to 1699-05-12", "1: 1699-05-13"]
}

test "a letter is listed by the last day that a reply leaves it, and one with no end is last" {
  no_help = each("", "im Lenz", "30. Febr. 1699")
  var letters = from_wien([no_help, "vor Ostern 1699", "1. Jan. 1699", "1. Mai 1705", ""])
  letters[1].notes.answers = [1]
  expect ids_of(arranged(letters).entries) == [3, 1, 2, 4, 5]
}

test "a letter goes ahead of a reply that's listed before its last day" {
  var letters = from_wien(["vor Juni 1699", "im Mai 1699", "10. Mai 1699"])
  letters[1].notes.answers = [1]
  expect ids_of(arranged(letters).entries) == [1, 2, 3]
}

test "a limit that gets an earliest day from its references is listed by that" {
  var letters = from_wien(["1. Jan. 1699", "vor Ostern 1699", "1. März 1699"])
  letters[1].notes.answers = [1]
  expect summaries_of(arranged(letters).entries)
    == ["1: 1699-01-01", "2: 1699-01-01 to 1699-04-18", "3: 1699-03-01"]
}

test "a last day ties with an earliest day as two earliest days do" {
  letters = from_wien(["18. April 1699", "vor Ostern 1699", "18. April 1699"])
  expect ids_of(arranged(letters).entries) == [1, 2, 3]
}

test "an unplaced letter is listed by its last day too" {
  letters = [
    written(1, "", "Wien", [2]),
    written(2, "", "Wien", [1]),
    written(3, "vor Ostern 1699", "Wien", [2]),
    written(4, "1. Mai 1705", "Wien", [2]),
    written(5, "1. Jan. 1699", "Wien", [2]),
  ]
  expect summaries_of(arranged(letters).unplaced)[2..]
    == ["5: 1699-01-01", "3: 0001-01-01 to 1699-04-18", "4: 1705-05-01"]
}

test "in a circle, a letter stays ahead of a reply that's listed by its last day" {
  var letters = [
    written(1, "1. Mai 1700", "Wien", [2]),
    written(2, "1. Mai 1700", "Wien", [1]),
    written(3, "vor Ostern 1699", "Wien", [4]),
    written(4, "1. Mai 1705", "Wien"),
  ]
  letters[3].notes.mentions = [3]
  expect summaries_of(arranged(letters).unplaced)[..2]
    == ["4: 1705-05-01 circular[3]", "3: 0001-01-01 to 1699-04-18 circular[4]"]
}

// ## The letters between two that are flagged

test "a flag names the letter between that causes the clash" {
  letters = chain(["10. Mai 1702", "den 2. Mai", "1. Juni 1702"])
  expect flags_of(arranged(letters, decade).all) == ["1 too_late[3, 2]", "2", "3 too_early[1, 2]"]

  entries = arranged(letters, decade).entries
  expect entries[1].possible_days.size == 11
  rest =
    "by way of letter 2. These dates can't all be true, and any of them may be the mistaken one."
  expect entries[0].flags[0].explanation.contains("it precedes letter 3, {rest}")
  expect entries[2].flags[0].explanation.contains("it follows letter 1, {rest}")
}

test "two dates that clash by themselves name only each other" {
  letters = chain(["10. Mai 1702", each("", "den 2. Mai"), "1. Mai 1702"])
  expect flags_of(arranged(letters, decade).all) == ["1 too_late[3]", "2", "3 too_early[1]"]
}

fn flag_across(between: [Str]) -> Text {
  flags_of(arranged(chain(["10. Mai 1702"] + between + ["1. Juni 1702"]), decade).all)[0]
}

test "a flag names the dates that take part, alone or together, and no others" {
  expect flag_across(["", "20. Mai", "2. Mai", "25. Mai"]) == "1 too_late[6, 4]"
  expect flag_across(["12. Mai", "20. Mai", "im Mai", "15. Mai"]) == "1 too_late[6, 3, 5]"
  expect flag_across(["2. Mai", "3. Mai"]) == "1 too_late[4, 2, 3]"
}

test "a flag names at most ten of the letters between" {
  count = each(10, 11, 30)
  letters = chain(["10. Mai 1702"] + List.filled(count, "2. Mai"[..]) + ["1. Juni 1702"])
  told = arranged(letters, decade).entries[0].flags[0]
  expect told.letters == [count + 2, 2, 3, 4, 5, 6, 7, 8, 9, 10, 11]
  expect told.explanation.contains("10, 11 and others") == (count > 10)
}

// ## Drawn orders

fn is_certainly_later(entry: Entry, other: Entry) -> Bool {
  entry.possible_days.all(a => other.possible_days.all(b => a.first > b.last))
}

// This says what would mislead a reader, whatever the rule is.
test "no entry is listed behind one whose days all come after its own" (seed: u64) {
  for letters in [draw_open_ended(seed), draw_with_likely_days(seed), draw_scattered(seed)] {
    entries = arranged(letters).entries
    for at, entry in entries {
      for ahead in entries[..at] { expect not is_certainly_later(ahead, entry) }
    }
  }
}

// One that has neither end belongs after every day.
fn earliest_or_last(entry: Entry) -> Int {
  ends = entry.possible_days.flat_map(span => [Int(span.first), Int(span.last)]).sorted()
  if not ends.has(all_time.first) { return ends[0] }
  if ends.has(all_time.last) { Int.max_value() } else { ends[ends.size - 1] }
}

// Each letter takes its own day, or that of the first that follows it if that's sooner.
fn days_listed_by(listed: [Entry]) -> List<Int> {
  chains = Chains(listed.map(entry => copy entry.letter))
  var listed_by = listed.map(entry => earliest_or_last(entry))
  for at, entry in reverse listed {
    for below in at + 1..listed.size {
      other = listed[below].letter
      expect not chains.follows(entry.letter.id, other.id)
      if chains.follows(other.id, entry.letter.id) or other.references().has(entry.letter.id) {
        listed_by[at] = min(listed_by[at], listed_by[below])
      }
    }
  }

  listed_by
}

test "a letter is listed by its earliest day or else its last, unless a reply is sooner" (
  seed: u64,
) {
  Arranged { entries, all, .. } = arranged(draw_open_ended(seed))
  listed_by = days_listed_by(all)
  expect listed_by[..entries.size].is_sorted()
  expect listed_by[entries.size..].is_sorted()
}

// ## Drawn clashes

// Whether these letters' dates can all be true, if no other letter's is believed.
fn can_all_be_true(ids: [Int], letters: [Letter]) -> Bool {
  own = Map.of(
    letters,
    letter => (
      letter.id,
      days_in(interpret(empire(), letter.dates(), ["Wien"]).days(), around_may),
    ),
  )
  narrowed(believing(own, around_may, id => ids.has(id)), Chains(letters)) is not none
}

fn is_each_needed_to_clash(ids: [Int], letters: [Letter]) -> Bool {
  not can_all_be_true(ids, letters)
    and ids.all(mistaken => can_all_be_true(ids.filter(id => id != mistaken), letters))
}

fn clash_flags(entry: Entry) -> List<flag.Flag> {
  entry.flags.filter(each => each.kind is :too_early | :too_late)
}

test "the dates that a flag names can't all be true, and each has a part in that" (seed: u64) {
  letters = draw_scattered(seed)
  chains = Chains(letters)
  for entry in arranged(letters).all {
    for told in clash_flags(entry) {
      (own, other, between) = (entry.letter.id, told.letters[0], told.letters[1..])
      ends: List<Int> = if told.kind == :too_late { [own, other] } else { [other, own] }
      expect not can_all_be_true(ends + between, letters)
      for id in letters.map(letter => letter.id) {
        is_between = chains.follows(id, ends[0]) and chains.follows(ends[1], id)
        if between.has(id) {
          expect is_between
          expect subsets(between)
            .any(part => part.has(id) and is_each_needed_to_clash(ends + part, letters))
        } else {
          expect not (is_between and is_each_needed_to_clash(ends + [id], letters))
        }
      }
    }
  }
}

test "drawn clashes often involve one letter between, or several" {
  sizes = List
    .filled_by(200, seed => arranged(draw_scattered(u64(seed))).all)
    .flat_map(listed => listed.flat_map(entry => clash_flags(entry)))
    .map(told => min(told.letters.size, 3))
  for size in 1..=3 { expect sizes.count(each => each == size) >= 10 }
}
