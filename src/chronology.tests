import ./arranging {
  Arranged, arranged, chain, doubts_of, flags_of, from_wien, ids_of, ids_set_aside, summaries_of,
  written,
}
import ./drawing { draw, draw_open_ended, draw_scattered, draw_with_likely_days }
import ./flag
import ./letter { Notes }
import ./model { Chains, DaysById, believing, days_in, narrowed, subsets }
import ./samples { days, decade, empire }
import ./span { Span, all_time }

test "a reply settles which calendar was meant, and the other stays visible" {
  letters = [written(1, "3. Mai 1699", "Erfurt"), written(2, "8. Mai 1699", "München", [1])]
  expect summaries_of(arranged(letters).entries) == ["1: 1699-05-03", "2: 1699-05-08"]
  expect arranged(letters).entries[0].alternatives
      .filter_map(each => copy each.ruled_out?.explanation)
    == [
      "Mainz wasn't using the Julian calendar then.",
      "It precedes letter 2, which was written by 1699-05-08.",
      "Saxony wasn't using the Gregorian calendar then.",
    ]
}

test "a letter with a vague date, or none, lies between its neighbors" {
  letters = [
    written(1, "20. Mai 1699", "München", [2]),
    written(2, each("", "Mai 1699", "1699"), "München", [3]),
    written(3, "3. Mai 1699", "München"),
  ]
  expect summaries_of(arranged(letters).entries)
    == ["3: 1699-05-03", "2: 1699-05-03 to 1699-05-20", "1: 1699-05-20"]
}

test "a date that never happened is flagged, and its letter is still placed" {
  letters = [
    written(1, "20. Febr. 1700", "München"),
    written(2, "24. Febr. 1700", "Leipzig", [1]),
    written(3, "20. März 1700", "München", [2]),
  ]
  expect summaries_of(arranged(letters).entries)[1]
    == "2: 1700-02-20 to 1700-03-20 impossible_date[]"
}

test "a reply that's too early in every calendar is flagged, and still comes second" {
  letters = [
    written(1, "8. Mai 1699", "München", [2]),
    written(2, "3. Mai 1699", "Leipzig", [4]),
    written(3, "1. Juni 1699", "München", [1]),
    written(4, "1. April 1699", "München"),
  ]
  expect summaries_of(arranged(letters).entries) == [
    "4: 1699-04-01",
    "2: 1699-04-01 to 1699-06-01 too_late[1]",
    "1: 1699-04-01 to 1699-06-01 too_early[2]",
    "3: 1699-06-01",
  ]
}

test "a date that only contradicts one that's been set aside isn't flagged" {
  letters = [
    written(1, "20. Mai 1699 st. n.", "Leipzig"),
    written(2, "1. Mai 1699 st. n.", "Leipzig", [1]),
    written(3, "5. Mai 1699 st. n.", "Leipzig", [2]),
  ]
  expect summaries_of(arranged(letters).entries) == [
    "1: 0001-01-01 to 1699-05-05 too_late[2]",
    "2: 0001-01-01 to 1699-05-05 too_early[1]",
    "3: 1699-05-05",
  ]
}

test "a short year that isn't among the years is flagged" {
  expect summaries_of(arranged([written(1, "3. May 84", "Hannover")], decade).entries)
    == ["1: {all_time} impossible_date[]"]
}

test "a reply without a year is in the next one, or else too early" {
  letters = [written(1, "10. Mai 1699", "Wien"), written(2, "1. Mai", "Wien", [1])]
  expect summaries_of(arranged(letters, Years { first: 1699, last: 1700 }).entries)
    == ["1: 1699-05-10", "2: 1700-05-01"]
  expect summaries_of(arranged(letters, Years { first: 1699, last: 1699 }).entries)
    == ["1: {all_time} too_late[2]", "2: {all_time} too_early[1]"]
}

test "letters that answer each other are flagged and not placed, and a reply waits behind them" {
  letters = [
    written(1, "3. Mai 1699", "München", [2]),
    written(2, "3. Mai 1699", "München", [1]),
    written(3, "9. Mai 1699", "München", [2]),
    written(4, "20. Mai 1699", "München"),
  ]
  expect summaries_of(arranged(letters).entries) == ["4: 1699-05-20"]
  expect summaries_of(arranged(letters).unplaced)[..2].sorted()
    == ["1: 1699-05-03 circular[2]", "2: 1699-05-03 circular[1]"]
  expect summaries_of(arranged(letters).unplaced)[2..] == ["3: 1699-05-09"]
}

// The second letter also mentions the third. They're given in either order.
fn with_circle(take letters: List<Letter>) -> List<Letter> {
  letters[1].notes.mentions = [3]
  if each(false, true) { letters.reversed() } else { letters }
}

test "a contradiction is found through a circle, whose answers keep their order" {
  letters = with_circle(chain(["20. Mai 1699", "", "", "1. Mai 1699"]))
  expect summaries_of(arranged(letters).entries) == ["1: {all_time} too_late[4]"]
  expect summaries_of(arranged(letters).unplaced)
    == ["2: {all_time} circular[3]", "3: {all_time} circular[2]", "4: {all_time} too_early[1]"]
}

test "days are narrowed through a circle" {
  letters = with_circle(chain(["20. Mai 1699", "", "", "Mai 1699"]))
  expect summaries_of(arranged(letters).entries) == ["1: 1699-05-20"]
  expect summaries_of(arranged(letters).unplaced) == [
    "2: 1699-05-20 to 1699-05-31 circular[3]",
    "3: 1699-05-20 to 1699-05-31 circular[2]",
    "4: 1699-05-20 to 1699-05-31",
  ]
}

test "the letters of a circle keep their dates, which only other letters can contradict" {
  dated = with_circle(chain(["1. Mai 1699", "5. Mai 1699", "9. Mai 1699", "7. Mai 1699"]))
  expect summaries_of(arranged(dated).unplaced) == [
    "2: 1699-05-05 circular[3]",
    "3: 1699-05-01 to 9999-12-31 too_late[4] circular[2]",
    "4: 1699-05-05 to 9999-12-31 too_early[3]",
  ]
}

test "the order is in doubt unless the days or the references fix it" {
  letters = [
    written(1, "3. Mai 1699", "Erfurt"),
    written(2, "8. Mai 1699", "München"),
    written(3, "8. Mai 1699", "München", [2]),
    written(4, "8. Mai 1699", "München", [3]),
    written(5, "14. Mai 1699", "München"),
  ]
  expect doubts_of(arranged(letters).all) == [
    "calendar_uncertain[]", "order_uncertain[1]", "order_uncertain[1]", "order_uncertain[1]", "",
  ]
}

test "a doubt about the order counts all the letters ahead, and names the nearest ten" {
  letters = from_wien(List.filled(13, "3. Mai 1699"[..]))
  told = arranged(letters, decade).entries[12].doubts
  expect told.map(each => each.kind) == [:order_uncertain]
  expect told[0].explanation
    == "It may have been written before 12 of the letters listed ahead of it."
  expect told[0].letters == [3, 4, 5, 6, 7, 8, 9, 10, 11, 12]
}

test "the years that the references leave are in doubt, and the others stay visible" {
  letters = [
    written(1, "10. Mai 1699", "Wien"),
    written(2, "9. May 1699", "Hannover", [1]),
    written(3, "den 2. Junij", "Wien", [2]),
  ]
  expect doubts_of(arranged(letters, decade).all) == ["", "", "year_uncertain[]"]

  third = arranged(letters, decade).entries[2]
  expect third.possible_days == List.filled_by(7, n => second_of_june(1699 + n))
  expect third.doubts[0].explanation
    == "The year may be 1699 or 1700 or 1701 or 1702 or 1703 or 1704 or 1705."
  expect third.alternatives
      .filter(each => each.calendar == :gregorian and each.ruled_out?.reason == :too_early)
      .filter_map(each => each.days)
    == List.filled_by(4, n => second_of_june(1695 + n))
}

fn second_of_june(year: Int) -> Span { days("{year}-06-02", "{year}-06-02") }

test "two years that come to the same day are no doubt" {
  letters = chain(["1. Dec. 1650", "Freitag vor Neujahr", "1. Febr. 1651"])
  expect doubts_of(arranged(letters, Years { first: 1650, last: 1651 }).all) == ["", "", ""]
}

test "a limit's doubts are about the days that its references leave" {
  limited = written(2, "nach Mai 1699", "Erfurt", [1])  // It had two calendars until 1700.
  expect doubts_of(arranged([written(1, "3. Jan. 1700", "Wien"), limited]).all)[1]
    == "date_imprecise[] calendar_uncertain[]"
  expect doubts_of(arranged([written(1, "3. Mai 1700", "Wien"), limited]).all)[1]
    == "date_imprecise[]"
  letters = [written(1, "3. Mai 1700", "Wien"), limited, written(3, "3. Mai 1700", "Wien", [2])]
  expect doubts_of(arranged(letters).all) == ["", "", ""]
}

test "a doubtful place is explained even if the date is no help" {
  expect doubts_of(arranged([written(1, "", "Franckfurt")]).all)
    == ["date_missing[] place_ambiguous[]"]
  expect doubts_of(arranged([written(1, "im Lenz", "Atlantis")]).all)
    == ["date_unreadable[] place_unknown[]"]
  expect doubts_of(arranged([written(1, "30. Febr. 1699", "Franckfurt")]).all)
    == ["place_ambiguous[]"]
}

test "an undated letter's place is looked up for the days that its references leave" {
  undated = written(2, "", "Carlshaven", [1])  // It had that name from 1717.
  expect doubts_of(arranged([written(1, "3. Mai 1716", "München"), undated]).all)[1]
    == "date_missing[] place_unknown[]"
  expect doubts_of(arranged([written(1, "3. Mai 1717", "München"), undated]).all)[1]
    == "date_missing[]"
}

test "a reply to an unplaced letter says so" {
  letters = [
    written(1, "", "", [2]),
    written(2, "", "", [1]),
    written(3, "9. Mai 1699", "München", [2]),
  ]
  expect doubts_of(arranged(letters).all)[2] == "reference_unplaced[2]"
}

// ## Letters that have no earliest day

test "a letter that has only a last day is listed by it, and its doubt about the order follows" {
  letters = from_wien(["vor Ostern 1699", "1. Jan. 1699", "1. Mai 1705", "1. Mai 1716"])
  expect summaries_of(arranged(letters).entries)
    == ["2: 1699-01-01", "1: 0001-01-01 to 1699-04-18", "3: 1705-05-01", "4: 1716-05-01"]
  expect doubts_of(arranged(letters).all) == ["", "date_imprecise[] order_uncertain[2]", "", ""]
}

test "a later mention doesn't hold a letter back from its last day" {
  var letters = from_wien(["vor Ostern 1699", "1. Mai 1705", "1. Mai 1716"])
  letters[2].notes.mentions = [1]
  expect ids_of(arranged(letters).entries) == [1, 2, 3]
  expect doubts_of(arranged(letters).all) == ["date_imprecise[]", "", ""]
}

test "a letter is listed by the last day that a reading gives it" {
  var undated = written(3, "", "Hannover")
  undated.notes.date_readings = ["vor dem 3. Mai 1699"]
  expect summaries_of(arranged(from_wien(["13. Mai 1699", "11. Mai 1699"]) + [undated]).entries)
    == ["2: 1699-05-11", "3: 0001-01-01 to 1699-05-12", "1: 1699-05-13"]
}

test "a letter is listed by the last day that a reply leaves it, and one with no end is last" {
  no_help = each("", "im Lenz", "30. Febr. 1699")
  var letters = from_wien([no_help, "vor Ostern 1699", "1. Jan. 1699", "1. Mai 1705", ""])
  letters[1].notes.answers = [1]
  expect ids_of(arranged(letters).entries) == [3, 1, 2, 4, 5]
}

test "a letter goes ahead of a reply that's listed before its last day" {
  var letters = from_wien(["vor Juni 1699", "im Mai 1699", "10. Mai 1699"])
  letters[1].notes.answers = [1]
  expect ids_of(arranged(letters).entries) == [1, 2, 3]
}

test "a limit that gets an earliest day from its references is listed by that" {
  var letters = from_wien(["1. Jan. 1699", "vor Ostern 1699", "1. März 1699"])
  letters[1].notes.answers = [1]
  expect summaries_of(arranged(letters).entries)
    == ["1: 1699-01-01", "2: 1699-01-01 to 1699-04-18", "3: 1699-03-01"]
}

test "a last day ties with an earliest day as two earliest days do" {
  letters = from_wien(["18. April 1699", "vor Ostern 1699", "18. April 1699"])
  expect ids_of(arranged(letters).entries) == [1, 2, 3]
}

test "an unplaced letter is listed by its last day too" {
  letters = [
    written(1, "", "Wien", [2]),
    written(2, "", "Wien", [1]),
    written(3, "vor Ostern 1699", "Wien", [2]),
    written(4, "1. Mai 1705", "Wien", [2]),
    written(5, "1. Jan. 1699", "Wien", [2]),
  ]
  expect summaries_of(arranged(letters).unplaced)[2..]
    == ["5: 1699-01-01", "3: 0001-01-01 to 1699-04-18", "4: 1705-05-01"]
}

test "in a circle, a letter stays ahead of a reply that's listed by its last day" {
  var letters = [
    written(1, "1. Mai 1700", "Wien", [2]),
    written(2, "1. Mai 1700", "Wien", [1]),
    written(3, "vor Ostern 1699", "Wien", [4]),
    written(4, "1. Mai 1705", "Wien"),
  ]
  letters[3].notes.mentions = [3]
  expect summaries_of(arranged(letters).unplaced)[..2]
    == ["4: 1705-05-01 circular[3]", "3: 0001-01-01 to 1699-04-18 circular[4]"]
}

// ## Letters that have a likely day

fn Letter.likely_on(take self, day: Str) -> Letter {
  Letter { ..self, notes: Notes { ..@notes, likely_day: samples.date(day) } }
}

test "a letter is listed by its likely day, and keeps its days and its doubts" {
  var letters = from_wien(["den 2. Junij", "1. Mai 1699", "1. Mai 1704"])
  letters[0] = letters[0].likely_on("1702-06-02")
  expect ids_of(arranged(letters, decade).entries) == [2, 1, 3]
  expect doubts_of(arranged(letters, decade).all)
    == ["", "year_uncertain[] order_uncertain[2]", "order_uncertain[1]"]
  expect arranged(letters, decade).entries[1].possible_days
    == List.filled_by(11, n => second_of_june(1695 + n))
}

test "an undated letter that has a likely day doesn't wait at the end" {
  var letters = from_wien(["", "1. Mai 1699", "1. Mai 1704"])
  letters[0] = letters[0].likely_on("1700-01-01")
  expect summaries_of(arranged(letters).entries)
    == ["2: 1699-05-01", "1: {all_time}", "3: 1704-05-01"]
  expect doubts_of(arranged(letters).all)[1] == "date_missing[] order_uncertain[2]"
}

test "a likely day places a letter among the days that its references leave" {
  letters = [
    written(1, "10. Mai 1699", "Wien"),
    written(2, "", "Wien", [1]).likely_on("1699-06-20"),
    written(3, "1. Juli 1699", "Wien", [2]),
    written(4, "1. Juni 1699", "Wien"),
  ]
  expect summaries_of(arranged(letters).entries)
    == ["1: 1699-05-10", "4: 1699-06-01", "2: 1699-05-10 to 1699-07-01", "3: 1699-07-01"]
}

test "a likely day is Gregorian, whatever calendar the writer used" {
  letters = [
    written(1, "im Mai 1699", "Hannover").likely_on("1699-05-20"),
    written(2, "15. Mai 1699", "Wien"),
    written(3, "25. Mai 1699", "Wien"),
  ]
  expect summaries_of(arranged(letters).entries)
    == ["2: 1699-05-15", "1: 1699-05-11 to 1699-06-10", "3: 1699-05-25"]
}

test "a likely day takes the place of a last day" {
  var letters = from_wien(["vor Ostern 1699", "1. Jan. 1699", "1. Mai 1698"])
  letters[0] = letters[0].likely_on("1698-10-01")
  expect ids_of(arranged(letters).entries) == [3, 1, 2]
}

test "a likely day ties with an earliest day as two earliest days do" {
  var letters = from_wien(["18. April 1699", "", "18. April 1699"])
  letters[1] = letters[1].likely_on("1699-04-18")
  expect ids_of(arranged(letters).entries) == [1, 2, 3]
}

test "an unplaced letter is listed by its likely day too" {
  letters = [
    written(1, "", "Wien", [2]),
    written(2, "", "Wien", [1]),
    written(3, "", "Wien", [2]).likely_on("1700-01-01"),
    written(4, "1. Mai 1705", "Wien", [2]),
    written(5, "1. Jan. 1699", "Wien", [2]),
  ]
  expect summaries_of(arranged(letters).unplaced)[2..]
    == ["5: 1699-01-01", "3: {all_time}", "4: 1705-05-01"]
}

test "a reply waits for a likely day, unless its own contradicts that" {
  var letters = from_wien(["den 2. Junij", "den 9. Junij", "1. Mai 1699"])
  letters[0] = letters[0].likely_on("1702-06-02")
  letters[1].notes.answers = [1]
  expect ids_of(arranged(letters, decade).entries) == [3, 1, 2]

  letters[1] = letters[1].likely_on("1702-06-09")
  expect ids_of(arranged(letters, decade).entries) == [3, 1, 2]

  letters[1] = letters[1].likely_on("1700-06-09")
  expect flags_of(arranged(letters, decade).all)
    == ["1 impossible_likely_day[2]", "2 impossible_likely_day[1]", "3"]
}

test "a likely day that isn't possible is ignored, even if it would pass no letter that it can't" {
  var letters = from_wien(["1. Mai 1699", "nach Mai 1698", "1. Mai 1704"])
  letters[0] = letters[0].likely_on("1698-01-01")
  expect ids_of(arranged(letters).entries) == [2, 1, 3]

  letters[0] = letters[0].likely_on("1703-01-01")
  letters[1] = letters[1].likely_on("1702-01-01")
  expect ids_of(arranged(letters).entries) == [1, 2, 3]
}

test "a likely day that would pass a certainly later or earlier letter is ignored, and no other is" {
  var letters = from_wien(["1. Mai 1695", "1699", "1. Mai 1699", "1. Mai 1704", ""])
  letters[4] = letters[4].likely_on("1702-01-01")
  letters[1] = letters[1].likely_on("1710-01-01")
  expect ids_of(arranged(letters).entries) == [1, 2, 3, 5, 4]

  letters[1] = letters[1].likely_on("1690-01-01")
  expect ids_of(arranged(letters).entries) == [1, 2, 3, 5, 4]
}

test "a reply's likely day doesn't pull a letter ahead of one that's certainly earlier" {
  var letters = from_wien(["10. Mai 1699", "", "1. Mai 1695"])
  letters[1] = letters[1].likely_on("1690-01-01")
  letters[1].notes.answers = [1]
  expect ids_of(arranged(letters).entries) == [3, 1, 2]

  // Nor does it if the reply is unplaced.
  letters[1].notes.mentions = [4]
  letters.push(written(4, "", "Wien", [2]))
  expect ids_of(arranged(letters).entries) == [3, 1]
}

test "a likely day that isn't possible is flagged, and moves no letter" {
  var letters = from_wien(["1699", "im Mai 1699", "1. Mai 1720", "1. Mai 1725", "den 2. Junij"])
  for (at, day) in [(0, "1699-06-15"), (1, "1699-07-01"), (2, "1730-01-01"), (4, "1702-06-12")] {
    letters[at] = letters[at].likely_on(day)
  }

  expected: List<Text> = [
    "2: 1699-05-01 to 1699-05-31 impossible_likely_day[]",
    "1: 1699-01-01 to 1699-12-31",
    "3: 1720-05-01 impossible_likely_day[]",
    "4: 1725-05-01",
  ]
  expect summaries_of(arranged(letters[..2], decade).entries) == expected[..2]
  expect summaries_of(arranged(letters[..4], decade).entries) == expected
  expect flags_of(arranged(letters, decade).all)[0] == "5 impossible_likely_day[]"

  letters[4] = letters[4].likely_on("1702-06-02")
  expect flags_of(arranged(letters, decade).all)[2] == "5"
}

test "two likely days that leave no day for a letter between them are both flagged" {
  plain = chain(["2. Juni", "1. Mai", "1. Juli"], others: ["1. Mai 1699"])
  var letters = copy plain
  letters[0] = letters[0].likely_on("1702-06-02")
  letters[2] = letters[2].likely_on(each("1702-07-01", "1701-07-01"))
  expect flags_of(arranged(letters, decade).all)
    == ["1 impossible_likely_day[3]", "2", "3 impossible_likely_day[1]", "4"]
  expect findings(empire(), letters, decade) == findings(empire(), plain, decade)

  letters[2] = letters[2].likely_on("1703-07-01")
  expect flags_of(arranged(letters, decade).all) == ["4", "1", "2", "3"]
  expect findings(empire(), letters, decade) == findings(empire(), plain, decade)
}

test "an unplaced letter's likely day is flagged too, and doesn't move it" {
  var letters = chain(["1. Mai 1690", "2. Mai 1690", "1. Mai 1699"], others: ["1. Mai 1704"])
  letters[0].notes.mentions = [2]
  letters[2] = letters[2].likely_on("1710-01-01")
  letters[3].notes.answers = [2]
  expect summaries_of(arranged(letters).unplaced) == [
    "1: 1690-05-01 circular[2]",
    "2: 1690-05-02 circular[1]",
    "3: 1699-05-01 impossible_likely_day[]",
    "4: 1704-05-01",
  ]
}

test "replies wait for a likely day, and keep all their possible days" {
  var letters = chain(["2. März", "2. April", "2. Mai"], others: ["1. Mai 1699", "15. April 1702"])
  letters[0] = letters[0].likely_on("1702-03-02")
  expect flags_of(arranged(letters, decade).all) == ["4", "1", "2", "5", "3"]
  expect arranged(letters, decade).entries.map(entry => entry.possible_days.size)
    == [1, 11, 11, 1, 11]
}

test "an undated reply waits for a likely day too" {
  var letters = chain(["den 2. Junij", "", "1. Juli 1702"], others: ["1. Mai 1699"])
  letters[0] = letters[0].likely_on("1702-06-02")
  expect flags_of(arranged(letters, decade).all) == ["4", "1", "2", "3"]
  expect summaries_of(arranged(letters, decade).entries)[2] == "2: 1695-06-02 to 1702-07-01"
}

test "in a circle, a reply doesn't wait for a likely day, just as it doesn't for a date" {
  var letters = chain(["den 2. Junij", "den 9. Junij"], others: ["1. Mai 1699", "2. Mai 1699"])
  letters[0] = letters[0].likely_on("1702-06-02")
  letters[0].notes.mentions = [2]
  letters[2].notes.mentions = [4]
  letters[3].notes.answers = [3]
  expect flags_of(arranged(letters, decade).all)
    == ["1 circular[2]", "2 circular[1]", "3 circular[4]", "4 circular[3]"]
}

// ## The letters between two that are flagged

test "a flag names the letter between that causes the clash" {
  letters = chain(["10. Mai 1702", "den 2. Mai", "1. Juni 1702"])
  expect flags_of(arranged(letters, decade).all) == ["1 too_late[3, 2]", "2", "3 too_early[1, 2]"]

  entries = arranged(letters, decade).entries
  expect entries[1].possible_days.size == 11
  rest =
    "by way of letter 2. These dates can't all be true, and any of them may be the mistaken one."
  expect entries[0].flags[0].explanation.contains("it precedes letter 3, {rest}")
  expect entries[2].flags[0].explanation.contains("it follows letter 1, {rest}")
}

test "two dates that clash by themselves name only each other" {
  letters = chain(["10. Mai 1702", each("", "den 2. Mai"), "1. Mai 1702"])
  expect flags_of(arranged(letters, decade).all) == ["1 too_late[3]", "2", "3 too_early[1]"]
}

fn flag_across(between: [Str]) -> Text {
  flags_of(arranged(chain(["10. Mai 1702"] + between + ["1. Juni 1702"]), decade).all)[0]
}

test "a flag names the dates that take part, alone or together, and no others" {
  expect flag_across(["", "20. Mai", "2. Mai", "25. Mai"]) == "1 too_late[6, 4]"
  expect flag_across(["12. Mai", "20. Mai", "im Mai", "15. Mai"]) == "1 too_late[6, 3, 5]"
  expect flag_across(["2. Mai", "3. Mai"]) == "1 too_late[4, 2, 3]"
}

test "a flag names at most ten of the letters between" {
  count = each(10, 11, 30)
  letters = chain(["10. Mai 1702"] + List.filled(count, "2. Mai"[..]) + ["1. Juni 1702"])
  told = arranged(letters, decade).entries[0].flags[0]
  expect told.letters == [count + 2, 2, 3, 4, 5, 6, 7, 8, 9, 10, 11]
  expect told.explanation.contains("10, 11 and others") == (count > 10)
}

// ## Drawn orders

fn is_certainly_later(entry: Entry, other: Entry) -> Bool {
  entry.possible_days.all(a => other.possible_days.all(b => a.first > b.last))
}

// This says what would mislead a reader, whatever the rule is.
test "no entry is listed behind one whose days all come after its own" (seed: u64) {
  for letters in [draw_open_ended(seed), draw_with_likely_days(seed), draw_scattered(seed)] {
    entries = arranged(letters).entries
    for at, entry in entries {
      for ahead in entries[..at] { expect not is_certainly_later(ahead, entry) }
    }
  }
}

// One that has neither end belongs after every day.
fn earliest_or_last(entry: Entry) -> Int {
  ends = entry.possible_days.flat_map(span => [Int(span.first), Int(span.last)]).sorted()
  if not ends.has(all_time.first) { return ends[0] }
  if ends.has(all_time.last) { Int.max_value() } else { ends[ends.size - 1] }
}

// Each letter takes its own day, or that of the first that follows it if that's sooner.
fn days_listed_by(listed: [Entry]) -> List<Int> {
  chains = Chains(listed.map(entry => copy entry.letter))
  var listed_by = listed.map(entry => earliest_or_last(entry))
  for at, entry in reverse listed {
    for below in at + 1..listed.size {
      other = listed[below].letter
      expect not chains.follows(entry.letter.id, other.id)
      if chains.follows(other.id, entry.letter.id) or other.references().has(entry.letter.id) {
        listed_by[at] = min(listed_by[at], listed_by[below])
      }
    }
  }

  listed_by
}

test "a letter is listed by its earliest day or else its last, unless a reply is sooner" (
  seed: u64,
) {
  Arranged { entries, all, .. } = arranged(draw_open_ended(seed))
  listed_by = days_listed_by(all)
  expect listed_by[..entries.size].is_sorted()
  expect listed_by[entries.size..].is_sorted()
}

test "drawn likely days are often followed, often impossible, and often clash" {
  named = List
    .filled_by(100, seed => arranged(draw_scattered(u64(seed))).all)
    .flat_map(listed => listed.filter(entry => entry.letter.notes.likely_day is not none))
    .map(entry => likely_flags(entry).map(each => copy each.letters))
  expect named.count(each => each is []) >= 30
  expect named.count(each => each is [[]]) >= 30
  expect named.count(each => each is [[_]]) >= 30
}

const around_may = days("1699-04-27", "1699-06-02")

fn days_by_id(listed: [Entry]) -> DaysById {
  Map.of(listed, entry => (entry.letter.id, days_in(entry.possible_days, around_may)))
}

fn likely_flags(entry: Entry) -> List<flag.Flag> {
  entry.flags.filter(each => each.kind == :impossible_likely_day)
}

test "a likely day is flagged just if it can't be true, alone or with another" (seed: u64) {
  for letters in [draw_with_likely_days(seed), draw_scattered(seed)] {
    listed = arranged(letters).all
    (possible, chains) = (days_by_id(listed), Chains(letters))
    credible = letters.filter(letter => model.can_be_as_likely([letter], possible, chains))
    for entry in listed {
      named = likely_flags(entry).map(each => copy each.letters)
      if not credible.has(entry.letter) {
        expect named is [[]]
        continue
      }

      rivals = credible
        .filter(other => not model.can_be_as_likely([entry.letter, other], possible, chains))
        .map(other => other.id)
      expect if rivals.is_empty() { named is [] } else { named is [[id]] and rivals.has(id) }
    }
  }
}

test "a likely day that isn't possible, or is flagged, has no effect on the order" (seed: u64) {
  for letters in [draw_with_likely_days(seed), draw_scattered(seed)] {
    listed = arranged(letters).all
    (possible, chains) = (days_by_id(listed), Chains(letters))
    var without = copy letters
    for entry in listed {
      if likely_flags(entry) != [] or not model.can_be_as_likely([entry.letter], possible, chains) {
        without[entry.letter.id - 1].notes.likely_day = none
      }
    }

    expect ids_of(arranged(letters).all) == ids_of(arranged(without).all)
  }
}

// The letter without its likely day, and dated that day instead unless it's flagged.
fn redated(entry: Entry) -> Letter {
  var letter = copy entry.letter
  if ids_set_aside([entry]) != [] { letter.notes.date_readings = [""] }
  if letter.notes.likely_day.take() is some(day) and likely_flags(entry) == [] {
    letter.notes.date_readings = ["{day} st. n."]
  }

  letter
}

test "letters are listed as if each unflagged likely day were its letter's date" (seed: u64) {
  for letters in [draw_with_likely_days(seed), draw_scattered(seed)] {
    dated = arranged(letters).all.map(entry => redated(entry)).sorted_by(letter => letter.id)
    expect ids_set_aside(arranged(dated).all) == []
    expect ids_of(arranged(letters).all) == ids_of(arranged(dated).all)
  }
}

// All that's said of each letter, but for its likely day, that day's flag and the doubt about
// order.
fn findings(known: Gazetteer, letters: [Letter], years: Years? = none) -> List<Entry> {
  var listed = arranged(letters, years, known).all.sorted_by(entry => entry.letter.id)
  for edit entry in listed {
    entry.letter.notes.likely_day = none
    entry.flags.retain(each => each.kind != :impossible_likely_day)
    entry.doubts.retain(each => each.kind != :order_uncertain)
  }

  listed
}

test "a likely day changes no letter's days, alternatives, or other flags and doubts" (seed: u64) {
  expect findings(empire(), draw_with_likely_days(seed))
    == findings(empire(), draw_open_ended(seed))

  exchange = draw(seed)
  var plain = exchange.letters()
  for edit letter in plain { letter.notes.likely_day = none }
  expect findings(exchange.gazetteer(), exchange.letters(), exchange.years)
    == findings(exchange.gazetteer(), plain, exchange.years)
}

// ## Drawn clashes

// Whether these letters' dates can all be true, if no other letter's is believed.
fn can_all_be_true(ids: [Int], letters: [Letter]) -> Bool {
  own = Map.of(
    letters,
    letter => (
      letter.id,
      days_in(interpret(empire(), letter.dates(), ["Wien"]).days(), around_may),
    ),
  )
  narrowed(believing(own, around_may, id => ids.has(id)), Chains(letters)) is not none
}

fn is_each_needed_to_clash(ids: [Int], letters: [Letter]) -> Bool {
  not can_all_be_true(ids, letters)
    and ids.all(mistaken => can_all_be_true(ids.filter(id => id != mistaken), letters))
}

fn clash_flags(entry: Entry) -> List<flag.Flag> {
  entry.flags.filter(each => each.kind is :too_early | :too_late)
}

test "the dates that a flag names can't all be true, and each has a part in that" (seed: u64) {
  letters = draw_scattered(seed)
  chains = Chains(letters)
  for entry in arranged(letters).all {
    for told in clash_flags(entry) {
      (own, other, between) = (entry.letter.id, told.letters[0], told.letters[1..])
      ends: List<Int> = if told.kind == :too_late { [own, other] } else { [other, own] }
      expect not can_all_be_true(ends + between, letters)
      for id in letters.map(letter => letter.id) {
        is_between = chains.follows(id, ends[0]) and chains.follows(ends[1], id)
        if between.has(id) {
          expect is_between
          expect subsets(between)
            .any(part => part.has(id) and is_each_needed_to_clash(ends + part, letters))
        } else {
          expect not (is_between and is_each_needed_to_clash(ends + [id], letters))
        }
      }
    }
  }
}

test "drawn clashes often involve one letter between, or several" {
  sizes = List
    .filled_by(200, seed => arranged(draw_scattered(u64(seed))).all)
    .flat_map(listed => listed.flat_map(entry => clash_flags(entry)))
    .map(told => min(told.letters.size, 3))
  for size in 1..=3 { expect sizes.count(each => each == size) >= 10 }
}
