import ./letter { Notes, Original }
import ./samples { days, empire }

fn written(id: Int, date: Str, place: Str, answers: [Int] = []) -> Letter {
  Letter { id, correspondence_id: 1, original: Original { date, place }, notes: Notes { answers } }
}

// The letter's id, its possible days and its flags.
fn Entry.summary(self) -> Text {
  flags = @flags.map(each => " {each.kind}{each.letters}").join("")
  "{@letter.id}: {@possible_days.map(span => "{span}").join(", ")}{flags}"
}

fn summaries(letters: [Letter]) -> List<Text> {
  arrange(empire(), letters).entries.map(entry => entry.summary())
}

test "a reply settles which calendar was meant, and the other stays visible" {
  letters = [written(1, "3. Mai 1699", "Erfurt"), written(2, "8. Mai 1699", "München", [1])]
  expect summaries(letters) == ["1: 1699-05-03", "2: 1699-05-08"]
  expect arrange(empire(), letters).entries[0].alternatives
      .filter_map(each => copy each.ruled_out?.explanation)
    == [
      "Mainz wasn't using the Julian calendar then.",
      "It precedes letter 2, which was written by 1699-05-08.",
      "Saxony wasn't using the Gregorian calendar then.",
    ]
}

test "a letter with a vague date, or none, lies between its neighbors" {
  expect summaries([
    written(1, "20. Mai 1699", "München", [2]),
    written(2, each("", "Mai 1699", "1699"), "München", [3]),
    written(3, "3. Mai 1699", "München"),
  ]) == ["3: 1699-05-03", "2: 1699-05-03 to 1699-05-20", "1: 1699-05-20"]
}

test "a date that never happened is flagged, and its letter is still placed" {
  expect summaries([
    written(1, "20. Febr. 1700", "München"),
    written(2, "24. Febr. 1700", "Leipzig", [1]),
    written(3, "20. März 1700", "München", [2]),
  ])[1] == "2: 1700-02-20 to 1700-03-20 impossible_date[]"
}

test "a reply that's too early in every calendar is flagged, and still comes second" {
  expect summaries([
    written(1, "8. Mai 1699", "München", [2]),
    written(2, "3. Mai 1699", "Leipzig", [4]),
    written(3, "1. Juni 1699", "München", [1]),
    written(4, "1. April 1699", "München"),
  ])
    == [
      "4: 1699-04-01",
      "2: 1699-04-01 to 1699-06-01 too_late[1]",
      "1: 1699-04-01 to 1699-06-01 too_early[2]",
      "3: 1699-06-01",
    ]
}

test "letters that answer each other are flagged, and not placed" {
  letters = [
    written(1, "3. Mai 1699", "München", [2]),
    written(2, "3. Mai 1699", "München", [1]),
    written(3, "9. Mai 1699", "München", [2]),
  ]
  expect summaries(letters) == ["3: 1699-05-09"]
  expect arrange(empire(), letters).unplaced.map(entry => entry.summary()).sorted()
    == ["1: 1699-05-03 circular[2]", "2: 1699-05-03 circular[1]"]
}

fn doubts_of(letters: [Letter]) -> List<Text> {
  arrange(empire(), letters).entries
    .map(entry => entry.doubts.map(each => "{each.kind}{each.letters}").join(" "))
}

test "the order is in doubt unless the days or the references fix it" {
  expect doubts_of([
    written(1, "3. Mai 1699", "Erfurt"),
    written(2, "8. Mai 1699", "München"),
    written(3, "8. Mai 1699", "München", [2]),
    written(4, "8. Mai 1699", "München", [3]),
    written(5, "14. Mai 1699", "München"),
  ])
    == [
      "calendar_uncertain[]", "order_uncertain[1]", "order_uncertain[1]", "order_uncertain[1]", "",
    ]
}

test "a reply to an unplaced letter says so" {
  expect doubts_of([
    written(1, "", "", [2]),
    written(2, "", "", [1]),
    written(3, "9. Mai 1699", "München", [2]),
  ]) == ["reference_unused[2]"]
}
