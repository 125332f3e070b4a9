import ./arranging { arranged, chain, doubts_of, from_wien, summaries_of, written }
import ./samples { decade, second_of_june }
import ./span { all_time }

// ## Possible days and flags

test "a reply settles which calendar was meant, and the other stays visible" {
  letters = [written(1, "3. Mai 1699", "Erfurt"), written(2, "8. Mai 1699", "München", [1])]
  expect summaries_of(arranged(letters).entries) == ["1: 1699-05-03", "2: 1699-05-08"]
  expect arranged(letters).entries[0].alternatives
      .filter_map(each => copy each.ruled_out?.explanation)
    == [
      "Mainz wasn't using the Julian calendar then.",
      "It precedes letter 2, which was written by 1699-05-08.",
      "Saxony wasn't using the Gregorian calendar then.",
    ]
}

test "a letter with a vague date, or none, lies between its neighbors" {
  letters = [
    written(1, "20. Mai 1699", "München", [2]),
    written(2, each("", "Mai 1699", "1699"), "München", [3]),
    written(3, "3. Mai 1699", "München"),
  ]
  expect summaries_of(arranged(letters).entries)
    == ["3: 1699-05-03", "2: 1699-05-03 to 1699-05-20", "1: 1699-05-20"]
}

test "a date that never happened is flagged, and its letter is still placed" {
  letters = [
    written(1, "20. Febr. 1700", "München"),
    written(2, "24. Febr. 1700", "Leipzig", [1]),
    written(3, "20. März 1700", "München", [2]),
  ]
  expect summaries_of(arranged(letters).entries)[1]
    == "2: 1700-02-20 to 1700-03-20 impossible_date[]"
}

test "a reply that's too early in every calendar is flagged, and still comes second" {
  letters = [
    written(1, "8. Mai 1699", "München", [2]),
    written(2, "3. Mai 1699", "Leipzig", [4]),
    written(3, "1. Juni 1699", "München", [1]),
    written(4, "1. April 1699", "München"),
  ]
  expect summaries_of(arranged(letters).entries) == [
    "4: 1699-04-01",
    "2: 1699-04-01 to 1699-06-01 too_late[1]",
    "1: 1699-04-01 to 1699-06-01 too_early[2]",
    "3: 1699-06-01",
  ]
}

test "a date that only contradicts one that's been set aside isn't flagged" {
  letters = [
    written(1, "20. Mai 1699 st. n.", "Leipzig"),
    written(2, "1. Mai 1699 st. n.", "Leipzig", [1]),
    written(3, "5. Mai 1699 st. n.", "Leipzig", [2]),
  ]
  expect summaries_of(arranged(letters).entries) == [
    "1: 0001-01-01 to 1699-05-05 too_late[2]",
    "2: 0001-01-01 to 1699-05-05 too_early[1]",
    "3: 1699-05-05",
  ]
}

test "a short year that isn't among the years is flagged" {
  expect summaries_of(arranged([written(1, "3. May 84", "Hannover")], decade).entries)
    == ["1: {all_time} impossible_date[]"]
}

test "a reply without a year is in the next one, or else too early" {
  letters = [written(1, "10. Mai 1699", "Wien"), written(2, "1. Mai", "Wien", [1])]
  expect summaries_of(arranged(letters, Years { first: 1699, last: 1700 }).entries)
    == ["1: 1699-05-10", "2: 1700-05-01"]
  expect summaries_of(arranged(letters, Years { first: 1699, last: 1699 }).entries)
    == ["1: {all_time} too_late[2]", "2: {all_time} too_early[1]"]
}

// ## Circles

test "letters that answer each other are flagged and not placed, and a reply waits behind them" {
  letters = [
    written(1, "3. Mai 1699", "München", [2]),
    written(2, "3. Mai 1699", "München", [1]),
    written(3, "9. Mai 1699", "München", [2]),
    written(4, "20. Mai 1699", "München"),
  ]
  expect summaries_of(arranged(letters).entries) == ["4: 1699-05-20"]
  expect summaries_of(arranged(letters).unplaced)[..2].sorted()
    == ["1: 1699-05-03 circular[2]", "2: 1699-05-03 circular[1]"]
  expect summaries_of(arranged(letters).unplaced)[2..] == ["3: 1699-05-09"]
}

// The second letter also mentions the third. They're given in either order.
fn with_circle(take letters: List<Letter>) -> List<Letter> {
  letters[1].notes.mentions = [3]
  if each(false, true) { letters.reversed() } else { letters }
}

test "a contradiction is found through a circle, whose answers keep their order" {
  letters = with_circle(chain(["20. Mai 1699", "", "", "1. Mai 1699"]))
  expect summaries_of(arranged(letters).entries) == ["1: {all_time} too_late[4]"]
  expect summaries_of(arranged(letters).unplaced)
    == ["2: {all_time} circular[3]", "3: {all_time} circular[2]", "4: {all_time} too_early[1]"]
}

test "days are narrowed through a circle" {
  letters = with_circle(chain(["20. Mai 1699", "", "", "Mai 1699"]))
  expect summaries_of(arranged(letters).entries) == ["1: 1699-05-20"]
  expect summaries_of(arranged(letters).unplaced) == [
    "2: 1699-05-20 to 1699-05-31 circular[3]",
    "3: 1699-05-20 to 1699-05-31 circular[2]",
    "4: 1699-05-20 to 1699-05-31",
  ]
}

test "the letters of a circle keep their dates, which only other letters can contradict" {
  dated = with_circle(chain(["1. Mai 1699", "5. Mai 1699", "9. Mai 1699", "7. Mai 1699"]))
  expect summaries_of(arranged(dated).unplaced) == [
    "2: 1699-05-05 circular[3]",
    "3: 1699-05-01 to 9999-12-31 too_late[4] circular[2]",
    "4: 1699-05-05 to 9999-12-31 too_early[3]",
  ]
}

// ## Doubts

test "the order is in doubt unless the days or the references fix it" {
  letters = [
    written(1, "3. Mai 1699", "Erfurt"),
    written(2, "8. Mai 1699", "München"),
    written(3, "8. Mai 1699", "München", [2]),
    written(4, "8. Mai 1699", "München", [3]),
    written(5, "14. Mai 1699", "München"),
  ]
  expect doubts_of(arranged(letters).all) == [
    "calendar_uncertain[]", "order_uncertain[1]", "order_uncertain[1]", "order_uncertain[1]", "",
  ]
}

test "a doubt about the order counts all the letters ahead, and names the nearest ten" {
  letters = from_wien(List.filled(13, "3. Mai 1699"[..]))
  told = arranged(letters, decade).entries[12].doubts
  expect told.map(each => each.kind) == [:order_uncertain]
  expect told[0].explanation
    == "It may have been written before 12 of the letters listed ahead of it."
  expect told[0].letters == [3, 4, 5, 6, 7, 8, 9, 10, 11, 12]
}

test "the years that the references leave are in doubt, and the others stay visible" {
  letters = [
    written(1, "10. Mai 1699", "Wien"),
    written(2, "9. May 1699", "Hannover", [1]),
    written(3, "den 2. Junij", "Wien", [2]),
  ]
  expect doubts_of(arranged(letters, decade).all) == ["", "", "year_uncertain[]"]

  third = arranged(letters, decade).entries[2]
  expect third.possible_days == List.filled_by(7, n => second_of_june(1699 + n))
  expect third.doubts[0].explanation
    == "The year may be 1699 or 1700 or 1701 or 1702 or 1703 or 1704 or 1705."
  expect third.alternatives
      .filter(each => each.calendar == :gregorian and each.ruled_out?.reason == :too_early)
      .filter_map(each => each.days)
    == List.filled_by(4, n => second_of_june(1695 + n))
}

test "two years that come to the same day are no doubt" {
  letters = chain(["1. Dec. 1650", "Freitag vor Neujahr", "1. Febr. 1651"])
  expect doubts_of(arranged(letters, Years { first: 1650, last: 1651 }).all) == ["", "", ""]
}

test "a limit's doubts are about the days that its references leave" {
  limited = written(2, "nach Mai 1699", "Erfurt", [1])  // It had two calendars until 1700.
  expect doubts_of(arranged([written(1, "3. Jan. 1700", "Wien"), limited]).all)[1]
    == "date_imprecise[] calendar_uncertain[]"
  expect doubts_of(arranged([written(1, "3. Mai 1700", "Wien"), limited]).all)[1]
    == "date_imprecise[]"
  letters = [written(1, "3. Mai 1700", "Wien"), limited, written(3, "3. Mai 1700", "Wien", [2])]
  expect doubts_of(arranged(letters).all) == ["", "", ""]
}

test "a doubtful place is explained even if the date is no help" {
  expect doubts_of(arranged([written(1, "", "Franckfurt")]).all)
    == ["date_missing[] place_ambiguous[]"]
  expect doubts_of(arranged([written(1, "im Lenz", "Atlantis")]).all)
    == ["date_unreadable[] place_unknown[]"]
  expect doubts_of(arranged([written(1, "30. Febr. 1699", "Franckfurt")]).all)
    == ["place_ambiguous[]"]
}

test "an undated letter's place is looked up for the days that its references leave" {
  undated = written(2, "", "Carlshaven", [1])  // It had that name from 1717.
  expect doubts_of(arranged([written(1, "3. Mai 1716", "München"), undated]).all)[1]
    == "date_missing[] place_unknown[]"
  expect doubts_of(arranged([written(1, "3. Mai 1717", "München"), undated]).all)[1]
    == "date_missing[]"
}

test "a reply to an unplaced letter says so" {
  letters = [
    written(1, "", "", [2]),
    written(2, "", "", [1]),
    written(3, "9. Mai 1699", "München", [2]),
  ]
  expect doubts_of(arranged(letters).all)[2] == "reference_unplaced[2]"
}
