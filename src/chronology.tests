import ./letter { Notes, Original }
import ./samples { days, empire }

fn written(id: Int, date: Str, place: Str, answers: [Int] = []) -> Letter {
  Letter { id, correspondence_id: 1, original: Original { date, place }, notes: Notes { answers } }
}

// The letter's id, its possible days and its flags.
fn Entry.summary(self) -> Text {
  flags = @flags.map(each => " {each.kind}{each.letters}").join("")
  "{@letter.id}: {@possible_days.map(span => "{span}").join(", ")}{flags}"
}

fn summaries(letters: [Letter]) -> List<Text> {
  arrange(empire(), letters).entries.map(entry => entry.summary())
}

test "a reply settles which calendar was meant, and the other stays visible" {
  letters = [written(1, "3. Mai 1699", "Erfurt"), written(2, "8. Mai 1699", "München", [1])]
  expect summaries(letters) == ["1: 1699-05-03", "2: 1699-05-08"]
  expect arrange(empire(), letters).entries[0].alternatives
      .filter_map(each => copy each.ruled_out?.explanation)
    == [
      "Mainz wasn't using the Julian calendar then.",
      "It precedes letter 2, which was written by 1699-05-08.",
      "Saxony wasn't using the Gregorian calendar then.",
    ]
}

test "a letter with a vague date, or none, lies between its neighbors" {
  expect summaries([
    written(1, "20. Mai 1699", "München", [2]),
    written(2, each("", "Mai 1699", "1699"), "München", [3]),
    written(3, "3. Mai 1699", "München"),
  ]) == ["3: 1699-05-03", "2: 1699-05-03 to 1699-05-20", "1: 1699-05-20"]
}

test "a date that never happened is flagged, and its letter is still placed" {
  expect summaries([
    written(1, "20. Febr. 1700", "München"),
    written(2, "24. Febr. 1700", "Leipzig", [1]),
    written(3, "20. März 1700", "München", [2]),
  ])[1] == "2: 1700-02-20 to 1700-03-20 impossible_date[]"
}

test "a reply that's too early in every calendar is flagged, and still comes second" {
  expect summaries([
    written(1, "8. Mai 1699", "München", [2]),
    written(2, "3. Mai 1699", "Leipzig", [4]),
    written(3, "1. Juni 1699", "München", [1]),
    written(4, "1. April 1699", "München"),
  ])
    == [
      "4: 1699-04-01",
      "2: 1699-04-01 to 1699-06-01 too_late[1]",
      "1: 1699-04-01 to 1699-06-01 too_early[2]",
      "3: 1699-06-01",
    ]
}

fn unplaced_summaries(letters: [Letter]) -> List<Text> {
  arrange(empire(), letters).unplaced.map(entry => entry.summary())
}

test "letters that answer each other are flagged and not placed, and a reply waits behind them" {
  letters = [
    written(1, "3. Mai 1699", "München", [2]),
    written(2, "3. Mai 1699", "München", [1]),
    written(3, "9. Mai 1699", "München", [2]),
    written(4, "20. Mai 1699", "München"),
  ]
  expect summaries(letters) == ["4: 1699-05-20"]
  expect unplaced_summaries(letters)[..2].sorted()
    == ["1: 1699-05-03 circular[2]", "2: 1699-05-03 circular[1]"]
  expect unplaced_summaries(letters)[2..] == ["3: 1699-05-09"]
}

// Each of the four answers the one before, and the second also mentions the third.
fn chain_through_circle(dates: [Str; 4]) -> List<Letter> {
  var letters = [
    written(1, dates[0], "München"),
    written(2, dates[1], "München", [1]),
    written(3, dates[2], "München", [2]),
    written(4, dates[3], "München", [3]),
  ]
  letters[1].notes.mentions = [3]
  if each(false, true) { letters.reversed() } else { letters }
}

test "a contradiction is found through a circle, whose answers keep their order" {
  letters = chain_through_circle(["20. Mai 1699", "", "", "1. Mai 1699"])
  expect summaries(letters) == ["1: {all_time} too_late[4]"]
  expect unplaced_summaries(letters)
    == ["2: {all_time} circular[3]", "3: {all_time} circular[2]", "4: {all_time} too_early[1]"]
}

test "days are narrowed through a circle" {
  letters = chain_through_circle(["20. Mai 1699", "", "", "Mai 1699"])
  expect summaries(letters) == ["1: 1699-05-20"]
  expect unplaced_summaries(letters) == [
    "2: 1699-05-20 to 1699-05-31 circular[3]",
    "3: 1699-05-20 to 1699-05-31 circular[2]",
    "4: 1699-05-20 to 1699-05-31",
  ]
}

test "the letters of a circle keep their dates, which only other letters can contradict" {
  dated = chain_through_circle(["1. Mai 1699", "5. Mai 1699", "9. Mai 1699", "7. Mai 1699"])
  expect unplaced_summaries(dated) == [
    "2: 1699-05-05 circular[3]",
    "3: 1699-05-01 to 9999-12-31 too_late[4] circular[2]",
    "4: 1699-05-05 to 9999-12-31 too_early[3]",
  ]
}

fn doubts_of(letters: [Letter]) -> List<Text> {
  Chronology { entries, unplaced } = arrange(empire(), letters)
  (entries + unplaced).map(entry => entry.doubts.map(each => "{each.kind}{each.letters}").join(" "))
}

test "the order is in doubt unless the days or the references fix it" {
  expect doubts_of([
    written(1, "3. Mai 1699", "Erfurt"),
    written(2, "8. Mai 1699", "München"),
    written(3, "8. Mai 1699", "München", [2]),
    written(4, "8. Mai 1699", "München", [3]),
    written(5, "14. Mai 1699", "München"),
  ])
    == [
      "calendar_uncertain[]", "order_uncertain[1]", "order_uncertain[1]", "order_uncertain[1]", "",
    ]
}

test "a reply to an unplaced letter says so" {
  expect doubts_of([
    written(1, "", "", [2]),
    written(2, "", "", [1]),
    written(3, "9. Mai 1699", "München", [2]),
  ])[2] == "reference_unplaced[2]"
}

// ## Against a model
// The model tries every way of giving a few letters days in one week of May 1699. A letter may be
// dated the 2nd to the 6th, so an undated one that can be on the 1st or the 7th has no limit there.

type DayOfMay = Int where 2 <= it <= 6
type Position = Int where 0 <= it < 4
type FewDays = List<DayOfMay> where it.size <= 3
type FewPositions = List<Position> where it.size <= 2

// One with no days is undated.
data Draft { days: FewDays, answers: FewPositions, mentions: Position? }

type Drafts = List<Draft> where it.size <= 4

// A letter's id is its position.
fn letters_of(drafts: Drafts) -> List<Letter> {
  List.filled_by(drafts.size, id => {
    var letter = written(
      id,
      "",
      "München",
      drafts[id].answers.filter(to => to != id and to < drafts.size).map(to => Int(to)),
    )
    letter.notes.date_readings = drafts[id].days.map(day => "{day}. Mai 1699")
    if drafts[id].mentions is some(to) and to != id and to < drafts.size {
      letter.notes.mentions = [to]
    }

    letter
  })
}

fn all_histories(drafts: Drafts) -> List<List<Int>> {
  var histories: List<List<Int>> = [[]]
  for draft in drafts {
    var longer = List<List<Int>>()
    for history in histories {
      for day in 1..=7 {
        if draft.days.is_empty() or draft.days.any(dated => dated == day) {
          longer.push(history + [day])
        }
      }
    }

    histories = longer
  }

  for letter in letters_of(drafts) {
    for other in letter.notes.answers + letter.notes.mentions {
      histories.retain(history => history[other] <= history[letter.id])
    }
  }

  histories
}

fn leads_to(letters: [Letter], from: Int, to: Int) -> Bool {
  from == to
    or (letters[from].notes.answers + letters[from].notes.mentions).any(
      next => leads_to(letters, next, to)
    )
}

fn has_day_of_may(spans: [Span], day: Int) -> Bool {
  wanted = days("1699-05-0{day}").first
  spans.any(span => span.first <= wanted <= span.last)
}

test "each letter is shown once, and a reply never ahead of what it answers" (drafts: Drafts) {
  Chronology { entries, unplaced } = arrange(empire(), letters_of(drafts))
  expect (entries + unplaced).map(entry => copy entry.letter).sorted_by(letter => letter.id)
    == letters_of(drafts)
  for at, reply in entries {
    for id in reply.letter.notes.answers + reply.letter.notes.mentions {
      answered = entries.find_where(entry => entry.letter.id == id) else entries.size
      expect answered < at
      expect entries[answered].possible_days[0].first <= reply.possible_days[0].first
    }
  }

  for entry in entries + unplaced {
    shown = entry.alternatives.filter_map(alternative => alternative.days)
    expect drafts[entry.letter.id].days.all(day => has_day_of_may(shown, day))
  }
}

test "flags, possible days and doubts about the order are just the model's" (drafts: Drafts) {
  Chronology { entries, unplaced } = arrange(empire(), letters_of(drafts))

  // Take away each letter whose references have all been taken. Only a circle leaves some over.
  var left = letters_of(drafts)
  for _ in drafts {
    ids = left.map(letter => letter.id)
    left.retain(letter => (letter.notes.answers + letter.notes.mentions).any(id => ids.has(id)))
  }

  expect unplaced.is_empty() == left.is_empty()
  if not left.is_empty() { return }

  histories = all_histories(drafts)
  expect entries.any(entry => not entry.flags.is_empty()) == histories.is_empty()
  if histories.is_empty() { return }

  for at, entry in entries {
    id = entry.letter.id
    open = entry.alternatives.filter_map(alternative => alternative.open_days())
    for day in 1..=7 {
      is_possible = histories.any(history => history[id] == day)
      expect has_day_of_may(entry.possible_days, day) == is_possible
      expect drafts[id].days.is_empty() or has_day_of_may(open, day) == is_possible
    }

    if histories.any(history => history[id] != histories[0][id]) {
      expect entry.doubts.any(each => each.kind != :order_uncertain)
    }

    // On one day either letter may be the first, unless one leads back to the other.
    ahead = entries[..at]
      .map(other => other.letter.id)
      .filter(other => not leads_to(letters_of(drafts), id, other))
    expect entry.doubts.flat_map(each => copy each.letters)
      == ahead.filter(other => histories.any(history => history[id] <= history[other]))
  }
}
