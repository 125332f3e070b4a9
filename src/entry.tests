// What a reader is told about a letter that's alone in its correspondence.
import ./arranging { arranged, written }
import ./letter { Readings }
import ./samples { decade }
import ./span { all_time }

fn alone(date: Str, place: Str = "Wien", date_readings: Readings = []) -> Entry {
  var letter = written(1, date, place)
  letter.notes.date_readings = date_readings
  arranged([letter], decade).entries[0]
}

// Its possible days, and the kinds of its flags and doubts.
fn outline(entry: Entry) -> Text {
  kinds = entry.flags.map(each => "{each.kind}") + entry.doubts.map(each => "{each.kind}")
  (entry.possible_days.map(span => "{span}") + kinds).join(", ")
}

fn alternatives_of(entry: Entry) -> List<Text> {
  entry.alternatives.map(each => {
    var text = "{each.calendar}"
    if each.days is some(span) { text.add(" {span}") }
    if each.ruled_out is some(objection) { text.add(" {objection.reason}") }
    text
  })
}

test "an unreadable date may mean any day, and isn't flagged" {
  expect outline(alone(each("vor Tage Michaelis 1699", "Anno 03. Mai 1703")))
    == "{all_time}, date_unreadable"
}

test "half of a double date takes the other's month, even if that makes it impossible" {
  expect outline(alone("28./7. Juni 1699")) == "{all_time}, impossible_date"
  expect outline(alone("28. Mai/7. Juni 1699")) == "1699-06-07"
}

test "two days in a row are taken for a double date, unless each is given as a reading" {
  impossible = alone("3./4. Mai 1699")
  expect outline(impossible) == "{all_time}, impossible_date"
  expect alternatives_of(impossible)
    == ["julian 1699-05-13 halves_differ", "gregorian 1699-05-04 halves_differ"]
  expect outline(alone("3./4. Mai 1699", date_readings: ["3. Mai 1699", "4. Mai 1699"]))
    == "1699-05-03 to 1699-05-04, several_readings"
}

test "a reading that's repeated counts once" {
  entry = alone("", date_readings: ["3. Mai 1699", "3. Mai 1699"])
  expect outline(entry) == "1699-05-03"
  expect alternatives_of(entry) == ["julian 1699-05-13 calendar_not_in_use", "gregorian 1699-05-03"]
}

test "an impossible reading beside a possible one is no flag or doubt" {
  expect outline(alone("", date_readings: ["3. Mai 1699", "30. Febr. 1699"])) == "1699-05-03"
}

test "the calendar is in doubt even if both come to the same day" {
  entry = alone("Montag nach Invocavit 1700", "Hannover")
  expect outline(entry) == "1700-03-01, calendar_uncertain"
  expect alternatives_of(entry) == ["julian 1700-03-01", "gregorian 1700-03-01"]
}
