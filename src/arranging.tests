// Builds letters for tests, arranges them, and sums up what comes back.
import ./chronology { Chronology, arrange }
import ./doubt { DoubtKind }
import ./entry { Entry }
import ./gazetteer { Gazetteer }
import ./letter { Letter, Notes, Original }
import ./samples { empire }
import ./years { Years }

// ## Letters

pub fn written(id: Int, date: Str, place: Str, answers: [Int] = []) -> Letter {
  Letter { id, correspondence_id: 1, original: Original { date, place }, notes: Notes { answers } }
}

// They're numbered from 1.
pub fn from_wien(dates: [Str]) -> List<Letter> {
  List.filled_by(dates.size, at => written(at + 1, dates[at], "Wien"))
}

// Letters from Wien that each answer the one before, and then others that have no references.
pub fn chain(dates: [Str], others: [Str] = []) -> List<Letter> {
  var letters = from_wien(dates + others)
  for at in 1..dates.size { letters[at].notes.answers = [at] }
  letters
}

// ## Their chronology

// `all` has the entries, and then the unplaced letters.
pub data Arranged { entries: List<Entry>, unplaced: List<Entry>, all: List<Entry> }

pub fn arranged(letters: [Letter], years: Years? = none, known: Gazetteer = empire()) -> Arranged {
  Chronology { entries, unplaced } = arrange(known, letters, years)
  Arranged { all: entries + unplaced, entries, unplaced }
}

pub fn ids_of(listed: [Entry]) -> List<Int> { listed.map(entry => entry.letter.id) }

// Each letter's id, its possible days and its flags.
pub fn summaries_of(listed: [Entry]) -> List<Text> {
  listed.map(entry => {
    days = entry.possible_days.map(span => "{span}").join(", ")
    "{entry.letter.id}: {days}{flags_in_words(entry)}"
  })
}

// Each letter's id and its flags.
pub fn flags_of(listed: [Entry]) -> List<Text> {
  listed.map(entry => "{entry.letter.id}{flags_in_words(entry)}")
}

fn flags_in_words(entry: Entry) -> Text {
  entry.flags.map(each => " {each.kind}{each.letters}").join("")
}

pub fn doubts_of(listed: [Entry]) -> List<Text> {
  listed.map(entry => entry.doubts.map(each => "{each.kind}{each.letters}").join(" "))
}

pub fn ids_set_aside(listed: [Entry]) -> List<Int> {
  ids_of(
    listed.filter(
      entry => entry.flags.any(each => each.kind is :impossible_date | :too_early | :too_late)
    )
  )
}

// The letters that its doubts of this kind name.
pub fn named_by(entry: Entry, kind: DoubtKind) -> List<Int> {
  entry.doubts.filter(each => each.kind == kind).flat_map(each => copy each.letters)
}
