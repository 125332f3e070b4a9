// A letter, as a translator has entered it.
import json { Json }
import sql { Row }
import ./calendar { Calendar, Day }
import ./fields { Name }
import ./span { GregorianDate }

pub type Wording = Text where it.char_count() <= 200

// The date and the place as the writer put them. Either is empty if the letter has none.
pub data Original { date: Wording, place: Wording }
pub Original is Json

pub Original is Row {
  date as "written_date"
  place as "written_place"
}

pub type Readings = List<Wording> where it.size <= 5
pub type LetterIds = List<Int> where it.size <= 20

// What the translator makes of a letter, and may revise. Readings are for wording that's illegible,
// mistaken or beyond the parser. They're interpreted in its place, each as an alternative.
pub data Notes is Json, Row {
  sender: Name? = none,
  recipient: Name? = none,
  date_readings: Readings = [],
  place_readings: Readings = [],
  answers: LetterIds = [],
  mentions: LetterIds = [],           // as already written
  likely_day: GregorianDate? = none,  // an opinion, which only says where to list the letter
}

pub data Letter is Json, Row { id: Int, correspondence_id: Int, original: Original, notes: Notes }

// The wordings to interpret.
pub fn Letter.dates(self) -> List<Text> { readings_or(@notes.date_readings, @original.date) }
pub fn Letter.places(self) -> List<Text> { readings_or(@notes.place_readings, @original.place) }

fn readings_or(readings: Readings, original: Str) -> List<Text> {
  if readings.is_empty() { return [original] }
  var distinct = List<Text>()
  for reading in readings { distinct.push_unique(reading) }
  distinct
}

pub fn Letter.likely_day(self) -> Day? { Calendar.gregorian.day_of(try @notes.likely_day) }

pub spec fn Letter.refers_to(self, id: Int) -> Bool {
  @notes.answers.has(id) or @notes.mentions.has(id)
}

// The ids of the letters that weren't written after this one.
pub fn Letter.references(self) -> List<Int> {
  claim every id: Int { result.has(id) == @refers_to(id) }

  Set.of(@notes.answers).union(Set.of(@notes.mentions)).keys()
}
