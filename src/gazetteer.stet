// What the editors know: which calendar a territory used, and when.
import json { Json }
import unicode
import ./calendar { Calendar, Date, first_day, last_day, reform_day }
import ./span { Span }

// Each date is in its own calendar, as in "18 February 1700 was followed by 1 March". If the two
// overlap, because the switch was gradual or its day isn't known, either calendar is possible then.
pub data Switch is Json { last_julian: Date, first_gregorian: Date }

// Returns none if the calendar doesn't have the date that was given for it.
fn Switch.days_using(self, calendar: Calendar) -> Span? {
  match calendar {
    :julian => Span.of(first_day, try calendar.day_of(@last_julian))
    :gregorian => Span.of(try calendar.day_of(@first_gregorian), last_day)
  }
}

// Both dates exist, the Gregorian calendar did too, and no day is left without a calendar.
pub fn Switch.is_possible(self) -> Bool {
  julian = @days_using(:julian) else return false
  gregorian = @days_using(:gregorian) else return false
  reform_day <= gregorian.first <= julian.last + 1
}

// With no switch, nobody has recorded which calendar it used.
pub data Territory is Json { id: Int, name: Text, switch: Switch? }

// Two spellings of a place's name match if they differ only in case, spacing and punctuation.
pub fn name_key(name: Str) -> Text {
  unicode
    .split_where(unicode.name_key(name), c => c.is_space() or unicode.is_punctuation_or_symbol(c))
    .filter(word => not word.is_empty())
    .join(" ")
}

expect name_key(" Franckfurt a./M. ") == name_key("FRANCKFURT\u{a0}a M")
expect name_key("Preßburg") == name_key("Preſsburg")
expect name_key("Münster") != name_key("Munster")
