import ./drawing { month_names }
import ./feast
import ./samples { decade }

fn is_readable(wording: Str) -> Bool { meanings_of(wording, decade) is not none }

test "only a named month, a double date or a feast may lack its year" {
  expect is_readable(each("Mai", "3. Mai st. v.", "10./20.3.", "Michaelis", "Freitag vor Ostern"))
  expect not is_readable(
    each("", "Anno", "st. v.", "Montag", "3.", "3.5.", "1/11 02", "Mai 12", "Montag im Mai")
  )
}

type YearsAfter = Int where 0 <= it < 100
type DayNumber = Int where 0 <= it <= 32

fn years_from(first: years.FullYear, more: YearsAfter) -> Years {
  Years { first, last: min(first + more, 9999) }
}

test "a date without its year means just what it would with each year written at its end" (
  first: years.FullYear,
  more: YearsAfter,
  day: DayNumber,
  pick: u8,
) {
  known = years_from(first, more)
  month = month_names[pick % 12]
  feast_name = feast.feasts[pick % feast.feasts.size].0.cut('|').0
  for wording in [
    "im {month}",
    "den {day}. {month}",
    "Mittwoch, {day}. {month} st. v.",
    "{day}./{day + 10}. {month}",
    "25. Dec./4. Jan.",
    "4. Jan./25. Dec.",
    "{feast_name}",
    "Freitag vor {feast_name} neuen Stils",
  ] {
    var expected = List<Meaning>()
    for year in known.first..=known.last {
      in_full = meanings_of("{wording} {year}", none) else panic("it's readable with a year")
      expected.append(in_full.map(meaning => Meaning { ..meaning, supplied_year: year }))
    }

    expect meanings_of(wording, known) == expected
    expect meanings_of(wording, none) is none
  }
}

test "two digits are only a year after a day and its month, or after Anno" {
  expect not is_readable(
    each("99", "Mai 99", "Ostern 99", "im Jahr 99", "3. Mai 9", "3. Mai 12ten")
  )
  expect not is_readable(each("3. Mai etc. 99", "Anno 99, 3. Mai 99", "Montag Anno 84", "3/5 99"))
  expect not is_readable("3./13. 99")
  expect not is_readable(each("25. Dec. 99/4. Jan.", "25. Dec. 99/4. Jan. 1700"))
}

test "a short year means just what the whole one would" (first: years.FullYear, more: YearsAfter) {
  known = years_from(first, more)
  for year in [known.first, known.last] {
    for form in [
      "13.12.#",
      "13. Mai #, Mittwoch",
      "13. Mai st. v. #",
      "am 13. Tage des 12. Monats #",
      "10./20.03.#",
      "25. Dec./4. Jan. #",
      "Anno #",
      "Mai Ao. #",
      "Anno etc. #, Mittwoch den 13. Mai",
      "Anno # Mai 13",
      "Dienstag nach Laetare Anno #",
    ] {
      short = form.replace("#", (year % 100).zero_pad(2))
      expect meanings_of(short, known) is some(meanings)
        and meanings_of(form.replace("#", "{year}"), none) == meanings
      expect meanings_of(short, none) is none
    }
  }
}

const words: [Str] = [
  "3.", "13.", "25.", "99", "00", "Mai", "Dec.", "/", "Montag", "Anno", "Anno etc.", "vor", "nach",
  "Ostern", "st. v.",
]

type FewPicks = List<u8> where it.size <= 4

fn wording_of(picks: FewPicks) -> Text { picks.map(pick => words[pick % words.size]).join(" ") }

test "the years change no date that has a four-digit year" (before: FewPicks, after: FewPicks) {
  wording = "{wording_of(before)} 1699 {wording_of(after)}"
  for known in [decade, years_from(1750, 99)] {
    expect meanings_of(wording, known) == meanings_of(wording, none)
  }
}
