// Supplies the year or the century that a date leaves out, from those of its correspondence.
import ./calendar { Year }
import ./dateline { Dateline, Meaning }
import ./limit
import ./tokenizer { has_full_year, tokens_of }
import ./vocabulary { Token }
import ./years { Years }

// What the wording could mean before the place is considered, or none if it's unreadable.
pub fn meanings_of(wording: Str, years: Years?) -> List<Meaning>? {
  tokens = try tokens_of(wording)
  if tokens is [:limit(_), ..] { return limit.meanings_of(tokens) }
  if has_full_year(tokens) { return dateline.parse(tokens)?.meanings() }
  if tokens.any(token => token is :short_year(_)) { return with_century(tokens, try years) }
  in_each_year(tokens, try years)
}

// The years change no date that has a four-digit year, and no limit.
pub proof fn only_supplies_what_is_missing(wording: Str, years: Years) {
  require if tokens_of(wording) is some(tokens) {
    tokens is [:limit(_), ..] or tokens.any(token => token is :year(_))
  }

  claim meanings_of(wording, years) == meanings_of(wording, none)
}

fn with_century(tokens: [Token], years: Years) -> List<Meaning>? {
  var in_full = copy tokens, has_each_year = true
  for edit token in in_full {
    :short_year(digits) = token else continue
    year = years.ending_in(digits)
    if year is none { has_each_year = false }

    // Any year will do to find out whether the rest is understood.
    token = :year(year else years.first)
  }

  written = try dateline.parse(in_full)
  if has_each_year { written.meanings() } else { written.impossible(:no_such_year) }
}

fn with_year(tokens: [Token], year: Year) -> Dateline? { dateline.parse(tokens + [:year(year)]) }

spec fn means_in(tokens: [Token], year: Year, meaning: Meaning) -> Bool {
  with_year(tokens, year) is some(written)
    and any own in written.meanings() { meaning == Meaning { ..own, supplied_year: year } }
}

fn in_each_year(tokens: [Token], years: Years) -> List<Meaning>? {
  // It has just the meanings that it would with each of the years written at its end.
  claim if result is some(meanings) {
    every meaning: Meaning {
      meanings.has(meaning)
        == any year in years.first..years.last + 1 { means_in(tokens, year, meaning) }
    }
  }

  var meanings = List<Meaning>()
  for year in years.first..years.last + 1 {
    written = try with_year(tokens, year)
    meanings.append(written.meanings().map(meaning => Meaning { ..meaning, supplied_year: year }))
  }

  meanings
}
