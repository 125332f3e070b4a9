// Supplies the year that a date leaves out, from those of its correspondence.
import ./dateline { Meaning }
import ./vocabulary { Token }
import ./years { Years }

// What the wording could mean before the place is considered, or none if it's unreadable.
pub fn meanings_of(wording: Str, years: Years?) -> List<Meaning>? {
  tokens = try vocabulary.tokens_of(wording)
  if tokens.any(token => token is :year(_)) { return dateline.parse(tokens)?.meanings() }
  in_each_year(tokens, try years)
}

fn in_each_year(tokens: [Token], years: Years) -> List<Meaning>? {
  if not may_lack_year(tokens) { return none }
  var meanings = List<Meaning>()
  for year in years.first..=years.last {
    written = try dateline.parse(tokens + [:year(year)])
    meanings.append(written.meanings().map(meaning => Meaning { ..meaning, supplied_year: year }))
  }

  meanings
}

// Numbers alone may not be a day and a month, unless they're a double date.
fn may_lack_year(tokens: [Token]) -> Bool {
  if tokens.any(token => token is :month(_) | :feast(_)) { return true }

  // "1/11 02" may be 1 November of a short year, and not 1/11 February.
  slash = tokens.find(:slash) else return false
  tokens[slash + 1..] is not [:number(1..=12), ..]
}
