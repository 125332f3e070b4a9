// Turns a date's wording into tokens: the vocabulary's words, and numerals.
import unicode
import ./calendar { Date, Year }
import ./spelling { words_of }
import ./vocabulary { Token, longest_phrase }

const ordinal_endings: [Str] = ["t", "te", "ten", "ter", "ste", "sten", "ster", "en"]

fn numeral(word: Str, is_year_due: Bool) -> Token? {
  (digits, ending) = unicode.split_prefix_where(word, c => c is '0'..='9')
  value = try digits.to_int()
  if digits.size == 4 and ending.is_empty() { return :year(try Year.of(value)) }
  if digits.size == 2 and ending.is_empty() and is_year_due { return :short_year(value) }
  if digits.size <= 2 and (ending.is_empty() or ordinal_endings.has(ending)) {
    :number(value)
  } else {
    none
  }
}

// The date without its small words, or none if it can't be read without guessing.
pub fn tokens_of(wording: Str) -> List<Token>? {
  tokens = try all_tokens_of(wording)
  if tokens.split_where(token => token is :word_for_and).any(date => may_name_saint(date))
      or may_take_year_for_day(tokens)
      or (any at in 0..tokens.size { is_changed_by(tokens[at], tokens[at + 1..]) })
      or (tokens is [:limit(_), ..] and has_comma_ahead_of_date(wording)) {
    return none
  }

  tokens.filter(token => token is not :small_word(_))
}

// Returns none if any word is unknown or missing, since it might change what the others mean.
fn all_tokens_of(wording: Str) -> List<Token>? {
  words = try words_of(wording)
  var tokens = List<Token>(), at = 0
  while at < words.size {
    if longest_phrase(words[at..]) is some((token, size)) {
      // A word ahead of it may make it something else, as in "am Tage nach Ostern".
      if token is :limit(_) and at > 0 { return none }
      tokens.push(token)
      at += size
      continue
    }

    if Date.read(words[at]) is some(date) {
      tokens.extend([:number(date.day), :month(date.month), :year(date.year)])
    } else {
      is_after_anno = tokens.last() is some(:small_word(:anno))
      tokens.push(try numeral(words[at], is_after_anno or ends_in_day_and_month(tokens)))
    }

    at += 1
  }

  // Beside a whole year, as in "Anno 13. Mai 1699", two digits are only a number.
  if not has_full_year(tokens) { return tokens }
  tokens.map(token => if token is :short_year(value) { Token.number(value) } else { token })
}

// What looks like a month is a saint in "Sancti Januarii", and in "am Tage Mart.".
fn may_name_saint(date: [Token]) -> Bool {
  if date.any(token => token is :feast(_)) { return false }
  if date.has(:small_word(:saint)) { return true }

  at = date.find(:small_word(:day)) else return false
  if date.get(at - 1) is some(:number(_) | :word_for_month) { return false }
  date.get(at + 1) is some(:month(_)) or not date.any(token => token is :number(_))
}

// Whether a number that would be read as a day may be the year, as in "im Jahr 02, im Mai".
fn may_take_year_for_day(tokens: [Token]) -> Bool {
  var words = tokens
    .filter(token => token is not :small_word(:of_the | :filler))
    .map(token => if token is :small_word(:anno) { Token.small_word(:year) } else { token })
  words.dedup()

  any at in 0..words.size {
    words[at] is :small_word(:year) and match (words.get(at - 1), words.get(at + 1)) {
      (_, some(:year(_) | :short_year(_))) => false
      (_, some(:number(digits))) =>
        not words.any(word => word is :year(year) and year % 100 != digits)
      (ahead, _) => ahead is some(:number(_))
    }
  }
}

// Whether the small words that follow could give this one another sense.
fn is_changed_by(token: Token, following: [Token]) -> Bool {
  match token {
    // It's no year in "des 3. Monats Martii am 15. Tage".
    :short_year(_) => following is [:small_word(:day), ..]
    // "vor Jahr" is a year ago, and "vor Tage" is before daybreak. So is "vor dem Tage", unless it
    // goes on to say whose day that is.
    :limit(:before | :after) | :shift(:before(_)) => match following {
      [:small_word(:day | :year), ..] => true
      [:small_word(_), :small_word(:day), next, ..] =>
        next is not :feast(_) | :small_word(:saint | :of_the)
      else => false
    }
    else => false
  }
}

// The limit's word then needn't be about the date, as in "vor dem Tage, Michaelis 1699".
fn has_comma_ahead_of_date(limit: Str) -> Bool {
  all_tokens_of(limit.cut(',').0)?.filter(token => token is not :small_word(_)) is some([:limit(_)])
}

fn ends_in_day_and_month(tokens: [Token]) -> Bool {
  tokens
      .filter(token => token is not :weekday(_) | :style(_) | :word_for_month | :small_word(_))
      .last_items(2)
    is [:number(_), :number(_) | :month(_)]
}

pub fn has_full_year(tokens: [Token]) -> Bool { tokens.any(token => token is :year(_)) }
