// Turns a date's wording into tokens: the vocabulary's words, and numerals.
import unicode
import ./ambiguity { has_editors_mark, may_be_misread }
import ./calendar { Date, Year }
import ./spelling { Spelling }
import ./vocabulary { Token, longest_phrase, without_small_words }

// The date without its small words, or none if it can't be read without guessing.
pub fn tokens_of(wording: Str) -> List<Token>? {
  spelled = Spelling(wording)
  if has_editors_mark(wording, spelled) { return none }
  tokens = try scan(spelled.words)
  if may_be_misread(tokens, spelled) { none } else { without_small_words(tokens) }
}

// Returns none if any word is unknown, since it might change what the others mean.
fn scan(words: [Text]) -> List<Token>? {
  var tokens = List<Token>(), at = 0
  while at < words.size {
    if longest_phrase(words[at..]) is some((token, size)) {
      tokens.push(token)
      at += size
      continue
    }

    if Date.read(words[at]) is some(date) {
      tokens.extend([:number(date.day), :month(date.month), :year(date.year)])
    } else {
      is_after_anno = tokens.last() is some(:small_word(:anno))
      tokens.push(try numeral(words[at], is_after_anno or ends_in_day_and_month(tokens)))
    }

    at += 1
  }

  // Beside a whole year, as in "Anno 13. Mai 1699", two digits are only a number.
  if not has_full_year(tokens) { return tokens }
  tokens.map(token => if token is :short_year(value) { Token.number(value) } else { token })
}

const ordinal_endings: [Str] = ["t", "te", "ten", "ter", "ste", "sten", "ster", "en"]

fn numeral(word: Str, is_year_due: Bool) -> Token? {
  (digits, ending) = unicode.split_prefix_where(word, c => c is '0'..='9')
  value = try digits.to_int()
  if digits.size == 4 and ending.is_empty() { return :year(try Year.of(value)) }
  if digits.size == 2 and ending.is_empty() and is_year_due { return :short_year(value) }
  if digits.size <= 2 and (ending.is_empty() or ordinal_endings.has(ending)) {
    :number(value)
  } else {
    none
  }
}

fn ends_in_day_and_month(tokens: [Token]) -> Bool {
  tokens
      .filter(token => token is not :weekday(_) | :style(_) | :word_for_month | :small_word(_))
      .last_items(2)
    is [:number(_), :number(_) | :month(_)]
}

pub fn has_full_year(tokens: [Token]) -> Bool { tokens.any(token => token is :year(_)) }
