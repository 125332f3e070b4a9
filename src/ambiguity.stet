// Every reason to leave a date unread although its words may all be known, since reading it would
// need a guess. If a wording is misread, add the reason to one of the first two functions.
import unicode
import ./spelling { Spelling, has_brackets_in_pairs }
import ./vocabulary { Token }

// Whether an editor has made a mark that splitting the wording into words would lose.
pub fn has_editors_mark(wording: Str, spelled: Spelling) -> Bool {
  has_row_of_dots(spelled.plain)
    or has_raised_digit(wording, spelled.plain)
    or has_bracketed_mark(spelled.plain)
}

// Whether the words may mean something else where they stand. The tokens include the small words.
pub fn may_be_misread(tokens: [Token], spelled: Spelling) -> Bool {
  (any at in 0..tokens.size { may_have_other_sense(tokens[at], tokens[at + 1..]) })
    or tokens.split_where(token => token is :word_for_and).any(date => may_name_saint(date))
    or may_take_year_for_day(tokens)
    or has_word_ahead_of_limit(tokens)
    or has_comma_ahead_of_date(tokens, spelled)
    or has_doubtful_numbers(tokens)
}

// ## Marks

// It stands for something illegible.
fn has_row_of_dots(text: Str) -> Bool {
  unicode.split_where(text, c => c.is_space()).join("").contains("..")
}

// A raised or circled digit may be a footnote's. Plain type turns it into an ordinary one.
fn has_raised_digit(wording: Str, plain: Str) -> Bool {
  not wording.is_ascii() and digit_count(plain) > digit_count(wording)
}

// Round brackets are only harmless in pairs, and around whole words.
fn has_bracketed_mark(text: Str) -> Bool {
  if not has_brackets_in_pairs(text) { return true }
  text.has('(') and (has_gap_in_brackets(text) or has_split_number(text))
}

// Inside brackets, a dot or a blank may stand for a digit that's illegible.
fn has_gap_in_brackets(text: Str) -> Bool {
  text.split('(').list()[1..].any(opened => {
    (inside, after) = opened.cut(')')
    begins_with_gap(inside) or is_digit_beside_gap(inside, after else "")
  })
}

// As in "1( ).", "1(.)." and "(.3).".
fn begins_with_gap(inside: Str) -> Bool {
  first = inside.trim().get(0) else return true
  first is '.' | ',' | ':' | ';'
}

// As in "(1 )." and "( 3).". In "(1.).", the day's own dot is outside, so the other is a gap.
fn is_digit_beside_gap(inside: Str, after: Str) -> Bool {
  is_lone_digit = inside.trim().get(0) is some('0'..='9') and digit_count(inside) == 1
  has_blank = inside != inside.trim()
  has_spare_dot = inside.bytes is [_, '.'] and after.starts_with(".")
  is_lone_digit and (has_blank or has_spare_dot)
}

// As in "(2)3".
fn has_split_number(text: Str) -> Bool {
  parts = unicode.split_where(text, c => c is '(' | ')').filter(each => not each.is_empty())
  any at in 1..parts.size {
    parts[at - 1].bytes.last() is some('0'..='9') and parts[at][0].is_digit()
  }
}

fn digit_count(text: Str) -> Int { text.char_list().count(c => unicode.is_digit(c)) }

// ## Words

// Whether the words that follow could give this one a sense that the vocabulary doesn't have.
fn may_have_other_sense(token: Token, following: [Token]) -> Bool {
  match token {
    :number(_) => may_count_weeks_or_months(following)
    // It's no year in "des 3. Monats Martii am 15. Tage".
    :short_year(_) => following is [:small_word(:day), ..]
    // Ahead of a feast, "n. St." may be "nach Sankt", and "S. v." may be "Sonntag vor".
    :style(_) => following.any(each => each is :feast(_))
    :limit(:before | :after) | :shift(:before(_)) => may_be_another_time(following)
    else => false
  }
}

// A number counts weeks in "3. Sonntag im Mai", and months in "des 3. Monats am 5. Tage".
fn may_count_weeks_or_months(after_number: [Token]) -> Bool {
  after_number.first_where(each => each is not :small_word(_)) is some(:weekday(_))
    or after_number.filter(each => each is not :weekday(_) | :style(_) | :small_word(_))
      is [:word_for_month, :number(_), ..]
}

// "vor Jahr" is a year ago, and "vor Tage" is before daybreak. So is "vor dem Tage", unless it goes
// on to say whose day that is.
fn may_be_another_time(after_preposition: [Token]) -> Bool {
  match after_preposition {
    [:small_word(:day | :year), ..] => true
    [:small_word(_), :small_word(:day), next, ..] =>
      next is not :feast(_) | :small_word(:saint | :of_the)
    else => false
  }
}

// What looks like a month is a saint in "Sancti Januarii", and in "am Tage Mart.".
fn may_name_saint(date: [Token]) -> Bool {
  if date.any(token => token is :feast(_)) { return false }
  if date.has(:small_word(:saint)) { return true }

  at = date.find(:small_word(:day)) else return false
  if date.get(at - 1) is some(:number(_) | :word_for_month) { return false }
  date.get(at + 1) is some(:month(_)) or not date.any(token => token is :number(_))
}

// Whether a number that would be read as a day may belong to a word for "year" beside it.
fn may_take_year_for_day(tokens: [Token]) -> Bool {
  for at, token in tokens {
    if token is not :small_word(:anno | :year) { continue }
    previous = tokens[..at].last_where(each => not may_join_year_to_number(each))
    next = tokens[at + 1..].first_where(each => not may_join_year_to_number(each))
    is_doubtful = match next {
      // The word has its year.
      some(:year(_) | :short_year(_)) => false
      // As in "im Jahr 02, im Mai". But in "Anno 13. Mai 1699", the year can't be 13.
      some(:number(digits)) => not tokens.any(each => each is :year(year) and year % 100 != digits)
      // As in "im 2. Jahre im Mai".
      else => previous is some(:number(_))
    }

    if is_doubtful { return true }
  }

  false
}

// As in "Anno etc. im 2.". A "den" or an "am" doesn't, since it marks the number as a day.
fn may_join_year_to_number(token: Token) -> Bool {
  token is :small_word(:anno | :year | :of_the | :filler)
}

// It may then be one day, as in "am Tage nach Ostern".
fn has_word_ahead_of_limit(tokens: [Token]) -> Bool {
  any at in 1..tokens.size { tokens[at] is :limit(_) }
}

// The limit's word then needn't be about the date, as in "vor dem Tage, Michaelis 1699".
fn has_comma_ahead_of_date(tokens: [Token], spelled: Spelling) -> Bool {
  clause = spelled.words[..spelled.ahead_of_comma else return false]
  tokens is [:limit(_), ..]
    and not clause.is_empty()
    and clause[1..].all(word => vocabulary.is_small_word(word))
}

// With no year, month or feast beside them, numbers needn't be a day and a month. They are in a
// double date such as "10./20.3.". But "1/11 02" may be 1 November 02, and "3/13 99" has no month.
fn has_doubtful_numbers(tokens: [Token]) -> Bool {
  if tokens.any(token => token is :year(_) | :short_year(_) | :month(_) | :feast(_)) {
    return false
  }

  slash = tokens.find(:slash) else return true
  vocabulary.without_small_words(tokens[slash + 1..]) is not [:number(13..=31), :number(1..=12), ..]
}
