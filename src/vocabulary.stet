// The words of an old German or Latin date.
import unicode
import ./calendar { Calendar, Date, Month, Weekday, Year }
import ./feast { Feast, Shift, feasts }

pub type Token =
  | number(Int)
  | year(Year)
  | short_year(Int)
  | month(Month)
  | weekday(Weekday)
  | style(Calendar)
  | feast(Feast)
  | shift(Shift)
  | limit(LimitWord)
  | word_for_and
  | word_for_month
  | slash
  | small_word(SmallWord)

pub type LimitWord = before | after | between

// These are left out of a date, unless they may change its sense. Then it's unreadable.
pub table SmallWord | spellings: Str {
  anno              | "anno|ao|anno etc"
  year              | "domini|jahr|jahre"
  day               | "tag|tage"
  saint             | "sancti"
  of_the            | "der|des"
  on_the            | "den|am"
  filler            | "d|dem|an|im|datum|geben|gegeben"
}

// Each line lists one word's spellings, as `words_of` leaves them. Bars separate them.
const months: [Str] = [
  "januar|januarius|januarii|januari|jan|ianuarii|jaenner|jenner|hartung",
  "februar|februarius|februarii|februari|feb|febr|feber|hornung",
  "maerz|maertz|merz|mertz|mertzen|martius|martii|marti|mart|mrz|lenzmonat",
  "april|aprilis|aprill|aprillen|apr|ostermonat",
  "mai|maius|maii|maji|maien|wonnemonat",
  "juni|junius|junii|iunii|jun|brachmonat|brachet",
  "juli|julius|julii|iulii|jul|heumonat|heuert",
  "august|augustus|augusti|aug|augst|augstmonat|erntemonat",
  "september|septembris|septembr|septbr|sept|sep|7ber|7bris|7br|viibris",
  "oktober|october|octobris|octobr|octbr|okt|oct|8ber|8bris|8br|viiibris|weinmonat",
  "november|novembris|novembr|novbr|nov|9ber|9bris|9br|ixbris",
  "dezember|december|decembris|decembr|decbr|dez|dec|10ber|10bris|10br|xber|xbris|xbr|christmonat",
]

table weekday_spellings(weekday: Weekday) -> Str {
  :monday    => "montag|montags|mondtag"
  :tuesday   => "dienstag|dienstags|dinstag|dinstags|erchtag|ertag|zinstag"
  :wednesday => "mittwoch|mittwochs|mittwochen|mitwoch|mitwochs"
  :thursday  => "donnerstag|donnerstags|donerstag|pfinztag"
  :friday    => "freitag|freitags"
  :saturday  => "samstag|samstags|sambstag|sonnabend|sonnabends"
  :sunday    => "sonntag|sonntags|sontag|sontags|dominica"
}

table style_spellings(calendar: Calendar) -> Str {
  :julian    => "st v|s v|st vet|stilo vetere|stilo veteri|stili veteris|a st|alten stils|alten kalenders"
  :gregorian => "st n|s n|st nov|stilo novo|stili novi|n st|neuen stils|neuen kalenders"
}

const ordinal_endings: [Str] = ["t", "te", "ten", "ter", "ste", "sten", "ster", "en"]

const max_words_in_phrase = 2
const phrases = all_phrases()

fn all_phrases() -> Map<Text, Token> {
  var all = Map<Text, Token>()
  for at, spellings in months { define(edit all, spellings, :month(at + 1)) }
  for weekday in Weekday.all {
    define(edit all, weekday_spellings(weekday), :weekday(weekday))
  }

  for style in Calendar.all { define(edit all, style_spellings(style), :style(style)) }
  for (spellings, named) in feasts { define(edit all, spellings, :feast(named)) }
  for weekday in Weekday.all {
    for spelling in weekday_spellings(weekday).split('|') {
      define(edit all, "{spelling} nach|{spelling} post", :shift(:after(weekday)))
      define(edit all, "{spelling} vor|{spelling} ante", :shift(:before(weekday)))
    }
  }

  define(edit all, "vor", :limit(:before))
  define(edit all, "nach", :limit(:after))
  define(edit all, "zwischen", :limit(:between))
  define(edit all, "und", :word_for_and)
  for word in SmallWord.all { define(edit all, word.spellings, :small_word(word)) }
  define(edit all, "monats", :word_for_month)
  define(edit all, "/", :slash)
  all
}

fn define(edit all: Map<Text, Token>, spellings: Str, token: Token) {
  for spelling in spellings.split('|') {
    if all.has(spelling) { panic("a spelling has two meanings") }
    all[spelling] = token
  }
}

// Evens out what writers varied freely: case, long s, raised letters, umlauts, and y or ij for i.
// Marks of doubt, such as ? and [ ], stay in their words, so that those aren't recognized.
// Returns none for the marks that this would lose: a row of dots, which stands for something
// illegible, a raised or circled digit, which may be a footnote's, and one in round brackets.
fn words_of(wording: Str) -> List<Text>? {
  var plain = unicode.lower(unicode.nfkc(wording))
  if has_row_of_dots(plain) or digit_count(plain) > digit_count(wording) { return none }
  if has_bracketed_mark(plain) { return none }

  for (written, meant) in [
    ("ä", "ae"),
    ("\u{364}", "e"),
    ("ß", "ss"),
    ("ÿ", "i"),
    ("y", "i"),
    ("ij", "ii"),
    ("/", " / "),
  ] {
    plain = plain.replace(written, meant)
  }

  unicode
    .split_where(plain, c => c.is_space() or c is '.' | ',' | ':' | ';' | '(' | ')')
    .filter(word => not word.is_empty())
    .map(word => copy word)
}

fn has_row_of_dots(text: Str) -> Bool {
  unicode.split_where(text, c => c.is_space()).join("").contains("..")
}

// Round brackets are only harmless in pairs, and around whole words.
fn has_bracketed_mark(text: Str) -> Bool {
  if text.count("(") != text.count(")") { return true }
  text.has('(')
    and (text.split('(').list()[1..].any(rest => has_gap_inside(rest)) or has_split_number(text))
}

// Takes what follows an opening bracket. A dot or a blank may stand for a digit, as in "1(.)." or
// "(1 ).".
fn has_gap_inside(rest: Str) -> Bool {
  (inside, after) = rest.cut(')')
  first = inside.trim().get(0) else return true
  if not first.is_digit() { return first is '.' | ',' | ':' | ';' }
  digit_count(inside) == 1
    and (inside != inside.trim() or (inside[1..] == "." and after?.get(0) == '.'))
}

// As in "(2)3".
fn has_split_number(text: Str) -> Bool {
  parts = unicode.split_where(text, c => c is '(' | ')').filter(each => not each.is_empty())
  any at in 1..parts.size {
    parts[at - 1].bytes.last() is some('0'..='9') and parts[at][0].is_digit()
  }
}

fn digit_count(text: Str) -> Int { text.char_list().count(c => unicode.is_digit(c)) }

fn numeral(word: Str, is_year_due: Bool) -> Token? {
  (digits, ending) = unicode.split_prefix_where(word, c => c is '0'..='9')
  value = try digits.to_int()
  if digits.size == 4 and ending.is_empty() { return :year(try Year.of(value)) }
  if digits.size == 2 and ending.is_empty() and is_year_due { return :short_year(value) }
  if digits.size <= 2 and (ending.is_empty() or ordinal_endings.has(ending)) {
    :number(value)
  } else {
    none
  }
}

// The date without its small words, or none if it can't be read without guessing.
pub fn tokens_of(wording: Str) -> List<Token>? {
  tokens = try all_tokens_of(wording)
  if tokens.split_where(token => token is :word_for_and).any(date => may_name_saint(date))
      or may_take_year_for_day(tokens)
      or (any at in 0..tokens.size { is_changed_by(tokens[at], tokens[at + 1..]) })
      or (tokens is [:limit(_), ..] and has_comma_ahead_of_date(wording)) {
    return none
  }

  tokens.filter(token => token is not :small_word(_))
}

// Returns none if any word is unknown or missing, since it might change what the others mean.
fn all_tokens_of(wording: Str) -> List<Token>? {
  words = try words_of(wording)
  var tokens = List<Token>(), at = 0
  while at < words.size {
    if longest_phrase(words[at..]) is some((token, size)) {
      // A word ahead of it may make it something else, as in "am Tage nach Ostern".
      if token is :limit(_) and at > 0 { return none }
      tokens.push(token)
      at += size
      continue
    }

    if Date.read(words[at]) is some(date) {
      tokens.extend([:number(date.day), :month(date.month), :year(date.year)])
    } else {
      is_after_anno = tokens.last() is some(:small_word(:anno))
      tokens.push(try numeral(words[at], is_after_anno or ends_in_day_and_month(tokens)))
    }

    at += 1
  }

  // Beside a whole year, as in "Anno 13. Mai 1699", two digits are only a number.
  if not has_full_year(tokens) { return tokens }
  tokens.map(token => if token is :short_year(value) { Token.number(value) } else { token })
}

// What looks like a month is a saint in "Sancti Januarii", and in "am Tage Mart.".
fn may_name_saint(date: [Token]) -> Bool {
  if date.any(token => token is :feast(_)) { return false }
  if date.has(:small_word(:saint)) { return true }

  at = date.find(:small_word(:day)) else return false
  if date.get(at - 1) is some(:number(_) | :word_for_month) { return false }
  date.get(at + 1) is some(:month(_)) or not date.any(token => token is :number(_))
}

// Whether a number that would be read as a day may be the year, as in "im Jahr 02, im Mai".
fn may_take_year_for_day(tokens: [Token]) -> Bool {
  var words = tokens
    .filter(token => token is not :small_word(:of_the | :filler))
    .map(token => if token is :small_word(:anno) { Token.small_word(:year) } else { token })
  words.dedup()

  any at in 0..words.size {
    words[at] is :small_word(:year) and match (words.get(at - 1), words.get(at + 1)) {
      (_, some(:year(_) | :short_year(_))) => false
      (_, some(:number(digits))) =>
        not words.any(word => word is :year(year) and year % 100 != digits)
      (ahead, _) => ahead is some(:number(_))
    }
  }
}

// Whether the small words that follow could give this one another sense.
fn is_changed_by(token: Token, following: [Token]) -> Bool {
  match token {
    // It's no year in "des 3. Monats Martii am 15. Tage".
    :short_year(_) => following is [:small_word(:day), ..]
    // "vor Jahr" is a year ago, and "vor Tage" is before daybreak. So is "vor dem Tage", unless it
    // goes on to say whose day that is.
    :limit(:before | :after) | :shift(:before(_)) => match following {
      [:small_word(:day | :year), ..] => true
      [:small_word(_), :small_word(:day), next, ..] =>
        next is not :feast(_) | :small_word(:saint | :of_the)
      else => false
    }
    else => false
  }
}

// The limit's word then needn't be about the date, as in "vor dem Tage, Michaelis 1699".
fn has_comma_ahead_of_date(limit: Str) -> Bool {
  all_tokens_of(limit.cut(',').0)?.filter(token => token is not :small_word(_)) is some([:limit(_)])
}

fn ends_in_day_and_month(tokens: [Token]) -> Bool {
  tokens
      .filter(token => token is not :weekday(_) | :style(_) | :word_for_month | :small_word(_))
      .last_items(2)
    is [:number(_), :number(_) | :month(_)]
}

pub fn has_full_year(tokens: [Token]) -> Bool { tokens.any(token => token is :year(_)) }

// Returns the phrase that the words begin with, and how many of them it takes.
fn longest_phrase(words: [Text]) -> (Token, Int)? {
  for size in reverse 1..min(max_words_in_phrase, words.size) + 1 {
    if phrases.get(words[..size].join(" ")) is some(token) { return (token, size) }
  }

  none
}

test "every spelling can be recognized" {
  for spelling, token in phrases {
    expect all_tokens_of(spelling) is some([found]) and found == token
  }
}
