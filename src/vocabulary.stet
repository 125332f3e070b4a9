// The words of an old German or Latin date.
import unicode
import ./calendar { Calendar, Date, Month, Weekday, Year }
import ./feast { Feast, Shift, feasts }

pub type Token =
  | number(Int)
  | year(Year)
  | short_year(Int)
  | month(Month)
  | weekday(Weekday)
  | style(Calendar)
  | feast(Feast)
  | shift(Shift)
  | limit(LimitWord)
  | word_for_and
  | word_for_month
  | word_for_year
  | slash
  | filler

pub type LimitWord = before | after | between

// Each line lists one word's spellings, as `words_of` leaves them. Bars separate them.
const months: [Str] = [
  "januar|januarius|januarii|januari|jan|ianuarii|jaenner|jenner|hartung",
  "februar|februarius|februarii|februari|feb|febr|feber|hornung",
  "maerz|maertz|merz|mertz|mertzen|martius|martii|marti|mart|mrz|lenzmonat",
  "april|aprilis|aprill|aprillen|apr|ostermonat",
  "mai|maius|maii|maji|maien|wonnemonat",
  "juni|junius|junii|iunii|jun|brachmonat|brachet",
  "juli|julius|julii|iulii|jul|heumonat|heuert",
  "august|augustus|augusti|aug|augst|augstmonat|erntemonat",
  "september|septembris|septembr|septbr|sept|sep|7ber|7bris|7br|viibris",
  "oktober|october|octobris|octobr|octbr|okt|oct|8ber|8bris|8br|viiibris|weinmonat",
  "november|novembris|novembr|novbr|nov|9ber|9bris|9br|ixbris",
  "dezember|december|decembris|decembr|decbr|dez|dec|10ber|10bris|10br|xber|xbris|xbr|christmonat",
]

table weekday_spellings(weekday: Weekday) -> Str {
  :monday    => "montag|montags|mondtag"
  :tuesday   => "dienstag|dienstags|dinstag|dinstags|erchtag|ertag|zinstag"
  :wednesday => "mittwoch|mittwochs|mittwochen|mitwoch|mitwochs"
  :thursday  => "donnerstag|donnerstags|donerstag|pfinztag"
  :friday    => "freitag|freitags"
  :saturday  => "samstag|samstags|sambstag|sonnabend|sonnabends"
  :sunday    => "sonntag|sonntags|sontag|sontags|dominica"
}

table style_spellings(calendar: Calendar) -> Str {
  :julian    => "st v|s v|st vet|stilo vetere|stilo veteri|stili veteris|a st|alten stils|alten kalenders"
  :gregorian => "st n|s n|st nov|stilo novo|stili novi|n st|neuen stils|neuen kalenders"
}

const fillers: Str =
  "den|d|dem|der|des|am|an|im|domini|jahr|jahre|tag|tage|datum|geben|gegeben|sancti"

const ordinal_endings: [Str] = ["t", "te", "ten", "ter", "ste", "sten", "ster", "en"]

const max_words_in_phrase = 2
const phrases = all_phrases()

fn all_phrases() -> Map<Text, Token> {
  var all = Map<Text, Token>()
  for at, spellings in months { define(edit all, spellings, :month(at + 1)) }
  for weekday in Weekday.all {
    define(edit all, weekday_spellings(weekday), :weekday(weekday))
  }

  for style in Calendar.all { define(edit all, style_spellings(style), :style(style)) }
  for (spellings, named) in feasts { define(edit all, spellings, :feast(named)) }
  for weekday in Weekday.all {
    for spelling in weekday_spellings(weekday).split('|') {
      define(edit all, "{spelling} nach|{spelling} post", :shift(:after(weekday)))
      define(edit all, "{spelling} vor|{spelling} ante", :shift(:before(weekday)))
    }
  }

  define(edit all, "vor", :limit(:before))
  define(edit all, "nach", :limit(:after))
  define(edit all, "zwischen", :limit(:between))
  define(edit all, "und", :word_for_and)
  define(edit all, fillers, :filler)
  define(edit all, "monats", :word_for_month)
  define(edit all, "anno|ao|anno etc", :word_for_year)
  define(edit all, "/", :slash)
  all
}

fn define(edit all: Map<Text, Token>, spellings: Str, token: Token) {
  for spelling in spellings.split('|') {
    if all.has(spelling) { panic("a spelling has two meanings") }
    all[spelling] = token
  }
}

// Evens out what writers varied freely: case, long s, raised letters, umlauts, and y or ij for i.
// Marks of doubt, such as ? and [ ], stay in their words, so that those aren't recognized.
// Returns none for the two marks that this would lose: a row of dots, which stands for something
// illegible, and a raised or circled digit, which may be a footnote's.
fn words_of(wording: Str) -> List<Text>? {
  var plain = unicode.lower(unicode.nfkc(wording))
  if has_row_of_dots(plain) or digit_count(plain) > digit_count(wording) { return none }

  for (written, meant) in [
    ("ä", "ae"),
    ("\u{364}", "e"),
    ("ß", "ss"),
    ("ÿ", "i"),
    ("y", "i"),
    ("ij", "ii"),
    ("/", " / "),
  ] {
    plain = plain.replace(written, meant)
  }

  unicode
    .split_where(plain, c => c.is_space() or c is '.' | ',' | ':' | ';' | '(' | ')')
    .filter(word => not word.is_empty())
    .map(word => copy word)
}

fn has_row_of_dots(text: Str) -> Bool {
  unicode.split_where(text, c => c.is_space()).join("").contains("..")
}

fn digit_count(text: Str) -> Int { text.char_list().count(c => unicode.is_digit(c)) }

fn numeral(word: Str, is_year_due: Bool) -> Token? {
  (digits, ending) = unicode.split_prefix_where(word, c => c is '0'..='9')
  value = try digits.to_int()
  if digits.size == 4 and ending.is_empty() { return :year(try Year.of(value)) }
  if digits.size == 2 and ending.is_empty() and is_year_due { return :short_year(value) }
  if digits.size <= 2 and (ending.is_empty() or ordinal_endings.has(ending)) {
    :number(value)
  } else {
    none
  }
}

// Returns none if any word is unknown or missing, since it might change what the others mean.
pub fn tokens_of(wording: Str) -> List<Token>? {
  words = try words_of(wording)
  var tokens = List<Token>(), at = 0, is_after_anno = false
  while at < words.size {
    if longest_phrase(words[at..]) is some((token, size)) {
      // A word ahead of it may make it something else, as in "am Tage nach Ostern".
      if token is :limit(_) and at > 0 { return none }
      if not token.is_left_out() { tokens.push(token) }
      is_after_anno = token == :word_for_year
      at += size
      continue
    }

    if Date.read(words[at]) is some(date) {
      tokens.extend([:number(date.day), :month(date.month), :year(date.year)])
    } else {
      tokens.push(try numeral(words[at], is_after_anno or ends_in_day_and_month(tokens)))
    }

    is_after_anno = false
    at += 1
  }

  // Beside a whole year, as in "Anno 13. Mai 1699", two digits are only a number.
  if not has_full_year(tokens) { return tokens }
  tokens.map(token => if token is :short_year(value) { Token.number(value) } else { token })
}

fn Token.is_left_out(self) -> Bool { self is :filler | :word_for_year }

fn ends_in_day_and_month(tokens: [Token]) -> Bool {
  tokens.filter(token => token is not :weekday(_) | :style(_) | :word_for_month).last_items(2)
    is [:number(_), :number(_) | :month(_)]
}

pub fn has_full_year(tokens: [Token]) -> Bool { tokens.any(token => token is :year(_)) }

// Returns the phrase that the words begin with, and how many of them it takes.
fn longest_phrase(words: [Text]) -> (Token, Int)? {
  for size in reverse 1..min(max_words_in_phrase, words.size) + 1 {
    if phrases.get(words[..size].join(" ")) is some(token) { return (token, size) }
  }

  none
}

test "every spelling can be recognized" {
  for spelling, token in phrases {
    if not token.is_left_out() {
      expect tokens_of(spelling) is some([found]) and found == token
    }
  }
}
