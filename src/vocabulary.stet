// The words of an old German or Latin date.
import ./calendar { Calendar, Month, Weekday, Year }
import ./feast { Feast, Shift, feasts }

pub type Token =
  | number(Int)
  | year(Year)
  | short_year(Int)
  | month(Month)
  | weekday(Weekday)
  | style(Calendar)
  | feast(Feast)
  | shift(Shift)
  | limit(LimitWord)
  | word_for_and
  | word_for_month
  | slash
  | small_word(SmallWord)

pub type LimitWord = before | after | between

// These are left out of a date, unless they may change its sense. Then it's unreadable.
pub table SmallWord | spellings: Str {
  anno              | "anno|ao|anno etc"
  year              | "domini|jahr|jahre"
  day               | "tag|tage"
  saint             | "sancti"
  of_the            | "der|des"
  on_the            | "den|am"
  filler            | "d|dem|an|im|datum|geben|gegeben"
}

// Each line lists one word's spellings, as a Spelling has them. Bars separate them.
const months: [Str] = [
  "januar|januarius|januarii|januari|jan|ianuarii|jaenner|jenner|hartung",
  "februar|februarius|februarii|februari|feb|febr|feber|hornung",
  "maerz|maertz|merz|mertz|mertzen|martius|martii|marti|mart|mrz|lenzmonat",
  "april|aprilis|aprill|aprillen|apr|ostermonat",
  "mai|maius|maii|maji|maien|wonnemonat",
  "juni|junius|junii|iunii|jun|brachmonat|brachet",
  "juli|julius|julii|iulii|jul|heumonat|heuert",
  "august|augustus|augusti|aug|augst|augstmonat|erntemonat",
  "september|septembris|septembr|septbr|sept|sep|7ber|7bris|7br|viibris",
  "oktober|october|octobris|octobr|octbr|okt|oct|8ber|8bris|8br|viiibris|weinmonat",
  "november|novembris|novembr|novbr|nov|9ber|9bris|9br|ixbris",
  "dezember|december|decembris|decembr|decbr|dez|dec|10ber|10bris|10br|xber|xbris|xbr|christmonat",
]

table weekday_spellings(weekday: Weekday) -> Str {
  :monday    => "montag|montags|mondtag"
  :tuesday   => "dienstag|dienstags|dinstag|dinstags|erchtag|ertag|zinstag"
  :wednesday => "mittwoch|mittwochs|mittwochen|mitwoch|mitwochs"
  :thursday  => "donnerstag|donnerstags|donerstag|pfinztag"
  :friday    => "freitag|freitags"
  :saturday  => "samstag|samstags|sambstag|sonnabend|sonnabends"
  :sunday    => "sonntag|sonntags|sontag|sontags|dominica"
}

table style_spellings(calendar: Calendar) -> Str {
  :julian    => "st v|s v|st vet|stilo vetere|stilo veteri|stili veteris|a st|alten stils|alten kalenders"
  :gregorian => "st n|s n|st nov|stilo novo|stili novi|n st|neuen stils|neuen kalenders"
}

const max_words_in_phrase = 2
const phrases = all_phrases()

fn all_phrases() -> Map<Text, Token> {
  var all = Map<Text, Token>()
  for at, spellings in months { define(edit all, spellings, :month(at + 1)) }
  for weekday in Weekday.all {
    define(edit all, weekday_spellings(weekday), :weekday(weekday))
  }

  for style in Calendar.all { define(edit all, style_spellings(style), :style(style)) }
  for (spellings, named) in feasts { define(edit all, spellings, :feast(named)) }
  for weekday in Weekday.all {
    for spelling in weekday_spellings(weekday).split('|') {
      define(edit all, "{spelling} nach|{spelling} post", :shift(:after(weekday)))
      define(edit all, "{spelling} vor|{spelling} ante", :shift(:before(weekday)))
    }
  }

  define(edit all, "vor", :limit(:before))
  define(edit all, "nach", :limit(:after))
  define(edit all, "zwischen", :limit(:between))
  define(edit all, "und", :word_for_and)
  for word in SmallWord.all { define(edit all, word.spellings, :small_word(word)) }
  define(edit all, "monats", :word_for_month)
  define(edit all, "/", :slash)
  all
}

fn define(edit all: Map<Text, Token>, spellings: Str, token: Token) {
  for spelling in spellings.split('|') {
    if all.has(spelling) { panic("a spelling has two meanings") }
    all[spelling] = token
  }
}

// Returns the phrase that the words begin with, and how many of them it takes.
pub fn longest_phrase(words: [Text]) -> (Token, Int)? {
  for size in reverse 1..min(max_words_in_phrase, words.size) + 1 {
    if phrases.get(words[..size].join(" ")) is some(token) { return (token, size) }
  }

  none
}

// "etc" counts, since it's only known as part of "anno etc".
pub fn is_small_word(word: Str) -> Bool {
  word == "etc" or phrases.get(word) is some(:small_word(_))
}

pub fn without_small_words(tokens: [Token]) -> List<Token> {
  tokens.filter(token => token is not :small_word(_))
}
