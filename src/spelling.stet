// Cleans up a wording's type, and splits it into words.
import unicode

pub data Spelling {
  plain: Text,  // in lower case, and without long s, raised letters or other special type
  words: List<Text>,
  ahead_of_comma: Size?,  // how many words precede the first comma, unless that's in brackets
}

pub fn Spelling.new(wording: Str) -> Spelling {
  (head, tail) = wording.cut(',')
  opening = in_plain_type(head)
  words = words_of(opening)
  rest = in_plain_type(tail else return Spelling { plain: opening, words, ahead_of_comma: none })
  Spelling {
    plain: "{opening},{rest}",
    ahead_of_comma: if has_brackets_in_pairs(opening) { words.size } else { none },
    words: words + words_of(rest),
  }
}

fn in_plain_type(text: Str) -> Text { unicode.lower(unicode.nfkc(text)) }

pub fn has_brackets_in_pairs(text: Str) -> Bool { text.count("(") == text.count(")") }

// Evens out what writers varied freely, such as umlauts, and y or ij for i. Marks of doubt, such as
// ? and [ ], stay in their words, so that those aren't recognized.
fn words_of(plain: Str) -> List<Text> {
  var text = copy plain
  for (written, meant) in [
    ("ä", "ae"),
    ("\u{364}", "e"),
    ("ß", "ss"),
    ("ÿ", "i"),
    ("y", "i"),
    ("ij", "ii"),
    ("/", " / "),
  ] {
    if text.contains(written) { text = text.replace(written, meant) }
  }

  unicode
    .split_where(text, c => c.is_space() or c is '.' | ',' | ':' | ';' | '(' | ')')
    .filter(word => not word.is_empty())
    .map(word => copy word)
}
