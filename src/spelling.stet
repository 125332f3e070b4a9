// Cleans up a wording's type, and splits it into words.
import unicode

// Evens out what writers varied freely: case, long s, raised letters, umlauts, and y or ij for i.
// Marks of doubt, such as ? and [ ], stay in their words, so that those aren't recognized.
// Returns none for the marks that this would lose: a row of dots, which stands for something
// illegible, a raised or circled digit, which may be a footnote's, and one in round brackets.
pub fn words_of(wording: Str) -> List<Text>? {
  var plain = unicode.lower(unicode.nfkc(wording))
  if has_row_of_dots(plain) or digit_count(plain) > digit_count(wording) { return none }
  if has_bracketed_mark(plain) { return none }

  for (written, meant) in [
    ("ä", "ae"),
    ("\u{364}", "e"),
    ("ß", "ss"),
    ("ÿ", "i"),
    ("y", "i"),
    ("ij", "ii"),
    ("/", " / "),
  ] {
    plain = plain.replace(written, meant)
  }

  unicode
    .split_where(plain, c => c.is_space() or c is '.' | ',' | ':' | ';' | '(' | ')')
    .filter(word => not word.is_empty())
    .map(word => copy word)
}

fn has_row_of_dots(text: Str) -> Bool {
  unicode.split_where(text, c => c.is_space()).join("").contains("..")
}

// Round brackets are only harmless in pairs, and around whole words.
fn has_bracketed_mark(text: Str) -> Bool {
  if text.count("(") != text.count(")") { return true }
  text.has('(')
    and (text.split('(').list()[1..].any(rest => has_gap_inside(rest)) or has_split_number(text))
}

// Takes what follows an opening bracket. A dot or a blank may stand for a digit, as in "1(.)." or
// "(1 ).".
fn has_gap_inside(rest: Str) -> Bool {
  (inside, after) = rest.cut(')')
  first = inside.trim().get(0) else return true
  if not first.is_digit() { return first is '.' | ',' | ':' | ';' }
  digit_count(inside) == 1
    and (inside != inside.trim() or (inside[1..] == "." and after?.get(0) == '.'))
}

// As in "(2)3".
fn has_split_number(text: Str) -> Bool {
  parts = unicode.split_where(text, c => c is '(' | ')').filter(each => not each.is_empty())
  any at in 1..parts.size {
    parts[at - 1].bytes.last() is some('0'..='9') and parts[at][0].is_digit()
  }
}

fn digit_count(text: Str) -> Int { text.char_list().count(c => unicode.is_digit(c)) }
