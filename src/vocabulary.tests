import ./ambiguity { has_editors_mark }
import ./spelling { Spelling }

test "every spelling can be recognized" {
  for phrase, token in phrases {
    spelled = Spelling(phrase)
    expect not has_editors_mark(phrase, spelled)
    expect longest_phrase(spelled.words) == (token, spelled.words.size)
    if token is :small_word(_) { expect spelled.words.all(word => is_small_word(word)) }
  }
}
