import ./arranging { arranged, chain, flags_of }
import ./drawing { around_may, draw_scattered }
import ./entry { Entry }
import ./flag
import ./interpretation { interpret }
import ./letter { Letter }
import ./model { Chains, believing, days_in, narrowed, subsets }
import ./samples { decade, empire }

test "a flag names the letter between that causes the clash" {
  letters = chain(["10. Mai 1702", "den 2. Mai", "1. Juni 1702"])
  expect flags_of(arranged(letters, decade).all) == ["1 too_late[3, 2]", "2", "3 too_early[1, 2]"]

  entries = arranged(letters, decade).entries
  expect entries[1].possible_days.size == 11
  rest =
    "by way of letter 2. These dates can't all be true, and any of them may be the mistaken one."
  expect entries[0].flags[0].explanation.contains("it precedes letter 3, {rest}")
  expect entries[2].flags[0].explanation.contains("it follows letter 1, {rest}")
}

test "two dates that clash by themselves name only each other" {
  letters = chain(["10. Mai 1702", each("", "den 2. Mai"), "1. Mai 1702"])
  expect flags_of(arranged(letters, decade).all) == ["1 too_late[3]", "2", "3 too_early[1]"]
}

fn flag_across(between: [Str]) -> Text {
  flags_of(arranged(chain(["10. Mai 1702"] + between + ["1. Juni 1702"]), decade).all)[0]
}

test "a flag names the dates that take part, alone or together, and no others" {
  expect flag_across(["", "20. Mai", "2. Mai", "25. Mai"]) == "1 too_late[6, 4]"
  expect flag_across(["12. Mai", "20. Mai", "im Mai", "15. Mai"]) == "1 too_late[6, 3, 5]"
  expect flag_across(["2. Mai", "3. Mai"]) == "1 too_late[4, 2, 3]"
}

test "a flag names at most ten of the letters between" {
  count = each(10, 11, 30)
  letters = chain(["10. Mai 1702"] + List.filled(count, "2. Mai"[..]) + ["1. Juni 1702"])
  told = arranged(letters, decade).entries[0].flags[0]
  expect told.letters == [count + 2, 2, 3, 4, 5, 6, 7, 8, 9, 10, 11]
  expect told.explanation.contains("10, 11 and others") == (count > 10)
}

// ## Drawn clashes

// Whether these letters' dates can all be true, if no other letter's is believed.
fn can_all_be_true(ids: [Int], letters: [Letter]) -> Bool {
  own = Map.of(
    letters,
    letter => (
      letter.id,
      days_in(interpret(empire(), letter.dates(), ["Wien"]).days(), around_may),
    ),
  )
  narrowed(believing(own, around_may, id => ids.has(id)), Chains(letters)) is not none
}

fn is_each_needed_to_clash(ids: [Int], letters: [Letter]) -> Bool {
  not can_all_be_true(ids, letters)
    and ids.all(mistaken => can_all_be_true(ids.filter(id => id != mistaken), letters))
}

fn clash_flags(entry: Entry) -> List<flag.Flag> {
  entry.flags.filter(each => each.kind is :too_early | :too_late)
}

test "the dates that a flag names can't all be true, and each has a part in that" (seed: u64) {
  letters = draw_scattered(seed)
  chains = Chains(letters)
  for entry in arranged(letters).all {
    for told in clash_flags(entry) {
      (own, other, between) = (entry.letter.id, told.letters[0], told.letters[1..])
      ends: List<Int> = if told.kind == :too_late { [own, other] } else { [other, own] }
      expect not can_all_be_true(ends + between, letters)
      for id in letters.map(letter => letter.id) {
        is_between = chains.follows(id, ends[0]) and chains.follows(ends[1], id)
        if between.has(id) {
          expect is_between
          expect subsets(between)
            .any(part => part.has(id) and is_each_needed_to_clash(ends + part, letters))
        } else {
          expect not (is_between and is_each_needed_to_clash(ends + [id], letters))
        }
      }
    }
  }
}

test "drawn clashes often involve one letter between, or several" {
  sizes = List
    .filled_by(200, seed => arranged(draw_scattered(u64(seed))).all)
    .flat_map(listed => listed.flat_map(entry => clash_flags(entry)))
    .map(told => min(told.letters.size, 3))
  for size in 1..=3 { expect sizes.count(each => each == size) >= 10 }
}
