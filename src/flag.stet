// Tells a reader that something about a letter can't be true.
import json { Json }

pub table FlagKind      | sets_date_aside: Bool {
  impossible_date       | true
  too_early             | true
  too_late              | true
  circular              | false
  impossible_likely_day | false
}

// `letters` has the ids of the others that it concerns.
pub data Flag is Json { kind: FlagKind, explanation: Text, letters: List<Int> = [] }

const set_aside: Str = "Its date is set aside, and only its references place it."

pub fn impossible_date() -> Flag {
  Flag {
    kind: :impossible_date,
    explanation: "Every meaning of its date is ruled out. {set_aside}",
  }
}

pub const max_named_between = 10

// `between` has the letters between the two whose dates take part in the clash.
pub fn too_early(for_id: Int, between: [Int]) -> Flag {
  out_of_order(:too_early, "follows", "early", for_id, between)
}

pub fn too_late(for_id: Int, between: [Int]) -> Flag {
  out_of_order(:too_late, "precedes", "late", for_id, between)
}

fn out_of_order(kind: FlagKind, relation: Str, fault: Str, for_id: Int, between: [Int]) -> Flag {
  named = between.first_items(max_named_between)
  var explanation = "By the references it {relation} letter {for_id}, "
  if named.is_empty() {
    explanation.add("but it's dated too {fault} for that.")
  } else {
    noun: Str = if named.size == 1 { "letter" } else { "letters" }
    explanation.add("by way of {noun} {named.map(id => "{id}").join(", ")}")
    if named.size < between.size { explanation.add(" and others") }
    explanation.add(". These dates can't all be true, and any of them may be the mistaken one.")
  }

  Flag { kind, explanation: "{explanation} {set_aside}", letters: [for_id] + named }
}

pub fn circular(take through_ids: List<Int>) -> Flag {
  explanation = "Its references lead back to itself, so it has no place in the order."
  Flag { kind: :circular, explanation, letters: through_ids }
}

const ignored: Str = "So that day has no effect on the order."

pub fn impossible_likely_day() -> Flag {
  explanation = "Its likely day isn't among its possible days. {ignored}"
  Flag { kind: :impossible_likely_day, explanation }
}

pub fn likely_days_conflict(with_id: Int) -> Flag {
  explanation = "By the references, its likely day can't be true together with letter {with_id}'s."
  Flag { kind: :impossible_likely_day, explanation: "{explanation} {ignored}", letters: [with_id] }
}
