// Tells a reader that something about a letter can't be true.
import json { Json }

pub type FlagKind = impossible_date | too_early | too_late | circular | impossible_likely_day

// `letters` has the ids of the others that it concerns.
pub data Flag is Json { kind: FlagKind, explanation: Text, letters: List<Int> = [] }

const set_aside: Str = "Its date is set aside, and only its references place it."

pub fn impossible_date() -> Flag {
  Flag {
    kind: :impossible_date,
    explanation: "Every meaning of its date is ruled out. {set_aside}",
  }
}

pub fn too_early(for_id: Int) -> Flag {
  explanation = "By the references it follows letter {for_id}, but it's dated too early for that."
  Flag { kind: :too_early, explanation: "{explanation} {set_aside}", letters: [for_id] }
}

pub fn too_late(for_id: Int) -> Flag {
  explanation = "By the references it precedes letter {for_id}, but it's dated too late for that."
  Flag { kind: :too_late, explanation: "{explanation} {set_aside}", letters: [for_id] }
}

pub fn circular(take through_ids: List<Int>) -> Flag {
  explanation = "Its references lead back to itself, so it has no place in the order."
  Flag { kind: :circular, explanation, letters: through_ids }
}
