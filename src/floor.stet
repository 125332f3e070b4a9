// Two passes go forward through the references, and carry a floor from each letter to those that
// follow it. They differ in what sets a floor, and in what they do with one that a letter is under:
// - In contradictions.stet, each letter's own first day sets one. A date that can't reach the floor
//   starts afresh from its own, so that one mistaken year doesn't flag every letter that follows.
// - In likely.stet, only a likely day sets one. The floor is carried on past a likely day that's
//   under it, so that every likely day that it rules out is found.
import ./calendar { Day }
import ./narrowing { Node, first_from }

// A letter wasn't written before this day, because of the letter at the position `source`.
pub data Floor { day: Day, source: Size }

// The highest floor of the letters that this one directly follows, if that's above its own.
pub fn higher_floor(own: Floor, node: Node, floors: [Floor]) -> Floor? {
  before = try node.earlier.max_by(each => floors[each].day)
  if floors[before].day > own.day { floors[before] } else { none }
}

// The same floor, moved up to the letter's next day. Returns none if it has no day that late.
pub fn Floor.carried_to(self, node: Node) -> Floor? {
  Floor { day: try first_from(node.days, @day), source: @source }
}
