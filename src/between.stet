// Finds the letters between two flagged ones whose dates take part in their clash. If the two
// dates alone could both be true, then gaps in other dates must use up the days from one to the
// other, as "2. Mai" leaves none from 10 May to 1 June.
import ./calendar { Day }
import ./contradictions { Clash }
import ./narrowing { Node }
import ./span { Span }

// A letter's earliest day, and the letter whose date says so. Unless that's the earlier flagged
// one, it only does because of the floor that `previous` set.
data Floor { day: Day, letter: Size, previous: Size? }

// Returns their positions, in order, and stops looking once it has more than are wanted. Each
// letter's days have to be merged.
pub fn taking_part(nodes: [Node], clash: Clash, wanted: Size) -> List<Size> {
  first = nodes[clash.earlier].days[0].first
  last = nodes[clash.later].days.last()?.last else panic("each letter has a day")
  if first > last { return [] }

  var floors: List<Floor?> = List.filled(clash.later, none), found = Set<Size>()
  floors[clash.earlier] = Floor { day: first, letter: clash.earlier, previous: none }
  for at in followed_by_later(nodes, clash) {
    before = nodes[at].earlier.max_by(each => floors[each]?.day else 0) else continue
    floor = floors[before] else continue
    floors[at] = floor
    gap = gap_around(nodes[at].days, floor.day) else continue

    // A date that overshoots is left out from here on, so that any others are found too.
    previous = first_into(gap, floor, floors)
    if gap.last < last {
      floors[at] = Floor { day: gap.last + 1, letter: at, previous }
    } else {
      found.extend([at] + chain_to(previous, floors))
      if found.size > wanted { break }
    }
  }

  found.keys().sorted()
}

// The letters that the later one follows, from just after the earlier one's position.
fn followed_by_later(nodes: [Node], clash: Clash) -> List<Size> {
  var is_followed = List.filled(clash.later, false), positions = List<Size>()
  for before in nodes[clash.later].earlier { is_followed[before] = true }
  for at in reverse clash.earlier + 1..clash.later {
    if not is_followed[at] { continue }
    positions.push(at)
    for before in nodes[at].earlier { is_followed[before] = true }
  }

  positions.reversed()
}

// Returns none unless the day lies between two of the spans.
fn gap_around(spans: [Span], day: Day) -> Span? {
  next = spans.partition_point(span => span.last < day)
  if next == 0 or next == spans.size or spans[next].first <= day { return none }
  Span { first: spans[next - 1].last + 1, last: spans[next].first - 1 }
}

// Of the letters that led up to this floor, the first to take it into the gap. The dates after
// that one make no difference.
fn first_into(gap: Span, highest: Floor, floors: [Floor?]) -> Size {
  var floor = highest
  while floor.previous is some(at) and floors[at] is some(lower) and lower.day >= gap.first {
    floor = lower
  }

  floor.letter
}

// This letter and those that its floor needs, but for the flagged one.
fn chain_to(letter: Size, floors: [Floor?]) -> List<Size> {
  var chain = List<Size>(), at = letter
  while floors[at]?.previous is some(previous) {
    chain.push(at)
    at = previous
  }

  chain
}
