// Finds the letters between two flagged ones whose dates take part in their clash. If the two
// dates alone could both be true, then gaps in other dates must use up the days from one to the
// other, as "2. Mai" leaves none from 10 May to 1 June.
import ./calendar { Day }
import ./contradictions { Clash }
import ./narrowing { Node }
import ./span { Span }

// The date of the letter at this position holds back those that follow it until `day`. Unless it's
// the earlier flagged letter, it only does so because `previous` held it back into one of its gaps.
// So delays lead back through every letter that had a part, where a floor only names the first.
data Delay { day: Day, letter: Size, previous: Size? }

// Returns their positions, in order, and stops looking once it has more than are wanted. Each
// letter's days have to be merged.
pub fn taking_part(nodes: [Node], clash: Clash, wanted: Size) -> List<Size> {
  first = nodes[clash.earlier].days[0].first
  last = nodes[clash.later].days.last()?.last else panic("each letter has a day")
  if first > last { return [] }

  var delays: List<Delay?> = List.filled(clash.later, none), found = Set<Size>()
  delays[clash.earlier] = Delay { day: first, letter: clash.earlier, previous: none }
  for at in followed_by_later(nodes, clash) {
    before = nodes[at].earlier.max_by(each => delays[each]?.day else 0) else continue
    delay = delays[before] else continue
    delays[at] = delay
    gap = gap_around(nodes[at].days, delay.day) else continue

    // A date that overshoots is left out from here on, so that any others are found too.
    previous = first_into(gap, delay, delays)
    if gap.last < last {
      delays[at] = Delay { day: gap.last + 1, letter: at, previous }
    } else {
      found.extend([at] + chain_to(previous, delays))
      if found.size > wanted { break }
    }
  }

  found.keys().sorted()
}

// The letters that the later one follows, from just after the earlier one's position.
fn followed_by_later(nodes: [Node], clash: Clash) -> List<Size> {
  var is_followed = List.filled(clash.later, false), positions = List<Size>()
  for before in nodes[clash.later].earlier { is_followed[before] = true }
  for at in reverse clash.earlier + 1..clash.later {
    if not is_followed[at] { continue }
    positions.push(at)
    for before in nodes[at].earlier { is_followed[before] = true }
  }

  positions.reversed()
}

// Returns none unless the day lies between two of the spans.
fn gap_around(spans: [Span], day: Day) -> Span? {
  next = spans.partition_point(span => span.last < day)
  if next == 0 or next == spans.size or spans[next].first <= day { return none }
  Span { first: spans[next - 1].last + 1, last: spans[next].first - 1 }
}

// Of the letters that led up to this delay, the first to reach the gap. The dates after that one
// make no difference.
fn first_into(gap: Span, longest: Delay, delays: [Delay?]) -> Size {
  var delay = longest
  while delay.previous is some(at) and delays[at] is some(shorter) and shorter.day >= gap.first {
    delay = shorter
  }

  delay.letter
}

// This letter and those that its delay needs, but for the flagged one.
fn chain_to(letter: Size, delays: [Delay?]) -> List<Size> {
  var chain = List<Size>(), at = letter
  while delays[at]?.previous is some(previous) {
    chain.push(at)
    at = previous
  }

  chain
}
