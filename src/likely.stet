// Weighs the translator's likely days against the possible days, and against each other.
import ./calendar { Day, first_day }
import ./contradictions { Settlement }
import ./floor { Floor, higher_floor }
import ./mirror { mirrored, reflected_day, reflected_days }
import ./narrowing { Bounds, Node, first_from, is_history, narrow, refer_backward }
import ./span { Span, allows }

// What became of a letter's likely day. A conflict has the position of one other letter.
pub type Opinion = absent | followed(Day) | impossible | conflicts_with(Size)

spec fn is_possible(day: Day, settled: Settlement, at: Int) -> Bool {
  settled.trusted.get(at) is some(node)
    and settled.bounds.earliest.get(at) is some(first)
    and settled.bounds.latest.get(at) is some(last)
    and allows(node.days, day)
    and first <= day <= last
}

// Both letters have a likely day, and no history has them both on it.
spec fn are_in_conflict(nodes: [Node], likely_days: [Day?], one: Int, other: Int) -> Bool {
  0 <= one < likely_days.size
    and 0 <= other < likely_days.size
    and likely_days.size == nodes.size
    and likely_days[one] is some(day)
    and likely_days[other] is some(other_day)
    and every days: List<Day> {
      not (is_history(nodes, days) and days[one] == day and days[other] == other_day)
    }
}

pub fn weigh(likely_days: [Day?], settled: Settlement) -> List<Opinion> {
  proved require refer_backward(settled.trusted), likely_days.size == settled.trusted.size
  claim result.size == likely_days.size
  claim every at in 0..result.size {
    match result[at] {
      :absent => likely_days[at] is none
      :followed(day) => likely_days[at] == day and is_possible(day, settled, at)
      :impossible => likely_days[at] is some(day) and not is_possible(day, settled, at)
      :conflicts_with(other) => are_in_conflict(settled.trusted, likely_days, at, other)
    }
  }

  possible = List.filled_by(likely_days.size, at => if_possible(likely_days[at], settled, at))
  (earlier, later) =
    (too_early_for(settled.trusted, possible), too_late_for(settled.trusted, possible))
  List.filled_by(likely_days.size, at => match (possible[at], earlier[at] else later[at]) {
    (none, _) => if likely_days[at] is none { Opinion.absent } else { Opinion.impossible }
    (_, some(other)) => Opinion.conflicts_with(other)
    (some(day), none) => Opinion.followed(day)
  })
}

fn if_possible(likely: Day?, settled: Settlement, at: Size) -> Day? {
  day = try likely
  is_within = settled.bounds.earliest[at] <= day <= settled.bounds.latest[at]
  if is_within and first_from(settled.trusted[at].days, day) == day { day } else { none }
}

// If its source was written on its likely day, the letter has no sooner day.
spec fn is_set_by_likely_day(nodes: [Node], likely_days: [Day?], at: Int, floor: Floor) -> Bool {
  Floor { day, source } = floor
  day == first_day
    or (0 <= at < nodes.size
      and source < nodes.size
      and source < likely_days.size
      and likely_days[source] is some(likely)
      and every days: List<Day> {
        if is_history(nodes, days) and days[source] == likely { days[at] >= day }
      })
}

spec fn are_real_conflicts(nodes: [Node], likely_days: [Day?], conflicts: [Size?]) -> Bool {
  every at in 0..conflicts.size {
    if conflicts[at] is some(other) { are_in_conflict(nodes, likely_days, at, other) }
  }
}

// For each letter, one that it follows and whose likely day leaves its own too early, if there is
// one. Each of the likely days has to be possible by itself.
fn too_early_for(nodes: [Node], likely_days: [Day?]) -> List<Size?> {
  proved require refer_backward(nodes), likely_days.size == nodes.size
  claim result.size == nodes.size, are_real_conflicts(nodes, likely_days, result)

  var floors = List<Floor>(), conflicts = List<Size?>()
  for at, node in nodes {
    invariant every done in 0..at { is_set_by_likely_day(nodes, likely_days, done, floors[done]) }

    var floor = Floor { day: likely_days[at] else first_day, source: at }, conflict: Size? = none
    if higher_floor(floor, node, floors) is some(higher) {
      if likely_days[at] is not none { conflict = higher.source }
      floor = higher.carried_to(node) else panic("a possible day leaves each later letter one")
    }

    floors.push(floor)
    conflicts.push(conflict)
  }

  conflicts
}

// The same, with time running backward.
fn too_late_for(nodes: [Node], likely_days: [Day?]) -> List<Size?> {
  proved require refer_backward(nodes), likely_days.size == nodes.size
  claim result.size == nodes.size, are_real_conflicts(nodes, likely_days, result)

  (mirror, last) = (mirrored(nodes), nodes.size - 1)
  reflected =
    List.filled_by(nodes.size, at => likely_days[last - at].map(day => reflected_day(day)))
  conflicts = too_early_for(mirror, reflected)
  prove every days: List<Day> {
    if is_history(nodes, days) { is_history(mirror, reflected_days(days)) }
  }

  List.filled_by(nodes.size, at => conflicts[last - at].map(other => Size(last - other)))
}

// The bounds to list the letters by, as if each likely day that's followed were its letter's only
// day.
pub fn presumed_bounds(take nodes: List<Node>, opinions: [Opinion]) -> Bounds {
  require opinions.size == nodes.size
  proved require every at in 0..nodes.size {
    if opinions[at] is :followed(day) { allows(nodes[at].days, day) }
  }

  claim is_history(old nodes, result.earliest), is_history(old nodes, result.latest)
  claim every at in 0..opinions.size { result.earliest[at] <= result.latest[at] }
  claim every at in 0..opinions.size {
    if opinions[at] is :followed(day) { result.earliest[at] == day and result.latest[at] == day }
  }

  for at, opinion in opinions {
    if opinion is :followed(day) { nodes[at].days = [Span.only(day)] }
  }

  narrow(nodes) else panic("likely days that can be true in pairs can all be true")
}
