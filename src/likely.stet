// Weighs the translator's likely days against the possible days, and against each other.
import ./calendar { Day, first_day }
import ./contradictions { Settlement, mirrored, reflected_day }
import ./narrowing { Bounds, Node, first_from, narrow }
import ./span { Span }

// What became of a letter's likely day. A clash has the position of one other letter.
pub type Opinion = absent | followed(Day) | impossible | clashes_with(Size)

pub fn weigh(likely_days: [Day?], settled: Settlement) -> List<Opinion> {
  possible = List.filled_by(likely_days.size, at => if_possible(likely_days[at], settled, at))
  forward = too_early_for(settled.trusted, possible)
  backward = too_early_for(
    mirrored(settled.trusted),
    possible.reversed().map(likely => likely.map(day => reflected_day(day))),
  )

  last = likely_days.size - 1
  List.filled_by(likely_days.size, at => match (possible[at], forward[at], backward[last - at]) {
    (none, _, _) => if likely_days[at] is none { Opinion.absent } else { Opinion.impossible }
    (_, some(other), _) => Opinion.clashes_with(other)
    (_, _, some(other)) => Opinion.clashes_with(last - other)
    (some(day), none, none) => Opinion.followed(day)
  })
}

fn if_possible(likely: Day?, settled: Settlement, at: Size) -> Day? {
  day = try likely
  is_within = settled.bounds.earliest[at] <= day <= settled.bounds.latest[at]
  if is_within and first_from(settled.trusted[at].days, day) == day { day } else { none }
}

// The earliest day that the likely days so far leave a letter, and whose likely day says so.
data Floor { day: Day, source: Size }

// For each letter, one that it follows and whose likely day leaves its own too early, if there is
// one. Each of the likely days has to be possible by itself.
fn too_early_for(nodes: [Node], likely_days: [Day?]) -> List<Size?> {
  var floors = List<Floor>(), rivals = List<Size?>()
  for at, node in nodes {
    var floor = Floor { day: likely_days[at] else first_day, source: at }, rival: Size? = none
    if node.earlier.max_by(each => floors[each].day) is some(before)
        and floors[before].day > floor.day {
      Floor { day, source } = floors[before]
      if likely_days[at] is not none { rival = source }

      // Unlike a date, a likely day that has clashed goes on to clash with every other that it can.
      floor = Floor {
        day: first_from(node.days, day) else panic("a possible day leaves each later letter one"),
        source,
      }
    }

    floors.push(floor)
    rivals.push(rival)
  }

  rivals
}

// The bounds to list the letters by, as if each likely day that's followed were its letter's only
// day.
pub fn presumed_bounds(take nodes: List<Node>, opinions: [Opinion]) -> Bounds {
  for at, opinion in opinions {
    if opinion is :followed(day) { nodes[at].days = [Span.only(day)] }
  }

  narrow(nodes) else panic("likely days that can be true in pairs can all be true")
}
