// Finds the letters whose dates contradict the order of replies. Nothing shows which of two such
// dates is wrong, so both are set aside, and neither narrows any other letter.
import ./calendar { Day, first_day, last_day }
import ./narrowing { Bounds, Node, first_from, is_history, narrow, refer_backward }
import ./span { Span, all_time }

// References lead from `later` back to `earlier`, but the dates don't allow that order.
pub data Clash { earlier: Size, later: Size }

pub data Settlement { bounds: Bounds, clashes: List<Clash> }

// Each letter must have at least one day.
pub fn settle(nodes: [Node]) -> Settlement {
  require refer_backward(nodes)

  // If nothing is flagged, nothing is impossible.
  claim if result.clashes.is_empty() {
    is_history(nodes, result.bounds.earliest) and is_history(nodes, result.bounds.latest)
  }

  // If it all could have happened, nothing is flagged, and no letter loses its true day.
  claim every truth: List<Day> {
    if is_history(nodes, truth) {
      result.clashes.is_empty() and every at in 0..nodes.size {
        result.bounds.earliest[at] <= truth[at] <= result.bounds.latest[at]
      }
    }
  }

  // Whatever was set aside, a reply's days don't begin or end before those of what it answers.
  claim every at in 0..nodes.size {
    every before in nodes[at].earlier {
      result.bounds.earliest[before] <= result.bounds.earliest[at]
        and result.bounds.latest[before] <= result.bounds.latest[at]
    }
  }

  var trusted = copy nodes, clashes = List<Clash>()
  loop {
    invariant if clashes.is_empty() { trusted == nodes }

    if narrow(trusted) is some(bounds) { return Settlement { bounds, clashes } }

    found = find_clashes(trusted)
    if found.is_empty() { panic("letters that have no history have a clash") }
    for clash in found {
      trusted[clash.earlier].days = [all_time]
      trusted[clash.later].days = [all_time]
    }

    clashes.append(found)
  }
}

// One pass gives each reply a single clash, so a second looks from the other side.
fn find_clashes(nodes: [Node]) -> List<Clash> {
  last = nodes.size - 1
  too_late = too_early(mirrored(nodes))
    .map(clash => Clash { earlier: last - clash.later, later: last - clash.earlier })
  Set.of(too_early(nodes) + too_late).keys()
}

// A letter's earliest day, and the letter whose own date is the reason for it.
data Floor { day: Day, source: Size }

fn too_early(nodes: [Node]) -> List<Clash> {
  var floors = List<Floor>(), clashes = List<Clash>()
  for at, node in nodes {
    var floor = Floor {
      day: first_from(node.days, first_day) else panic("each letter has a day"),
      source: at,
    }

    inherited = node.earlier.map(before => floors[before])
    if inherited.max_by(each => each.day) is some(highest) and highest.day > floor.day {
      match first_from(node.days, highest.day) {
        some(day) => floor = Floor { day, source: highest.source }
        // It keeps its own floor, so that one mistaken year doesn't flag every letter that follows.
        none => clashes.push(Clash { earlier: highest.source, later: at })
      }
    }

    floors.push(floor)
  }

  clashes
}

// The same exchange with time running backward.
fn mirrored(nodes: [Node]) -> List<Node> {
  (ends, last) = (first_day + last_day, nodes.size - 1)
  var mirror = List.filled_by(nodes.size, at => Node {
    days: nodes[last - at].days.map(span => Span {
      first: ends - span.last,
      last: ends - span.first,
    }),
    earlier: [],
  })

  for at, node in nodes {
    for before in node.earlier { mirror[last - before].earlier.push(last - at) }
  }

  mirror
}
