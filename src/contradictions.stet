// Finds the letters whose dates contradict the order of replies. Nothing shows which of two such
// dates is wrong, so both are set aside, and neither narrows any other letter.
import ./calendar { Day, first_day }
import ./floor { Floor, higher_floor }
import ./mirror { is_mirror, mirrored, reflected_days }
import ./narrowing { Bounds, Node, first_from, is_history, narrow, refer_backward }
import ./span { all_time, allows, is_wholly_before }

part proofs/contradictions

// References lead from `later` back to `earlier`, but the dates don't allow that order.
pub data Clash { earlier: Size, later: Size }

// In `trusted`, the letters of the clashes may have any day.
pub data Settlement { bounds: Bounds, clashes: List<Clash>, trusted: List<Node> }

pub spec fn is_set_aside(clashes: [Clash], at: Int) -> Bool {
  any clash in clashes { clash.earlier == at or clash.later == at }
}

// No letter is given a day before one that it refers to.
pub spec fn is_in_order(nodes: [Node], days: [Day]) -> Bool {
  days.size == nodes.size and every at in 0..nodes.size {
    every before in nodes[at].earlier { before < at and days[before] <= days[at] }
  }
}

// A history, except that a letter in one of the clashes may have any day.
pub spec fn is_history_without(nodes: [Node], clashes: [Clash], days: [Day]) -> Bool {
  is_in_order(nodes, days) and every at in 0..nodes.size {
    is_set_aside(clashes, at) or allows(nodes[at].days, days[at])
  }
}

// A chain of references goes from one to the other. Each letter leads to itself.
spec fn leads_to(nodes: [Node], from: Int, to: Int) -> Bool {
  decreases from
  claim if result { 0 <= to <= from < nodes.size }

  0 <= from < nodes.size
    and (from == to
      or any before in nodes[from].earlier { before < from and leads_to(nodes, before, to) })
}

// The days suit the dates of these two letters, and of all those on the chains between them.
spec fn suits_between(nodes: [Node], days: [Day], earlier: Int, later: Int) -> Bool {
  is_in_order(nodes, days) and every at in 0..nodes.size {
    if leads_to(nodes, later, at) and leads_to(nodes, at, earlier) {
      allows(nodes[at].days, days[at])
    }
  }
}

spec fn contradict(nodes: [Node], earlier: Int, later: Int) -> Bool {
  leads_to(nodes, later, earlier)
    and every days: List<Day> { not suits_between(nodes, days, earlier, later) }
}

// The days suit the dates of this letter, of all that it leads to, and of all that lead to it.
pub spec fn suits_around(nodes: [Node], days: [Day], letter: Int) -> Bool {
  is_in_order(nodes, days) and every at in 0..nodes.size {
    if leads_to(nodes, letter, at) or leads_to(nodes, at, letter) {
      allows(nodes[at].days, days[at])
    }
  }
}

// Each letter must have at least one day.
pub fn settle(nodes: [Node]) -> Settlement {
  require refer_backward(nodes)

  // The dates that aren't set aside can all be true, and each bound could really be met.
  claim is_history_without(nodes, result.clashes, result.bounds.earliest)
  claim is_history_without(nodes, result.clashes, result.bounds.latest)

  claim is_trusted(nodes, result.clashes, result.trusted)
  claim every days: List<Day> {
    is_history(result.trusted, days) == is_history_without(nodes, result.clashes, days)
  }

  // If it all could have happened, nothing is flagged.
  claim every truth: List<Day> {
    if is_history(nodes, truth) { result.clashes.is_empty() }
  }

  // If the only wrong dates are among those set aside, no letter loses its true day.
  claim keeps_true_days(nodes, result)

  // Each clash is a real one.
  claim every clash in result.clashes { contradict(nodes, clash.earlier, clash.later) }

  // Whatever is wrong elsewhere, a letter whose own chains are sound is unflagged and keeps its
  // day.
  claim spares_bystanders(nodes, result) by { bystanders_are_spared(nodes, result) }

  // A reply that's dated wholly before what it answers is flagged, and so is that letter.
  claim flags_early_replies(nodes, result.clashes)

  var trusted = copy nodes, clashes = List<Clash>()
  loop {
    // The letters in a clash may have any day, and the others are as they were given.
    invariant is_trusted(nodes, clashes, trusted)
    invariant if clashes.is_empty() {
      trusted == nodes
    } else {
      flags_early_replies(nodes, clashes)
    }

    proof same_histories(nodes, clashes, trusted)
    if narrow(trusted) is some(bounds) { return Settlement { bounds, clashes, trusted } }

    found = find_clashes(trusted)
    if found.is_empty() { panic("letters that have no history have a clash") }
    prove every clash in found { contradict(nodes, clash.earlier, clash.later) } by {
      still_contradict(nodes, clashes, trusted, clash.earlier, clash.later)
    }

    set_aside(edit trusted, found)
    clashes.append(found)
  }
}

spec fn keeps_true_days(nodes: [Node], settled: Settlement) -> Bool {
  Bounds { earliest, latest } = settled.bounds
  earliest.size == nodes.size and latest.size == nodes.size and every truth: List<Day> {
    if is_history_without(nodes, settled.clashes, truth) {
      every at in 0..nodes.size { earliest[at] <= truth[at] <= latest[at] }
    }
  }
}

spec fn spares_bystanders(nodes: [Node], settled: Settlement) -> Bool {
  every truth: List<Day> {
    every at in 0..nodes.size {
      if suits_around(nodes, truth, at) { settled.spares(at, truth[at]) }
    }
  }
}

spec fn Settlement.spares(self, at: Int, day: Day) -> Bool {
  not is_set_aside(@clashes, at)
    and @bounds.earliest.get(at) is some(first)
    and @bounds.latest.get(at) is some(last)
    and first <= day <= last
}

spec fn flags_early_replies(nodes: [Node], clashes: [Clash]) -> Bool {
  every at in 0..nodes.size {
    every before in nodes[at].earlier {
      if before < at and is_wholly_before(nodes[at].days, nodes[before].days) {
        is_set_aside(clashes, at) and is_set_aside(clashes, before)
      }
    }
  }
}

fn set_aside(edit nodes: List<Node>, clashes: [Clash]) {
  claim is_trusted(old nodes, clashes, nodes)

  for clash in clashes {
    nodes[clash.earlier].days = [all_time]
    nodes[clash.later].days = [all_time]
  }
}

// One pass gives each reply a single clash, so a second looks from the other side.
fn find_clashes(nodes: [Node]) -> List<Clash> {
  proved require refer_backward(nodes)
  claim every clash in result { contradict(nodes, clash.earlier, clash.later) }
  claim flags_early_replies(nodes, result)

  last = nodes.size - 1
  mirror = mirrored(nodes)
  backward = too_early(mirror)
  prove every clash in backward { contradict(nodes, last - clash.later, last - clash.earlier) } by {
    mirror_contradicts(nodes, mirror, clash.earlier, clash.later)
  }

  too_late =
    backward.map(clash => Clash { earlier: last - clash.later, later: last - clash.earlier })
  prove every at in 0..nodes.size {
    every before in nodes[at].earlier {
      if is_wholly_before(nodes[at].days, nodes[before].days) {
        mirror[last - before].earlier.has(last - at)
          and is_wholly_before(mirror[last - before].days, mirror[last - at].days)
          and is_set_aside(backward, last - before)
          and is_set_aside(too_late, before)
      }
    }
  }

  distinct(too_early(nodes) + too_late)
}

fn distinct(clashes: [Clash]) -> List<Clash> {
  claim every clash in result { clashes.has(clash) }
  claim every clash in clashes { result.has(clash) }

  Set.of(clashes).keys()
}

// The dates from its source on leave the letter no sooner day.
spec fn is_set_by_dates(nodes: [Node], at: Int, floor: Floor) -> Bool {
  leads_to(nodes, at, floor.source) and every days: List<Day> {
    if suits_between(nodes, days, floor.source, at) { days[at] >= floor.day }
  }
}

// A clash for each letter whose date has no day as late as the floor that it inherits.
fn too_early(nodes: [Node]) -> List<Clash> {
  proved require refer_backward(nodes)
  claim every clash in result { contradict(nodes, clash.earlier, clash.later) }
  claim every at in 0..nodes.size {
    every before in nodes[at].earlier {
      if is_wholly_before(nodes[at].days, nodes[before].days) { is_set_aside(result, at) }
    }
  }

  var floors = List<Floor>(), clashes = List<Clash>()
  for at, node in nodes {
    invariant every done in 0..at { is_set_by_dates(nodes, done, floors[done]) }
    invariant every done in 0..at { allows(nodes[done].days, floors[done].day) }

    var floor = Floor {
      day: first_from(node.days, first_day) else panic("each letter has a day"),
      source: at,
    }

    if higher_floor(floor, node, floors) is some(higher) {
      match higher.carried_to(node) {
        some(carried) => floor = carried
        // It keeps its own floor.
        none => clashes.push(Clash { earlier: higher.source, later: at })
      }
    }

    floors.push(floor)
  }

  clashes
}
