// Narrows each letter's days by the order of replies. Letters are known here only by their
// positions in a list, where each comes after all those that it refers to.
import ./calendar { Day, first_day, last_day }
import ./span { Span, allows }

// The days that a letter's own date allows, and the letters that weren't written after it.
pub data Node { days: List<Span>, earlier: List<Size> }

pub fn refer_backward(nodes: [Node]) -> Bool {
  every at in 0..nodes.size { nodes[at].earlier.all(before => before < at) }
}

// For each letter, those that refer to it.
pub fn referrers(nodes: [Node]) -> List<List<Size>> {
  proved require refer_backward(nodes)
  claim result.size == nodes.size
  claim every at in 0..nodes.size {
    every before in nodes[at].earlier { result[before].has(at) }
  }

  claim every at in 0..nodes.size {
    every after in result[at] { after < nodes.size and nodes[after].earlier.has(at) }
  }

  var later = List.filled(nodes.size, List<Size>())
  for at, node in nodes {
    for before in node.earlier { later[before].push(at) }
  }

  later
}

// A history is one way that things could have happened. It gives each letter a day that its date
// allows, and no letter a day before one that it refers to.
pub spec fn is_history(nodes: [Node], days: [Day]) -> Bool {
  days.size == nodes.size and every at in 0..nodes.size {
    allows(nodes[at].days, days[at])
      and every before in nodes[at].earlier { before < at and days[before] <= days[at] }
  }
}

pub fn first_from(spans: [Span], floor: Day) -> Day? {
  claim if result is some(day) { day >= floor and allows(spans, day) }
  claim every day: Int {
    if day >= floor and allows(spans, day) { result is some(first) and first <= day }
  }

  spans.filter(span => span.last >= floor).map(span => max(span.first, floor)).min()
}

fn last_until(spans: [Span], ceiling: Day) -> Day? {
  claim if result is some(day) { day <= ceiling and allows(spans, day) }
  claim every day: Int {
    if day <= ceiling and allows(spans, day) { result is some(last) and day <= last }
  }

  spans.filter(span => span.first <= ceiling).map(span => min(span.last, ceiling)).max()
}

fn latest_among(days: [Day], positions: [Size]) -> Day {
  require every at in positions { at < days.size }
  claim every at in positions { days[at] <= result }
  claim result == first_day or any at in positions { days[at] == result }

  var latest: Day = first_day
  for at in positions { latest = max(latest, days[at]) }
  latest
}

// The history in which every letter is as early as it can be, or none if there's no history.
fn earliest(nodes: [Node]) -> List<Day>? {
  require refer_backward(nodes)
  claim if result is some(days) { is_history(nodes, days) }
  claim every other: List<Day> {
    if is_history(nodes, other) {
      result is some(days) and every at in 0..nodes.size { days[at] <= other[at] }
    }
  }

  var days = List<Day>()
  for at, node in nodes {
    // The days so far are a history of their letters, and no history has any of them earlier.
    invariant is_history(nodes[..at], days)
    invariant every other: List<Day> {
      if is_history(nodes, other) {
        every done in 0..at { days[done] <= other[done] }
      }
    }

    days.push(try first_from(node.days, latest_among(days, node.earlier)))
  }

  days
}

pub fn lower_to(edit days: List<Day>, positions: [Size], ceiling: Day) {
  require every at in positions { at < days.size }
  claim days.size == old days.size
  claim every at in 0..days.size {
    days[at] == if positions.has(at) { min((old days)[at], ceiling) } else { (old days)[at] }
  }

  for at in positions { days[at] = min(days[at], ceiling) }
}

// The history in which every letter is as late as it can be, or none if there's no history.
fn latest(nodes: [Node]) -> List<Day>? {
  require refer_backward(nodes)
  claim if result is some(days) { is_history(nodes, days) }
  claim every other: List<Day> {
    if is_history(nodes, other) {
      result is some(days) and every at in 0..nodes.size { other[at] <= days[at] }
    }
  }

  // Until a letter's turn comes, this has the ceiling that later letters have put on it.
  var days: List<Day> = List.filled(nodes.size, last_day)
  for at in reverse 0..nodes.size {
    invariant every done in at..nodes.size {
      allows(nodes[done].days, days[done])
        and every before in nodes[done].earlier { days[before] <= days[done] }
    }

    invariant every other: List<Day> {
      if is_history(nodes, other) {
        every each in 0..nodes.size { other[each] <= days[each] }
      }
    }

    day = try last_until(nodes[at].days, days[at])
    days[at] = day
    lower_to(edit days, nodes[at].earlier, day)
  }

  days
}

// Each letter's first and last possible day.
pub data Bounds { earliest: List<Day>, latest: List<Day> }

// Returns none if the dates and the references contradict each other.
pub fn narrow(nodes: [Node]) -> Bounds? {
  require refer_backward(nodes)

  // Each bound could really be met, so a reply's are never before those of the letter it answers.
  claim if result is some(bounds) {
    is_history(nodes, bounds.earliest) and is_history(nodes, bounds.latest)
  }

  // Whatever really happened isn't called impossible, and none of its days is cut off.
  claim every truth: List<Day> {
    if is_history(nodes, truth) {
      result is some(bounds)
        and every at in 0..nodes.size { bounds.earliest[at] <= truth[at] <= bounds.latest[at] }
    }
  }

  Bounds { earliest: try earliest(nodes), latest: try latest(nodes) }
}
