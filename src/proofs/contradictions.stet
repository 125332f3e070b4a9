// Lemmas for the claims in contradictions.stet.
part of contradictions

// ## Chains

proof fn chains_join(nodes: [Node], from: Int, through: Int, to: Int) {
  require leads_to(nodes, from, through), leads_to(nodes, through, to)
  decreases from
  claim leads_to(nodes, from, to)

  if from != through
      and nodes[from].earlier.first_where(each => each < from and leads_to(nodes, each, through))
        is some(before) {
    chains_join(nodes, before, through, to)
  }
}

// ## Setting dates aside

spec fn is_trusted(nodes: [Node], clashes: [Clash], trusted: [Node]) -> Bool {
  trusted.size == nodes.size and every at in 0..nodes.size {
    trusted[at].earlier == nodes[at].earlier
      and if is_set_aside(clashes, at) {
        trusted[at].days.has(all_time)
      } else {
        trusted[at].days == nodes[at].days
      }
  }
}

proof fn same_histories(nodes: [Node], clashes: [Clash], trusted: [Node]) {
  require is_trusted(nodes, clashes, trusted)
  claim every days: List<Day> {
    is_history(trusted, days) == is_history_without(nodes, clashes, days)
  }
}

proof fn same_chains(nodes: [Node], clashes: [Clash], trusted: [Node], from: Int, to: Int) {
  require is_trusted(nodes, clashes, trusted), leads_to(trusted, from, to)
  decreases from
  claim leads_to(nodes, from, to)

  if from != to
      and trusted[from].earlier.first_where(each => each < from and leads_to(trusted, each, to))
        is some(before) {
    same_chains(nodes, clashes, trusted, before, to)
  }
}

// A contradiction among some of the dates is one among them all.
proof fn still_contradict(
  nodes: [Node],
  clashes: [Clash],
  trusted: [Node],
  earlier: Int,
  later: Int,
) {
  require is_trusted(nodes, clashes, trusted), contradict(trusted, earlier, later)
  claim contradict(nodes, earlier, later)

  same_chains(nodes, clashes, trusted, later, earlier)
}

// ## Bystanders

proof fn bystanders_are_spared(nodes: [Node], settled: Settlement) {
  require keeps_true_days(nodes, settled)
  require is_history_without(nodes, settled.clashes, settled.bounds.earliest)
  require is_history_without(nodes, settled.clashes, settled.bounds.latest)
  require every clash in settled.clashes { contradict(nodes, clash.earlier, clash.later) }
  claim spares_bystanders(nodes, settled)

  prove every truth: List<Day> {
    every at in 0..nodes.size {
      if suits_around(nodes, truth, at) { settled.spares(at, truth[at]) }
    }
  } by {
    can_be_as_early(nodes, settled, truth, at)
    can_be_as_late(nodes, settled, truth, at)
  }
}

// Moving the letter and all that it leads to back to their true days gives another history.
proof fn can_be_as_early(nodes: [Node], settled: Settlement, truth: [Day], letter: Int) {
  require 0 <= letter < nodes.size,
    suits_around(nodes, truth, letter),
    keeps_true_days(nodes, settled)
  require is_history_without(nodes, settled.clashes, settled.bounds.earliest)
  claim settled.bounds.earliest[letter] <= truth[letter]

  days = settled.bounds.earliest
  moved = range_list(0, nodes.size)
    .map(at => if leads_to(nodes, letter, at) and truth[at] < days[at] {
      truth[at]
    } else {
      days[at]
    })

  prove every at in 0..nodes.size {
    every before in nodes[at].earlier {
      if leads_to(nodes, letter, at) { leads_to(nodes, letter, before) }
    }
  } by {
    prove leads_to(nodes, before, before)
    chains_join(nodes, letter, at, before)
  }

  prove is_history_without(nodes, settled.clashes, moved)
  prove leads_to(nodes, letter, letter) and days[letter] <= moved[letter]
}

proof fn can_be_as_late(nodes: [Node], settled: Settlement, truth: [Day], letter: Int) {
  require 0 <= letter < nodes.size,
    suits_around(nodes, truth, letter),
    keeps_true_days(nodes, settled)
  require is_history_without(nodes, settled.clashes, settled.bounds.latest)
  claim truth[letter] <= settled.bounds.latest[letter]

  days = settled.bounds.latest
  moved = range_list(0, nodes.size)
    .map(at => if leads_to(nodes, at, letter) and truth[at] > days[at] {
      truth[at]
    } else {
      days[at]
    })

  prove is_history_without(nodes, settled.clashes, moved)
  prove leads_to(nodes, letter, letter) and moved[letter] <= days[letter]
}

// ## Time running backward

proof fn mirror_leads_back(nodes: [Node], mirror: [Node], from: Int, to: Int) {
  require is_mirror(nodes, mirror), leads_to(mirror, from, to)
  decreases from
  claim leads_to(nodes, nodes.size - 1 - to, nodes.size - 1 - from)

  last = nodes.size - 1
  if from != to
      and mirror[from].earlier.first_where(each => each < from and leads_to(mirror, each, to))
        is some(before) {
    mirror_leads_back(nodes, mirror, before, to)
    prove leads_to(nodes, last - from, last - from)
    chains_join(nodes, last - to, last - before, last - from)
  }
}

proof fn mirror_suits(nodes: [Node], mirror: [Node], days: [Day], earlier: Int, later: Int) {
  require is_mirror(nodes, mirror),
    suits_between(nodes, days, nodes.size - 1 - later, nodes.size - 1 - earlier)
  claim suits_between(mirror, reflected_days(days), earlier, later)

  prove every at in 0..nodes.size {
    if leads_to(mirror, later, at) and leads_to(mirror, at, earlier) {
      allows(mirror[at].days, reflected_days(days)[at])
    }
  } by {
    mirror_leads_back(nodes, mirror, later, at)
    mirror_leads_back(nodes, mirror, at, earlier)
  }
}

proof fn mirror_contradicts(nodes: [Node], mirror: [Node], earlier: Int, later: Int) {
  require is_mirror(nodes, mirror), contradict(mirror, earlier, later)
  claim contradict(nodes, nodes.size - 1 - later, nodes.size - 1 - earlier)

  mirror_leads_back(nodes, mirror, later, earlier)
  prove every days: List<Day> {
    if suits_between(nodes, days, nodes.size - 1 - later, nodes.size - 1 - earlier) {
      suits_between(mirror, reflected_days(days), earlier, later)
    }
  } by {
    mirror_suits(nodes, mirror, days, earlier, later)
  }
}
