// Says what the rest of the exchange shows about each letter, in a reader's words.
import bitset { BitSet }
import ./alternative { Objection }
import ./between { taking_part }
import ./calendar { Day, first_day, gregorian, last_day }
import ./contradictions { Clash, Settlement, is_in_order, is_set_aside }
import ./doubt { Doubt }
import ./flag { Flag }
import ./likely { Opinion }
import ./listing { Listing }
import ./narrowing { Bounds, Node, referrers }
import ./precedence { Link }
import ./span { Span, all_time }

// The window runs from the letter's first possible day to its last.
pub data Verdict {
  window: Span,
  cutoffs: List<Cutoff>,
  clash_flags: List<Flag>,
  likely_flag: Flag?,
  order_doubt: Doubt?,
}

// The days that one reference leaves a letter, and what to say of an alternative outside them.
pub data Cutoff { allowed: Span, objection: Objection }

pub spec fn Verdict.is_coherent(self) -> Bool {
  (every each in @clash_flags { each.kind.sets_date_aside })
    and (if @likely_flag is some(each) { each.kind == :impossible_likely_day })
    and every cutoff in @cutoffs {
      cutoff.allowed.has(@window.first) and cutoff.allowed.has(@window.last)
    }
}

pub fn verdicts_on(
  links: [Link],
  nodes: [Node],
  settled: Settlement,
  opinions: [Opinion],
  listing: Listing,
) -> List<Verdict> {
  proved require is_in_order(nodes, settled.bounds.earliest),
    is_in_order(nodes, settled.bounds.latest)
  require opinions.size == nodes.size
  claim result.size == nodes.size
  claim every at in 0..nodes.size {
    result[at].is_coherent()
      and result[at].window.first == settled.bounds.earliest[at]
      and result[at].window.last == settled.bounds.latest[at]
      and result[at].clash_flags.is_empty() != is_set_aside(settled.clashes, at)
      and (result[at].likely_flag is none) == (opinions[at] is :absent | :followed(_))
  }

  Settlement { bounds, clashes, .. } = settled
  order_doubts = doubt_order(links, bounds, listing.placed + listing.unplaced)
  later = referrers(nodes)
  ids_between = Map.of(clashes, clash => {
    (clash, taking_part(nodes, clash, flag.max_named_between).map(at => links[at].letter.id))
  })

  List.filled_by(nodes.size, at => Verdict {
    window: Span { first: bounds.earliest[at], last: bounds.latest[at] },
    cutoffs: cutoffs_on(links, bounds, nodes[at].earlier, later[at]),
    clash_flags: clash_flags(links, clashes, ids_between, at),
    likely_flag: likely_flag(links, opinions[at]),
    order_doubt: order_doubts[at],
  })
}

// An alternative that the order rules out names the letter that narrows it most.
fn cutoffs_on(links: [Link], bounds: Bounds, earlier: [Size], later: [Size]) -> List<Cutoff> {
  claim every cutoff in result {
    (cutoff.allowed.first == first_day
        or any before in earlier { bounds.earliest.get(before) == cutoff.allowed.first })
      and (cutoff.allowed.last == last_day
        or any after in later { bounds.latest.get(after) == cutoff.allowed.last })
  }

  var cutoffs = List<Cutoff>()
  if earlier.max_by(each => bounds.earliest[each]) is some(before) {
    cutoffs.push(following(links[before].letter.id, bounds.earliest[before]))
  }

  if later.min_by(each => bounds.latest[each]) is some(after) {
    cutoffs.push(preceding(links[after].letter.id, bounds.latest[after]))
  }

  cutoffs
}

fn following(id: Int, first: Day) -> Cutoff {
  explanation = "It follows letter {id}, which wasn't written before {gregorian(first)}."
  Cutoff {
    allowed: Span { ..all_time, first },
    objection: Objection { reason: :too_early, explanation },
  }
}

fn preceding(id: Int, last: Day) -> Cutoff {
  explanation = "It precedes letter {id}, which was written by {gregorian(last)}."
  Cutoff {
    allowed: Span { ..all_time, last },
    objection: Objection { reason: :too_late, explanation },
  }
}

fn clash_flags(
  links: [Link],
  clashes: [Clash],
  ids_between: Map<Clash, List<Int>>,
  at: Int,
) -> List<Flag> {
  claim result.is_empty() != is_set_aside(clashes, at)
  claim every each in result { each.kind.sets_date_aside }

  clashes
    .filter(clash => clash.earlier == at or clash.later == at)
    .map(clash => if clash.later == at {
      flag.too_early(links[clash.earlier].letter.id, ids_between[clash])
    } else {
      flag.too_late(links[clash.later].letter.id, ids_between[clash])
    })
}

fn likely_flag(links: [Link], opinion: Opinion) -> Flag? {
  match opinion {
    :absent | :followed(_) => none
    :impossible => flag.impossible_likely_day()
    :conflicts_with(other) => flag.likely_days_conflict(links[other].letter.id)
  }
}

// Two letters could change places if their days allow it, and no chain of references forbids it.
fn doubt_order(links: [Link], bounds: Bounds, order: [Int]) -> List<Doubt?> {
  var ancestors = List.filled(links.size, BitSet())
  var doubts: List<Doubt?> = List.filled(links.size, none)
  for position, at in order {
    var follows = BitSet.of(links[at].earlier)
    for before in links[at].earlier { follows.add_all(ancestors[before]) }
    rivals = order[..position]
      .filter(ahead => bounds.earliest[at] <= bounds.latest[ahead] and not follows.has(ahead))
      .map(ahead => links[ahead].letter.id)
    if not rivals.is_empty() { doubts[at] = doubt.about_order(rivals) }
    ancestors[at] = follows
  }

  doubts
}
