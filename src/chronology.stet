// Puts a correspondence in order, and says of each letter when it may have been written.
import bitset { BitSet }
import graph { Graph }
import json { Json }
import ./calendar { Day, gregorian }
import ./contradictions { Settlement, settle }
import ./doubt { Doubt }
import ./flag { Flag }
import ./gazetteer { Gazetteer }
import ./interpretation { Alternative, Interpretation, Objection, interpret }
import ./letter { Letter }
import ./narrowing { Bounds, Node, reading_order }
import ./precedence { Link }
import ./span { Span, all_time, within }

pub data Entry {
  letter: Letter,
  possible_days: List<Span>,
  flags: List<Flag>,
  doubts: List<Doubt>,
  alternatives: List<Alternative>,
}

// Letters are `unplaced` if their references go round in a circle, since no order suits those, or
// lead into one, since they can't be listed ahead of it.
pub data Chronology is Json { entries: List<Entry>, unplaced: List<Entry> }

// A letter, and what has been found out about it so far.
data Dossier {
  letter: Letter,
  found: Interpretation,
  flags: List<Flag> = [],
  order_doubts: List<Doubt> = [],
}

// Every letter that's referred to has to be among `letters`.
pub fn arrange(known: Gazetteer, letters: [Letter]) -> Chronology {
  links = precedence.link(letters)
  var dossiers = links.map(link => Dossier(known, link.letter))
  nodes = List.filled_by(links.size, at => Node {
    days: dossiers[at].trusted_days(),
    earlier: links[at].earlier,
  })

  Settlement { bounds, clashes } = settle(nodes)
  for clash in clashes {
    dossiers[clash.later].flags.push(flag.too_early(links[clash.earlier].letter.id))
    dossiers[clash.earlier].flags.push(flag.too_late(links[clash.later].letter.id))
  }

  rule_out_by_order(edit dossiers, nodes, bounds)
  order = listing_order(links, bounds.earliest)
  doubt_order(edit dossiers, nodes, bounds, order)

  var entries = order.map(at => {
    window = Span { first: bounds.earliest[at], last: bounds.latest[at] }
    dossiers[at].entry(links[at], window)
  })

  unplaced = entries.split_off(links.count(link => link.is_placed()))
  Chronology { entries, unplaced }
}

// The placed letters, and then the unplaced.
fn listing_order(links: [Link], earliest_days: [Day]) -> List<Int> {
  order = reading_order(links.map(link => copy link.listed_after), earliest_days)
  order.filter(at => links[at].is_placed()) + order.filter(at => not links[at].is_placed())
}

// An alternative that the order rules out names the letter that limits it most.
fn rule_out_by_order(edit dossiers: List<Dossier>, nodes: [Node], bounds: Bounds) {
  references = Graph.of_lists(nodes.map(node => node.earlier.map(before => Int(before))))
  referrers = references.reversed()
  for at in 0..dossiers.size {
    if references.successors(at).max_by(each => bounds.earliest[each]) is some(before) {
      dossiers[at].follow(dossiers[before].letter.id, bounds.earliest[before])
    }

    if referrers.successors(at).min_by(each => bounds.latest[each]) is some(after) {
      dossiers[at].precede(dossiers[after].letter.id, bounds.latest[after])
    }
  }
}

// Two letters could change places if their days allow it, and no chain of references forbids it.
fn doubt_order(edit dossiers: List<Dossier>, nodes: [Node], bounds: Bounds, order: [Int]) {
  var ancestors = List.filled(nodes.size, BitSet())
  for position, at in order {
    var follows = BitSet.of(nodes[at].earlier)
    for before in nodes[at].earlier { follows.add_all(ancestors[before]) }
    rivals = order[..position]
      .filter(ahead => bounds.earliest[at] <= bounds.latest[ahead] and not follows.has(ahead))
      .map(ahead => dossiers[ahead].letter.id)
    if not rivals.is_empty() { dossiers[at].order_doubts.push(doubt.about_order(rivals)) }
    ancestors[at] = follows
  }
}

fn Dossier.new(known: Gazetteer, letter: Letter) -> Dossier {
  var dossier = Dossier { letter, found: interpret(known, letter.dates(), letter.places()) }
  if dossier.found.days().is_empty() { dossier.flags.push(flag.impossible_date()) }
  dossier
}

// A flagged letter's own date counts for nothing.
fn Dossier.trusted_days(self) -> List<Span> {
  if @flags.is_empty() { @found.days() } else { [all_time] }
}

fn Dossier.follow(edit self, id: Int, first: Day) {
  explanation = "It follows letter {id}, which wasn't written before {gregorian(first)}."
  @restrict(Span { ..all_time, first }, Objection { reason: :too_early, explanation })
}

fn Dossier.precede(edit self, id: Int, last: Day) {
  explanation = "It precedes letter {id}, which was written by {gregorian(last)}."
  @restrict(Span { ..all_time, last }, Objection { reason: :too_late, explanation })
}

// A flagged letter's alternatives are left open, since the mistake may be another letter's.
fn Dossier.restrict(edit self, allowed: Span, objection: Objection) {
  if @flags.is_empty() { @found.restrict(allowed, objection) }
}

// A circle is a fault of the references, so its flag doesn't set the letter's date aside.
fn Dossier.entry(self, link: Link, window: Span) -> Entry {
  var flags = copy @flags, doubts = doubt.about(@found) + @order_doubts
  if not link.in_circle.is_empty() {
    flags.push(flag.circular(link.in_circle))
  } else if not link.is_placed() {
    doubts.push(doubt.about_references(link.unplaced))
  }

  possible_days = within(@trusted_days(), window)
  Entry { letter: @letter, possible_days, flags, doubts, alternatives: @found.alternatives }
}
