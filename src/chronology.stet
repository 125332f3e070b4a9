// Puts a correspondence in order, and says of each letter when it may have been written.
import bitset { BitSet }
import graph { Graph }
import json { Json }
import ./calendar { Day, gregorian }
import ./contradictions { Settlement, settle }
import ./doubt { Doubt }
import ./flag { Flag }
import ./gazetteer { Gazetteer }
import ./interpretation { Alternative, Interpretation, Objection, interpret }
import ./letter { Letter }
import ./narrowing { Bounds, Node, reading_order }
import ./span { Span, all_time }

pub data Entry {
  letter: Letter,
  possible_days: List<Span>,
  flags: List<Flag>,
  doubts: List<Doubt>,
  alternatives: List<Alternative>,
}

// Letters are `unplaced` if their references go round in a circle, since no order suits those.
pub data Chronology is Json { entries: List<Entry>, unplaced: List<Entry> }

// A letter, and what has been found out about it so far.
data Dossier {
  letter: Letter,
  found: Interpretation,
  flags: List<Flag> = [],
  order_doubts: List<Doubt> = [],
}

// Every letter that's referred to has to be among `letters`.
pub fn arrange(known: Gazetteer, letters: [Letter]) -> Chronology {
  references = Graph.of_lists(referred_positions(letters))
  circles = references.strongly_connected_components()

  var ordered = List<Letter>(), unplaced = List<Entry>()
  for at in circles.order {  // This has each letter after those that it refers to.
    in_circle = references.successors(at).filter(to => circles.labels[to] == circles.labels[at])
    if in_circle.is_empty() {
      ordered.push(letters[at])
    } else {
      var dossier = Dossier(known, letters[at])
      dossier.flags.push(flag.circular(in_circle.map(to => letters[to].id)))
      unplaced.push(dossier.entry(dossier.found.days()))
    }
  }

  Chronology { entries: place(known, ordered), unplaced }
}

// For each letter, where in the list those that it refers to are, if they're in it.
fn referred_positions(letters: [Letter]) -> List<List<Int>> {
  positions = Map.of_pairs(List.filled_by(letters.size, at => (letters[at].id, Int(at))))
  letters.map(letter => letter.references().filter_map(id => positions.get(id)))
}

// Each of these letters comes after those that it refers to.
fn place(known: Gazetteer, letters: [Letter]) -> List<Entry> {
  var dossiers = letters.map(letter => Dossier(known, letter))
  referred = referred_positions(letters)
  nodes = List.filled_by(letters.size, at => Node {
    days: dossiers[at].trusted_days(),
    earlier: referred[at].map(before => Size(before)),
  })

  Settlement { bounds, clashes } = settle(nodes)
  for clash in clashes {
    dossiers[clash.later].flags.push(flag.too_early(letters[clash.earlier].id))
    dossiers[clash.earlier].flags.push(flag.too_late(letters[clash.later].id))
  }

  rule_out_by_order(edit dossiers, Graph.of_lists(referred), bounds)
  order = reading_order(nodes, bounds.earliest)
  doubt_order(edit dossiers, nodes, bounds, order)

  order.map(at => {
    window = Span { first: bounds.earliest[at], last: bounds.latest[at] }
    dossiers[at].entry(dossiers[at].trusted_days().filter_map(days => days.overlap(window)))
  })
}

// An alternative that the order rules out names the letter that limits it most.
fn rule_out_by_order(edit dossiers: List<Dossier>, references: Graph, bounds: Bounds) {
  referrers = references.reversed()
  for at in 0..dossiers.size {
    if references.successors(at).max_by(each => bounds.earliest[each]) is some(before) {
      dossiers[at].follow(dossiers[before].letter.id, bounds.earliest[before])
    }

    if referrers.successors(at).min_by(each => bounds.latest[each]) is some(after) {
      dossiers[at].precede(dossiers[after].letter.id, bounds.latest[after])
    }
  }
}

// Two letters could change places if their days allow it, and no chain of references forbids it.
fn doubt_order(edit dossiers: List<Dossier>, nodes: [Node], bounds: Bounds, order: [Int]) {
  var ancestors = List.filled(nodes.size, BitSet())
  for position, at in order {
    var follows = BitSet.of(nodes[at].earlier)
    for before in nodes[at].earlier { follows.add_all(ancestors[before]) }
    rivals = order[..position]
      .filter(ahead => bounds.earliest[at] <= bounds.latest[ahead] and not follows.has(ahead))
      .map(ahead => dossiers[ahead].letter.id)
    if not rivals.is_empty() { dossiers[at].order_doubts.push(doubt.about_order(rivals)) }
    ancestors[at] = follows

    used = nodes[at].earlier.map(before => dossiers[before].letter.id)
    unused = dossiers[at].letter.references().filter(id => not used.has(id))
    if not unused.is_empty() {
      dossiers[at].order_doubts.push(doubt.about_references(unused))
    }
  }
}

fn Dossier.new(known: Gazetteer, letter: Letter) -> Dossier {
  var dossier = Dossier { letter, found: interpret(known, letter.dates(), letter.places()) }
  if dossier.found.days().is_empty() { dossier.flags.push(flag.impossible_date()) }
  dossier
}

// A flagged letter's own date counts for nothing.
fn Dossier.trusted_days(self) -> List<Span> {
  if @flags.is_empty() { @found.days() } else { [all_time] }
}

fn Dossier.follow(edit self, id: Int, first: Day) {
  explanation = "It follows letter {id}, which wasn't written before {gregorian(first)}."
  @restrict(Span { ..all_time, first }, Objection { reason: :too_early, explanation })
}

fn Dossier.precede(edit self, id: Int, last: Day) {
  explanation = "It precedes letter {id}, which was written by {gregorian(last)}."
  @restrict(Span { ..all_time, last }, Objection { reason: :too_late, explanation })
}

// A flagged letter's alternatives are left open, since the mistake may be another letter's.
fn Dossier.restrict(edit self, allowed: Span, objection: Objection) {
  if @flags.is_empty() { @found.restrict(allowed, objection) }
}

fn Dossier.entry(self, take possible_days: List<Span>) -> Entry {
  doubts = doubt.about(@found) + @order_doubts
  Entry { letter: @letter, possible_days, flags: @flags, doubts, alternatives: @found.alternatives }
}
