// Puts a correspondence in order, and says of each letter when it may have been written.
import bitset { BitSet }
import json { Json }
import ./calendar { Day, first_day, gregorian, last_day }
import ./contradictions {
  Clash, Settlement, is_history_without, is_in_order, is_set_aside, settle, suits_around,
}
import ./doubt { Doubt }
import ./flag { Flag }
import ./gazetteer { Gazetteer }
import ./interpretation {
  Alternative, Interpretation, Objection, Sense, accounts_for, interpret, is_unreadable,
  leaves_open, shows,
}
import ./letter { Letter }
import ./narrowing { Bounds, Node, is_history, reading_order, referrers }
import ./precedence { Link, adds_nothing, keeps_references }
import ./span { Span, all_time, allows, within }

pub data Entry {
  letter: Letter,
  possible_days: List<Span>,
  flags: List<Flag>,
  doubts: List<Doubt>,
  alternatives: List<Alternative>,
}

// Letters are `unplaced` if their references go round in a circle, since no order suits those, or
// lead into one, since they can't be listed ahead of it.
pub data Chronology is Json { entries: List<Entry>, unplaced: List<Entry> }

pub spec fn Chronology.listed(self) -> List<Entry> { @entries + @unplaced }

spec fn Entry.is_in_circle_with(self, id: Int) -> Bool {
  any each in @flags { each.kind == :circular and each.letters.has(id) }
}

// No letter is listed ahead of one that it answers or mentions, unless it's unplaced and flagged
// as being in a circle with that one.
spec fn Chronology.keeps_replies_behind(self) -> Bool {
  listed = @listed()
  every above in 0..listed.size {
    every below in above..listed.size {
      if listed[above].letter.refers_to(listed[below].letter.id) {
        above >= @entries.size and listed[above].is_in_circle_with(listed[below].letter.id)
      }
    }
  }
}

// One way that things could have happened, as a day for each letter's id. The day is one that the
// letter's wording can mean at its place, and isn't before that of a letter that it refers to.
spec fn could_have_happened(known: Gazetteer, letters: [Letter], truth: Map<Int, Day>) -> Bool {
  every letter in letters {
    truth.get(letter.id) is some(day) and may_mean(known, letter, day) and every id: Int {
      if letter.refers_to(id) { truth.get(id) is some(before) and before <= day }
    }
  }
}

spec fn may_mean(known: Gazetteer, letter: Letter, day: Day) -> Bool {
  (any date in letter.dates() { is_unreadable(date) }) or any sense: Sense {
    is_sense_of(known, letter, sense) and sense.is_plausible() and sense.situation.day == day
  }
}

spec fn is_sense_of(known: Gazetteer, letter: Letter, sense: Sense) -> Bool {
  opaque
  sense.is_meaning_of(known, letter.dates(), letter.places())
}

spec fn Entry.shows_every_sense(self, known: Gazetteer) -> Bool {
  every sense: Sense {
    if is_sense_of(known, @letter, sense) { shows(@alternatives, sense) }
  }
}

spec fn Entry.accepts(self, truth: Map<Int, Day>) -> Bool {
  @flags.is_empty() and truth.get(@letter.id) is some(day) and allows(@possible_days, day)
}

// Every letter that's referred to has to be among `letters`. What holds of the entries once
// there's a circle or a contradiction is claimed by date_letters.
pub fn arrange(known: Gazetteer, letters: [Letter]) -> Chronology {
  claim result.keeps_replies_behind()

  // Each letter is listed once, just as it was given, and with all its alternatives.
  claim is_permutation(result.listed().map(entry => entry.letter), letters)
  claim every entry in result.listed() { entry.shows_every_sense(known) }

  // What could have happened isn't flagged, and none of its days is dropped.
  claim every truth: Map<Int, Day> {
    if result.unplaced.is_empty() and could_have_happened(known, letters, truth) {
      every entry in result.listed() { entry.accepts(truth) }
    }
  }

  links = precedence.link(letters)
  interpreted = links.map(link => interpret_letter(known, link.letter))
  dated = date_letters(links, interpreted)
  proof permutation_has_same_items(links.map(each => each.letter), letters)
  prove every at in 0..links.size { letters.has(links[at].letter) } by {
    prove links.map(each => each.letter)[at] == links[at].letter
  }

  prove every entry in dated.entries { entry.shows_every_sense(known) }
  prove every truth: Map<Int, Day> {
    if dated.listing.unplaced.is_empty() and could_have_happened(known, letters, truth) {
      every entry in dated.entries { entry.accepts(truth) }
    }
  } by {
    days = days_of(links, truth)
    is_respected(known, letters, links, truth)
    prove every at in 0..links.size { interpreted[at].has(days[at]) }
    prove is_credible(links, interpreted, dated.entries, days)
    prove every at in 0..links.size { dated.entries[at].accepts(truth) } by {
      prove dated.entries[at].is_for(links[at]) and not dated.entries[at].is_set_aside()
      prove dated.entries[at].flags.first() is none
    }
  }

  chronology = dated.in_order(links)
  proof permutation_has_same_items(chronology.listed(), dated.entries)
  proof permutation_map(chronology.listed(), dated.entries, entry => entry.letter)
  prove dated.entries.map(entry => entry.letter) == links.map(each => each.letter)
  proof permutation_transitive(
    chronology.listed().map(entry => entry.letter),
    links.map(each => each.letter),
    letters,
  )
  chronology
}

spec fn days_of(links: [Link], truth: Map<Int, Day>) -> List<Day> {
  links.map(link => truth.get(link.letter.id) else Day(first_day))
}

proof fn is_respected(known: Gazetteer, letters: [Letter], links: [Link], truth: Map<Int, Day>) {
  require could_have_happened(known, letters, truth), adds_nothing(links)
  require every link in links { link.is_placed() and letters.has(link.letter) }
  claim respects(links, days_of(links, truth))
  claim every at in 0..links.size {
    truth.get(links[at].letter.id) == days_of(links, truth)[at]
      and may_mean(known, links[at].letter, days_of(links, truth)[at])
  }
}

fn interpret_letter(known: Gazetteer, letter: Letter) -> Interpretation {
  claim every sense: Sense {
    if is_sense_of(known, letter, sense) { accounts_for(result.alternatives, sense) }
  }

  claim every day: Day {
    if may_mean(known, letter, day) { result.has(day) }
  }

  interpret(known, letter.dates(), letter.places())
}

// Positions among the links, in the order that a reader gets them.
data Listing { placed: List<Int>, unplaced: List<Int> }

spec fn Listing.suits(self, links: [Link]) -> Bool {
  order = @placed + @unplaced
  is_permutation(order, range_list(0, links.size))
    and (every at in order { 0 <= at < links.size })
    and (if @unplaced.is_empty() {
      every link in links { link.is_placed() }
    })
    and every above in 0..order.size {
      every below in above..order.size {
        if links[order[above]].letter.refers_to(links[order[below]].letter.id) {
          above >= @placed.size and links[order[above]].in_circle.has(links[order[below]].letter.id)
        }
      }
    }
}

fn Listing.new(links: [Link], earliest_days: [Day]) -> Listing {
  proved require keeps_references(links)
  claim result.suits(links)

  order = reading_order(links.map(link => copy link.listed_after), earliest_days)
  proof permutation_has_same_items(order, range_list(0, links.size))
  prove every at in order { 0 <= at < links.size }
  placed = order.filter(at => links[at].is_placed())
  unplaced = order.filter(at => not links[at].is_placed())
  proof permutation_partition(order, at => links[at].is_placed(), at => not links[at].is_placed())
  proof permutation_transitive(placed + unplaced, order, range_list(0, links.size))
  prove every above in 0..order.size {
    every below in above..order.size { not links[order[above]].follows(order[below]) }
  }

  prove every above in 0..placed.size {
    every below in above..placed.size { not links[placed[above]].follows(placed[below]) }
  }

  prove every above in 0..unplaced.size {
    every below in above..unplaced.size { not links[unplaced[above]].follows(unplaced[below]) }
  }

  prove every at in 0..links.size { order.has(at) } by { prove range_list(0, links.size)[at] == at }
  Listing { placed, unplaced }
}

// The entries are in the order of their links.
data Dated { entries: List<Entry>, listing: Listing }

spec fn Entry.is_for(self, link: Link) -> Bool {
  @letter == link.letter
    and (every id in link.in_circle { @is_in_circle_with(id) })
    and if link.in_circle.is_empty() {
      every each in @flags { each.kind != :circular }
    }
}

spec fn Dated.is_for(self, links: [Link]) -> Bool {
  @listing.suits(links)
    and @entries.size == links.size
    and every at in 0..links.size { @entries[at].is_for(links[at]) }
}

fn Dated.in_order(self, links: [Link]) -> Chronology {
  proved require @is_for(links)
  claim result.keeps_replies_behind(), is_permutation(result.listed(), @entries)

  chronology = Chronology {
    entries: @listing.placed.map(at => copy @entries[at]),
    unplaced: @listing.unplaced.map(at => copy @entries[at]),
  }

  spec order = @listing.placed + @listing.unplaced
  prove chronology.listed() == order.map(at => @entries[at])
  prove @entries == range_list(0, links.size).map(at => @entries[at])
  proof permutation_map(order, range_list(0, links.size), at => @entries[at])
  chronology
}

// No letter is given a day before one that it follows.
spec fn respects(links: [Link], days: [Day]) -> Bool {
  days.size == links.size and every at in 0..links.size {
    every before in links[at].earlier { before < links.size and days[before] <= days[at] }
  }
}

spec fn Entry.is_set_aside(self) -> Bool {
  any each in @flags { each.kind != :circular }
}

// The days suit the references, and every date that isn't flagged.
spec fn is_credible(
  links: [Link],
  interpreted: [Interpretation],
  entries: [Entry],
  days: [Day],
) -> Bool {
  respects(links, days)
    and interpreted.size == links.size
    and entries.size == links.size
    and every at in 0..links.size { entries[at].is_set_aside() or interpreted[at].has(days[at]) }
}

// The day is among its possible days, and no alternative that meant it has been ruled out.
spec fn Entry.keeps(self, found: Interpretation, day: Day) -> Bool {
  allows(@possible_days, day) and every sense: Sense {
    if sense.situation.day == day and leaves_open(found.alternatives, sense) {
      leaves_open(@alternatives, sense)
    }
  }
}

spec fn Entry.shows_all_of(self, found: Interpretation) -> Bool {
  every sense: Sense {
    shows(@alternatives, sense) == shows(found.alternatives, sense)
  }
}

fn date_letters(links: [Link], interpreted: [Interpretation]) -> Dated {
  proved require keeps_references(links), interpreted.size == links.size
  claim result.is_for(links)

  // The dates that aren't flagged can all be true.
  claim any days: List<Day> { is_credible(links, interpreted, result.entries, days) }

  // If they are, no letter loses its true day.
  claim every truth: List<Day> {
    if is_credible(links, interpreted, result.entries, truth) {
      every at in 0..links.size { result.entries[at].keeps(interpreted[at], truth[at]) }
    }
  }

  // Whatever is wrong elsewhere, a letter whose own chains are sound keeps its date and its day.
  claim every truth: List<Day> {
    every at in 0..links.size {
      if suits_around(nodes_of(links, interpreted), truth, at) and interpreted[at].has(truth[at]) {
        not result.entries[at].is_set_aside()
          and result.entries[at].keeps(interpreted[at], truth[at])
      }
    }
  }

  // If every date can be true, none is flagged.
  claim every truth: List<Day> {
    if respects(links, truth) and (every at in 0..links.size { interpreted[at].has(truth[at]) }) {
      every entry in result.entries { not entry.is_set_aside() }
    }
  }

  claim every at in 0..links.size { result.entries[at].shows_all_of(interpreted[at]) }

  nodes = nodes_of(links, interpreted)
  settled = settle(nodes)
  listing = Listing(links, settled.bounds.earliest)
  verdicts = verdicts_on(links, nodes, settled, listing)
  entries = List.filled_by(links.size, at => Entry(links[at], interpreted[at], verdicts[at]))

  prove every at in 0..links.size {
    entries[at].is_set_aside()
      == (is_set_aside(settled.clashes, at) or interpreted[at].is_impossible())
  }

  prove every days: List<Day> { respects(links, days) == is_in_order(nodes, days) }
  prove every days: List<Day> {
    is_credible(links, interpreted, entries, days)
      == is_history_without(nodes, settled.clashes, days)
  }

  prove is_credible(links, interpreted, entries, settled.bounds.earliest)
  prove every truth: List<Day> {
    if respects(links, truth) and (every at in 0..links.size { interpreted[at].has(truth[at]) }) {
      is_history(nodes, truth)
    }
  }

  Dated { entries, listing }
}

// A date that never happened counts for nothing.
fn nodes_of(links: [Link], interpreted: [Interpretation]) -> List<Node> {
  require interpreted.size == links.size
  claim result.size == links.size
  claim every at in 0..links.size { result[at].earlier == links[at].earlier }
  claim every at in 0..links.size {
    every day: Day {
      allows(result[at].days, day) == (interpreted[at].has(day) or interpreted[at].is_impossible())
    }
  }

  List.filled_by(links.size, at => Node {
    days: days_or_any(interpreted[at]),
    earlier: links[at].earlier,
  })
}

fn days_or_any(found: Interpretation) -> List<Span> {
  claim every day: Day {
    allows(result, day) == (found.has(day) or found.is_impossible())
  }

  days = found.days()
  if days.is_empty() { [all_time] } else { days }
}

// What the rest of the exchange shows about a letter.
data Verdict { window: Span, limits: List<Limit>, clash_flags: List<Flag>, order_doubt: Doubt? }

data Limit { allowed: Span, objection: Objection }

spec fn Verdict.is_coherent(self) -> Bool {
  (every each in @clash_flags { each.kind != :circular }) and every limit in @limits {
    limit.allowed.has(@window.first) and limit.allowed.has(@window.last)
  }
}

fn verdicts_on(
  links: [Link],
  nodes: [Node],
  settled: Settlement,
  listing: Listing,
) -> List<Verdict> {
  proved require is_in_order(nodes, settled.bounds.earliest),
    is_in_order(nodes, settled.bounds.latest)
  claim result.size == nodes.size
  claim every at in 0..nodes.size {
    result[at].is_coherent()
      and result[at].window.first == settled.bounds.earliest[at]
      and result[at].window.last == settled.bounds.latest[at]
      and result[at].clash_flags.is_empty() != is_set_aside(settled.clashes, at)
  }

  Settlement { bounds, clashes } = settled
  order_doubts = doubt_order(links, bounds, listing.placed + listing.unplaced)
  later = referrers(nodes)
  List.filled_by(nodes.size, at => Verdict {
    window: Span { first: bounds.earliest[at], last: bounds.latest[at] },
    limits: limits_on(links, bounds, nodes[at].earlier, later[at]),
    clash_flags: clash_flags(links, clashes, at),
    order_doubt: order_doubts[at],
  })
}

// An alternative that the order rules out names the letter that limits it most.
fn limits_on(links: [Link], bounds: Bounds, earlier: [Size], later: [Size]) -> List<Limit> {
  claim every limit in result {
    (limit.allowed.first == first_day
        or any before in earlier { bounds.earliest.get(before) == limit.allowed.first })
      and (limit.allowed.last == last_day
        or any after in later { bounds.latest.get(after) == limit.allowed.last })
  }

  var limits = List<Limit>()
  if earlier.max_by(each => bounds.earliest[each]) is some(before) {
    limits.push(following(links[before].letter.id, bounds.earliest[before]))
  }

  if later.min_by(each => bounds.latest[each]) is some(after) {
    limits.push(preceding(links[after].letter.id, bounds.latest[after]))
  }

  limits
}

fn following(id: Int, first: Day) -> Limit {
  explanation = "It follows letter {id}, which wasn't written before {gregorian(first)}."
  Limit {
    allowed: Span { ..all_time, first },
    objection: Objection { reason: :too_early, explanation },
  }
}

fn preceding(id: Int, last: Day) -> Limit {
  explanation = "It precedes letter {id}, which was written by {gregorian(last)}."
  Limit {
    allowed: Span { ..all_time, last },
    objection: Objection { reason: :too_late, explanation },
  }
}

fn clash_flags(links: [Link], clashes: [Clash], at: Int) -> List<Flag> {
  claim result.is_empty() != is_set_aside(clashes, at)
  claim every each in result { each.kind != :circular }

  clashes
    .filter(clash => clash.earlier == at or clash.later == at)
    .map(clash => if clash.later == at {
      flag.too_early(links[clash.earlier].letter.id)
    } else {
      flag.too_late(links[clash.later].letter.id)
    })
}

// Two letters could change places if their days allow it, and no chain of references forbids it.
fn doubt_order(links: [Link], bounds: Bounds, order: [Int]) -> List<Doubt?> {
  var ancestors = List.filled(links.size, BitSet())
  var doubts: List<Doubt?> = List.filled(links.size, none)
  for position, at in order {
    var follows = BitSet.of(links[at].earlier)
    for before in links[at].earlier { follows.add_all(ancestors[before]) }
    rivals = order[..position]
      .filter(ahead => bounds.earliest[at] <= bounds.latest[ahead] and not follows.has(ahead))
      .map(ahead => links[ahead].letter.id)
    if not rivals.is_empty() { doubts[at] = doubt.about_order(rivals) }
    ancestors[at] = follows
  }

  doubts
}

fn Entry.new(link: Link, take found: Interpretation, verdict: Verdict) -> Entry {
  proved require verdict.is_coherent()
  claim result.is_for(link), result.shows_all_of(old found)
  claim result.is_set_aside() == (not verdict.clash_flags.is_empty() or (old found).is_impossible())
  claim every day: Day {
    if verdict.window.has(day) and (result.is_set_aside() or (old found).has(day)) {
      result.keeps(old found, day)
    }
  }

  own_days = found.days()
  var flags = copy verdict.clash_flags, possible_days: List<Span> = [verdict.window]
  if own_days.is_empty() { flags.push(flag.impossible_date()) }

  // A flagged date's alternatives are left open, since the mistake may be another letter's.
  if flags.is_empty() {
    possible_days = within(own_days, verdict.window)
    for limit in verdict.limits {
      invariant every sense: Sense {
        shows(found.alternatives, sense) == shows((old found).alternatives, sense)
      }

      invariant every sense: Sense {
        if verdict.window.has(sense.situation.day)
            and leaves_open((old found).alternatives, sense) {
          leaves_open(found.alternatives, sense)
        }
      }

      found.restrict(limit.allowed, limit.objection)
    }
  }

  var doubts = doubt.about(found)
  if verdict.order_doubt is some(about_order) { doubts.push(about_order) }

  // A circle is a fault of the references, so its flag doesn't set the letter's date aside.
  if not link.in_circle.is_empty() {
    flags.push(flag.circular(link.in_circle))
  } else if not link.is_placed() {
    doubts.push(doubt.about_references(link.unplaced))
  }

  Entry { letter: link.letter, possible_days, flags, doubts, alternatives: found.alternatives }
}
