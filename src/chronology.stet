// Puts a correspondence in order, and says of each letter when it may have been written.
import bitset { BitSet }
import json { Json }
import ./calendar { Day, gregorian }
import ./contradictions { Clash, Settlement, settle }
import ./doubt { Doubt }
import ./flag { Flag }
import ./gazetteer { Gazetteer }
import ./interpretation { Alternative, Interpretation, Objection, interpret }
import ./letter { Letter }
import ./narrowing { Bounds, Node, reading_order, referrers }
import ./precedence { Link, keeps_references }
import ./span { Span, all_time, within }

pub data Entry {
  letter: Letter,
  possible_days: List<Span>,
  flags: List<Flag>,
  doubts: List<Doubt>,
  alternatives: List<Alternative>,
}

// Letters are `unplaced` if their references go round in a circle, since no order suits those, or
// lead into one, since they can't be listed ahead of it.
pub data Chronology is Json { entries: List<Entry>, unplaced: List<Entry> }

pub spec fn Chronology.listed(self) -> List<Entry> { @entries + @unplaced }

spec fn Entry.is_in_circle_with(self, id: Int) -> Bool {
  any each in @flags { each.kind == :circular and each.letters.has(id) }
}

// No letter is listed ahead of one that it answers or mentions, unless it's unplaced and flagged
// as being in a circle with that one.
spec fn Chronology.keeps_replies_behind(self) -> Bool {
  listed = @listed()
  every above in 0..listed.size {
    every below in above..listed.size {
      if listed[above].letter.refers_to(listed[below].letter.id) {
        above >= @entries.size and listed[above].is_in_circle_with(listed[below].letter.id)
      }
    }
  }
}

// Every letter that's referred to has to be among `letters`.
pub fn arrange(known: Gazetteer, letters: [Letter]) -> Chronology {
  claim result.keeps_replies_behind()

  // Each letter is listed once, just as it was given, and with the entry that it was dated by.
  claim is_permutation(result.listed().map(entry => entry.letter), letters)
  claim is_permutation(result.listed(), date_letters(known, precedence.link(letters)).entries)

  links = precedence.link(letters)
  dated = date_letters(known, links)
  chronology = dated.in_order(links)
  proof permutation_map(chronology.listed(), dated.entries, entry => entry.letter)
  prove dated.entries.map(entry => entry.letter) == links.map(each => each.letter)
  proof permutation_transitive(
    chronology.listed().map(entry => entry.letter),
    links.map(each => each.letter),
    letters,
  )
  chronology
}

// Positions among the links, in the order that a reader gets them.
data Listing { placed: List<Int>, unplaced: List<Int> }

spec fn Listing.suits(self, links: [Link]) -> Bool {
  order = @placed + @unplaced
  is_permutation(order, range_list(0, links.size))
    and (every at in order { 0 <= at < links.size })
    and every above in 0..order.size {
      every below in above..order.size {
        if links[order[above]].letter.refers_to(links[order[below]].letter.id) {
          above >= @placed.size and links[order[above]].in_circle.has(links[order[below]].letter.id)
        }
      }
    }
}

fn Listing.new(links: [Link], earliest_days: [Day]) -> Listing {
  proved require keeps_references(links)
  claim result.suits(links)

  order = reading_order(links.map(link => copy link.listed_after), earliest_days)
  proof permutation_has_same_items(order, range_list(0, links.size))
  prove every at in order { 0 <= at < links.size }
  placed = order.filter(at => links[at].is_placed())
  unplaced = order.filter(at => not links[at].is_placed())
  proof permutation_partition(order, at => links[at].is_placed(), at => not links[at].is_placed())
  proof permutation_transitive(placed + unplaced, order, range_list(0, links.size))
  prove every above in 0..order.size {
    every below in above..order.size { not links[order[above]].follows(order[below]) }
  }

  prove every above in 0..placed.size {
    every below in above..placed.size { not links[placed[above]].follows(placed[below]) }
  }

  prove every above in 0..unplaced.size {
    every below in above..unplaced.size { not links[unplaced[above]].follows(unplaced[below]) }
  }

  Listing { placed, unplaced }
}

// The entries are in the order of their links.
data Dated { entries: List<Entry>, listing: Listing }

spec fn Entry.is_for(self, link: Link) -> Bool {
  @letter == link.letter and every id in link.in_circle { @is_in_circle_with(id) }
}

spec fn Dated.is_for(self, links: [Link]) -> Bool {
  @listing.suits(links)
    and @entries.size == links.size
    and every at in 0..links.size { @entries[at].is_for(links[at]) }
}

fn Dated.in_order(self, links: [Link]) -> Chronology {
  proved require @is_for(links)
  claim result.keeps_replies_behind(), is_permutation(result.listed(), @entries)

  chronology = Chronology {
    entries: @listing.placed.map(at => copy @entries[at]),
    unplaced: @listing.unplaced.map(at => copy @entries[at]),
  }

  spec order = @listing.placed + @listing.unplaced
  prove chronology.listed() == order.map(at => @entries[at])
  prove @entries == range_list(0, links.size).map(at => @entries[at])
  proof permutation_map(order, range_list(0, links.size), at => @entries[at])
  chronology
}

fn date_letters(known: Gazetteer, links: [Link]) -> Dated {
  proved require keeps_references(links)
  claim result.is_for(links)

  interpreted = links.map(link => interpret(known, link.letter.dates(), link.letter.places()))
  nodes = List.filled_by(links.size, at => Node {
    days: days_or_any(interpreted[at].days()),
    earlier: links[at].earlier,
  })

  Settlement { bounds, clashes } = settle(nodes)
  listing = Listing(links, bounds.earliest)
  order_doubts = doubt_order(links, bounds, listing.placed + listing.unplaced)
  later = referrers(nodes)

  var entries = List<Entry>()
  for at, found in take interpreted {
    invariant entries.size == at and every done in 0..at { entries[done].is_for(links[done]) }

    verdict = Verdict {
      window: Span { first: bounds.earliest[at], last: bounds.latest[at] },
      limits: limits_on(links, bounds, links[at].earlier, later[at]),
      clash_flags: clash_flags(links, clashes, at),
      order_doubt: order_doubts[at],
    }

    entries.push(Entry(links[at], found, verdict))
  }

  Dated { entries, listing }
}

// A date that never happened counts for nothing.
fn days_or_any(take days: List<Span>) -> List<Span> {
  if days.is_empty() { [all_time] } else { days }
}

// What the rest of the exchange shows about a letter.
data Verdict { window: Span, limits: List<Limit>, clash_flags: List<Flag>, order_doubt: Doubt? }

data Limit { allowed: Span, objection: Objection }

// An alternative that the order rules out names the letter that limits it most.
fn limits_on(links: [Link], bounds: Bounds, earlier: [Size], later: [Size]) -> List<Limit> {
  var limits = List<Limit>()
  if earlier.max_by(each => bounds.earliest[each]) is some(before) {
    limits.push(following(links[before].letter.id, bounds.earliest[before]))
  }

  if later.min_by(each => bounds.latest[each]) is some(after) {
    limits.push(preceding(links[after].letter.id, bounds.latest[after]))
  }

  limits
}

fn following(id: Int, first: Day) -> Limit {
  explanation = "It follows letter {id}, which wasn't written before {gregorian(first)}."
  Limit {
    allowed: Span { ..all_time, first },
    objection: Objection { reason: :too_early, explanation },
  }
}

fn preceding(id: Int, last: Day) -> Limit {
  explanation = "It precedes letter {id}, which was written by {gregorian(last)}."
  Limit {
    allowed: Span { ..all_time, last },
    objection: Objection { reason: :too_late, explanation },
  }
}

fn clash_flags(links: [Link], clashes: [Clash], at: Int) -> List<Flag> {
  clashes
    .filter(clash => clash.earlier == at or clash.later == at)
    .map(clash => if clash.later == at {
      flag.too_early(links[clash.earlier].letter.id)
    } else {
      flag.too_late(links[clash.later].letter.id)
    })
}

// Two letters could change places if their days allow it, and no chain of references forbids it.
fn doubt_order(links: [Link], bounds: Bounds, order: [Int]) -> List<Doubt?> {
  var ancestors = List.filled(links.size, BitSet())
  var doubts: List<Doubt?> = List.filled(links.size, none)
  for position, at in order {
    var follows = BitSet.of(links[at].earlier)
    for before in links[at].earlier { follows.add_all(ancestors[before]) }
    rivals = order[..position]
      .filter(ahead => bounds.earliest[at] <= bounds.latest[ahead] and not follows.has(ahead))
      .map(ahead => links[ahead].letter.id)
    if not rivals.is_empty() { doubts[at] = doubt.about_order(rivals) }
    ancestors[at] = follows
  }

  doubts
}

fn Entry.new(link: Link, take found: Interpretation, verdict: Verdict) -> Entry {
  claim result.is_for(link)

  own_days = found.days()
  var flags = copy verdict.clash_flags, possible_days: List<Span> = [verdict.window]
  if own_days.is_empty() { flags.push(flag.impossible_date()) }

  // A flagged date's alternatives are left open, since the mistake may be another letter's.
  if flags.is_empty() {
    possible_days = within(own_days, verdict.window)
    for limit in verdict.limits { found.restrict(limit.allowed, limit.objection) }
  }

  var doubts = doubt.about(found)
  if verdict.order_doubt is some(about_order) { doubts.push(about_order) }

  // A circle is a fault of the references, so its flag doesn't set the letter's date aside.
  if not link.in_circle.is_empty() {
    flags.push(flag.circular(link.in_circle))
  } else if not link.is_placed() {
    doubts.push(doubt.about_references(link.unplaced))
  }

  Entry { letter: link.letter, possible_days, flags, doubts, alternatives: found.alternatives }
}
