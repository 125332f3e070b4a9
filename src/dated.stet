// Dates the letters of an exchange together, from each one's own date and those that it follows.
import ./calendar { Day }
import ./contradictions { is_history_without, settle, suits_around }
import ./entry { Entry }
import ./interpretation { Interpretation }
import ./likely { presumed_bounds }
import ./listing { Listing }
import ./narrowing { Node }
import ./precedence { Link, adds_nothing, keeps_references }
import ./span { Span, all_time, allows }
import ./verdict { Verdict, verdicts_on }

// The entries are in the order of their links.
pub data Dated { entries: List<Entry>, listing: Listing }

pub spec fn Dated.is_for(self, links: [Link]) -> Bool {
  @listing.suits(links)
    and @entries.size == links.size
    and every at in 0..links.size { @entries[at].is_for(links[at]) }
}

// No letter is given a day before one that it follows.
pub spec fn respects(links: [Link], days: [Day]) -> Bool {
  days.size == links.size and every at in 0..links.size {
    every before in links[at].earlier { before < links.size and days[before] <= days[at] }
  }
}

// The days suit the references, and every date that isn't flagged.
pub spec fn is_credible(
  links: [Link],
  interpreted: [Interpretation],
  entries: [Entry],
  days: [Day],
) -> Bool {
  respects(links, days)
    and interpreted.size == links.size
    and entries.size == links.size
    and every at in 0..links.size { entries[at].is_set_aside() or interpreted[at].has(days[at]) }
}

// No letter is listed behind one that's certainly later, if each likely day that isn't flagged is
// taken as its letter's only day. Such a day is always a possible one.
pub spec fn follows_likely_days(entries: [Entry]) -> Bool {
  every above in 0..entries.size {
    every below in above..entries.size {
      any sooner: Day {
        any later: Day {
          entries[above].is_presumed_on(sooner)
            and entries[below].is_presumed_on(later)
            and sooner <= later
        }
      }
    }
  }
}

spec fn keeps_pace(earlier: [Span], later: [Span]) -> Bool {
  (every day: Day {
    if allows(later, day) {
      any span in earlier { span.first <= day }
    }
  })
    and every day: Day {
      if allows(earlier, day) {
        any span in later { day <= span.last }
      }
    }
}

spec fn runs_between(spans: [Span], first: Day, last: Day) -> Bool {
  allows(spans, first) and allows(spans, last) and every day: Day {
    if allows(spans, day) { first <= day <= last }
  }
}

pub fn date_letters(links: [Link], take interpreted: List<Interpretation>) -> Dated {
  proved require keeps_references(links), adds_nothing(links), interpreted.size == links.size
  spec found = old interpreted
  claim result.is_for(links)
  claim if result.listing.unplaced.is_empty() {
    follows_likely_days(result.listing.placed.map(at => result.entries[at]))
  }

  // The dates that aren't flagged can all be true.
  claim any days: List<Day> { is_credible(links, found, result.entries, days) }

  // If they are, no letter loses its true day.
  claim every truth: List<Day> {
    if is_credible(links, found, result.entries, truth) {
      every at in 0..links.size { result.entries[at].keeps(found[at], truth[at]) }
    }
  }

  // Whatever is wrong elsewhere, a letter whose own chains are sound keeps its date and its day.
  claim every truth: List<Day> {
    every at in 0..links.size {
      if suits_around(nodes_of(links, found), truth, at) and found[at].has(truth[at]) {
        not result.entries[at].is_set_aside() and result.entries[at].keeps(found[at], truth[at])
      }
    }
  }

  // If every date can be true, none is flagged.
  claim every truth: List<Day> {
    if respects(links, truth) and (every at in 0..links.size { found[at].has(truth[at]) }) {
      every entry in result.entries { not entry.is_set_aside() }
    }
  }

  // The likely days that aren't flagged can all be true, along with those dates.
  claim any days: List<Day> {
    is_credible(links, found, result.entries, days)
      and every at in 0..links.size { result.entries[at].is_presumed_on(days[at]) }
  }

  // If every likely day can be, none is flagged.
  claim every truth: List<Day> {
    if is_credible(links, found, result.entries, truth)
        and (every at in 0..links.size {
          (links[at].letter.likely_day() else truth[at]) == truth[at]
        }) {
      every entry in result.entries { not entry.is_likely_day_flagged() }
    }
  }

  // A letter's possible days neither begin nor end before those of one that it follows.
  claim every at in 0..links.size {
    every before in links[at].earlier {
      before < at
        and keeps_pace(result.entries[before].possible_days, result.entries[at].possible_days)
    }
  }

  claim every at in 0..links.size { result.entries[at].shows_all_of(found[at]) }
  claim every at in 0..links.size { result.entries[at].stays_within(found[at]) }

  nodes = nodes_of(links, interpreted)
  settled = settle(nodes)
  opinions = likely.weigh(links.map(link => link.letter.likely_day()), settled)
  presumed = presumed_bounds(settled.trusted, opinions)
  listing = Listing(links, presumed)
  verdicts = verdicts_on(links, nodes, settled, opinions, listing)
  entries = entries_of(links, interpreted, verdicts)

  // This carries settle's claims over to the entries.
  prove every days: List<Day> {
    is_credible(links, found, entries, days) == is_history_without(nodes, settled.clashes, days)
  }

  prove every at in 0..links.size {
    runs_between(entries[at].possible_days, settled.bounds.earliest[at], settled.bounds.latest[at])
  }

  prove every at in 0..links.size {
    entries[at].is_presumed_on(presumed.earliest[at])
      and entries[at].is_presumed_on(presumed.latest[at])
  }

  Dated { entries, listing }
}

// The alternatives are moved and not copied, since there can be a great many.
fn entries_of(
  links: [Link],
  take interpreted: List<Interpretation>,
  verdicts: [Verdict],
) -> List<Entry> {
  require links.size == interpreted.size, verdicts.size == links.size
  proved require every verdict in verdicts { verdict.is_coherent() }
  claim result.size == links.size
  claim every at in 0..links.size {
    result[at].reflects(links[at], (old interpreted)[at], verdicts[at])
  }

  var entries = List<Entry>()
  for at, found in take interpreted {
    invariant entries.size == at and every done in 0..at {
      entries[done].reflects(links[done], (old interpreted)[done], verdicts[done])
    }

    entries.push(Entry(links[at], found, verdicts[at]))
  }

  entries
}

// A date that never happened counts for nothing.
fn nodes_of(links: [Link], interpreted: [Interpretation]) -> List<Node> {
  require interpreted.size == links.size
  claim result.size == links.size
  claim every at in 0..links.size { result[at].earlier == links[at].earlier }
  claim every at in 0..links.size {
    every day: Day {
      allows(result[at].days, day) == (interpreted[at].has(day) or interpreted[at].is_impossible())
    }
  }

  List.filled_by(links.size, at => Node {
    days: days_or_any(interpreted[at]),
    earlier: links[at].earlier,
  })
}

fn days_or_any(found: Interpretation) -> List<Span> {
  claim every day: Day {
    allows(result, day) == (found.has(day) or found.is_impossible())
  }

  days = found.days()
  if days.is_empty() { [all_time] } else { days }
}
