// Puts a correspondence in order, and says of each letter when it may have been written.
import json { Json }
import ./calendar { Day, first_day }
import ./dated { Dated, date_letters, follows_likely_days, is_credible, respects }
import ./entry { Entry }
import ./gazetteer { Gazetteer }
import ./interpretation { Interpretation, interpret }
import ./letter { Letter }
import ./precedence { Link, adds_nothing }
import ./sense { Sense, is_unreadable, leaves_open, shows }
import ./span { allows, is_wholly_before }
import ./years { Years }

// Letters are `unplaced` if their references go round in a circle, since no order suits those, or
// lead into one, since they can't be listed ahead of it.
pub data Chronology is Json { entries: List<Entry>, unplaced: List<Entry> }

pub spec fn Chronology.listed(self) -> List<Entry> { @entries + @unplaced }

// No letter is listed ahead of one that it answers or mentions, unless it's unplaced and flagged
// as being in a circle with that one.
spec fn Chronology.keeps_replies_behind(self) -> Bool {
  listed = @listed()
  every above in 0..listed.size {
    every below in above..listed.size {
      if listed[above].letter.refers_to(listed[below].letter.id) {
        above >= @entries.size and listed[above].is_in_circle_with(listed[below].letter.id)
      }
    }
  }
}

// No letter is listed behind one whose possible days all come after its own.
spec fn is_chronological(entries: [Entry]) -> Bool {
  every above in 0..entries.size {
    every below in above..entries.size {
      not is_wholly_before(entries[below].possible_days, entries[above].possible_days)
    }
  }
}

// One way that things could have happened, as a day for each letter's id. The day is one that the
// letter's wording can mean at its place, and isn't before that of a letter that it refers to.
spec fn could_have_happened(
  known: Gazetteer,
  years: Years?,
  letters: [Letter],
  truth: Map<Int, Day>,
) -> Bool {
  every letter in letters {
    truth.get(letter.id) is some(day) and may_mean(known, years, letter, day) and every id: Int {
      if letter.refers_to(id) { truth.get(id) is some(before) and before <= day }
    }
  }
}

spec fn may_mean(known: Gazetteer, years: Years?, letter: Letter, day: Day) -> Bool {
  (any date in letter.dates() { is_unreadable(date, years) }) or any sense: Sense {
    is_plausible_sense_of(known, years, letter, sense) and sense.situation.day == day
  }
}

spec fn is_sense_of(known: Gazetteer, years: Years?, letter: Letter, sense: Sense) -> Bool {
  opaque
  sense.is_meaning_of(known, letter.dates(), letter.places(), years)
}

spec fn is_plausible_sense_of(
  known: Gazetteer,
  years: Years?,
  letter: Letter,
  sense: Sense,
) -> Bool {
  opaque
  sense.is_plausible_meaning_of(known, letter.dates(), letter.places(), years)
}

spec fn shows_every_sense(entry: Entry, known: Gazetteer, years: Years?) -> Bool {
  every sense: Sense {
    if is_sense_of(known, years, entry.letter, sense) { shows(entry.alternatives, sense) }
  }
}

// It has a possible day, and each is one that its wording can mean at its place.
spec fn is_borne_out(entry: Entry, known: Gazetteer, years: Years?) -> Bool {
  not entry.possible_days.is_empty() and every day: Day {
    if allows(entry.possible_days, day) { may_mean(known, years, entry.letter, day) }
  }
}

spec fn accepts(entry: Entry, truth: Map<Int, Day>) -> Bool {
  (every each in entry.flags { each.kind == :impossible_likely_day })
    and truth.get(entry.letter.id) is some(day)
    and allows(entry.possible_days, day)
}

// Every letter that's referred to has to be among `letters`. What holds of the entries once
// there's a circle or a contradiction is claimed by date_letters.
pub fn arrange(known: Gazetteer, letters: [Letter], years: Years? = none) -> Chronology {
  claim result.keeps_replies_behind()

  // Rules 11 and 10 of NOTES.md. The first comes from date_letters, and implies the second, since a
  // presumed day is a possible one. Rule 10 is claimed too so that it doesn't depend on how likely
  // days are defined. With a circle both are only tested, since they rest on the search for it.
  claim if result.unplaced.is_empty() { follows_likely_days(result.entries) }
  claim if result.unplaced.is_empty() { is_chronological(result.entries) }

  // Each letter is listed once, just as it was given, and with all its alternatives.
  claim is_permutation(result.listed().map(entry => entry.letter), letters)
  claim every entry in result.listed() { shows_every_sense(entry, known, years) }

  // A date that never happened there is flagged, and no other is given a day that it can't mean.
  claim every entry in result.listed() { entry.is_set_aside() or is_borne_out(entry, known, years) }

  // If the dates could all be true, only a likely day can be flagged, and no true day is dropped.
  claim every truth: Map<Int, Day> {
    if result.unplaced.is_empty() and could_have_happened(known, years, letters, truth) {
      every entry in result.listed() { accepts(entry, truth) }
    }
  }

  links = precedence.link(letters)
  interpreted = links.map(link => interpret_letter(known, years, link.letter))
  spec found = interpreted
  dated = date_letters(links, interpreted)
  prove every at in 0..links.size { letters.has(links[at].letter) }

  prove every truth: Map<Int, Day> {
    if dated.listing.unplaced.is_empty() and could_have_happened(known, years, letters, truth) {
      every entry in dated.entries { accepts(entry, truth) }
    }
  } by {
    days = days_of(links, truth)
    is_respected(known, years, letters, links, truth)
    prove is_credible(links, found, dated.entries, days)
    prove every at in 0..links.size { accepts(dated.entries[at], truth) } by {
      prove dated.entries[at].is_for(links[at]) and not dated.entries[at].is_set_aside()
    }
  }

  chronology = in_order(dated, links)
  prove dated.entries.map(entry => entry.letter) == links.map(each => each.letter)
  chronology
}

fn interpret_letter(known: Gazetteer, years: Years?, letter: Letter) -> Interpretation {
  claim every sense: Sense {
    if is_sense_of(known, years, letter, sense) { shows(result.alternatives, sense) }
  }

  claim every sense: Sense {
    if is_plausible_sense_of(known, years, letter, sense) {
      leaves_open(result.alternatives, sense)
    }
  }

  claim every day: Day {
    if may_mean(known, years, letter, day) { result.has(day) }
  }

  claim every day: Day {
    if result.has(day) { may_mean(known, years, letter, day) }
  } by {
    interpretation.has_open_sense(result, day)
  }

  interpret(known, letter.dates(), letter.places(), years)
}

fn in_order(dated: Dated, links: [Link]) -> Chronology {
  proved require dated.is_for(links)
  claim result.keeps_replies_behind(), is_permutation(result.listed(), dated.entries)
  claim result.entries == dated.listing.placed.map(at => dated.entries[at])

  chronology = Chronology {
    entries: dated.listing.placed.map(at => copy dated.entries[at]),
    unplaced: dated.listing.unplaced.map(at => copy dated.entries[at]),
  }

  spec order = dated.listing.placed + dated.listing.unplaced
  prove chronology.listed() == order.map(at => dated.entries[at])
  prove dated.entries == range_list(0, links.size).map(at => dated.entries[at])
  proof permutation_map(order, range_list(0, links.size), at => dated.entries[at])
  chronology
}

spec fn days_of(links: [Link], truth: Map<Int, Day>) -> List<Day> {
  links.map(link => truth.get(link.letter.id) else Day(first_day))
}

proof fn is_respected(
  known: Gazetteer,
  years: Years?,
  letters: [Letter],
  links: [Link],
  truth: Map<Int, Day>,
) {
  require could_have_happened(known, years, letters, truth), adds_nothing(links)
  require every link in links { link.is_placed() and letters.has(link.letter) }
  claim respects(links, days_of(links, truth))
  claim every at in 0..links.size {
    truth.get(links[at].letter.id) == days_of(links, truth)[at]
      and may_mean(known, years, links[at].letter, days_of(links, truth)[at])
  }
}
