// What a reader is told about one letter.
import ./calendar { Day }
import ./doubt { Doubt }
import ./flag { Flag }
import ./interpretation { Alternative, Interpretation, Sense, leaves_open, shows }
import ./letter { Letter }
import ./precedence { Link }
import ./span { Span, allows, is_wholly_before, within }
import ./verdict { Verdict }

pub data Entry {
  letter: Letter,
  possible_days: List<Span>,
  flags: List<Flag>,
  doubts: List<Doubt>,
  alternatives: List<Alternative>,
}

pub spec fn Entry.is_in_circle_with(self, id: Int) -> Bool {
  any each in @flags { each.kind == :circular and each.letters.has(id) }
}

pub spec fn Entry.is_set_aside(self) -> Bool {
  any each in @flags { each.kind.sets_date_aside }
}

pub spec fn Entry.is_for(self, link: Link) -> Bool {
  @letter == link.letter
    and (every id in link.in_circle { @is_in_circle_with(id) })
    and if link.in_circle.is_empty() {
      every each in @flags { each.kind != :circular }
    }
}

// The day is among its possible days, and no alternative that meant it has been ruled out.
pub spec fn Entry.keeps(self, found: Interpretation, day: Day) -> Bool {
  allows(@possible_days, day) and every sense: Sense {
    if sense.situation.day == day and leaves_open(found.alternatives, sense) {
      leaves_open(@alternatives, sense)
    }
  }
}

// It has a possible day, and unless its date is set aside, none that the date doesn't allow.
pub spec fn Entry.stays_within(self, found: Interpretation) -> Bool {
  not @possible_days.is_empty() and every day: Day {
    if allows(@possible_days, day) { @is_set_aside() or found.has(day) }
  }
}

pub spec fn Entry.shows_all_of(self, found: Interpretation) -> Bool {
  every sense: Sense {
    shows(@alternatives, sense) == shows(found.alternatives, sense)
  }
}

pub spec fn Entry.reflects(self, link: Link, found: Interpretation, verdict: Verdict) -> Bool {
  @is_for(link)
    and @shows_all_of(found)
    and @is_set_aside() == (not verdict.clash_flags.is_empty() or found.is_impossible())
    and every day: Day {
      if verdict.window.has(day) and (@is_set_aside() or found.has(day)) {
        @keeps(found, day)
      } else {
        not allows(@possible_days, day)
      }
    }
}

// No letter is listed behind one whose possible days all come after its own.
pub spec fn is_chronological(entries: [Entry]) -> Bool {
  every above in 0..entries.size {
    every below in above..entries.size {
      not is_wholly_before(entries[below].possible_days, entries[above].possible_days)
    }
  }
}

pub fn Entry.new(link: Link, take found: Interpretation, verdict: Verdict) -> Entry {
  proved require verdict.is_coherent()
  claim result.reflects(link, old found, verdict)

  own_days = found.days()
  var flags = copy verdict.clash_flags, possible_days: List<Span> = [verdict.window]
  if own_days.is_empty() { flags.push(flag.impossible_date()) }

  // A flagged date's alternatives are left open, since the mistake may be another letter's.
  if flags.is_empty() {
    possible_days = within(own_days, verdict.window)
    for limit in verdict.limits {
      invariant every sense: Sense {
        shows(found.alternatives, sense) == shows((old found).alternatives, sense)
      }

      invariant every sense: Sense {
        if verdict.window.has(sense.situation.day)
            and leaves_open((old found).alternatives, sense) {
          leaves_open(found.alternatives, sense)
        }
      }

      found.restrict(limit.allowed, limit.objection)
    }
  }

  var doubts = doubt.about(found, verdict.window)
  if verdict.order_doubt is some(about_order) { doubts.push(about_order) }

  // A circle is a fault of the references, so its flag doesn't set the letter's date aside.
  if not link.in_circle.is_empty() {
    flags.push(flag.circular(link.in_circle))
  } else if not link.is_placed() {
    doubts.push(doubt.about_references(link.unplaced))
  }

  if verdict.likely_flag is some(about_likely_day) { flags.push(about_likely_day) }
  Entry { letter: link.letter, possible_days, flags, doubts, alternatives: found.alternatives }
}
