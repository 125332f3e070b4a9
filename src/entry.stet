// What a reader is told about one letter.
import ./alternative { Alternative }
import ./calendar { Day }
import ./doubt { Doubt }
import ./flag { Flag }
import ./interpretation { Interpretation }
import ./letter { Letter }
import ./precedence { Link }
import ./sense { Sense, leaves_open, shows }
import ./span { Span, allows, within }
import ./verdict { Verdict }

pub data Entry {
  letter: Letter,
  possible_days: List<Span>,
  flags: List<Flag>,
  doubts: List<Doubt>,
  alternatives: List<Alternative>,
}

pub spec fn Entry.is_in_circle_with(self, id: Int) -> Bool {
  any each in @flags { each.kind == :circular and each.letters.has(id) }
}

pub spec fn Entry.is_set_aside(self) -> Bool {
  any each in @flags { each.kind.sets_date_aside }
}

pub spec fn Entry.is_likely_day_flagged(self) -> Bool {
  any each in @flags { each.kind == :impossible_likely_day }
}

// Its likely day, or its possible days if it has none or that's flagged.
pub spec fn Entry.is_presumed_on(self, day: Day) -> Bool {
  allows(@possible_days, day)
    and (@is_likely_day_flagged() or (@letter.likely_day() else day) == day)
}

pub spec fn Entry.is_for(self, link: Link) -> Bool {
  @letter == link.letter
    and (every id in link.in_circle { @is_in_circle_with(id) })
    and if link.in_circle.is_empty() {
      every each in @flags { each.kind != :circular }
    }
}

// The day is among its possible days, and no alternative that meant it has been ruled out.
pub spec fn Entry.keeps(self, found: Interpretation, day: Day) -> Bool {
  allows(@possible_days, day) and every sense: Sense {
    if sense.situation.day == day and leaves_open(found.alternatives, sense) {
      leaves_open(@alternatives, sense)
    }
  }
}

// It has a possible day, and unless its date is set aside, none that the date doesn't allow.
pub spec fn Entry.stays_within(self, found: Interpretation) -> Bool {
  not @possible_days.is_empty() and every day: Day {
    if allows(@possible_days, day) { @is_set_aside() or found.has(day) }
  }
}

pub spec fn Entry.shows_all_of(self, found: Interpretation) -> Bool {
  every sense: Sense {
    shows(@alternatives, sense) == shows(found.alternatives, sense)
  }
}

pub spec fn Entry.reflects(self, link: Link, found: Interpretation, verdict: Verdict) -> Bool {
  @is_for(link)
    and @shows_all_of(found)
    and @is_likely_day_flagged() == (verdict.likely_flag is not none)
    and @is_set_aside() == (not verdict.clash_flags.is_empty() or found.is_impossible())
    and every day: Day {
      if verdict.window.has(day) and (@is_set_aside() or found.has(day)) {
        @keeps(found, day)
      } else {
        not allows(@possible_days, day)
      }
    }
}

pub fn Entry.new(link: Link, take found: Interpretation, verdict: Verdict) -> Entry {
  proved require verdict.is_coherent()
  claim result.reflects(link, old found, verdict)

  own_days = found.days()
  var flags = copy verdict.clash_flags, possible_days: List<Span> = [verdict.window]
  if own_days.is_empty() { flags.push(flag.impossible_date()) }

  // A flagged date's alternatives are left open, since the mistake may be another letter's.
  if flags.is_empty() {
    possible_days = within(own_days, verdict.window)
    for cutoff in verdict.cutoffs {
      invariant every sense: Sense {
        shows(found.alternatives, sense) == shows((old found).alternatives, sense)
      }

      invariant every sense: Sense {
        if verdict.window.has(sense.situation.day)
            and leaves_open((old found).alternatives, sense) {
          leaves_open(found.alternatives, sense)
        }
      }

      found.restrict(cutoff.allowed, cutoff.objection)
    }
  }

  var doubts = doubt.about(found, verdict.window)
  if verdict.order_doubt is some(about_order) { doubts.push(about_order) }

  if link.in_circle.is_empty() and not link.is_placed() {
    doubts.push(doubt.about_references(link.unplaced))
  }

  flags.append(flags_on_notes(link, verdict))
  prove if not verdict.clash_flags.is_empty() or own_days.is_empty() {
    flags[0].kind.sets_date_aside
  }

  Entry { letter: link.letter, possible_days, flags, doubts, alternatives: found.alternatives }
}

// A circle or a wrong likely day is a fault of the notes, so these don't set the date aside.
fn flags_on_notes(link: Link, verdict: Verdict) -> List<Flag> {
  proved require verdict.is_coherent()
  claim every each in result { not each.kind.sets_date_aside }
  claim (any each in result { each.kind == :impossible_likely_day })
    == (verdict.likely_flag is not none)
  claim (any each in result { each.kind == :circular }) == not link.in_circle.is_empty()
  claim every each in result {
    if each.kind == :circular { each.letters == link.in_circle }
  }

  var flags = List<Flag>()
  if not link.in_circle.is_empty() { flags.push(flag.circular(link.in_circle)) }
  if verdict.likely_flag is some(about_likely_day) { flags.push(about_likely_day) }
  flags
}
