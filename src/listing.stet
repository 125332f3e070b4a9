// The order in which a reader gets the letters.
import ./calendar { Day, first_day }
import ./narrowing { Bounds, lower_to }
import ./precedence { Link, keeps_references }

// Each has positions among the links.
pub data Listing { placed: List<Int>, unplaced: List<Int> }

pub spec fn Listing.suits(self, links: [Link]) -> Bool {
  order = @placed + @unplaced
  is_permutation(order, range_list(0, links.size))
    and (every at in order { 0 <= at < links.size })
    and (if @unplaced.is_empty() {
      every link in links { link.is_placed() }
    })
    and every above in 0..order.size {
      every below in above..order.size {
        if links[order[above]].letter.refers_to(links[order[below]].letter.id) {
          above >= @placed.size and links[order[above]].in_circle.has(links[order[below]].letter.id)
        }
      }
    }
}

// Each letter has a day, and its days don't begin before those of one that it refers to.
spec fn respect_references(bounds: Bounds, earlier: [List<Size>]) -> Bool {
  Bounds { earliest, latest } = bounds
  earliest.size == earlier.size and latest.size == earlier.size and every at in 0..earlier.size {
    earliest[at] <= latest[at]
      and every before in earlier[at] { before < at and earliest[before] <= earliest[at] }
  }
}

spec fn are_within(days: [Day], bounds: Bounds) -> Bool {
  Bounds { earliest, latest } = bounds
  earliest.size == days.size
    and latest.size == days.size
    and every at in 0..days.size { earliest[at] <= days[at] <= latest[at] }
}

// No letter is behind one whose first day is after its own last.
spec fn has_none_behind_a_later(order: [Int], bounds: Bounds) -> Bool {
  Bounds { earliest, latest } = bounds
  (every at in order { 0 <= at < earliest.size and at < latest.size })
    and every above in 0..order.size {
      every below in above..order.size { earliest[order[above]] <= latest[order[below]] }
    }
}

pub fn Listing.new(links: [Link], bounds: Bounds) -> Listing {
  proved require keeps_references(links)
  claim result.suits(links)
  claim if result.unplaced.is_empty()
      and respect_references(bounds, links.map(link => link.listed_after)) {
    has_none_behind_a_later(result.placed, bounds)
  }

  days = List.filled_by(links.size, at => usual_day(bounds, at))
  order = reading_order(links.map(link => copy link.listed_after), days)
  placed = order.filter(at => links[at].is_placed())
  unplaced = order.filter(at => not links[at].is_placed())
  prove every above in 0..order.size {
    every below in above..order.size { not links[order[above]].follows(order[below]) }
  }

  prove every above in 0..placed.size {
    every below in above..placed.size { not links[placed[above]].follows(placed[below]) }
  }

  Listing { placed, unplaced }
}

// The day to list a letter by: its earliest, or its last if it has no earliest, so one with neither
// is at the end.
fn usual_day(bounds: Bounds, at: Size) -> Day {
  if bounds.earliest[at] == first_day { bounds.latest[at] } else { bounds.earliest[at] }
}

// The order in which to show the letters: each by its day, but ahead of the first that refers to
// it.
fn reading_order(earlier: [List<Size>], days: [Day]) -> List<Int> {
  require days.size == earlier.size
  require every at in 0..earlier.size { earlier[at].all(before => before < at) }
  claim is_permutation(result, range_list(0, earlier.size))

  // No letter is shown before one that it refers to.
  claim every above in 0..result.size {
    every below in above..result.size { not earlier[result[above]].has(result[below]) }
  }

  // Nor is it shown behind one that's certainly later, by any bounds that the days are within.
  claim every bounds: Bounds {
    if respect_references(bounds, earlier) and are_within(days, bounds) {
      has_none_behind_a_later(result, bounds)
    }
  }

  var keys = copy days
  for at in reverse 0..earlier.size {
    invariant every done in at..earlier.size {
      every before in earlier[done] { keys[before] <= keys[done] }
    }

    invariant every bounds: Bounds {
      if respect_references(bounds, earlier) and are_within(days, bounds) {
        are_within(keys, bounds)
      }
    }

    lower_to(edit keys, earlier[at], keys[at])
  }

  List.filled_by(earlier.size, at => at).sorted_by(at => (keys[at], at))
}
