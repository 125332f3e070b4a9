// The order in which a reader gets the letters.
import ./calendar { Day }
import ./narrowing { Bounds, is_referred_to, reading_order }
import ./precedence { Link, keeps_references }

// Each has positions among the links.
pub data Listing { placed: List<Int>, unplaced: List<Int> }

pub spec fn Listing.suits(self, links: [Link]) -> Bool {
  order = @placed + @unplaced
  is_permutation(order, range_list(0, links.size))
    and (every at in order { 0 <= at < links.size })
    and (if @unplaced.is_empty() {
      every link in links { link.is_placed() }
    })
    and every above in 0..order.size {
      every below in above..order.size {
        if links[order[above]].letter.refers_to(links[order[below]].letter.id) {
          above >= @placed.size and links[order[above]].in_circle.has(links[order[below]].letter.id)
        }
      }
    }
}

pub spec fn Listing.heeds_likely_days(self, links: [Link], bounds: Bounds) -> Bool {
  every above in 0..@placed.size {
    every below in above..@placed.size {
      (ahead, behind) = (@placed[above], @placed[below])
      if links[ahead].letter.likely_day() is some(later)
          and links[behind].letter.likely_day() is some(sooner)
          and bounds.earliest[behind] <= sooner < later <= bounds.latest[ahead] {
        is_referred_to(links.map(link => link.listed_after), ahead)
      }
    }
  }
}

pub fn Listing.new(links: [Link], bounds: Bounds) -> Listing {
  proved require keeps_references(links)
  claim result.suits(links)
  claim if result.unplaced.is_empty() and bounds.suit(links.map(link => link.listed_after)) {
    bounds.allow(result.placed)
  }

  claim result.heeds_likely_days(links, bounds)

  days = List.filled_by(links.size, at => links[at].letter.likely_day() else bounds.usual_day(at))
  wanted = listed_by(links, days)

  // A likely day may lie outside its letter's possible days. It's only an opinion, so it mustn't
  // put a letter behind one that's certainly later.
  if bounds.are_kept_by(wanted.placed) { wanted } else { listed_by(links, bounds.nearest_to(days)) }
}

fn listed_by(links: [Link], days: [Day]) -> Listing {
  proved require keeps_references(links)
  claim result.suits(links)
  claim every bounds: Bounds {
    if result.unplaced.is_empty()
        and bounds.suit(links.map(link => link.listed_after))
        and bounds.enclose(days) {
      bounds.allow(result.placed)
    }
  }

  claim every above in 0..result.placed.size {
    every below in above..result.placed.size {
      days[result.placed[above]] <= days[result.placed[below]]
        or is_referred_to(links.map(link => link.listed_after), result.placed[above])
    }
  }

  order = reading_order(links.map(link => copy link.listed_after), days)
  placed = order.filter(at => links[at].is_placed())
  unplaced = order.filter(at => not links[at].is_placed())
  prove every above in 0..order.size {
    every below in above..order.size { not links[order[above]].follows(order[below]) }
  }

  prove every above in 0..placed.size {
    every below in above..placed.size { not links[placed[above]].follows(placed[below]) }
  }

  Listing { placed, unplaced }
}
