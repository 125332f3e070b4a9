// The order in which a reader gets the letters.
import ./narrowing { Bounds, reading_order }
import ./precedence { Link, keeps_references }

// Each has positions among the links.
pub data Listing { placed: List<Int>, unplaced: List<Int> }

pub spec fn Listing.suits(self, links: [Link]) -> Bool {
  order = @placed + @unplaced
  is_permutation(order, range_list(0, links.size))
    and (every at in order { 0 <= at < links.size })
    and (if @unplaced.is_empty() {
      every link in links { link.is_placed() }
    })
    and every above in 0..order.size {
      every below in above..order.size {
        if links[order[above]].letter.refers_to(links[order[below]].letter.id) {
          above >= @placed.size and links[order[above]].in_circle.has(links[order[below]].letter.id)
        }
      }
    }
}

pub fn Listing.new(links: [Link], bounds: Bounds) -> Listing {
  proved require keeps_references(links)
  claim result.suits(links)
  claim if result.unplaced.is_empty() and bounds.suit(links.map(link => link.listed_after)) {
    bounds.allow(result.placed)
  }

  days = List.filled_by(links.size, at => bounds.usual_day(at))
  order = reading_order(links.map(link => copy link.listed_after), days)
  placed = order.filter(at => links[at].is_placed())
  unplaced = order.filter(at => not links[at].is_placed())
  prove every above in 0..order.size {
    every below in above..order.size { not links[order[above]].follows(order[below]) }
  }

  prove every above in 0..placed.size {
    every below in above..placed.size { not links[placed[above]].follows(placed[below]) }
  }

  Listing { placed, unplaced }
}
