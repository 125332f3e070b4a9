// Works out from the references alone which letters each letter has to follow. It follows every
// letter that its references lead to, unless that one's lead back to it. Those two are in a circle.
import graph { Components, Graph }
import ./letter { Letter }

pub data Link {
  letter: Letter,
  earlier: List<Size>,       // where in the list the letters that it directly follows are
  listed_after: List<Size>,  // those, and as many as can be of those it refers to in its circle
  in_circle: List<Int>,      // the ids that it refers to in its own circle
  unplaced: List<Int>,       // the ids that it refers to that have no place in the order
}

// A circle has no place in the order, and so nor has a letter that has to follow one.
pub fn Link.is_placed(self) -> Bool { @unplaced.is_empty() }

// Lists each letter after those that it follows. Every letter that's referred to has to be among
// `letters`.
pub fn link(letters: [Letter]) -> List<Link> {
  ordered = earlier_first(letters)
  referred = positions_of(ordered, ordered.map(letter => letter.references()))
  circles = circles_of(referred)
  followed = List.filled_by(circles.count, circle => followed_by(circle, circles, referred))

  var links = List<Link>()
  for at, letter in ordered {
    circle = circles.labels[at]
    in_circle = referred[at].filter(to => circles.labels[to] == circle)
    links.push(Link {
      letter,
      earlier: followed[circle],
      listed_after: followed[circle] + in_circle.filter(to => to < at),
      in_circle: in_circle.map(to => ordered[to].id),
      unplaced: referred[at]
        .filter(to => to >= at or not links[to].is_placed())
        .map(to => ordered[to].id),
    })
  }

  links
}

// No order suits all the references in a circle, but unless its answers go round too, one suits
// those.
fn earlier_first(letters: [Letter]) -> List<Letter> {
  by_references = circles_of(positions_of(letters, letters.map(letter => letter.references())))
  by_answers = circles_of(positions_of(letters, letters.map(letter => copy letter.notes.answers)))
  List
    .filled_by(letters.size, at => at)
    .sorted_by(at => (by_references.labels[at], by_answers.labels[at]))
    .map(at => copy letters[at])
}

fn positions_of(letters: [Letter], lists_of_ids: [List<Int>]) -> List<List<Size>> {
  positions = Map.of_pairs(List.filled_by(letters.size, at => (letters[at].id, Size(at))))
  lists_of_ids.map(ids => ids.filter_map(id => positions.get(id)))
}

// A letter that's in no circle is one by itself. Each is numbered after those that it leads to.
fn circles_of(referred: [List<Size>]) -> Components {
  Graph.of_lists(referred.map(each => each.map(to => Int(to)))).strongly_connected_components()
}

// All the letters of the other circles that any letter of this one refers to.
fn followed_by(circle: Size, circles: Components, referred: [List<Size>]) -> List<Size> {
  Set.of(circles.members(circle).flat_map(at => referred[at].map(to => Size(circles.labels[to]))))
    .keys()
    .filter(other => other != circle)
    .flat_map(other => circles.members(other).map(at => Size(at)))
}
