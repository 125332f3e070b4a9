// Works out from the references alone which letters each letter has to follow. It follows every
// letter that its references lead to, unless that one's lead back to it. Those two are in a circle.
import graph { Components, Graph }
import ./letter { Letter }

pub data Link {
  letter: Letter,
  earlier: List<Size>,        // the positions of the letters that it directly follows
  listed_after: List<Size>,   // those, and as many as can be of those it refers to in its circle
  in_circle: List<Int> = [],  // the ids that it refers to in its own circle
  unplaced: List<Int> = [],   // the ids that it refers to that have no place in the order
}

// A circle has no place in the order, and so nor has a letter that has to follow one.
pub fn Link.is_placed(self) -> Bool { @unplaced.is_empty() }

// Every reference is followed, unless it's reported as part of a circle.
pub spec fn keeps_references(links: [Link]) -> Bool {
  every at in 0..links.size {
    every to in 0..links.size {
      if links[at].letter.refers_to(links[to].letter.id) {
        if links[at].is_placed() {
          links[at].follows(to) and links[to].is_placed()
        } else {
          links[at].follows(to) or links[at].in_circle.has(links[to].letter.id)
        }
      }
    }
  }
}

pub spec fn Link.follows(self, position: Int) -> Bool {
  (any each in @earlier { each == position }) and any each in @listed_after { each == position }
}

// A placed letter is in no circle, and directly follows only what it refers to.
pub spec fn adds_nothing(links: [Link]) -> Bool {
  every link in links {
    if link.is_placed() {
      link.in_circle.is_empty() and link.listed_after == link.earlier and every to in link.earlier {
        to < links.size and link.letter.refers_to(links[to].letter.id)
      }
    }
  }
}

// Lists each letter after those that it follows. Every letter that's referred to has to be among
// `letters`.
pub fn link(letters: [Letter]) -> List<Link> {
  claim is_permutation(result.map(each => each.letter), letters)
  claim keeps_references(result), adds_nothing(result)

  ordered = earlier_first(letters)
  referred = referred_positions(ordered)
  circles = circles_of(referred)
  followed = List.filled_by(circles.count, circle => followed_by(circle, circles, referred))
  is_placed = find_placed(referred)

  links = List.filled_by(ordered.size, at => if is_placed[at] {
    Link { letter: ordered[at], earlier: referred[at], listed_after: referred[at] }
  } else {
    unplaced = referred[at].filter(to => to >= at or not is_placed[to]).map(to => ordered[to].id)
    Link { ..link_past_circles(ordered, at, referred[at], followed[circles.labels[at]]), unplaced }
  })

  prove links.map(each => each.letter) == ordered
  prove every at in 0..links.size { links[at].is_placed() == is_placed[at] }
  links
}

// The letter follows all that its circle does. Its other references are within that circle.
fn link_past_circles(letters: [Letter], at: Size, referred: [Size], followed: [Size]) -> Link {
  claim result.letter == letters[at]
  claim every to in referred { result.follows(to) or result.in_circle.has(letters[to].id) }

  in_circle = referred.filter(to => not followed.has(to))
  Link {
    letter: letters[at],
    earlier: followed,
    listed_after: followed + in_circle.filter(to => to < at),
    in_circle: in_circle.map(to => letters[to].id),
  }
}

// A letter is placed if all those that it refers to are placed ahead of it.
fn find_placed(referred: [List<Size>]) -> List<Bool> {
  claim result.size == referred.size
  claim every at in 0..referred.size {
    result[at] == every to in referred[at] { to < at and result[to] }
  }

  var is_placed = List<Bool>()
  for at, positions in referred {
    is_placed.push(positions.all(to => to < at and is_placed[to]))
  }

  is_placed
}

// No order suits all the references in a circle, but unless its answers go round too, one suits
// those.
fn earlier_first(letters: [Letter]) -> List<Letter> {
  claim is_permutation(result, letters)

  by_references = circles_of(referred_positions(letters))
  positions = positions_by_id(letters)
  by_answers =
    circles_of(letters.map(letter => letter.notes.answers.filter_map(id => positions.get(id))))
  letters.sorted_by(letter => {
    at = positions[letter.id]
    (by_references.labels[at], by_answers.labels[at])
  })
}

// For each letter, where in the list those that it refers to are.
fn referred_positions(letters: [Letter]) -> List<List<Size>> {
  claim result.size == letters.size
  claim every at in 0..letters.size {
    every to in 0..letters.size {
      if letters[at].refers_to(letters[to].id) { result[at].has(to) }
    }
  }

  claim every at in 0..letters.size {
    every to in result[at] { to < letters.size and letters[at].refers_to(letters[to].id) }
  }

  positions = positions_by_id(letters)
  letters.map(letter => letter.references().filter_map(id => positions.get(id)))
}

fn positions_by_id(letters: [Letter]) -> Map<Int, Size> {
  claim every at in 0..letters.size { result.get(letters[at].id) is some(found) and found == at }
  claim every id, at in result { at < letters.size and letters[at].id == id }

  var positions = Map<Int, Size>()
  for at, letter in letters {
    if positions.has(letter.id) { panic("each letter has its own id") }
    positions[letter.id] = at
  }

  positions
}

// A letter that's in no circle is one by itself. Each is numbered after those that it leads to.
fn circles_of(referred: [List<Size>]) -> Components {
  Graph.of_lists(referred.map(each => each.map(to => Int(to)))).strongly_connected_components()
}

// All the letters of the other circles that any letter of this one refers to.
fn followed_by(circle: Size, circles: Components, referred: [List<Size>]) -> List<Size> {
  Set.of(circles.members(circle).flat_map(at => referred[at].map(to => Size(circles.labels[to]))))
    .keys()
    .filter(other => other != circle)
    .flat_map(other => circles.members(other).map(at => Size(at)))
}
