import ./samples { node, nth_day }

fn bounds_of(nodes: [Node]) -> List<(Int, Int)>? {
  bounds = try narrow(nodes)
  List.filled_by(
    nodes.size,
    at => (bounds.earliest[at] - nth_day(0), bounds.latest[at] - nth_day(0)),
  )
}

test "a reply narrows the letter that it answers, and is narrowed by it" {
  expect bounds_of([node([3, 13]), node([8], [0])]) is some([(3, 3), (8, 8)])
  expect bounds_of([node([8]), node([13, 3], [0])]) is some([(8, 8), (13, 13)])
}

test "a settled calendar settles the next letter's" {
  expect bounds_of([node([8]), node([3, 13], [0]), node([10, 20], [1])]) is some([_, _, (20, 20)])
}

test "a reply may be written on the same day, but not a day sooner" {
  expect narrow([node([8]), node([8], [0])]) is not none
  expect narrow([node([8]), node([7], [0])]) is none
}
