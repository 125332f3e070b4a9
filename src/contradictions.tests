import ./samples { node, nth_day }

fn clashes_of(nodes: [Node]) -> Text {
  settle(nodes).clashes.map(clash => "{clash.earlier}-{clash.later}").sorted().join(" ")
}

expect clashes_of([]) == ""

test "one mistaken date doesn't flag or move the letters further on" {
  nodes = [node([1]), node([900], [0]), node([5], [1]), node([7], [2]), node([9], [3])]
  expect clashes_of(nodes) == "1-2"
  expect settle(nodes).bounds.earliest == [1, 1, 1, 7, 9].map(n => nth_day(n))
  expect settle(nodes).bounds.latest == [1, 7, 7, 7, 9].map(n => nth_day(n))
}

test "a reply clashes with each letter that it's too early for" {
  expect clashes_of([node([10]), node([12]), node([1]), node([3], [0, 1, 2])]) == "0-3 1-3"
}

test "a clash is found through the letters between" {
  expect clashes_of([node([10]), Node { days: [all_time], earlier: [0] }, node([3], [1])]) == "0-2"
  expect clashes_of([node([10]), node([1, 20], [0]), node([15], [1])]) == "0-2"
}

test "one clash doesn't hide another" {
  expect clashes_of([node([50]), node([90], [0]), node([1], [1]), node([2], [2])]) == "0-3 1-2"
}

test "of two letters of one day, only the nearer is blamed at first" {
  expect clashes_of([node([10]), node([10], [0]), node([3], [1])]) == "1-2"
  expect clashes_of([node([10]), node([3], [0]), node([3], [1])]) == "0-1"
}
