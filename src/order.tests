fn reduced(take below: List<List<Size>>) -> List<List<Size>> {
  Order { below }.without_redundant_links().below
}

test reduced {
  []                           => []
  [[], [0], [1, 0]]            => [[], [0], [1]]
  [[], [0], [1], [0, 2]]       => [[], [0], [1], [2]]
  [[], [0], [0], [0, 1, 2]]    => [[], [0], [0], [1, 2]]
  [[], [], [0, 1], [0, 1], []] => [[], [], [0, 1], [0, 1], []]
}

test "the links that are kept stay in the order that they had" {
  expect reduced([[], [], [], [0], [2, 0, 3, 1]])[4] == [2, 3, 1]
}

fn links_without(left_out: [Size], take below: List<List<Size>>) -> List<List<Size>> {
  is_kept = List.filled_by(below.size, unit => not left_out.has(unit))
  Order { below }.among(is_kept).below.map(links => links.sorted())
}

test "a link leads on through any number of units that are left out" {
  expect links_without([], []) == []
  expect links_without([0], [[], [0]]) == [[], []]
  expect links_without([1], [[], [0], [1]]) == [[], [], [0]]
  expect links_without([2, 3], [[], [], [0], [1, 2], [3]]) == [[], [], [], [], [0, 1]]
}

test "leaving units out makes no link that's repeated or redundant" {
  expect links_without([1, 2], [[], [0], [0], [1, 2]]) == [[], [], [], [0]]
  expect links_without([1], [[], [0], [0], [1, 2]]) == [[], [], [0], [2]]
  expect links_without([1, 2, 4], [[], [0], [0], [2], [3], [1, 4]]) == [[], [], [], [0], [], [3]]
}
