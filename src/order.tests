fn reduced(take below: List<List<Size>>) -> List<List<Size>> {
  Order { below }.without_redundant_links().below
}

test reduced {
  []                           => []
  [[], [0], [1, 0]]            => [[], [0], [1]]
  [[], [0], [1], [0, 2]]       => [[], [0], [1], [2]]
  [[], [0], [0], [0, 1, 2]]    => [[], [0], [0], [1, 2]]
  [[], [], [0, 1], [0, 1], []] => [[], [], [0, 1], [0, 1], []]
}
