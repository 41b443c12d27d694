test "two kept pairs have six edges, numbered from top to bottom" {
  edges = [first_edge, top_edge(0), bottom_edge(0), top_edge(1), bottom_edge(1), last_edge(2)]
  expect edges == [0, 1, 2, 3, 4, 5]
  expect edges.map(edge => Int(rank_of(edge))) == [-1, 0, 0, 1, 1, 2]
  expect edges.filter(edge => is_top_edge(edge)) == [1, 3, 5]
}
