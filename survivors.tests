import ./geometry { Pane }
import ./helpers { blocks, pair, with_pairs_reversed, wrapped }
import ./numbering { rank_of }

test "with no list, indexes are as they were, and further pairs are new" {
  expect checked_indexes(none, 2, 3) == [0, 1, none]
  expect checked_indexes(none, 3, 2) == [0, 1]
}

test "a list has one entry for each new pair, and no unknown or repeated index" {
  expect checked_indexes([none, 2, none, 0], 3, 4) == [none, 2, none, 0]
  expect checked_indexes([0, 1], 3, each(0, 1, 3)) fails :wrong_length
  expect checked_indexes([], 3, 3) fails :wrong_length
  expect checked_indexes([0, each(-1, 3, Int.min_value(), Int.max_value())], 3, 2) fails :unknown(1)
  expect checked_indexes([1, none, 1], 3, 3) fails :repeated(2)
}

test "the same measurements are only unchanged with each pair where it was" {
  layout = wrapped(1000)
  reversed = with_pairs_reversed(layout)
  fewer = Layout(layout.pane(:left), layout.pane(:right), layout.measured.pairs[..3])
  expect changes_nothing(layout, layout, [0, 1, 2, 3])
  expect changes_nothing(layout, reversed, [3, 2, 1, 0])
  expect not changes_nothing(layout, layout, [3, 0, 1, 2])
  expect not changes_nothing(layout, layout, [0, 1, 2, none])
  expect not changes_nothing(layout, fewer, [0, 1, 2])
  expect not changes_nothing(layout, wrapped(1000, viewport: 401), [0, 1, 2, 3])
}

// Returns each survivor's old and new index.
fn survivors(before: Layout, after: Layout, old_indexes: [Size?]) -> List<(Size, Size)> {
  edges = surviving_edges(before, after, old_indexes)
  List.filled_by(edges.size / 2 - 1, at => {
    top = edges[top_edge(at)]
    (before.kept()[rank_of(top.was)], after.kept()[rank_of(top.now)])
  })
}

test "the documents' ends survive, with both edges of each survivor" {
  edges = surviving_edges(wrapped(1000), blocks([(5, 5), (5, 5)]), [none, 2])
  expect edges.map(edge => (edge.was, edge.now)) == [(0, 0), (5, 3), (6, 4), (9, 5)]
}

test "a pair that either layout discards doesn't survive" {
  page = Pane { content: 30, viewport: 5 }
  whole = blocks([(10, 10), (10, 10), (10, 10)])
  crossed = Layout(page, page, [pair(0, 10, 20, 30), pair(10, 20, 0, 10), pair(20, 30, 10, 20)])
  expect survivors(whole, crossed, [0, 1, 2]) == [(1, 1), (2, 2)]
  expect survivors(crossed, whole, [0, 1, 2]) == [(1, 1), (2, 2)]
}

test "pairs that are folded away in both panes haven't changed order" {
  (open, folded) = (blocks([(5, 5), (5, 5)]), blocks([(0, 0), (0, 0)]))
  expect survivors(open, folded, [1, 0]) == [(0, 1), (1, 0)]
  expect survivors(folded, open, [1, 0]) == [(1, 0), (0, 1)]
  expect survivors(open, blocks([(0, 5), (0, 5)]), [1, 0]).size == 1
}

test "where pairs have changed order, as few as possible are lost" (keys: [u8; 7]) {
  order = List<Size>.filled_by(7, index => index).sorted_by(index => keys[index])
  layout = blocks(List.filled(7, (10, 20)))
  found = survivors(layout, layout, List<Size?>.filled_by(7, at => order[at]))
  expect found.all(((was, now)) => order[now] == was)
  expect found.is_sorted() and found.map(survivor => survivor.1).is_sorted()
  for subset in 0..128 {
    chosen = order.filter(index => (subset >> index) & 1 == 1)
    if chosen.is_sorted() { expect chosen.size <= found.size }
  }
}
