import ./helpers { pair }

expect longest_chain([]).is_empty()

test "pairs may come in any order" {
  expect longest_chain([pair(20, 30, 50, 60), pair(0, 10, 0, 5), pair(10, 20, 5, 50)]) == [1, 2, 0]
}

test "a footnote that moved to the end doesn't cost the pairs that it crosses" {
  expect longest_chain([pair(0, 10, 90, 99), pair(10, 20, 0, 10), pair(20, 30, 10, 20)]) == [1, 2]
}

test "a list's items are kept in place of the list" {
  expect longest_chain([pair(0, 20, 0, 40), pair(0, 10, 0, 20), pair(10, 20, 20, 40)]) == [1, 2]
}

test "insertions at the same place don't cross" {
  expect longest_chain([pair(5, 9, 30, 40), pair(5, 5, 20, 30), pair(5, 5, 10, 20)]) == [2, 1, 0]
}

// The numbers are small so that ties, repeats and empty regions are common.
type Top = Int where 0 <= it <= 9
type Height = Int where 0 <= it <= 3

fn is_above(a: Pair, b: Pair) -> Bool {
  b.left.top >= a.left.bottom and b.right.top >= a.right.bottom
}

// Tries both keeping and discarding each pair.
fn most_that_fit(pairs: [Pair]) -> Int {
  first = pairs.first() else return 0
  compatible = pairs[1..].filter(other => is_above(first, other) or is_above(other, first))
  max(1 + most_that_fit(compatible), most_that_fit(pairs[1..]))
}

test "it keeps as many as a full search does" (drawn: [(Top, Height, Top, Height); 10]) {
  pairs = drawn.map(((left, down, right, across)) => pair(left, left + down, right, right + across))
  chain = longest_chain(pairs)
  expect chain.size == most_that_fit(pairs)
  expect Set.of(chain).size == chain.size
  for i in 1..chain.size { expect is_above(pairs[chain[i - 1]], pairs[chain[i]]) }
}
