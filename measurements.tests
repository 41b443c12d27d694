import ./helpers { pair }

const page = Pane { content: 100, viewport: 10 }

fn with_pairs(pairs: [Pair]) -> Measurements { Measurements { left: page, right: page, pairs } }

test "measurements are equal, reordered or different, even if their edges add up the same" {
  (a, b) = (pair(0, 10, 0, 20), pair(10, 30, 20, 30))
  first = with_pairs([a, b])
  expect first.compared_with(first) == :equal
  expect first.compared_with(with_pairs([b, a])) == :reordered
  expect first.compared_with(with_pairs([a])) == :different
  expect first.compared_with(with_pairs([pair(0, 20, 0, 10), b])) == :different
  expect first.compared_with(Measurements { ..first, right: Pane { ..page, viewport: 9 } })
    == :different
}
