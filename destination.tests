import ./geometry { Pane }
import ./helpers

const page = Pane { content: 1000, viewport: 100 }

// Returns the offsets and the leader for an empty pair at these tops, if the left pane was leading.
fn going_to(left: Int, right: Int, margin: Pixels = 0, left_pane: Pane = page) -> (Int, Int, Side) {
  pair = helpers.pair(left, left, right, right)
  layout = Layout(left_pane, page, [pair])
  to = Destination(layout, pair, margin)
  (to.left, to.right, to.leader(layout, :left))
}

test "a margin is at most half the shorter viewport" {
  expect going_to(300, 500, 49) == (251, 451, :left)
  expect going_to(300, 500, each(50, 51, 1 << 56)) == (250, 450, :left)
  expect going_to(300, 500, 50, Pane { content: 1000, viewport: 31 }) == (285, 485, :left)
  expect going_to(300, 500, 50, Pane { content: 1000, viewport: each(0, 1) }) == (300, 500, :left)
}

test "a leader that would be at an end alone gives up the lead" {
  expect going_to(10, 500, 20) == (0, 480, :right)
  expect going_to(950, 500) == (900, 500, :right)
}

test "any other keeps it" {
  expect going_to(10, 20, 20) == (0, 0, :left)
  expect going_to(950, 1000) == (900, 900, :left)
  expect going_to(500, 0) == (500, 0, :left)
  expect going_to(50, 500, 0, Pane { content: 100, viewport: 100 }) == (0, 500, :left)
}

test "at opposite ends, the pane at its top stops a unit short" {
  expect going_to(1, 999, 20) == (1, 900, :left)
  expect going_to(999, 1, 20) == (900, 1, :right)
  expect going_to(1, 999, 20, Pane { content: 101, viewport: 100 }) == (1, 900, :left)
}

test "unless the pair starts at its very top, and then the other does" {
  expect going_to(0, each(900, 998, 1000)) == (0, 899, :right)
  expect going_to(950, 0) == (899, 0, :left)
  expect going_to(50, 0, 0, Pane { content: 101, viewport: 100 }) == (0, 0, :left)
}
