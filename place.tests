import ./helpers { blocks, wrapped }
import ./survivors { surviving_edges }

const unmoved: List<Size?> = [0, 1, 2, 3]

// Returns where the left pane goes from an offset in four blocks of 1000.
fn moved(offset: Pixels, after: Layout, old_indexes: [Size?] = unmoved) -> Pixels {
  before = wrapped(1000)
  edges = surviving_edges(before, after, old_indexes)
  Place.taken(before, :left, offset, edges).offset(after, :left)
}

test "a place keeps its share of the way between two edges, rounded down" {
  expect moved(1500, wrapped(2000)) == 3000
  expect moved(1501, wrapped(500)) == 750
}

test "the top and the bottom stay so, and a place beyond the end is cut short" {
  expect moved(0, blocks(List.filled(5, (1000, 2000))), [none, 0, 1, 2, 3]) == 0
  expect moved(3600, wrapped(2000)) == 7600
  expect moved(3500, wrapped(500)) == 1600
}

test "an offset of 0 is the top, even if it's also the bottom" {
  (before, after) = (wrapped(100), wrapped(1000))
  expect Place.taken(before, :left, 0, surviving_edges(before, after, unmoved)) == :top
}

test "a place where two pairs touch goes with the lower one" {
  after = blocks([(1000, 2000), (70, 70), (1000, 2000), (1000, 2000), (1000, 2000)])
  expect moved(1000, after, [0, none, 1, 2, 3]) == 1070
  expect moved(999, after, [0, none, 1, 2, 3]) == 999
}

test "only the survivors' edges count" {
  after = blocks([(1000, 2000), (100, 100), (300, 300), (1000, 2000)])
  expect moved(2000, after, [0, none, none, 3]) == 1200
}

test "a place is carried over just while both its edges survive" {
  layout = wrapped(1000)
  place = Place.taken(layout, :left, 1500, surviving_edges(layout, layout, [0, none, 2, 3]))
  carried = place.carried(layout, surviving_edges(layout, layout, [none, 0, 1, 2]))
  expect carried.map(found => found.offset(layout, :left)) == 2500
  expect place.carried(layout, surviving_edges(layout, layout, [none, 1, 2, 3])) is none
  expect place.carried(layout, surviving_edges(layout, layout, [0, 1, none, 3])) is none
}
