// Where a pane is in its document, in terms that outlast a change to the layout.
import ./geometry { Pixels, Side, share }
import ./layout { Layout }
import ./survivors { Edge, reach_both_ends }

internal type Place = top | bottom | between(Between)

// A share of the way from one edge to another, which are given by their numbers.
internal data Between { upper: Size, lower: Size, part: Pixels, whole: Pixels } where part < whole

// Returns the place of a pane that's at `offset` in the old layout, by the new layout's edges.
internal fn Place.taken(before: Layout, side: Side, offset: Pixels, edges: [Edge]) -> Place {
  proved require reach_both_ends(edges, before)

  if offset == 0 { return :top }
  if offset >= before.pane(side).max_offset() { return :bottom }

  next = edges.find_where(edge => before.edge_at(side, edge.was) > offset) else never
  (upper, lower) = (edges[next - 1], edges[next])
  (from, to) = (before.edge_at(side, upper.was), before.edge_at(side, lower.was))
  :between(Between { upper: upper.now, lower: lower.now, part: offset - from, whole: to - from })
}

// Returns the same place by the nearest edges of the old layout that survive. If a pair has come
// between its own two, a change above that pair would otherwise move it on screen.
internal fn Place.narrowed(self, before: Layout, side: Side, edges: [Edge]) -> Place {
  proved require reach_both_ends(edges, before)

  :between(way) = self else return self
  height = way.height(before, side)
  if way.lower == way.upper + 1 or height == 0 or @carried(edges) is none { return self }

  position = way.position(before, side)
  upper = edges.last_where(edge => before.edge_at(side, edge.was) <= position) else never
  lower = edges.first_where(edge => before.edge_at(side, edge.was) > position) else never
  (from, to) = (before.edge_at(side, upper.was), before.edge_at(side, lower.was))

  // The share is only rounded if it's now of a shorter way.
  (part, whole) = if to - from == height {
    (way.part, way.whole)
  } else {
    (position - from, to - from)
  }

  :between(Between { upper: upper.was, lower: lower.was, part, whole })
}

// Returns the same place by the new layout's edges, or none if one of its own doesn't survive.
internal fn Place.carried(self, edges: [Edge]) -> Place? {
  :between(way) = self else return self
  upper = try edges.first_where(edge => edge.was == way.upper)
  lower = try edges.first_where(edge => edge.was == way.lower)
  Place.between(Between { ..way, upper: upper.now, lower: lower.now })
}

// Returns the offset that shows this place, cut short at the pane's end.
internal fn Place.offset(self, layout: Layout, side: Side) -> Pixels {
  limit = layout.pane(side).max_offset()
  match self {
    :top => 0
    :bottom => limit
    :between(way) => min(way.position(layout, side), limit)
  }
}

// Pairs that were folded away may come back in the other order, with no way between them.
fn Between.height(self, layout: Layout, side: Side) -> Pixels {
  max(layout.edge_at(side, @lower) - layout.edge_at(side, @upper), 0)
}

fn Between.position(self, layout: Layout, side: Side) -> Pixels {
  layout.edge_at(side, @upper) + share(@height(layout, side), @part, @whole)
}

// A pane that's between two surviving edges keeps its share of the way. So if they're as far apart
// as they were, whatever changed above them, they stay where they are on screen.
pub proof fn keeps_its_share(
  before: Layout,
  after: Layout,
  side: Side,
  offset: Pixels,
  edges: List<Edge>,
  next: Size,
) {
  require reach_both_ends(edges, before) and 0 < next < edges.size <= 1 << 48
  require 0 < offset < before.pane(side).max_offset()
  require offset < before.edge(side, edges[next].was)
  require every i in 0..next { before.edge(side, edges[i].was) <= offset }

  spec (top, new_top) =
    (before.edge(side, edges[next - 1].was), after.edge(side, edges[next - 1].now))
  spec height = before.edge(side, edges[next].was) - top
  spec new_height = after.edge(side, edges[next].now) - new_top
  spec moved = Place.taken(before, side, offset, edges).offset(after, side)
  spec end = after.pane(side).max_offset()
  claim if new_height >= 0 {
    moved == min(new_top + (offset - top) * new_height / height, end)
  }

  claim if new_height == height {
    new_top - moved == top - offset or (moved == end and new_top - end > top - offset)
  }

  prove Place.taken(before, side, offset, edges) is :between(way)
    and way.upper == edges[next - 1].now
    and way.lower == edges[next].now
    and way.part == offset - top
    and way.whole == height
  if new_height >= 0 {
    prove share(new_height, offset - top, height) == (offset - top) * new_height / height
  }
}
