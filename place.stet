// Where a pane is in its document, in terms that outlast a change to the layout.
import ./geometry { Pixels, Side, share }
import ./layout { Layout }
import ./survivors { Edge, are_all_edges, reach_both_ends }

internal type Place = top | bottom | between(Between)

// A share of the way from one edge to another, which are given by their numbers.
internal data Between { upper: Int, lower: Int, part: Pixels, whole: Pixels } where part < whole

// Returns the place of a pane that's at `offset` in the old layout, by the new layout's edges.
internal fn Place.taken(before: Layout, side: Side, offset: Pixels, edges: [Edge]) -> Place {
  proved require reach_both_ends(edges, before)
  claim if are_all_edges(edges, before) and offset <= before.pane(side).max_offset() {
    result.is_at(before, side, offset)
  }

  if offset == 0 { return :top }
  if offset >= before.pane(side).max_offset() { return :bottom }

  next = edges.find_where(edge => before.edge_at(side, edge.was) > offset) else never
  (upper, lower) = (edges[next - 1], edges[next])
  (from, to) = (before.edge_at(side, upper.was), before.edge_at(side, lower.was))
  :between(Between { upper: upper.now, lower: lower.now, part: offset - from, whole: to - from })
}

// Returns the same place by the new layout's edges, or none if one of its own doesn't survive.
internal fn Place.carried(self, edges: [Edge]) -> Place? {
  claim every layout: Layout {
    if are_all_edges(edges, layout) and @is_in(layout) { result == self }
  }

  :between(way) = self else return self
  prove every layout: Layout {
    if are_all_edges(edges, layout) and @is_in(layout) {
      edges[way.upper].was == way.upper and edges[way.lower].was == way.lower
    }
  }

  upper = try edges.first_where(edge => edge.was == way.upper)
  lower = try edges.first_where(edge => edge.was == way.lower)
  Place.between(Between { ..way, upper: upper.now, lower: lower.now })
}

// Returns the offset that shows this place, cut short at the pane's end.
internal fn Place.offset(self, layout: Layout, side: Side) -> Pixels {
  limit = layout.pane(side).max_offset()
  match self {
    :top => 0
    :bottom => limit
    :between(way) => {
      (from, to) = (layout.edge_at(side, way.upper), layout.edge_at(side, way.lower))

      // Pairs that were folded away may come back in the other order, with no way between them.
      height = max(to - from, 0)
      min(from + share(height, way.part, way.whole), limit)
    }
  }
}

spec fn Place.is_in(self, layout: Layout) -> Bool {
  :between(way) = self else return true
  0 <= way.upper < layout.edge_count() and 0 <= way.lower < layout.edge_count()
}

internal spec fn Place.is_at(self, layout: Layout, side: Side, offset: Int) -> Bool {
  @is_in(layout) and @offset(layout, side) == offset
}

// A pane that's between two surviving edges keeps its share of the way. So if they're as far apart
// as they were, whatever changed above them, they stay where they are on screen.
pub proof fn keeps_its_share(
  before: Layout,
  after: Layout,
  side: Side,
  offset: Pixels,
  edges: List<Edge>,
  next: Size,
) {
  require reach_both_ends(edges, before) and 0 < next < edges.size <= 1 << 48
  require 0 < offset < before.pane(side).max_offset()
  require offset < before.edge(side, edges[next].was)
  require every i in 0..next { before.edge(side, edges[i].was) <= offset }

  spec (top, new_top) =
    (before.edge(side, edges[next - 1].was), after.edge(side, edges[next - 1].now))
  spec height = before.edge(side, edges[next].was) - top
  spec new_height = after.edge(side, edges[next].now) - new_top
  spec moved = Place.taken(before, side, offset, edges).offset(after, side)
  spec end = after.pane(side).max_offset()
  claim if new_height >= 0 {
    moved == min(new_top + (offset - top) * new_height / height, end)
  }

  claim if new_height == height {
    new_top - moved == top - offset or (moved == end and new_top - end > top - offset)
  }

  prove Place.taken(before, side, offset, edges) is :between(way)
    and way.upper == edges[next - 1].now
    and way.lower == edges[next].now
    and way.part == offset - top
    and way.whole == height
  if new_height >= 0 {
    prove share(new_height, offset - top, height) == (offset - top) * new_height / height
  }
}
