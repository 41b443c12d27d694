// Where a pane is in its document, in terms that outlast a change to the layout.
import ./geometry { Pixels, Side, share }
import ./layout { Layout }
import ./survivors { Edge, reach_both_ends }

internal type Place = top | bottom | between(Between)

// A share of the way from one edge to another, which are given by their numbers.
internal data Between { upper: Int, lower: Int, part: Pixels, whole: Pixels } where part < whole

// Returns the place of a pane that's at `offset` in the old layout, by the new layout's edges.
internal fn Place.taken(before: Layout, side: Side, offset: Pixels, edges: [Edge]) -> Place {
  proved require reach_both_ends(edges, before)

  if offset == 0 { return :top }
  if offset >= before.pane(side).max_offset() { return :bottom }

  next = edges.find_where(edge => before.edge_at(side, edge.was) > offset) else never
  (upper, lower) = (edges[next - 1], edges[next])
  (from, to) = (before.edge_at(side, upper.was), before.edge_at(side, lower.was))
  :between(Between { upper: upper.now, lower: lower.now, part: offset - from, whole: to - from })
}

// Returns the same place by the new layout's edges, or none if one of its own doesn't survive.
internal fn Place.carried(self, edges: [Edge]) -> Place? {
  :between(way) = self else return self
  upper = try edges.first_where(edge => edge.was == way.upper)
  lower = try edges.first_where(edge => edge.was == way.lower)
  Place.between(Between { ..way, upper: upper.now, lower: lower.now })
}

// Returns the offset that shows this place, cut short at the pane's end.
internal fn Place.offset(self, layout: Layout, side: Side) -> Pixels {
  limit = layout.pane(side).max_offset()
  match self {
    :top => 0
    :bottom => limit
    :between(way) => {
      (from, to) = (layout.edge_at(side, way.upper), layout.edge_at(side, way.lower))

      // Pairs that were folded away may come back in the other order, with no way between them.
      height = max(to - from, 0)
      min(from + share(height, way.part, way.whole), limit)
    }
  }
}
