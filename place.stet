// Where a pane is in its document, in terms that outlast a change to the layout.
import ./geometry { Pair, Pixels, Side, share }
import ./layout { Layout }
import ./numbering { is_top_edge, rank_of }
import ./survivors { Edge, reach_both_ends }

internal type Place = top | bottom | between(Between)

// A share of the way from one edge to another.
internal data Between { upper: Anchor, lower: Anchor, part: Pixels, whole: Pixels }
  where part < whole

// An edge, by its number. Its *twins* are the same edge of each other pair that's folded with
// its own. If it was chosen among those, any of them may turn out to be the nearest when they're
// unfolded. So `candidates` has all their numbers in order, its own included.
internal data Anchor { edge: Size, candidates: List<Size> }

// Returns the place of a pane that's at `offset` in the old layout, by the new layout's edges.
internal fn Place.taken(before: Layout, side: Side, offset: Pixels, edges: [Edge]) -> Place {
  proved require reach_both_ends(edges, before)

  if offset == 0 { return :top }
  if offset >= before.pane(side).max_offset() { return :bottom }
  :between(Between.around(before, side, offset, edges))
}

// Carries a place over by the nearest edges of the old layout that survive. If a pair has come
// between its own two, a change above that pair would otherwise move it on screen.
internal fn Place.narrowed(self, before: Layout, side: Side, edges: [Edge]) -> Place? {
  proved require reach_both_ends(edges, before)

  carried = try @carried(before, edges)
  :between(way) = self else return carried
  height = way.height(before, side)
  if height == 0 { return carried }

  // The share is only rounded if it's now of a shorter way.
  nearest = Between.around(before, side, way.distance(before, side), edges)
  if nearest.whole != height { return Place.between(nearest) }
  Place.between(Between { ..nearest, part: way.part, whole: way.whole })
}

// Returns the same place by the new layout's edges, or none if one of its own doesn't survive.
internal fn Place.carried(self, before: Layout, edges: [Edge]) -> Place? {
  :between(way) = self else return self
  (uppers, lowers) = (way.upper.survivors(before, edges), way.lower.survivors(before, edges))
  (upper, lower) = (Anchor(try uppers.last(), uppers), Anchor(try lowers.first(), lowers))
  Place.between(Between { upper, lower, part: way.part, whole: way.whole })
}

// Returns the offset that shows this place, cut short at the pane's end.
internal fn Place.offset(self, layout: Layout, side: Side) -> Pixels {
  limit = layout.pane(side).max_offset()
  match self {
    :top => 0
    :bottom => limit
    :between(way) => min(way.distance(layout, side), limit)
  }
}

// Returns the regions of each fold in which this place goes by some of the pairs and not the
// others.
internal fn Place.split_folds(self, layout: Layout) -> List<Pair> {
  :between(way) = self else return []
  [way.upper.split_fold(layout), way.lower.split_fold(layout)].filter_map(fold => fold)
}

// Returns where a distance down the old document is, between the nearest edges that survive.
fn Between.around(before: Layout, side: Side, distance: Pixels, edges: [Edge]) -> Between {
  proved require reach_both_ends(edges, before) and distance < before.pane(side).content

  next = edges.find_where(edge => before.edge_at(side, edge.was) > distance) else never
  (upper, lower) = (edges[next - 1], edges[next])
  (from, to) = (before.edge_at(side, upper.was), before.edge_at(side, lower.was))
  Between {
    upper: Anchor(upper, with_twins(before, upper.was, edges)),
    lower: Anchor(lower, with_twins(before, lower.was, edges)),
    part: distance - from,
    whole: to - from,
  }
}

// Pairs that were folded away may come back in the other order, with no way between them.
fn Between.height(self, layout: Layout, side: Side) -> Pixels {
  max(layout.edge_at(side, @lower.edge) - layout.edge_at(side, @upper.edge), 0)
}

fn Between.distance(self, layout: Layout, side: Side) -> Pixels {
  layout.edge_at(side, @upper.edge) + share(@height(layout, side), @part, @whole)
}

fn Anchor.new(nearest: Edge, candidates: [Edge]) -> Anchor {
  Anchor { edge: nearest.now, candidates: candidates.map(edge => edge.now) }
}

// Returns the candidates that were still its twins and that survive, in their new order.
fn Anchor.survivors(self, before: Layout, edges: [Edge]) -> List<Edge> {
  with_twins(before, @edge, edges).filter(edge => {
    @candidates.get(@candidates.partition_point(number => number < edge.was)) == edge.was
  })
}

fn Anchor.split_fold(self, layout: Layout) -> Pair? {
  rank = rank_of(@edge)
  (first, last) = layout.fold_around(rank)
  if @candidates.count(edge => first <= rank_of(edge) <= last) > last - first { return none }
  Pair { left: layout.region_at(:left, rank), right: layout.region_at(:right, rank) }
}

// Returns those that survive of an old edge and its twins. But for twins, the edges are in their
// old order.
fn with_twins(before: Layout, old_edge: Size, edges: [Edge]) -> List<Edge> {
  (first, last) = before.fold_around(rank_of(old_edge))
  rest = edges[edges.partition_point(edge => rank_of(edge.was) < first)..]
  fold = rest[..rest.partition_point(edge => rank_of(edge.was) <= last)]
  fold.filter(edge => is_top_edge(edge.was) == is_top_edge(old_edge))
}

// A pane that's between two surviving edges keeps its share of the way. So if they're as far apart
// as they were, whatever changed above them, they stay where they are on screen.
pub proof fn keeps_its_share(
  before: Layout,
  after: Layout,
  side: Side,
  offset: Pixels,
  edges: List<Edge>,
  next: Size,
) {
  require reach_both_ends(edges, before) and 0 < next < edges.size <= 1 << 48
  require 0 < offset < before.pane(side).max_offset()
  require offset < before.edge(side, edges[next].was)
  require every i in 0..next { before.edge(side, edges[i].was) <= offset }

  spec (top, new_top) =
    (before.edge(side, edges[next - 1].was), after.edge(side, edges[next - 1].now))
  spec height = before.edge(side, edges[next].was) - top
  spec new_height = after.edge(side, edges[next].now) - new_top
  spec moved = Place.taken(before, side, offset, edges).offset(after, side)
  spec end = after.pane(side).max_offset()
  claim if new_height >= 0 {
    moved == min(new_top + (offset - top) * new_height / height, end)
  }

  claim if new_height == height {
    new_top - moved == top - offset or (moved == end and new_top - end > top - offset)
  }

  if new_height >= 0 {
    prove share(new_height, offset - top, height) == (offset - top) * new_height / height
  }
}
