// The terms that a Layout's claims use, and the rules about more than one of its answers.
part of layout

// Whether it has the caller's pairs, each landmark is the one of that index, and none is there
// twice.
spec fn Layout.is_made_from(self, pairs: [Pair]) -> Bool {
  @measured.pairs == pairs and every j, landmark in @landmarks {
    pairs.get(landmark.index) == landmark.pair
      and every i in 0..j { @landmarks[i].index != landmark.index }
  }
}

internal spec fn Layout.keeps(self, index: Int) -> Bool {
  any landmark in @landmarks { landmark.index == index }
}

internal spec fn Layout.contains(self, pair: Pair) -> Bool {
  lies_in(pair.left, @measured.left) and lies_in(pair.right, @measured.right)
}

spec fn lies_in(region: Region, pane: Pane) -> Bool {
  0 <= region.top <= region.bottom <= pane.content
}

// Whether the landmarks are within one document, and each ends there before the later ones begin.
spec fn fit(landmarks: [Landmark], side: Side, pane: Pane) -> Bool {
  every j, landmark in landmarks {
    region = landmark.pair.on(side)
    lies_in(region, pane) and every i in 0..j { landmarks[i].pair.on(side).bottom <= region.top }
  }
}

// A document's *edges* are its top, the top and bottom of each landmark, and its bottom. Those with
// the same number match.
spec fn edge_of(landmarks: [Landmark], side: Side, pane: Pane, number: Int) -> Pixels {
  if number <= 0 { return 0 }
  landmark = landmarks.get((number - 1) / 2) else return pane.content
  region = landmark.pair.on(side)
  (if number % 2 == 1 { region.top } else { region.bottom }).clamp(0, pane.content)
}

// Whether a route has a stop for each edge, where that edge is on both reading lines.
spec fn stops_at_edges(
  route: Route,
  side: Side,
  leader: Pane,
  follower: Pane,
  landmarks: [Landmark],
) -> Bool {
  route.glide == max(leader.viewport / 2, 1)
    and route.stops.size == 2 * landmarks.size + 2
    and every i, stop in route.stops { stop == stop_at(landmarks, side, leader, follower, i) }
}

spec fn stop_at(
  landmarks: [Landmark],
  side: Side,
  leader: Pane,
  follower: Pane,
  edge: Int,
) -> Stop {
  leader_distance = edge_of(landmarks, side, leader, edge)
  follower_distance = edge_of(landmarks, side.other(), follower, edge)
  Stop {
    leader: leader.offset_reading(leader_distance),
    follower: follower.offset_reading(follower_distance),
    follower_distance,
    leader_distance,
    is_rounded: leader.rounds(leader_distance),
  }
}

internal spec fn Layout.edge(self, side: Side, number: Int) -> Pixels {
  edge_of(@landmarks, side, @pane(side), number)
}

// The offset that puts an edge on a pane's reading line.
internal spec fn Layout.edge_offset(self, side: Side, number: Int) -> Pixels {
  @pane(side).offset_reading(@edge(side, number))
}

internal spec fn Layout.edge_count(self) -> Int { 2 * @landmarks.size + 2 }

// Whether the leader scrolls between some edge and the next, where the follower has any height.
internal spec fn Layout.shares_anything(self, leader: Side) -> Bool {
  any edge in 1..@edge_count() {
    @edge_offset(leader, edge - 1) < @edge_offset(leader, edge)
      and @edge(leader.other(), edge - 1) < @edge(leader.other(), edge)
  }
}

// Whether the leader's reading line stays between two edges that coincide in the follower, as
// the leader goes from one offset to another.
internal spec fn Layout.passes_unmatched(self, leader: Side, from: Int, to: Int) -> Bool {
  any lower in 0..@edge_count() {
    any upper in 0..=lower {
      @edge(leader.other(), upper) == @edge(leader.other(), lower)
        and @edge_offset(leader, upper) <= min(from, to)
        and max(from, to) <= @edge_offset(leader, lower)
    }
  }
}

// The follower waits while a section that it lacks goes by, unless it lacks them all.
internal proof fn waits_for_unmatched(layout: Layout, leader: Side, from: Pixels, to: Pixels) {
  claim if layout.shares_anything(leader) and layout.passes_unmatched(leader, from, to) {
    layout.route(leader).waits(from, to)
      and layout.follower_offset(leader, from) == layout.follower_offset(leader, to)
  }

  route = layout.route(leader)
  stops_are_edges(layout, leader)
  if layout.shares_anything(leader) {
    prove every lower in 0..layout.edge_count() {
      every upper in 0..=lower {
        if layout.edge(leader.other(), upper) == layout.edge(leader.other(), lower)
            and layout.edge_offset(leader, upper) <= min(from, to)
            and max(from, to) <= layout.edge_offset(leader, lower) {
          route.waits(from, to)
        }
      }
    } by {
      waits_between(route, upper, lower, from, to)
    }
  }
}

// The same without the reading line: a follower stays still while all that its leader shows is a
// region whose match is empty.
pub proof fn waits_while_only_unmatched_shows(
  layout: Layout,
  leader: Side,
  at: Size,
  from: Pixels,
  to: Pixels,
) {
  require layout.shares_anything(leader) and at < layout.landmarks.size

  spec own = layout.landmarks[at].pair.on(leader)
  spec other = layout.landmarks[at].pair.on(leader.other())
  claim if other.top == other.bottom
      and own.top <= from <= to
      and to + layout.pane(leader).viewport <= own.bottom {
    layout.follower_offset(leader, from) == layout.follower_offset(leader, to)
  }

  prove layout.edge(leader, 2 * at + 1) == own.top and layout.edge(leader, 2 * at + 2) == own.bottom
  prove layout.edge(leader.other(), 2 * at + 1) == other.top
    and layout.edge(leader.other(), 2 * at + 2) == other.bottom
  waits_for_unmatched(layout, leader, from, to)
}

// Unless the follower glides nearby, matching edges are on both reading lines at once. Within a
// viewport of the leader's ends, that's to within one unit of the leader's, or four of the
// follower's.
pub proof fn edges_line_up(layout: Layout, leader: Side, edge: Int) {
  require layout.shares_anything(leader) and 0 <= edge < layout.edge_count()
  require not layout.route(leader).is_gliding_at(edge)

  spec (pane, distance) = (layout.pane(leader), layout.edge(leader, edge))
  spec miss = layout.edge_offset(leader.other(), edge)
    - layout.follower_offset(leader, layout.edge_offset(leader, edge))
  claim miss == layout.route(leader).owed_at(edge) and 0 <= miss <= 4
  claim if pane.viewport < distance < pane.content - pane.viewport { miss == 0 }

  stops_are_edges(layout, leader)
  meets_stop(layout.route(leader), edge)
}

// A follower that's in step doesn't jump. Each offset but the last is between some two edges.
pub proof fn never_jumps(layout: Layout, leader: Side, edge: Int, offset: Pixels) {
  require layout.shares_anything(leader) and 0 < edge < layout.edge_count()
  require layout.edge_offset(leader, edge - 1) <= offset < layout.edge_offset(leader, edge)

  spec step = layout.follower_offset(leader, offset + 1) - layout.follower_offset(leader, offset)
  claim 0 <= step <= layout.route(leader).top_speed(edge, offset)

  stops_are_edges(layout, leader)
  keeps_to_top_speed(layout.route(leader), edge, offset)
}

// Nor does one that lacks the leader's whole document.
pub proof fn otherwise_in_proportion(layout: Layout, leader: Side, offset: Pixels) {
  spec (own, other) = (layout.pane(leader).max_offset(), layout.pane(leader.other()).max_offset())

  require not layout.shares_anything(leader) and 0 < own and offset <= own

  claim layout.follower_offset(leader, offset) == offset * other / own

  stops_are_edges(layout, leader)
  keeps_in_proportion(layout.route(leader), offset)
}

internal spec fn never_cross(bands: [Band]) -> Bool {
  every j, band in bands {
    band.left.top <= band.left.bottom and band.right.top <= band.right.bottom and every i in 0..j {
      bands[i].left.bottom <= band.left.top and bands[i].right.bottom <= band.right.top
    }
  }
}

// Whether there's one band for each landmark that touches the gutter, and no other.
internal spec fn Layout.are_bands_at(self, bands: [Band], left: Int, right: Int) -> Bool {
  touching = @landmarks.filter(landmark => @touches_gutter(landmark.pair, left, right))
  bands.size == touching.size and every i, band in bands { band.shows(touching[i], left, right) }
}

// A pair misses the gutter if it's above both viewports, or below both.
spec fn Layout.touches_gutter(self, pair: Pair, left: Int, right: Int) -> Bool {
  max(pair.left.bottom - left, pair.right.bottom - right) >= 0
    and (pair.left.top <= left + @measured.left.viewport
      or pair.right.top <= right + @measured.right.viewport)
}

spec fn Band.shows(self, landmark: Landmark, left: Int, right: Int) -> Bool {
  @pair_index == landmark.index
    and left + @left.top == landmark.pair.left.top
    and left + @left.bottom == landmark.pair.left.bottom
    and right + @right.top == landmark.pair.right.top
    and right + @right.bottom == landmark.pair.right.bottom
}
