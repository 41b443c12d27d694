// One set of measurements, and everything that follows from it.
part layout_rules, proofs/layout

import ./chain { can_all_be_kept, longest_chain }
import ./geometry { Pair, Pane, Pixels, Region, Side, reads_in_order }
import ./measurements { Measurements }
import ./numbering { Rank, is_top_edge, rank_of, top_edge }
import ./route {
  Route, Stop, are_in_order, keeps_in_proportion, keeps_to_top_speed, meets_stop, share_anything,
  waits_between,
}

// A pair that was kept, and its index among those that the caller gave.
type Landmark { index: Size, pair: Pair }

pub type Layout {
  internal readonly measured: Measurements,
  landmarks: List<Landmark>,
  left_leading: Route,
  right_leading: Route,
}
  claim fit(@landmarks, :left, @measured.left) and fit(@landmarks, :right, @measured.right)
  claim every j, landmark in @landmarks {
    landmark.index < @measured.pairs.size
      and every i in 0..j { @landmarks[i].index != landmark.index }
  }
  claim every landmark in @landmarks { @measured.pairs.get(landmark.index) == landmark.pair }
  claim @left_leading.end == last_stop(@measured.left, @measured.right)
  claim @right_leading.end == last_stop(@measured.right, @measured.left)
  claim stops_at_edges(@left_leading, :left, @measured.left, @measured.right, @landmarks)
  claim stops_at_edges(@right_leading, :right, @measured.right, @measured.left, @landmarks)

// A region is upside down or outside its document. That usually means that the pairs and the panes
// were measured at different times, and following such pairs would show the wrong text.
pub data BadRegion { pair_index: Size, side: Side }

pub BadRegion is Shown {
  fn text(self) -> Text {
    "the {@side.name} region of pair {@pair_index} is upside down or outside its document"
  }
}

// Why there's no pair to go to at an index.
pub type BadPair = unknown(Int) | discarded(Int)

pub BadPair is Shown {
  fn text(self) -> Text {
    match self {
      :unknown(index) => "pair {index} isn't in the present layout"
      :discarded(index) => "pair {index} was discarded, since it crosses or overlaps another"
    }
  }
}

// What to draw across the gutter for one pair. Each region is measured from the top of its
// viewport. It isn't clipped, since that would change the band's slope.
pub data Band { pair_index: Size, left: Region, right: Region }

// The pairs may be in any order. Where they cross or overlap, as few as possible are discarded.
pub fn Layout.new(left: Pane, right: Pane, pairs: [Pair]) -> Layout fails BadRegion {
  claim terminates
  claim succeeds == pairs.all(pair => lies_in(pair.left, left) and lies_in(pair.right, right))
  claim if succeeds { result.pane(:left) == left and result.pane(:right) == right }
  claim if succeeds { result.is_made_from(pairs) }

  // Any other choice of pairs that don't cross would discard at least as many.
  claim if succeeds {
    every other: List<Size> {
      if can_all_be_kept(pairs, other) { other.size <= result.landmarks.size }
    }
  }

  for pair_index, pair in pairs {
    if not left.contains(pair.left) { fail BadRegion { pair_index, side: :left } }
    if not right.contains(pair.right) { fail BadRegion { pair_index, side: :right } }
  }

  landmarks = longest_chain(pairs).map(index => Landmark { index, pair: pairs[index] })
  left_leading = plan_route(:left, left, right, landmarks)
  right_leading = plan_route(:right, right, left, landmarks)
  Layout { measured: Measurements { left, right, pairs }, landmarks, left_leading, right_leading }
}

// The route has a stop wherever an edge of a pair is on both reading lines.
fn plan_route(side: Side, leader: Pane, follower: Pane, landmarks: [Landmark]) -> Route {
  proved require fit(landmarks, side, leader) and fit(landmarks, side.other(), follower)
  claim stops_at_edges(result, side, leader, follower, landmarks)
  claim result.end == last_stop(leader, follower)

  var stops: List<Stop> = [Stop { leader: 0, follower: 0, follower_distance: 0 }]
  for at, landmark in landmarks {
    invariant stops.size == top_edge(at)
    invariant every i, stop in stops { stop == stop_at(landmarks, side, leader, follower, i) }

    (own, other) = (landmark.pair.on(side), landmark.pair.on(side.other()))
    stops.push(stop_for(leader, own.top, follower, other.top))
    stops.push(stop_for(leader, own.bottom, follower, other.bottom))
  }

  stops.push(last_stop(leader, follower))
  proof stops_are_in_order(stops, landmarks, side, leader, follower)
  Route(stops, glide: max(leader.viewport / 2, 1))
}

fn stop_for(
  leader: Pane,
  leader_distance: Pixels,
  follower: Pane,
  follower_distance: Pixels,
) -> Stop {
  require leader_distance <= leader.content and follower_distance <= follower.content

  Stop {
    leader: leader.offset_reading(leader_distance),
    follower: follower.offset_reading(follower_distance),
    follower_distance,
    leader_distance,
    is_rounded: leader.rounds(leader_distance),
  }
}

fn last_stop(leader: Pane, follower: Pane) -> Stop {
  stop_for(leader, leader.content, follower, follower.content)
}

pub fn Layout.pane(self, side: Side) -> Pane { @measured.pane(side) }

internal fn Layout.scrolls(self, side: Side) -> Bool { @pane(side).max_offset() > 0 }

internal fn Layout.only_scrolls(self, side: Side) -> Bool {
  @scrolls(side) and not @scrolls(side.other())
}

// Returns the only pane that can scroll, if there's just one.
internal fn Layout.lone_side(self) -> Side? {
  if @only_scrolls(:left) { :left } else if @only_scrolls(:right) { :right } else { none }
}

internal fn Layout.is_end(self, side: Side, offset: Pixels) -> Bool {
  offset == 0 or offset == @pane(side).max_offset()
}

internal fn Layout.route(self, leader: Side) -> read Route {
  match leader {
    :left => @left_leading
    :right => @right_leading
  }
}

// Returns how far down one document an edge is.
internal fn Layout.edge_at(self, side: Side, edge: Size) -> Pixels {
  claim result == @edge(side, edge)

  region = @region_at(side, rank_of(edge))
  if is_top_edge(edge) { region.top } else { region.bottom }
}

// Returns a kept pair's region in one document. A rank beyond either end has an empty one there.
internal fn Layout.region_at(self, side: Side, rank: Rank) -> Region {
  claim lies_in(result, @pane(side))

  if @landmarks.get(rank) is some(landmark) { return landmark.pair.on(side) }
  end = if rank < 0 { 0 } else { @pane(side).content }
  Region { top: end, bottom: end }
}

// Returns the first and last ranks of the kept pairs that are folded together with one of them.
// Nothing but their indexes gives those an order. A rank beyond either end stands alone.
internal fn Layout.fold_around(self, rank: Rank) -> (Rank, Rank) {
  landmark = @landmarks.get(rank) else return (rank, rank)
  above = @landmarks[..rank].find_last_where(other => other.pair != landmark.pair)
  below = @landmarks[rank + 1..].find_where(other => other.pair != landmark.pair)
  first = if above is some(other_rank) { other_rank + 1 } else { 0 }
  (first, if below is some(folded_below) { rank + folded_below } else { @landmarks.size - 1 })
}

// Returns the other pane's offset when it's in step with this one.
pub fn Layout.follower_offset(self, leader: Side, offset: Int) -> Pixels {
  @route(leader).aligned(@pane(leader).nearest_offset(offset))
}

// Returns the indexes of the pairs that weren't discarded, from top to bottom.
pub fn Layout.kept(self) -> List<Size> {
  claim result.size == @landmarks.size
  claim every i, index in result { index == @landmarks[i].index }

  @landmarks.map(landmark => landmark.index)
}

// The same, but pairs that are folded together are in the order of a key for each index.
internal fn Layout.kept_by(self, key: pure fn(Size) -> Size) -> List<Size> {
  claim result.size == @landmarks.size and every index in result { index < @measured.pairs.size }

  sorted = @landmarks.sorted_by(landmark => (landmark.pair.edges(), key(landmark.index)))
  sorted.map(landmark => landmark.index)
}

// Returns the pair that the caller gave at an index, unless it was discarded.
internal fn Layout.kept_pair(self, index: Int) -> Pair fails BadPair {
  claim succeeds == @keeps(index)
  claim if succeeds { @measured.pairs.get(index) == result and @contains(result) }

  if not (0 <= index < @measured.pairs.size) { fail :unknown(index) }
  found = @landmarks.first_where(landmark => landmark.index == index) else fail :discarded(index)
  found.pair
}

// Returns the bands that touch the gutter at these offsets, from top to bottom. That includes one
// which passes from above one viewport to below the other. An offset may be beyond either end.
pub fn Layout.bands(self, left_offset: Int, right_offset: Int) -> List<Band> {
  claim terminates
  claim never_cross(result)
  claim @are_bands_at(
    result,
    @measured.left.measurable(left_offset),
    @measured.right.measurable(right_offset),
  )

  (left_from, right_from) =
    (@measured.left.measurable(left_offset), @measured.right.measurable(right_offset))
  first = @landmarks.partition_point(landmark => {
    landmark.pair.left.bottom < left_from and landmark.pair.right.bottom < right_from
  })

  var bands = List<Band>()
  for at, landmark in @landmarks[first..] {
    // No landmark is skipped.
    invariant bands.size == at

    left = seen_from(landmark.pair.left, left_from)
    right = seen_from(landmark.pair.right, right_from)
    if left.top > @measured.left.viewport and right.top > @measured.right.viewport { break }
    bands.push(Band { pair_index: landmark.index, left, right })
  }

  bands
}

fn seen_from(region: Region, offset: Int) -> Region {
  proved require 0 <= region.top <= region.bottom and region.bottom - offset <= Int.max_value()

  Region { top: region.top - offset, bottom: region.bottom - offset }
}
