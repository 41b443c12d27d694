// One set of measurements, and everything that follows from it.
import ./chain { can_all_be_kept, longest_chain }
import ./geometry { Pair, Pane, Pixels, Region, Side }
import ./route { Route, Stop }

// A pair that was kept, and its index among those that the caller gave.
type Landmark { index: Size, pair: Pair }

pub type Layout {
  left: Pane,
  right: Pane,
  landmarks: List<Landmark>,
  left_leading: Route,
  right_leading: Route,
}
  claim are_in_order(@landmarks, @left, @right)
  claim @left_leading.end == Stop { leader: @left.max_offset(), follower: @right.max_offset() }
  claim @right_leading.end == Stop { leader: @right.max_offset(), follower: @left.max_offset() }

// Whether the landmarks are within their documents, and each precedes all the later ones.
spec fn are_in_order(landmarks: [Landmark], left: Pane, right: Pane) -> Bool {
  every j, landmark in landmarks {
    left.contains(landmark.pair.left)
      and right.contains(landmark.pair.right)
      and every i in 0..j { landmarks[i].pair.precedes(landmark.pair) }
  }
}

// A region is upside down or outside its document. That usually means that the pairs and the panes
// were measured at different times, and following such pairs would show the wrong places.
pub data BadRegion { pair_index: Size, side: Side }

pub BadRegion is Shown {
  fn text(self) -> Text {
    "the {@side.name} region of pair {@pair_index} is upside down or outside its document"
  }
}

// What to draw across the gutter for one pair. Each region is measured from the top of its
// viewport. It isn't clipped, since that would change the band's slope.
pub data Band { pair_index: Size, left: Region, right: Region }

// The pairs may be in any order. Where they cross or overlap, as few as possible are discarded.
pub fn Layout.new(left: Pane, right: Pane, pairs: [Pair]) -> Layout fails BadRegion {
  claim succeeds == pairs.all(pair => left.contains(pair.left) and right.contains(pair.right))
  claim if succeeds { result.pane(:left) == left and result.pane(:right) == right }
  claim if succeeds { result.is_made_from(pairs) }

  // Any other choice of pairs that don't cross would discard at least as many.
  claim if succeeds {
    every other: List<Size> {
      if can_all_be_kept(pairs, other) { other.size <= result.landmarks.size }
    }
  }

  for pair_index, pair in pairs {
    if not left.contains(pair.left) { fail BadRegion { pair_index, side: :left } }
    if not right.contains(pair.right) { fail BadRegion { pair_index, side: :right } }
  }

  landmarks = longest_chain(pairs).map(index => Landmark { index, pair: pairs[index] })
  left_leading = plan_route(:left, left, right, landmarks)
  right_leading = plan_route(:right, right, left, landmarks)
  Layout { left, right, landmarks, left_leading, right_leading }
}

// Whether each landmark is the caller's pair of that index, and none is there twice.
spec fn Layout.is_made_from(self, pairs: [Pair]) -> Bool {
  every j, landmark in @landmarks {
    pairs.get(landmark.index) == landmark.pair
      and every i in 0..j { @landmarks[i].index != landmark.index }
  }
}

// The route has a stop wherever an edge of a pair is on both reading lines.
fn plan_route(side: Side, leader: Pane, follower: Pane, landmarks: [Landmark]) -> Route {
  var stops: List<Stop> = [Stop { leader: 0, follower: 0 }]
  for landmark in landmarks {
    (own, other) = (landmark.pair.on(side), landmark.pair.on(side.other()))
    stops.push(Stop {
      leader: leader.offset_reading(own.top),
      follower: follower.offset_reading(other.top),
    })

    stops.push(Stop {
      leader: leader.offset_reading(own.bottom),
      follower: follower.offset_reading(other.bottom),
    })
  }

  stops.push(Stop { leader: leader.max_offset(), follower: follower.max_offset() })
  Route(stops, glide: max(leader.viewport / 2, 1))
}

pub fn Layout.pane(self, side: Side) -> Pane {
  match side {
    :left => @left
    :right => @right
  }
}

internal fn Layout.route(self, leader: Side) -> read Route {
  match leader {
    :left => @left_leading
    :right => @right_leading
  }
}

// Returns the other pane's offset when it's in step with this one.
pub fn Layout.follower_offset(self, leader: Side, offset: Int) -> Pixels {
  @route(leader).aligned(@pane(leader).nearest_offset(offset))
}

// Returns the indexes of the pairs that weren't discarded, from top to bottom.
pub fn Layout.kept(self) -> List<Size> {
  claim result.size == @landmarks.size
  claim every i, index in result { index == @landmarks[i].index }

  @landmarks.map(landmark => landmark.index)
}

// Returns the bands that touch the gutter at these offsets, from top to bottom. That includes one
// which passes from above one viewport to below the other.
pub fn Layout.bands(self, left_offset: Pixels, right_offset: Pixels) -> List<Band> {
  claim never_cross(result)
  claim @are_bands_at(result, left_offset, right_offset)

  first = @landmarks.partition_point(landmark => {
    landmark.pair.left.bottom < left_offset and landmark.pair.right.bottom < right_offset
  })

  var bands = List<Band>()
  for at, landmark in @landmarks[first..] {
    invariant bands.size == at
    invariant every i, band in bands {
      band.shows(@landmarks[first + i], left_offset, right_offset)
        and @touches_gutter(@landmarks[first + i].pair, left_offset, right_offset)
    }

    left = seen_from(landmark.pair.left, left_offset)
    right = seen_from(landmark.pair.right, right_offset)
    if left.top > @left.viewport and right.top > @right.viewport { break }
    bands.push(Band { pair_index: landmark.index, left, right })
  }

  bands
}

fn seen_from(region: Region, offset: Pixels) -> Region {
  Region { top: region.top - offset, bottom: region.bottom - offset }
}

internal spec fn never_cross(bands: [Band]) -> Bool {
  every j, band in bands {
    band.left.top <= band.left.bottom and band.right.top <= band.right.bottom and every i in 0..j {
      bands[i].left.bottom <= band.left.top and bands[i].right.bottom <= band.right.top
    }
  }
}

// Whether there's one band for each landmark that touches the gutter, and no other.
internal spec fn Layout.are_bands_at(self, bands: [Band], left: Int, right: Int) -> Bool {
  touching = @landmarks.filter(landmark => @touches_gutter(landmark.pair, left, right))
  bands.size == touching.size and every i, band in bands { band.shows(touching[i], left, right) }
}

// A pair misses the gutter if it's above both viewports, or below both.
spec fn Layout.touches_gutter(self, pair: Pair, left: Int, right: Int) -> Bool {
  max(pair.left.bottom - left, pair.right.bottom - right) >= 0
    and (pair.left.top <= left + @left.viewport or pair.right.top <= right + @right.viewport)
}

spec fn Band.shows(self, landmark: Landmark, left: Int, right: Int) -> Bool {
  @pair_index == landmark.index
    and left + @left.top == landmark.pair.left.top
    and left + @left.bottom == landmark.pair.left.bottom
    and right + @right.top == landmark.pair.right.top
    and right + @right.bottom == landmark.pair.right.bottom
}
