// Where both panes are, and which of them leads.
import ./geometry { Pixels, Side }
import ./layout { Layout }
import ./measurements { Measurements }

// A pane is at its top unless it's put elsewhere.
internal data Position { leader: Side, leader_offset: Pixels = 0, follower_offset: Pixels = 0 }

internal fn Position.offset(self, side: Side) -> edit Pixels {
  if side == @leader { @leader_offset } else { @follower_offset }
}

internal fn Position.is_in_step(self, layout: Layout) -> Bool {
  @follower_offset == layout.follower_offset(@leader, @leader_offset)
}

// Whether the offsets are within the panes, and the leader isn't at an end alone.
internal spec fn Position.suits(self, measured: Measurements) -> Bool {
  @leader_offset <= measured.pane(@leader).max_offset()
    and @follower_offset <= measured.pane(@leader.other()).max_offset()
    and not @is_at_an_end_alone(@leader, measured)
}

// Whether a pane that can scroll is at its top or its bottom, and the other isn't exactly there.
internal spec fn Position.is_at_an_end_alone(self, side: Side, measured: Measurements) -> Bool {
  (end, other_end) = (measured.pane(side).max_offset(), measured.pane(side.other()).max_offset())
  (0 == @offset(side) < end and @offset(side.other()) != 0)
    or (0 < @offset(side) == end and @offset(side.other()) != other_end)
}
