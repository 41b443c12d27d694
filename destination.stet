// Where two panes go to show the top of a pair, and which of them then leads.
import ./geometry { Pair, Pane, Pixels, Side }
import ./layout { Layout }

internal data Destination { left: Pixels, right: Pixels }

internal fn Destination.new(layout: Layout, pair: Pair, margin: Pixels) -> Destination {
  proved require layout.contains(pair)

  (left, right) = (layout.pane(:left), layout.pane(:right))
  gap = min(margin, min(left.viewport, right.viewport) / 2)
  var to = Destination {
    left: left.nearest_offset(pair.left.top - gap),
    right: right.nearest_offset(pair.right.top - gap),
  }

  if to.can_lead(layout, :left) or to.can_lead(layout, :right) { return to }

  // They're at opposite ends, so one stops a unit short. That's the one at its top, unless the
  // pair's top would then be hidden.
  at_top = if to.left == 0 { Side.left } else { Side.right }
  if pair.on(at_top).top > 0 { to.on(at_top) += 1 } else { to.on(at_top.other()) -= 1 }
  to
}

internal fn Destination.on(self, side: Side) -> edit Pixels {
  match side {
    :left => @left
    :right => @right
  }
}

// The lead only changes if it has to.
internal fn Destination.leader(self, layout: Layout, present: Side) -> Side {
  if @can_lead(layout, present) { present } else { present.other() }
}

// A leader that can scroll is never at an end without its follower.
fn Destination.can_lead(self, layout: Layout, side: Side) -> Bool {
  (end, other_end) = (layout.pane(side).max_offset(), layout.pane(side.other()).max_offset())
  is_alone_at_top = @on(side) == 0 and @on(side.other()) > 0
  is_alone_at_bottom = @on(side) == end and @on(side.other()) < other_end
  end == 0 or not (is_alone_at_top or is_alone_at_bottom)
}

// The offset that puts a pair's top nearest to the margin, for one pane by itself.
internal spec fn wanted_offset(layout: Layout, pair: Pair, margin: Int, side: Side) -> Int {
  half = min(layout.pane(:left).viewport / 2, layout.pane(:right).viewport / 2)
  pane = layout.pane(side)
  max(0, min(pair.on(side).top - min(margin, half), pane.content - pane.viewport))
}

// Whether both panes scroll, and one is wanted at its top and the other at its bottom.
internal spec fn wants_opposite_ends(layout: Layout, pair: Pair, margin: Int) -> Bool {
  any side: Side {
    0 == wanted_offset(layout, pair, margin, side) < layout.pane(side).max_offset()
      and 0
        < wanted_offset(layout, pair, margin, side.other())
        == layout.pane(side.other()).max_offset()
  }
}

// A point on the viewport's bottom edge only counts if nothing below it could be shown.
internal spec fn is_in_view(distance: Int, pane: Pane, offset: Int) -> Bool {
  offset <= distance <= offset + pane.viewport
    and (distance < offset + pane.viewport or distance == pane.content or pane.viewport == 0)
}
