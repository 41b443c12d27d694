// Where both panes go in a changed layout, by their places, and which of them then leads.
import ./change { Change }
import ./geometry { Pixels, Side }
import ./layout { Layout }
import ./place { Place }
import ./position { Position }
import ./survivors { Edge, reach_both_ends }
import ./views { Views }

// Each pane's place, and whether the follower was in step when they were taken. A part that's none
// is taken afresh when it's next needed. A pane only takes a place while it can scroll.
internal data Places { left: Place? = none, right: Place? = none, is_in_step: Bool? = none }

// Where both panes are, and what the next layout is worked out from.
internal data Placement { position: Position, places: Places }

internal fn Places.on(self, side: Side) -> Place? {
  match side {
    :left => @left
    :right => @right
  }
}

internal fn Places.set(edit self, side: Side, take place: Place?) {
  match side {
    :left => @left = place
    :right => @right = place
  }
}

// A pane with no place is at its top.
fn Places.offset(self, layout: Layout, side: Side) -> Pixels {
  place = @on(side) else return 0
  place.offset(layout, side)
}

// Returns where the panes go, and their places by the new layout's edges. `views` has to go by the
// new layout's indexes.
internal fn Places.after(self, change: Change, edges: [Edge], views: Views) -> Placement {
  proved require reach_both_ends(edges, change.before)

  var places = Places {
    left: @place_among(change, edges, :left),
    right: @place_among(change, edges, :right),
  }

  // The lead only goes by the panes' own places, so it's chosen before one takes the other's.
  (leader, is_in_step) = match change.typing_in {
    some(named) => (named, @was_in_step_with(change, named))
    none => places.lead_in(change, @was_in_step(change.before, change.from))
  }

  places.is_in_step = is_in_step
  match change.shown_alone() {
    some(shown) => places.open_alone(change.after, leader, shown, views)
    none => Placement { position: places.position_in(change, leader, is_in_step), places }
  }
}

// Returns a pane's place as it was first taken, or else takes it afresh if the pane can scroll. A
// pane that's typed in gives up its place.
fn Places.place_among(self, change: Change, edges: [Edge], side: Side) -> Place? {
  proved require reach_both_ends(edges, change.before)
  claim if change.before.scrolls(side) and side != change.typing_in { result is not none }

  if side == change.typing_in { return none }
  before = change.before
  if @on(side) is some(first) {
    is_being_read =
      side == change.from.leader or (change.typing_in is none and before.only_scrolls(side))
    kept = if is_being_read {
      first.narrowed(before, side, edges)
    } else {
      first.carried(before, edges)
    }

    if kept is not none { return kept }
  }

  if before.scrolls(side) {
    Place.taken(before, side, change.from.offset(side), edges)
  } else {
    none
  }
}

// Returns which pane leads if none is named, and whether the other is put in step. A leader that
// couldn't scroll mustn't take the pane that the user was reading from its place.
fn Places.lead_in(self, change: Change, was_in_step: Bool) -> (Side, Bool) {
  layout = change.after
  (leader, follower) = (change.from.leader, change.from.leader.other())
  if not layout.scrolls(leader) { return (leader, was_in_step) }
  if @on(follower) is none { return (leader, true) }
  if @on(leader) is none { return (follower, true) }
  if not change.before.only_scrolls(follower) { return (leader, was_in_step) }

  // The leader still has a place from when it last could scroll, so each pane goes to its own.
  offset = @offset(layout, leader)
  if @offset(layout, follower) == layout.follower_offset(leader, offset) {
    return (leader, was_in_step)
  }

  (if layout.is_end(leader, offset) { follower } else { leader }, false)
}

// The leader goes to its place, or keeps its offset if it's named. The follower is put in step, or
// else goes to its own place.
fn Places.position_in(self, change: Change, leader: Side, is_in_step: Bool) -> Position {
  layout = change.after
  leader_offset = if change.typing_in is none {
    @offset(layout, leader)
  } else {
    layout.pane(leader).nearest_offset(change.from.offset(leader))
  }

  // A follower that's in step is exactly at an end when its leader is.
  follows = layout.scrolls(leader) and (is_in_step or layout.is_end(leader, leader_offset))
  follower_offset = if follows {
    layout.follower_offset(leader, leader_offset)
  } else {
    @offset(layout, leader.other())
  }

  Position { leader, leader_offset, follower_offset }
}

// A pane that's shown alone opens where the user left it, or else at its own place, or else at the
// other's. The other can't scroll, so it's at its top.
fn Places.open_alone(
  take self,
  layout: Layout,
  leader: Side,
  shown: Side,
  views: Views,
) -> Placement {
  if @on(shown) is none { @set(shown, @on(shown.other())) }
  at_its_place = @offset(layout, shown)

  var position = Position { leader }
  position.offset(shown) = views.offset_in(layout, shown) else at_its_place

  // A place that leads elsewhere is dropped, to be taken afresh where the pane opened.
  if position.offset(shown) != at_its_place { @set(shown, none) }
  Placement { position, places: self }
}

// Whether the follower was in step when the places were taken, or is now if they haven't been.
internal fn Places.was_in_step(self, layout: Layout, position: Position) -> Bool {
  @is_in_step else position.is_in_step(layout)
}

// The same for the pane that's to follow `leader`. The two panes' routes differ by rounding, and by
// far more around an unmatched section. A change of lead mustn't make a pane jump over that.
fn Places.was_in_step_with(self, change: Change, leader: Side) -> Bool {
  from = change.from
  was_in_step = @was_in_step(change.before, from)
  if leader == from.leader { return was_in_step }

  reach = if was_in_step { 1 } else { 0 }
  lowest = change.before.follower_offset(leader, from.offset(leader) - reach)
  lowest <= from.leader_offset <= change.before.follower_offset(leader, from.offset(leader) + reach)
}
