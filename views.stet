// Remembers where the user was in a pane that they've switched away from, so that switching back is
// exact. Its place can't always lead back there. A layout on the way may discard or reorder the
// pairs that it goes by, and going back after resizes restores older places.
import ./change { Change }
import ./geometry { Pane, Pixels, Region, Side }
import ./layout { Layout }

// A pane as it was just before it was hidden. `regions` goes by the present layout's indexes, and
// has none for a pair that has come since.
internal data View { pane: Pane, regions: List<Region?>, offset: Pixels }
  where offset <= pane.max_offset()

// Takes the old indexes of the layout that hides the pane.
fn View.new(before: Layout, side: Side, offset: Pixels, old_indexes: [Size?]) -> View {
  proved require offset <= before.pane(side).max_offset()
  claim result.offset == offset
  claim if every at, entry in old_indexes { entry == at } { result.is_of(before, side) }

  regions = old_indexes.map(entry => before.measured.pairs.get(try entry)?.on(side))
  View { pane: before.pane(side), regions, offset }
}

// Returns none if one of its pairs has been removed.
fn View.relisted(self, old_indexes: [Size?]) -> View? {
  regions = old_indexes.map(entry => try @regions.get(try entry))
  if known_count(regions) < known_count(@regions) { return none }
  View { pane: @pane, regions, offset: @offset }
}

internal spec fn View.is_of(self, layout: Layout, side: Side) -> Bool {
  @pane == layout.pane(side) and every at, region in @regions {
    region is none or region == layout.measured.pairs.get(at)?.on(side)
  }
}

fn known_count(regions: [Region?]) -> Size { regions.count(region => region is not none) }

internal data Views { left: View? = none, right: View? = none }

internal fn Views.on(self, side: Side) -> read View? {
  match side {
    :left => @left
    :right => @right
  }
}

fn Views.set(edit self, side: Side, take view: View?) {
  match side {
    :left => @left = view
    :right => @right = view
  }
}

// Makes the views go by the new layout's indexes.
internal fn Views.relist(edit self, change: Change) {
  if change.keeps_indexes { return }
  @left = @left?.relisted(change.old_indexes)
  @right = @right?.relisted(change.old_indexes)
}

// Keeps the view of a pane that was shown alone, for as long as the user only switches. These views
// have to go by the new layout's indexes already.
internal fn Views.after(take self, change: Change) -> Views {
  if not change.is_switch() { return Views {} }

  if change.after.lone_side() is some(shown) { @set(shown, none) }
  if change.before.lone_side() is some(hidden) {
    @set(hidden, View(change.before, hidden, change.from.offset(hidden), change.old_indexes))
  }

  self
}

// Returns where a pane was when it was hidden, if a layout shows it just as it was then.
internal fn Views.offset_in(self, layout: Layout, side: Side) -> Pixels? {
  claim if @on(side) is some(held) and held.is_of(layout, side) {
    result == held.offset
  } else {
    result is none
  }

  view = try @on(side)
  if view.pane != layout.pane(side) { return none }
  for at, region in view.regions {
    if region is not none and region != layout.measured.pairs.get(at)?.on(side) { return none }
  }

  view.offset
}
