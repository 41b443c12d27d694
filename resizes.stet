// Runs of resizes, and going back to where one started. Places alone can't lead back there, since a
// layout on the way may discard the pairs that they go by.
import ./change { Change }
import ./geometry { Side }
import ./layout { Layout }
import ./measurements { Measurements }
import ./place { Place }
import ./places { Placement, Places }
import ./survivors { Listing }

// How things stood before the first of a run of resizes.
internal type Start {
  internal readonly measured: Measurements,
  internal readonly listing: Listing,
  internal readonly placement: Placement,
}
  claim @placement.position.suits(@measured)

// Where going back puts the panes. It's complete if the pairs are listed as they were at the start,
// and no place was lost.
internal data WayBack { placement: Placement, is_complete: Bool }

// Returns none unless the change is a resize to the measurements that the run started from.
internal fn Start.way_back(self, change: Change, listing: Listing) -> WayBack? {
  if not change.is_resize() { return none }

  // The caller may have measured again on the way, and listed the pairs in another order.
  likeness = change.after.measured.compared_with(@measured)
  if likeness == :different { return none }
  if likeness == :equal and listing == @listing {
    return WayBack { placement: @placement, is_complete: true }
  }

  var placement = @placement
  for side in Side.all {
    place = @placement.places.on(side) else continue
    if @has_lost(place, change.after, listing) { placement.places.set(side, none) }
  }

  WayBack { is_complete: likeness == :equal and placement == @placement, placement }
}

// Folded pairs are numbered by their indexes, so a place among them can't outlast a change to which
// pairs those are.
fn Start.has_lost(self, place: Place, layout: Layout, listing: Listing) -> Bool {
  place.split_folds(layout).any(fold => {
    listing.members(fold, layout.measured.pairs) != @listing.members(fold, @measured.pairs)
  })
}

// Returns where resizes count from after a change, given the places and the listing from before it.
// A run begins at its first resize, and any other kind of change ends it.
internal fn start_after(
  take start: Start?,
  change: Change,
  places: Places,
  listing: Listing,
) -> Start? {
  if not change.is_resize() { return none }
  if start is not none { return start }

  placement = Placement { position: change.from, places }
  Start { measured: change.before.measured, listing, placement }
}
