// What a Sync remembers from one change of layout to the next, until the user scrolls.
import ./change { Change }
import ./places { Placement, Places }
import ./position { Position }
import ./resizes { Start, start_after }
import ./survivors { Listing, surviving_edges }
import ./views { Views }

// The user's next scroll ends all of it. Every field but the first is the *past*, which only
// `keep_place` adds to. `go_to` ends that too, and so does a change by `set_layout`.
internal data Memory {
  // Whether `keep_place` or `go_to` has placed the leader, so that its echoes are no moves.
  is_leader_placed: Bool = false,

  // What each new layout is worked out from, so that rounding and ends don't add up over many. A
  // pane's place also ends if one of its edges doesn't survive, if the pane is typed in, or if it
  // doesn't suit where going back or switching back puts the pane.
  places: Places = Places {},

  // The order in which the places number folded pairs, if measuring again has listed the pairs in
  // another. Any change but a resize ends it, since the places are then numbered anew.
  listing: Listing = Listing {},

  // Where a run of resizes started, so that going back is exact. Any change but a resize ends it,
  // and so does going back, if that's complete.
  start: Start? = none,

  // Where a pane was when the user switched away from it, so that switching back is exact. A pane's
  // view ends when it's shown again, if one of its pairs is removed, or at any change but a switch.
  views: Views = Views {},
}

internal fn Memory.forget_past(edit self) { self = Memory { is_leader_placed: @is_leader_placed } }

internal spec fn Memory.has_no_past(self) -> Bool {
  @places == Places {} and @listing == Listing {} and @start is none and @views == Views {}
}

// Follows the pairs to their new indexes, when the caller has only measured again.
internal fn Memory.relist(edit self, change: Change) {
  if @is_leader_placed { @listing = @listing.relisted(change.old_indexes) }
  @views.relist(change)
}

// Returns where the panes go in a changed layout, and remembers what later changes will need.
internal fn Memory.carry_through(edit self, change: Change) -> Position {
  // The views are compared with the new layout, so they need its indexes first.
  @views.relist(change)

  // The rest is worked out from the memory as it was, which is then replaced as a whole.
  Memory { places, listing, start, views, .. } = replace(edit self, Memory {})
  new_listing = if change.is_resize() { listing } else { Listing {} }

  // Going back outranks both the places and the views.
  back = start?.way_back(change, listing)
  is_back_at_start = back is some(way) and way.is_complete
  Placement { position, places: new_places } = match take back {
    some(way) => way.placement
    none => {
      edges = surviving_edges(change.before, change.after, change.old_indexes, listing, new_listing)
      places.after(change, edges, views)
    }
  }

  self = Memory {
    is_leader_placed: true,
    places: new_places,
    listing: new_listing,
    start: if is_back_at_start { none } else { start_after(start, change, places, listing) },
    views: views.after(change),
  }

  position
}
