// What `Sync.keep_place` claims. Each rule is given the Sync after the call.
part of scrollsync

// A call's arguments, and the Sync as it was before that. This checks the code's own Change, so it
// shares none of that one's tests.
data Request { before: Sync, layout: Layout, old_indexes: [Int?]?, typing_in: Side? }

spec fn Request.has_bad_list(self) -> Bool {
  is_bad_list(@old_indexes, @before.layout.measured.pairs.size, @layout.measured.pairs.size)
}

spec fn Request.is_unchanged(self) -> Bool {
  is_unchanged_by(@before.layout, @layout, @old_indexes)
}

spec fn Request.is_resize(self) -> Bool {
  @old_indexes is none
    and @typing_in is none
    and @before.layout.measured.pairs.size == @layout.measured.pairs.size
}

spec fn Request.goes_back(self) -> Bool { @is_resize() and @before.would_go_back_to(@layout) }

// Whether the panes go by their places, as they do in any change but going back.
spec fn Request.goes_by_places(self) -> Bool { not @is_unchanged() and not @goes_back() }

// Whether no pane is named, and this one was the only one that could scroll.
spec fn Request.was_read_alone(self, side: Side) -> Bool {
  @typing_in is none and @before.layout.only_scrolls(side)
}

// Whether no pane is named, and this one couldn't scroll and now can.
spec fn Request.shows(self, side: Side) -> Bool {
  @typing_in is none and not @before.layout.scrolls(side) and @layout.scrolls(side)
}

spec fn Request.shows_alone(self, side: Side) -> Bool {
  @shows(side) and @layout.only_scrolls(side)
}

// It only changes which layout is held, and notes of the pairs' new order if a list is given.
spec fn Request.measuring_again_moves_nothing(self, after: Sync, sent: [Command]) -> Bool {
  (was, now) = (@before.memory, after.memory)
  if @is_unchanged() {
    sent.is_empty()
      and identical(after, Sync { ..@before, layout: after.layout, memory: now })
      and identical(now, Memory { ..was, listing: now.listing, views: now.views })
      and (@old_indexes is not none or (now.listing == was.listing and now.views == was.views))
  }
}

// A change places the leader, and gives the follower its whole glide again. Only a resize can leave
// a run of resizes going.
spec fn Request.places_the_leader(self, after: Sync) -> Bool {
  if not @is_unchanged() {
    after.memory.is_leader_placed
      and after.follower.spent == 0
      and (@is_resize() or after.memory.start is none)
  }
}

// A named pane leads. With none named, the lead only passes from a pane that's shown.
spec fn Request.keeps_the_lead(self, after: Sync) -> Bool {
  if @goes_by_places() {
    after.leader == (@typing_in else @before.leader) or @shows(@before.leader)
  }
}

// A follower that was in step is so again if its leader can scroll, unless it has to keep its
// place.
spec fn Request.follower_stays_in_step(self, after: Sync) -> Bool {
  leader = @before.leader
  is_follower_kept = @shows(leader) and @was_read_alone(leader.other())
  if @goes_by_places()
      and after.leader == leader
      and @before.was_in_step()
      and not is_follower_kept {
    after.was_in_step() and (after.layout.pane(leader).max_offset() == 0 or after.is_in_step())
  }
}

// The only pane that could scroll goes to its own place, whatever becomes of the other.
spec fn Request.lone_pane_keeps_its_place(self, after: Sync, side: Side) -> Bool {
  if @goes_by_places() and @was_read_alone(side) {
    after.place(side) is some(place) and after.offset(side) == place.offset(after.layout, side)
  }
}

// If the other has no place, and both now scroll, that one is put in step.
spec fn Request.lone_pane_is_followed(self, after: Sync, side: Side) -> Bool {
  both_scroll = @layout.scrolls(:left) and @layout.scrolls(:right)
  if @goes_by_places() and @was_read_alone(side) {
    if both_scroll and @before.place(side.other()) is none {
      after.leader == side and after.is_in_step()
    }
  }
}

// A pane that's shown alone, with no place of its own, opens at the other's and keeps that.
spec fn Request.opens_at_the_others_place(self, after: Sync, side: Side) -> Bool {
  has_no_place = @before.place(side) is none and @before.memory.views.on(side) is none
  if @goes_by_places() and @shows_alone(side) and has_no_place {
    after.place(side) == after.place(side.other()) and match after.place(side.other()) {
      some(place) => after.offset(side) == place.offset(after.layout, side)
      none => after.offset(side) == 0
    }
  }
}

// A resize that hides the only pane remembers where it was.
spec fn Request.remembers_the_view(self, after: Sync, side: Side) -> Bool {
  if @is_resize() and @was_read_alone(side) and not @layout.scrolls(side) {
    after.memory.views.on(side) is some(view)
      and view.is_of(@before.layout, side)
      and view.offset == @before.offset(side)
  }
}

// One that shows it like that again goes there.
spec fn Request.restores_the_view(self, after: Sync, side: Side) -> Bool {
  if @is_resize() and not @goes_back() and @shows_alone(side) {
    if @before.memory.views.on(side) is some(view) and view.is_of(@layout, side) {
      after.offset(side) == view.offset
    }
  }
}

// A run of resizes keeps its start for as long as it lasts.
spec fn Request.keeps_the_start(self, after: Sync) -> Bool {
  (was, now) = (@before.memory.start, after.memory.start)
  was is none or now is none or identical(now, was)
}

// No number of resizes loses where the panes started, and going back puts them exactly there.
spec fn Request.goes_back_exactly(self, after: Sync, first: Sync) -> Bool {
  if @is_resize() and @before.remembers(first) {
    after.remembers(first)
      and if after.has_layout(first.layout) { after.placement() == first.placement() }
  }
}

// Each command is awaited and will be echoed, and nothing moves under the user's caret.
spec fn Request.may_send(self, after: Sync, command: Command) -> Bool {
  command.side != @typing_in
    and after.echoes(command.side).awaited.last() == Awaited { offset: command.offset }
    and after.will_be_echoed(command, @before)
}

// A pane with no command keeps its offset as far as it can, and no echo is forgotten.
spec fn Request.commands_every_move(self, after: Sync, sent: [Command], side: Side) -> Bool {
  is_commanded = sent.any(command => command.side == side)
  unmoved = min(@before.offset(side), @layout.pane(side).max_offset())
  (is_commanded or after.offset(side) == unmoved)
    and after.still_awaits(side, @before, is_commanded)
}
