// What `Sync.scrolled` claims. Each rule is given the Sync after the call.
part of scrollsync

// A pane's report, and the Sync as it was before that.
data Report { before: Sync, side: Side, offset: Int }

// A pane takes the lead just when it has moved and its report is no echo.
spec fn Report.only_a_move_takes_the_lead(self, after: Sync) -> Bool {
  after.leader == if @has_moved() and not @is_echo() { @side } else { @before.leader }
}

// A leader that has been placed loses no place by an echo or a repeat.
spec fn Report.only_a_move_clears_the_memory(self, after: Sync) -> Bool {
  if @is_followed() and @has_moved() {
    after.memory.has_no_past() and not after.memory.is_leader_placed
  } else {
    identical(after.memory, @before.memory)
  }
}

// The follower goes the leader's way or not at all, and any other report moves nothing.
spec fn Report.never_reverses(self, after: Sync, sent: Command?) -> Bool {
  if @is_followed() {
    after.offset(@side) == @nearest()
      and (@offset < @was_at() or after.offset(@side.other()) >= @other_was_at())
      and (@offset > @was_at() or after.offset(@side.other()) <= @other_was_at())
  } else {
    sent is none and after.offset(@side) == @before.offset(@side)
  }
}

// It waits while a section that it lacks goes by, unless it's catching up near an end.
spec fn Report.follower_waits(self, after: Sync) -> Bool {
  (layout, from, to) = (after.layout, @was_at(), after.offset(@side))
  if after.leader == @side and layout.route(@side).can_wait(@other_was_at(), from, to) {
    is_lacking = layout.shares_anything(@side) and layout.passes_unmatched(@side, from, to)
    if is_lacking or layout.route(@side).waits(from, to) {
      after.offset(@side.other()) == @other_was_at()
    }
  }
}

spec fn Report.follower_stays_in_step(self, after: Sync) -> Bool {
  if @is_followed() and @other_was_at() == after.layout.follower_offset(@side, @was_at()) {
    after.offset(@side.other()) == after.layout.follower_offset(@side, @offset)
  }
}

// Each move brings a follower nearer to being in step, and no other report delays that.
spec fn Report.follower_comes_into_step(self, after: Sync, sent: Command?) -> Bool {
  if @is_followed() and @has_moved() {
    spent = if @is_from_leader() { @before.follower.spent } else { 0 }
    follower_was = Follower { offset: @other_was_at(), spent }
    route = after.layout.route(@side)
    route.comes_into_step(follower_was, after.follower, @was_at(), after.offset(@side))
      and route.catches_up_evenly(follower_was, after.follower, @was_at(), after.offset(@side))
  } else {
    after.follower == @before.follower and sent is none
  }
}

// The caller is told of every move of the other pane's, by a command that will be echoed.
spec fn Report.commands_every_move(self, after: Sync, sent: Command?) -> Bool {
  other = @side.other()
  match sent {
    some(command) => command.side == other
      and command.offset == after.offset(other)
      and after.will_be_echoed(command, @before)
    none => after.offset(other) == @other_was_at()
  }
}

// An echo that's no move answers its command, which can't then hide a later move of the user's. Nor
// can an end that a pane has been pulled up past, whether it leads or follows.
spec fn Report.answers_its_cause(self, after: Sync) -> Bool {
  awaited = after.echoes(@side).awaited
  is_answer = (not @is_from_leader() or @is_settling()) and @is_echo()
  if @is_new() {
    (not is_answer or awaited.size < @echoes().awaited.size)
      and (not @echoes().is_all_answered_by(@counted()) or awaited.is_empty())
  }
}

// No echo that may still come is forgotten.
spec fn Report.forgets_no_echo(self, after: Sync, sent: Command?) -> Bool {
  others_were = @before.echoes(@side.other()).awaited
  after.echoes(@side).keeps_later_commands(@echoes(), @counted())
    and after.echoes(@side.other()).awaited == match sent {
      some(command) => others_were + [Awaited { offset: command.offset }]
      none => others_were
    }
}

// It becomes its own pane's last report, and not the other's.
spec fn Report.is_noted(self, after: Sync) -> Bool {
  own = after.echoes(@side)
  own.last_report == @counted()
    and own.last_given == @offset
    and own.tolerance == @echoes().tolerance
    and after.has_no_new_report(@side.other(), @before)
}

// The rest are the terms that those rules use.

spec fn Report.is_from_leader(self) -> Bool { @side == @before.leader }
spec fn Report.echoes(self) -> Echoes { @before.echoes(@side) }
spec fn Report.nearest(self) -> Pixels { @before.layout.pane(@side).nearest_offset(@offset) }
spec fn Report.other_was_at(self) -> Pixels { @before.offset(@side.other()) }

// A leader's move counts from its offset, and a follower's from its last report.
spec fn Report.was_at(self) -> Pixels {
  if @is_from_leader() {
    @before.leader_offset
  } else {
    @before.layout.pane(@side).nearest_offset(@echoes().last_report)
  }
}

spec fn Report.has_moved(self) -> Bool {
  is_repeat = not @is_from_leader() and @offset == @echoes().last_given
  @nearest() != @was_at() and not is_repeat
}

spec fn Report.is_echo(self) -> Bool { @echoes().awaits(@offset) or @echoes().awaits(@nearest()) }

// An offset beyond an end counts as that end, unless it's the last report or is awaited as it is.
spec fn Report.counted(self) -> Int {
  if @offset == @echoes().last_report or @echoes().awaits(@offset) { @offset } else { @nearest() }
}

spec fn Report.is_new(self) -> Bool {
  @offset != @echoes().last_given and @counted() != @echoes().last_report
}

// Whether it's an echo or a repeat from a leader that has been placed.
spec fn Report.is_settling(self) -> Bool {
  @is_from_leader() and @before.memory.is_leader_placed and (@is_echo() or not @is_new())
}

spec fn Report.is_followed(self) -> Bool {
  if @is_from_leader() { not @is_settling() } else { @has_moved() and not @is_echo() }
}
