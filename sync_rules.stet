// The terms that a Sync's claims use.
part of scrollsync

spec fn Sync.place(self, side: Side) -> Place? { @memory.places.on(side) }

spec fn Sync.is_in_step(self) -> Bool { @position().is_in_step(@layout) }

spec fn Sync.was_in_step(self) -> Bool { @memory.places.was_in_step(@layout, @position()) }

internal spec fn Sync.has_layout(self, layout: Layout) -> Bool {
  @layout.measured == layout.measured
}

// Whether a resize to a layout would count as going back.
internal spec fn Sync.would_go_back_to(self, layout: Layout) -> Bool {
  @memory.start is some(start) and layout.measured.are_like(start.measured)
}

spec fn Sync.placement(self) -> Placement {
  Placement { position: @position(), places: @memory.places }
}

// Whether resizes count from `first`, or the next one will.
spec fn Sync.remembers(self, first: Sync) -> Bool {
  start = @memory.start else return @has_layout(first.layout) and @placement() == first.placement()
  start.measured == first.layout.measured
    and start.listing == @memory.listing
    and start.placement == first.placement()
    and not @has_layout(first.layout)
}

// A run of resizes can start from a scroll, from going to a pair, or from any other change, since
// each of those ends the run before it.
pub proof fn remembers_where_it_starts(sync: Sync) {
  claim if sync.memory.start is none { sync.remembers(sync) }
}

// Whether there's at most one command for each pane, to its offset, with the leader's first.
spec fn Sync.are_its_commands(self, commands: [Command]) -> Bool {
  commands.size <= 2
    and (commands.size < 2 or (commands[0].side == @leader and commands[1].side != @leader))
    and every command in commands { command.offset == @offset(command.side) }
}

// Whether nothing is known of a pane that wasn't before, but for what's awaited from it.
spec fn Sync.has_no_new_report(self, side: Side, sync_was: Sync) -> Bool {
  (before, now) = (sync_was.echoes(side), @echoes(side))
  now.last_report == before.last_report
    and now.last_given == before.last_given
    and now.tolerance == before.tolerance
}

// Whether a command moves its pane, if that had come to rest in its place. One that didn't would
// have no echo, and would be left to hide a move of the user's.
spec fn Sync.will_be_echoed(self, command: Command, before: Sync) -> Bool {
  echoes = before.echoes(command.side)
  if echoes.awaited.is_empty() and echoes.last_report == before.offset(command.side) {
    command.offset != @layout.pane(command.side).nearest_offset(echoes.last_report)
  }
}

// A pane that has answered everything has to have reported that offset, or have missed it by no
// more than the tolerance. Any other has to be on its way there.
spec fn Sync.gets_there_by_itself(self, side: Side, to: Pixels) -> Bool {
  (echoes, pane) = (@echoes(side), @layout.pane(side))
  if echoes.awaited.is_empty() {
    miss = (pane.nearest_offset(echoes.last_report) - to).abs()
    miss <= if @offset(side) == to { echoes.tolerance } else { 0 }
  } else {
    @offset(side) == to and not echoes.may_stray(to, pane.max_offset())
  }
}

// Whether all that was awaited before a new layout still is, in the same order, and so is each
// report that a shorter document may cause. An end that hasn't moved causes none.
spec fn Sync.still_awaits(self, side: Side, sync_was: Sync, is_commanded: Bool) -> Bool {
  (before, now) = (sync_was.echoes(side), @echoes(side))
  limit = @layout.pane(side).max_offset()
  if is_commanded and now.awaited.is_empty() { return false }
  earlier = now.awaited[..now.awaited.size - if is_commanded { 1 } else { 0 }]
  @has_no_new_report(side, sync_was)
    and if limit == sync_was.layout.pane(side).max_offset() {
      earlier == before.awaited
    } else {
      only_adds_clamps(before.awaited, earlier, limit)
        and awaits_every_clamp(before.last_report, earlier, before.tolerance, limit)
    }
}
