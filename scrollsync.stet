// Keeps two panes scrolled to corresponding places, such as a source and its preview.
//
// Describe the panes in a Layout, pass every scroll report from either one to a Sync, and carry out
// the commands that it returns.

pub module

must not panic

// These spell out the rules that the claims below name.
part sync_rules, scrolled_rules, keep_place_rules

import ./change { Change }
import ./destination { Destination, is_in_view, wanted_offset, wants_opposite_ends }
import ./echoes { Awaited, Echoes, awaits_every_clamp, only_adds_clamps }
import ./geometry
import ./layout as layouts
import ./memory { Memory }
import ./place { Place }
import ./places { Placement }
import ./position { Position }
import ./route { Follower }
import ./survivors { is_bad_list, is_unchanged_by }

pub type Pixels = geometry.Pixels
pub type Side = geometry.Side
pub type Region = geometry.Region
pub type Pair = geometry.Pair
pub type Pane = geometry.Pane
pub type Layout = layouts.Layout
pub type Band = layouts.Band
pub type BadRegion = layouts.BadRegion
pub type BadPair = layouts.BadPair
pub type BadIndexes = survivors.BadIndexes

// Scroll this pane to this offset, with no animation. If the pane doesn't report the scrolls that a
// program makes, report this one yourself.
pub data Command { side: Side, offset: Pixels }

pub type Sync {
  layout: Layout,
  pub readonly leader: Side,
  leader_offset: Pixels,
  follower: Follower,
  left_echoes: Echoes,
  right_echoes: Echoes,
  memory: Memory = Memory {},
}
  claim @position().suits(@layout.measured)
  claim @follower.spent < @layout.route(@leader).glide
  claim @memory.is_leader_placed or @memory.has_no_past()

// Both panes start at the top, with the left one leading. `tolerance` is how far from a commanded
// offset a pane may land, as a zoomed browser does when it rounds to the screen's pixels.
pub fn Sync.new(take layout: Layout, tolerance: Pixels = 1) -> Sync {
  claim identical(result.layout, old layout) and result.leader == :left
  claim result.memory.has_no_past() and not result.memory.is_leader_placed
  claim every side: Side {
    echoes = result.echoes(side)
    result.offset(side) == 0
      and echoes.last_report == 0
      and echoes.last_given == 0
      and echoes.awaited.is_empty()
      and echoes.tolerance == tolerance
  }

  Sync {
    layout,
    leader: :left,
    leader_offset: 0,
    follower: Follower { offset: 0 },
    left_echoes: Echoes(tolerance),
    right_echoes: Echoes(tolerance),
  }
}

// Takes a pane's report of its offset, and returns a command if the other pane has to move. Pass
// every report, including echoes, in the order that its pane made them.
pub fn Sync.scrolled(edit self, side: Side, offset: Int) -> Command? {
  spec call = Report { before: old self, side, offset }
  claim call.only_a_move_takes_the_lead(self)
  claim call.only_a_move_clears_the_memory(self)
  claim call.never_reverses(self, result)
  claim call.follower_waits(self) by {
    layouts.waits_for_unmatched(@layout, side, call.was_at(), @offset(side))
  }

  claim call.follower_stays_in_step(self)
  claim call.follower_comes_into_step(self, result)
  claim call.commands_every_move(self, result)
  claim call.answers_its_cause(self)
  claim call.forgets_no_echo(self, result)
  claim call.is_noted(self)
  claim identical(@layout, old @layout)
  claim terminates

  to = @layout.pane(side).nearest_offset(offset)
  report = @echoes(side).interpret(offset, to)
  var from = @leader_offset
  if side == @leader and @memory.is_leader_placed {
    // It's on its way to where it was sent, so its echoes are no more moves than a follower's are.
    if @echoes(side).recognize(report) or to == from { return none }
  } else if side == @leader {
    // A command from before the user's last move really moves it, so even an echo is followed.
    @echoes(side).note_leading(report)
    if to == from { return none }
  } else {
    // The user scrolled from what the pane showed, which may not be where it was last sent.
    from = @layout.pane(side).nearest_offset(@echoes(side).last_report)
    if @echoes(side).recognize(report) or to == from { return none }
    @leader = side
    @follower = Follower { offset: @leader_offset }
  }

  before = @follower.offset
  @leader_offset = to
  @follower = @layout.route(side).follow(@follower, from, to)
  if @memory.is_leader_placed { @memory = Memory {} }  // Otherwise it's empty already.
  @command(@leader.other(), before)
}

// Takes new measurements after an edit or a resize. The leader keeps its offset if it still can,
// and the follower is put in step with it. Call this before passing on any report that the change
// causes. A pane that's left beyond its new end has to go to that end, and report it, by itself.
// A layout of the same panes and pairs as the present one moves nothing.
pub fn Sync.set_layout(edit self, take layout: Layout) -> Command? {
  claim terminates
  claim @leader == old @leader and identical(@layout, old layout)
  claim @leader_offset == min(old @leader_offset, @layout.pane(@leader).max_offset())

  // Measuring again, with nothing changed, moves nothing.
  spec is_unchanged = (old layout).measured.are_like((old @layout).measured)
  claim if is_unchanged {
    result is none and identical(self, Sync { ..old self, layout: @layout })
  }

  claim @memory.is_leader_placed == old @memory.is_leader_placed
    and (is_unchanged or @memory.has_no_past())

  // Any other layout puts the follower in step, unless the leader can't scroll.
  spec unmoved = min(old @follower.offset, (old layout).pane((old @leader).other()).max_offset())
  claim if not is_unchanged {
    @follower.spent == 0
      and @follower.offset
        == if @layout.pane(@leader).max_offset() > 0 {
          @layout.follower_offset(@leader, @leader_offset)
        } else {
          unmoved
        }
  }

  claim match result {
    some(command) => command == Command { side: @leader.other(), offset: @follower.offset }
    none => @follower.offset == unmoved
  }

  claim every either: Side {
    @still_awaits(either, old self, result is some(command) and command.side == either)
  }

  claim if result is some(command) {
    @echoes(command.side).awaited.last() == Awaited { offset: command.offset }
  }

  claim if result is some(command) { @will_be_echoed(command, old self) }

  if layout.measured.compared_with(@layout.measured) != :different {
    @layout = layout  // Its pairs may be in another order, and the bands give their indexes.
    return none
  }

  // A pane stops at its new end by itself, so a command to go there would never be echoed.
  before = layout.pane(@leader.other()).nearest_offset(@follower.offset)

  // A leader that can't scroll has no place to match, so its follower stays where it was.
  follower_offset = if layout.pane(@leader).max_offset() == 0 {
    before
  } else {
    layout.follower_offset(@leader, @leader_offset)
  }

  leader_offset = layout.pane(@leader).nearest_offset(@leader_offset)
  @memory.forget_past()
  @move_into(layout, Position { leader: @leader, leader_offset, follower_offset })
  @command(@leader.other(), before)
}

// Takes new measurements as `set_layout` does, but keeps the user's place. It returns at most one
// command for each pane, with the leader's first.
//
// `old_indexes` has each new pair's index in the present layout, or none if it's new. With no list,
// indexes are as they were, and any further pairs are new.
//
// `typing_in` names the pane that the user is typing in. It then leads, keeps its offset as far as
// it can, and gets no command. If none is named and only one pane could scroll, that one keeps its
// place, and may take the lead to do so. A pane that's then shown alone, and has no place of its
// own, opens at the other's. Switching from one pane to the other and straight back is exact.
//
// A call with no list, no pane named and as many pairs is a resize. Resizes that end at the
// measurements from before the first of them put both panes exactly back.
pub fn Sync.keep_place(
  edit self,
  take layout: Layout,
  old_indexes: [Int?]? = none,
  typing_in: Side? = none,
) -> List<Command> fails BadIndexes {
  spec call = Request { before: old self, layout: old layout, old_indexes, typing_in }
  claim terminates
  claim fails == call.has_bad_list()
  claim if fails { identical(self, old self) } else { identical(@layout, old layout) }
  claim fails or call.measuring_again_moves_nothing(self, result)
  claim fails or call.places_the_leader(self)
  claim fails or call.keeps_the_lead(self)
  claim fails or call.follower_stays_in_step(self)
  claim fails or every side: Side { call.lone_pane_keeps_its_place(self, side) }
  claim fails or every side: Side { call.lone_pane_is_followed(self, side) }
  claim fails or every side: Side { call.opens_at_the_others_place(self, side) }
  claim every side: Side { call.remembers_the_view(self, side) }
  claim every side: Side { call.restores_the_view(self, side) }
  claim call.keeps_the_start(self)
  claim every first: Sync { call.goes_back_exactly(self, first) }
  claim fails or @are_its_commands(result)
  claim fails or every command in result { call.may_send(self, command) }
  claim fails or every side: Side { call.commands_every_move(self, result, side) }

  change = Change(@layout, @position(), layout, old_indexes, typing_in)
  if change.only_measures_again() {
    @memory.relist(change)
    @layout = layout  // Its pairs may be in another order, and the bands give their indexes.
    return []
  }

  to = @memory.carry_through(change)

  // Each pane stops at its new end by itself.
  (leader, follower) = (to.leader, to.leader.other())
  leader_from = layout.pane(leader).nearest_offset(@offset(leader))
  follower_from = layout.pane(follower).nearest_offset(@offset(follower))

  @move_into(layout, to)
  @command_both(leader_from, follower_from, spares_leader: typing_in is not none)
}

// Sends each pane to where a pair's top is `margin` below its own, or as near to that as it can go.
// A margin counts as at most half the shorter viewport. It returns at most one command for each
// pane, with the leader's first. The lead only changes if the leader would be at an end alone.
pub fn Sync.go_to(edit self, pair_index: Int, margin: Pixels = 0) -> List<Command> fails BadPair {
  claim terminates
  claim identical(@layout, old @layout) and succeeds == @layout.keeps(pair_index)
  claim if fails { identical(self, old self) }
  claim if fails {
    if 0 <= pair_index < @layout.measured.pairs.size {
      fails :discarded(_)
    } else {
      fails :unknown(_)
    }
  }

  // Each pane is as near to the margin as it can be, but for one unit at opposite ends.
  claim if succeeds {
    pair = @layout.measured.pairs[pair_index]
    left_miss = (@offset(:left) - wanted_offset(@layout, pair, margin, :left)).abs()
    right_miss = (@offset(:right) - wanted_offset(@layout, pair, margin, :right)).abs()
    left_miss + right_miss == if wants_opposite_ends(@layout, pair, margin) { 1 } else { 0 }
  }

  // Its top is in view, unless that could only be with the panes exactly at opposite ends.
  claim if succeeds {
    every side: Side {
      (pair, pane) = (@layout.measured.pairs[pair_index], @layout.pane(side))
      is_in_view(pair.on(side).top, pane, @offset(side))
        or (pair.on(side).top >= pane.content - 1
          and pair.on(side.other()).top == 0
          and @layout.pane(side.other()).max_offset() > 0)
    }
  }

  // `scrolled` then takes each echo for no move, and follows a move as after a switch of panes.
  claim if succeeds {
    @memory.is_leader_placed and @memory.has_no_past() and @follower.spent == 0
  }

  claim @leader == old @leader or @position().is_at_an_end_alone(old @leader, @layout.measured)

  // Each pane is commanded just if it has to be, and no echo that may still come is forgotten.
  claim if succeeds { @are_its_commands(result) }
  claim if succeeds {
    every side: Side {
      (before, now) = ((old self).echoes(side), @echoes(side))
      is_commanded = result.any(command => command.side == side)
      is_commanded != (old self).gets_there_by_itself(side, @offset(side))
        and @has_no_new_report(side, old self)
        and now.awaited
          == if is_commanded {
            before.awaited + [Awaited { offset: @offset(side) }]
          } else {
            before.awaited
          }
    }
  }

  to = Destination(@layout, @layout.kept_pair(pair_index), margin)
  leader = to.leader(@layout, @leader)
  follower = leader.other()
  leader_from = @start_toward(leader, to.on(leader))
  follower_from = @start_toward(follower, to.on(follower))

  @leader = leader
  @leader_offset = to.on(leader)
  @follower = Follower { offset: to.on(follower) }
  @memory = Memory { is_leader_placed: true }
  @command_both(leader_from, follower_from)
}

// Says that a pane has carried out every command so far, and that all its reports have been passed
// on. Nothing from before can then be mistaken for its user's next move. If this is called too
// early, an echo that's still to come may take the lead.
pub fn Sync.idle(edit self, side: Side) {
  // With nothing awaited, `scrolled` gives the lead to any move, and still knows a repeat.
  claim @echoes(side).awaited.is_empty()
  claim @has_no_new_report(side, old self)

  // Nothing else changes.
  claim identical(@echoes(side.other()), (old self).echoes(side.other()))
  claim identical(self, Sync { ..old self, left_echoes: @left_echoes, right_echoes: @right_echoes })

  @echoes(side).forget_awaited()
}

// Returns where a pane is, or will be once it has carried out its commands.
pub fn Sync.offset(self, side: Side) -> Pixels {
  if side == @leader { @leader_offset } else { @follower.offset }
}

// Returns the bands to draw across the gutter at those offsets, from top to bottom.
pub fn Sync.bands(self) -> List<Band> {
  claim layouts.never_cross(result)
  claim @layout.are_bands_at(result, @offset(:left), @offset(:right))

  @layout.bands(@offset(:left), @offset(:right))
}

fn Sync.echoes(self, side: Side) -> edit Echoes {
  match side {
    :left => @left_echoes
    :right => @right_echoes
  }
}

fn Sync.position(self) -> Position {
  Position { leader: @leader, leader_offset: @leader_offset, follower_offset: @follower.offset }
}

// Takes a changed layout, and the panes' offsets in it.
fn Sync.move_into(edit self, take layout: Layout, to: Position) {
  proved require to.suits(layout.measured)

  (left_end, right_end) = (layout.pane(:left).max_offset(), layout.pane(:right).max_offset())
  if left_end != @layout.pane(:left).max_offset() { @left_echoes.set_limit(left_end) }
  if right_end != @layout.pane(:right).max_offset() { @right_echoes.set_limit(right_end) }
  @leader = to.leader
  @leader_offset = to.leader_offset
  @follower = Follower { offset: to.follower_offset }
  @layout = layout
}

// Returns where a pane would set out from for `to`. One that has answered everything is at its last
// report, which may be far from its offset here if a move was taken for an echo.
fn Sync.start_toward(self, side: Side, to: Pixels) -> Pixels {
  echoes = @echoes(side)
  shown = @layout.pane(side).nearest_offset(echoes.last_report)
  has_landed = @offset(side) == to and (shown - to).abs() <= echoes.tolerance
  if echoes.awaited.is_empty() and not has_landed { shown } else { @offset(side) }
}

// Commands each pane that has to move from where it would otherwise be, the leader first.
fn Sync.command_both(
  edit self,
  leader_from: Pixels,
  follower_from: Pixels,
  spares_leader: Bool = false,
) -> List<Command> {
  var commands = List<Command>()
  if not spares_leader and @command(@leader, leader_from) is some(command) {
    commands.push(command)
  }

  if @command(@leader.other(), follower_from) is some(command) { commands.push(command) }
  commands
}

// A pane that's already in place needs no command, unless an earlier one would take it away.
fn Sync.command(edit self, side: Side, from: Pixels) -> Command? {
  to = @offset(side)
  if from == to and not @echoes(side).may_stray(to, @layout.pane(side).max_offset()) { return none }
  @echoes(side).command(to)
  Command { side, offset: to }
}
