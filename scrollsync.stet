// Keeps two panes scrolled to corresponding places, such as a source and its preview.
//
// Describe the panes in a Layout, pass every scroll report from either one to a Sync, and carry out
// the commands that it returns.

pub module

must not panic

import ./change { Change }
import ./destination { Destination, is_in_view, wanted_offset, wants_opposite_ends }
import ./echoes { Awaited, Echoes, awaits_every_clamp, only_adds_clamps }
import ./geometry
import ./layout as layouts
import ./memory { Memory }
import ./places { Placement }
import ./position { Position }
import ./route { Follower }
import ./survivors { is_bad_list, is_unchanged_by }

pub type Pixels = geometry.Pixels
pub type Side = geometry.Side
pub type Region = geometry.Region
pub type Pair = geometry.Pair
pub type Pane = geometry.Pane
pub type Layout = layouts.Layout
pub type Band = layouts.Band
pub type BadRegion = layouts.BadRegion
pub type BadPair = layouts.BadPair
pub type BadIndexes = survivors.BadIndexes

// Scroll this pane to this offset, with no animation. If the pane doesn't report the scrolls that a
// program makes, report this one yourself.
pub data Command { side: Side, offset: Pixels }

pub type Sync {
  layout: Layout,
  pub readonly leader: Side,
  leader_offset: Pixels,
  follower: Follower,
  left_echoes: Echoes,
  right_echoes: Echoes,
  memory: Memory = Memory {},
}
  claim @position().suits(@layout.measured)
  claim @follower.spent < @layout.route(@leader).glide
  claim @memory.is_leader_placed or @memory.has_no_past()

// Both panes start at the top, with the left one leading. `tolerance` is how far from a commanded
// offset a pane may land, as a zoomed browser does when it rounds to the screen's pixels.
pub fn Sync.new(take layout: Layout, tolerance: Pixels = 1) -> Sync {
  claim identical(result.layout, old layout) and result.leader == :left
  claim result.memory.has_no_past() and not result.memory.is_leader_placed
  claim every side: Side {
    echoes = result.echoes(side)
    result.offset(side) == 0
      and echoes.last_report == 0
      and echoes.last_given == 0
      and echoes.awaited.is_empty()
      and echoes.tolerance == tolerance
  }

  Sync {
    layout,
    leader: :left,
    leader_offset: 0,
    follower: Follower { offset: 0 },
    left_echoes: Echoes(tolerance),
    right_echoes: Echoes(tolerance),
  }
}

// Takes a pane's report of its offset, and returns a command if the other pane has to move. Pass
// every report, including echoes, in the order that its pane made them.
pub fn Sync.scrolled(edit self, side: Side, offset: Int) -> Command? {
  spec pane = (old @layout).pane(side)
  spec echoes_were = (old self).echoes(side)
  spec was_at = if side == old @leader {
    old @leader_offset
  } else {
    pane.nearest_offset(echoes_were.last_report)
  }

  spec other_was_at = (old self).offset(side.other())

  // A pane takes the lead just when it has moved and its report is no echo.
  spec is_repeat = side != old @leader and offset == echoes_were.last_given
  spec has_moved = pane.nearest_offset(offset) != was_at and not is_repeat
  spec is_echo = echoes_were.awaits(offset) or echoes_were.awaits(pane.nearest_offset(offset))
  claim @leader == if has_moved and not is_echo { side } else { old @leader }

  // A leader that has been placed isn't moved by an echo or a repeat, and loses no place.
  spec is_as_given = offset == echoes_were.last_report or echoes_were.awaits(offset)
  spec counted = if is_as_given { offset } else { pane.nearest_offset(offset) }
  spec is_new = offset != echoes_were.last_given and counted != echoes_were.last_report
  spec is_settling =
    side == old @leader and old @memory.is_leader_placed and (is_echo or not is_new)
  spec is_followed = if side == old @leader { not is_settling } else { has_moved and not is_echo }
  claim if is_followed and has_moved {
    @memory.has_no_past() and not @memory.is_leader_placed
  } else {
    identical(@memory, old @memory)
  }

  // The follower goes the leader's way or not at all, and any other report moves nothing.
  claim if is_followed {
    @offset(side) == pane.nearest_offset(offset)
      and (offset < was_at or @offset(side.other()) >= other_was_at)
      and (offset > was_at or @offset(side.other()) <= other_was_at)
  } else {
    result is none and @offset(side) == (old self).offset(side)
  }

  // It waits while a section that it lacks goes by, unless it's catching up near an end.
  claim if @leader == side and @layout.route(side).can_wait(other_was_at, was_at, @offset(side)) {
    is_lacking =
      @layout.shares_anything(side) and @layout.passes_unmatched(side, was_at, @offset(side))
    if is_lacking or @layout.route(side).waits(was_at, @offset(side)) {
      @offset(side.other()) == other_was_at
    }
  } by {
    layouts.waits_for_unmatched(@layout, side, was_at, @offset(side))
  }

  // A follower that's in step stays so, and any other is coming into step. Nothing else delays
  // that.
  claim if is_followed and other_was_at == @layout.follower_offset(side, was_at) {
    @offset(side.other()) == @layout.follower_offset(side, offset)
  }

  claim if is_followed and has_moved {
    spent = if side == old @leader { old @follower.spent } else { 0 }
    follower_was = Follower { offset: other_was_at, spent }
    route = @layout.route(side)
    route.comes_into_step(follower_was, @follower, was_at, @offset(side))
      and route.catches_up_evenly(follower_was, @follower, was_at, @offset(side))
  } else {
    @follower == old @follower and result is none
  }

  // The caller is told of every move.
  claim match result {
    some(command) => command.side == side.other() and command.offset == @offset(side.other())
    none => @offset(side.other()) == other_was_at
  }

  claim if result is some(command) { @will_be_echoed(command, old self) }

  // An echo that's no move answers its command, which can't then hide a later move of the user's.
  claim if (side != old @leader or is_settling) and is_echo and is_new {
    @echoes(side).awaited.size < echoes_were.awaited.size
  }

  // Nor can an end that a pane has been pulled up past, whether it leads or follows.
  claim if is_new and echoes_were.is_all_answered_by(counted) { @echoes(side).awaited.is_empty() }

  // No echo that may still come is forgotten.
  claim @echoes(side).keeps_later_commands(echoes_were, counted)
  claim @echoes(side.other()).awaited == match result {
    some(command) => (old self).echoes(side.other()).awaited + [Awaited { offset: command.offset }]
    none => (old self).echoes(side.other()).awaited
  }

  claim every either: Side {
    @echoes(either).tolerance == (old self).echoes(either).tolerance
  }

  claim @echoes(side).last_report == counted and @echoes(side).last_given == offset
  claim @echoes(side.other()).last_report == (old self).echoes(side.other()).last_report
  claim @echoes(side.other()).last_given == (old self).echoes(side.other()).last_given
  claim identical(@layout, old @layout)
  claim terminates

  to = @layout.pane(side).nearest_offset(offset)
  report = @echoes(side).interpret(offset, to)
  var from = @leader_offset
  if side == @leader and @memory.is_leader_placed {
    // It's on its way to where it was sent, so its echoes are no more moves than a follower's are.
    if @echoes(side).recognize(report) or to == from { return none }
  } else if side == @leader {
    // A command from before the user's last move really moves it, so even an echo is followed.
    @echoes(side).note_leading(report)
    if to == from { return none }
  } else {
    // The user scrolled from what the pane showed, which may not be where it was last sent.
    from = @layout.pane(side).nearest_offset(@echoes(side).last_report)
    if @echoes(side).recognize(report) or to == from { return none }
    @leader = side
    @follower = Follower { offset: @leader_offset }
  }

  before = @follower.offset
  @leader_offset = to
  @follower = @layout.route(side).follow(@follower, from, to)
  if @memory.is_leader_placed { @memory = Memory {} }  // Otherwise it's empty already.
  @command(@leader.other(), before)
}

// Takes new measurements after an edit or a resize. The leader keeps its offset if it still can,
// and the follower is put in step with it. Call this before passing on any report that the change
// causes. A pane that's left beyond its new end has to go to that end, and report it, by itself.
// A layout of the same panes and pairs as the present one moves nothing.
pub fn Sync.set_layout(edit self, take layout: Layout) -> Command? {
  claim terminates
  claim @leader == old @leader and identical(@layout, old layout)
  claim @leader_offset == min(old @leader_offset, @layout.pane(@leader).max_offset())

  // Measuring again, with nothing changed, moves nothing.
  spec is_unchanged = (old layout).measured.are_like((old @layout).measured)
  claim if is_unchanged {
    result is none and identical(self, Sync { ..old self, layout: @layout })
  }

  claim @memory.is_leader_placed == old @memory.is_leader_placed
    and (is_unchanged or @memory.has_no_past())

  // Any other layout puts the follower in step, unless the leader can't scroll.
  spec unmoved = min(old @follower.offset, (old layout).pane((old @leader).other()).max_offset())
  claim if not is_unchanged {
    @follower.spent == 0
      and @follower.offset
        == if @layout.pane(@leader).max_offset() > 0 {
          @layout.follower_offset(@leader, @leader_offset)
        } else {
          unmoved
        }
  }

  claim match result {
    some(command) => command == Command { side: @leader.other(), offset: @follower.offset }
    none => @follower.offset == unmoved
  }

  claim every either: Side {
    @still_awaits(either, old self, result is some(command) and command.side == either)
  }

  claim if result is some(command) {
    @echoes(command.side).awaited.last() == Awaited { offset: command.offset }
  }

  claim if result is some(command) { @will_be_echoed(command, old self) }

  if layout.measured.compared_with(@layout.measured) != :different {
    @layout = layout  // Its pairs may be in another order, and the bands give their indexes.
    return none
  }

  // A pane stops at its new end by itself, so a command to go there would never be echoed.
  before = layout.pane(@leader.other()).nearest_offset(@follower.offset)

  // A leader that can't scroll has no place to match, so its follower stays where it was.
  follower_offset = if layout.pane(@leader).max_offset() == 0 {
    before
  } else {
    layout.follower_offset(@leader, @leader_offset)
  }

  leader_offset = layout.pane(@leader).nearest_offset(@leader_offset)
  @memory.forget_past()
  @move_into(layout, Position { leader: @leader, leader_offset, follower_offset })
  @command(@leader.other(), before)
}

// Takes new measurements as `set_layout` does, but keeps the user's place. It returns at most one
// command for each pane, with the leader's first.
//
// `old_indexes` has each new pair's index in the present layout, or none if it's new. With no list,
// indexes are as they were, and any further pairs are new.
//
// `typing_in` names the pane that the user is typing in. It then leads, keeps its offset as far as
// it can, and gets no command. If none is named and only one pane could scroll, that one keeps its
// place, and may take the lead to do so. A pane that's then shown alone, and has no place of its
// own, opens at the other's. Switching from one pane to the other and straight back is exact.
//
// A call with no list, no pane named and as many pairs is a resize. Resizes that end at the
// measurements from before the first of them put both panes exactly back.
pub fn Sync.keep_place(
  edit self,
  take layout: Layout,
  old_indexes: [Int?]? = none,
  typing_in: Side? = none,
) -> List<Command> fails BadIndexes {
  claim terminates
  claim fails
    == is_bad_list(old_indexes, (old @layout).measured.pairs.size, (old layout).measured.pairs.size)
  claim if fails { identical(self, old self) } else { identical(@layout, old layout) }

  spec is_unchanged = is_unchanged_by(old @layout, old layout, old_indexes)
  claim if succeeds and is_unchanged {
    result.is_empty()
      and identical(self, Sync { ..old self, layout: @layout, memory: @memory })
      and identical(@memory, Memory {
        ..old @memory,
        listing: @memory.listing,
        views: @memory.views,
      })
      and (old_indexes is not none
        or (@memory.listing == old @memory.listing and @memory.views == old @memory.views))
  }

  spec is_resize = old_indexes is none
    and typing_in is none
    and (old @layout).measured.pairs.size == (old layout).measured.pairs.size
  spec goes_back = is_resize
    and (old @memory.start) is some(first)
    and (old layout).measured.are_like(first.measured)
  claim if succeeds and not is_unchanged {
    @memory.is_leader_placed and @follower.spent == 0 and (is_resize or @memory.start is none)
  }

  // With no pane named, the lead only passes from a pane that couldn't scroll, and now can.
  spec is_leader_shown =
    not (old @layout).scrolls(old @leader) and (old layout).scrolls(old @leader)
  claim if succeeds and not is_unchanged and not goes_back {
    @leader == (typing_in else old @leader) or (typing_in is none and is_leader_shown)
  }

  // A follower that was in step is so again if its leader can scroll, unless it has to keep its
  // place.
  spec is_follower_kept =
    is_leader_shown and typing_in is none and (old @layout).scrolls((old @leader).other())
  claim if succeeds and not is_unchanged and not goes_back and @leader == old @leader {
    if (old self).was_in_step() and not is_follower_kept {
      @was_in_step() and (@layout.pane(@leader).max_offset() == 0 or @is_in_step())
    }
  }

  // The only pane that could scroll goes to its own place, whatever becomes of the other. If that
  // has no place, it's put in step.
  spec goes_by_places = not is_unchanged and not goes_back and typing_in is none
  claim every side: Side {
    if succeeds and goes_by_places and (old @layout).only_scrolls(side) {
      @memory.places.on(side) is some(place) and @offset(side) == place.offset(@layout, side)
    }
  }

  claim every side: Side {
    if succeeds and goes_by_places and (old @layout).only_scrolls(side) {
      both_scroll = @layout.scrolls(:left) and @layout.scrolls(:right)
      if both_scroll and (old @memory.places).on(side.other()) is none {
        @leader == side and @is_in_step()
      }
    }
  }

  // A pane that's shown alone, with no place of its own, opens at the other's and keeps that.
  claim every side: Side {
    is_shown = not (old @layout).scrolls(side) and @layout.only_scrolls(side)
    has_no_place = (old @memory.places).on(side) is none and (old @memory.views).on(side) is none
    if succeeds and goes_by_places and is_shown and has_no_place {
      @memory.places.on(side) == @memory.places.on(side.other())
        and match @memory.places.on(side.other()) {
          some(place) => @offset(side) == place.offset(@layout, side)
          none => @offset(side) == 0
        }
    }
  }

  // A resize that hides the only pane remembers where it was, and one that shows it like that again
  // goes there.
  claim every side: Side {
    if is_resize and (old @layout).only_scrolls(side) and not @layout.scrolls(side) {
      @memory.views.on(side) is some(view)
        and view.is_of(old @layout, side)
        and view.offset == (old self).offset(side)
    }
  }

  claim every side: Side {
    is_shown = not (old @layout).scrolls(side) and @layout.only_scrolls(side)
    if is_resize and not goes_back and is_shown and (old @memory.views).on(side) is some(view) {
      if view.is_of(@layout, side) { @offset(side) == view.offset }
    }
  }

  // No number of resizes loses where the panes started, and going back puts them exactly there.
  claim (old @memory.start) is none
    or @memory.start is none
    or identical(@memory.start, old @memory.start)
  claim every first: Sync {
    if is_resize and (old self).remembers(first) {
      @remembers(first)
        and if @layout.measured == first.layout.measured { @placement() == first.placement() }
    }
  }

  // The caller is told of every move, once, and nothing moves under the user's caret.
  claim if succeeds {
    result.size <= 2
      and (result.size < 2 or (result[0].side == @leader and result[1].side != @leader))
  }

  claim if succeeds {
    every command in result {
      command.side != typing_in
        and command.offset == @offset(command.side)
        and @echoes(command.side).awaited.last() == Awaited { offset: command.offset }
        and @will_be_echoed(command, old self)
    }
  }

  claim if succeeds {
    every side: Side {
      is_commanded = result.any(command => command.side == side)
      (is_commanded
          or @offset(side) == min((old self).offset(side), @layout.pane(side).max_offset()))
        and @still_awaits(side, old self, is_commanded)
    }
  }

  change = Change(@layout, @position(), layout, old_indexes, typing_in)
  if change.only_measures_again() {
    @memory.relist(change)
    @layout = layout  // Its pairs may be in another order, and the bands give their indexes.
    return []
  }

  to = @memory.carry_through(change)

  // Each pane stops at its new end by itself.
  (leader, follower) = (to.leader, to.leader.other())
  leader_from = layout.pane(leader).nearest_offset(@offset(leader))
  follower_from = layout.pane(follower).nearest_offset(@offset(follower))

  @move_into(layout, to)
  @command_both(leader_from, follower_from, spares_leader: typing_in is not none)
}

fn Sync.position(self) -> Position {
  Position { leader: @leader, leader_offset: @leader_offset, follower_offset: @follower.offset }
}

spec fn Sync.is_in_step(self) -> Bool { @position().is_in_step(@layout) }

spec fn Sync.was_in_step(self) -> Bool { @memory.places.was_in_step(@layout, @position()) }

// Takes a changed layout, and the panes' offsets in it.
fn Sync.move_into(edit self, take layout: Layout, to: Position) {
  proved require to.suits(layout.measured)

  (left_end, right_end) = (layout.pane(:left).max_offset(), layout.pane(:right).max_offset())
  if left_end != @layout.pane(:left).max_offset() { @left_echoes.set_limit(left_end) }
  if right_end != @layout.pane(:right).max_offset() { @right_echoes.set_limit(right_end) }
  @leader = to.leader
  @leader_offset = to.leader_offset
  @follower = Follower { offset: to.follower_offset }
  @layout = layout
}

// Sends each pane to where a pair's top is `margin` below its own, or as near to that as it can go.
// A margin counts as at most half the shorter viewport. It returns at most one command for each
// pane, with the leader's first. The lead only changes if the leader would be at an end alone.
pub fn Sync.go_to(edit self, pair_index: Int, margin: Pixels = 0) -> List<Command> fails BadPair {
  claim terminates
  claim identical(@layout, old @layout) and succeeds == @layout.keeps(pair_index)
  claim if fails { identical(self, old self) }
  claim if fails {
    if 0 <= pair_index < @layout.measured.pairs.size {
      fails :discarded(_)
    } else {
      fails :unknown(_)
    }
  }

  // Each pane is as near to the margin as it can be, but for one unit at opposite ends.
  claim if succeeds {
    pair = @layout.measured.pairs[pair_index]
    left_miss = (@offset(:left) - wanted_offset(@layout, pair, margin, :left)).abs()
    right_miss = (@offset(:right) - wanted_offset(@layout, pair, margin, :right)).abs()
    left_miss + right_miss == if wants_opposite_ends(@layout, pair, margin) { 1 } else { 0 }
  }

  // Its top is in view, unless that could only be with the panes exactly at opposite ends.
  claim if succeeds {
    every side: Side {
      (pair, pane) = (@layout.measured.pairs[pair_index], @layout.pane(side))
      is_in_view(pair.on(side).top, pane, @offset(side))
        or (pair.on(side).top >= pane.content - 1
          and pair.on(side.other()).top == 0
          and @layout.pane(side.other()).max_offset() > 0)
    }
  }

  // `scrolled` then takes each echo for no move, and follows a move as after a switch of panes.
  claim if succeeds {
    @memory.is_leader_placed and @memory.has_no_past() and @follower.spent == 0
  }

  claim @leader == old @leader or @position().is_at_an_end_alone(old @leader, @layout.measured)

  // Each pane is commanded just if it has to be, and no echo that may still come is forgotten.
  claim if succeeds {
    result.size <= 2
      and (result.size < 2 or (result[0].side == @leader and result[1].side != @leader))
      and every command in result { command.offset == @offset(command.side) }
  }

  claim if succeeds {
    every side: Side {
      (before, now) = ((old self).echoes(side), @echoes(side))
      is_commanded = result.any(command => command.side == side)
      is_commanded != (old self).gets_there_by_itself(side, @offset(side))
        and now.last_report == before.last_report
        and now.last_given == before.last_given
        and now.tolerance == before.tolerance
        and now.awaited
          == if is_commanded {
            before.awaited + [Awaited { offset: @offset(side) }]
          } else {
            before.awaited
          }
    }
  }

  to = Destination(@layout, @layout.kept_pair(pair_index), margin)
  leader = to.leader(@layout, @leader)
  follower = leader.other()
  leader_from = @start_toward(leader, to.on(leader))
  follower_from = @start_toward(follower, to.on(follower))

  @leader = leader
  @leader_offset = to.on(leader)
  @follower = Follower { offset: to.on(follower) }
  @memory = Memory { is_leader_placed: true }
  @command_both(leader_from, follower_from)
}

// Returns where a pane would set out from for `to`. One that has answered everything is at its last
// report, which may be far from its offset here if a move was taken for an echo.
fn Sync.start_toward(self, side: Side, to: Pixels) -> Pixels {
  echoes = @echoes(side)
  shown = @layout.pane(side).nearest_offset(echoes.last_report)
  has_landed = @offset(side) == to and (shown - to).abs() <= echoes.tolerance
  if echoes.awaited.is_empty() and not has_landed { shown } else { @offset(side) }
}

// Says that a pane has carried out every command so far, and that all its reports have been passed
// on. Nothing from before can then be mistaken for its user's next move. If this is called too
// early, an echo that's still to come may take the lead.
pub fn Sync.idle(edit self, side: Side) {
  // With nothing awaited, `scrolled` gives the lead to any move, and still knows a repeat.
  spec echoes_were = (old self).echoes(side)
  claim @echoes(side).awaited.is_empty()
  claim @echoes(side).last_report == echoes_were.last_report
    and @echoes(side).last_given == echoes_were.last_given
    and @echoes(side).tolerance == echoes_were.tolerance

  // Nothing else changes.
  claim identical(@echoes(side.other()), (old self).echoes(side.other()))
  claim identical(self, Sync { ..old self, left_echoes: @left_echoes, right_echoes: @right_echoes })

  @echoes(side).forget_awaited()
}

// Returns where a pane is, or will be once it has carried out its commands.
pub fn Sync.offset(self, side: Side) -> Pixels {
  if side == @leader { @leader_offset } else { @follower.offset }
}

// Returns the bands to draw across the gutter at those offsets, from top to bottom.
pub fn Sync.bands(self) -> List<Band> {
  claim layouts.never_cross(result)
  claim @layout.are_bands_at(result, @offset(:left), @offset(:right))

  @layout.bands(@offset(:left), @offset(:right))
}

fn Sync.echoes(self, side: Side) -> edit Echoes {
  match side {
    :left => @left_echoes
    :right => @right_echoes
  }
}

internal spec fn Sync.has_layout(self, layout: Layout) -> Bool {
  @layout.measured == layout.measured
}

// Whether a resize to a layout would count as going back.
internal spec fn Sync.would_go_back_to(self, layout: Layout) -> Bool {
  @memory.start is some(start) and layout.measured.are_like(start.measured)
}

spec fn Sync.placement(self) -> Placement {
  Placement { position: @position(), places: @memory.places }
}

// Whether resizes count from `first`, or the next one will.
spec fn Sync.remembers(self, first: Sync) -> Bool {
  start = @memory.start
    else return @layout.measured == first.layout.measured and @placement() == first.placement()
  start.measured == first.layout.measured
    and start.listing == @memory.listing
    and start.placement == first.placement()
    and @layout.measured != first.layout.measured
}

// A run of resizes can start from a scroll, from going to a pair, or from any other change, since
// each of those ends the run before it.
pub proof fn remembers_where_it_starts(sync: Sync) {
  claim if sync.memory.start is none { sync.remembers(sync) }
}

// Whether a command moves its pane, if that had come to rest in its place. One that didn't would
// have no echo, and would be left to hide a move of the user's.
spec fn Sync.will_be_echoed(self, command: Command, before: Sync) -> Bool {
  echoes = before.echoes(command.side)
  if echoes.awaited.is_empty() and echoes.last_report == before.offset(command.side) {
    command.offset != @layout.pane(command.side).nearest_offset(echoes.last_report)
  }
}

// A pane that has answered everything has to have reported that offset, or have missed it by no
// more than the tolerance. Any other has to be on its way there.
spec fn Sync.gets_there_by_itself(self, side: Side, to: Pixels) -> Bool {
  (echoes, pane) = (@echoes(side), @layout.pane(side))
  if echoes.awaited.is_empty() {
    miss = (pane.nearest_offset(echoes.last_report) - to).abs()
    miss <= if @offset(side) == to { echoes.tolerance } else { 0 }
  } else {
    @offset(side) == to and not echoes.may_stray(to, pane.max_offset())
  }
}

// Whether all that was awaited before a new layout still is, in the same order, and so is each
// report that a shorter document may cause. An end that hasn't moved causes none.
spec fn Sync.still_awaits(self, side: Side, sync_was: Sync, is_commanded: Bool) -> Bool {
  (before, now) = (sync_was.echoes(side), @echoes(side))
  limit = @layout.pane(side).max_offset()
  if is_commanded and now.awaited.is_empty() { return false }
  earlier = now.awaited[..now.awaited.size - if is_commanded { 1 } else { 0 }]
  now.last_report == before.last_report
    and now.last_given == before.last_given
    and now.tolerance == before.tolerance
    and if limit == sync_was.layout.pane(side).max_offset() {
      earlier == before.awaited
    } else {
      only_adds_clamps(before.awaited, earlier, limit)
        and awaits_every_clamp(before.last_report, earlier, before.tolerance, limit)
    }
}

// Commands each pane that has to move from where it would otherwise be, the leader first.
fn Sync.command_both(
  edit self,
  leader_from: Pixels,
  follower_from: Pixels,
  spares_leader: Bool = false,
) -> List<Command> {
  var commands = List<Command>()
  if not spares_leader and @command(@leader, leader_from) is some(command) {
    commands.push(command)
  }

  if @command(@leader.other(), follower_from) is some(command) { commands.push(command) }
  commands
}

// A pane that's already in place needs no command, unless an earlier one would take it away.
fn Sync.command(edit self, side: Side, from: Pixels) -> Command? {
  to = @offset(side)
  if from == to and not @echoes(side).may_stray(to, @layout.pane(side).max_offset()) { return none }
  @echoes(side).command(to)
  Command { side, offset: to }
}
