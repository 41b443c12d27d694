// Whole sessions, with panes that are slow to act and slow to report, and a user in each of them.
import scrollsync { BadRegion, Command, Layout, Pane, Side, Sync }

import ../helpers { Section, Tangle, stack, unpaired, with_pairs_reversed }
import ./fake_panes { Event, Session, Tolerance }

// Both documents begin and end with more than two viewports that they share.
fn layout_of(sections: [Section], viewport: u8) -> Layout {
  margin: List<Section> = [:matched(255, 255), :matched(255, 255)]
  stack(margin + sections + margin, viewport, viewport).layout()
}

test "however reports race, no echo leads, and the panes come to rest in place" (
  sections: List<Section>,
  events: [Event<u8>; 60],
) {
  var session = Session(layout_of(sections, 200), each(0, 1))
  session.play(events, viewport => layout_of(sections, viewport))
}

data Edited { sections: List<Section>, viewports: (u8, u8) }

fn Edited.layout(self) -> Layout { stack(@sections, @viewports.0, @viewports.1).layout() }

test "nor does an echo lead while edits change the documents and their pairs" (
  first: Edited,
  tolerance: Tolerance,
  events: [Event<Edited>; 60],
) {
  var session = Session(first.layout(), tolerance)
  session.play(events, edited => edited.layout())
}

type Rows = Int where 0 <= it <= 8

// In documents this short, commands and ends are often within the tolerance of each other.
data Short { left: Rows, right: Rows }

const eight_rows = Short { left: 8, right: 8 }

fn Short.layout(self) -> Layout { unpaired(@left, @right, viewport: 1) }

test "nor does one lead in short documents that keep shrinking and growing" (
  tolerance: Tolerance,
  events: [Event<Short>; 60],
) {
  var session = Session(eight_rows.layout(), tolerance)
  session.play(events, Short.layout)
}

// With nobody in the right pane, none of its reports can be unclear.
test "a pane that nobody touches never leads" (tolerance: Tolerance, events: [Event<Short>; 100]) {
  var session = Session(eight_rows.layout(), tolerance)
  session.play(
    events.filter(event => event is not (:drag(:right, _) | :wheel(:right, _))),
    Short.layout,
  )
  expect session.sync.leader == :left
}

// The other pane may still be busy, and each round's echoes are later than the last round's `idle`.
test "whatever came before, an idle pane's user leads, and still no echo does" (
  tolerance: Tolerance,
  rounds: [([Event<Short>; 12], Side, Rows?); 8],
) {
  var session = Session(eight_rows.layout(), tolerance)
  for (events, side, drag) in rounds {
    session.race(events, Short.layout)
    session.idle(side)
    offset = drag else continue
    session.expect_user_is_followed(side, offset)
  }

  session.play([], Short.layout)
}

type Turn = drag(Side, Rows) | resize(Short) | resize_and_merge(Short)

// The sessions above excuse a user who lands where the pane was ever sent. Here each pane lands
// exactly and has reported before the next turn, so there's no echo to mistake the user for.
test "once the panes have answered, every move of the user's leads" (
  tolerance: Tolerance,
  turns: [Turn; 30],
) {
  var session = Session(eight_rows.layout(), tolerance)
  session.excess = each(0, 100)
  measurements = each(1, 2)  // Each pane may have its own handler for a resize.
  for turn in turns {
    match turn {
      :drag(side, offset) => { session.expect_user_is_followed(side, offset) }
      :resize(heights) => {
        for _ in 0..measurements { session.resize(heights.layout()) }
      }
      :resize_and_merge(heights) => {
        session.resize(heights.layout())
        session.obey(session.sync.leader.other())
        session.merge(session.sync.leader.other())
      }
    }

    session.settle()
    session.expect_at_rest(max_miss: 0)
  }
}

// Many commands here are never answered, and each switch of panes may leave the follower out of
// step.
test "measuring again with nothing changed has no effect on any later answer" (
  edited: Edited,
  is_reversed: Bool,
  reports: [(Side, i8, Bool); 30],
) {
  documents = stack(edited.sections, edited.viewports.0, edited.viewports.1)
  pairs = if is_reversed { documents.pairs.reversed() } else { documents.pairs }
  var measured_once = Sync(edited.layout()), measured_often = Sync(edited.layout())
  for (side, step, measures) in reports {
    if measures {
      expect measured_often.set_layout(Layout(documents.left, documents.right, pairs)) is none
    }

    offset = measured_once.offset(side) + step
    expect measured_often.scrolled(side, offset) == measured_once.scrolled(side, offset)
    expect measured_often.leader == measured_once.leader
  }
}

type Elastic = Int where -3 <= it <= 10

test "a report beyond an end has just the effect of that end" (reports: [(Side, Elastic); 30]) {
  var elastic = Sync(eight_rows.layout(), tolerance: 0)
  var rigid = Sync(eight_rows.layout(), tolerance: 0)
  for (side, offset) in reports {
    expect elastic.scrolled(side, offset) == rigid.scrolled(side, offset.clamp(0, 7))
    expect elastic.leader == rigid.leader
  }
}

type Edit = same(u8) | removed(u8) | added(u8)

test "scrolling a diff pixel by pixel, in either pane by turns, never jumps or reverses" (
  edits: [Edit; 6],
  start: u8,
  turns: List<(Side, i8)>,
) {
  sections = edits.map(change => match change {
    :same(height) => Section.matched(height, height)
    :removed(height) => Section.left_only(height)
    :added(height) => Section.right_only(height)
  })

  var session = Session(layout_of(sections, 200))
  session.move(:left, 400 + 2 * Int(start), :user)
  session.settle()
  var lag = 0  // How far out of step the follower was when the lead last changed.
  for (side, distance) in turns {
    followers_own = edits.sum(change => match change {
      :removed(height) if side == :right => Int(height)
      :added(height) if side == :left => Int(height)
      else => 0
    })

    if side != session.sync.leader and distance != 0 {
      in_step = session.layout.follower_offset(side, session.real_offset(side))
      lag = (in_step - session.real_offset(side.other())).abs()
    }

    // It keeps pace, and has half a viewport both to pass its own sections and to make up the lag.
    fastest = 1 + followers_own.ceil_div(100) + lag.ceil_div(100)
    step = Int(distance).sign()
    for _ in 0..Int(distance).abs() {
      before = session.real_offset(side.other())
      session.move(side, session.real_offset(side) + step, :user)
      session.settle()
      expect 0 <= (session.real_offset(side.other()) - before) * step <= fastest
    }
  }
}

// The offset at which a point is on the reading line, as the README describes that line.
fn offset_for(pane: Pane, distance: Int) -> Int {
  (bottom, below) = (max(pane.content - pane.viewport, 0), pane.content - distance)
  if pane.content <= 2 * pane.viewport { return bottom * distance / max(pane.content, 1) }
  if below <= pane.viewport { return bottom - below / 2 }
  if distance <= pane.viewport { distance / 2 } else { distance - pane.viewport / 2 }
}

// How far a pane scrolls through the sections that the other one has too.
fn shared_scrolling(sections: [Section], side: Side, pane: Pane) -> Int {
  var total = 0, top = 0
  for section in sections {
    (left, right) = section.heights()
    (own, other) = if side is :left { (left, right) } else { (right, left) }
    if other > 0 { total += offset_for(pane, top + own) - offset_for(pane, top) }
    top += own
  }

  total
}

// Scrolls each pane by turns, one unit at a time.
fn expect_no_jumps(edited: Edited, turns: [(Side, i8)]) {
  var session = Session(edited.layout()), lag = 0
  for (side, distance) in turns {
    (own, other) = (session.layout.pane(side), session.layout.pane(side.other()))
    start = session.real_offset(side)
    if side != session.sync.leader {
      in_step = session.layout.follower_offset(side, start)
      lag = max(lag, (in_step - session.real_offset(side.other())).abs())
    }

    // It has half a viewport for any section and for its lag, unless waiting or an end leaves less.
    glide = own.viewport / 2
    for_sections = min(glide, shared_scrolling(edited.sections, side, own))
    for_lag = min(glide, if distance > 0 { own.max_offset() - start } else { start })
    fastest = 4 + other.max_offset().ceil_div(max(for_sections, 1)) + lag.ceil_div(max(for_lag, 1))

    step = Int(distance).sign()
    for _ in 0..Int(distance).abs() {
      before = session.real_offset(side.other())
      session.move(side, session.real_offset(side) + step, :user)
      session.settle()
      expect 0 <= (session.real_offset(side.other()) - before) * step <= fastest
    }
  }
}

type Viewport = u8 where 60 <= it <= 200

test "nor does scrolling a source and its preview, which share no heights and no margins" (
  sections: [Section; 8],
  viewports: (Viewport, Viewport),
  turns: List<(Side, i8)>,
) {
  sweep: List<(Side, i8)> = List.filled(8, (each(Side.all), 127))
  expect_no_jumps(
    Edited { sections: sections.map(section => section), viewports },
    turns + sweep + turns,
  )
}

type Lines = u8 where 20 <= it <= 120
type Screen = u8 where 20 <= it <= 50

test "nor does scrolling a terminal that has a pair for each line" (
  lines: Lines,
  changes: List<(u8, Rows, Rows)>,
  viewports: (Screen, Screen),
  turns: List<(Side, i8)>,
) {
  var sections = List.filled(lines, Section.matched(1, 1))
  for (at, left, right) in changes { sections[at % lines] = :matched(u8(left), u8(right)) }
  sweep: List<(Side, i8)> = [(each(Side.all), 127)]
  expect_no_jumps(Edited { sections, viewports }, sweep + turns)
}

// If a leader's report could settle the commands before its match, each round here would turn fresh
// echoes into a user's moves, and the panes would never rest.
test "reports that are mistaken for echoes don't start a feedback loop" {
  var session = Session(layout_of([], 200))
  for offset in [10, 5, 30, 5] { session.move(:left, offset, :user) }
  for offset in [20, 5] { session.move(:right, offset, :user) }
  for _ in 0..10 {
    for side in [Side.left, Side.left, Side.right, Side.right] {
      session.obey(side)
      session.deliver(side)
    }
  }

  expect session.is_quiet()
}

// Nobody scrolls here, so no report may have any effect.
fn resize_and_go_back<Shape: Copy>(
  edit session: Session,
  drags: [(Side, u8)],
  events: [Event<Shape>],
  lay_out: fn(Shape) -> Layout fails BadRegion,
) {
  for (side, offset) in drags {
    session.move(side, Int(offset) % (session.layout.pane(side).max_offset() + 1), :user)
    session.settle()
  }

  (first, start) = (copy session.layout, session.whereabouts())
  for event in events {
    match event {
      :drag(_, _) | :wheel(_, _) => session.keep_place(first)
      :resize(shape) => session.keep_place(lay_out(shape))
      else => {
        before = session.whereabouts()
        session.race([event], lay_out)
        expect session.whereabouts() == before
      }
    }
  }

  session.keep_place(first)
  session.settle()
  expect session.whereabouts() == start
  session.expect_at_rest(max_miss: session.tolerance)
}

// The same pairs at other heights. They're given from the bottom up, and any may be folded away.
data Rewrapped { heights: [(Rows, Rows); 5], viewports: (Rows, Rows) }

fn Rewrapped.layout(self) -> Layout {
  sections = @heights.map(((left, right)) => Section.matched(u8(left), u8(right)))
  with_pairs_reversed(Edited { sections, viewports: (u8(@viewports.0), u8(@viewports.1)) }.layout())
}

test "resizing and going back loses nothing, however late the panes are" (
  first: Rewrapped,
  tolerance: Tolerance,
  drags: [(Side, u8); 3],
  events: [Event<Rewrapped>; 60],
) {
  var session = Session(first.layout(), tolerance)
  resize_and_go_back(edit session, drags, events, rewrapped => rewrapped.layout())
}

test "nor does it if the layouts on the way discard pairs" (
  first: Tangle,
  tolerance: Tolerance,
  drags: [(Side, u8); 3],
  events: [Event<Tangle>; 60],
) {
  var session = Session(first.layout(), tolerance)
  resize_and_go_back(edit session, drags, events, tangle => tangle.layout())
}

test "no echo leads while users race with both calls, and with typing" (
  tolerance: Tolerance,
  rounds: [(Short, Side?, [Event<Short>; 5]); 12],
) {
  var session = Session(eight_rows.layout(), tolerance)
  for (heights, typing_in, events) in rounds {
    session.keep_place(heights.layout(), typing_in)
    session.race(events, Short.layout)
  }

  session.settle()
}

// A leader's echo is no move, so one that's any later than this may rest elsewhere. Both ways for
// that to happen are in keep_place.tests.
test "the panes then come to rest in place, if they obey before a call that can't command one" (
  tolerance: Tolerance,
  rounds: [(Short, Side?, [Event<Short>; 5]); 12],
) {
  var session = Session(eight_rows.layout(), tolerance)
  for (heights, typing_in, events) in rounds {
    if typing_in is some(side) {
      if side == session.sync.leader { session.finish(side) } else { session.obey_all(side) }
    }

    session.keep_place(heights.layout(), typing_in)
    for event in events {
      if event is :resize(_) { session.obey_all(session.sync.leader) }
      session.race([event], Short.layout)
    }
  }

  session.settle()
  if not session.was_user_missed { session.expect_at_rest(max_miss: tolerance) }
}

test "once the panes have answered a change that keeps the place, the user is followed" (
  tolerance: Tolerance,
  turns: [(Turn, Side?); 30],
) {
  var session = Session(eight_rows.layout(), tolerance)
  session.excess = each(0, 100)
  for (turn, typing_in) in turns {
    match turn {
      :drag(side, offset) => session.expect_user_is_followed(side, offset)
      :resize(heights) => session.keep_place(heights.layout(), typing_in)
      :resize_and_merge(heights) => {
        session.keep_place(heights.layout(), typing_in)
        for side in Side.all {
          session.obey(side)
          session.merge(side)
        }
      }
    }

    session.settle()
    session.expect_at_rest(max_miss: 0)
  }
}

test "so is an idle pane's user, whatever changes came before" (
  tolerance: Tolerance,
  rounds: [([(Short, Side?, [Event<Short>; 3]); 3], Side, Rows); 6],
) {
  var session = Session(eight_rows.layout(), tolerance)
  for (changes, side, offset) in rounds {
    for (heights, typing_in, events) in changes {
      session.keep_place(heights.layout(), typing_in)
      session.race(events, Short.layout)
    }

    session.idle(side)
    session.expect_user_is_followed(side, offset)
  }
}

type PairIndex = Int where 0 <= it < 5

test "however late the panes are, going to pairs ends at the last, and again moves nothing" (
  shape: Rewrapped,
  tolerance: Tolerance,
  rounds: [(PairIndex, Rows, [Event<Rewrapped>; 8]); 8],
) {
  var session = Session(shape.layout(), tolerance)
  for (pair_index, margin, events) in rounds {
    session.go_to(pair_index, margin)
    arrived = session.whereabouts()
    for event in events {
      if event is :drag(_, _) | :wheel(_, _) | :resize(_) { continue }
      session.race([event], rewrapped => rewrapped.layout())
      expect session.whereabouts() == arrived
    }

    expect session.sync.go_to(pair_index, margin).is_empty() and session.whereabouts() == arrived
  }

  last = session.whereabouts()
  session.settle()
  expect session.whereabouts() == last
  session.expect_at_rest(max_miss: tolerance)
}

test "no echo leads while users race with going to pairs, and the panes come to rest in place" (
  shape: Rewrapped,
  tolerance: Tolerance,
  rounds: [(PairIndex, Rows, [Event<Rewrapped>; 5]); 12],
) {
  var session = Session(shape.layout(), tolerance)
  for (pair_index, margin, events) in rounds {
    session.go_to(pair_index, margin)
    for event in events {
      // As with `keep_place`, `set_layout` can't overrule a command that the leader still owes.
      if event is :resize(_) { session.obey_all(session.sync.leader) }
      session.race([event], rewrapped => rewrapped.layout())
    }
  }

  session.settle()
  if not session.was_user_missed { session.expect_at_rest(max_miss: tolerance) }
}

test "whatever came before, idle panes get to a pair, and each command moves its pane" (
  first: Rewrapped,
  tolerance: Tolerance,
  rounds: [(Rewrapped, Side?, [(PairIndex, [Event<Rewrapped>; 4]); 3], PairIndex, Rows); 6],
) {
  var session = Session(first.layout(), tolerance)
  for (shape, typing_in, visits, pair_index, margin) in rounds {
    session.keep_place(shape.layout(), typing_in)
    for (earlier, events) in visits {
      session.go_to(earlier, margin)
      session.race(events, rewrapped => rewrapped.layout())
    }

    session.settle()
    for side in Side.all { session.idle(side) }
    for command in session.sync.go_to(pair_index, margin) {
      expect command.offset != session.real_offset(command.side)
      session.send(command)
    }

    session.settle()
    session.expect_at_rest(max_miss: tolerance)
  }
}
