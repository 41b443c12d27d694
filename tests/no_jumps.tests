// The follower never jumps or reverses, as the user scrolls each pane by turns.
import scrollsync { Pane, Side }

import ../helpers { Section }
import ./fake_panes { Session }
import ./shapes { Edited, Rows, layout_of }

type Edit = same(u8) | removed(u8) | added(u8)

test "scrolling a diff pixel by pixel, in either pane by turns, never jumps or reverses" (
  edits: [Edit; 6],
  start: u8,
  turns: List<(Side, i8)>,
) {
  sections = edits.map(change => match change {
    :same(height) => Section.matched(height, height)
    :removed(height) => Section.left_only(height)
    :added(height) => Section.right_only(height)
  })

  var session = Session(layout_of(sections, 200))
  session.move(:left, 400 + 2 * Int(start), :user)
  session.settle()
  var lag = 0  // How far out of step the follower was when the lead last changed.
  for (side, distance) in turns {
    followers_own = edits.sum(change => match change {
      :removed(height) if side == :right => Int(height)
      :added(height) if side == :left => Int(height)
      else => 0
    })

    if side != session.sync.leader and distance != 0 {
      in_step = session.layout.follower_offset(side, session.real_offset(side))
      lag = (in_step - session.real_offset(side.other())).abs()
    }

    // It keeps pace, and has half a viewport both to pass its own sections and to make up the lag.
    fastest = 1 + followers_own.ceil_div(100) + lag.ceil_div(100)
    step = Int(distance).sign()
    for _ in 0..Int(distance).abs() {
      before = session.real_offset(side.other())
      session.move(side, session.real_offset(side) + step, :user)
      session.settle()
      expect 0 <= (session.real_offset(side.other()) - before) * step <= fastest
    }
  }
}

// The offset at which a point is on the reading line, as the README describes that line.
fn offset_for(pane: Pane, distance: Int) -> Int {
  (bottom, below) = (max(pane.content - pane.viewport, 0), pane.content - distance)
  if pane.content <= 2 * pane.viewport { return bottom * distance / max(pane.content, 1) }
  if below <= pane.viewport { return bottom - below / 2 }
  if distance <= pane.viewport { distance / 2 } else { distance - pane.viewport / 2 }
}

// How far a pane scrolls through the sections that the other one has too.
fn shared_scrolling(sections: [Section], side: Side, pane: Pane) -> Int {
  var total = 0, top = 0
  for section in sections {
    (left, right) = section.heights()
    (own, other) = if side is :left { (left, right) } else { (right, left) }
    if other > 0 { total += offset_for(pane, top + own) - offset_for(pane, top) }
    top += own
  }

  total
}

// Scrolls each pane by turns, one unit at a time.
fn expect_no_jumps(edited: Edited, turns: [(Side, i8)]) {
  var session = Session(edited.layout()), lag = 0
  for (side, distance) in turns {
    (own, other) = (session.layout.pane(side), session.layout.pane(side.other()))
    start = session.real_offset(side)
    if side != session.sync.leader {
      in_step = session.layout.follower_offset(side, start)
      lag = max(lag, (in_step - session.real_offset(side.other())).abs())
    }

    // It has half a viewport for any section and for its lag, unless waiting or an end leaves less.
    glide = own.viewport / 2
    for_sections = min(glide, shared_scrolling(edited.sections, side, own))
    for_lag = min(glide, if distance > 0 { own.max_offset() - start } else { start })
    fastest = 4 + other.max_offset().ceil_div(max(for_sections, 1)) + lag.ceil_div(max(for_lag, 1))

    step = Int(distance).sign()
    for _ in 0..Int(distance).abs() {
      before = session.real_offset(side.other())
      session.move(side, session.real_offset(side) + step, :user)
      session.settle()
      expect 0 <= (session.real_offset(side.other()) - before) * step <= fastest
    }
  }
}

type Viewport = u8 where 60 <= it <= 200

test "nor does scrolling a source and its preview, which share no heights and no margins" (
  sections: [Section; 8],
  viewports: (Viewport, Viewport),
  turns: List<(Side, i8)>,
) {
  sweep: List<(Side, i8)> = List.filled(8, (each(Side.all), 127))
  expect_no_jumps(
    Edited { sections: sections.map(section => section), viewports },
    turns + sweep + turns,
  )
}

type Lines = u8 where 20 <= it <= 120
type Screen = u8 where 20 <= it <= 50

test "nor does scrolling a terminal that has a pair for each line" (
  lines: Lines,
  changes: List<(u8, Rows, Rows)>,
  viewports: (Screen, Screen),
  turns: List<(Side, i8)>,
) {
  var sections = List.filled(lines, Section.matched(1, 1))
  for (at, left, right) in changes { sections[at % lines] = :matched(u8(left), u8(right)) }
  sweep: List<(Side, i8)> = [(each(Side.all), 127)]
  expect_no_jumps(Edited { sections, viewports }, sweep + turns)
}
