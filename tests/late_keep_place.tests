// Keeping the place while the panes are slow to act and to report.
import scrollsync { BadRegion, Layout, Side }

import ../helpers { Tangle }
import ./fake_panes { Event, Session, Tolerance }
import ./shapes { Rewrapped, Short, eight_rows }

// Nobody scrolls here, so no report may have any effect.
fn resize_and_go_back<Shape: Copy>(
  edit session: Session,
  drags: [(Side, u8)],
  events: [Event<Shape>],
  lay_out: fn(Shape) -> Layout fails BadRegion,
) {
  for (side, offset) in drags {
    session.move(side, Int(offset) % (session.layout.pane(side).max_offset() + 1), :user)
    session.settle()
  }

  (first, start) = (copy session.layout, session.whereabouts())
  for event in events {
    match event {
      :drag(_, _) | :wheel(_, _) => session.keep_place(first)
      :resize(shape) => session.keep_place(lay_out(shape))
      else => {
        before = session.whereabouts()
        session.race([event], lay_out)
        expect session.whereabouts() == before
      }
    }
  }

  session.keep_place(first)
  session.settle()
  expect session.whereabouts() == start
  session.expect_at_rest(max_miss: session.tolerance)
}

test "resizing and going back loses nothing, however late the panes are" (
  first: Rewrapped,
  tolerance: Tolerance,
  drags: [(Side, u8); 3],
  events: [Event<Rewrapped>; 60],
) {
  var session = Session(first.layout(), tolerance)
  resize_and_go_back(edit session, drags, events, rewrapped => rewrapped.layout())
}

test "nor does it if the layouts on the way discard pairs" (
  first: Tangle,
  tolerance: Tolerance,
  drags: [(Side, u8); 3],
  events: [Event<Tangle>; 60],
) {
  var session = Session(first.layout(), tolerance)
  resize_and_go_back(edit session, drags, events, tangle => tangle.layout())
}

test "no echo leads while users race with both calls, and with typing" (
  tolerance: Tolerance,
  rounds: [(Short, Side?, [Event<Short>; 5]); 12],
) {
  var session = Session(eight_rows.layout(), tolerance)
  for (heights, typing_in, events) in rounds {
    session.keep_place(heights.layout(), typing_in)
    session.race(events, Short.layout)
  }

  session.settle()
}

// A leader's echo is no move, so one that's any later than this may rest elsewhere. Both ways for
// that to happen are in keep_place.tests.
test "the panes then come to rest in place, if they obey before a call that can't command one" (
  tolerance: Tolerance,
  rounds: [(Short, Side?, [Event<Short>; 5]); 12],
) {
  var session = Session(eight_rows.layout(), tolerance)
  for (heights, typing_in, events) in rounds {
    if typing_in is some(side) {
      if side == session.sync.leader { session.finish(side) } else { session.obey_all(side) }
    }

    session.keep_place(heights.layout(), typing_in)
    for event in events {
      if event is :resize(_) { session.obey_all(session.sync.leader) }
      session.race([event], Short.layout)
    }
  }

  session.settle()
  if not session.was_user_missed { session.expect_at_rest(max_miss: tolerance) }
}
