// Once a slow pane has answered, or is said to be idle, nothing hides its user's move.
import scrollsync { Side }

import ./fake_panes { Event, Session, Tolerance }
import ./shapes { Rows, Short, eight_rows }

// The other pane may still be busy, and each round's echoes are later than the last round's `idle`.
test "whatever came before, an idle pane's user leads, and still no echo does" (
  tolerance: Tolerance,
  rounds: [([Event<Short>; 12], Side, Rows?); 8],
) {
  var session = Session(eight_rows.layout(), tolerance)
  for (events, side, drag) in rounds {
    session.race(events, Short.layout)
    session.idle(side)
    offset = drag else continue
    session.expect_user_is_followed(side, offset)
  }

  session.play([], Short.layout)
}

type Turn = drag(Side, Rows) | resize(Short) | resize_and_merge(Short)

// The fake panes excuse a user who lands where the pane was ever sent. Here each pane lands
// exactly and has reported before the next turn, so there's no echo to mistake the user for.
test "once the panes have answered, every move of the user's leads" (
  tolerance: Tolerance,
  turns: [Turn; 30],
) {
  var session = Session(eight_rows.layout(), tolerance)
  session.excess = each(0, 100)
  measurements = each(1, 2)  // Each pane may have its own handler for a resize.
  for turn in turns {
    match turn {
      :drag(side, offset) => session.expect_user_is_followed(side, offset)
      :resize(heights) => {
        for _ in 0..measurements { session.set_layout(heights.layout()) }
      }
      :resize_and_merge(heights) => {
        session.set_layout(heights.layout())
        session.obey(session.sync.leader.other())
        session.merge(session.sync.leader.other())
      }
    }

    session.settle()
    session.expect_at_rest(max_miss: 0)
  }
}

test "once the panes have answered a change that keeps the place, the user is followed" (
  tolerance: Tolerance,
  turns: [(Turn, Side?); 30],
) {
  var session = Session(eight_rows.layout(), tolerance)
  session.excess = each(0, 100)
  for (turn, typing_in) in turns {
    match turn {
      :drag(side, offset) => session.expect_user_is_followed(side, offset)
      :resize(heights) => session.keep_place(heights.layout(), typing_in)
      :resize_and_merge(heights) => {
        session.keep_place(heights.layout(), typing_in)
        for side in Side.all {
          session.obey(side)
          session.merge(side)
        }
      }
    }

    session.settle()
    session.expect_at_rest(max_miss: 0)
  }
}

test "so is an idle pane's user, whatever changes came before" (
  tolerance: Tolerance,
  rounds: [([(Short, Side?, [Event<Short>; 3]); 3], Side, Rows); 6],
) {
  var session = Session(eight_rows.layout(), tolerance)
  for (changes, side, offset) in rounds {
    for (heights, typing_in, events) in changes {
      session.keep_place(heights.layout(), typing_in)
      session.race(events, Short.layout)
    }

    session.idle(side)
    session.expect_user_is_followed(side, offset)
  }
}
