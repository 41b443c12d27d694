// Going to a pair while the panes are slow to act and to report.
import scrollsync { Side }

import ./fake_panes { Event, Session, Tolerance }
import ./shapes { Rewrapped, Rows }

type PairIndex = Int where 0 <= it < 5

test "however late the panes are, going to pairs ends at the last, and again moves nothing" (
  shape: Rewrapped,
  tolerance: Tolerance,
  rounds: [(PairIndex, Rows, [Event<Rewrapped>; 8]); 8],
) {
  var session = Session(shape.layout(), tolerance)
  for (pair_index, margin, events) in rounds {
    session.go_to(pair_index, margin)
    arrived = session.whereabouts()
    for event in events {
      if event is :drag(_, _) | :wheel(_, _) | :resize(_) { continue }
      session.race([event], rewrapped => rewrapped.layout())
      expect session.whereabouts() == arrived
    }

    expect session.sync.go_to(pair_index, margin).is_empty() and session.whereabouts() == arrived
  }

  last = session.whereabouts()
  session.settle()
  expect session.whereabouts() == last
  session.expect_at_rest(max_miss: tolerance)
}

test "no echo leads while users race with going to pairs, and the panes come to rest in place" (
  shape: Rewrapped,
  tolerance: Tolerance,
  rounds: [(PairIndex, Rows, [Event<Rewrapped>; 5]); 12],
) {
  var session = Session(shape.layout(), tolerance)
  for (pair_index, margin, events) in rounds {
    session.go_to(pair_index, margin)
    for event in events {
      // As with `keep_place`, `set_layout` can't overrule a command that the leader still owes.
      if event is :resize(_) { session.obey_all(session.sync.leader) }
      session.race([event], rewrapped => rewrapped.layout())
    }
  }

  session.settle()
  if not session.was_user_missed { session.expect_at_rest(max_miss: tolerance) }
}

test "whatever came before, idle panes get to a pair, and each command moves its pane" (
  first: Rewrapped,
  tolerance: Tolerance,
  rounds: [(Rewrapped, Side?, [(PairIndex, [Event<Rewrapped>; 4]); 3], PairIndex, Rows); 6],
) {
  var session = Session(first.layout(), tolerance)
  for (shape, typing_in, visits, pair_index, margin) in rounds {
    session.keep_place(shape.layout(), typing_in)
    for (earlier, events) in visits {
      session.go_to(earlier, margin)
      session.race(events, rewrapped => rewrapped.layout())
    }

    session.settle()
    for side in Side.all { session.idle(side) }
    for command in session.sync.go_to(pair_index, margin) {
      expect command.offset != session.real_offset(command.side)
      session.send(command)
    }

    session.settle()
    session.expect_at_rest(max_miss: tolerance)
  }
}
