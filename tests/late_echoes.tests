// No echo takes the lead, however the reports of slow panes race with their users.
import scrollsync { Side }

import ../helpers { Section }
import ./fake_panes { Event, Session, Tolerance }
import ./shapes { Edited, Short, eight_rows, layout_of }

test "however reports race, no echo leads, and the panes come to rest in place" (
  sections: List<Section>,
  events: [Event<u8>; 60],
) {
  var session = Session(layout_of(sections, 200), each(0, 1))
  session.play(events, viewport => layout_of(sections, viewport))
}

test "nor does an echo lead while edits change the documents and their pairs" (
  first: Edited,
  tolerance: Tolerance,
  events: [Event<Edited>; 60],
) {
  var session = Session(first.layout(), tolerance)
  session.play(events, edited => edited.layout())
}

test "nor does one lead in short documents that keep shrinking and growing" (
  tolerance: Tolerance,
  events: [Event<Short>; 60],
) {
  var session = Session(eight_rows.layout(), tolerance)
  session.play(events, Short.layout)
}

// With nobody in the right pane, none of its reports can be unclear.
test "a pane that nobody touches never leads" (tolerance: Tolerance, events: [Event<Short>; 100]) {
  var session = Session(eight_rows.layout(), tolerance)
  session.play(
    events.filter(event => event is not (:drag(:right, _) | :wheel(:right, _))),
    Short.layout,
  )
  expect session.sync.leader == :left
}

// If a leader's report could settle the commands before its match, each round here would turn fresh
// echoes into a user's moves, and the panes would never rest.
test "reports that are mistaken for echoes don't start a feedback loop" {
  var session = Session(layout_of([], 200))
  for offset in [10, 5, 30, 5] { session.move(:left, offset, :user) }
  for offset in [20, 5] { session.move(:right, offset, :user) }
  for _ in 0..10 {
    for side in [Side.left, Side.left, Side.right, Side.right] {
      session.obey(side)
      session.deliver(side)
    }
  }

  expect session.is_quiet()
}
