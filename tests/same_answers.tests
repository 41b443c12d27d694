// Calls that differ, and yet have to give the same answers.
import scrollsync { Layout, Side, Sync }

import ../helpers { stack }
import ./shapes { Edited, eight_rows }

// Many commands here are never answered, and each switch of panes may leave the follower out of
// step.
test "measuring again with nothing changed has no effect on any later answer" (
  edited: Edited,
  is_reversed: Bool,
  reports: [(Side, i8, Bool); 30],
) {
  documents = stack(edited.sections, edited.viewports.0, edited.viewports.1)
  pairs = if is_reversed { documents.pairs.reversed() } else { documents.pairs }
  var measured_once = Sync(edited.layout()), measured_often = Sync(edited.layout())
  for (side, step, measures) in reports {
    if measures {
      expect measured_often.set_layout(Layout(documents.left, documents.right, pairs)) is none
    }

    offset = measured_once.offset(side) + step
    expect measured_often.scrolled(side, offset) == measured_once.scrolled(side, offset)
    expect measured_often.leader == measured_once.leader
  }
}

type Elastic = Int where -3 <= it <= 10

test "a report beyond an end has just the effect of that end" (reports: [(Side, Elastic); 30]) {
  var elastic = Sync(eight_rows.layout(), tolerance: 0)
  var rigid = Sync(eight_rows.layout(), tolerance: 0)
  for (side, offset) in reports {
    expect elastic.scrolled(side, offset) == rigid.scrolled(side, offset.clamp(0, 7))
    expect elastic.leader == rigid.leader
  }
}
