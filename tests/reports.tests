// Short ways to write the commands and reports of a case.
import scrollsync { Command, Side, Sync }

pub fn left(offset: Size) -> Command { Command { side: :left, offset } }
pub fn right(offset: Size) -> Command { Command { side: :right, offset } }

// The user scrolls a pane, and the other reports its command at once.
pub fn scroll(edit sync: Sync, side: Side, offset: Int, expected: Command) {
  expect sync.scrolled(side, offset) == expected
  expect_no_moves(edit sync, [expected])
}

pub fn expect_no_moves(edit sync: Sync, reports: [Command]) {
  before = (sync.leader, sync.offset(:left), sync.offset(:right))
  for report in reports {
    expect sync.scrolled(report.side, report.offset) is none
    expect (sync.leader, sync.offset(:left), sync.offset(:right)) == before
  }
}
