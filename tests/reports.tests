// Short ways to write the commands and reports of a case.
import scrollsync { Command, Layout, Side, Sync }

pub fn left(offset: Size) -> Command { Command { side: :left, offset } }
pub fn right(offset: Size) -> Command { Command { side: :right, offset } }

// The user scrolls a pane, and the other reports its command at once.
pub fn scroll(edit sync: Sync, side: Side, offset: Int, expected: Command) {
  expect sync.scrolled(side, offset) == expected
  expect_no_moves(edit sync, [expected])
}

// Keeps the place, and reports each stop at a new end, and then each command.
pub fn keep(
  edit sync: Sync,
  layout: Layout,
  old_indexes: [Int?]? = none,
  typing_in: Side? = none,
) -> List<Command> {
  ends = Side.all.map(side => Command { side, offset: layout.pane(side).max_offset() })
  stops = ends.filter(end => sync.offset(end.side) > end.offset)
  commands = sync.keep_place(layout, old_indexes, typing_in)
  expect_no_moves(edit sync, stops + commands)
  commands
}

pub fn offsets(sync: Sync) -> (Int, Int) { (sync.offset(:left), sync.offset(:right)) }

pub fn expect_no_moves(edit sync: Sync, reports: [Command]) {
  before = (sync.leader, sync.offset(:left), sync.offset(:right))
  for report in reports {
    expect sync.scrolled(report.side, report.offset) is none
    expect (sync.leader, sync.offset(:left), sync.offset(:right)) == before
  }
}
