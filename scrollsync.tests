import ./helpers {
  around_section, blocks, pair, unpaired, with_added_row, with_left_section, with_more_pairs,
  with_pairs_reversed,
}

test "the follower is only commanded when it has to move" {
  var sync = Sync(with_left_section())
  expect sync.scrolled(:left, 800) == Command { side: :right, offset: 800 }
  expect sync.scrolled(:left, 1200) is none and sync.scrolled(:left, 1600) is none
  expect sync.scrolled(:left, 1700) == Command { side: :right, offset: 900 }
}

test "late echoes don't take the lead, and the user does" {
  var sync = Sync(with_left_section())
  for offset in [100, 200, 300] { _ = sync.scrolled(:left, offset) }
  for echo in [99, 300, 300] {
    expect sync.scrolled(:right, echo) is none and sync.leader == :left
  }

  expect sync.scrolled(:right, 301) == Command { side: :left, offset: 301 }
  expect sync.leader == :right
}

test "switching panes in the middle of an unmatched section is no jump" {
  var sync = Sync(with_left_section())
  start = each(810, 1200, 1590)
  step = each(-1, 1)
  _ = sync.scrolled(:left, start)
  _ = sync.scrolled(:right, 800)
  _ = sync.scrolled(:right, 800 + step)
  expect 0 <= (sync.offset(:left) - start) * step <= 7

  _ = sync.scrolled(:right, 800 + 200 * step)
  expect sync.offset(:left) == if step > 0 { 1800 } else { 600 }
}

test "a follower that's out of step beside an end has only the way there to catch up" {
  page = Pane { content: 1000, viewport: 100 }
  var sync = Sync(Layout(page, page, [pair(0, 500, 0, 0)]))
  expect sync.scrolled(:left, 400) is none and sync.scrolled(:right, 2) is none
  expect sync.scrolled(:right, 1) == Command { side: :left, offset: 199 }
  expect sync.scrolled(:right, 0) == Command { side: :left, offset: 0 }
}

test "a command that lands after its pane took the lead is followed" {
  var sync = Sync(with_left_section())
  _ = sync.scrolled(:left, 500)
  for offset in [50, 0] { _ = sync.scrolled(:right, offset) }
  expect sync.scrolled(:right, 500) == Command { side: :left, offset: 500 }
}

test "a command that outlasts two changes of lead is overruled, and still an echo" {
  var sync = Sync(with_left_section())
  _ = sync.scrolled(:left, 500)
  _ = sync.scrolled(:right, 800)
  _ = sync.scrolled(:left, 1200)
  expect sync.scrolled(:left, 1250) == Command { side: :right, offset: 800 }
  for echo in [500, 800] {
    expect sync.scrolled(:right, echo) is none and sync.leader == :left
  }
}

test "a user who lands on an unanswered command leads from that pane's next move" {
  var sync = Sync(with_left_section())
  for offset in [1, 0, 8] { _ = sync.scrolled(:left, offset) }
  expect sync.scrolled(:right, 8) is none and sync.leader == :left
  expect sync.scrolled(:right, 1) == Command { side: :left, offset: 1 }
}

test "a move that an echo was merged into counts from the last report, so the other pane jumps" {
  var sync = Sync(blocks([(2000, 2000), (0, 2000), (2000, 2000)]))
  if sync.scrolled(:right, 5000) is some(echo) { _ = sync.scrolled(echo.side, echo.offset) }
  expect sync.scrolled(:right, 3700) == Command { side: :left, offset: 1800 }
  expect sync.scrolled(:left, 1805) == Command { side: :right, offset: 2855 }
}

test "a pane that repeats its offset from before a command doesn't take the lead" {
  var sync = Sync(with_left_section())
  _ = sync.scrolled(:right, 50)
  for report in [0, 50] {
    expect sync.scrolled(:left, report) is none and sync.leader == :right
  }
}

test "bouncing beyond an end counts as resting there" {
  var sync = Sync(with_left_section())
  expect sync.scrolled(:right, -30) is none and sync.leader == :left
  expect sync.scrolled(:left, Int.max_value()) == Command { side: :right, offset: 2600 }
  expect sync.scrolled(:left, 3400) is none
  expect sync.scrolled(:left, Int.min_value()) == Command { side: :right, offset: 0 }
}

test "an echo that's reported beyond the end doesn't take the lead" {
  (long, short) = (Pane { content: 3000, viewport: 400 }, Pane { content: 1000, viewport: 400 })
  var sync = Sync(Layout(long, short, [pair(0, 1000, 0, 1000)]))
  expect sync.scrolled(:left, 900) == Command { side: :right, offset: 600 }
  expect sync.scrolled(:right, each(602, 1000, Int.max_value())) is none and sync.leader == :left
}

test "a follower that comes to rest after a bounce hasn't answered its commands" {
  var sync = Sync(with_left_section())
  _ = sync.scrolled(:right, -30)
  for offset in [100, 0] { _ = sync.scrolled(:left, offset) }
  for report in [0, 100, 0] {
    expect sync.scrolled(:right, report) is none and sync.leader == :left
  }
}

test "a pane that can't scroll is never commanded, and never takes the lead" {
  short = Pane { content: each(0, 50, 100), viewport: 100 }
  var sync = Sync(Layout(Pane { content: 900, viewport: 100 }, short, []))
  expect sync.scrolled(:left, 400) is none and sync.scrolled(:right, 20) is none
  expect sync.leader == :left and sync.offset(:left) == 400
}

test "the bands move with both panes" {
  var sync = Sync(with_left_section())
  _ = sync.scrolled(:left, 2000)
  expect sync.bands().map(band => (band.pair_index, band.left.top, band.right.top))
    == [(1, -200, -200)]
}

test "the tallest documents don't overflow" {
  tall = 1 << 56
  pane = Pane { content: tall, viewport: each(0, 600, tall / 4, tall - 9) }
  var sync = Sync(Layout(pane, pane, [pair(tall / 2, tall / 2, tall / 4, tall / 4 * 3)]))
  _ = sync.scrolled(:right, pane.max_offset() / 3)
  for offset in [1, tall / 2, tall] { _ = sync.scrolled(:left, offset) }
  expect sync.offset(:right) == pane.max_offset()
}

test "a new layout moves the follower, and not the leader" {
  var sync = Sync(unpaired(1100, 1100))
  _ = sync.scrolled(:right, 500)
  expect sync.set_layout(unpaired(1100, 1100)) is none
  expect sync.set_layout(unpaired(2100, 1100)) == Command { side: :left, offset: 1000 }
  expect sync.leader == :right and sync.offset(:right) == 500
}

test "a follower that's pulled up as its document shrinks doesn't take the lead" {
  var sync = Sync(unpaired(1100, 2100))
  _ = sync.scrolled(:left, 900)
  _ = sync.scrolled(:right, 1800)
  expect sync.set_layout(unpaired(1100, 600)) == Command { side: :right, offset: 450 }
  for report in [500, 450] {
    expect sync.scrolled(:right, report) is none and sync.leader == :left
  }
}

test "nor does one that overshot its command, and is pulled back to it" {
  var sync = Sync(unpaired(1100, 1100))
  _ = sync.scrolled(:left, 500)
  for right in [600, 1100] { _ = sync.set_layout(unpaired(1100, right)) }
  for report in [501, 500, 250, 500] {
    expect sync.scrolled(:right, report) is none and sync.leader == :left
  }
}

test "a leader that shrinks to its end takes the follower to the end" {
  var sync = Sync(unpaired(1100, 2100))
  _ = sync.scrolled(:left, 900)
  expect sync.set_layout(unpaired(600, 2100)) == Command { side: :right, offset: 2000 }
  expect sync.scrolled(:left, 500) is none
}

test "a leader that no longer scrolls leaves the follower alone" {
  var sync = Sync(unpaired(1100, 2100))
  _ = sync.scrolled(:left, 900)
  expect sync.set_layout(unpaired(80, 2100)) is none and sync.offset(:right) == 1800
}

test "the user still leads after a window is stretched at the bottom, and put back" {
  var sync = Sync(unpaired(1100, 1100), tolerance: each(0, 1))
  for side in Side.all { _ = sync.scrolled(side, 1000) }
  for bottom in reverse 700..1000 {
    _ = sync.set_layout(unpaired(bottom + 100, bottom + 100))
    for side in Side.all { _ = sync.scrolled(side, bottom) }
  }

  expect sync.set_layout(unpaired(1100, 1100)) is none
  offset = each(720, 900, 1000)
  expect sync.scrolled(:right, offset) == Command { side: :left, offset }
}

test "a command that a shorter document would cut short is overruled once that grows back" {
  var sync = Sync(unpaired(1100, 1100))
  _ = sync.scrolled(:left, 900)
  expect sync.set_layout(unpaired(600, 600)) is none and sync.offset(:right) == 500
  expect sync.set_layout(unpaired(1100, 1100)) == Command { side: :right, offset: 500 }
  for echo in [900, 500] {
    expect sync.scrolled(:right, echo) is none and sync.leader == :left
  }
}

// The follower waits one pixel above its bottom while the leader's long section goes by.
fn waiting_above(bottom: Pixels) -> Layout {
  Layout(Pane { content: 3000, viewport: 100 }, Pane { content: bottom + 100, viewport: 100 }, [
    pair(1000, 2000, bottom + 98, bottom + 98),
  ])
}

test "the user still leads after a follower merges each new end with its command" {
  var sync = Sync(waiting_above(1000))
  _ = sync.scrolled(:left, 1500)
  _ = sync.scrolled(:right, 999)
  for step in 1..=30 {
    bottom = 1000 - 10 * step
    expect sync.set_layout(waiting_above(bottom)) == Command { side: :right, offset: bottom - 1 }
    _ = sync.scrolled(:right, bottom - 1)
  }

  _ = sync.set_layout(waiting_above(950))
  for report in [949, 900] { _ = sync.scrolled(:right, report) }
  expect sync.leader == :right
}

test "the user still leads after a leader merges the reports of its new ends" {
  var sync = Sync(unpaired(1100, 1100))
  for side in Side.all { _ = sync.scrolled(side, 1000) }
  for height in [1000, 900, 800] { _ = sync.set_layout(unpaired(height, height)) }
  for side in Side.all { _ = sync.scrolled(side, 700) }
  _ = sync.set_layout(unpaired(1100, 1100))
  for side in [Side.right, Side.left] { _ = sync.scrolled(side, 900) }
  expect sync.scrolled(:left, 800) == Command { side: :right, offset: 800 }
}

test "a report from beyond the end that's repeated once the document has grown is no move" {
  var sync = Sync(unpaired(600, 600))
  for side in Side.all { _ = sync.scrolled(side, 520) }
  _ = sync.set_layout(unpaired(1100, 1100))
  expect sync.scrolled(:right, 520) is none and sync.leader == :left
}

test "but it shows where the pane is, so being pulled up from there is an echo" {
  var sync = Sync(unpaired(600, 600))
  for side in Side.all { _ = sync.scrolled(side, 520) }
  _ = sync.set_layout(unpaired(1100, 1100))
  _ = sync.scrolled(:right, 520)
  _ = sync.set_layout(unpaired(610, 610))
  expect sync.scrolled(:right, 510) is none and sync.leader == :left
}

test "once a pane is idle, an echo that it merged can't hide the user's move to the bottom" {
  var sync = Sync(unpaired(5000, 5000, viewport: 400))
  for offset in [4599, 4600] {
    expect sync.scrolled(:left, offset) == Command { side: :right, offset }
  }

  expect sync.scrolled(:right, 4600) is none
  sync.idle(:right)
  expect sync.set_layout(unpaired(5000, 5000, viewport: 700)) is none
  for side in Side.all { expect sync.scrolled(side, 4300) is none }
  expect sync.set_layout(unpaired(5000, 5000, viewport: 400)) is none
  expect sync.scrolled(:right, 4600) == Command { side: :left, offset: 4600 }
  expect sync.leader == :right
}

// The right pane is sent to its bottom and back, and reports only where it ends up.
fn after_merged_round_trip() -> Sync {
  var sync = Sync(unpaired(2000, 5000, viewport: 400))
  expect sync.scrolled(:left, 800) == Command { side: :right, offset: 2300 }
  expect sync.scrolled(:right, 2300) is none
  expect sync.scrolled(:left, 1600) == Command { side: :right, offset: 4600 }
  expect sync.scrolled(:left, 800) == Command { side: :right, offset: 2300 }
  expect sync.scrolled(:right, 2300) is none
  sync
}

test "an idle pane's repeated report is no move, and its skipped command is no echo" {
  var sync = after_merged_round_trip()
  for _ in 0..2 { sync.idle(:right) }
  expect sync.scrolled(:right, 2300) is none and sync.leader == :left
  expect sync.scrolled(:right, 4600) == Command { side: :left, offset: 1600 }
  expect sync.leader == :right
}

test "a skipped command is still awaited from a pane that isn't said to be idle" {
  var sync = after_merged_round_trip()
  for report in [2300, 4600] {
    expect sync.scrolled(:right, report) is none and sync.leader == :left
  }
}

test "the other pane's commands, and later ones, are still awaited after a pane is idle" {
  var sync = Sync(unpaired(2000, 5000, viewport: 400))
  expect sync.scrolled(:left, 800) == Command { side: :right, offset: 2300 }
  sync.idle(:left)
  expect sync.scrolled(:right, 2300) is none and sync.leader == :left
  sync.idle(:right)
  expect sync.scrolled(:left, 1600) == Command { side: :right, offset: 4600 }
  expect sync.scrolled(:right, 4600) is none and sync.leader == :left
}

// The user has just switched to the left pane, and the right one is far behind.
fn catching_up(layout: Layout) -> Sync {
  var sync = Sync(layout)
  expect sync.scrolled(:right, 1700) == Command { side: :left, offset: 1600 }
  expect sync.scrolled(:left, 1600) is none
  expect sync.scrolled(:left, 1601) == Command { side: :right, offset: 1709 }
  expect sync.scrolled(:right, 1709) is none and sync.leader == :left
  sync
}

test "measuring again just after a switch of panes moves nothing" {
  var sync = catching_up(around_section())
  expect sync.set_layout(around_section()) is none
  expect sync.scrolled(:left, 1602) == Command { side: :right, offset: 1718 }
}

test "nor do the same pairs in another order, though the bands take their new indexes" {
  var sync = catching_up(around_section())
  expect sync.set_layout(with_pairs_reversed(around_section())) is none
  expect sync.bands().map(band => band.pair_index) == [1, 0]
  expect sync.scrolled(:left, 1602) == Command { side: :right, offset: 1718 }
}

test "any other pairs put the follower in step, even if the same ones are kept" {
  crossing = pair(0, 4000, 100, 200)
  var sync = catching_up(with_more_pairs(around_section(), [crossing]))
  layout = with_more_pairs(around_section(), List.filled(each(0, 1), pair(0, 4000, 100, 201)))
  expect layout.kept() == [0, 1]
  expect sync.set_layout(layout) == Command { side: :right, offset: 2606 }
}

// The user scrolls a pane, and the other answers at once.
fn Sync.scroll_diff(edit self, side: Side, offset: Int) {
  if @scrolled(side, offset) is some(command) { _ = @scrolled(command.side, command.offset) }
  expect @offset(side) == offset and (@offset(:left) - @offset(:right)).abs() <= 2
}

test "a diff with a pair for each row stays within two rows, from end to end and back" {
  (rows, added, bottoms) = each((60, 30, [20, 21]), (200, 5, [160, 161]))
  side = each(Side.all)
  var sync = Sync(with_added_row(rows, added, 40), tolerance: 0)
  for offset in 0..=bottoms[Int(side)] { sync.scroll_diff(side, offset) }
  expect [sync.offset(:left), sync.offset(:right)] == bottoms
  for offset in reverse 0..bottoms[Int(side)] { sync.scroll_diff(side, offset) }
  expect sync.offset(:left) == 0 and sync.offset(:right) == 0
}

// Tries every move of either pane, from every state that a user can get to.
fn explore_diff(layout: Layout) {
  var unexplored: List<Sync> = [Sync(layout, tolerance: 0)], seen = Set<(Side, Int, Follower)>()
  while unexplored.pop() is some(start) {
    for side in Side.all {
      for offset in 0..=layout.pane(side).max_offset() {
        var sync = copy start
        sync.scroll_diff(side, offset)
        state = (sync.leader, sync.leader_offset, sync.follower)
        if not seen.has(state) { unexplored.push(sync) }
        seen.add(state)
      }
    }
  }
}

test "nor can any switching of panes take it further apart, wherever the row was added" {
  (rows, viewport) = each((12, 7), (14, 7), (24, 7), (26, 8), (36, 20), (36, 17), (60, 40))
  for added in 0..=rows { explore_diff(with_added_row(rows, added, viewport)) }
}
