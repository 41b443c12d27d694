// Keeping the user's place through a resize or an edit, case by case.
import scrollsync { Command, Layout, Pane, Side, Sync }

import ../helpers { around_section, blocks, pair, with_pairs_reversed, wrapped }
import ./reports { expect_no_moves, keep, left, right, scroll }

// Makes a change that gives these commands, and leaves the lead where it was.
fn expect_kept(edit sync: Sync, layout: Layout, expected: [Command], old_indexes: [Int?]? = none) {
  leader = sync.leader
  expect keep(edit sync, layout, old_indexes) == expected and sync.leader == leader
}

// Starts on four pairs that are 1000 tall on the left, and 2000 on the right.
fn scrolled_to(side: Side, offset: Int, expected: Command) -> Sync {
  var sync = Sync(wrapped(1000))
  scroll(edit sync, side, offset, expected)
  sync
}

test "a rewrap keeps the leader's place, and puts the follower in step" {
  var sync = scrolled_to(:left, 1500, right(3200))
  expect_kept(edit sync, wrapped(2000), [left(3000), right(3000)])
  scroll(edit sync, :left, 3010, right(3010))
}

test "a rewrap leaves panes at their bottom, or at their top" {
  var sync = scrolled_to(:left, 3600, right(7600))
  expect_kept(edit sync, wrapped(2000), [left(7600)])
  sync = Sync(wrapped(1000))
  expect_kept(edit sync, wrapped(2000), [])
}

test "a picture that loads above moves only its own pane" {
  var sync = scrolled_to(:right, 3200, left(1500))
  expect_kept(edit sync, blocks([(1000, 2600), (1000, 2000), (1000, 2000), (1000, 2000)]), [
    right(3800),
  ])
}

test "a pair is added at the top" {
  var sync = scrolled_to(:left, 1500, right(3200))
  layout = blocks([(500, 700), (1000, 2000), (1000, 2000), (1000, 2000), (1000, 2000)])
  expect_kept(edit sync, layout, [left(2000), right(3900)], [none, 0, 1, 2, 3])
}

test "the pair that's being read is removed" {
  var sync = scrolled_to(:left, 1500, right(3200))
  expect_kept(edit sync, blocks(List.filled(3, (1000, 2000))), [left(1000), right(2200)], [0, 2, 3])

  // Undoing that goes back inside it.
  expect_kept(edit sync, wrapped(1000), [left(1500), right(3200)], [0, none, 1, 2])
}

test "a place in a gap keeps its share of a pair that's added there" {
  first = pair(0, 1000, 0, 1000)
  (source, preview) = (Pane { content: 4000, viewport: 400 }, Pane { content: 4020, viewport: 400 })
  var sync = Sync(Layout(source, preview, [first, pair(1000, 4000, 1020, 4020)]))
  scroll(edit sync, :right, 1010, left(990))

  pairs = [first, pair(1000, 2000, 1020, 3020), pair(2000, 5000, 3040, 6040)]
  longer = Layout(Pane { ..source, content: 5000 }, Pane { ..preview, content: 6040 }, pairs)
  expect_kept(edit sync, longer, [right(2020), left(1400)], [0, none, 1])
}

test "the last pair is moved to the top" {
  var sync = scrolled_to(:left, 1500, right(3200))
  expect_kept(edit sync, wrapped(1000), [left(2500), right(5200)], [3, 0, 1, 2])
}

test "rounding doesn't lose a place" {
  var sync = scrolled_to(:left, 1501, right(3202))
  expect_kept(edit sync, wrapped(500), [left(750), right(3600)])
  expect_kept(edit sync, wrapped(1000), [left(1501), right(3202)])
}

test "nor does being cut short" {
  var sync = scrolled_to(:left, 3500, right(7375))
  expect_kept(edit sync, wrapped(1000, viewport: 1000), [])
  expect_kept(edit sync, wrapped(1000), [left(3500), right(7375)])
}

test "nor does measuring again by either call, or saying that a pane is idle" {
  var sync = scrolled_to(:left, 1501, right(3202))
  wide = wrapped(500)
  expect_kept(edit sync, wide, [left(750), right(3600)])
  expect_kept(edit sync, wide, [])
  expect sync.set_layout(with_pairs_reversed(wide)) is none
  for side in Side.all { sync.idle(side) }
  expect_kept(edit sync, wrapped(1000), [left(1501), right(3202)], [3, 2, 1, 0])
}

test "places are taken afresh once either pane is scrolled" {
  var sync = scrolled_to(:left, 1501, right(3202))
  expect_kept(edit sync, wrapped(500), [left(750), right(3600)])
  if each(Side.all) is :left {
    scroll(edit sync, :left, 760, right(3640))
    expect_kept(edit sync, wrapped(1000), [left(1520), right(3240)])
  } else {
    scroll(edit sync, :right, 3640, left(760))
    expect_kept(edit sync, wrapped(1000), [left(1720)])
  }
}

test "or once `set_layout` is given a changed layout" {
  var sync = scrolled_to(:left, 1501, right(3202))
  expect_kept(edit sync, wrapped(500), [left(750), right(3600)])
  expect sync.set_layout(wrapped(2000)) == right(750)
  expect_no_moves(edit sync, [right(750)])
  expect_kept(edit sync, wrapped(1000), [left(375), right(843)])
}

test "or once one of their edges doesn't survive" {
  var sync = scrolled_to(:left, 1501, right(3202))
  expect_kept(edit sync, wrapped(500), [left(750), right(3600)])
  expect_kept(edit sync, wrapped(1000), [left(1500), right(3200)], [0, none, 2, 3])
}

test "a follower keeps its own place while its leader can't scroll, and when it can again" {
  var sync = scrolled_to(:left, 1500, right(3200))
  expect_kept(edit sync, blocks(List.filled(4, (100, 1000))), [right(1600)])
  expect_kept(edit sync, wrapped(2000), [left(3000), right(3200)])
}

fn out_of_step() -> Sync {
  var sync = Sync(around_section(6000))
  scroll(edit sync, :right, 1700, left(1600))
  scroll(edit sync, :left, 1601, right(1709))
  sync
}

test "a follower that's out of step stays put, and comes into step as the user scrolls on" {
  var sync = out_of_step(), by_set_layout = out_of_step()
  expect by_set_layout.set_layout(around_section(6100)) == right(2606)
  expect_kept(edit sync, around_section(6100), [])
  scroll(edit sync, :left, 1602, right(1718))
}

test "it goes with its own place" {
  var sync = out_of_step()
  expect_kept(edit sync, around_section(6100, margin: 100), [right(1809)])
}

test "exact ends outrank its place, but don't lose it" {
  var sync = out_of_step()
  expect_kept(edit sync, around_section(6000, left_viewport: 3000), [right(5200)])
  expect_kept(edit sync, around_section(6000), [left(1601), right(1709)])
}

test "the same measurements change nothing but the bands' indexes" {
  var sync = out_of_step()
  same = around_section(6000)
  expect_kept(edit sync, with_pairs_reversed(same), [], [1, 0])
  expect sync.bands().map(band => band.pair_index) == [1, 0]
  scroll(edit sync, :left, 2000, right(4000))
}

test "a bad list is refused, and nothing changes" {
  var sync = scrolled_to(:left, 1500, right(3200))
  expect sync.keep_place(wrapped(2000), [0, 1, 2]) fails :wrong_length
  expect sync.keep_place(wrapped(2000), [0, 1, 2, 4]) fails :unknown(3)
  expect sync.keep_place(wrapped(2000), [0, 1, 1, 3]) fails :repeated(2)
  scroll(edit sync, :left, 1510, right(3220))
}

// Neither pane has reported anything since the two changes.
fn after_wide_and_narrow() -> Sync {
  var sync = scrolled_to(:left, 3000, right(6250))
  expect sync.keep_place(wrapped(500)) == [left(1500), right(7000)]
  expect sync.keep_place(wrapped(2000)) == [left(6000), right(6000)]
  expect sync.leader == :left and sync.offset(:left) == 6000 and sync.offset(:right) == 6000
  sync
}

test "echoes and stops that are several layouts late are no moves, and lose no place" {
  var sync = after_wide_and_narrow()
  expect_no_moves(edit sync, [left(1600), left(1500), right(7000), left(6000), right(6000)])
  expect_kept(edit sync, wrapped(1000), [left(3000), right(6250)])
}

test "nor are they moves once `set_layout` has had a turn" {
  var sync = after_wide_and_narrow()
  _ = sync.set_layout(wrapped(2100))
  expect_no_moves(edit sync, [left(1600), left(1500), left(6000)])
}

test "a leader that repeats itself, or misses by the tolerance, hasn't moved" {
  var sync = after_wide_and_narrow()
  expect_no_moves(edit sync, [left(3000), left(5999)])
  sync.idle(:left)
  expect_no_moves(edit sync, [left(5999)])
}

test "any other report is a move from where the leader was sent, and a later echo is followed" {
  var sync = scrolled_to(:left, 1500, right(3200))
  expect sync.keep_place(wrapped(2000)) == [left(3000), right(3000)]
  expect sync.scrolled(:left, 1510) == right(1510)
  expect sync.scrolled(:left, 3000) == right(3000)
}

test "the leader's echoes don't take back the lead from a user in the other pane" {
  var sync = after_wide_and_narrow()
  expect_no_moves(edit sync, [right(6000)])
  expect sync.scrolled(:right, 6010) == left(6010)
  expect_no_moves(edit sync, [left(1600), left(1500), left(6000), left(6010)])
}

test "commands that the leader merged into its last echo don't hide the user" {
  var sync = after_wide_and_narrow()
  expect_no_moves(edit sync, [left(6000)])
  expect sync.scrolled(:left, 1500) == right(1500)
}

test "a move onto the leader's unanswered command is missed, unless that pane is idle" {
  var sync = scrolled_to(:left, 1500, right(3200))
  for height in [2000, 1000] { _ = sync.keep_place(wrapped(height)) }
  var idle = copy sync
  idle.idle(:left)
  expect idle.scrolled(:left, 3000) == right(6250)
  expect_no_moves(edit sync, [left(3000)])
}

fn with_typed_line() -> Layout {
  blocks([(1000, 2000), (1020, 2024), (1000, 2000), (1000, 2000)])
}

test "the pane that's typed in leads and stays put, however its offset was rounded" {
  var sync = scrolled_to(:right, each(3200, 3201), left(1500))
  expect sync.keep_place(with_typed_line(), typing_in: :left) == [right(3189)]
  expect sync.leader == :left and sync.offset(:left) == 1500
}

test "with no pane named, the same edit keeps the leader's place" {
  var sync = scrolled_to(:right, 3200, left(1500))
  expect_kept(edit sync, with_typed_line(), [right(3214), left(1512)])
}

test "naming a pane changes nothing if the measurements are the same" {
  var sync = scrolled_to(:right, 3201, left(1500))
  expect sync.keep_place(wrapped(1000), typing_in: :left).is_empty() and sync.leader == :right
}

test "a named pane's place is taken afresh where it stays" {
  var sync = scrolled_to(:left, 1501, right(3202))
  expect_kept(edit sync, wrapped(500), [left(750), right(3600)])
  expect sync.keep_place(wrapped(1000), typing_in: :left) == [right(1687)]
  expect_kept(edit sync, wrapped(2000), [left(1500), right(1500)])
}

test "a named pane stops at its new end with no command, and takes the other to its end" {
  var sync = scrolled_to(:right, 6250, left(3000))
  expect sync.keep_place(wrapped(500), typing_in: :left) == [right(7600)]
  expect sync.offset(:left) == 1600
  expect_no_moves(edit sync, [left(1600), right(7600)])
}

test "what was awaited from a pane when it was named is no move" {
  var sync = Sync(wrapped(1000))
  for offset in [3000, 3200] { _ = sync.scrolled(:right, offset) }
  expect sync.keep_place(with_typed_line(), typing_in: :left) == [right(3189)]
  expect_no_moves(edit sync, [left(0), left(1400), left(1500), right(3189)])
}

test "typing doesn't make the other pane jump over a section that only it has" {
  var sync = Sync(around_section(6000))
  scroll(edit sync, :right, 1700, left(1600))
  expect sync.keep_place(around_section(6100, margin: 100), typing_in: :left) == [right(1800)]
  expect sync.keep_place(around_section(6000), typing_in: :left) == [right(1700)]
  scroll(edit sync, :left, 1601, right(1709))
}

test "a named pane that obeys only after a shrink and a regrowth is found at its next move" {
  var sync = Sync(wrapped(1000))
  expect sync.scrolled(:right, 6250) == left(3000)
  for height in [500, 1000] { _ = sync.keep_place(wrapped(height), typing_in: :left) }
  expect sync.offset(:left) == 1600
  expect_no_moves(edit sync, [left(3000)])
  expect sync.scrolled(:left, 3004) is not none and sync.offset(:left) == 3004
}

test "a move onto an end that the leader may have stopped at is taken for that stop" {
  var sync = scrolled_to(:left, 1500, right(3200))
  for height in [2000, 500, 2000] { _ = sync.keep_place(wrapped(height)) }
  expect_no_moves(edit sync, [left(3000), left(1600)])
  expect sync.scrolled(:left, 1610) == right(1610)
}

test "a command that the user overtook is no move once its pane is named" {
  var sync = Sync(wrapped(1000))
  expect sync.scrolled(:right, 3200) == left(1500)
  expect sync.scrolled(:left, 1000) is none and sync.leader == :left
  _ = sync.keep_place(with_typed_line(), typing_in: :left)
  expect_no_moves(edit sync, [left(1500)])
  _ = sync.scrolled(:left, 1510)
  expect sync.offset(:left) == 1510
}

test "with no pane named, it's overruled" {
  var sync = Sync(wrapped(1000))
  _ = sync.scrolled(:right, 3200)
  _ = sync.scrolled(:left, 1000)
  expect sync.keep_place(with_typed_line()) == [left(1000), right(3214)]
  expect_no_moves(edit sync, [left(1500), left(1000)])
}

test "a change just above a pair that has replaced the one being read doesn't move it" {
  var sync = scrolled_to(:left, 1500, right(3200))
  expect_kept(edit sync, wrapped(1000), [], [0, none, 2, 3])
  layout = blocks([(1000, 2000), (500, 700), (1000, 2000), (1000, 2000), (1000, 2000)])
  expect_kept(edit sync, layout, [left(2000), right(3900)], [0, none, 1, 2, 3])
}

test "nor does a change to the upper part of a pair that has been split" {
  var sync = scrolled_to(:left, 1500, right(3200))
  split = blocks([(1000, 2000), (200, 400), (800, 1600), (1000, 2000), (1000, 2000)])
  expect_kept(edit sync, split, [], [0, none, none, 2, 3])
  grown = blocks([(1000, 2000), (300, 400), (800, 1600), (1000, 2000), (1000, 2000)])
  expect_kept(edit sync, grown, [left(1600)])
}

test "a place keeps its exact share of a pair that has replaced its own" {
  var sync = scrolled_to(:left, 1501, right(3202))
  expect_kept(edit sync, wrapped(500), [left(750), right(3600)], [0, none, 2, 3])
  expect_kept(edit sync, wrapped(1000), [left(1501), right(3202)])
}
