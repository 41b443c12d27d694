// Going to a pair in both panes, case by case.
import scrollsync { Command, Layout, Pane, Sync }

import ../helpers {
  blocks, pair, with_more_pairs, with_pairs_reversed, with_right_viewport, wrapped,
}
import ./reports { expect_no_moves, keep, left, right, scroll }

// Goes to a pair, and the commands are reported at once.
fn go(edit sync: Sync, pair_index: Int, expected: [Command], margin: Size = 0) {
  expect sync.go_to(pair_index, margin) == expected
  expect_no_moves(edit sync, expected)
}

fn at_pair_two() -> Sync {
  var sync = Sync(wrapped(1000))
  go(edit sync, 2, [left(2000), right(4000)])
  sync
}

test "a heading comes to the top of both panes, and going there again moves nothing" {
  var sync = at_pair_two()
  band = sync.bands().first_where(band => band.pair_index == 2) else panic("the pair is in view")
  expect band.left.top == 0 and band.right.top == 0
  expect sync.go_to(2).is_empty() and sync.leader == :left
}

test "a margin counts as at most half the shorter viewport" {
  (viewport, margin, gap) = each((400, 50, 50), (400, 900, 200), (301, 900, 150))
  var sync = Sync(with_right_viewport(wrapped(1000), viewport))
  go(edit sync, 2, [left(2000 - gap), right(4000 - gap)], margin)
}

test "a pane that's already there isn't commanded" {
  var sync = Sync(wrapped(1000))
  scroll(edit sync, :left, 2000, right(4200))
  go(edit sync, 2, [right(4000)])
}

test "scrolling on, a follower that's behind catches up" {
  var sync = at_pair_two()
  scroll(edit sync, :left, 2100, right(4300))
  scroll(edit sync, :left, 2200, right(4600))
}

test "one that's ahead holds still" {
  var sync = at_pair_two()
  expect sync.scrolled(:left, 1990) is none
  scroll(edit sync, :left, 1850, right(3900))
}

test "the other pane leads if it's scrolled next" {
  var sync = at_pair_two()
  expect sync.scrolled(:right, 4010) is none and sync.leader == :right
  scroll(edit sync, :right, 4300, left(2050))
}

test "a follower that was catching up has its whole glide again" {
  var sync = at_pair_two()
  scroll(edit sync, :left, 2100, right(4300))
  go(edit sync, 2, [left(2000), right(4000)])
  scroll(edit sync, :left, 2100, right(4300))
}

test "the echoes of pressing next quickly are no moves" {
  var sync = Sync(wrapped(1000))
  for index in 1..=3 {
    expect sync.go_to(index) == [left(1000 * index), right(2000 * index)]
  }

  expect sync.offset(:left) == 3000 and sync.offset(:right) == 6000
  expect_no_moves(edit sync, [left(1000), right(2000), left(2000), right(6000), left(3000)])
}

test "a move onto a skipped command is missed, unless that pane is idle" {
  var sync = at_pair_two()
  for index in [3, 2] { _ = sync.go_to(index) }
  report = each(left(3000), right(6000))
  var idle = copy sync
  idle.idle(report.side)
  expect idle.scrolled(report.side, report.offset) is not none and idle.leader == report.side
  expect_no_moves(edit sync, [report])
}

test "lines that a diff adds have a top in the pane that lacks them" {
  pairs = [pair(2000, 4000, 4000, 6000), pair(2000, 2000, 2000, 4000), pair(0, 2000, 0, 2000)]
  (before, after) = (Pane { content: 4000, viewport: 800 }, Pane { content: 6000, viewport: 800 })
  var sync = Sync(Layout(before, after, pairs))
  go(edit sync, 1, [left(2000), right(2000)])
  go(edit sync, 0, [right(4000)])
}

test "a discarded or unknown pair is refused, and nothing changes" {
  var sync = Sync(with_more_pairs(wrapped(1000), [pair(500, 3500, 100, 200)]))
  scroll(edit sync, :left, 1500, right(3200))
  expect sync.go_to(4) fails :discarded(4)
  expect sync.go_to(5) fails :unknown(5)
  expect sync.go_to(-1) fails :unknown(-1)
  scroll(edit sync, :left, 1510, right(3220))
}

test "the leader keeps the lead, and its command comes first" {
  var sync = Sync(wrapped(1000))
  scroll(edit sync, :right, 3200, left(1500))
  go(edit sync, 2, [right(4000), left(2000)])
  expect sync.leader == :right
}

test "a leader that stops at its bottom doesn't take the other pane past the heading" {
  var sync = Sync(blocks([(1000, 2000), (100, 2000)]))
  go(edit sync, 1, [right(2000), left(700)])
  expect sync.leader == :right
  go(edit sync, 1, [])
}

test "exact ends outrank that heading, while typing leaves the named pane at its bottom" {
  var sync = Sync(blocks([(1000, 2000), (100, 2000)]))
  go(edit sync, 1, [right(2000), left(700)])
  expect keep(edit sync, blocks([(1000, 2000), (100, 2020)]), typing_in: :left) == [right(3620)]
  expect keep(edit sync, blocks([(1000, 2000), (120, 2040)]), typing_in: :left) == [right(2000)]
}

test "at opposite ends the leader stops a unit short, so reaching its end still brings both" {
  var sync = Sync(blocks([(10, 2000), (1000, 100)]))
  go(edit sync, 1, [left(1), right(1700)], margin: 50)
  go(edit sync, 1, [], margin: 50)
  scroll(edit sync, :left, 0, right(0))
}

test "measuring again moves nothing, and an index is one of the present layout's" {
  var sync = at_pair_two()
  expect sync.set_layout(with_pairs_reversed(wrapped(1000))) is none
  go(edit sync, 1, [])
  go(edit sync, 2, [left(1000), right(2000)])
}

test "a resize keeps the heading at the top of both panes, and not an earlier place" {
  var sync = Sync(wrapped(500))
  scroll(edit sync, :left, 750, right(3600))
  commands = sync.keep_place(wrapped(1000))
  expect_no_moves(edit sync, commands)
  go(edit sync, 2, [left(2000), right(4000)])
  expect sync.keep_place(wrapped(500)) == [left(1000)]
}

test "a pane that missed by the tolerance isn't sent again" {
  var sync = Sync(wrapped(1000))
  _ = sync.go_to(2)
  expect_no_moves(edit sync, [left(1999), right(4001)])
  go(edit sync, 2, [])
}

test "nor is it sent to just where it landed, which it would never echo" {
  var sync = Sync(wrapped(1000))
  _ = sync.go_to(2, margin: 1)
  expect_no_moves(edit sync, [left(2000), right(3999)])
  go(edit sync, 2, [right(4000)])
  expect sync.offset(:left) == 2000
}

test "a pane that has come to rest away from its offset is sent, though that offset is right" {
  var sync = Sync(wrapped(1000))
  expect sync.scrolled(:right, 3200) == left(1500)
  _ = sync.scrolled(:left, 1000)
  _ = sync.keep_place(with_right_viewport(wrapped(1000), 300), typing_in: :left)
  expect_no_moves(edit sync, [left(1500)])
  expect sync.offset(:left) == 1000
  go(edit sync, 1, [left(1000), right(2000)])
}

test "an older command that would take a pane away is overruled" {
  var sync = Sync(wrapped(1000))
  expect sync.scrolled(:right, 3200) == left(1500)
  _ = sync.scrolled(:left, 1000)
  expect sync.go_to(1) == [left(1000), right(2000)]
  expect_no_moves(edit sync, [left(1500), left(1000), right(2000)])
}

test "a scroll that's reported before the echo is the user's move, and the echo is then followed" {
  var sync = Sync(wrapped(1000))
  _ = sync.go_to(2)
  expect sync.scrolled(:left, 1500) == right(3200)
  expect sync.scrolled(:left, 2000) == right(4200)
}
