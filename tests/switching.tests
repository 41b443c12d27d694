// Switching between a source alone and its preview alone.
import scrollsync { Layout, Pair, Pane, Region, Side, Sync }

import ../helpers { Tangle, pair, source, view, wrapped }
import ./reports { expect_no_moves, keep, left, offsets, right, scroll }

fn preview() -> Layout { view(List<(Int, Int)>.filled(4, (0, 2000))) }
fn neither() -> Layout { source(0) }

const unmoved: List<Int?> = [0, 1, 2, 3]

fn reading_source(offset: Size = 1500) -> Sync {
  var sync = Sync(source())
  expect sync.scrolled(:left, offset) is none
  sync
}

fn reading_preview(offset: Size) -> Sync {
  var sync = Sync(preview())
  expect sync.scrolled(:right, offset) is none
  sync
}

test "the preview opens at the text that I was reading, and stays there when both are shown" {
  var sync = reading_source()
  expect keep(edit sync, preview()) == [right(3000)] and sync.leader == :left
  expect keep(edit sync, wrapped(1000)) == [left(1500)] and offsets(sync) == (1500, 3000)
  scroll(edit sync, :left, 1700, right(3600))
}

test "after reading on, the source opens there, and the preview keeps its own place" {
  old_indexes: List<Int?>? = each(none, unmoved)
  var sync = reading_source()
  expect keep(edit sync, preview(), old_indexes) == [right(3000)]
  expect sync.scrolled(:right, 4501) is none
  expect keep(edit sync, source(), old_indexes) == [left(2250)]
  expect keep(edit sync, preview(), old_indexes) == [right(4501)]
}

test "the top gives the top, and the bottom gives the bottom" {
  var at_top = Sync(source()), at_bottom = reading_source(3600)
  expect keep(edit at_top, preview()).is_empty()
  expect keep(edit at_bottom, preview()) == [right(7600)]
}

test "a place beyond the end is cut short, until there's room for it" {
  var sync = reading_preview(7500)
  expect keep(edit sync, source()) == [left(3600)]
  expect keep(edit sync, source(2000)) == [left(7500)]
}

test "a preview that lacks my block opens where it would be" {
  var sync = reading_source()
  expect keep(edit sync, view([(0, 2000), (0, 0), (0, 2000), (0, 2000)])) == [right(2000)]
}

test "it goes to my text once that block reaches it" {
  var sync = reading_source()
  expect keep(edit sync, view([(0, 2000), (0, 0), (0, 2000), (0, 2000)])) == [right(2000)]
  expect keep(edit sync, preview()) == [right(3000)]
}

test "a preview with a new first block opens that much further down" {
  var sync = reading_source()
  longer = view([(0, 700), (0, 2000), (0, 2000), (0, 2000), (0, 2000)])
  expect keep(edit sync, longer, [none, 0, 1, 2, 3]) == [right(3700)]
}

test "I can hide the source first, and show the preview later" {
  var sync = reading_source()
  expect keep(edit sync, neither()).is_empty()
  expect keep(edit sync, preview()) == [right(3000)]
}

test "if the source has lost its place by then, the preview opens at its top" {
  var sync = reading_source()
  _ = keep(edit sync, neither())
  _ = keep(edit sync, neither(), [0, none, 2, 3])
  expect keep(edit sync, preview()).is_empty() and offsets(sync) == (0, 0)
}

test "a switch that replaces my block keeps my place in one step, and loses it in two" {
  var at_once = reading_source(), in_two_steps = reading_source()
  expect keep(edit at_once, preview(), [0, none, 2, 3]) == [right(3000)]
  expect keep(edit in_two_steps, neither()).is_empty()
  expect keep(edit in_two_steps, preview(), [0, none, 2, 3]).is_empty()
  expect offsets(in_two_steps) == (0, 0)
}

test "I can switch faster than the panes report" {
  var sync = reading_source()
  expect sync.keep_place(preview()) == [right(3000)]
  expect sync.keep_place(source()) == [left(1500)]
  expect sync.keep_place(preview()) == [right(3000)]
  expect sync.leader == :left and offsets(sync) == (0, 3000)
  expect_no_moves(edit sync, [left(0), right(3000), left(1500), right(0), left(0), right(3000)])
}

test "a switch that's refused loses nothing, and nor does saying that the panes are idle" {
  var sync = reading_preview(4501)
  expect keep(edit sync, source()) == [left(2250)]
  expect sync.keep_place(preview(), [0, 1, 1, 3]) fails :repeated(2)
  for side in Side.all { sync.idle(side) }
  expect keep(edit sync, preview()) == [right(4501)]
}

test "a change by `set_layout` forgets where I was in the hidden pane" {
  var sync = reading_preview(4501)
  expect keep(edit sync, source()) == [left(2250)]
  expect sync.set_layout(source(1500)) is none
  expect keep(edit sync, preview()) == [right(3000)]
}

test "the preview opens at the heading that I went to, and hands over the lead" {
  var sync = Sync(wrapped(1000))
  scroll(edit sync, :right, 3200, left(1500))
  expect keep(edit sync, source()).is_empty()
  expect sync.go_to(2) == [left(2000)] and sync.leader == :right
  _ = sync.scrolled(:left, 2000)
  expect keep(edit sync, preview()) == [right(4000)] and sync.leader == :left
}

test "a preview that still has a place of its own opens there" {
  var sync = Sync(wrapped(1000))
  scroll(edit sync, :left, 1500, right(3200))
  expect keep(edit sync, source()).is_empty()
  expect keep(edit sync, preview()) == [right(3200)]
}

test "a preview that's named stays at its top" {
  var sync = reading_source()
  expect keep(edit sync, preview(), typing_in: :right).is_empty() and offsets(sync) == (0, 0)
}

test "switching back is exact, though the first switch went back to where I last scrolled" {
  var sync = reading_source()
  expect keep(edit sync, wrapped(1000)) == [right(3200)]
  expect keep(edit sync, preview()).is_empty()
  expect keep(edit sync, source()) == [left(1500)]
  expect keep(edit sync, preview(), each(none, unmoved)) == [right(3200)]
  expect keep(edit sync, wrapped(1000)) == [left(1500)]
}

// The preview alone, by the top of each block.
fn rearranged(tops: [Int]) -> Layout {
  pairs = tops.map(top => pair(0, 0, top, top + 2000))
  Layout(preview().pane(:left), preview().pane(:right), pairs)
}

test "so it is if the preview has two blocks in the other order" {
  offset = each(1500, 2500)
  var sync = reading_source(offset)
  _ = keep(edit sync, rearranged([0, 4000, 2000, 6000]), unmoved)
  expect keep(edit sync, source(), unmoved) == [left(offset)]
}

test "so it is in two steps, if the preview has my block beside another" {
  offset = each(1500, 2500)
  var sync = reading_source(offset)
  for layout in [neither(), rearranged([0, 2000, 2000, 6000]), neither()] {
    _ = keep(edit sync, layout, unmoved)
  }

  expect keep(edit sync, source(), unmoved) == [left(offset)]
}

test "so it is if I was reading a block that only the preview has" {
  longer = view([(0, 2000), (0, 700), (0, 2000), (0, 2000), (0, 2000)])
  var sync = Sync(longer)
  _ = sync.scrolled(:right, 2345)
  expect keep(edit sync, source(), [0, 2, 3, 4]) == [left(1000)]
  expect keep(edit sync, longer, [0, none, 1, 2, 3]) == [right(2345)]
}

test "an edit on the way back still moves me, though the measurements are the same" {
  var sync = reading_source()
  _ = keep(edit sync, preview())
  expect keep(edit sync, source(), [none, 0, 1, 2]) == [left(2500)]
}

test "if it replaces my block, I have no place of my own to go back to" {
  var sync = reading_preview(4501)
  expect keep(edit sync, source()) == [left(2250)]
  expect keep(edit sync, preview(), [0, 1, none, 3]) == [right(4500)]
}

type Rows = Int where 0 <= it <= 9

// One pane's document. Its stretches are a gap and a pair in turn, and any may have no height.
data Page { stretches: [Rows; 9], viewport: Rows }

fn Page.edge(self, number: Size) -> Int { @stretches[..number].sum() }
fn Page.pane(self) -> Pane { Pane { content: @edge(9), viewport: @viewport } }
fn Page.end(self) -> Int { @pane().max_offset() }

fn Page.region(self, index: Size) -> Region {
  Region { top: @edge(2 * index + 1), bottom: @edge(2 * index + 2) }
}

// A pane that isn't shown either has no height, or has room for its whole document.
data Editor { pages: [Page; 2], keeps_heights: Bool, is_listed_backwards: Bool }

fn Editor.showing(self, sides: [Side]) -> Layout {
  pages = Side.all.map(side => {
    var page = @pages[Int(side)]
    if not sides.has(side) and not @keeps_heights { page.stretches = [0; 9] }
    page
  })

  panes = Side.all.map(side => {
    pane = pages[Int(side)].pane()
    if sides.has(side) { pane } else { Pane { ..pane, viewport: pane.content } }
  })

  pairs = List.filled_by(4, at => Pair { left: pages[0].region(at), right: pages[1].region(at) })
  Layout(panes[0], panes[1], if @is_listed_backwards { pairs.reversed() } else { pairs })
}

test "whatever I was shown before I scrolled, the other pane opens at the text that I was reading" (
  editor: Editor,
  earlier: [([Side; 2], Rows); 3],
  side: Side,
  distance: u8,
  is_in_two_steps: Bool,
) {
  var sync = Sync(editor.showing(Side.all))
  for (sides, offset) in earlier {
    _ = keep(edit sync, editor.showing(sides))
    if sync.scrolled(sides[0], offset) is some(echo) { _ = sync.scrolled(echo.side, echo.offset) }
  }

  (own, other) = (editor.pages[Int(side)], editor.pages[Int(side.other())])
  offset = Int(distance) % (own.end() + 1)
  _ = keep(edit sync, editor.showing([side]))
  if offset == sync.offset(side) { return }  // That wouldn't be a scroll.
  _ = sync.scrolled(side, offset)
  if is_in_two_steps { _ = keep(edit sync, editor.showing([])) }
  _ = keep(edit sync, editor.showing([side.other()]))

  expected = if offset == 0 {
    0
  } else if offset == own.end() {
    other.end()
  } else {
    var at = 0
    while own.edge(at + 1) <= offset { at += 1 }
    other.edge(at) + (offset - own.edge(at)) * other.stretches[at] / own.stretches[at]
  }

  expect sync.offset(side.other()) == min(expected, other.end())
}

// Which panes are shown, and how far the list of pairs is turned round, if a list is given.
data Change { is_shown: [Bool; 2], turn: Rows? }

// The pairs of a pane that's hidden don't cross, so each view keeps other pairs, in another order.
type Switcher { tangle: Tangle, sync: Sync, turn: Size = 0, height: Size = 20 }

fn Switcher.show(edit self, change: Change) {
  old_turn = @turn
  @turn = change.turn else old_turn
  (has_left, has_right) = (change.is_shown[0], change.is_shown[1])
  pairs = List.filled_by(5, at => {
    regions = @tangle.regions[(at + @turn) % 5]
    a: (Int, Int) = if has_left { regions.0 } else { (0, 0) }
    b: (Int, Int) = if has_right { regions.1 } else { (0, 0) }
    pair(a.0, a.0 + a.1 / 3, b.0, b.0 + b.1 / 3)
  })

  panes = change.is_shown.map(is_shown => {
    if is_shown { Pane { content: @height, viewport: 4 } } else { Pane { content: 0, viewport: 0 } }
  })

  old_indexes =
    change.turn.map(turn => List<Int?>.filled_by(5, at => (at + turn - old_turn).floor_mod(5)))
  _ = @sync.keep_place(Layout(panes[0], panes[1], pairs), old_indexes)
}

// It may hide one pane first, and show the other in a later change.
data Switch { is_in_two_steps: Bool, turns: (Rows?, Rows?) }

fn Switcher.switch_to(edit self, side: Side, how: Switch) {
  if how.is_in_two_steps {
    @show(Change { is_shown: [false, false], turn: how.turns.0 })
  }

  @show(Change { is_shown: [side is :left, side is :right], turn: how.turns.1 })
}

type Step = drag(Side, Rows) | show(Change) | resize([Bool; 2]) | rewrap(Tangle, Change)

test "whatever came before, and whichever pairs each view keeps, switching back is exact" (
  tangle: Tangle,
  rounds: [([Step; 3], Side, [Switch; 4]); 6],
) {
  var switcher = Switcher { tangle, sync: Sync(tangle.layout()) }
  for (steps, side, switches) in rounds {
    for step in steps {
      match step {
        :drag(dragged, offset) => _ = switcher.sync.scrolled(dragged, 2 * offset)
        :show(change) => switcher.show(change)
        :resize(is_shown) => switcher.show(Change { is_shown, turn: none })
        :rewrap(next, change) => {
          // If pairs only traded places, a switch back could be going back, which outranks it.
          switcher.height += 1
          switcher.tangle = next
          switcher.show(change)
        }
      }
    }

    var seen = List<(Int, Int)>()
    for at, how in switches {
      switcher.switch_to(if at % 2 == 0 { side } else { side.other() }, how)
      seen.push(offsets(switcher.sync))
    }

    expect seen[2..] == seen[..2]
  }
}
