// Keeping the place when one pane can't scroll, because it's hidden or its document fits.
import scrollsync { Layout, Pane, Side, Sync }

import ../helpers { Section, blocks, pair, source, stack, with_right_viewport, wrapped }
import ./reports { keep, left, offsets, right, scroll }

const second_replaced: List<Int?> = [0, none, 2, 3]

fn hidden_while_leading(offset: Size = 3200) -> Sync {
  var sync = Sync(wrapped(1000))
  scroll(edit sync, :right, offset, left(1500))
  expect keep(edit sync, source()).is_empty()
  sync
}

test "showing the preview after an edit leaves the source where it is" {
  var sync = hidden_while_leading()
  expect keep(edit sync, source(), second_replaced).is_empty() and sync.leader == :right
  expect keep(edit sync, wrapped(1000)) == [right(3200)] and sync.leader == :left
  scroll(edit sync, :left, 1510, right(3220))
}

test "so does showing it after going to a heading" {
  var sync = hidden_while_leading()
  expect sync.go_to(2) == [left(2000)]
  _ = sync.scrolled(:left, 2000)
  expect keep(edit sync, wrapped(1000)) == [right(4200)]
}

test "a preview that still has its place goes back there, and still leads" {
  var sync = hidden_while_leading(3201)
  expect keep(edit sync, wrapped(1000), each(none, [0, 1, 2, 3])) == [right(3201)]
  expect sync.leader == :right
}

test "it doesn't move the source to match, then or at the next change" {
  var sync = hidden_while_leading()
  expect keep(edit sync, source(3000)) == [left(4500)]
  expect keep(edit sync, wrapped(3000)) == [right(3200)]
  expect keep(edit sync, wrapped(3000, viewport: 410)).is_empty()
}

test "nor does it take the source to its end" {
  var sync = hidden_while_leading()
  tall = with_right_viewport(wrapped(1000), 5000)
  expect keep(edit sync, tall) == [right(3000)] and sync.leader == :left
}

test "a hidden follower that was in step is so again" {
  var sync = Sync(wrapped(1000))
  scroll(edit sync, :left, 1500, right(3200))
  expect keep(edit sync, source()).is_empty()
  expect keep(edit sync, wrapped(2000)) == [left(3000), right(3000)]
}

test "a preview that was first shown beside the source doesn't go to its top once it's alone" {
  var sync = Sync(source())
  expect sync.scrolled(:left, 1500) is none
  expect keep(edit sync, wrapped(1000)) == [right(3200)]
  expect keep(edit sync, wrapped(100)).is_empty() and offsets(sync) == (0, 3200)
}

test "the source's place outlasts a time when neither pane can scroll" {
  var sync = hidden_while_leading()
  _ = keep(edit sync, source(), second_replaced)
  _ = keep(edit sync, source(100))
  expect keep(edit sync, wrapped(1000)) == [left(1500), right(3200)]
}

test "while the leader is hidden, a change above the pair at the other's top doesn't move it" {
  var sync = hidden_while_leading()
  _ = keep(edit sync, source(), second_replaced)
  pairs = [(0, 1000), (1000, 1500), (1500, 2500), (2500, 3500), (3500, 4500)].map(
    ((top, bottom)) => pair(top, bottom, 0, 0)
  )
  layout = Layout(Pane { content: 4500, viewport: 400 }, Pane { content: 0, viewport: 0 }, pairs)
  expect keep(edit sync, layout, [0, none, 1, 2, 3]) == [left(2000)]
}

// The source just fits in viewports of 400.
fn short(viewport: Size = 400, last: (Int, Int) = (130, 2000)) -> Layout {
  blocks([(130, 2000), (130, 2000), last], viewport)
}

fn at_last_heading() -> Sync {
  var sync = Sync(short())
  expect sync.go_to(2) == [right(4000)]
  _ = sync.scrolled(:right, 4000)
  sync
}

test "a resize that lets the source scroll leaves the preview at its heading" {
  var sync = at_last_heading()
  expect keep(edit sync, short(380)) == [left(6)] and sync.leader == :right
  expect keep(edit sync, short()).is_empty() and offsets(sync) == (0, 4000)
}

test "so does an edit" {
  var sync = at_last_heading()
  expect keep(edit sync, short(last: (150, 2020))) == [left(6)]
}

test "a named pane still leads, and takes the other to its top" {
  var sync = at_last_heading()
  expect keep(edit sync, short(last: (150, 2020)), typing_in: :left) == [right(0)]
  expect sync.leader == :left
}

test "a pane that keeps its place at an end takes the other there" {
  var sync = Sync(blocks([(130, 2000), (130, 100)]))
  expect sync.go_to(1) == [right(1700)]
  _ = sync.scrolled(:right, 1700)
  expect keep(edit sync, blocks([(130, 2000), (1000, 100)])) == [left(730)]
}

type Rows = u8 where it <= 6

// One pane's measurements, which often leave it nothing to scroll.
data Half { heights: [Rows; 4], margin: Rows, viewport: Rows }

fn side_by_side(halves: [Half]) -> Layout {
  (a, b) = (halves[0], halves[1])
  var sections = List.filled_by(4, at => Section.matched(a.heights[at], b.heights[at]))
  sections.insert(2, :unpaired(a.margin, b.margin))
  stack(sections, 4 * a.viewport, 4 * b.viewport).layout()
}

type Step = drag(Rows) | go_to(Rows) | resize(Half) | type_in(Half) | rewrite(Half, [Bool; 4])

test "whatever came before, the only pane that can scroll isn't moved by a change to the other" (
  first: (Half, Half),
  steps: [(Side, Step); 40],
) {
  var halves: List<Half> = [first.0, first.1]
  var sync = Sync(side_by_side(halves))
  for (side, step) in steps {
    (before, was_at) = (side_by_side(halves), sync.offset(side.other()))
    if step is :resize(half) | :type_in(half) | :rewrite(half, _) { halves[Int(side)] = half }
    match step {
      :drag(offset) => _ = sync.scrolled(side, 2 * Int(offset))
      :go_to(pick) => _ = sync.go_to(pick % 4)
      :resize(_) => _ = sync.keep_place(side_by_side(halves))
      :type_in(_) => _ = sync.keep_place(side_by_side(halves), typing_in: side)
      :rewrite(_, is_new) => {
        old_indexes = List<Int?>.filled_by(4, at => if is_new[at] { none } else { at })
        _ = sync.keep_place(side_by_side(halves), old_indexes)
        if before.pane(side).max_offset() == 0 { expect sync.offset(side.other()) == was_at }
      }
    }
  }
}
