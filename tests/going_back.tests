// Resizing and going back, through layouts that discard pairs.
import scrollsync { Layout, Pane, Side, Sync }

import ../helpers { Tangle, pair, with_pairs_reversed }
import ./reports { keep, left, offsets, right, scroll }

// Five pairs that are 1000 tall, and touch on the left. Pictures that are side by side on the right
// have the same top there. The first pair may have grown on the right.
fn pictures(tops: [Int], growth: Size = 0) -> Layout {
  pairs = List.filled_by(5, at => {
    top = if at == 0 { 0 } else { tops[at] + growth }
    pair(1000 * at, 1000 * (at + 1), top, tops[at] + growth + 1000)
  })

  preview = Pane { content: tops[4] + growth + 1000, viewport: 400 }
  Layout(Pane { content: 5000, viewport: 400 }, preview, pairs)
}

fn stacked() -> Layout { pictures([0, 1000, 2000, 3000, 4000]) }
fn wide() -> Layout { pictures([0, 1000, 1000, 1000, 2000]) }
fn half(growth: Size = 0) -> Layout { pictures([0, 1000, 1000, 2000, 3000], growth) }

fn after_resizes(layouts: [Layout]) -> Sync {
  var sync = Sync(stacked())
  scroll(edit sync, :right, 2500, left(2500))
  for layout in layouts { _ = keep(edit sync, layout) }
  sync
}

test "going back is exact, though pictures were side by side on the way" {
  first: List<Layout> = if each(false, true) { [half()] } else { [] }
  var sync = after_resizes(first + [wide(), half(), stacked()])
  expect offsets(sync) == (2500, 2500)
  scroll(edit sync, :right, 2510, left(2510))
}

test "measuring again on the way changes nothing, even in another order" {
  var sync = after_resizes([wide(), half(), half()])
  expect sync.set_layout(with_pairs_reversed(half())) is none
  _ = keep(edit sync, with_pairs_reversed(stacked()))
  expect offsets(sync) == (2500, 2500)
}

test "a resize that doesn't go back keeps the pair at the top still" {
  var sync = after_resizes([wide(), half()])
  expect offsets(sync) == (3250, 2250)
  expect keep(edit sync, half(growth: 100)) == [right(2350)]
}

test "resizes count from the last scroll, going to a pair, or other change of layout" {
  var sync = after_resizes([wide()])
  match each(0..5) {
    0 => _ = keep(edit sync, half(), [0, 1, 2, 3, 4])
    1 => _ = keep(edit sync, half(), typing_in: :right)
    2 => _ = sync.set_layout(half())
    3 => {
      _ = keep(edit sync, half())
      _ = sync.go_to(3)
    }
    else => {
      _ = keep(edit sync, half())
      scroll(edit sync, :right, 2260, left(3260))
    }
  }

  start = offsets(sync)
  _ = sync.keep_place(stacked())
  expect offsets(sync) != (2500, 2500)
  for layout in [wide(), half()] { _ = sync.keep_place(layout) }
  expect offsets(sync) == start
}

test "pairs that trade places have moved, though the measurements are those that I went back to" {
  var sync = after_resizes([wide(), stacked()])
  page = Pane { content: 5000, viewport: 400 }
  pairs = [4000, 0, 1000, 2000, 3000].map(top => pair(top, top + 1000, top, top + 1000))
  expect keep(edit sync, Layout(page, page, pairs)) == [right(1500), left(1500)]
}

type Step =
  | drag(Side, u8)
  | go_to(u8)
  | rewrite(Tangle)
  | type_in(Side, Tangle)
  | set_layout(Tangle)

// Takes a step that isn't a resize.
fn take_step(edit sync: Sync, edit present: Tangle, step: Step) {
  layout = present.layout()
  match step {
    :drag(side, offset) => _ = sync.scrolled(side, Int(offset) % 16)
    :go_to(pick) => _ = sync.go_to(layout.kept()[Int(pick) % layout.kept().size])
    :rewrite(next) => _ = sync.keep_place(next.layout(), [0, 1, none, 3, 4])
    :type_in(side, next) => _ = sync.keep_place(next.layout(), typing_in: side)
    :set_layout(next) => _ = sync.set_layout(next.layout())
  }

  if step is :rewrite(next) | :type_in(_, next) | :set_layout(next) { present = next }
}

// A layout, and where the panes were in it.
data Visit { tangle: Tangle, offsets: (Int, Int) }

fn Tangle.scrolling(self) -> List<Side> {
  Side.all.filter(side => @layout().pane(side).max_offset() > 0)
}

fn Tangle.measurements(self, side: Side) -> (Pane, List<(Int, Int)>) {
  regions = @regions[..].map(((a, b)) => if side is :left { a } else { b })
  (@layout().pane(side), regions.map(((top, thirds)) => (Int(top), Int(thirds) / 3)))
}

fn resize(edit sync: Sync, edit visits: List<Visit>, tangle: Tangle) {
  _ = sync.keep_place(tangle.layout())
  last = visits[visits.size - 1].tangle
  if Side.all.any(side => tangle.measurements(side) != last.measurements(side)) {
    visits.push(Visit { tangle, offsets: offsets(sync) })
  }
}

// Returns the offsets that a layout switches back to, if it does.
fn switched_back(visits: [Visit], next: Tangle) -> (Int, Int)? {
  [side] = next.scrolling() else return none
  var after = next.scrolling()
  for visit in reverse visits {
    sides = visit.tangle.scrolling()
    if sides == after or sides.size == 2 { return none }
    if sides == [side] {
      return if visit.tangle.measurements(side) == next.measurements(side) {
        visit.offsets
      } else {
        none
      }
    }

    after = sides
  }

  none
}

test "whatever pairs they discard or fold, resizes that go back leave no trace but a switch" (
  first: Tangle,
  steps: [Step; 4],
  trips: [[Tangle; 3]; 3],
  later: [Tangle; 3],
) {
  var start = first, sync = Sync(first.layout())
  for step in steps { take_step(edit sync, edit start, step) }

  var unresized = copy sync, visits: List<Visit> = [Visit { tangle: start, offsets: offsets(sync) }]
  for trip in trips {
    for tangle in trip { resize(edit sync, edit visits, tangle) }
    resize(edit sync, edit visits, start)
    expect offsets(sync) == offsets(unresized) and sync.leader == unresized.leader
  }

  for tangle in later {
    back = switched_back(visits, tangle)
    resize(edit sync, edit visits, tangle)
    _ = unresized.keep_place(tangle.layout())
    expect offsets(sync) == (back else offsets(unresized))
    if offsets(sync) != offsets(unresized) { return }
  }
}
