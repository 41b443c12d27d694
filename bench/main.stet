// Times a layout of a million shuffled pairs, a million scrolls through it with their echoes,
// going to its last pair, and keeping the place through a run of resizes, an edit that reorders
// everything, and switches between the panes.
import random
import scrollsync { Layout, Pair, Pane, Region, Sync }

const count = 1_000_000

fn main() {
  var rng = random.new(1), pairs = List<Pair>(), left = 0, right = 0
  for _ in 0..count {
    (left_height, right_height) = (20 * rng.below(4), 24 * rng.below(4))

    // One pair in twenty has moved, and crosses others.
    top = if rng.below(20) == 0 { rng.below(right + 1) } else { right }
    pairs.push(Pair {
      left: Region { top: left, bottom: left + left_height },
      right: Region { top, bottom: top + right_height },
    })

    left += left_height
    right += right_height
  }

  rng.shuffle(edit pairs)
  start = Clock.monotonic()
  layout =
    Layout(Pane { content: left, viewport: 800 }, Pane { content: right, viewport: 800 }, pairs)
  kept = layout.kept()
  Console.print("kept {kept.size} of {count} pairs in {Clock.monotonic() - start}")

  var sync = Sync(layout), bands = 0
  ready = Clock.monotonic()
  for step in 0..count {
    if sync.scrolled(:left, step * left / count) is some(command) {
      _ = sync.scrolled(command.side, command.offset)
    }

    bands += sync.bands().size
  }

  Console.print("followed {count} scrolls and found {bands} bands in {Clock.monotonic() - ready}")

  time_going_to(edit sync, kept[kept.size - 1])
  _ = sync.scrolled(:left, left / 2)
  var shuffled = List<Int?>.filled_by(count, index => index)
  rng.shuffle(edit shuffled)
  (source, preview) =
    (Pane { content: left, viewport: 700 }, Pane { content: right, viewport: 700 })
  time_change(edit sync, "a resize", Layout(source, preview, pairs), none)
  time_change(edit sync, "another", Layout(Pane { ..source, viewport: 600 }, preview, pairs), none)

  // Only the pairs show that this one doesn't go back.
  (left_pane, right_pane) = (layout.pane(:left), layout.pane(:right))
  var moved = copy pairs
  moved[0].left.bottom = moved[0].left.top
  moved[1].right.bottom = moved[1].right.top
  time_change(edit sync, "one to the first panes", Layout(left_pane, right_pane, moved), none)
  time_change(edit sync, "going back", layout, none)
  time_change(edit sync, "a shuffle", Layout(source, preview, pairs), shuffled)
  time_switching(source, preview, kept.map(index => pairs[index]))
}

fn time_switching(left: Pane, right: Pane, pairs: [Pair]) {
  (hidden, nowhere) = (Pane { content: 0, viewport: 0 }, Region { top: 0, bottom: 0 })
  source = Layout(left, hidden, pairs.map(pair => Pair { ..pair, right: nowhere }))
  preview = Layout(hidden, right, pairs.map(pair => Pair { ..pair, left: nowhere }))
  neither = Layout(hidden, hidden, pairs.map(_ => Pair { left: nowhere, right: nowhere }))
  unmoved = List<Int?>.filled_by(pairs.size, index => index)

  var sync = Sync(source)
  _ = sync.scrolled(:left, left.content / 2)
  time_change(edit sync, "a switch", preview, none)
  time_change(edit sync, "switching back", source, none)
  time_change(edit sync, "a switch with a list", preview, unmoved)
  time_change(edit sync, "switching back with a list", source, unmoved)
  time_change(edit sync, "hiding one pane", neither, none)
  time_change(edit sync, "showing the other", preview, none)
}

fn time_going_to(edit sync: Sync, pair_index: Int) {
  start = Clock.monotonic()
  for command in sync.go_to(pair_index) { _ = sync.scrolled(command.side, command.offset) }
  Console.print("went to the last pair in {Clock.monotonic() - start}")
}

fn time_change(edit sync: Sync, change: Str, take layout: Layout, old_indexes: [Int?]?) {
  start = Clock.monotonic()
  _ = sync.keep_place(layout, old_indexes)
  Console.print("kept the place through {change} in {Clock.monotonic() - start}")
}
