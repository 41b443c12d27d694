# scrollsync
Keeps two panes scrolled to corresponding places, such as a source and its preview, or a text and
its translation. You give it measurements and scroll reports. It tells you where to scroll the other
pane, and which bands to draw across the gutter. It needs no clock and no particular UI toolkit.

Add it to a Stet project with `stet add DIR local/scrollsync`, where DIR is this folder.

```stet
import local/scrollsync { Layout, Pair, Pane, Region, Sync }

fn main() {
  source = Pane { content: 2000, viewport: 400 }
  preview = Pane { content: 5000, viewport: 400 }
  chapter = Pair { left: Region { top: 800, bottom: 1000 }, right: Region { top: 1500, bottom: 2100 } }
  var sync = Sync(Layout(source, preview, [chapter]))

  // Do this in each pane's scroll handler.
  if sync.scrolled(:left, 700) is some(command) {
    Console.print("scroll {command.side.name} to {command.offset}")  // scroll right to 1600
  }

  // The preview reports that scroll some time later. It's an echo, so the source still leads.
  _ = sync.scrolled(:right, 1600)
  Console.print(sync.leader.name)  // left

  for band in sync.bands() {
    Console.print("join {band.left.top} to {band.right.top}")  // join 100 to -100
  }
}
```

demo/main.stet draws two panes and their gutter in a terminal.

| Call | What it does |
|-|-|
| `Layout(left, right, pairs)` | Takes pairs in any order, and discards as few as it can so that none cross or overlap. It fails with `BadRegion` if a region is upside down or outside its document. |
| `Sync(layout, tolerance: 1)` | Starts with both panes at the top and the left one leading. A pane may land `tolerance` away from where it was sent. To start elsewhere, report that offset. |
| `sync.scrolled(side, offset)` | Takes a report, and returns a `Command` if the other pane has to move. An offset beyond an end counts as that end. |
| `sync.set_layout(layout)` | After an edit or a resize, puts the follower in step at once, and returns its `Command` if it needs one. A leader that no longer scrolls leaves it alone. |
| `sync.bands()` | Returns the bands that touch the gutter, measured from each viewport's top and not clipped. |
| `sync.leader`, `sync.offset(side)` | Say which pane leads, and where a pane is or is about to be. |
| `layout.kept()` | Returns the indexes of the pairs that weren't discarded. |
| `layout.follower_offset(leader, offset)`, `layout.bands(left_offset, right_offset)` | Answer for any offsets, with no state. |

## What your program has to do
- Pass on **every** report, echoes included, in the order that its pane made them. They may be late,
  repeated, or merged into the latest. If a pane doesn't report commanded scrolls, report them
  yourself, as the demo does.
- Carry out commands with no animation, and turn off a browser's scroll anchoring. Any move that
  wasn't commanded looks like the user's.
- Call `set_layout` before you pass on the reports that the change causes.
- Measure in whole units: pixels, rows, or fractions of a pixel. Round each edge and not each
  height, or neighbors may overlap. A pane at its bottom has to report `content - viewport` or more.

## How it scrolls
Matching places meet on a *reading line*. That's the middle of each viewport, and it slides out to
the edge as a pane nears its top or bottom. Between landmarks the panes move in proportion.

- **A section that the follower lacks** is one with no height there: a pair with an empty region, or
  the gap between two pairs that touch. The follower waits while it passes the reading line. If it
  lacks the leader's whole document, the two scroll in proportion instead.
- **A section that the leader lacks** goes by over half a viewport of the leader's scrolling. So
  does any shorter stretch where the follower would go more than four times as fast.
- **When the user switches panes** near such a section, the new follower may be out of step. If it's
  ahead, it holds still, and if it's behind, it catches up over half a viewport. Within that distance
  of an end it catches up even where it would otherwise wait.

A user who lands on the offset of an unanswered command can't be told from its echo. That pane then
takes the lead at its next move, which may be a real echo.

A layout of n pairs takes O(n log n) time, and following a scroll takes O(log n). In bench/main.stet,
a million pairs took 0.9 s, and a scroll with its echo and its bands took 0.6 µs.

## What's proved
These hold for every call that returns.
- Scrolling the leader down never moves the follower up, nor the reverse, even as the lead changes.
- While a leader that can scroll is at an end, the follower's offset is exactly that end. Every
  change to the follower's offset is returned as a command.
- A report that matches an unanswered command never takes the lead, and a move that matches nothing
  awaited always does. A follower's echo commands nothing. A command is only forgotten once a report
  matches it or something awaited after it.
- The follower waits between two landmarks that give it the same offset, unless it's catching up
  near an end or lacks the whole document. Turning regions into those offsets is only tested.
- The pairs that are kept never cross or overlap, and a layout is refused only for a bad region.

That the mapping adds up to the follower's whole height is checked each time a layout is made, and
some indexes and sums are checked as they run.

The rest is only tested: that nothing panics, that as few pairs as possible are discarded (against a
full search), the bands (against a full scan), that landmarks line up, that nothing jumps, that a
shrinking document doesn't take the lead, and that two slow panes with a user in each come to rest.
