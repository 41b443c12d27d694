# scrollsync
This package keeps two panes scrolled to the same part of two documents, such as a source and its
preview, a text and its translation, or the two sides of a diff. The documents may differ in length, and
either may have sections that the other lacks.

You tell it which parts of the documents match, and where each pane has been scrolled to. It tells you
where to scroll the other pane, and what to draw between the two. It needs no clock and no particular UI
toolkit.

Every user needs the first four sections, and the next three are for features that you may want.
"The calls" and all that follows it are for reference.

## Scrolling two panes together
Add the package to a Stet project with `stet add DIR local/scrollsync`, where DIR is this folder.

First describe what's on screen in a `Layout`. It has two `Pane`s, left and right. A pane's *content* is
the height of its document, and its *viewport* is the height of the part that it shows. A layout also has
a list of *pairs*. Each is a region of the left document and the region of the right one that matches it,
such as a paragraph and its translation. If pairs cross, overlap or contain each other, the layout
*discards* as few as it can, and *keeps* the rest.

Then make one `Sync`, and call `sync.scrolled` whenever a pane *reports* its *offset*, which is how far it
has scrolled from the top. The pane that the user last scrolled is the *leader*, and the other is the
*follower*. If the follower has to move, the call returns a *command*, which names a pane and an offset.
When you carry that out, the pane will report that scroll too. This report is an *echo*. The package
recognizes it, so the two panes don't chase each other.

```stet
import local/scrollsync { Layout, Pair, Pane, Region, Side, Sync }

// Call this from each pane's scroll handler.
fn on_scroll(edit sync: Sync, side: Side, offset: Int) {
  if sync.scrolled(side, offset) is some(command) {
    // A real program would scroll that pane here.
    Console.print("scroll {command.side.name} to {command.offset}")
  }
}

fn main() {
  source = Pane { content: 2000, viewport: 400 }
  preview = Pane { content: 5000, viewport: 400 }
  chapter = Pair { left: Region { top: 800, bottom: 1000 }, right: Region { top: 1500, bottom: 2100 } }
  var sync = Sync(Layout(source, preview, [chapter]))

  // The user scrolls the source until the chapter is in the middle.
  on_scroll(edit sync, :left, 700)  // scroll right to 1600

  // The preview reports that scroll some time later. It's an echo, so the source still leads.
  on_scroll(edit sync, :right, 1600)
  Console.print(sync.leader.name)  // left

  for band in sync.bands() {
    Console.print("join {band.left.top} to {band.right.top}")  // join 100 to -100
  }
}
```

Each example here is a whole program, and a comment at the end of a line shows what that line prints.

A *band* joins a pair's two regions across the *gutter*, which is the strip between the panes. You needn't
draw them. To see two panes and their gutter in a terminal, run `stet run demo/main.stet`.

## What your program has to do
- Pass on **every** report, echoes included, in the order that its pane made them. They may be late,
  repeated, or merged into the latest. If a pane doesn't report commanded scrolls, report them
  yourself, as the demo does.
- Carry out commands at once and with no animation, and turn off a browser's scroll anchoring. Any move
  that wasn't commanded looks like the user's.
- Measure in whole units, which may be pixels, rows, or fractions of a pixel. Round each region's top and
  bottom and not its height, or neighbors may overlap.
- Have a pane that's at its bottom report `content - viewport` or more. If it can rest below its last
  line, as an editor's can, count that room in its `content`.
- When the measurements change, give the `Sync` a new layout, as the next section shows. Do that before
  you pass on the reports that the change causes.
- If a change leaves a pane beyond its new end, move it to that end and report that. A browser does both
  by itself, and no command is returned for it.

## Keeping the user's place
After a resize or an edit, a pane's offset may show other text than it did. A pane's *place* is the point
in its text that's at the top of its viewport. Give the new layout to `sync.keep_place`, and it returns the
commands that take the panes back to the text that the user was reading. A layout that hasn't changed moves
nothing, so you can call it whenever you measure.

If pairs have been added, removed or moved, also pass a list of *old indexes*. It has each new pair's index
in the previous layout, or `none` if the pair is new. With no list, indexes are as they were, and any
further pairs are new.

If the user is typing in a pane, *name* that pane with `typing_in`. It then takes the lead, keeps its offset
as far as it can, and gets no command, so nothing moves under the caret.

```stet
import local/scrollsync { Command, Layout, Pair, Pane, Region, Sync }

// Measures blocks by their heights on the left and the right.
fn measured(heights: [(Int, Int)]) -> Layout {
  var pairs = List<Pair>(), left = 0, right = 0
  for (left_height, right_height) in heights {
    pairs.push(Pair {
      left: Region { top: left, bottom: left + left_height },
      right: Region { top: right, bottom: right + right_height },
    })

    left += left_height
    right += right_height
  }

  Layout(Pane { content: left, viewport: 400 }, Pane { content: right, viewport: 400 }, pairs)
}

fn carry_out(commands: [Command]) {
  Console.print(commands.map(command => "{command.side.name} {command.offset}").join(", "))
}

fn main() {
  var sync = Sync(measured([(1000, 2000), (1000, 2000), (1000, 2000)]))

  // The user scrolls halfway down the second block.
  _ = sync.scrolled(:left, 1500)

  // A resize: the source rewraps to twice its height.
  narrow: List<(Int, Int)> = [(2000, 2000), (2000, 2000), (2000, 2000)]
  carry_out(sync.keep_place(measured(narrow)))  // left 3000, right 3000

  // An edit: a block is added at the top.
  var edited = copy narrow
  edited.insert(0, (500, 700))
  carry_out(sync.keep_place(measured(edited), [none, 0, 1, 2]))  // left 3500, right 3700

  // The user types a line in the source, which stays where it is.
  edited[2] = (2020, 2040)
  carry_out(sync.keep_place(measured(edited), typing_in: :left))  // right 3711
}
```

Call `sync.set_layout` instead if there's another document, if you can't tell which pairs are which, or if
the leader mustn't be commanded. It leaves the leader at its offset, and sends the follower to match.

## What you can rely on
The compiler proves that these hold of the package's answers, for every layout and every report:
- Scrolling the leader down never moves the follower up, nor the reverse.
- While a leader that can scroll is at its top or its bottom, the follower is exactly there too.
- A report that matches an unanswered command never takes the lead, however late it comes.
- Bands never cross, and no more pairs are discarded than have to be.
- Nothing in the package panics.

It also proves, under stated conditions, that the follower waits while a section that it lacks goes by,
and that resizing a window and putting it back restores both panes exactly.

Whole sessions with slow panes are only tested, and so is finding the user's text after an edit. The last
two sections say exactly what's proved and what's only tested. "Limits" has the cases in which a pane can
still jump or lose its place.

## Going to a heading
Call `go_to` when the user clicks a heading in an outline, or presses "next change" in a diff. It brings a
pair's top to the top of both panes, or to a `margin` below that. It takes the pair's index in the present
layout, and `layout.kept()` lists those from top to bottom. Pair each heading's own line and not its whole
section, since a pair that contains others is discarded, and you can't then go to it.

```stet
import local/scrollsync { Command, Layout, Pair, Pane, Region, Sync }

fn carry_out(commands: [Command]) {
  Console.print(commands.map(command => "{command.side.name} {command.offset}").join(", "))
}

fn main() {
  source = Pane { content: 2000, viewport: 400 }
  preview = Pane { content: 5000, viewport: 400 }
  chapter = Pair { left: Region { top: 800, bottom: 1000 }, right: Region { top: 1500, bottom: 2100 } }
  var sync = Sync(Layout(source, preview, [chapter]))

  carry_out(sync.go_to(0))  // left 800, right 1500
  carry_out(sync.go_to(0, margin: 50))  // left 750, right 1450
  carry_out(sync.go_to(7)) catch refusal {
    Console.print("{refusal}")  // pair 7 isn't in the present layout
  }
}
```

## Switching views
To show the source alone, the preview alone or both, keep one `Sync`, and call `keep_place` at each change.
The pane that the user switches to opens at the text that they were reading, and switching straight back
puts them exactly where they were.

- Give a hidden pane a `content` and a `viewport` of 0. If it kept its content with no viewport, it would
  count as able to scroll.
- Keep every pair, with a region from 0 to 0 on the hidden side.
- Name no pane, even if the caret moves. A named pane keeps its offset, which for a hidden one is 0.
- Switch in one change if you can, instead of hiding one pane first and showing the other later.
- Carry out the commands, and report the hidden pane's stop at 0, as for any new end.

```stet
import local/scrollsync { Command, Layout, Pair, Pane, Region, Sync }

// Measures four blocks by their height in each pane, which is 0 if it's hidden.
fn measured(left: Size, right: Size) -> Layout {
  pairs = List.filled_by(4, at => Pair {
    left: Region { top: at * left, bottom: (at + 1) * left },
    right: Region { top: at * right, bottom: (at + 1) * right },
  })

  Layout(pane(4 * left), pane(4 * right), pairs)
}

fn pane(content: Size) -> Pane { Pane { content, viewport: if content == 0 { 0 } else { 400 } } }

fn carry_out(commands: [Command]) {
  Console.print(commands.map(command => "{command.side.name} {command.offset}").join(", "))
}

fn main() {
  var sync = Sync(measured(1000, 0))

  // The user scrolls halfway down the source's second block.
  _ = sync.scrolled(:left, 1500)

  carry_out(sync.keep_place(measured(0, 2000)))  // right 3000
  carry_out(sync.keep_place(measured(1000, 2000)))  // left 1500
}
```

## Saying that a pane is idle
A report is *awaited* if its pane was sent to that offset, or may be stopped there by a new end, and hasn't
answered yet. A pane may miss by the `Sync`'s *tolerance*, which is 1 unless you choose another. So any
report that's that near to an awaited one counts as its echo.

A pane that merges its reports can leave one awaited for any time. `sync.idle(side)` says that nothing
more is to come from that pane, so that its user's next move can't be taken for an echo. Call it for either
pane, as often as you like.

It's safe once the pane has carried out every command that you were given, has stopped at any new end, and
has no report on its way. A timer alone can't tell you that.
- If a pane scrolls and reports at once, call it as soon as you've passed the report on.
- If it reports once a frame, as a browser does, wait until a whole frame has gone by with no command,
  report or new layout.
- If it's in another process, ask it, and make sure that you've had no command or new layout since you
  asked.

## The calls
| Call | What it does |
|-|-|
| `Layout(left, right, pairs)` | It takes the pairs in any order. It fails with `BadRegion` if a region is upside down or outside its document. |
| `Sync(layout, tolerance: 1)` | Both panes start at the top, with the left one leading. To start elsewhere, report that offset. |
| `sync.scrolled(side, offset)` | It takes a report, and returns a `Command` if the other pane has to move. An offset beyond an end counts as that end. |
| `sync.keep_place(layout, old_indexes: none, typing_in: none)` | It returns at most one `Command` for each pane, with the leader's first. It fails with `BadIndexes`, and changes nothing, if the list has the wrong length or an unknown or repeated index. |
| `sync.set_layout(layout)` | It returns the follower's `Command`, if that needs one. A leader that no longer scrolls leaves the follower alone. The same panes and pairs, in any order, move nothing. |
| `sync.go_to(pair_index, margin: 0)` | It returns at most one `Command` for each pane, with the leader's first. It fails with a `BadPair`, which is `unknown` or `discarded`, and then changes nothing. |
| `sync.idle(side)` | Nothing from before is then awaited from that pane. It moves nothing. |
| `sync.bands()` | It returns the bands that touch the gutter, measured from each viewport's top and not clipped. |
| `sync.leader`, `sync.offset(side)` | They say which pane leads, and where a pane is or is about to be. |
| `layout.kept()` | It returns the indexes of the pairs that weren't discarded. |
| `layout.follower_offset(leader, offset)` | It returns the follower's offset that matches any offset of the leader's, and needs no `Sync`. |
| `layout.bands(left_offset, right_offset)` | It returns the bands at any offsets, measured from those, even beyond an end. If the document's bottom is further from an offset than an `Int` can say, that counts as the nearest offset where this isn't so. |

## The fine points
### How the follower moves
Matching text meets on a *reading line*. That's the middle of each viewport, but it slides out to the
viewport's top or bottom as the pane nears that end. A document's *edges* are its two ends, and the top and
bottom of each kept pair. Matching edges cross the two reading lines together, and the panes move in
proportion through each *stretch* from one edge to the next.

`layout.follower_offset` gives the offset that results, and a follower that's there is *in step*.

- **The follower waits** while a section that it lacks passes the reading line. Such a section has no
  height in the follower: it's a pair with an empty region, or the gap between two pairs that touch. If the
  follower lacks the leader's whole document, the two scroll in proportion instead.
- **It glides** through a section that the leader lacks, which means that it spreads the section over half
  a viewport of the leader's scrolling, not counting any waits. It also glides through any shorter stretch
  where it would go more than four times as fast as the leader.
- **It may fall a little short near the leader's ends.** The leader's offsets are rounded there, and several
  edges may share one. So a stretch that's rounded down may be too fast by four units without causing a
  glide. The follower may fall up to four short of an edge, and makes that up in the next stretches. It
  glides over any more than that, and over what it still owes when the rounding ends. With equal
  viewports, a pair for each row and one row added, the panes stay within two rows.
- **It comes back into step** if it's out of step, as it may be after `go_to`, or when the lead changes near
  a section that one pane lacks. If it's ahead, it holds still, and if it's behind, it catches up over half
  a viewport. Within that distance of an end, it catches up in whatever distance is left, even where it
  would otherwise wait.

### How a place is kept
A pair *survives* a change if both layouts keep it. Where survivors have changed order, as few as possible
count as removed and new. The same measurements, with each pair where it was, are no change at all, even if
a pane is named.

A place is held as a share of the way between two edges. Of those that survive, they're the last one at or
above the viewport's top, and the next. In the new layout it has the same share, rounded down, and is cut
short if it's beyond the pane's end. A pane at its top stays there, and otherwise so does one at its bottom.

Pairs are *folded* together if they have no height in either pane, and are at the same point. A place
beside those goes by whichever turns out to be the nearest when they're unfolded, so the order in which
they're listed makes no difference.

- **The leader** goes to its place. If it's named, its place is taken afresh where it stays.
- **The follower** is put in step if it was in step. If it wasn't, or the leader can't scroll, or the
  change of lead would make it jump, it keeps its own place, and comes into step as the user scrolls
  on. A leader at an end still takes it to that end.
- **Rounding doesn't build up.** Each layout is worked out from the places as first taken, and from whether
  the follower was in step then. They're taken afresh after the user scrolls either pane, after `go_to`,
  and after `set_layout` is given a changed layout. So is a place if one of its two edges doesn't survive.
  If new pairs have come between the leader's two, its place goes by the nearest edges from then on.
- **Going back is exact.** A *resize* is a call of `keep_place` with no list, no pane named and the same
  number of pairs. A run of resizes *goes back* if it ends at the measurements from before the first of
  them. That puts both panes exactly back, with the same leader and places, whichever pairs were discarded
  or folded on the way. A run counts from the last scroll, other change of layout or `go_to`, even one that
  moved nothing. Going back outranks the other rules for places.
- **Late reports are no moves.** Until the user next scrolls, an echo or a stop at a new end moves nothing,
  even if it's from the leader. Any other new report from the leader is the user's move, counted from where
  the pane was sent.

### A pane that can't scroll
A pane can't scroll if it's hidden or its document fits. It then takes no place. But it keeps one from when
it last could scroll, until that's due to be taken afresh. These rules hold when no pane is named:

- **If only one pane could scroll** before a change, it goes to its own place. If both can now scroll, the
  other is put in step, unless it still has a place. Then a leader goes there, and a follower does as any
  follower does.
- **A pane is *shown alone*** if it couldn't scroll before a change, and is the only one that can after it.
  If it still has a place, it opens there. Otherwise it opens at the other's, which is the same share of the
  way between the same two edges. The top gives the top, and the bottom gives the bottom. That share, and
  not the offset where it opened, is then its own place too. The hidden pane keeps its own, and may still
  lead.
- **Switching back** with nothing else done is exact, with or without lists, and whichever pairs the other
  view discarded or reordered. If the pane's place wouldn't lead there, it's taken afresh. Only going
  back outranks this, and the two only clash if pairs have traded places in a run of resizes.
- **The lead changes** only if the leader couldn't scroll and now can. It does so if the other pane has a
  place and the leader has none, or if the other could scroll and the leader's place is at an end without
  it. Going back gives the lead back.

### Where `go_to` sends the panes
- **Each pane** goes to where its region's top is the margin below its own, or as near to that as it
  can. An empty region has a top too. A margin counts as at most half the shorter viewport, rounded
  down.
- **The leader keeps the lead,** unless it can scroll and would be at an end without the other pane.
  Then the other leads, so that it isn't taken to that end too.
- **At opposite ends** neither could lead, so the pane that would be at its top stops one unit short.
  If the pair starts at the very top of that document, the other pane stops a unit short of its bottom
  instead.
- **A pane gets no command** if it's there or on its way, or if it was sent there and landed within the
  tolerance.
- **Afterwards,** late reports are no moves, as after `keep_place`. Whichever pane the user scrolls leads,
  and the other comes into step.

## Limits
### In telling the user's moves from echoes
- **A move onto an awaited offset is ignored,** since nothing can mark a report as the user's. The other
  pane doesn't follow, even to an end. After a window has been stretched and put back, that may include each
  end that the pane had in between. The pane takes the lead at its next report that matches nothing, which
  may be a real echo. While a command is still awaited, `go_to` doesn't bring back a pane whose move away
  was taken for an echo or a repeat. Calling `idle` clears all this up. If your panes land exactly, as a
  terminal's do, `tolerance: 0` makes it rarer. If they snap to lines, a tolerance of nearly a line can lose
  the user's first line.
- **An echo looks like the user's move** if it comes out of order, or after you've called `idle` too early.
  It can take the lead, and pull the pane that the user is scrolling back to an old offset.
- **A move that an echo was merged into** counts from the pane's last report. So the other pane may jump,
  even against the user's direction. Don't merge those two if you can help it.
- **A scroll before the leader's command lands** makes both panes jump, after `keep_place` or `go_to`. The
  follower first goes to match that offset, which may be far off, and against the user's direction. The
  command then really moves the leader, and the follower goes with it, which can hide the heading. So stop
  any scrolling that's still coasting.
- **A pane that mustn't be commanded can rest away from `sync.offset`,** until the user scrolls it or goes
  to a pair. That's a named pane, or the leader in `set_layout`, and it happens if an older command takes
  the pane elsewhere. That has to be a command that the user overtook before the pane was named, or one
  that's only carried out after its document has shrunk and grown again.
- **A pane that misses within the tolerance counts as there.** That can hide a pair's top by as much, or
  move the follower the wrong way at the user's next small move.

### In following the leader
- **Only edges line up,** so matching text inside a tall pair may not be in view in both panes. Split a pair
  that's many viewports tall into shorter ones.
- **The follower can jump if it has no room to glide.** That's so in documents that share less than half a
  viewport, and when the lead changes just beside an end.
- **A few shared lines** between a long deletion and a long addition may never be on both screens at once.
- **Exact ends outrank a heading.** Any scroll or change that brings the leader to an end takes the follower
  there too, as easily happens at the first and last headings. A change by `set_layout` can also take the
  follower away from a heading, since it puts it in step.
- **`go_to` can leave a pair's top hidden** if that's at the very top of one document, and within a unit of
  the other's bottom.

### In keeping the place
- **A place in a gap** between pairs, or where a pair was deleted, keeps its share of whatever is added
  there. So undoing a deletion puts the user back inside that pair. But a new pair takes the place into it
  too, which can push the pair below it off the screen.
- **Swapping two sections can lose the one that's being read,** since that may be the one that counts as
  removed.
- **A switch in two steps can lose the place,** since a hidden pane can't take one afresh. If one of its
  place's edges is removed or discarded before the other pane is shown, or in that same change, the other
  opens at its top.
- **A hidden leader that's shown at a new size** goes to its own place, as the other pane does. So the two
  may be out of step until the user scrolls.
- **Going back doesn't restore a place among folded pairs** if it went by only some of them, and one has
  since traded places with a pair elsewhere. That place is taken afresh.

## Time and memory
A layout of n pairs takes O(n log n) time, and `set_layout` may take as long to compare two whose
panes are the same. Following a scroll takes O(log n), plus a look through what's awaited from that pane.
In bench/main.stet, a million pairs took 0.9 s, and a scroll with its echo and its bands took under 1 µs.
`keep_place` takes O(n log n), and less time there than making the layout did. `go_to` looks through the
kept pairs once, which took 3 ms.

A new layout also looks through what's awaited from each pane, so a long resize gets slow if a pane stops
reporting. The number of bands isn't limited by the viewport: while one pane waits, there's one for each
pair that's empty there. A run of resizes holds a copy of its first pairs until it ends. A pane that was
shown alone and is hidden holds a copy of its regions, for as long as the user only switches.

## What's proved
These rules are about `sync.offset`, which is where the package takes each pane to be. The real pane
may be elsewhere, if it hasn't carried out a command yet or one of the limits applies. That the real panes
end up there, and that the right one leads through a whole session, is only tested.

- **Direction.** Scrolling the leader down never moves the follower up, nor the reverse, even as the
  lead changes. After `keep_place` or `go_to`, down and up count from where the leader was sent, even if
  it isn't there, and a follower's move counts from its last report, even if an echo was merged into it.
  Every change to the follower's offset is returned as a command, unless its document has shrunk and it
  only stops at the new end, or `go_to` finds that it has already reported that offset.
- **Ends.** While a leader that can scroll is at an end, the follower's offset is exactly that end. A
  follower can be at an end alone.
- **Echoes.** A report that matches something awaited never takes the lead, and a move that matches
  nothing awaited always does. An offset beyond an end also matches that end. A follower's echo
  commands nothing. A pane that has answered everything and landed exactly is never commanded to where
  it already is.
- **No echo is forgotten.** A command is awaited until a report matches it or something awaited after
  it, or until you call `idle`. That leaves nothing awaited from its pane, and changes nothing else. A
  new layout keeps all that's awaited in order, and adds each new end that may cut a pane short.
- **Waiting.** The follower stays still while the leader's reading line is in a stretch that has no
  height in the follower, going by the regions of the pairs that were kept. The exceptions are a
  follower that's out of step near an end, and one that lacks all that the leader scrolls through,
  which is in exact proportion when in step. The reading line reaches each point in order and while
  it's in view, and is the viewport's middle except within a viewport of an end.
- **Matching text.** A follower that's in step stays so as its leader scrolls, and `set_layout` puts
  it in step if the layout has changed and the leader can scroll. One that's ahead holds still until
  it's in step. One that's behind is so for less than half a viewport of scrolling in one direction,
  not counting waits.
  In step, each edge of a kept pair is on both reading lines at once, unless the follower glides over
  something within that distance or the panes scroll in proportion. Within a viewport of the leader's
  ends, the follower may be up to four short.
- **Speed of the follower.** For each unit of the leader's, one that's in step moves at most four, or
  the ratio of a stretch that takes half a viewport or more, counting the few units that it may owe
  there. It adds an even share of what it glides over nearby, and one that's behind adds an even share
  of its lag. Each is rounded up. These bounds allow a jump where there's no room to glide, and don't
  apply to a new layout.
- **Measuring again.** Given the same panes and the same pairs, in any order, `set_layout` returns no
  command and changes nothing but which layout is held. That the two layouts then give the same
  answers is only tested.
- **Keeping the place.** `keep_place` is refused just when its list is bad, and then changes nothing.
  The same measurements, with each pair where it was, change only which layout is held, and notes of
  the pairs' new order if a list is given. Otherwise a named pane leads. With none named, the leader
  still does, unless a resize goes back, or it couldn't scroll and now can. Each pane gets at most one
  command, and a named one gets none. A pane with no command keeps its offset as far as it can.
- **The only pane that could scroll** goes to the place that's held for it, unless a pane is named or a
  resize goes back. If the other had no place and both now scroll, it leads and the other is in step.
  That the place that's held is the one that it was showing is only tested.
- **A pane that's shown alone,** with no place held for it and nothing to switch back to, goes to the place
  that's held for the other, and keeps that. If there's none, it goes to its top. That's unless a pane is
  named or a resize goes back. That this is the text that was being read is only tested, and so is a pane
  that loses its own place in the same change.
- **Switching back.** A resize from one pane alone to the other, and one back to the first layout, leave
  both offsets exactly as they were. That's unless earlier resizes started from those measurements with the
  pairs in another order. Switching back with lists, or in two steps, is only tested.
- **Staying in step.** A follower that's in step after a scroll stays so through any number of calls of
  `keep_place`, if the lead stays and the leader can scroll. That ends if it has to keep its own place,
  as the only pane that could scroll. Going back is covered by the next rule.
- **There and back.** After a scroll, `go_to` or any other change of layout, any number of resizes that
  end at the first panes and pairs leave both offsets, the lead and the places exactly as they were.
  That they do so if the pairs are then listed in another order is only tested.
- **A place's share.** A place that's just been taken between two surviving edges keeps its share of
  the way. If they're as far apart as before, they don't move on screen, unless an end prevents it.
  Finding those edges after an edit, and sending the panes there, is only tested.
- **Going to a pair.** `go_to` is refused just when the index is unknown or its pair was discarded. It
  then says which, and changes nothing. Otherwise the pair's top is as near to the margin as it can be
  in each pane, but for one unit in one pane at opposite ends. The lead only changes if the leader
  would be at an end alone. Going there again at once returns no command and changes nothing.
- **Its commands.** Each pane gets at most one, which is then awaited. A pane that has answered
  everything gets one unless it last reported that offset, or was sent there and missed by no more than
  the tolerance. Any other pane gets one if its offset changes. That it also gets one if an older
  command would take it away is only tested.
- **Its top is in view** in both panes. At a document's very bottom, or in a viewport of no height,
  that means on the viewport's bottom edge. The one exception is the hidden top in "Limits", and
  then only if the document that has it at the very top can scroll.
- **Late reports.** From a change by `keep_place`, or from going to a pair, until the user's next move,
  a report from either pane that matches something awaited, or repeats the last, commands nothing and
  changes no offset, place or lead.
- **Pairs.** Those that are kept never cross or overlap, and no larger set would do. A layout is
  refused just when it has a bad region.
- **Bands.** They never cross. There's one for each kept pair that touches the gutter and no other,
  at that pair's regions.
- **No panics.** Nothing in the package can panic, though it may run out of memory. Making a layout,
  `scrolled`, `set_layout`, `keep_place`, `go_to` and `bands` always end. Any `Int` will do as an
  offset. But your own program panics if it gives a pane's height, a tolerance or a margin that's
  negative or over 2^56.

The proofs rely on the claims of Stet's standard library. No rule depends on a check at run time.

## What's only tested
The tests use simulated panes, and no real UI toolkit has been tried. They check these things, which
aren't proved:

- In whole sessions, no echo leads unless a user has landed on an unanswered command, and the panes come to
  rest where the package says that they are. Those sessions have two slow panes with a user in each, reports
  that are merged or repeated, panes that miss by the tolerance, and edits that change the heights and the
  pairs.
- Every move of the user's leads, if the panes land exactly and answer before the next move or resize, or if
  that pane has just been said to be idle.
- `keep_place` and `go_to` give a plain model's offsets and commands through any mix of edits, resizes,
  switches, typing and scrolling, and as few reordered pairs as possible are lost.
- The order in which pairs are listed, folded ones included, makes no difference to where `keep_place` sends
  the panes.
- With slow panes, no report of a resize has any effect, and the panes come to rest at their offsets, but
  for the limits in telling the user's moves from echoes.
- Slow panes come to rest at the last pair that was gone to, going there again moves nothing once some
  echoes have come, and idle panes get there whatever came before.
- A diff with one added row stays within two rows, however the lead changes, and lines that aren't too fast
  before rounding stay within four units.
- A command is overruled if it would take its pane from where it should now be, unless the call mustn't
  command that pane.
- The panes move in proportion between two edges, and a glide begins and ends just where it should.
- A `BadRegion` names the right pair and side, a `BadIndexes` the right fault, and a `BadPair` the right
  index.

The times above are only measured.
