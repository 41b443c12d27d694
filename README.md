# scrollsync
Keeps two panes scrolled to corresponding places, such as a source and its preview, or a text and
its translation. You give it measurements and scroll reports. It tells you where to scroll the other
pane, and which bands to draw across the gutter. It needs no clock and no particular UI toolkit.

Add it to a Stet project with `stet add DIR local/scrollsync`, where DIR is this folder.

```stet
import local/scrollsync { Layout, Pair, Pane, Region, Sync }

fn main() {
  source = Pane { content: 2000, viewport: 400 }
  preview = Pane { content: 5000, viewport: 400 }
  chapter = Pair { left: Region { top: 800, bottom: 1000 }, right: Region { top: 1500, bottom: 2100 } }
  var sync = Sync(Layout(source, preview, [chapter]))

  // Do this in each pane's scroll handler.
  if sync.scrolled(:left, 700) is some(command) {
    Console.print("scroll {command.side.name} to {command.offset}")  // scroll right to 1600
  }

  // The preview reports that scroll some time later. It's an echo, so the source still leads.
  _ = sync.scrolled(:right, 1600)
  Console.print(sync.leader.name)  // left

  for band in sync.bands() {
    Console.print("join {band.left.top} to {band.right.top}")  // join 100 to -100
  }
}
```

demo/main.stet draws two panes and their gutter in a terminal, and rewraps one of them.

| Call | What it does |
|-|-|
| `Layout(left, right, pairs)` | Takes pairs in any order, and discards as few as it can so that none cross or overlap. It fails with `BadRegion` if a region is upside down or outside its document. |
| `Sync(layout, tolerance: 1)` | Starts with both panes at the top and the left one leading. A pane may land `tolerance` away from where it was sent. To start elsewhere, report that offset. |
| `sync.scrolled(side, offset)` | Takes a report, and returns a `Command` if the other pane has to move. An offset beyond an end counts as that end. |
| `sync.set_layout(layout)` | Takes new measurements, leaves the leader at its offset, puts the follower in step at once, and returns its `Command` if it needs one. A leader that no longer scrolls leaves it alone. A layout of the same panes and pairs as the present one moves nothing, so call this whenever you measure. |
| `sync.keep_place(layout, old_indexes: none, typing_in: none)` | Takes new measurements, and keeps the user's place. It returns at most one `Command` for each pane, with the leader's first. It fails with `BadIndexes`, and changes nothing, if the list has the wrong length or an unknown or repeated index. |
| `sync.go_to(pair_index, margin: 0)` | Sends both panes to a pair's top. It returns at most one `Command` for each pane, with the leader's first. It fails with a `BadPair`, which is `unknown` or `discarded`, and then changes nothing. |
| `sync.idle(side)` | Says that a pane has carried out every command so far, and that all its reports have been passed on. Nothing from before is then awaited from it. It moves nothing. |
| `sync.bands()` | Returns the bands that touch the gutter, measured from each viewport's top and not clipped. |
| `sync.leader`, `sync.offset(side)` | Say which pane leads, and where a pane is or is about to be. |
| `layout.kept()` | Returns the indexes of the pairs that weren't discarded. |
| `layout.follower_offset(leader, offset)`, `layout.bands(left_offset, right_offset)` | Answer for any offsets, with no state. Bands are measured from the offset that you give, even beyond an end. If the document's bottom is further from it than an `Int` can say, it counts as the nearest offset where that isn't so. |

## What your program has to do
- Pass on **every** report, echoes included, in the order that its pane made them. They may be late,
  repeated, or merged into the latest. If a pane doesn't report commanded scrolls, report them
  yourself, as the demo does.
- Don't merge an echo into the user's next move, if you can help it. That move then counts from the
  pane's last report, so the other pane may jump, even against the user's direction.
- Carry out commands with no animation, and turn off a browser's scroll anchoring. Any move that
  wasn't commanded looks like the user's.
- Call `set_layout` or `keep_place` before you pass on the reports that the change causes.
- If that leaves either pane beyond its new end, move it there and report that. A browser does both
  by itself, and no command is returned for it.
- Measure in whole units: pixels, rows, or fractions of a pixel. Round each edge and not each
  height, or neighbors may overlap. A pane at its bottom has to report `content - viewport` or more.
- If a pane can rest below its last line, as an editor's can, count that room in its `content`.

## Keeping the user's place
| When | Call |
|-|-|
| A resize, a rewrap, a picture that loads or someone else's edit | `keep_place` |
| A pane is hidden or shown | `keep_place` |
| The user is typing in a pane | `keep_place`, with `typing_in` |
| There's another document, you can't tell which pairs are which, or the leader mustn't be commanded | `set_layout` |

```stet
import local/scrollsync { Command, Layout, Pair, Pane, Region, Sync }

// Measures blocks by their heights on the left and the right.
fn measured(heights: [(Int, Int)]) -> Layout {
  var pairs = List<Pair>(), left = 0, right = 0
  for (left_height, right_height) in heights {
    pairs.push(Pair {
      left: Region { top: left, bottom: left + left_height },
      right: Region { top: right, bottom: right + right_height },
    })

    left += left_height
    right += right_height
  }

  Layout(Pane { content: left, viewport: 400 }, Pane { content: right, viewport: 400 }, pairs)
}

fn carry_out(commands: [Command]) {
  Console.print(commands.map(command => "{command.side.name} {command.offset}").join(", "))
}

fn main() {
  var sync = Sync(measured([(1000, 2000), (1000, 2000), (1000, 2000)]))
  _ = sync.scrolled(:left, 1500)  // That's halfway down the second block.

  // A resize: the source rewraps to twice its height.
  narrow: List<(Int, Int)> = [(2000, 2000), (2000, 2000), (2000, 2000)]
  carry_out(sync.keep_place(measured(narrow)))  // left 3000, right 3000

  // An edit: a block is added at the top.
  var edited = copy narrow
  edited.insert(0, (500, 700))
  carry_out(sync.keep_place(measured(edited), [none, 0, 1, 2]))  // left 3500, right 3700

  // The user types a line in the source, which stays where it is.
  edited[2] = (2020, 2040)
  carry_out(sync.keep_place(measured(edited), typing_in: :left))  // right 3711
}
```

- **Survivors.** `old_indexes` has each new pair's index in the present layout, or none if it's new.
  With no list, indexes are as they were, and any further pairs are new. A pair survives if both layouts
  keep it. Where survivors have changed order, as few as possible count as removed and new, and those
  may include the one that's being read. The same measurements, with each pair where it was, change
  nothing, even if a pane is named.
- **A pane's place** is the top of its viewport. Of the survivors' edges and the document's ends, it
  lies between the last one at or above it and the next, and keeps its share of the way, rounded down.
  A pane at its top stays there, and otherwise so does one at its bottom. A place beyond the new end is
  cut short. Of pairs that are folded at one place, it goes by whichever turns out to be the nearest,
  so the order in which they're listed makes no difference.
- **The leader** goes to its place. But a pane named by `typing_in` takes the lead, keeps its offset as
  far as it can, and gets no command. Its place is taken afresh there.
- **The follower** is put in step if it was in step. If it wasn't, or the leader can't scroll, or the
  change of lead would make it jump, it keeps its own place, and comes into step as the user scrolls
  on. A leader at an end still takes it to that end.
- **A pane that can't scroll,** because it's hidden or its document fits, takes no place. But it keeps
  one from when it last could scroll, until that's due to be taken afresh. If no pane is named and only
  one could scroll before the change, that one goes to its own place. If both can now scroll, the other
  is put in step, unless it still has a place. Then a leader goes there, and a follower does as above.
  If only the other can, see "Switching views".
- **The lead changes** with no pane named only if the leader couldn't scroll and now can. It does so if
  the other pane has a place and the leader has none, or if the other could scroll and the leader's
  place is at an end without it. Going back gives the lead back.
- **Nothing builds up.** Each layout is worked out from the places as first taken, and from whether the
  follower was in step then. They're taken afresh once the user scrolls either pane, or `set_layout` is
  given a changed layout. So is a place one of whose two edges doesn't survive. If new pairs have come
  between the leader's two, its place goes by the nearest edges from then on.
- **Going back.** A *resize* is a call with no list, no pane named and the same number of pairs. Resizes
  that end at the measurements from before the first of them put both panes exactly back, with the same
  leader and places, whichever pairs were discarded or folded on the way. They count from the last
  scroll, `go_to` or other change of layout. This outranks the rules above. But a place among pairs that
  are folded together isn't restored if one of them has traded places with a pair elsewhere.
- **Late reports.** Until the user next scrolls, an echo or a stop at a new end is no move, even from
  the leader. Any other new report from the leader is the user's move, counted from where the pane was
  sent.

That leaves four limits:
- If the user scrolls the leader before its command lands, the follower first goes to match that
  offset in the new layout, which may be far off, and against the user's direction. The command then
  really moves the leader, and both panes jump again. So carry out commands at once.
- A move of the leader's onto an unanswered command or end is ignored, as a follower's is. "Saying that
  a pane is idle" says how to clear that up.
- A named pane isn't commanded, and nor is the leader by `set_layout`. So it rests away from
  `sync.offset`, until the user next scrolls it, if a command that it still had to echo takes it
  elsewhere. That takes a command that the user overtook before the pane was named, or one that's only
  carried out after its document has shrunk and grown again.
- A place in a gap between pairs, or where a pair was deleted, keeps its share of whatever is added
  there. That can push the pair below it off the screen.

## Switching views
To show the source alone, the preview alone or both, keep one `Sync`, and call `keep_place` at each change.

- Give a hidden pane a `content` and a `viewport` of 0. If it kept its content with no viewport, it would
  count as able to scroll.
- Keep every pair, with a region from 0 to 0 on the hidden side.
- Name no pane, even if the caret moves. A named pane keeps its offset, which for a hidden one is 0.
- Carry out the commands, and report the hidden pane's stop at 0, as for any new end.

```stet
import local/scrollsync { Command, Layout, Pair, Pane, Region, Sync }

// Measures four blocks by their height in each pane, which is 0 if it's hidden.
fn measured(left: Size, right: Size) -> Layout {
  pairs = List.filled_by(4, at => Pair {
    left: Region { top: at * left, bottom: (at + 1) * left },
    right: Region { top: at * right, bottom: (at + 1) * right },
  })

  Layout(pane(4 * left), pane(4 * right), pairs)
}

fn pane(content: Size) -> Pane { Pane { content, viewport: if content == 0 { 0 } else { 400 } } }

fn carry_out(commands: [Command]) {
  Console.print(commands.map(command => "{command.side.name} {command.offset}").join(", "))
}

fn main() {
  var sync = Sync(measured(1000, 0))
  _ = sync.scrolled(:left, 1500)  // That's halfway down the source's second block.

  carry_out(sync.keep_place(measured(0, 2000)))  // right 3000
  carry_out(sync.keep_place(measured(1000, 2000)))  // left 1500
}
```

A pane is *shown alone* if it couldn't scroll before a change, and is the only one that can after it.

- **If it has no place of its own,** it opens at the other's: the same share of the way between the same
  two surviving edges, rounded down and cut short at its end. The top gives the top, and the bottom gives
  the bottom. That's then its own place too. The hidden pane keeps its own, and may still lead.
- **If it still has one,** because the user hasn't scrolled since it was last shown, it opens there.
- **In two steps.** You can hide one pane first, and show the other in a later change. But a hidden pane
  can't take a place afresh. So if one of its place's edges doesn't survive until the other is shown,
  neither has a place, and the other opens at its top. Switch in one change if you can.
- **Switching back** with nothing else done is exact, with or without lists, and whichever pairs the other
  view discarded or reordered. If the pane's place wouldn't lead there, it's taken afresh. Only going
  back outranks this, which takes resizes in which pairs have traded places.

## Going to a heading
Call `go_to` when the user clicks a heading in an outline, or presses "next change" in a diff. It takes
the pair's index in the present layout, and `layout.kept()` lists those from top to bottom.
A pair that contains others is discarded, so pair each heading's own line and not its whole section.

```stet
import local/scrollsync { Command, Layout, Pair, Pane, Region, Sync }

fn carry_out(commands: [Command]) {
  Console.print(commands.map(command => "{command.side.name} {command.offset}").join(", "))
}

fn main() {
  source = Pane { content: 2000, viewport: 400 }
  preview = Pane { content: 5000, viewport: 400 }
  chapter = Pair { left: Region { top: 800, bottom: 1000 }, right: Region { top: 1500, bottom: 2100 } }
  var sync = Sync(Layout(source, preview, [chapter]))

  carry_out(sync.go_to(0))  // left 800, right 1500
  carry_out(sync.go_to(0, margin: 50))  // left 750, right 1450
  carry_out(sync.go_to(7)) catch refusal {
    Console.print("{refusal}")  // pair 7 isn't in the present layout
  }
}
```

- **Each pane** goes to where its region's top is the margin below its own, or as near to that as it
  can. An empty region has a top too. A margin counts as at most half the shorter viewport, rounded
  down.
- **The leader keeps the lead,** unless it can scroll and would be at an end without the other pane.
  Then the other leads, so that it isn't taken to that end too.
- **At opposite ends** neither could lead, so the pane that would be at its top stops one unit short.
  If the pair starts at the very top of that document, the other pane stops a unit short of its bottom
  instead. That hides the pair's top only if it's within a unit of that document's bottom.
- **A pane gets no command** if it's there or on its way, or if it was sent there and landed within the
  tolerance, though that may hide the pair's top by as much. Nor does it if its user's move away was
  taken for an echo or a repeat while a command is still awaited, so call `idle` when you can.
- **Reports and `idle`** work as after `keep_place`, with the first two of its limits. So stop any
  scrolling that's still coasting, and carry out the commands at once.
- **Afterwards,** whichever pane the user scrolls leads, and the other comes into step as after a switch
  of panes. `keep_place` takes both places afresh, as after a scroll. `set_layout` puts the follower in
  step if the layout has changed, which may take it away from the heading. So may any scroll or change
  that brings the leader to an end, as it easily does at the first and last headings.

## Saying that a pane is idle
A user who lands within the tolerance of an unanswered command can't be told from its echo. A pane
that merges its reports can leave a command unanswered for any time, and `sync.idle(side)` clears
that up, for `keep_place`'s and `go_to`'s commands too. Call it for either pane, as often as you like.

- **It's safe** once the pane has carried out every command that you were given, has stopped at any
  new end, and has no report on its way. If a pane scrolls and reports at once, that's as soon as
  you've passed the report on. If it reports once a frame, as a browser does, wait until a whole frame
  has gone by with no command, report or new layout. If it's in another process, ask it, and make sure
  that you've had no command or new layout since you asked. A timer alone can't tell you.
- **If you call it too early,** an echo that's still to come looks like the user's move. It can take the
  lead, and pull the pane that the user is scrolling back to an old place.
- **Without it,** or until you call it, a move onto an unanswered command is ignored, so the other pane
  doesn't follow, even to an end. If the window has been stretched and put back since, so is a move
  onto each end that the pane had in between. The pane takes the lead at its next move that matches
  nothing, which may be a real echo. If your panes land exactly, as a terminal's do, `tolerance: 0`
  makes this rarer. If they snap to lines, a tolerance of nearly a line can lose the user's first line.

## How it scrolls
Matching places meet on a *reading line*. That's the middle of each viewport, and it slides out to
the edge as a pane nears its top or bottom. Between landmarks the panes move in proportion, so only
a pair's edges line up, and matching places inside a tall one may not be in view together. Split a pair
that's many viewports tall into shorter ones.

- **A section that the follower lacks** is one with no height there: a pair with an empty region, or
  the gap between two pairs that touch. The follower waits while it passes the reading line. If it
  lacks the leader's whole document, the two scroll in proportion instead.
- **A section that the leader lacks** goes by over half a viewport of the leader's scrolling. So does
  any shorter stretch where the follower would go more than four times as fast. Those are the *sudden*
  stretches. Waiting doesn't count toward the half viewport, so documents that share less than that have
  only what they share, and there the follower can jump. Nor need a few shared lines between a long
  deletion and a long addition ever be on both screens at once.
- **Near the leader's ends** its offsets are rounded, and several edges may share one. So a stretch
  that's rounded down may be too fast by four units without being sudden. The follower may fall up to
  four short of an edge there, and makes that up in the next stretches. It glides over any more than
  that, and over what it still owes when the rounding ends. With equal viewports, a pair for each row
  and one row added, the panes stay within two rows.
- **When the user switches panes** near such a section, the new follower may be out of step. If it's
  ahead, it holds still, and if it's behind, it catches up over half a viewport. Within that distance
  of an end it catches up even where it would otherwise wait, and in whatever distance is left, so a
  switch just beside an end can jump too.

A layout of n pairs takes O(n log n) time, and `set_layout` may take as long to compare two whose
panes are the same. Following a scroll takes O(log n), plus a look through that pane's unanswered
commands. In bench/main.stet, a million pairs took 0.9 s, and a scroll with its echo and its bands
took under 1 µs. `keep_place` takes O(n log n), and less time there than making the layout did.
`go_to` looks through the kept pairs once, which took 3 ms.

A new layout also looks through each pane's unanswered commands and ends, so a long resize gets slow if
a pane stops reporting. Bands aren't limited by the viewport: while one pane waits, there's one for each
pair that's empty there. A run of resizes holds a copy of its first pairs until it ends. A pane that
was shown alone and is hidden holds a copy of its regions, for as long as the user only switches.

## What's proved
A follower is *in step* when it's at `layout.follower_offset`. A report is *awaited* if the pane was
sent to that offset, or may be cut short there by a new end, and hasn't answered yet.

These rules are about `sync.offset`, which is where the package takes each pane to be. The real pane
may be elsewhere: it may not have carried out a command yet, it may have missed by the tolerance, or its
user's move may have been taken for an echo. That the real panes end up there, and that the right one
leads through a whole session, is only tested.

- **Direction.** Scrolling the leader down never moves the follower up, nor the reverse, even as the
  lead changes. After `keep_place` or `go_to`, down and up count from where the leader was sent, even if
  it isn't there, and a follower's move counts from its last report, even if an echo was merged into it.
  Every change to the follower's offset is returned as a command, unless its document has shrunk and it
  only stops at the new end, or `go_to` finds that it has already reported that offset.
- **Ends.** While a leader that can scroll is at an end, the follower's offset is exactly that end. A
  follower can be at an end alone.
- **Echoes.** A report that matches something awaited never takes the lead, and a move that matches
  nothing awaited always does. An offset beyond an end also matches that end. A follower's echo
  commands nothing. A pane that has answered everything and landed exactly is never commanded to where
  it already is.
- **No echo is forgotten.** A command is awaited until a report matches it or something awaited after
  it, or until you call `idle`. That leaves nothing awaited from its pane, and changes nothing else. A
  new layout keeps all that's awaited in order, and adds each new end that may cut a pane short.
- **Waiting.** The follower stays still while the leader's reading line is in a stretch that has no
  height in the follower, going by the regions of the pairs that were kept. The exceptions are a
  follower that's out of step near an end, and one that lacks all that the leader scrolls through,
  which is in exact proportion when in step. The reading line reaches each place in order and while
  it's in view, and is the viewport's middle except within a viewport of an end.
- **Matching places.** A follower that's in step stays so as its leader scrolls, and `set_layout` puts
  it in step if the layout has changed and the leader can scroll. One that's ahead holds still until
  it's in step. One that's behind is so for less than half a viewport of scrolling in one direction,
  not counting waits.
  In step, each edge of a kept pair is on both reading lines at once, unless the follower glides over
  something within that distance or the panes scroll in proportion. Within a viewport of the leader's
  ends, the follower may be up to four short.
- **Speed of the follower.** For each unit of the leader's, one that's in step moves at most four, or
  the ratio of a stretch that takes half a viewport or more, counting the few units that it may owe
  there. It adds an even share of what it glides over nearby, and one that's behind adds an even share
  of its lag. Each is rounded up. These limits allow the two jumps described above, and don't apply to
  a new layout.
- **Measuring again.** Given the same panes and the same pairs, in any order, `set_layout` returns no
  command and changes nothing but which layout is held. That the two layouts then give the same
  answers is only tested.
- **Keeping the place.** `keep_place` is refused just when its list is bad, and then changes nothing.
  The same measurements, with each pair where it was, change only which layout is held, and notes of
  the pairs' new order if a list is given. Otherwise a named pane leads. With none named, the leader
  still does, unless a resize goes back, or it couldn't scroll and now can. Each pane gets at most one
  command, and a named one gets none. A pane with no command keeps its offset as far as it can.
- **The only pane that could scroll** goes to the place that's held for it, unless a pane is named or a
  resize goes back. If the other had no place and both now scroll, it leads and the other is in step.
  That the place that's held is the one that it was showing is only tested.
- **A pane that's shown alone,** with no place held for it and nothing to switch back to, goes to the place
  that's held for the other, and keeps that. If there's none, it goes to its top. That's unless a pane is
  named or a resize goes back. That this is the text that was being read is only tested, and so is a pane
  that loses its own place in the same change.
- **Switching back.** A resize from one pane alone to the other, and one back to the first layout, leave
  both offsets exactly as they were. That's unless earlier resizes started from those measurements with the
  pairs in another order. Switching back with lists, or in two steps, is only tested.
- **Staying in step.** A follower that's in step after a scroll stays so through any number of calls of
  `keep_place`, if the lead stays and the leader can scroll. That ends if it has to keep its own place,
  as the only pane that could scroll. Going back is covered by the next rule.
- **There and back.** After a scroll, `go_to` or any other change of layout, any number of resizes that
  end at the first panes and pairs leave both offsets, the lead and the places exactly as they were.
  That they do so if the pairs are then listed in another order is only tested.
- **A place's share.** A place that's just been taken between two surviving edges keeps its share of
  the way. If they're as far apart as before, they don't move on screen, unless an end prevents it.
  Finding those edges after an edit, and sending the panes there, is only tested.
- **Going to a pair.** `go_to` is refused just when the index is unknown or its pair was discarded. It
  then says which, and changes nothing. Otherwise the pair's top is as near to the margin as it can be
  in each pane, but for one unit in one pane at opposite ends. The lead only changes if the leader
  would be at an end alone. Going there again at once returns no command and changes nothing.
- **Its commands.** Each pane gets at most one, which is then awaited. A pane that has answered
  everything gets one unless it last reported that offset, or was sent there and missed by no more than
  the tolerance. Any other pane gets one if its offset changes. That it also gets one if an older
  command would take it away is only tested.
- **Its top is in view** in both panes. At a document's very bottom, or in a viewport of no height,
  that means on the viewport's bottom edge. The one exception is a top within a unit of its document's
  bottom, whose match is at the very top of a document that scrolls.
- **Late reports.** From a change by `keep_place`, or from going to a pair, until the user's next move,
  a report from either pane that matches something awaited, or repeats the last, commands nothing and
  changes no offset, place or lead.
- **Pairs.** Those that are kept never cross or overlap, and no larger set would do. A layout is
  refused just when it has a bad region.
- **Bands.** They never cross. There's one for each kept pair that touches the gutter and no other,
  at that pair's regions.
- **No panics.** Nothing in the package can panic, though it may run out of memory. Making a layout,
  `scrolled`, `set_layout`, `keep_place`, `go_to` and `bands` always end. Any `Int` will do as an
  offset. But your own program panics if it gives a pane's height, a tolerance or a margin that's
  negative or over 2^56.

The proofs rely on the claims of Stet's standard library. No rule depends on a check at run time.

## What's only tested
- Whole sessions, with two slow panes and a user in each, reports that are merged or repeated, panes
  that miss by the tolerance, and edits that change the heights and the pairs. No echo leads, unless
  a user has landed on an unanswered command, and the panes come to rest where the package says that
  they are.
- That every move of the user's leads, if the panes land exactly and answer before the next move or
  resize, or if that pane has just been said to be idle.
- That `keep_place` and `go_to` give a plain model's offsets and commands through any mix of edits,
  resizes, switches, typing and scrolling, and that as few reordered pairs as possible are lost.
- That the order in which pairs are listed, folded ones included, makes no difference to where
  `keep_place` sends the panes.
- That with slow panes no report of a resize has any effect, and that the panes come to rest in place,
  within the first three of `keep_place`'s limits.
- That slow panes come to rest at the last pair that was gone to, that going there again moves nothing
  once some echoes have come, and that idle panes get there whatever came before.
- That a diff with one added row stays within two rows, however the user switches panes, and that
  lines which aren't too fast before rounding stay within four units.
- That a command is overruled if it would take its pane from where it should now be, unless the call
  mustn't command that pane.
- That the panes move in proportion between two landmarks, and just where a glide begins and ends.
- Which pair and side a `BadRegion` names, which fault a `BadIndexes` does, and which index a `BadPair`
  does.

The times above are only measured.
