# Reviews

## 2027-01-08, at bc59475
**Tried,** from a separate project: README.md's examples, the gaps below, empty documents, sizes up to
2^56, extreme indexes and offsets, and a million pairs that are equal, empty, nested or all crossing
(each under a second). 200,000 random sessions with prompt panes mixed scrolls, `go_to`, edits, typing,
resizes and shuffled lists, and checked NOTES.md's rules 1 to 3, 9, 11, 12, 14 and 15. They found bug 2
and gap 3. A million sessions that skipped gap 3, on a scratch copy, failed only with folded pairs, as in
bug 2. No real UI toolkit was tried.

Below, viewports are 400, the tolerance is 1 and commands are reported at once, unless it says otherwise.
"Left 500" is a report. Blocks are touching pairs that fill both documents, given by their left and right
heights. Layout A is four blocks of (1000, 2000).

### Bugs
1. **After going to a heading, a small edit or resize throws the preview to its top.**
   - Input: three blocks of (130, 2000), so the source just fits. `go_to(2)` sends the right to 4000.
     Then call `keep_place` with the last block at (150, 2020), or else with viewports of 380.
   - Right: the preview stays at 4000. Nobody scrolled, nothing above the heading changed, and the call
     is there to keep the user's place. It does stay through that resize if the user scrolled to 4000.
   - Did: it commands the right to 0. README.md's rules for who leads and for a leader at an end allow
     this between them, but it isn't named as a limit, and I can't see an owner wanting it.
2. **Unfolding two sections and folding them again loses the place, if the pairs aren't listed from top
   to bottom.**
   - Input: both documents are alike. Folded, they're 3000 tall, and pairs 0 and 1 are both 1000–1000.
     Unfolded, they're 7000 tall, pair 0 is 3000–5000 and pair 1 is 1000–3000. Start folded, with left
     500. Call `keep_place` three times: folded with viewports of 390, unfolded, and the first layout.
   - Right: both panes stay at 500, as they do with the two pairs listed the other way. Pairs may come
     in any order, and rule 12 says that going back is exact. No pair is new, removed or discarded.
   - Did: unfolding commands both to 1500, and going back commands both to 1000. From left 1500 they
     go to 4000 and 1000, where 5500 and 1500 are right.
3. **`layout.bands` panics on the offset of a pane that bounces past its top.**
   - Input: `layout.bands(-5, 0)` on A, with the -5 read at run time.
   - Right: the bands. README.md says that it answers "for any offsets". `follower_offset` and
     `scrolled` take the same -5, and `bands` takes an offset past the bottom.
   - Did: the caller compiles, and stops at that call with "not a valid Size".

### Gaps for the owner to decide
README.md or NOTES.md names or allows each of these, but each could hurt a user.

1. **Exact ends undo `go_to` for the first and last headings,** even with no scrolling.
   - Blocks (1000, 2000), (100, 2000): `go_to(1)` puts the right at 2000. Typing in the left, which makes
     the last block (100, 2020), throws it to 3620. Typing on, to (120, 2040), throws it back to 2000.
     Left 699 and left 700, in place of the typing, move it 1600 in one unit.
   - Blocks (1000, 2000), (410, 2000): after `go_to(1)`, `keep_place` with viewports of 410 takes the
     right from 2000 to 3590.
   - Blocks (40, 2000), (1000, 100): after `go_to(1, margin: 50)`, a rewrap of the first to (20, 2000)
     takes the right from 1700 to 0.
2. **One coasting report hides the heading again,** which is the ticket's own complaint. On A: left 500,
   `go_to(2)`, then right 4000, left 510 and left 2000. The right goes to 1147, and rests at 4200, with
   the heading 200 above its top. `set_layout` with the last block one unit taller also leaves it at 4200.
3. **A change above the pair at the top can move it (rule 11),** and not just by an undo. On A at left
   1500, delete block 1, which brings block 2 to the top. Then add an unrelated (3000, 3000) there. The
   left goes to 2500, halfway down the new block, and not to 4000. README.md doesn't name this limit.
4. **`go_to` can leave a pane far away, however often it's pressed,** until `idle` is called. On A at
   pair 2, go to 0 and to 2, with the reports merged away. The user's left 0 is taken for an echo, and
   `go_to(2)` then commands nothing. The same happens if the user undoes `go_to`'s command before it's
   reported.
5. **At opposite ends a whole pair can stay hidden** (NOTES.md's open question). With 100 rows in
   viewports of 24, going to left 99–100 with right 0–1 commands the left to 75, where 76 would show it.
6. **A miss within the tolerance can show.** On A, panes that land at 2001 and 4001 hide pair 2's top by
   a unit, and going again sends nothing. With a tolerance of 3, a leader that `keep_place` sent to 3000
   lands at 2997. Scrolling it down to 2998 moves the follower up by 2, against rule 1.
7. **A chapter can't be gone to if its sections are pairs too.** It's discarded for containing them, so
   an outline has to pair each heading's own line and not its whole section.
8. **A pane that stops reporting makes a long resize slow.** With a preview that shrinks at each step and
   never answers, 1,000 calls of `keep_place` on two pairs took 0.1 s, and 2,000 took 1.2 s. With answers
   they took 1 ms. README.md's cost for `keep_place` counts only the pairs.

These older limits were as described. A report out of order, or after too early an `idle`, takes the lead.
A late command left a pane that was typed in 500 from its offset. Documents that share 20 units jump 262
in one. I couldn't lose a place by a resize that discards a pair, in two tries.

## 2027-01-08, at 39775b9
A second look at the same code, where the first didn't go. It uses the first review's terms and layout A.

**Tried,** from a separate project: hidden panes, resizes that discard pairs, sections that change order,
edits in a margin, merged reports and the gaps below. The demo ran as described. These found nothing more:
- Two million random sessions with slow panes that merge, repeat, miss or snap to lines, through both
  layout calls, typing, `go_to` and `idle`. No echo led, going back was exact, and the panes came to rest
  in place. Only the left had a user, and they kept clear of the stated limits on late commands and on moves
  that look like echoes. Without that care, 11,046 left a pane away from its offset. I read the shortest in
  each of twelve groups, and each was one of those limits.
- 300,000 diffs with a pair for each row, and up to four rows added or removed. The offsets never differed
  by more than that number plus two.
- 200,000 layouts with equal and nested pairs. A new pair far above never changed which were kept.
- A million shuffled pairs, for which `set_layout` took 0.1 s and `keep_place` 0.3 s.

No real UI toolkit was tried.

### Bugs
1. **Showing a hidden preview again throws the source to its top.**
   - Input: on A, right 3200 puts the left at 1500. Hide the preview by `keep_place`, with four blocks of
     (1000, 0) and a right viewport of 0. Someone else's edit replaces block 1, which is `keep_place` with
     that layout and the list 0, none, 2, 3. Then show the preview by `keep_place` with A.
   - Right: the source stays at 1500, as it does without the edit. It was in view all along, nobody
     scrolled, and none of its measurements changed.
   - Did: it stays at 1500 through the edit, and the last call commands it to 0. With `go_to(2)` in place
     of the edit, it goes from 2000 to 0. This is like the first review's bug 1, but needs neither `go_to`
     nor a short document. README.md's rules allow it between them, and don't name it as a limit.
2. **If an echo is merged into the user's next move, the other pane jumps backwards.**
   - Input: blocks (2000, 2000), (0, 2000), (2000, 2000). Right 5000, and then right 3700, which commands
     the left to 1800. It goes there, the user scrolls it down by 5, and it reports only left 1805.
   - Right: the right holds still at 3700, as it does if 1800 is reported too. README.md lets reports be
     "merged into the latest", and rules 1 and 5 cover a switch of panes.
   - Did: it commands the right to 2855, which is 845 up. It needs no unmatched section. On A, after left
     3000 and `go_to(2)`, left 2000 and a merged right 4010 command the left up to 1905.
   - A user who scrolled there before the command landed gives the same reports, so the owner may prefer
     to make this a limit. NOTES.md limits rules 1 and 5 only for a leader whose command hasn't landed.
3. **Resizing and going back loses the place, though both of its edges survive every layout.**
   - Input: five blocks of (1000, 1000), of which 1 to 3 are pictures, and right 2500. Call `keep_place`
     three times, changing only the right document:
     - Maximized, it's 3000 tall. Pairs 1 to 3 are side by side at 1000–2000, and pair 4 is 2000–3000.
     - Half as wide, it's 4000 tall. Pairs 1 and 2 are 1000–2000, 3 is 2000–3000 and 4 is 3000–4000.
     - Then give the first layout.
   - Right: both panes are back at 2500, by rule 12, as they are if either wider layout is left out.
   - Did: both end at 3250, in the next picture. NOTES.md limits rule 12 for a place at a discarded pair's
     edge, but this one is taken between pairs 1 and 4, which are always kept. Its rule on new pairs
     between the leader's edges allows this, but isn't given as a limit of rule 12.

### Gaps for the owner to decide
README.md or NOTES.md names or allows each of these, but each could hurt a user.

1. **In a diff, the lines between a deletion and an addition are never on both screens.** Take blocks
   (2000, 2000), (2000, 0), (60, 60), (0, 3000), (2000, 2000). In step, no offset of either leader shows any
   of the 60 in both panes. From left 1800 to 3800 the right waits at 2400, inside its own addition, and
   the place of the deletion is 400 above its top.
2. **Swapping two sections can lose the one that's being read.** On A at left 1500, move block 2 above
   block 1, with the list 0, 2, 1, 3. The left goes to 1000, though its text is now at 2500. From left 2500
   the same swap keeps the place. NOTES.md promises no choice among equally large sets of survivors.
3. **If the viewport's top is in a margin, a block added there pushes the text off the screen.** Left
   0–1000 and 1000–4000 are paired with right 0–1000 and 1020–4020. At right 1010, the second pair starts
   10 below the top. A new pair, left 1000–2000 with right 1020–3020, moves it to 2000 and 3040. The right
   goes to 2020, halfway down the new pair, where 3030 would have kept the screen still.
4. **A resize that discards a pair does lose the place,** which the first review couldn't show. With bug
   3's layouts in the order of a drag (half, maximized, half, first), both panes go from 2500 to 3000.
5. **A pane that snaps to lines can lose its user's first line,** even if it answers every command. With one
   block of (4000, 4000), lines of 20 and a tolerance of 19: left 20, left 39, and right 20 again in answer.
   The user's right 40 is then ignored, unless `idle` was called.
6. **Places in a tall pair can be further apart than NOTES.md's "almost half a viewport".** With one block
   of (10000, 30000), left 200 puts the right at 616. The source's middle line is at 1200 there, which is
   384 from the middle and off the screen.
7. **`bands` isn't bounded by the viewport.** With a pair for each of 100,000 deleted rows, every scroll
   through them returned about 100,000 bands to draw, in viewports of 40. Each call took 0.2 ms.
