# Reviews

## 2027-01-08, at bc59475
**Tried,** from a separate project: README.md's examples, the gaps below, empty documents, sizes up to
2^56, extreme indexes and offsets, and a million pairs that are equal, empty, nested or all crossing
(each under a second). 200,000 random sessions with prompt panes mixed scrolls, `go_to`, edits, typing,
resizes and shuffled lists, and checked NOTES.md's rules 1 to 3, 9, 11, 12, 14 and 15. They found bug 2
and gap 3. A million sessions that skipped gap 3, on a scratch copy, failed only with folded pairs, as in
bug 2. No real UI toolkit was tried.

Below, viewports are 400, the tolerance is 1 and commands are reported at once, unless it says otherwise.
"Left 500" is a report. Blocks are touching pairs that fill both documents, given by their left and right
heights. Layout A is four blocks of (1000, 2000).

### Bugs
1. **After going to a heading, a small edit or resize throws the preview to its top.**
   - Input: three blocks of (130, 2000), so the source just fits. `go_to(2)` sends the right to 4000.
     Then call `keep_place` with the last block at (150, 2020), or else with viewports of 380.
   - Right: the preview stays at 4000. Nobody scrolled, nothing above the heading changed, and the call
     is there to keep the user's place. It does stay through that resize if the user scrolled to 4000.
   - Did: it commands the right to 0. README.md's rules for who leads and for a leader at an end allow
     this between them, but it isn't named as a limit, and I can't see an owner wanting it.
2. **Unfolding two sections and folding them again loses the place, if the pairs aren't listed from top
   to bottom.**
   - Input: both documents are alike. Folded, they're 3000 tall, and pairs 0 and 1 are both 1000–1000.
     Unfolded, they're 7000 tall, pair 0 is 3000–5000 and pair 1 is 1000–3000. Start folded, with left
     500. Call `keep_place` three times: folded with viewports of 390, unfolded, and the first layout.
   - Right: both panes stay at 500, as they do with the two pairs listed the other way. Pairs may come
     in any order, and rule 12 says that going back is exact. No pair is new, removed or discarded.
   - Did: unfolding commands both to 1500, and going back commands both to 1000. From left 1500 they
     go to 4000 and 1000, where 5500 and 1500 are right.
3. **`layout.bands` panics on the offset of a pane that bounces past its top.**
   - Input: `layout.bands(-5, 0)` on A, with the -5 read at run time.
   - Right: the bands. README.md says that it answers "for any offsets". `follower_offset` and
     `scrolled` take the same -5, and `bands` takes an offset past the bottom.
   - Did: the caller compiles, and stops at that call with "not a valid Size".

### Gaps for the owner to decide
README.md or NOTES.md names or allows each of these, but each could hurt a user.

1. **Exact ends undo `go_to` for the first and last headings,** even with no scrolling.
   - Blocks (1000, 2000), (100, 2000): `go_to(1)` puts the right at 2000. Typing in the left, which makes
     the last block (100, 2020), throws it to 3620. Typing on, to (120, 2040), throws it back to 2000.
     Left 699 and left 700, in place of the typing, move it 1600 in one unit.
   - Blocks (1000, 2000), (410, 2000): after `go_to(1)`, `keep_place` with viewports of 410 takes the
     right from 2000 to 3590.
   - Blocks (40, 2000), (1000, 100): after `go_to(1, margin: 50)`, a rewrap of the first to (20, 2000)
     takes the right from 1700 to 0.
2. **One coasting report hides the heading again,** which is the ticket's own complaint. On A: left 500,
   `go_to(2)`, then right 4000, left 510 and left 2000. The right goes to 1147, and rests at 4200, with
   the heading 200 above its top. `set_layout` with the last block one unit taller also leaves it at 4200.
3. **A change above the pair at the top can move it (rule 11),** and not just by an undo. On A at left
   1500, delete block 1, which brings block 2 to the top. Then add an unrelated (3000, 3000) there. The
   left goes to 2500, halfway down the new block, and not to 4000. README.md doesn't name this limit.
4. **`go_to` can leave a pane far away, however often it's pressed,** until `idle` is called. On A at
   pair 2, go to 0 and to 2, with the reports merged away. The user's left 0 is taken for an echo, and
   `go_to(2)` then commands nothing. The same happens if the user undoes `go_to`'s command before it's
   reported.
5. **At opposite ends a whole pair can stay hidden** (NOTES.md's open question). With 100 rows in
   viewports of 24, going to left 99–100 with right 0–1 commands the left to 75, where 76 would show it.
6. **A miss within the tolerance can show.** On A, panes that land at 2001 and 4001 hide pair 2's top by
   a unit, and going again sends nothing. With a tolerance of 3, a leader that `keep_place` sent to 3000
   lands at 2997. Scrolling it down to 2998 moves the follower up by 2, against rule 1.
7. **A chapter can't be gone to if its sections are pairs too.** It's discarded for containing them, so
   an outline has to pair each heading's own line and not its whole section.
8. **A pane that stops reporting makes a long resize slow.** With a preview that shrinks at each step and
   never answers, 1,000 calls of `keep_place` on two pairs took 0.1 s, and 2,000 took 1.2 s. With answers
   they took 1 ms. README.md's cost for `keep_place` counts only the pairs.

These older limits were as described. A report out of order, or after too early an `idle`, takes the lead.
A late command left a pane that was typed in 500 from its offset. Documents that share 20 units jump 262
in one. I couldn't lose a place by a resize that discards a pair, in two tries.
