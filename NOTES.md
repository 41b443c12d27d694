# Notes

## Rules that must always hold
1. Scrolling the leader down never moves the follower up, nor the reverse, even just after I switch
   panes.
2. When I reach the top or the bottom, both panes are exactly there.
3. An echo of a commanded scroll never takes the lead, however late it comes.
4. The follower waits while a section that it lacks goes by.
5. The follower doesn't jump, either over a section that only it has or when I switch panes.
6. Away from those sections, matching places are shown together.
7. Bands never cross, and no more pairs are discarded than have to be.
8. Once I've said that a pane is idle, nothing from before can hide its user's next move, and the echo
   of a later command still never leads.
9. Measuring again, with nothing changed, moves nothing.
10. Rounding alone never pulls matching rows visibly apart.
11. With `keep_place`, a change above the surviving pair at the leader's top never moves it on screen,
    unless I name a pane or an end prevents it.
12. If I resize by `keep_place`, however often, and go back without scrolling, both panes are exactly
    where they were, whichever pairs were discarded or folded on the way.
13. No report that such a change causes takes the lead or loses my place, however late it comes.
14. Going to a pair brings its top into view in both panes, whenever that can be done.
15. Going to the same pair again, with the same margin and nothing else done in between, moves nothing.
16. When I keep my place and name no pane, a pane that couldn't scroll never makes the other lose its
    place.
17. No offset that I ask about stops my program.
18. When I switch from one pane to the other, and name neither, a pane with no place of its own opens at
    the text that I was reading.
19. If I switch and then switch back, with nothing else done, I'm exactly where I was.

Where they clash, exact ends (2) outrank waiting (4), and both outrank the glide (5). Exact ends
also outrank a follower's own place, and going to a pair (14). Going to a pair lines up its tops, so
other places may not be together (6) until I scroll on. Going back (12) outranks keeping the pair at
the top still (11). It also outranks switching back (19), which it only clashes with if pairs have traded
places.

Rules 1 to 3, 5, 6, 11, 13, 14 and 18 hold but for the cases under "Limits" in README.md, which also
explains the terms that are used here.

## Other rules
- Pairs are counted and not measured, so two short ones are kept over a tall one that crosses them. Among
  equally large sets, no particular one is promised, either of pairs to keep or of survivors.
- A change to a discarded pair makes it another layout. The same pairs in another order don't, though bands
  then give their new indexes, and `keep_place` needs a list that says where each one was.
- Pairs that are folded together have no order to change, and `set_layout` can't tell them apart. If it's
  given them in another order while my place is inside one, unfolding may take me into another.
- If the follower has a margin where it lacks a section, it creeps through the margin instead of waiting.
- "Beyond an end" goes by the layout when a report arrives. So an echo that overstates the bottom by
  more than the tolerance, and arrives after its document has grown, looks like the user's move.
- A report that repeats its pane's last one is no move, even if the user undid a command in between.
- A command that lands after I've scrolled its pane really moves it, so the follower follows. But its echo
  is no move if `keep_place` has been given a change since, or I've gone to a pair.
- If I type in the pane that was following, the old leader is put in step if it's already in step with the
  named pane, or if the panes were in step and it's within one unit of that pane's scrolling of being so.
  Otherwise it keeps its own place, so that it doesn't jump over a section (rule 5).
- If a new pair comes between the two edges of the follower's place, that keeps its first two, unless it's
  the only pane that can scroll and none is named.
- If neither pane could scroll, and the leader now can, one with no place is put in step with one that
  has a place. If both have one, the leader goes to its own, and the follower does as it usually does.
- For rule 12, the pairs may be in another order when I go back. But pairs that trade places in a first
  resize have moved.
- For rule 19, either switch may be in two steps, and I may measure again in between. But if I give
  `set_layout` the pairs in another order, switching back may only go by the places.
