# Notes

## Rules that must always hold
1. Scrolling the leader down never moves the follower up, nor the reverse, even just after I switch
   panes.
2. When I reach the top or the bottom, both panes are exactly there.
3. An echo of a commanded scroll never takes the lead, however late it comes.
4. The follower waits while a section that it lacks goes by.
5. The follower doesn't jump, either over a section that only it has or when I switch panes.
6. Away from those sections, matching places are shown together.
7. Bands never cross, and no more pairs are discarded than have to be.
8. Once I've said that a pane is idle, nothing from before can hide its user's next move, and the echo
   of a later command still never leads.
9. Measuring again, with nothing changed, moves nothing.
10. Rounding alone never pulls matching rows visibly apart.
11. With `keep_place`, a change above the surviving pair at the leader's top never moves it on screen,
    unless I name a pane or an end prevents it.
12. If I resize by `keep_place`, however often, and go back without scrolling, both panes are exactly
    where they were, whichever pairs were discarded or folded on the way.
13. No report that such a change causes takes the lead or loses my place, however late it comes.
14. Going to a pair brings its top into view in both panes, whenever that can be done.
15. Going to the same pair again, with the same margin and nothing else done in between, moves nothing.
16. When I keep my place and name no pane, a pane that couldn't scroll never makes the other lose its
    place.
17. No offset that I ask about stops my program.
18. When I switch from one pane to the other, and name neither, a pane with no place of its own opens at
    the text that I was reading.
19. If I switch and then switch back, with nothing else done, I'm exactly where I was.

Where they clash, exact ends (2) outrank waiting (4), and both outrank the glide (5). Exact ends
also outrank a follower's own place, and going to a pair (14). Going to a pair lines up its tops, so
other places may not be together (6) until I scroll on. Going back (12) outranks keeping the pair at
the top still (11). It also outranks switching back (19), which it only clashes with if pairs have traded
places.

## Other rules
- Only a pair's edges line up, however tall it is. Inside a tall one, the match of one pane's middle
  line can be off the other's screen, which limits rule 6.
- A few shared lines between a long deletion and a long addition may never be on both screens at once.
- A section that a pane lacks has no height there. If the follower has a margin in its place, it
  creeps through the margin.
- A pane's reports arrive in order. One that's out of order may take the lead.
- Pairs that overlap or nest count as crossing, since they give one place two matches.
- A host stops a pane at its new end by itself.
- There's no call to mark a report as the user's. So until its pane is said to be idle, a move onto an
  unanswered command counts as its echo, which limits rules 2, 3, 13 and 14.
- If an echo is merged into my next move, that move counts from the pane's last report. So the other pane
  may jump, even against my direction, which limits rules 1 and 5.
- A pane that misses its command within the tolerance counts as there. That can hide a pair's top by as
  much, or move the follower the wrong way at my next small move, which limits rules 1 and 14.
- Among equally large sets of pairs that don't cross, no particular one is promised. Nor is one among
  equally large sets of survivors that have kept their order. So swapping two sections may lose the one
  that I'm reading.
- Pairs that have no height in either pane, and are at the same place, have no order to change.
- `set_layout` can't tell such pairs apart. If it's given them in another order while my place is inside
  one, unfolding may take me into another.
- If I go back after a pair has traded places with one in a fold, a place that went by only some of that
  fold's pairs is taken afresh.
- Pairs are counted and not measured, so two short ones are kept over a tall one that crosses them.
- The same pairs in another order are an unchanged layout, though bands then give their new indexes.
  For `keep_place`, the list has to say where each one was. A change to a discarded pair makes it
  another layout.
- A resize that discards a pair removes it. A place at its edge is then taken afresh, until I go back.
- Only the measurements from before the first resize count for rule 12, and not those on the way. Their
  pairs may be in another order by then. But pairs that trade places in a first resize have moved.
- "Beyond an end" goes by the layout when a report arrives. So an echo that overstates the bottom by
  more than the tolerance, and arrives after its document has grown, looks like the user's move.
- A command that lands after I've scrolled its pane really moves it, so the follower follows, unless
  `keep_place` has been given a change since, or I've gone to a pair.
- A report that repeats its pane's last one is no move, even if the user undid a command in between.
- My move counts from where the leader was sent. So if I scroll before a command from `keep_place` or
  `go_to` lands, the follower may jump, even against my direction, which limits rules 1 and 5.
- If I type in the pane that was following, the old leader is put in step if it's on the named pane's
  route, or if the panes were in step and it's within one unit's scrolling of that route. Otherwise it
  keeps its own place, so that it doesn't jump over a section (rule 5).
- Naming a pane doesn't give it the lead if the measurements haven't changed.
- `keep_place` overrules an older command that the leader still owes, and its echo is no move.
- If I overtake a command, and then type in its pane before it lands, its echo is no move. The panes
  are then apart until I scroll or go to a pair.
- If a new pair comes between the two edges of the leader's place, that goes by the nearest surviving
  edges from then on. The follower's keeps its first two, unless it's the only pane that can scroll and
  none is named.
- A pane that's shown again, and still has a place, goes there if it leads or is shown alone. Otherwise
  it's put in step if it was so. The other pane keeps its own place, so after a hidden leader is shown at
  a new size, the two may be out of step until I scroll, which limits rule 6.
- A pane that opened at the other's place keeps that share of the way, and not the offset where it opened.
- If I switch in two steps, and the second removes or discards my pair, the pane opens at its top, which
  limits rule 18.
- For rule 19, either switch may be in two steps, and I may measure again in between. But if I give
  `set_layout` the pairs in another order, switching back may only go by the places.
- If neither pane could scroll, and the leader now can, one with no place is put in step with one that
  has a place. If both have one, the leader goes to its own, and the follower does as it usually does.
- If a place's two edges close up, it stays between them, which limits rule 11. So if I delete the pair
  that I'm reading and undo that, I'm back inside it. If I add another pair there, I'm inside that.
- If my pane's top is in a gap between pairs, a pair that's added in the gap takes my place into it.
  Rule 11 doesn't cover the pair just below.
- If going to a pair would put one pane at its top and the other at its bottom, one stops a unit short,
  as rule 2 needs: the one at its top, unless that would hide the pair's top. That only limits rule 14
  for a pair that starts at the very top of one document and within a unit of the other's bottom.
- Going to a pair counts as scrolling for rule 12, even if neither pane has to move.
