# Notes

## Rules that must always hold
1. Scrolling the leader down never moves the follower up, nor the reverse, even just after I switch
   panes.
2. When I reach the top or the bottom, both panes are exactly there.
3. An echo of a commanded scroll never takes the lead, however late it comes.
4. The follower waits while a section that it lacks goes by.
5. The follower doesn't jump, either over a section that only it has or when I switch panes.
6. Away from those sections, matching places are shown together.
7. Bands never cross, and no more pairs are discarded than have to be.
8. Once I've said that a pane is idle, nothing from before can hide its user's next move, and the echo
   of a later command still never leads.
9. Measuring again, with nothing changed, moves nothing.
10. Rounding alone never pulls matching rows visibly apart.

Where they clash, exact ends (2) outrank waiting (4), and both outrank the glide (5).

## Other rules
- Only a pair's edges line up, however tall it is. Places inside a tall one can be almost half a
  viewport apart.
- A section that a pane lacks has no height there. If the follower has a margin in its place, it
  creeps through the margin.
- A pane's reports arrive in order. One that's out of order may take the lead.
- Pairs that overlap or nest count as crossing, since they give one place two matches.
- A host stops a pane at its new end by itself.
- There's no call to mark a report as the user's. So until its pane is said to be idle, a move onto an
  unanswered command counts as its echo, which limits rules 2 and 3.
- Among equally large sets of pairs that don't cross, no particular one is promised.
- Pairs are counted and not measured, so two short ones are kept over a tall one that crosses them.
- The same pairs in another order are an unchanged layout, though bands then give their new indexes.
  A change to a discarded pair makes it another layout.
- "Beyond an end" goes by the layout when a report arrives. So an echo that overstates the bottom by
  more than the tolerance, and arrives after its document has grown, looks like the user's move.
- A command that lands after its pane has taken the lead really moves it, so the follower follows.
- A report that repeats its pane's last one is no move, even if the user undid a command in between.
