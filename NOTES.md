# Notes

## Open questions
- **Which rule gives way when there's no room to glide?** Rule 5 does, to rules 2 and 4, in two cases.
  Documents that share less than half a viewport pass all of the follower's own sections in what they
  do share, which may be one row. And a follower that's out of step when the user switches panes
  just beside an end has only the way to that end to catch up. The first could be smoothed by not
  waiting, as when they share nothing, but the brief asks for the wait. The second needs only some
  front matter: with 2,000 pixels of it, the source can move 200 for each pixel of the preview's.
- **Should rows line up more closely near an end?** A row that rounds to no scrolling in the leader,
  but not in the follower, is a sudden stretch. So with a pair for each row, the panes can be an eighth
  of a viewport apart there, against rule 6. One pair for each run of equal rows avoids it.
- **Should places inside a tall pair line up?** Only its edges do. If one edge is where the reading
  line slides, places far from that end can be almost half a viewport apart. More stops would line
  them up, but the panes would no longer move in proportion between two landmarks.
- **Which rule gives way when waiting would miss an end?** Waiting does. A follower that a change of
  lead has left behind moves during the leader's last half viewport, even in a section that it
  lacks. If it lacks all of the leader's document, the two scroll in proportion.
- **What is "a section that it lacks"?** Here, a stretch that has no height in the follower: a pair
  with an empty region, or the gap between two pairs that touch on that side. If the follower has a
  margin there, it creeps through the margin.
- **Can one pane's reports arrive out of order?** We assume not. They may be late by any time,
  repeated, or merged into the latest one.
- **Do pairs that overlap or nest count as crossing?** Here they do, since they give one place two
  matches.

## Rules that must always hold
1. Scrolling the leader down never moves the follower up, nor the reverse, even just after I switch
   panes.
2. When I reach the top or the bottom, both panes are exactly there.
3. An echo of a commanded scroll never takes the lead, however late it comes.
4. The follower waits while a section that it lacks goes by.
5. The follower doesn't jump, either over a section that only it has or when I switch panes.
6. Away from those sections, matching places are shown together.
7. Bands never cross, and no more pairs are discarded than have to be.
8. Once I've said that a pane is idle, nothing from before can hide its user's next move, and the echo
   of a later command still never leads.
9. Measuring again, with nothing changed, moves nothing.

## Other rules
- Among equally large sets of pairs that don't cross, no particular one is promised.
- Pairs are counted and not measured, so two short ones are kept over a tall one that crosses them.
- The same pairs in another order are an unchanged layout, though bands then give their new indexes.
  A change to a discarded pair makes it another layout.
- "Beyond an end" goes by the layout when a report arrives. So an echo that overstates the bottom by
  more than the tolerance, and arrives after its document has grown, looks like the user's move.
- A command that lands after its pane has taken the lead really moves it, so the follower follows.
- A report that repeats its pane's last one is no move, even if the user undid a command in between.
