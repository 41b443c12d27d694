# Notes

## Open questions
- **Which rule gives way when there's no room to glide?** Rule 5 does, to rules 2 and 4, in two cases.
  Documents that share less than half a viewport pass all of the follower's own sections in what they
  do share, which may be one row. And a follower that's out of step when the user switches panes
  just beside an end has only the way to that end to catch up. The first could be smoothed by not
  waiting, as when they share nothing, but the brief asks for the wait.
- **What if the user scrolls to within the tolerance of a command that's still unanswered?** Reports
  carry only offsets, so that looks just like its echo, and is taken for it. The pane takes the lead
  at its next move instead, which may be a real echo of that command or an earlier one. It's the one
  gap in rule 3, and needs the user to have scrolled that pane. If that move was to an end, the other
  pane doesn't come along. The end of a document that has shrunk is awaited as a command is.
- **Which rule gives way when waiting would miss an end?** Waiting does. A follower that a change of
  lead has left behind moves during the leader's last half viewport, even in a section that it
  lacks. If it lacks all of the leader's document, the two scroll in proportion.
- **What is "a section that it lacks"?** Here, a stretch that has no height in the follower: a pair
  with an empty region, or the gap between two pairs that touch on that side. If the follower has a
  margin there, it creeps through the margin.
- **Can one pane's reports arrive out of order?** We assume not. They may be late by any time,
  repeated, or merged into the latest one.
- **Do pairs that overlap or nest count as crossing?** Here they do, since they give one place two
  matches.

## Rules that must always hold
1. Scrolling the leader down never moves the follower up, nor the reverse, even just after I switch
   panes.
2. When I reach the top or the bottom, both panes are exactly there.
3. An echo of a commanded scroll never takes the lead, however late it comes.
4. The follower waits while a section that it lacks goes by.
5. The follower doesn't jump, either over a section that only it has or when I switch panes.
6. Away from those sections, matching places are shown together.
7. Bands never cross, and no more pairs are discarded than have to be.

## Other rules
- Among equally large sets of pairs that don't cross, no particular one is promised.
- A row that rounds to no scrolling in the leader, but not in the follower, is a sudden stretch. So
  with a pair for each row, the panes may be a few rows apart within a viewport of an end.
- A command that lands after its pane has taken the lead really moves it, so the follower follows.
- A report that repeats its pane's last one is no move, even if the user undid a command in between.
