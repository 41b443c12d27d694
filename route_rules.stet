// The terms that a Route's claims use, and the rules about more than one of its answers.
part of route

// Whether the stops start at the two tops, and never go back on either side.
internal spec fn are_in_order(stops: [Stop]) -> Bool {
  stops.first() == Stop { leader: 0, follower: 0, follower_distance: 0 }
    and every j, stop in stops {
      every i in 0..j {
        stops[i].leader <= stop.leader
          and stops[i].follower <= stop.follower
          and stops[i].follower_distance <= stop.follower_distance
          and (stops[i].follower_distance < stop.follower_distance
            or stops[i].follower == stop.follower)
      }
    }
}

// The leader's progress at a stop.
spec fn progress_to(stops: [Stop], i: Int) -> Int {
  require 0 <= i < stops.size

  claim if are_in_order(stops) { 0 <= result <= stops[i].leader }

  if i == 0 { return 0 }
  is_lacking = stops[i].follower_distance == stops[i - 1].follower_distance
  progress_to(stops, i - 1) + if is_lacking { 0 } else { stops[i].leader - stops[i - 1].leader }
}

// Whether the follower would go too fast, for less than a glide, on the way to a stop. If the
// leader scrolls less than the stretch's height, one more unit may have been rounded away.
spec fn is_sudden(stops: [Stop], glide: Int, i: Int) -> Bool {
  require 0 < i < stops.size

  run = stops[i].leader - stops[i - 1].leader
  unrounded = if run < stops[i].leader_distance - stops[i - 1].leader_distance {
    run + 1
  } else {
    run
  }

  run < glide and stops[i].follower - stops[i - 1].follower > 4 * unrounded
}

// How far short of a stop the follower falls at four times the leader's pace, if it began the
// stretch owing some distance. A sudden stretch adds nothing to that, and a long one has no top
// speed.
spec fn shortfall(stops: [Stop], glide: Int, i: Int, owed: Int) -> Int {
  require 0 < i < stops.size

  gain = progress_to(stops, i) - progress_to(stops, i - 1)
  rise = if is_sudden(stops, glide, i) { 0 } else { stops[i].follower - stops[i - 1].follower }
  if gain >= glide { 0 } else { max(owed + rise - 4 * gain, 0) }
}

// As much of that as rounding can account for is left to the next stretch.
spec fn owed_after(stops: [Stop], glide: Int, i: Int) -> Int {
  require 0 <= i < stops.size

  claim 0 <= result <= 4
  claim if are_in_order(stops) { result <= stops[i].follower }

  if i == 0 or not stops[i].is_rounded { return 0 }
  min(shortfall(stops, glide, i, owed_after(stops, glide, i - 1)), 4)
}

internal spec fn Route.owed_at(self, stop: Int) -> Int {
  require 0 <= stop < @stops.size

  owed_after(@stops, @glide, stop)
}

// The follower glides over the rest of it, and over all of a sudden stretch.
spec fn glided(stops: [Stop], glide: Int, i: Int) -> Int {
  require 0 < i < stops.size

  claim if are_in_order(stops) { 0 <= result <= stops[i].follower }

  rest = shortfall(stops, glide, i, owed_after(stops, glide, i - 1)) - owed_after(stops, glide, i)
  rest + if is_sudden(stops, glide, i) { stops[i].follower - stops[i - 1].follower } else { 0 }
}

// Whether a stretch has any part within a glide of some progress.
spec fn is_near(stops: [Stop], glide: Int, i: Int, progress: Int) -> Bool {
  require 0 < i < stops.size

  progress_to(stops, i - 1) - glide <= progress <= progress_to(stops, i) + glide
}

// Whether the follower glides over anything within a glide of a stop, not counting waits.
internal spec fn Route.is_gliding_at(self, stop: Int) -> Bool {
  require 0 <= stop < @stops.size

  any i in 1..@stops.size {
    glided(@stops, @glide, i) > 0 and is_near(@stops, @glide, i, progress_to(@stops, stop))
  }
}

// Away from its glides, a follower that's in step is at each stop, but for what it owes.
internal proof fn meets_stop(route: Route, stop: Int) {
  require share_anything(route.stops)
    and 0 <= stop < route.stops.size
    and not route.is_gliding_at(stop)

  claim route.aligned(route.stops[stop].leader) == route.stops[stop].follower - route.owed_at(stop)

  (stops, last) = (route.stops, route.stops.size - 1)
  progress = route.progress.points[stop].y
  steps_around(stops, route.glide, stop, last)
  steps_add_up(stops, route.glide, last)
  level_away_from_steps(
    route.ramps,
    steps_to(stops, route.glide, last),
    min(route.glide, route.ramps.end().x),
    progress,
  )
}

// The most that a follower that's in step may move for one unit of its leader's, from `offset`.
// That's the pace of the stretch up to `stop`, and a glide's share of what it glides over
// nearby. If the two share less than a glide in all, that's all there is to spread those over.
internal spec fn Route.top_speed(self, stop: Int, offset: Pixels) -> Int {
  require share_anything(@stops) and 0 < stop < @stops.size and offset <= @end.leader

  (run, rise) = (
    @stops[stop].leader - @stops[stop - 1].leader,
    @stops[stop].follower - @stops[stop - 1].follower,
  )
  pace = if run >= @glide { (@owed_at(stop - 1) + rise + run - 1) / run } else { 4 }
  width = min(@glide, progress_to(@stops, @stops.size - 1))
  pace + (glided_near(@stops, @glide, @progress.at(offset), @stops.size - 1) + width - 1) / width
}

// What the follower glides over in those stretches, up to a stop, that are near some progress.
spec fn glided_near(stops: [Stop], glide: Int, progress: Int, i: Int) -> Int {
  require 0 <= i < stops.size

  claim if are_in_order(stops) { result >= 0 }

  if i == 0 { return 0 }
  glided_near(stops, glide, progress, i - 1)
    + if is_near(stops, glide, i, progress) { glided(stops, glide, i) } else { 0 }
}

internal proof fn keeps_to_top_speed(route: Route, stop: Int, offset: Pixels) {
  require share_anything(route.stops) and 0 < stop < route.stops.size
  require route.stops[stop - 1].leader <= offset < route.stops[stop].leader

  claim 0 <= route.aligned(offset + 1) - route.aligned(offset) <= route.top_speed(stop, offset)

  (stops, glide, last) = (route.stops, route.glide, route.stops.size - 1)
  (run, rise) =
    (stops[stop].leader - stops[stop - 1].leader, stops[stop].follower - stops[stop - 1].follower)
  progress = route.progress.at(offset)
  width = min(glide, route.ramps.end().x)
  near = glided_near(stops, glide, progress, last)
  aligned_never_falls(route, offset, offset + 1)
  progress_steps(route, stop, offset)
  if route.progress.at(offset + 1) > progress {
    climbs_by_slope(route.steady, stop, progress)
    steady = route.steady.at(progress + 1) - route.steady.at(progress)
    due = route.owed_at(stop - 1) + rise
    paced = route.steady.points[stop].y - route.steady.points[stop - 1].y
    prove paced <= if run >= glide { due } else { 4 * run }
    prove (steady - 1) * run < paced
    prove steady <= if run >= glide { (due + run - 1) / run } else { 4 }
    steps_add_up(stops, glide, last)
    climbs_gently(route.ramps, steps_to(stops, glide, last), width, progress)
    near_steps(stops, glide, width, progress, last)
    prove route.ramps.at(progress + 1) - route.ramps.at(progress) <= (near + width - 1) / width
  }
}

internal proof fn keeps_in_proportion(route: Route, offset: Pixels) {
  require not share_anything(route.stops) and 0 < route.end.leader and offset <= route.end.leader

  claim route.aligned(offset) == offset * route.end.follower / route.end.leader

  prove route.progress.at(offset) == offset
}

// Whether the leader scrolls through any stretch that the follower has too.
internal spec fn share_anything(stops: [Stop]) -> Bool {
  any i in 1..stops.size {
    stops[i].leader > stops[i - 1].leader
      and stops[i].follower_distance > stops[i - 1].follower_distance
  }
}

// Whether the follower lacks everything between two of the leader's offsets.
internal spec fn Route.waits(self, a: Pixels, b: Pixels) -> Bool {
  max(a, b) <= @end.leader and @progress.at(a) == @progress.at(b)
}

// The follower waits for every move between two stops that are the same distance down it.
internal proof fn waits_between(route: Route, upper: Int, lower: Int, from: Pixels, to: Pixels) {
  require share_anything(route.stops) and 0 <= upper <= lower < route.stops.size
  require route.stops[upper].follower_distance == route.stops[lower].follower_distance
  require route.stops[upper].leader <= min(from, to) and max(from, to) <= route.stops[lower].leader

  claim route.waits(from, to)

  makes_no_progress(route.stops, upper, lower)
}

// How far a follower is behind its route. It's negative if the follower is ahead.
spec fn Route.lag(self, follower: Follower, leader: Pixels, is_down: Bool) -> Int {
  require leader <= @end.leader

  if is_down { @aligned(leader) - follower.offset } else { follower.offset - @aligned(leader) }
}

// A follower never gets further out of step. One that's left ahead has held still, and one that's
// left behind has spent all the progress of this move, which it can do for less than a glide.
internal spec fn Route.comes_into_step(
  self,
  before: Follower,
  after: Follower,
  from: Pixels,
  to: Pixels,
) -> Bool {
  require max(from, to) <= @end.leader

  lag = @lag(after, to, to > from)
  progress = (@progress.at(to) - @progress.at(from)).abs()
  lag.abs() <= (before.offset - @aligned(from)).abs()
    and (lag >= 0 or after.offset == before.offset)
    and (lag <= 0 or before.spent + progress == after.spent < @glide)
}

// A follower that's behind makes up only this move's share of its lag, out of the rest of its glide
// or the way to the end, whichever is shorter. It leaves no more than their share to later moves.
// For a lag of up to four, each unit's share may be rounded up.
internal spec fn Route.catches_up_evenly(
  self,
  before: Follower,
  after: Follower,
  from: Pixels,
  to: Pixels,
) -> Bool {
  require max(from, to) <= @end.leader

  room = if to > from { @end.leader - from } else { from }
  (lag, lag_left) = (@lag(before, from, to > from), @lag(after, to, to > from))
  if lag > 0 {
    lag_left >= 0
      and ((lag - lag_left - 1) * min(@glide - before.spent, room) < lag * (to - from).abs()
        or (lag <= 4 and lag - lag_left <= (to - from).abs()))
      and lag_left * (@glide - before.spent) <= lag * (@glide - after.spent)
  } else {
    lag_left <= 0
  }
}

// Only a follower that's out of step near an end may move in a section that it lacks.
internal spec fn Route.can_wait(self, follower: Pixels, from: Pixels, to: Pixels) -> Bool {
  require from <= @end.leader

  room = if to > from { @end.leader - to } else { to }
  follower == @aligned(from) or room >= @glide
}
