// Where the follower goes as one pane leads.
import ./curve { Curve, Step, never_falls }
import ./geometry { Pixels, share }

// A short stretch would look like a jump if the follower went more than this many times as fast as
// the leader there.
const steady_speed = 4

// Two offsets that correspond, and the place in the follower's document that they're for. Only that
// place shows whether the follower lacks a stretch, since a short one may round to no scrolling.
internal data Stop { leader: Pixels, follower: Pixels, place: Pixels }

// The follower's offset depends only on the leader's *progress*, which is its offset less the
// sections that the follower lacks. So no ramp can reach into a section where the follower waits.
internal type Route {
  internal readonly stops: ProofOnly<List<Stop>>,
  internal readonly end: Stop,
  internal readonly glide: Pixels,  // How much of the leader's scrolling a jump is spread over.
  progress: Curve,  // From the leader's offset to its progress.
  steady: Curve,  // From progress to the part of the follower's offset that keeps pace.
  ramps: Curve,  // From progress to the rest, which would otherwise be jumps.
}
  where glide > 0
    and progress.end().x == end.leader
    and steady.end().x == progress.end().y
    and ramps.end().x == progress.end().y
    and steady.end().y + ramps.end().y == if end.leader > 0 { end.follower } else { 0 }
  claim are_in_order(@stops) and @stops.last() == @end
  claim if share_anything(@stops) {
    @progress.points.size == @stops.size and every i, point in @progress.points {
      point.x == @stops[i].leader and point.y == progress_to(@stops, i)
    }
  }

// Whether the stops start at the two tops, and never go back on either side.
internal spec fn are_in_order(stops: [Stop]) -> Bool {
  stops.first() == Stop { leader: 0, follower: 0, place: 0 } and every j, stop in stops {
    every i in 0..j {
      stops[i].leader <= stop.leader
        and stops[i].follower <= stop.follower
        and stops[i].place <= stop.place
        and (stops[i].place < stop.place or stops[i].follower == stop.follower)
    }
  }
}

// The leader's progress at a stop.
spec fn progress_to(stops: [Stop], i: Int) -> Int {
  require 0 <= i < stops.size

  if i == 0 { return 0 }
  is_lacking = stops[i].place == stops[i - 1].place
  progress_to(stops, i - 1) + if is_lacking { 0 } else { stops[i].leader - stops[i - 1].leader }
}

// The last stop is at the two bottoms.
internal fn Route.new(stops: [Stop], glide: Pixels) -> Route {
  require stops.size > 0 and glide > 0

  proved require are_in_order(stops)
  claim result.stops == stops and result.glide == glide

  end = stops[stops.size - 1]
  var progress = Curve(), steady = Curve(), steps = List<Step>()

  // A follower that waited all the way would have to jump at the end, so it keeps in proportion.
  if not ever_move_together(stops) {
    progress.extend(end.leader, end.leader)
    if end.leader > 0 { steady.extend(end.leader, end.follower) }
    ramps = Curve.of_ramps([], glide, end.leader)
    return Route { stops: proof_only(stops), end, glide, progress, steady, ramps }
  }

  for i in 1..stops.size {
    invariant progress.points.size == i
    invariant every k, point in progress.points {
      point.x == stops[k].leader and point.y == progress_to(stops, k)
    }

    invariant steady.points.size == i and steady.end().x == progress.end().y <= progress.end().x
    invariant steady.end().y + steps.sum(step => step.rise) == stops[i - 1].follower
    invariant every k in 1..i {
      if stops[k].leader > stops[k - 1].leader and stops[k].place > stops[k - 1].place {
        progress.end().y > 0
      }
    }

    run = stops[i].leader - stops[i - 1].leader
    rise = stops[i].follower - stops[i - 1].follower
    gain = if stops[i].place == stops[i - 1].place { 0 } else { run }
    is_sudden = run < glide and rise > steady_speed * run
    if is_sudden { steps.push(Step { x: progress.end().y + run / 2, rise }) }
    progress.extend(run, gain)
    steady.extend(gain, if is_sudden { 0 } else { rise })
  }

  ramps = Curve.of_ramps(steps, glide, progress.end().y)
  Route { stops: proof_only(stops), end, glide, progress, steady, ramps }
}

fn ever_move_together(stops: [Stop]) -> Bool {
  claim result == share_anything(stops)

  for i in 1..stops.size {
    if stops[i - 1].leader < stops[i].leader and stops[i - 1].place < stops[i].place { return true }
  }

  false
}

// Whether the leader scrolls through any stretch that the follower has too.
internal spec fn share_anything(stops: [Stop]) -> Bool {
  any i in 1..stops.size {
    stops[i].leader > stops[i - 1].leader and stops[i].place > stops[i - 1].place
  }
}

// Whether the follower lacks everything between two of the leader's offsets.
internal spec fn Route.waits(self, a: Pixels, b: Pixels) -> Bool {
  max(a, b) <= @end.leader and @progress.at(a) == @progress.at(b)
}

// The follower waits for every move between two stops that are at the same place in it.
internal proof fn waits_between(route: Route, upper: Int, lower: Int, from: Pixels, to: Pixels) {
  require share_anything(route.stops) and 0 <= upper <= lower < route.stops.size
  require route.stops[upper].place == route.stops[lower].place
  require route.stops[upper].leader <= min(from, to) and max(from, to) <= route.stops[lower].leader

  claim route.waits(from, to)

  makes_no_progress(route.stops, upper, lower)
  prove route.progress.points[upper].y == route.progress.points[lower].y
}

proof fn makes_no_progress(stops: [Stop], upper: Int, lower: Int) {
  require are_in_order(stops) and 0 <= upper <= lower < stops.size
  require stops[upper].place == stops[lower].place

  claim progress_to(stops, upper) == progress_to(stops, lower)

  if upper < lower { makes_no_progress(stops, upper, lower - 1) }
}

// Returns the offset of a follower that's in step.
internal fn Route.aligned(self, leader: Pixels) -> Pixels {
  require leader <= @end.leader

  claim result <= @end.follower
  claim if leader == 0 { result == 0 }
  claim if leader == @end.leader and leader > 0 { result == @end.follower }

  progress = @progress.at(leader)
  @steady.at(progress) + @ramps.at(progress)
}

proof fn aligned_never_falls(route: Route, a: Pixels, b: Pixels) {
  require a <= b <= route.end.leader

  claim route.aligned(a) <= route.aligned(b)

  never_falls(route.steady, route.progress.at(a), route.progress.at(b))
  never_falls(route.ramps, route.progress.at(a), route.progress.at(b))
}

// Where a follower is. The two panes' routes differ around an unmatched section, so a change of
// lead can leave it out of step. If it's catching up, `spent` is the progress that it has had for
// that.
internal data Follower { offset: Pixels, spent: Pixels = 0 }

// Moves a follower as its leader scrolls from one offset to another. One that's ahead holds still
// until the route reaches it, and one that's behind catches up evenly within a glide.
internal fn Route.follow(self, follower: Follower, from: Pixels, to: Pixels) -> Follower {
  require from != to and max(from, to) <= @end.leader
  require follower.offset <= @end.follower and follower.spent < @glide

  claim result.offset <= @end.follower and result.spent < @glide
  claim if to > from { result.offset >= follower.offset } else { result.offset <= follower.offset }
  claim if to == 0 { result.offset == 0 }
  claim if to == @end.leader { result.offset == @end.follower }

  claim if @waits(from, to) and @can_wait(follower.offset, from, to) {
    result.offset == follower.offset
  }

  claim @comes_into_step(follower, result, from, to)

  proof aligned_never_falls(self, min(from, to), max(from, to))
  is_down = to > from
  ahead = follower.offset - @aligned(from)
  lag = max(if is_down { -ahead } else { ahead }, 0)
  spent = min(follower.spent + (@progress.at(to) - @progress.at(from)).abs(), @glide)

  // The leader may reach its end without that much progress, so the lag also runs out there.
  end = if is_down { @end.leader } else { 0 }
  lag_left = min(
    share(lag, @glide - spent, @glide - follower.spent),
    share(lag, min((end - to).abs(), @glide), min((end - from).abs(), @glide)),
  )

  offset = if is_down {
    max(follower.offset, @aligned(to) - lag_left)
  } else {
    min(follower.offset, @aligned(to) + lag_left)
  }

  Follower { offset, spent: if lag_left > 0 { spent } else { 0 } }
}

// A follower never gets further out of step. One that's left ahead has held still, and one that's
// left behind has spent all the progress of this move, which it can do for less than a glide.
internal spec fn Route.comes_into_step(
  self,
  before: Follower,
  after: Follower,
  from: Pixels,
  to: Pixels,
) -> Bool {
  require max(from, to) <= @end.leader

  lag = if to > from { @aligned(to) - after.offset } else { after.offset - @aligned(to) }
  progress = (@progress.at(to) - @progress.at(from)).abs()
  lag.abs() <= (before.offset - @aligned(from)).abs()
    and (lag >= 0 or after.offset == before.offset)
    and (lag <= 0 or before.spent + progress == after.spent < @glide)
}

// Only a follower that's out of step near an end may move in a section that it lacks.
internal spec fn Route.can_wait(self, follower: Pixels, from: Pixels, to: Pixels) -> Bool {
  require from <= @end.leader

  room = if to > from { @end.leader - to } else { to }
  follower == @aligned(from) or room >= @glide
}
