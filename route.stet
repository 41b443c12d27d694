// Where the follower goes as one pane leads. Everything here is a scroll offset.
import ./curve { Curve, Step, never_falls }
import ./geometry { Pixels, share }

// A short stretch would look like a jump if the follower went more than this many times as fast as
// the leader there.
const steady_speed = 4

// Two offsets that correspond.
internal data Stop { leader: Pixels, follower: Pixels }

// The follower's offset depends only on the leader's *progress*, which is its offset less the
// sections that the follower lacks. So no ramp can reach into a section where the follower waits.
internal type Route {
  internal readonly end: Stop,
  internal readonly glide: Pixels,  // How much of the leader's scrolling a jump is spread over.
  progress: Curve,  // From the leader's offset to its progress.
  steady: Curve,  // From progress to the part of the follower's offset that keeps pace.
  ramps: Curve,  // From progress to the rest, which would otherwise be jumps.
}
  where glide > 0
    and progress.end().x == end.leader
    and steady.end().x == progress.end().y
    and ramps.end().x == progress.end().y
    and steady.end().y + ramps.end().y == if end.leader > 0 { end.follower } else { 0 }

// The stops must be in order on both sides, from the two tops to the two bottoms.
internal fn Route.new(stops: [Stop], glide: Pixels) -> Route {
  require stops.first() == Stop { leader: 0, follower: 0 } and glide > 0

  claim result.end == stops.last() and result.glide == glide
  claim if any i in 1..stops.size { both_move(stops[i - 1], stops[i]) } {
    every i in 1..stops.size {
      if stops[i - 1].follower == stops[i].follower {
        result.waits(stops[i - 1].leader, stops[i].leader)
      }
    }
  }

  end = stops[stops.size - 1]
  var progress = Curve(), steady = Curve(), steps = List<Step>()

  // A follower that waited all the way would have to jump at the end, so it keeps in proportion.
  if not ever_move_together(stops) {
    progress.extend(end.leader, end.leader)
    if end.leader > 0 { steady.extend(end.leader, end.follower) }
    return Route { end, glide, progress, steady, ramps: Curve.of_ramps([], glide, end.leader) }
  }

  for i in 1..stops.size {
    invariant progress.points.size == i
    invariant every k in 0..i { progress.points[k].x == stops[k].leader }
    invariant every k in 1..i {
      if stops[k - 1].follower == stops[k].follower {
        progress.points[k - 1].y == progress.points[k].y
      }
    }

    run = stops[i].leader - stops[i - 1].leader
    rise = stops[i].follower - stops[i - 1].follower
    gain = if rise == 0 { 0 } else { run }
    is_sudden = run < glide and rise > steady_speed * run
    if is_sudden { steps.push(Step { x: progress.end().y + run / 2, rise }) }
    progress.extend(run, gain)
    steady.extend(gain, if is_sudden { 0 } else { rise })
  }

  ramps = Curve.of_ramps(steps, glide, progress.end().y)
  Route { end, glide, progress, steady, ramps }
}

fn ever_move_together(stops: [Stop]) -> Bool {
  for i in 1..stops.size {
    if stops[i - 1].leader < stops[i].leader and stops[i - 1].follower < stops[i].follower {
      return true
    }
  }

  false
}

spec fn both_move(a: Stop, b: Stop) -> Bool { b.leader > a.leader and b.follower > a.follower }

// Whether the follower lacks everything between two of the leader's offsets.
internal spec fn Route.waits(self, a: Pixels, b: Pixels) -> Bool {
  max(a, b) <= @end.leader and @progress.at(a) == @progress.at(b)
}

// A wait between two stops covers every move between them.
internal proof fn waits_throughout(
  route: Route,
  top: Pixels,
  bottom: Pixels,
  from: Pixels,
  to: Pixels,
) {
  require route.waits(top, bottom) and top <= from <= bottom and top <= to <= bottom

  claim route.waits(from, to)

  never_falls(route.progress, top, min(from, to))
  never_falls(route.progress, min(from, to), max(from, to))
  never_falls(route.progress, max(from, to), bottom)
}

// Returns the offset of a follower that's in step.
internal fn Route.aligned(self, leader: Pixels) -> Pixels {
  require leader <= @end.leader

  claim result <= @end.follower
  claim if leader == 0 { result == 0 }
  claim if leader == @end.leader and leader > 0 { result == @end.follower }

  progress = @progress.at(leader)
  @steady.at(progress) + @ramps.at(progress)
}

proof fn aligned_never_falls(route: Route, a: Pixels, b: Pixels) {
  require a <= b <= route.end.leader

  claim route.aligned(a) <= route.aligned(b)

  never_falls(route.steady, route.progress.at(a), route.progress.at(b))
  never_falls(route.ramps, route.progress.at(a), route.progress.at(b))
}

// Where a follower is. The two panes' routes differ around an unmatched section, so a change of
// lead can leave it out of step. If it's catching up, `spent` is the progress that it has had for
// that.
internal data Follower { offset: Pixels, spent: Pixels = 0 }

// Moves a follower as its leader scrolls from one offset to another. One that's ahead holds still
// until the route reaches it, and one that's behind catches up evenly within a glide.
internal fn Route.follow(self, follower: Follower, from: Pixels, to: Pixels) -> Follower {
  require from != to and max(from, to) <= @end.leader
  require follower.offset <= @end.follower and follower.spent < @glide

  claim result.offset <= @end.follower and result.spent < @glide
  claim if to > from { result.offset >= follower.offset } else { result.offset <= follower.offset }
  claim if to == 0 { result.offset == 0 }
  claim if to == @end.leader { result.offset == @end.follower }

  claim if @must_wait(follower.offset, from, to) { result.offset == follower.offset }

  claim @comes_into_step(follower, result, from, to)

  proof aligned_never_falls(self, min(from, to), max(from, to))
  is_down = to > from
  ahead = follower.offset - @aligned(from)
  lag = max(if is_down { -ahead } else { ahead }, 0)
  spent = min(follower.spent + (@progress.at(to) - @progress.at(from)).abs(), @glide)

  // The leader may reach its end without that much progress, so the lag also runs out there.
  end = if is_down { @end.leader } else { 0 }
  lag_left = min(
    share(lag, @glide - spent, @glide - follower.spent),
    share(lag, min((end - to).abs(), @glide), min((end - from).abs(), @glide)),
  )

  offset = if is_down {
    max(follower.offset, @aligned(to) - lag_left)
  } else {
    min(follower.offset, @aligned(to) + lag_left)
  }

  Follower { offset, spent: if lag_left > 0 { spent } else { 0 } }
}

// A follower never gets further out of step. One that's left ahead has held still, and one that's
// left behind has spent all the progress of this move, which it can do for less than a glide.
internal spec fn Route.comes_into_step(
  self,
  before: Follower,
  after: Follower,
  from: Pixels,
  to: Pixels,
) -> Bool {
  require max(from, to) <= @end.leader

  lag = if to > from { @aligned(to) - after.offset } else { after.offset - @aligned(to) }
  progress = (@progress.at(to) - @progress.at(from)).abs()
  lag.abs() <= (before.offset - @aligned(from)).abs()
    and (lag >= 0 or after.offset == before.offset)
    and (lag <= 0 or before.spent + progress == after.spent < @glide)
}

// Only a follower that's out of step near an end may move in a section that it lacks.
internal spec fn Route.must_wait(self, follower: Pixels, from: Pixels, to: Pixels) -> Bool {
  room = if to > from { @end.leader - to } else { to }
  @waits(from, to) and (follower == @aligned(from) or room >= @glide)
}
