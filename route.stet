// Where the follower goes as one pane leads. Everything here is a scroll offset.
import ./curve { Curve, Step }
import ./geometry { Pixels }

// A short stretch would look like a jump if the follower went more than this many times as fast as
// the leader there.
const steady_speed = 4

// Two offsets that correspond.
internal data Stop { leader: Pixels, follower: Pixels }

// The follower's offset depends only on the leader's *progress*, which is its offset less the
// sections that the follower lacks. So no ramp can reach into a section where the follower waits.
internal type Route {
  internal readonly end: Stop,
  internal readonly glide: Pixels,  // How much of the leader's scrolling a jump is spread over.
  progress: Curve,  // From the leader's offset to its progress.
  steady: Curve,  // From progress to the part of the follower's offset that keeps pace.
  ramps: Curve,  // From progress to the rest, which would otherwise be jumps.
}
  where glide > 0
    and progress.end().x == end.leader
    and steady.end().x == progress.end().y
    and ramps.end().x == progress.end().y
    and steady.end().y + ramps.end().y == if end.leader > 0 { end.follower } else { 0 }

// The stops must be in order on both sides, from the two tops to the two bottoms.
internal fn Route.new(stops: [Stop], glide: Pixels) -> Route {
  require stops.size > 0 and glide > 0

  end = stops[stops.size - 1]
  var progress = Curve(), steady = Curve(), steps = List<Step>()

  // A follower that waited all the way would have to jump at the end, so it keeps in proportion.
  if not ever_move_together(stops) {
    progress.extend(end.leader, end.leader)
    if end.leader > 0 { steady.extend(end.leader, end.follower) }
    return Route { end, glide, progress, steady, ramps: Curve.of_ramps([], glide, end.leader) }
  }

  for i in 1..stops.size {
    run = stops[i].leader - stops[i - 1].leader
    rise = stops[i].follower - stops[i - 1].follower
    gain = if rise == 0 { 0 } else { run }
    is_sudden = run < glide and rise > steady_speed * run
    if is_sudden { steps.push(Step { x: progress.end().y + run / 2, rise }) }
    progress.extend(run, gain)
    steady.extend(gain, if is_sudden { 0 } else { rise })
  }

  ramps = Curve.of_ramps(steps, glide, progress.end().y)
  Route { end, glide, progress, steady, ramps }
}

fn ever_move_together(stops: [Stop]) -> Bool {
  for i in 1..stops.size {
    if stops[i - 1].leader < stops[i].leader and stops[i - 1].follower < stops[i].follower {
      return true
    }
  }

  false
}

// Returns the offset of a follower that's in step.
internal fn Route.aligned(self, leader: Pixels) -> Pixels {
  require leader <= @end.leader

  claim result <= @end.follower
  claim if leader == 0 { result == 0 }
  claim if leader == @end.leader and leader > 0 { result == @end.follower }

  progress = @progress.at(leader)
  @steady.at(progress) + @ramps.at(progress)
}
