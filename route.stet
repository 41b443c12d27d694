// Where the follower goes as one pane leads.
part route_rules, proofs/route

import ./curve {
  Curve, Step, climbs_by_slope, climbs_gently, level_away_from_steps, line_after, never_falls,
}
import ./geometry { Pixels, share }

// A short stretch would look like a jump if the follower went more than this many times as fast as
// the leader there.
const steady_speed = 4

// Rounding moves the leader's offsets by up to one unit, which is this far for the follower.
const max_rounding = steady_speed

// Two offsets that correspond, and the distances down the documents that they're for. Only those
// show whether a pane lacks a stretch, since a short one may round to no scrolling.
internal data Stop {
  leader: Pixels,
  follower: Pixels,
  follower_distance: Pixels,
  leader_distance: Pixels = 0,
  is_rounded: Bool = false,  // Whether the leader's offset may be.
}

// The follower's offset depends only on the leader's *progress*, which is its offset less the
// sections that the follower lacks. So no ramp can reach into a section where the follower waits.
internal type Route {
  internal readonly stops: ProofOnly<List<Stop>>,
  internal readonly end: Stop,
  internal readonly glide: Pixels,  // How much of the leader's scrolling a jump is spread over.
  progress: Curve,  // From the leader's offset to its progress.
  steady: Curve,  // From progress to the part of the follower's offset that keeps pace.
  ramps: Curve,  // From progress to the rest, which would otherwise be jumps.
}
  where glide > 0
    and progress.end().x == end.leader
    and steady.end().x == progress.end().y
    and ramps.end().x == progress.end().y
    and steady.end().y + ramps.end().y == if end.leader > 0 { end.follower } else { 0 }
  claim are_in_order(@stops) and @stops.last() == @end and not @end.is_rounded
  claim if share_anything(@stops) {
    passes_stops(@progress, @steady, @stops, @glide)
      and @progress.points.size == @stops.size
      and @ramps.end().x > 0
      and @ramps.climbs(
        steps_to(@stops, @glide, @stops.size - 1),
        min(@glide, @ramps.end().x),
        @ramps.end().x,
      )
  } else {
    @progress.points.size == 2
      and @progress.end().y == @end.leader
      and @ramps.end().y == 0
      and (@end.leader == 0 or @steady.points.size == 2)
  }

// The last stop is at the two bottoms.
internal fn Route.new(stops: [Stop], glide: Pixels) -> Route {
  require stops.size > 0 and glide > 0

  proved require are_in_order(stops) and not stops[stops.size - 1].is_rounded
  claim result.stops == stops and result.glide == glide

  end = stops[stops.size - 1]
  var progress = Curve(), steady = Curve(), steps = List<Step>()

  // A follower that waited all the way would have to jump at the end, so it keeps in proportion.
  if not ever_move_together(stops) {
    progress.extend(end.leader, end.leader)
    if end.leader > 0 { steady.extend(end.leader, end.follower) }
    ramps = Curve.of_ramps([], glide, end.leader)
    return Route { stops: proof_only(stops), end, glide, progress, steady, ramps }
  }

  // Rounding can bunch up the stops of stretches that the follower could keep up with. It makes up
  // for that in the next ones, since a glide would reach far beyond the rounding.
  var owed = 0
  for i in 1..stops.size {
    invariant progress.points.size == i and passes_stops(progress, steady, stops, glide)
    invariant steps == steps_to(stops, glide, i - 1) and progress.end().y <= progress.end().x
    invariant owed == owed_after(stops, glide, i - 1)
    invariant steady.end().y + steps.sum(step => step.rise) + owed == stops[i - 1].follower

    run = stops[i].leader - stops[i - 1].leader
    rise = stops[i].follower - stops[i - 1].follower
    gain = if stops[i].follower_distance == stops[i - 1].follower_distance { 0 } else { run }
    height = stops[i].leader_distance - stops[i - 1].leader_distance
    is_sudden = run < glide
      and rise > steady_speed * run + if run < height { max_rounding } else { 0 }

    due = owed + if is_sudden { 0 } else { rise }
    paced = if gain < glide { min(due, steady_speed * gain) } else { due }
    still_owed = if stops[i].is_rounded { min(due - paced, max_rounding) } else { 0 }
    glided = owed + rise - paced - still_owed
    if glided > 0 {
      steps.push(Step { x: progress.end().y + gain / 2, rise: glided })
    }

    progress.extend(run, gain)
    steady.extend(gain, paced)
    owed = still_owed
  }

  ramps = Curve.of_ramps(steps, glide, progress.end().y)
  Route { stops: proof_only(stops), end, glide, progress, steady, ramps }
}

fn ever_move_together(stops: [Stop]) -> Bool {
  claim result == share_anything(stops)

  for i in 1..stops.size {
    if stops[i - 1].leader < stops[i].leader
        and stops[i - 1].follower_distance < stops[i].follower_distance {
      return true
    }
  }

  false
}

// Returns the offset of a follower that's in step.
internal fn Route.aligned(self, leader: Pixels) -> Pixels {
  require leader <= @end.leader

  claim result <= @end.follower
  claim if leader == 0 { result == 0 }
  claim if leader == @end.leader and leader > 0 { result == @end.follower }

  progress = @progress.at(leader)
  @steady.at(progress) + @ramps.at(progress)
}

// Where a follower is. The two panes' routes differ around an unmatched section, so a change of
// lead can leave it out of step. If it's catching up, `spent` is the progress that it has had for
// that.
internal data Follower { offset: Pixels, spent: Pixels = 0 }

// Moves a follower as its leader scrolls from one offset to another. One that's ahead holds still
// until the route reaches it, and one that's behind catches up evenly within a glide.
internal fn Route.follow(self, follower: Follower, from: Pixels, to: Pixels) -> Follower {
  require from != to and max(from, to) <= @end.leader
  require follower.offset <= @end.follower and follower.spent < @glide

  claim result.offset <= @end.follower and result.spent < @glide
  claim if to > from { result.offset >= follower.offset } else { result.offset <= follower.offset }
  claim if to == 0 { result.offset == 0 }
  claim if to == @end.leader { result.offset == @end.follower }

  claim if @waits(from, to) and @can_wait(follower.offset, from, to) {
    result.offset == follower.offset
  }

  claim @comes_into_step(follower, result, from, to)
  claim @catches_up_evenly(follower, result, from, to)

  proof aligned_never_falls(self, min(from, to), max(from, to))
  is_down = to > from
  ahead = follower.offset - @aligned(from)
  lag = max(if is_down { -ahead } else { ahead }, 0)
  progress = (@progress.at(to) - @progress.at(from)).abs()
  spent = min(follower.spent + progress, @glide)

  // The leader may reach its end without that much progress, so the lag also runs out there.
  end = if is_down { @end.leader } else { 0 }
  evenly_left = min(
    share(lag, @glide - spent, @glide - follower.spent),
    share(lag, min((end - to).abs(), @glide), min((end - from).abs(), @glide)),
  )

  // A lag this small may only be how the two routes round. If it lasted, it would add to the
  // rounding at `to`, so it shrinks by one for each unit of progress, as it does in moves of one
  // unit.
  lag_left = if lag <= max_rounding {
    min(evenly_left, max(lag - progress, 0))
  } else {
    evenly_left
  }

  offset = if is_down {
    max(follower.offset, @aligned(to) - lag_left)
  } else {
    min(follower.offset, @aligned(to) + lag_left)
  }

  moved = Follower { offset, spent: if lag_left > 0 { spent } else { 0 } }
  proof lag_shrinks_evenly(self, follower, moved, from, to, lag, evenly_left, spent)
  moved
}
