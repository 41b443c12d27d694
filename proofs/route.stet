// How a route's curves follow from its stops.
part of route

// What the follower glides over, up to a stop.
spec fn glided_to(stops: [Stop], glide: Int, i: Int) -> Int {
  require 0 <= i < stops.size

  if i == 0 { return 0 }
  glided_to(stops, glide, i - 1) + glided(stops, glide, i)
}

// The steps that it becomes.
spec fn steps_to(stops: [Stop], glide: Int, i: Int) -> [Step] {
  require are_in_order(stops) and 0 <= i < stops.size

  if i == 0 { return [] }
  before = steps_to(stops, glide, i - 1)
  if glided(stops, glide, i) <= 0 { return before }
  x = (progress_to(stops, i - 1) + progress_to(stops, i)) / 2
  before + [Step { x, rise: glided(stops, glide, i) }]
}

// Whether the two curves have a point for each of the first stops.
spec fn passes_stops(progress: Curve, steady: Curve, stops: [Stop], glide: Int) -> Bool {
  progress.points.size == steady.points.size <= stops.size and every i, point in progress.points {
    point.x == stops[i].leader
      and point.y == progress_to(stops, i)
      and steady.points[i].x == point.y
      and steady.points[i].y
        == stops[i].follower - glided_to(stops, glide, i) - owed_after(stops, glide, i)
  }
}

proof fn steps_add_up(stops: [Stop], glide: Int, last: Int) {
  require are_in_order(stops) and 0 <= last < stops.size

  claim steps_to(stops, glide, last).sum(step => step.rise) == glided_to(stops, glide, last)
  claim every step in steps_to(stops, glide, last) { step.x <= progress_to(stops, last) }

  if last > 0 { steps_add_up(stops, glide, last - 1) }
}

proof fn progress_rises(stops: [Stop], upper: Int, lower: Int) {
  require are_in_order(stops) and 0 <= upper <= lower < stops.size

  claim progress_to(stops, upper) <= progress_to(stops, lower)

  if upper < lower { progress_rises(stops, upper, lower - 1) }
}

proof fn steps_around(stops: [Stop], glide: Int, stop: Int, last: Int) {
  require are_in_order(stops) and glide > 0 and 0 <= stop < stops.size and 0 <= last < stops.size

  spec progress = progress_to(stops, stop)

  require every i in 1..stops.size {
    not (glided(stops, glide, i) > 0 and is_near(stops, glide, i, progress))
  }

  spec steps = steps_to(stops, glide, last)
  claim every step in steps { (step.x - progress).abs() > glide }
  claim steps.sum(step => if step.x < progress { step.rise } else { 0 })
    == glided_to(stops, glide, min(stop, last))

  if last > 0 {
    steps_around(stops, glide, stop, last - 1)
    if last <= stop { progress_rises(stops, last, stop) }
  }
}

proof fn near_steps(stops: [Stop], glide: Int, width: Int, progress: Int, last: Int) {
  require are_in_order(stops) and width <= glide and 0 <= last < stops.size

  claim steps_to(stops, glide, last)
      .sum(step => if (step.x - progress).abs() <= width { step.rise } else { 0 })
    <= glided_near(stops, glide, progress, last)

  if last > 0 { near_steps(stops, glide, width, progress, last - 1) }
}

proof fn progress_steps(route: Route, stop: Int, offset: Pixels) {
  require share_anything(route.stops) and 0 < stop < route.stops.size
  require route.stops[stop - 1].leader <= offset < route.stops[stop].leader

  spec is_lacking = route.stops[stop].follower_distance == route.stops[stop - 1].follower_distance
  claim route.progress.at(offset + 1) - route.progress.at(offset) == if is_lacking { 0 } else { 1 }
  claim progress_to(route.stops, stop - 1) <= route.progress.at(offset)
  claim route.progress.at(offset + 1) <= progress_to(route.stops, stop)

  climbs_by_slope(route.progress, stop, offset)
}

proof fn progress_is_no_faster(route: Route, from: Pixels, to: Pixels) {
  require from <= to <= route.end.leader

  claim 0 <= route.progress.at(to) - route.progress.at(from) <= to - from
  decreases to

  if from < to {
    progress_is_no_faster(route, from, to - 1)
    if share_anything(route.stops) {
      progress_steps(route, line_after(route.progress.points, to - 1), to - 1)
    }
  }
}

proof fn shrinks_evenly(lag: Pixels, part: Pixels, whole: Pixels, time: Int, distance: Int) {
  require part <= whole and 0 < time <= whole and whole - part <= distance and distance > 0

  claim lag == 0 or (lag - share(lag, part, whole) - 1) * time < lag * distance
}

proof fn lag_shrinks_evenly(
  route: Route,
  before: Follower,
  after: Follower,
  from: Pixels,
  to: Pixels,
  lag: Pixels,
  evenly_left: Pixels,
  spent: Pixels,
) {
  require from != to and max(from, to) <= route.end.leader and before.spent < route.glide

  spec glide = route.glide
  spec end = if to > from { route.end.leader } else { 0 }
  spec gap = route.lag(before, from, to > from)
  spec gap_left = route.lag(after, to, to > from)
  spec progress = (route.progress.at(to) - route.progress.at(from)).abs()
  spec lag_left = if lag <= 4 { min(evenly_left, max(lag - progress, 0)) } else { evenly_left }

  require if gap > 0 { lag == gap and lag_left == gap_left } else { gap_left <= 0 }
  require spent == min(before.spent + progress, glide)
  require after.spent == if lag_left > 0 { spent } else { 0 }
  require evenly_left == min(
    share(lag, glide - spent, glide - before.spent),
    share(lag, min((end - to).abs(), glide), min((end - from).abs(), glide)),
  )

  claim route.catches_up_evenly(before, after, from, to)

  (time, distance) = (min(glide - before.spent, (end - from).abs()), (to - from).abs())
  progress_is_no_faster(route, min(from, to), max(from, to))
  shrinks_evenly(lag, glide - spent, glide - before.spent, time, distance)
  shrinks_evenly(lag, min((end - to).abs(), glide), min((end - from).abs(), glide), time, distance)
}

proof fn makes_no_progress(stops: [Stop], upper: Int, lower: Int) {
  require are_in_order(stops) and 0 <= upper <= lower < stops.size
  require stops[upper].follower_distance == stops[lower].follower_distance

  claim progress_to(stops, upper) == progress_to(stops, lower)

  if upper < lower { makes_no_progress(stops, upper, lower - 1) }
}

proof fn aligned_never_falls(route: Route, a: Pixels, b: Pixels) {
  require a <= b <= route.end.leader

  claim route.aligned(a) <= route.aligned(b)

  never_falls(route.steady, route.progress.at(a), route.progress.at(b))
  never_falls(route.ramps, route.progress.at(a), route.progress.at(b))
}
