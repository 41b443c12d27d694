// A function made of straight lines, which starts at (0, 0), never falls and has no vertical step.
part proofs/curve

import ./geometry { Pixels, share }

internal data Point { x: Pixels, y: Pixels }

internal type Curve { internal readonly points: List<Point> }
  claim @points.size > 0 and @points[0].x == 0 and @points[0].y == 0
  claim every j in 0..@points.size {
    every i in 0..j { leads_to(@points[i], @points[j]) }
  }

spec fn leads_to(a: Point, b: Point) -> Bool { a == b or (a.x < b.x and a.y <= b.y) }

internal fn Curve.new() -> Curve { Curve { points: [Point { x: 0, y: 0 }] } }

internal fn Curve.end(self) -> Point { @points[@points.size - 1] }

// Adds a line at the end.
internal fn Curve.extend(edit self, run: Pixels, rise: Pixels) {
  require run > 0 or rise == 0

  proved require max(@end().x + run, @end().y + rise) <= 1 << 56

  end = @end()
  @points.push(Point { x: end.x + run, y: end.y + rise })
}

// Returns the height at `x`, rounded down.
internal fn Curve.at(self, x: Pixels) -> Pixels {
  require x <= @end().x

  claim every point in @points {
    if point.x <= x { point.y <= result }
  }

  claim every point in @points {
    if x <= point.x { result <= point.y }
  }

  next = @points.partition_point(point => point.x < x)
  if next == 0 { return 0 }
  (from, to) = (@points[next - 1], @points[next])
  from.y + share(to.y - from.y, x - from.x, to.x - from.x)
}

internal proof fn never_falls(curve: Curve, a: Pixels, b: Pixels) {
  require a <= b <= curve.end().x

  claim curve.at(a) <= curve.at(b)
}

// One step along a line climbs no more than its slope, rounded up, and no less than rounded down.
internal proof fn climbs_by_slope(curve: Curve, i: Int, x: Pixels) {
  require 0 < i < curve.points.size and curve.points[i - 1].x <= x < curve.points[i].x

  spec (from, to) = (curve.points[i - 1], curve.points[i])
  spec step = curve.at(x + 1) - curve.at(x)
  claim (step - 1) * (to.x - from.x) < to.y - from.y < (step + 1) * (to.x - from.x)

  is_on_line(curve, i, x)
  is_on_line(curve, i, x + 1)
}

// A rise that would be too sudden if it all happened at `x`.
internal data Step { x: Pixels, rise: Pixels }

// Returns a curve of the given length that climbs each step evenly, over a ramp as wide as it may
// be. A ramp is centered on its step unless an end is in the way, and ramps that overlap add up.
internal fn Curve.of_ramps(steps: [Step], max_width: Pixels, length: Pixels) -> Curve {
  require max_width > 0 and (length > 0 or steps.is_empty())

  proved require steps.sum(step => step.rise) <= 1 << 56
  claim result.end().x == length and result.end().y == steps.sum(step => step.rise)
  claim length == 0 or result.climbs(steps, min(max_width, length), length)

  if length == 0 { return Curve() }

  width = min(max_width, length)
  var slope_changes = List<(Pixels, Int)>()
  for step in steps {
    start = (step.x - width / 2).clamp(0, length - width)
    slope_changes.push((start, step.rise))
    slope_changes.push((start + width, -step.rise))
  }

  spec unsorted = slope_changes
  slope_changes.sort_by_int(((x, _)) => x)
  proof sorted_changes(steps, width, length, unsorted, slope_changes)

  // The slope and the height are kept multiplied by the width, so that they're exact. If each ramp
  // were rounded by itself, many small ones would all gain their pixel at once.
  var curve = Curve(), slope: i128 = 0, height: i128 = 0
  for at, (x, change) in slope_changes {
    invariant curve.points.size == at + 1 and curve.end().x <= length
    invariant every i in 0..at { curve.points[i + 1].x == slope_changes[i].0 }
    invariant every point in curve.points {
      point.y == climbed(steps, width, length, point.x) / width
    }

    invariant slope == slope_changes[..at].sum(c => c.1)
    invariant height == climbed(steps, width, length, curve.end().x)

    proof next_change(steps, width, length, slope_changes, at, curve.end().x)
    run = x - curve.end().x
    height += slope * run
    curve.extend(run, Int(height / width) - curve.end().y)
    slope += change
  }

  proof straight_between_changes(steps, width, length, slope_changes, curve.points)
  proof climbed_all(steps, width, length, curve.end().x)
  proof climbed_all(steps, width, length, length)
  curve.extend(length - curve.end().x, 0)
  curve
}

// Away from its steps, a curve of ramps has climbed just those that are behind.
internal proof fn level_away_from_steps(curve: Curve, steps: [Step], width: Int, x: Pixels) {
  spec length = curve.end().x

  require 0 < width <= length and x <= length and curve.climbs(steps, width, length)
  require curve.end().y == steps.sum(step => step.rise)
  require every step in steps { step.x <= length and (step.x - x).abs() > width }

  claim curve.at(x) == steps.sum(step => if step.x < x { step.rise } else { 0 })

  climbed_away(steps, width, length, x)
  if x < length {
    i = line_after(curve.points, x)
    (from, to) = (curve.points[i - 1], curve.points[i])
    climbed_is_straight(steps, width, length, from.x, x, x)
    climbed_is_straight(steps, width, length, from.x, to.x, x)
    prove from.y == to.y
  }
}

// One step along a curve of ramps climbs only a width's share of the steps that are near.
internal proof fn climbs_gently(curve: Curve, steps: [Step], width: Int, x: Pixels) {
  spec length = curve.end().x

  require 0 < width <= length and x < length and curve.climbs(steps, width, length)
  require every step in steps { step.x <= length }

  claim (curve.at(x + 1) - curve.at(x) - 1) * width
    < steps.sum(step => if (step.x - x).abs() <= width { step.rise } else { 0 })

  i = line_after(curve.points, x)
  (from, to) = (curve.points[i - 1], curve.points[i])
  climbs_by_slope(curve, i, x)
  climbed_is_straight(steps, width, length, from.x, to.x, x)
  slope_is_of_near_steps(steps, width, length, x)
  rounded_slope(
    climbed(steps, width, length, from.x),
    slope_at(steps, width, length, x),
    to.x - from.x,
    width,
    curve.at(x + 1) - curve.at(x),
  )
}

// Whether each point is at the ramps' exact height, rounded down, and none begins or ends between
// two points.
internal spec fn Curve.climbs(self, steps: [Step], width: Int, length: Int) -> Bool {
  require width > 0

  (every point in @points { point.y == climbed(steps, width, length, point.x) / width })
    and every i in 1..@points.size {
      is_straight(steps, width, length, @points[i - 1].x, @points[i].x)
    }
}

spec fn is_straight(steps: [Step], width: Int, length: Int, from: Int, to: Int) -> Bool {
  every step in steps {
    start = step.start(width, length)
    not (from < start < to) and not (from < start + width < to)
  }
}

// The height of all the ramps at `x`, multiplied by their width.
spec fn climbed(steps: [Step], width: Int, length: Int, x: Int) -> Int {
  steps.sum(step => step.rise * max(0, min(x - step.start(width, length), width)))
}

spec fn Step.start(self, width: Int, length: Int) -> Int {
  max(0, min(@x - width / 2, length - width))
}
