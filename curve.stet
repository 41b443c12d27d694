// A function made of straight lines, which starts at (0, 0), never falls and has no vertical step.
import ./geometry { Pixels, share }

internal data Point { x: Pixels, y: Pixels }

internal type Curve { internal readonly points: List<Point> }
  claim @points.size > 0 and @points[0].x == 0 and @points[0].y == 0
  claim every j in 0..@points.size {
    every i in 0..j { leads_to(@points[i], @points[j]) }
  }

spec fn leads_to(a: Point, b: Point) -> Bool { a == b or (a.x < b.x and a.y <= b.y) }

internal fn Curve.new() -> Curve { Curve { points: [Point { x: 0, y: 0 }] } }

internal fn Curve.end(self) -> Point { @points[@points.size - 1] }

// Adds a line at the end.
internal fn Curve.extend(edit self, run: Pixels, rise: Pixels) {
  require run > 0 or rise == 0

  end = @end()
  @points.push(Point { x: end.x + run, y: end.y + rise })
}

// Returns the height at `x`, rounded down.
internal fn Curve.at(self, x: Pixels) -> Pixels {
  require x <= @end().x

  claim every point in @points {
    if point.x <= x { point.y <= result }
  }

  claim every point in @points {
    if x <= point.x { result <= point.y }
  }

  next = @points.partition_point(point => point.x < x)
  if next == 0 { return 0 }
  (from, to) = (@points[next - 1], @points[next])
  from.y + share(to.y - from.y, x - from.x, to.x - from.x)
}

internal proof fn never_falls(curve: Curve, a: Pixels, b: Pixels) {
  require a <= b <= curve.end().x

  claim curve.at(a) <= curve.at(b)
}

// A rise that would be too sudden if it all happened at `x`.
internal data Step { x: Pixels, rise: Pixels }

// Returns a curve of the given length that climbs each step evenly, over a ramp as wide as it may
// be. A ramp is centered on its step unless an end is in the way, and ramps that overlap add up.
internal fn Curve.of_ramps(steps: [Step], max_width: Pixels, length: Pixels) -> Curve {
  require max_width > 0 and (length > 0 or steps.is_empty())

  if length == 0 { return Curve() }

  width = min(max_width, length)
  var slope_changes = List<(Pixels, Int)>()
  for step in steps {
    start = (step.x - width / 2).clamp(0, length - width)
    slope_changes.push((start, step.rise))
    slope_changes.push((start + width, -step.rise))
  }

  slope_changes.sort_by_int(((x, _)) => x)

  // The slope and the height are kept multiplied by the width, so that they're exact. If each ramp
  // were rounded by itself, many small ones would all gain their pixel at once.
  var curve = Curve(), slope: i128 = 0, height: i128 = 0
  for (x, change) in slope_changes {
    run = x - curve.end().x
    height += slope * run
    curve.extend(run, Int(height / width) - curve.end().y)
    slope += change
  }

  curve.extend(length - curve.end().x, 0)
  curve
}
