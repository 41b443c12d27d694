// Why a sweep over the changes of slope gives the ramps' heights.
part of curve

spec fn are_ramp_ends(changes: [(Pixels, Int)], steps: [Step], width: Int, length: Int) -> Bool {
  changes.size == 2 * steps.size and every i, c in changes {
    step = steps[i / 2]
    start = step.start(width, length)
    if i % 2 == 0 {
      c.0 == start and c.1 == step.rise
    } else {
      c.0 == start + width and c.1 == -step.rise
    }
  }
}

spec fn has_ramp_ends(changes: [(Pixels, Int)], steps: [Step], width: Int, length: Int) -> Bool {
  every step in steps {
    start = step.start(width, length)
    (any c in changes { c.0 == start }) and any c in changes { c.0 == start + width }
  }
}

// The height at `x` of a line that starts flat and has these changes of slope, in any order.
spec fn bent(changes: [(Pixels, Int)], x: Int) -> Int { changes.sum(c => c.1 * max(x - c.0, 0)) }

proof fn changes_make_ramps(
  changes: [(Pixels, Int)],
  steps: [Step],
  width: Int,
  length: Int,
  x: Int,
) {
  require 0 < width and are_ramp_ends(changes, steps, width, length)

  claim bent(changes, x) == climbed(steps, width, length, x)

  if steps.size > 0 {
    rest = changes[..changes.size - 2]
    changes_make_ramps(rest, steps[..steps.size - 1], width, length, x)
    (up, down) = (changes[changes.size - 2], changes[changes.size - 1])
    step = steps[steps.size - 1]
    start = step.start(width, length)
    prove up.0 == start and up.1 == step.rise and down.0 == start + width and down.1 == -step.rise
    prove up.1 * max(x - up.0, 0) + down.1 * max(x - down.0, 0)
      == step.rise * max(0, min(x - start, width))
  }
}

proof fn sorted_changes(
  steps: [Step],
  width: Int,
  length: Int,
  unsorted: [(Pixels, Int)],
  changes: [(Pixels, Int)],
) {
  require 0 < width <= length and are_ramp_ends(unsorted, steps, width, length)
  require is_permutation(changes, unsorted)

  claim every c in changes { c.0 <= length and c.1.abs() <= 1 << 56 }
  claim has_ramp_ends(changes, steps, width, length)
  claim every x in 0..=length { bent(changes, x) == climbed(steps, width, length, x) } by {
    changes_make_ramps(unsorted, steps, width, length, x)
  }

  prove every i, step in steps {
    unsorted[2 * i].0 == step.start(width, length)
      and unsorted[2 * i + 1].0 == step.start(width, length) + width
  }
}

proof fn straight_between_changes(
  steps: [Step],
  width: Int,
  length: Int,
  changes: [(Pixels, Int)],
  points: [Point],
) {
  require has_ramp_ends(changes, steps, width, length) and points.size == changes.size + 1
  require every i in 0..changes.size { points[i + 1].x == changes[i].0 }
  require every j in 0..points.size {
    every i in 0..j { points[i].x <= points[j].x }
  }

  claim every i in 1..points.size {
    is_straight(steps, width, length, points[i - 1].x, points[i].x)
  }

  claim every step in steps { step.start(width, length) + width <= points[changes.size].x }
}

proof fn bent_is_straight(changes: [(Pixels, Int)], done: Int, from: Int, to: Int) {
  require 0 <= done <= changes.size and from <= to
  require every i, c in changes {
    if i < done { c.0 <= from } else { to <= c.0 }
  }

  claim bent(changes, to) == bent(changes, from) + changes[..done].sum(c => c.1) * (to - from)

  if changes.size > 0 {
    bent_is_straight(changes[..changes.size - 1], min(done, changes.size - 1), from, to)
  }
}

proof fn next_change(
  steps: [Step],
  width: Int,
  length: Int,
  changes: [(Pixels, Int)],
  at: Int,
  from: Int,
) {
  require 0 < width and 0 <= at < changes.size and 0 <= from <= changes[at].0 <= length
  require every x in 0..=length { bent(changes, x) == climbed(steps, width, length, x) }
  require every i, c in changes {
    if i < at { c.0 <= from } else { changes[at].0 <= c.0 }
  }

  spec to = changes[at].0
  spec (low, high) = (climbed(steps, width, length, from), climbed(steps, width, length, to))
  claim high == low + changes[..at].sum(c => c.1) * (to - from)
  claim 0 <= low <= high <= width * steps.sum(step => step.rise)
  claim low / width <= high / width <= steps.sum(step => step.rise)

  bent_is_straight(changes, at, from, to)
  climbed_rises(steps, width, length, from, to)
}

proof fn climbed_rises(steps: [Step], width: Int, length: Int, from: Int, to: Int) {
  require 0 < width and from <= to

  claim 0
    <= climbed(steps, width, length, from)
    <= climbed(steps, width, length, to)
    <= width * steps.sum(step => step.rise)

  if steps.size > 0 {
    climbed_rises(steps[..steps.size - 1], width, length, from, to)
  }
}

proof fn climbed_all(steps: [Step], width: Int, length: Int, x: Int) {
  require 0 < width and every step in steps { step.start(width, length) + width <= x }

  claim climbed(steps, width, length, x) == width * steps.sum(step => step.rise)

  if steps.size > 0 { climbed_all(steps[..steps.size - 1], width, length, x) }
}

// The index of the point that ends the line from `x` to `x + 1`.
internal spec fn line_after(points: [Point], x: Int) -> Int {
  require points.size > 0 and points[0].x <= x < points[points.size - 1].x

  claim 0 < result < points.size and points[result - 1].x <= x < points[result].x

  if points[points.size - 2].x <= x {
    points.size - 1
  } else {
    line_after(points[..points.size - 1], x)
  }
}

// The slope from `x` to `x + 1`, multiplied by the width.
spec fn slope_at(steps: [Step], width: Int, length: Int, x: Int) -> Int {
  steps.sum(step => if 0 <= x - step.start(width, length) < width { step.rise } else { 0 })
}

proof fn climbed_is_straight(steps: [Step], width: Int, length: Int, from: Int, to: Int, x: Int) {
  require width > 0 and from <= x <= to and is_straight(steps, width, length, from, max(to, x + 1))

  claim climbed(steps, width, length, to)
    == climbed(steps, width, length, from) + slope_at(steps, width, length, x) * (to - from)

  if steps.size > 0 {
    climbed_is_straight(steps[..steps.size - 1], width, length, from, to, x)
    start = steps[steps.size - 1].start(width, length)
    prove max(0, min(to - start, width))
      == max(0, min(from - start, width)) + if 0 <= x - start < width { to - from } else { 0 }
  }
}

proof fn climbed_away(steps: [Step], width: Int, length: Int, x: Int) {
  require 0 < width <= length and 0 <= x <= length
  require every step in steps { step.x <= length and (step.x - x).abs() > width }

  claim slope_at(steps, width, length, x) == 0
  claim climbed(steps, width, length, x)
    == width * steps.sum(step => if step.x < x { step.rise } else { 0 })

  if steps.size > 0 { climbed_away(steps[..steps.size - 1], width, length, x) }
}

proof fn is_on_line(curve: Curve, i: Int, x: Pixels) {
  require 0 < i < curve.points.size

  spec (from, to) = (curve.points[i - 1], curve.points[i])

  require from.x <= x <= to.x and from.x < to.x

  spec rise = curve.at(x) - from.y
  claim rise * (to.x - from.x) <= (to.y - from.y) * (x - from.x) < (rise + 1) * (to.x - from.x)
}

proof fn slope_is_of_near_steps(steps: [Step], width: Int, length: Int, x: Int) {
  require 0 < width <= length and every step in steps { step.x <= length }

  claim slope_at(steps, width, length, x)
    <= steps.sum(step => if (step.x - x).abs() <= width { step.rise } else { 0 })

  if steps.size > 0 {
    slope_is_of_near_steps(steps[..steps.size - 1], width, length, x)
  }
}

// Rounding both ends of a line down doesn't make it steeper than its slope, rounded up.
proof fn rounded_slope(height: Int, slope: Int, run: Int, width: Int, step: Int) {
  require height >= 0 and slope >= 0 and run > 0 and width > 0
  require (step - 1) * run < (height + slope * run) / width - height / width

  claim (step - 1) * width < slope
}
