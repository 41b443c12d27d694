// Tells a pane's echoes from its user's scrolling.
//
// There's no clock, so an echo may be late by any time. This only relies on each pane making its
// reports in order, though it may skip some.
import ./geometry { Pixels }

// An offset that a pane may yet report. A clamp is where the command before it, or else the pane
// itself, was cut short by a document that had shrunk.
internal data Awaited { offset: Pixels, is_clamp: Bool = false }

// A pane may overshoot a command, and then be cut short by a limit that the command itself is
// within.
fn Awaited.furthest(self, tolerance: Pixels) -> Int {
  if @is_clamp { @offset } else { @offset + tolerance }
}

internal type Echoes {
  internal readonly tolerance: Pixels,
  internal readonly last_given: Int,
  internal readonly last_report: Int,        // What that offset counted as.
  internal readonly awaited: List<Awaited>,  // The oldest is first.
}

internal fn Echoes.new(tolerance: Pixels) -> Echoes {
  Echoes { tolerance, last_given: 0, last_report: 0, awaited: [] }
}

// Notes that the pane is being told to scroll.
internal fn Echoes.command(edit self, offset: Pixels) { @awaited.push(Awaited { offset }) }

// Notes that the pane has nothing left to report.
internal fn Echoes.forget_awaited(edit self) { @awaited.clear() }

// Whether what's awaited may leave a pane that ends at `limit` anywhere but at `offset`. The last
// command decides that, whether it lands in full or is cut short.
internal fn Echoes.may_stray(self, offset: Pixels, limit: Pixels) -> Bool {
  last = @awaited.last() else return false
  uncut = @awaited.last_where(entry => not entry.is_clamp) else last
  min(last.offset, limit) != offset or min(uncut.offset, limit) != offset
}

// Notes that the pane now ends at `limit`. If it's beyond that, or is sent beyond it by an earlier
// command, it will report the limit though its user did nothing.
internal fn Echoes.set_limit(edit self, limit: Pixels) {
  claim identical(self, Echoes { ..old self, awaited: @awaited })
  claim only_adds_clamps(old @awaited, @awaited, limit)
  claim awaits_every_clamp(@last_report, @awaited, @tolerance, limit)

  // A pane with nothing to answer is only cut short if it's beyond the limit.
  claim if (old @awaited).is_empty() {
    every entry in @awaited { @last_report > limit and entry.offset == limit }
  }

  var awaited = List<Awaited>(), previous = @last_report
  clamp = Awaited { offset: limit, is_clamp: true }
  for entry in @awaited {
    // A command's clamps are kept in falling order, so that it gains at most one here.
    goes_later = entry.is_clamp and entry.offset >= limit
    if previous > limit and not goes_later { awaited.push(clamp) }
    awaited.push(entry)
    previous = entry.furthest(@tolerance)
  }

  if previous > limit { awaited.push(clamp) }
  @awaited = awaited
}

// Returns the report that an offset counts as. That's the nearest one within the pane's ends,
// unless it's the last report or an echo, which may be from when the ends were elsewhere.
internal fn Echoes.interpret(edit self, given: Int, nearest: Pixels) -> Int {
  report = if given == @last_report or @find_cause(given) is not none { given } else { nearest }

  // The same offset again is no move, even if it now counts as another.
  if given == @last_given { @last_report = report }
  @last_given = given
  report
}

// Notes a follower's report, and returns whether it's an echo or a repeat, and so not the user's.
internal fn Echoes.recognize(edit self, report: Int) -> Bool {
  claim result == (report == old @last_report or (old self).awaits(report))
  claim if result and report != old @last_report { @awaited.size < old @awaited.size }
  claim @last_report == report and @tolerance == old @tolerance
  claim @keeps_later_commands(old self, report)

  // A repeat doesn't show that the pane has acted on anything, so every command is still awaited.
  if report == @last_report { return true }
  @last_report = report
  at = @find_cause(report) else return false
  @awaited.remove_range(0, at + 1)
  true
}

// Notes a leader's report. That's most likely the user's, so it can't show that commands were
// skipped. If they were forgotten, their echoes could take the lead and start a feedback loop.
internal fn Echoes.note_leading(edit self, report: Int) {
  claim @last_report == report and @tolerance == old @tolerance
  claim @keeps_later_commands(old self, report)

  if report == @last_report { return }
  @last_report = report
  at = @find_cause(report) else return
  if @awaited[..at].all(entry => entry.is_clamp) { @awaited.remove_range(0, at + 1) }
}

// Of several matches this takes the oldest, since the others' echoes may be still to come. But a
// pane at its end should report no less, so an end that the report is short of is a last resort.
fn Echoes.find_cause(self, report: Int) -> Size? {
  @awaited.find_where(entry => {
    is_within(@tolerance, entry.offset, report) and not (entry.is_clamp and report < entry.offset)
  }) else @awaited.find_where(entry => is_within(@tolerance, entry.offset, report))
}

fn is_within(tolerance: Pixels, offset: Pixels, report: Int) -> Bool {
  offset - tolerance <= report <= offset + tolerance
}

internal spec fn Echoes.awaits(self, report: Int) -> Bool {
  any entry in @awaited { (report - entry.offset).abs() <= @tolerance }
}

// Whether a new report is just the last thing awaited, and the rest are ends on the way up to it.
internal spec fn Echoes.is_all_answered_by(self, report: Int) -> Bool {
  last = @awaited.last() else return false
  report == last.offset
    and report != @last_report
    and every i in 0..@awaited.size - 1 { @awaited[i].is_clamp_from(report + 1) }
}

// Whether a report left every command awaited that may not have been echoed yet. Those are the ones
// after any command that it could be the echo of, or all of them if it's no echo.
internal spec fn Echoes.keeps_later_commands(self, before: Echoes, report: Int) -> Bool {
  dropped = before.awaited.size - @awaited.size
  dropped >= 0
    and @awaited == before.awaited[dropped..]
    and (dropped == 0 or (report - before.awaited[dropped - 1].offset).abs() <= before.tolerance)
    and every i, entry in before.awaited {
      if (report - entry.offset).abs() <= before.tolerance and not entry.is_clamp_from(report + 1) {
        dropped <= i + 1
      }
    }
}

// Whether `now` has all of `before` in the same order, and nothing else but clamps at `limit`.
internal spec fn only_adds_clamps(before: [Awaited], now: [Awaited], limit: Int) -> Bool {
  last = now.last() else return before.size == 0
  rest = now[..now.size - 1]
  (before.last() == last and only_adds_clamps(before[..before.size - 1], rest, limit))
    or (last.is_clamp and last.offset == limit and only_adds_clamps(before, rest, limit))
}

// Whether each offset beyond `limit` that the pane may get to is followed by clamps that bring it
// back there.
internal spec fn awaits_every_clamp(
  last_report: Int,
  awaited: [Awaited],
  tolerance: Int,
  limit: Int,
) -> Bool {
  every i in 0..=awaited.size {
    if furthest_before(last_report, awaited, tolerance, i) > limit {
      i < awaited.size and awaited[i].is_clamp_from(limit)
    }
  }
}

spec fn furthest_before(last_report: Int, awaited: [Awaited], tolerance: Int, at: Int) -> Int {
  previous = awaited.get(at - 1) else return last_report
  previous.offset + if previous.is_clamp { 0 } else { tolerance }
}

spec fn Awaited.is_clamp_from(self, limit: Int) -> Bool { @is_clamp and @offset >= limit }
