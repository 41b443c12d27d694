// Whole sessions, with panes that are slow to act and slow to report, and a user in each of them.
import scrollsync { Command, Layout, Side, Sync }

import ../helpers { Section, stack }

// If a user lands on a commanded offset, that can't be told from a merged echo, and the echoes that
// are then on their way can't be told from the user's next moves. Those are `unclear`.
type Cause = user | program | unclear
data Scroll { offset: Int, cause: Cause }

type FakePane {
  offset: Int = 0,
  commands: List<Scroll> = [],  // Those that it hasn't carried out yet.
  reports: List<Scroll> = [],   // Those that haven't arrived yet.
  last_arrived: Int = 0,
  ever_sent_to: Set<Int> = Set(),
}

type Session {
  layout: Layout,
  sync: Sync,
  panes: List<FakePane> = [FakePane {}, FakePane {}],
  was_user_missed: Bool = false,  // Whether a user has been taken for an echo or a repeat.
}

fn Session.new(layout: Layout) -> Session { Session { layout, sync: Sync(layout, tolerance: 0) } }

// Like a browser, a pane stays within its document, and only reports a change.
fn Session.move(edit self, side: Side, wanted: Int, cause: Cause) {
  offset = wanted.clamp(0, @layout.pane(side).max_offset())
  edit pane = @panes[Int(side)]
  if offset != pane.offset { pane.reports.push(Scroll { offset, cause }) }
  pane.offset = offset
}

fn Session.send(edit self, given: Command?) {
  command = given else return
  @panes[Int(command.side)].commands.push(Scroll { offset: command.offset, cause: :program })
  @panes[Int(command.side)].ever_sent_to.add(command.offset)
}

fn Session.obey(edit self, side: Side) {
  if @panes[Int(side)].commands.is_empty() { return }
  command = @panes[Int(side)].commands.remove(0)
  @move(side, command.offset, command.cause)
}

// Merges a pane's two oldest reports into one.
fn Session.merge(edit self, side: Side) {
  edit reports = @panes[Int(side)].reports
  if reports.size >= 2 { _ = reports.remove(0) }
}

fn Session.deliver(edit self, side: Side) {
  edit pane = @panes[Int(side)]
  if pane.reports.is_empty() { return }
  report = pane.reports.remove(0)
  limit = @layout.pane(side).max_offset()
  has_moved = min(report.offset, limit) != min(pane.last_arrived, limit)

  // A user who undoes a command before it's reported can't be told from a repeated report.
  if report.cause is :user and report.offset == pane.last_arrived { @was_user_missed = true }
  pane.last_arrived = report.offset

  leader = @sync.leader
  command = @sync.scrolled(side, report.offset)
  match report.cause {
    :program => expect @sync.leader == leader
    :user | :unclear if pane.ever_sent_to.has(report.offset) => {
      if @sync.leader != side { @was_user_missed = true }
      mark_unclear(edit pane.commands)
      mark_unclear(edit pane.reports)
    }
    :user | :unclear => expect @sync.leader == if has_moved { side } else { leader }
  }

  @send(command)
}

fn mark_unclear(edit scrolls: List<Scroll>) {
  for edit scroll in scrolls {
    if scroll.cause is :program { scroll.cause = :unclear }
  }
}

fn Session.resize(edit self, layout: Layout) {
  @layout = layout
  command = @sync.set_layout(layout)
  @send(command)
  for side in Side.all {
    @panes[Int(side)].ever_sent_to.add(layout.pane(side).max_offset())

    // Cutting short a scroll that nobody has heard of yet counts as part of that scroll.
    cause = @panes[Int(side)].reports.last()?.cause else :program
    @move(side, @panes[Int(side)].offset, cause)
  }
}

// Each pane finishes what it has, which may command the other. With no feedback, all is then quiet
// once the first has answered the second's commands.
fn Session.settle(edit self) {
  for side in [Side.left, Side.right, Side.left] {
    while not @panes[Int(side)].commands.is_empty() { @obey(side) }
    while not @panes[Int(side)].reports.is_empty() { @deliver(side) }
  }

  expect @is_quiet()
}

fn Session.is_quiet(self) -> Bool {
  @panes.all(pane => pane.commands.is_empty() and pane.reports.is_empty())
}

// Both documents begin and end with more than two viewports that they share.
fn layout_of(sections: [Section], viewport: u8) -> Layout {
  margin: List<Section> = [:matched(255, 255), :matched(255, 255)]
  documents = stack(margin + sections + margin, viewport, viewport)
  Layout(documents.left, documents.right, documents.pairs)
}

type Event =
  | drag(Side, u16)
  | wheel(Side, i8)
  | obey(Side)
  | merge(Side)
  | deliver(Side)
  | resize(u8)

test "however reports race, no echo leads, and the panes come to rest in place" (
  sections: List<Section>,
  events: [Event; 60],
) {
  var session = Session(layout_of(sections, 200))
  for event in events {
    match event {
      :drag(side, offset) => session.move(side, offset, :user)
      :wheel(side, step) => session.move(side, session.panes[Int(side)].offset + step, :user)
      :obey(side) => session.obey(side)
      :merge(side) => session.merge(side)
      :deliver(side) => session.deliver(side)
      :resize(viewport) => session.resize(layout_of(sections, viewport))
    }
  }

  session.settle()
  for side in Side.all {
    if side == session.sync.leader or not session.was_user_missed {
      expect session.panes[Int(side)].offset == session.sync.offset(side)
    }
  }
}

type Edit = same(u8) | removed(u8) | added(u8)

test "scrolling a diff pixel by pixel, in either pane by turns, never jumps or reverses" (
  edits: [Edit; 6],
  start: u8,
  turns: List<(Side, i8)>,
) {
  sections = edits.map(change => match change {
    :same(height) => Section.matched(height, height)
    :removed(height) => Section.left_only(height)
    :added(height) => Section.right_only(height)
  })

  var session = Session(layout_of(sections, 200))
  session.move(:left, 400 + 2 * Int(start), :user)
  session.settle()
  var lag = 0  // How far out of step the follower was when the lead last changed.
  for (side, distance) in turns {
    followers_own = edits.sum(change => match change {
      :removed(height) if side == :right => Int(height)
      :added(height) if side == :left => Int(height)
      else => 0
    })

    if side != session.sync.leader and distance != 0 {
      in_step = session.layout.follower_offset(side, session.panes[Int(side)].offset)
      lag = (in_step - session.panes[Int(side.other())].offset).abs()
    }

    // It keeps pace, and has half a viewport both to pass its own sections and to make up the lag.
    fastest = 1 + followers_own.ceil_div(100) + lag.ceil_div(100)
    step = Int(distance).sign()
    for _ in 0..Int(distance).abs() {
      before = session.panes[Int(side.other())].offset
      session.move(side, session.panes[Int(side)].offset + step, :user)
      session.settle()
      expect 0 <= (session.panes[Int(side.other())].offset - before) * step <= fastest
    }
  }
}

// If a leader's report could settle the commands before its match, each round here would turn fresh
// echoes into a user's moves, and the panes would never rest.
test "reports that are mistaken for echoes don't start a feedback loop" {
  var session = Session(layout_of([], 200))
  for offset in [10, 5, 30, 5] { session.move(:left, offset, :user) }
  for offset in [20, 5] { session.move(:right, offset, :user) }
  for _ in 0..10 {
    for side in [Side.left, Side.left, Side.right, Side.right] {
      session.obey(side)
      session.deliver(side)
    }
  }

  expect session.is_quiet()
}
