// Two panes that are slow to act and slow to report, with a user in each of them. Each report is
// checked as it arrives: an echo mustn't take the lead, and a user's move must.
import scrollsync { BadRegion, Command, Layout, Side, Sync }

// If a user lands on a commanded offset, that can't be told from a merged echo, and the echoes that
// are then on their way can't be told from the user's next moves. Those are `unclear`.
pub type Cause = user | program | unclear
data Scroll { offset: Int, cause: Cause }

type FakePane {
  offset: Int = 0,
  commands: List<Scroll> = [],  // Those that it hasn't carried out yet.
  reports: List<Scroll> = [],   // Those that haven't arrived yet.
  last_arrived: Int = 0,
  ever_sent_to: Set<Int> = Set(),  // Every offset that's within the tolerance of one.
}

pub type Tolerance = Int where 0 <= it <= 3

pub type Session {
  pub layout: Layout,
  pub tolerance: Tolerance,
  pub sync: Sync,
  panes: List<FakePane> = [FakePane {}, FakePane {}],
  pub was_user_missed: Bool = false,  // Whether a user has been taken for an echo or a repeat.
  pub excess: Int = 0,                // What a pane adds to a report of its bottom.
}

pub fn Session.new(layout: Layout, tolerance: Tolerance = 0) -> Session {
  Session { layout, tolerance, sync: Sync(layout, tolerance) }
}

pub fn Session.real_offset(self, side: Side) -> Int { @panes[Int(side)].offset }

// Like a browser, a pane stays within its document, and only reports a change.
pub fn Session.move(edit self, side: Side, wanted: Int, cause: Cause) {
  offset = wanted.clamp(0, @layout.pane(side).max_offset())
  edit pane = @panes[Int(side)]
  if offset != pane.offset { pane.reports.push(Scroll { offset, cause }) }
  pane.offset = offset
}

pub fn Session.send(edit self, given: Command?) {
  command = given else return
  @panes[Int(command.side)].commands.push(Scroll { offset: command.offset, cause: :program })
  @note_sent_to(command.side, command.offset)
}

fn Session.note_sent_to(edit self, side: Side, offset: Int) {
  for miss in -@tolerance..=@tolerance { @panes[Int(side)].ever_sent_to.add(offset + miss) }
}

// A pane may miss the offset that it was sent to, by as much as the tolerance.
pub fn Session.obey(edit self, side: Side, miss: Int = 0) {
  if @panes[Int(side)].commands.is_empty() { return }
  command = @panes[Int(side)].commands.remove(0)
  @move(side, command.offset + miss.clamp(-@tolerance, @tolerance), command.cause)
}

// Reports where a pane is, though it hasn't moved.
fn Session.repeat(edit self, side: Side) {
  edit pane = @panes[Int(side)]
  cause = pane.reports.last()?.cause else :program
  pane.reports.push(Scroll { offset: pane.offset, cause })
}

// Merges a pane's two oldest reports into one.
pub fn Session.merge(edit self, side: Side) {
  edit reports = @panes[Int(side)].reports
  if reports.size >= 2 { _ = reports.remove(0) }
}

pub fn Session.deliver(edit self, side: Side) {
  edit pane = @panes[Int(side)]
  if pane.reports.is_empty() { return }
  report = pane.reports.remove(0)
  limit = @layout.pane(side).max_offset()
  has_moved = min(report.offset, limit) != min(pane.last_arrived, limit)
  looks_commanded =
    pane.ever_sent_to.has(report.offset) or pane.ever_sent_to.has(min(report.offset, limit))

  // A user who undoes a command before it's reported can't be told from a repeated report.
  if report.cause is :user and report.offset == pane.last_arrived { @was_user_missed = true }
  pane.last_arrived = report.offset

  leader = @sync.leader
  command = @sync.scrolled(side, report.offset + if report.offset == limit { @excess } else { 0 })
  match report.cause {
    :program => expect @sync.leader == leader
    :user | :unclear if looks_commanded => {
      is_followed = @sync.leader == side and @sync.offset(side) == min(report.offset, limit)
      if not is_followed { @was_user_missed = true }
      mark_unclear(edit pane.commands)
      mark_unclear(edit pane.reports)
    }
    :user | :unclear => expect @sync.leader == if has_moved { side } else { leader }
  }

  @send(command)
}

fn mark_unclear(edit scrolls: List<Scroll>) {
  for edit scroll in scrolls {
    if scroll.cause is :program { scroll.cause = :unclear }
  }
}

pub fn Session.set_layout(edit self, layout: Layout) {
  @layout = layout
  command = @sync.set_layout(layout)
  @send(command)
  @stop_at_ends()
}

pub fn Session.keep_place(edit self, layout: Layout, typing_in: Side? = none) {
  @layout = layout
  for command in @sync.keep_place(layout, typing_in: typing_in) { @send(command) }
  @stop_at_ends()
}

pub fn Session.go_to(edit self, pair_index: Int, margin: Size) {
  for command in @sync.go_to(pair_index, margin) { @send(command) }
}

fn Session.stop_at_ends(edit self) {
  for side in Side.all {
    @note_sent_to(side, @layout.pane(side).max_offset())

    // Cutting short a scroll that nobody has heard of yet counts as part of that scroll.
    cause = @panes[Int(side)].reports.last()?.cause else :program
    @move(side, @real_offset(side), cause)
  }
}

pub fn Session.obey_all(edit self, side: Side) {
  while not @panes[Int(side)].commands.is_empty() { @obey(side) }
}

pub fn Session.finish(edit self, side: Side) {
  @obey_all(side)
  while not @panes[Int(side)].reports.is_empty() { @deliver(side) }
}

// Once a pane is said to be idle, its earlier commands no longer excuse missing its user.
pub fn Session.idle(edit self, side: Side) {
  @finish(side)
  @sync.idle(side)
  @panes[Int(side)].ever_sent_to = Set()
}

// Each pane finishes what it has, which may command the other. With no feedback, all is then quiet
// once the first has answered the second's commands.
pub fn Session.settle(edit self) {
  for side in [Side.left, Side.right, Side.left] { @finish(side) }
  expect @is_quiet()
}

pub fn Session.is_quiet(self) -> Bool {
  @panes.all(pane => pane.commands.is_empty() and pane.reports.is_empty())
}

pub fn Session.whereabouts(self) -> (Side, Int, Int) {
  (@sync.leader, @sync.offset(:left), @sync.offset(:right))
}

// How far a pane is from where the package takes it to be.
fn Session.miss(self, side: Side) -> Int { (@real_offset(side) - @sync.offset(side)).abs() }

pub fn Session.expect_at_rest(self, max_miss: Tolerance) {
  expect @is_quiet()
  for side in Side.all { expect @miss(side) <= max_miss }
}

pub fn Session.expect_user_is_followed(edit self, side: Side, offset: Int) {
  before = @real_offset(side)
  @move(side, offset, :user)
  @deliver(side)
  now = @real_offset(side)
  if now != before { expect @sync.leader == side and @sync.offset(side) == now }
}

pub type Miss = Int where -3 <= it <= 3

pub type Event<Shape> =
  | drag(Side, u16)
  | wheel(Side, i8)
  | obey(Side, Miss)
  | merge(Side)
  | repeat(Side)
  | deliver(Side)
  | resize(Shape)

pub fn Session.race<Shape>(
  edit self,
  events: [Event<Shape>],
  lay_out: fn(Shape) -> Layout fails BadRegion,
) {
  for event in events {
    match event {
      :drag(side, offset) => @move(side, offset, :user)
      :wheel(side, step) => @move(side, @real_offset(side) + step, :user)
      :obey(side, miss) => @obey(side, miss)
      :merge(side) => @merge(side)
      :repeat(side) => @repeat(side)
      :deliver(side) => @deliver(side)
      :resize(shape) => @set_layout(lay_out(shape))
    }
  }
}

pub fn Session.play<Shape>(
  edit self,
  events: [Event<Shape>],
  lay_out: fn(Shape) -> Layout fails BadRegion,
) {
  @race(events, lay_out)
  @settle()
  expect @miss(@sync.leader) == 0
  if not @was_user_missed { @expect_at_rest(max_miss: @tolerance) }
}
