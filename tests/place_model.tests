// Compares `keep_place` and `go_to` with a plain model, which knows each block of text by an id.
// The panes here answer at once.
import scrollsync { Command, Layout, Side, Sync }

import ../helpers { Documents, Section, stack }

data Block { id: Int, section: Section }
data Draft { blocks: List<Block>, viewports: (u8, u8), is_hidden: [Bool; 2] = [false, false] }

// Nothing has any height in a pane that's hidden.
fn Draft.height(self, block: Block, side: Side) -> u8 {
  (left, right) = block.section.heights()
  if @is_hidden[Int(side)] { 0 } else if side is :left { u8(left) } else { u8(right) }
}

fn Draft.documents(self) -> Documents {
  sections = @blocks.map(block => {
    (left, right) = (@height(block, :left), @height(block, :right))
    if block.section is :unpaired(_, _) {
      Section.unpaired(left, right)
    } else {
      Section.matched(left, right)
    }
  })

  stack(sections, @viewports.0, @viewports.1)
}

fn Draft.scrolls(self, side: Side) -> Bool { @layout().pane(side).max_offset() > 0 }

fn Draft.is_alone(self, side: Side) -> Bool { @scrolls(side) and not @scrolls(side.other()) }

fn Draft.layout(self) -> Layout { @documents().layout() }

fn Draft.paired_ids(self) -> List<Int> {
  @blocks.filter(block => block.section is not :unpaired(_, _)).map(block => block.id)
}

type Mark = start | top_of(Int) | bottom_of(Int) | end

// Returns where each edge is, from top to bottom.
fn Draft.marks(self, side: Side) -> Map<Mark, Int> {
  var marks = Map<Mark, Int>(), top = 0
  marks[:start] = 0
  for block in @blocks {
    height = @height(block, side)
    if block.section is not :unpaired(_, _) {
      marks[:top_of(block.id)] = top
      marks[:bottom_of(block.id)] = top + height
    }

    top += height
  }

  marks[:end] = top
  marks
}

// Each end of a spot has several marks if their pairs were folded at one place. The nearest is
// first.
type Spot = top | bottom | between(List<Mark>, List<Mark>, Int, Int)

// How things stood before the first of a run of resizes.
data Start { draft: Draft, whereabouts: [Command; 2], spots: List<Spot?>, was_in_step: Bool? }

// Where a pane was when the user switched away from it, and the pairs that outlasted that.
data Departure { draft: Draft, offset: Int, ids: List<Int> }

type Model {
  draft: Draft,
  sync: Sync,
  spots: List<Spot?> = [none, none],
  was_in_step: Bool? = none,
  start: Start? = none,
  departures: List<Departure?> = [none, none],
}

// A pane that can't scroll only has a spot that's left from when it could.
fn Model.spot(self, side: Side, next: Draft, named: Side?) -> Spot? {
  is_alone = named is none and @draft.is_alone(side)
  match @spots[Int(side)] {
    some(:between(old_uppers, old_lowers, part, whole)) => {
      (uppers, lowers) =
        (@draft.still_folded(old_uppers, next), @draft.still_folded(old_lowers, next))
      if not uppers.is_empty() and not lowers.is_empty() {
        (from, to) = (@draft.at(side, uppers[0]), @draft.at(side, lowers[0]))
        if from == to or not (side == @sync.leader or is_alone) {
          return Spot.between(uppers, lowers, part, whole)
        }

        nearest = @draft.spot_at(side, from + (to - from) * part / whole, next)
        if nearest is :between(above, below, _, height) and height == to - from {
          return Spot.between(above, below, part, whole)
        }

        return nearest
      }
    }
    some(spot) => return spot
    none => {}
  }

  if not @draft.scrolls(side) { return none }
  offset = @sync.offset(side)
  if offset == 0 { return Spot.top }
  if offset == @draft.layout().pane(side).max_offset() { return Spot.bottom }
  @draft.spot_at(side, offset, next)
}

fn Draft.at(self, side: Side, mark: Mark) -> Int {
  marks = @marks(side)
  marks.get(mark) else panic("a spot's edges have survived")
}

// Returns those of the marks that survive, and are the same edge of the same regions as the first.
fn Draft.still_folded(self, marks: [Mark], next: Draft) -> List<Mark> {
  (ids, pairs, survivors) = (@paired_ids(), @documents().pairs, next.marks(:left))
  marks.filter(
    mark => survivors.has(mark) and match (mark, marks[0]) {
      (:top_of(a), :top_of(b)) | (:bottom_of(a), :bottom_of(b)) =>
        ids.find(a).map(at => pairs[at]) == ids.find(b).map(at => pairs[at])
      else => mark == marks[0]
    }
  )
}

fn Draft.spot_at(self, side: Side, offset: Int, next: Draft) -> Spot {
  survivors = next.marks(side)
  marks = @marks(side).entry_list().filter(mark => survivors.has(mark.key))
  above = marks.count(mark => mark.value <= offset)
  (upper, lower) = (marks[above - 1], marks[above])
  uppers = @still_folded(marks[..above].reversed().map(mark => mark.key), next)
  lowers = @still_folded(marks[above..].map(mark => mark.key), next)
  :between(uppers, lowers, offset - upper.value, lower.value - upper.value)
}

fn Draft.offset_of(self, side: Side, spot: Spot?) -> Int {
  end = @layout().pane(side).max_offset()
  match spot else :top {
    :top => 0
    :bottom => end
    :between(uppers, lowers, part, whole) => {
      (from, to) = (@at(side, uppers[0]), @at(side, lowers[0]))
      min(from + (to - from) * part / whole, end)
    }
  }
}

fn Model.is_in_step(self, leader: Side) -> Bool {
  (layout, led) = (@draft.layout(), @sync.leader)
  were_in_step =
    @was_in_step else (@sync.offset(led.other()) == layout.follower_offset(led, @sync.offset(led)))
  if leader == led { return were_in_step }
  reach = if were_in_step { 1 } else { 0 }
  lowest = layout.follower_offset(leader, @sync.offset(leader) - reach)
  lowest <= @sync.offset(led) <= layout.follower_offset(leader, @sync.offset(leader) + reach)
}

// Returns which pane leads when none is named, and whether the other is put in step.
fn Model.lead(self, next: Draft, spots: [Spot?]) -> (Side, Bool) {
  led = @sync.leader
  (own, other) = (spots[Int(led)], spots[Int(led.other())])
  var is_in_step = @is_in_step(led)
  if next.scrolls(led) {
    if other is none { return (led, true) }
    if own is none { return (led.other(), true) }
    (at, other_at) = (next.offset_of(led, own), next.offset_of(led.other(), other))
    would_move = next.layout().follower_offset(led, at) != other_at
    if would_move and @draft.scrolls(led.other()) and not @draft.scrolls(led) {
      if at == 0 or at == next.offset_of(led, Spot.bottom) { return (led.other(), false) }
      is_in_step = false
    }
  }

  (led, is_in_step)
}

// Returns where a pane was, if this change switches back to it and the user has only switched.
fn Model.note_switch(edit self, next: Draft, named: Side?) -> Int? {
  is_switch = named is none
    and not Side.all.all(side => next.scrolls(side))
    and Side.all.any(side => next.scrolls(side) != @draft.scrolls(side))
  var back: Int? = none
  for side in Side.all {
    departure = @departures[Int(side)].take()
    if not is_switch { continue }
    if @draft.is_alone(side) {
      ids = @draft.paired_ids().filter(id => next.paired_ids().has(id))
      @departures[Int(side)] = Departure { draft: @draft, offset: @sync.offset(side), ids }
    } else if departure is some(from) and from.ids.all(id => next.paired_ids().has(id)) {
      is_as_it_was = from.draft.layout().pane(side) == next.layout().pane(side)
        and from.ids.all(id => {
          [Mark.top_of(id), Mark.bottom_of(id)].all(
            mark => from.draft.at(side, mark) == next.at(side, mark)
          )
        })

      if is_as_it_was { back = from.offset }
      if not next.scrolls(side) { @departures[Int(side)] = from }
    }
  }

  back
}

fn Model.keep_place(edit self, next: Draft, named: Side?, is_resize: Bool = false) {
  if next.documents() == @draft.documents() and next.paired_ids() == @draft.paired_ids() {
    expect @sync.keep_place(next.layout(), typing_in: named).is_empty()
    return
  }

  back = @note_switch(next, named)
  if not is_resize { @start = none }
  if @start is some(start) and start.draft.documents() == next.documents() {
    @go_back(start, next)
    return
  }

  if is_resize and @start is none {
    whereabouts = @whereabouts()
    @start = Start { draft: @draft, whereabouts, spots: @spots, was_in_step: @was_in_step }
  }

  layout = next.layout()
  var spots = Side.all.map(side => @spot(side, next, named))
  (leader, is_in_step) = if named is some(side) {
    (side, @is_in_step(side))
  } else {
    @lead(next, spots)
  }

  var offsets = Side.all.map(side => next.offset_of(side, spots[Int(side)]))
  for at, side in Side.all {
    if named is not none or not next.is_alone(side) or @draft.scrolls(side) { continue }
    if spots[at] is none { spots[at] = spots[Int(side.other())] }
    offsets[at] = back else next.offset_of(side, spots[at])
    if offsets[at] != next.offset_of(side, spots[at]) { spots[at] = none }
  }

  follower = leader.other()
  (own, other) = (spots[Int(leader)], spots[Int(follower)])
  @spots[Int(leader)] = if named is none { own } else { none }
  @spots[Int(follower)] = other
  @was_in_step = is_in_step

  (end, other_end) = (layout.pane(leader).max_offset(), layout.pane(follower).max_offset())
  at = if named is none { offsets[Int(leader)] } else { min(@sync.offset(leader), end) }
  var other_at = offsets[Int(follower)]
  if end > 0 and is_in_step { other_at = layout.follower_offset(leader, at) }
  if end > 0 and at == 0 { other_at = 0 }
  if end > 0 and at == end { other_at = other_end }

  needed = @needed(
    [Command { side: leader, offset: at }, Command { side: follower, offset: other_at }],
    layout,
  )
  var old_indexes = List<Int?>()
  for id in next.paired_ids() { old_indexes.push(@draft.paired_ids().find(id)) }

  before = Side.all.map(side => @sync.offset(side))
  commands = if is_resize {
    @sync.keep_place(layout)
  } else {
    @sync.keep_place(layout, old_indexes, named)
  }

  expect commands == needed
  is_closed_up = own is some(:between(uppers, lowers, _, _))
    and @draft.at(leader, uppers[0]) == @draft.at(leader, lowers[0])
  if named is none and not is_closed_up { @expect_top_pair_stays(before[Int(leader)], next) }
  @draft = next
  @answer(before, needed)
  expect (@sync.leader, @sync.offset(leader), @sync.offset(follower)) == (leader, at, other_at)
}

fn Model.go_back(edit self, start: Start, next: Draft) {
  (before, needed) =
    (Side.all.map(side => @sync.offset(side)), @needed(start.whereabouts, next.layout()))
  expect @sync.keep_place(next.layout()) == needed
  @draft = next
  @spots = start.spots
  @was_in_step = start.was_in_step
  @start = none
  @answer(before, needed)
  expect @whereabouts() == start.whereabouts
}

// Returns where each pane is, with the leader first.
fn Model.whereabouts(self) -> [Command; 2] {
  (leader, follower) = (@sync.leader, @sync.leader.other())
  [
    Command { side: leader, offset: @sync.offset(leader) },
    Command { side: follower, offset: @sync.offset(follower) },
  ]
}

// Leaves out a command to where its pane is, or will stop by itself.
fn Model.needed(self, commands: [Command], layout: Layout) -> List<Command> {
  commands.filter(to => to.offset != min(@sync.offset(to.side), layout.pane(to.side).max_offset()))
}

// Away from the ends, a pair that was at the leader's top and kept its height hasn't moved on
// screen.
fn Model.expect_top_pair_stays(self, was_at: Int, next: Draft) {
  side = @sync.leader
  if not (0 < was_at < @draft.layout().pane(side).max_offset()) { return }
  for id in @draft.paired_ids().filter(old_id => next.paired_ids().has(old_id)) {
    (top, bottom) = (@draft.at(side, :top_of(id)), @draft.at(side, :bottom_of(id)))
    shift = next.at(side, :top_of(id)) - top
    if top <= was_at < bottom and next.at(side, :bottom_of(id)) == bottom + shift {
      expect @sync.offset(side) == min(was_at + shift, next.layout().pane(side).max_offset())
    }
  }
}

// Reports each stop at a new end, and then each command.
fn Model.answer(edit self, before: [Size], commands: [Command]) {
  for side in Side.all {
    end = @draft.layout().pane(side).max_offset()
    if before[Int(side)] > end { expect @sync.scrolled(side, end) is none }
  }

  for command in commands { expect @sync.scrolled(command.side, command.offset) is none }
}

fn Model.scroll(edit self, side: Side, distance: Int) {
  offset = (@sync.offset(side) + distance).clamp(0, @draft.layout().pane(side).max_offset())
  if offset != @sync.offset(side) { @forget_places() }
  if @sync.scrolled(side, offset) is some(echo) { _ = @sync.scrolled(echo.side, echo.offset) }
  expect @sync.offset(side) == offset
}

fn Model.set_layout(edit self, next: Draft) {
  before = Side.all.map(side => @sync.offset(side))
  command = @sync.set_layout(next.layout())
  if next.documents() == @draft.documents() { return }
  @draft = next
  @forget_places()
  @answer(before, [command].filter_map(given => given))
}

fn Model.go_to(edit self, pick: Int, margin: Size) {
  (ids, layout) = (@draft.paired_ids(), @draft.layout())
  if ids.is_empty() { return }
  index = pick % ids.size
  gap = min(margin, Int(min(@draft.viewports.0, @draft.viewports.1)) / 2)
  tops = Side.all.map(side => @draft.at(side, :top_of(ids[index])))
  ends = Side.all.map(side => layout.pane(side).max_offset())
  var offsets = List<Int>.filled_by(2, at => (tops[at] - gap).clamp(0, ends[at]))
  for (high, low) in [(0, 1), (1, 0)] {
    if not ends.has(0) and offsets[high] == 0 and offsets[low] == ends[low] {
      if tops[high] == 0 { offsets[low] -= 1 } else { offsets[high] = 1 }
    }
  }

  before = Side.all.map(side => @sync.offset(side))
  commands = @sync.go_to(index, margin)
  both =
    [@sync.leader, @sync.leader.other()].map(side => Command { side, offset: offsets[Int(side)] })
  expect commands == both.filter(to => to.offset != before[Int(to.side)])
  @forget_places()
  @answer(before, commands)
  expect both.all(to => @sync.offset(to.side) == to.offset)
}

fn Model.forget_places(edit self) {
  @spots = [none, none]
  @departures = [none, none]
  @was_in_step = none
  @start = none
}

type Change =
  | resize(u8, u8)
  | rewrite(u8, Section)
  | insert(u8, Section)
  | remove(u8)
  | hide_or_show(Side)
  | show_only(Side)

fn Draft.changed(self, change: Change, new_id: Int) -> Draft {
  var next = copy self
  count = @blocks.size
  match change {
    :resize(left, right) => next.viewports = (left, right)
    :hide_or_show(side) => next.is_hidden[Int(side)] = not @is_hidden[Int(side)]
    :show_only(side) => next.is_hidden = [side != :left, side != :right]
    :insert(at, section) => next.blocks.insert(Int(at) % (count + 1), Block { id: new_id, section })
    :rewrite(at, section) => if count > 0 { next.blocks[Int(at) % count].section = section }
    :remove(at) => if count > 0 { _ = next.blocks.remove(Int(at) % count) }
  }

  next
}

type Step =
  | wheel(Side, i8)
  | change(Change)
  | resize([Change; 3], Bool)
  | type_in(Side, Change)
  | set_layout(Change)
  | go_to(u8, u8)

test "every answer is the model's, through any edits, resizes, scrolling and going to pairs" (
  sections: [Section; 8],
  rounds: [(Step, Change, Change); 15],
) {
  blocks = List.filled_by(8, id => Block { id, section: sections[id] })
  draft = Draft { blocks, viewports: (30, 40) }
  var model = Model { draft, sync: Sync(draft.layout(), tolerance: 0) }
  var steps: List<Step> = [:wheel(:left, 100)]
  for (step, first, second) in rounds { steps += [step, :change(first), :change(second)] }
  for number, step in steps {
    match step {
      :change(change) => model.keep_place(model.draft.changed(change, 8 + number), none)
      :resize(changes, goes_back) => {
        first = copy model.draft
        for change in changes {
          next = model.draft.changed(change, 8 + number)
          if next.paired_ids() == first.paired_ids() and next.blocks.size == first.blocks.size {
            model.keep_place(next, none, is_resize: true)
          }
        }

        if goes_back { model.keep_place(first, none, is_resize: true) }
      }
      :type_in(side, change) => model.keep_place(model.draft.changed(change, 8 + number), side)
      :wheel(side, distance) => model.scroll(side, distance)
      :go_to(pick, margin) => model.go_to(pick, margin)
      :set_layout(change) => model.set_layout(model.draft.changed(change, 8 + number))
    }
  }
}
