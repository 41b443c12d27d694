// What `keep_place` has been given, and what kind of change that is.
import ./geometry { Side }
import ./layout { Layout }
import ./position { Position }
import ./survivors { BadIndexes, changes_nothing, checked_indexes }

internal type Change {
  internal readonly before: read Layout,
  internal readonly from: Position,  // Where the panes are in that layout.
  internal readonly after: read Layout,
  internal readonly old_indexes: List<Size?>,  // It has none for a pair that's new.
  internal readonly keeps_indexes: Bool,  // Whether there's no list, and there are as many pairs.
  internal readonly typing_in: Side?,
}
  claim @from.suits(@before.measured)
  claim @old_indexes.size == @after.measured.pairs.size
  claim every entry in @old_indexes {
    if entry is some(index) { index < @before.measured.pairs.size }
  }

internal fn Change.new(
  before: Layout,
  from: Position,
  after: Layout,
  given: [Int?]?,
  typing_in: Side?,
) -> Change fails BadIndexes {
  proved require from.suits(before.measured)

  (old_count, new_count) = (before.measured.pairs.size, after.measured.pairs.size)
  old_indexes = checked_indexes(given, old_count, new_count)
  keeps_indexes = given is none and old_count == new_count
  Change { before, from, after, old_indexes, keeps_indexes, typing_in }
}

// Whether the measurements are the same, with each pair where it was.
internal fn Change.only_measures_again(self) -> Bool {
  changes_nothing(@before, @after, @old_indexes)
}

internal fn Change.is_resize(self) -> Bool { @keeps_indexes and @typing_in is none }

// Returns the pane that couldn't scroll and is now the only one that can, unless a pane is named.
internal fn Change.shown_alone(self) -> Side? {
  side = try @after.lone_side()
  if @typing_in is none and not @before.scrolls(side) { side } else { none }
}

// Whether it hides the only pane that can scroll, or shows one alone, or both, and names neither.
internal fn Change.is_switch(self) -> Bool {
  @typing_in is none
    and @before.lone_side() != @after.lone_side()
    and not (@after.scrolls(:left) and @after.scrolls(:right))
}
