// Works out which pairs survive from one layout to the next.
import ./chain { longest_chain }
import ./geometry { Pair, Region }
import ./layout { Layout }
import ./numbering { Rank, bottom_edge, first_edge, last_edge, top_edge }

// Why a list of old indexes was refused. A case holds the index of the new pair that's at fault.
pub type BadIndexes = wrong_length | unknown(Size) | repeated(Size)

pub BadIndexes is Shown {
  fn text(self) -> Text {
    match self {
      :wrong_length => "the list of old indexes doesn't have one entry for each new pair"
      :unknown(at) => "the old index of pair {at} isn't in the present layout"
      :repeated(at) => "the old index of pair {at} is also given for an earlier pair"
    }
  }
}

// Returns each new pair's old index, or none if it's new. With no list, indexes are as they were.
internal fn checked_indexes(given: [Int?]?, old_count: Size, new_count: Size) -> List<Size?>
    fails BadIndexes {
  claim fails == is_bad_list(given, old_count, new_count)
  claim if succeeds {
    result.size == new_count and every at, entry in result {
      match entry {
        some(index) => index < old_count and given_index(given, old_count, at) == index
        none => given_index(given, old_count, at) is none
      }
    }
  }

  indexes = given else return List<Size?>.filled_by(new_count, index => if index < old_count {
    index
  } else {
    none
  })

  if indexes.size != new_count { fail :wrong_length }

  var checked = List<Size?>.filled(new_count, none), is_used = List.filled(old_count, false)
  for at, entry in indexes {
    invariant every index, used in is_used {
      used == any i in 0..at { indexes[i] == index }
    }

    index = entry else continue
    if not (0 <= index < old_count) { fail :unknown(at) }
    if is_used[index] { fail :repeated(at) }
    is_used[index] = true
    checked[at] = index
  }

  checked
}

internal spec fn is_bad_list(given: [Int?]?, old_count: Int, new_count: Int) -> Bool {
  indexes = given else return false
  indexes.size != new_count or any at in 0..indexes.size { is_bad_entry(indexes, old_count, at) }
}

spec fn is_bad_entry(indexes: [Int?], old_count: Int, at: Int) -> Bool {
  0 <= at < indexes.size
    and indexes[at] is some(index)
    and (index < 0 or index >= old_count or any i in 0..at { indexes[i] == index })
}

spec fn given_index(given: [Int?]?, old_count: Int, at: Int) -> Int? {
  indexes = given else return if at < old_count { at } else { none }
  if 0 <= at < indexes.size { indexes[at] } else { none }
}

internal spec fn is_unchanged_by(before: Layout, after: Layout, given: [Int?]?) -> Bool {
  before.pane(:left) == after.pane(:left)
    and before.pane(:right) == after.pane(:right)
    and before.measured.pairs.size == after.measured.pairs.size
    and every at, pair in after.measured.pairs {
      given_index(given, before.measured.pairs.size, at) is some(index)
        and before.measured.pairs.get(index) == pair
    }
}

// Whether the measurements are the same, with each pair where it was.
internal fn changes_nothing(before: Layout, after: Layout, old_indexes: [Size?]) -> Bool {
  require old_indexes.size == after.measured.pairs.size

  for at, entry in old_indexes {
    index = entry else return false
    if before.measured.pairs.get(index) != after.measured.pairs[at] { return false }
  }

  before.measured.pairs.size == after.measured.pairs.size
    and before.pane(:left) == after.pane(:left)
    and before.pane(:right) == after.pane(:right)
}

// Pairs that are folded together are numbered in the order of their indexes. If the same pairs
// are then listed in another order, this has the index that each had before, so that the numbers in
// a place stay right.
internal data Listing { first_indexes: List<Size> = [] }

// Takes the old indexes of a layout in which nothing else has changed.
internal fn Listing.relisted(self, old_indexes: [Size?]) -> Listing {
  claim if every at, entry in old_indexes { entry == at } { result == self }

  if every at in 0..old_indexes.size { old_indexes[at] == at } { return self }
  Listing {
    first_indexes: old_indexes.filter_map(entry => entry.map(index => @first_index(index))),
  }
}

// Until the pairs are listed anew, each has its first index.
fn Listing.first_index(self, index: Size) -> Size { @first_indexes.get(index) else index }

// Returns the first index of each pair that has a fold's regions, in order.
internal fn Listing.members(self, fold: Pair, pairs: [Pair]) -> List<Size> {
  var members = List<Size>()
  for index, pair in pairs {
    if pair == fold { members.push(@first_index(index)) }
  }

  members.sorted()
}

// Returns the indexes of the pairs that a layout keeps, in the order of their edges' numbers.
fn Listing.ranked(self, layout: Layout) -> List<Size> {
  if @first_indexes.is_empty() {
    layout.kept()
  } else {
    layout.kept_by(index => @first_index(index))
  }
}

// An edge that survives, by its number in each layout.
internal data Edge { was: Size, now: Size }

// The rank of a real pair. No list is longer than this, so the numbers of its edges fit in a Size.
type KeptRank = Rank where 0 <= it <= 1 << 48

// Returns the documents' top, the top and bottom of each survivor in order, and the documents'
// bottom.
internal fn surviving_edges(
  before: Layout,
  after: Layout,
  old_indexes: [Size?],
  old_listing: Listing = Listing {},
  new_listing: Listing = Listing {},
) -> List<Edge> {
  proved require old_indexes.size == after.measured.pairs.size
  proved require every entry in old_indexes {
    if entry is some(index) { index < before.measured.pairs.size }
  }

  claim terminates
  claim reach_both_ends(result, before)

  (old_kept, new_kept) = (old_listing.ranked(before), new_listing.ranked(after))
  var old_ranks = List<KeptRank?>.filled(before.measured.pairs.size, none)
  for rank, index in old_kept { old_ranks[index] = rank }

  // With the old layout set beside the new one, pairs that have changed order cross.
  var ranks = List<(KeptRank, KeptRank)>(), moves = List<Pair>()
  for rank, index in new_kept {
    old_index = old_indexes[index] else continue
    old_rank = old_ranks[old_index] else continue
    ranks.push((old_rank, rank))
    moves.push(Pair { left: span(before, old_rank), right: span(after, rank) })
  }

  is_in_order = ranks.map(((old_rank, _)) => old_rank).is_sorted()
  chain = if is_in_order {
    List<Size>.filled_by(ranks.size, at => at)
  } else {
    longest_chain(moves)
  }

  var edges: List<Edge> = [Edge { was: first_edge, now: first_edge }]
  for at in chain {
    (old_rank, rank) = ranks[at]
    edges.push(Edge { was: top_edge(old_rank), now: top_edge(rank) })
    edges.push(Edge { was: bottom_edge(old_rank), now: bottom_edge(rank) })
  }

  edges.push(Edge { was: last_edge(old_kept.size), now: last_edge(new_kept.size) })
  edges
}

internal spec fn reach_both_ends(edges: [Edge], before: Layout) -> Bool {
  edges.size > 0 and edges[0].was == 0 and edges[edges.size - 1].was == before.edge_count() - 1
}

// Adds up a kept pair's two regions, since either alone may be empty and not show its order.
fn span(layout: Layout, rank: Rank) -> Region {
  (left, right) = (layout.region_at(:left, rank), layout.region_at(:right, rank))
  Region { top: left.top + right.top, bottom: left.bottom + right.bottom }
}
