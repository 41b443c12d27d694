// Why no set of pairs is larger than the chain that the sweep finds.
//
// The sweep gives each pair a depth, and any two of the same depth cross. So a set that doesn't
// cross has at most one pair of each depth, and the chain has one of every depth.
part of chain

spec fn sweep_key_le(a: Pair, b: Pair) -> Bool {
  (a.left.top, a.left.bottom, a.right.top, a.right.bottom)
    <= (b.left.top, b.left.bottom, b.right.top, b.right.bottom)
}

// Each pair below the top is linked to one that precedes it and is one less deep.
spec fn links_go_up(pairs: [Pair], depths: [Int], previous: [Size]) -> Bool {
  require depths.size == pairs.size and previous.size == pairs.size

  every i, j in previous {
    if depths[i] > 0 {
      j < pairs.size and pairs[j].precedes(pairs[i]) and depths[j] == depths[i] - 1
    }
  }
}

spec fn equal_depths_cross(pairs: [Pair], depths: [Int]) -> Bool {
  require depths.size == pairs.size

  every i in 0..pairs.size {
    every j in 0..pairs.size {
      if i != j and 0 <= depths[i] == depths[j] { not pairs[i].precedes(pairs[j]) }
    }
  }
}

spec fn Tail.is_from(self, pairs: [Pair], depths: [Int]) -> Bool {
  pairs.get(@index) == @pair and depths.get(@index) == @depth and @pair.is_upright()
}

// Whether the tail of some depth ends at or above a distance down the right document.
spec fn ends_by(tails: [Tail], depth: Int, distance: Int) -> Bool {
  0 <= depth < tails.size and tails[depth].pair.right.bottom <= distance
}

// The tails are in order, and each pair that has a depth is either unpassed, or ends no higher than
// the tail of that depth.
spec fn accounts_for(pairs: [Pair], depths: [Int], unpassed: [Tail], tails: [Tail]) -> Bool {
  require depths.size == pairs.size

  (every depth, tail in tails { tail.is_from(pairs, depths) and tail.depth == depth })
    and (every j in 0..tails.size {
      every i in 0..j { tails[i].pair.right.bottom <= tails[j].pair.right.bottom }
    })
    and (every tail in unpassed {
      tail.is_from(pairs, depths)
        and (tail.depth == 0 or ends_by(tails, tail.depth - 1, tail.pair.right.top))
    })
    and every i, depth in depths {
      depth < 0
        or ends_by(tails, depth, pairs[i].right.bottom)
        or any tail in unpassed { tail.index == i }
    }
}

spec fn is_offered(before: [Tail], tail: Tail, after: [Tail]) -> Bool {
  after.size == max(before.size, tail.depth + 1) and every depth, kept in after {
    if depth == tail.depth and not ends_by(before, depth, tail.pair.right.bottom) {
      kept == tail
    } else {
      depth < before.size and kept == before[depth]
    }
  }
}

proof fn push_accounts(
  pairs: [Pair],
  depths: [Int],
  unpassed: [Tail],
  tails: [Tail],
  tail: Tail,
  pushed: [Tail],
) {
  require depths.size == pairs.size and accounts_for(pairs, depths, unpassed, tails)
  require pairs.get(tail.index) == tail.pair and tail.pair.is_upright() and depths[tail.index] < 0
  require tail.depth == 0 or ends_by(tails, tail.depth - 1, tail.pair.right.top)
  require is_permutation(pushed, unpassed + [tail])

  claim accounts_for(pairs, depths.with_item_at(tail.index, tail.depth), pushed, tails)
}

proof fn deeper_than_all_before(
  pairs: [Pair],
  depths: [Int],
  unpassed: [Tail],
  tails: [Tail],
  index: Int,
  depth: Int,
) {
  require depths.size == pairs.size and 0 <= index < pairs.size and 0 <= depth <= tails.size
  require every pair in pairs { pair.is_upright() }
  require accounts_for(pairs, depths, unpassed, tails) and equal_depths_cross(pairs, depths)
  require every tail in unpassed { tail.pair.left.bottom > pairs[index].left.top }
  require every i, other in pairs {
    if depths[i] >= 0 { sweep_key_le(other, pairs[index]) }
  }

  require not ends_by(tails, depth, pairs[index].right.top)

  claim equal_depths_cross(pairs, depths.with_item_at(index, depth))
}

proof fn one_of_each_depth(pairs: [Pair], depths: [Int], count: Int, other: [Size]) {
  require depths.size == pairs.size and equal_depths_cross(pairs, depths)
  require count >= 0 and every depth in depths { 0 <= depth < count }

  claim if can_all_be_kept(pairs, other) { other.size <= count }

  if can_all_be_kept(pairs, other) {
    pigeonhole_in_range(other, index => depths.get(index) else 0, 0, count)
  }
}
