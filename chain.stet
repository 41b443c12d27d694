// Chooses which pairs to keep when some of them cross.
part proofs/chain

import ./geometry { Pair }

// The last pair of a chain, and the number of pairs that come before it there.
type Tail { index: Size, depth: Size, pair: Pair }

// Returns the indexes, from top to bottom, of a largest set of pairs in which none cross or
// overlap. No region may be upside down.
//
// This is patience sorting, in O(n log n) time. It sweeps down the left document, and a chain can
// only be extended once the sweep has passed its last pair.
internal fn longest_chain(pairs: [Pair]) -> List<Size> {
  proved require every pair in pairs { pair.is_upright() }
  claim terminates
  claim can_all_be_kept(pairs, result)
  claim every j in 0..result.size {
    every i in 0..j { pairs[result[i]].precedes(pairs[result[j]]) }
  }

  claim every other: List<Size> {
    if can_all_be_kept(pairs, other) { other.size <= result.size }
  }

  // For each pair but the first of a chain, this has the one before it.
  var previous = List<Size>.filled(pairs.size, 0)
  var unpassed = Heap<Tail>()

  // For each depth, this has the chain that ends highest in the right document.
  var tails = List<Tail>()

  // Each pair's depth, or -1 until the sweep gets to it.
  spec var depths = range_list(0, pairs.size).map(_ => -1)

  order = sweep_order(pairs)
  for at, index in order {
    invariant every k, i in order { (depths[i] >= 0) == (k < at) }
    invariant links_go_up(pairs, depths, previous)
    invariant is_heap(unpassed.items(), ends_sooner)

    // A chain can have only one pair of each depth, which is why none is longer.
    invariant equal_depths_cross(pairs, depths)

    // The heap and the tails between them account for every pair so far.
    invariant accounts_for(pairs, depths, unpassed.items(), tails)

    // The sweep has passed each tail.
    invariant every tail in tails {
      at > 0 and tail.pair.left.bottom <= pairs[order[at - 1]].left.top
    }

    pair = pairs[index]
    while unpassed.peek() is some(next) and next.pair.left.bottom <= pair.left.top {
      invariant is_heap(unpassed.items(), ends_sooner)
      invariant every tail in tails { tail.pair.left.bottom <= pair.left.top }

      offer(edit tails, next)
      unpassed.pop(ends_sooner)
    }

    depth = tails.partition_point(tail => tail.pair.right.bottom <= pair.right.top)
    proof deeper_than_all_before(pairs, depths, unpassed.items(), tails, index, depth)
    spec unpassed_was = unpassed.items()
    if depth > 0 { previous[index] = tails[depth - 1].index }
    newest = Tail { index, depth, pair }
    unpassed.push(newest, ends_sooner)
    proof push_accounts(pairs, depths, unpassed_was, tails, newest, unpassed.items())
    spec depths = depths.with_item_at(index, depth)
  }

  while unpassed.pop(ends_sooner) is some(next) {
    invariant accounts_for(pairs, depths, unpassed.items(), tails)

    offer(edit tails, next)
  }

  prove every other: List<Size> {
    if can_all_be_kept(pairs, other) { other.size <= tails.size }
  } by {
    one_of_each_depth(pairs, depths, tails.size, other)
  }

  // The deepest tail ends the chain, and the rest is found by walking back from it.
  var chain = tails.map(tail => tail.index)
  for depth in reverse 1..tails.size {
    invariant every k, index in chain { index < pairs.size and depths[index] == k }
    invariant every j in depth..chain.size {
      every i in depth - 1..j { pairs[chain[i]].precedes(pairs[chain[j]]) }
    }

    chain[depth - 1] = previous[chain[depth]]
  }

  chain
}

// Whether these are different pairs, of which no two cross or overlap. They may be in any order.
internal spec fn can_all_be_kept(pairs: [Pair], indexes: [Size]) -> Bool {
  (every index in indexes { index < pairs.size }) and every j in 0..indexes.size {
    every i in 0..j {
      (a, b) = (pairs[indexes[i]], pairs[indexes[j]])
      indexes[i] != indexes[j] and (a.precedes(b) or b.precedes(a))
    }
  }
}

// Every edge is in the key, so that pairs with empty regions come in an order that can be chained.
fn sweep_order(pairs: [Pair]) -> List<Size> {
  claim every index in result { index < pairs.size }
  claim result.size == pairs.size
  claim every index in 0..pairs.size {
    any i in 0..result.size { result[i] == index }
  }

  claim every j in 0..result.size {
    every i in 0..j {
      result[i] != result[j] and sweep_key_le(pairs[result[i]], pairs[result[j]])
    }
  }

  List<Size>.filled_by(pairs.size, index => index).sorted_by(index => pairs[index].edges())
}

fn ends_sooner(a: Tail, b: Tail) -> Bool { a.pair.left.bottom < b.pair.left.bottom }

fn offer(edit tails: List<Tail>, tail: Tail) {
  require tail.depth <= tails.size
  claim is_offered(old tails, tail, tails)

  if tail.depth == tails.size {
    tails.push(tail)
  } else if tail.pair.right.bottom < tails[tail.depth].pair.right.bottom {
    tails[tail.depth] = tail
  }
}
