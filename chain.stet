// Chooses which pairs to keep when some of them cross.
import ./geometry { Pair }

// The last pair of a chain, and the number of pairs that come before it there.
type Tail { index: Size, depth: Size, pair: Pair }

// Returns the indexes, from top to bottom, of a largest set of pairs in which none cross or
// overlap. No region may be upside down.
//
// This is patience sorting, in O(n log n) time. It sweeps down the left document, and a chain can
// only be extended once the sweep has passed its last pair.
internal fn longest_chain(pairs: [Pair]) -> List<Size> {
  claim every index in result { index < pairs.size }
  claim every i in 1..result.size { pairs[result[i - 1]].precedes(pairs[result[i]]) }

  var previous = List<Size?>.filled(pairs.size, none)
  var unpassed = Heap<Tail>()

  // For each depth, this has the chain that ends highest in the right document.
  var tails = List<Tail>()

  order = sweep_order(pairs)
  for at, index in order {
    invariant every i, link in previous {
      if link is some(j) { j < pairs.size and pairs[j].precedes(pairs[i]) }
    }

    invariant every tail in unpassed.items() { tail.is_from(pairs) }
    invariant every tail in tails {
      at > 0 and tail.is_from(pairs) and tail.pair.left.bottom <= pairs[order[at - 1]].left.top
    }

    pair = pairs[index]
    while unpassed.peek() is some(next) and next.pair.left.bottom <= pair.left.top {
      invariant every tail in tails {
        tail.is_from(pairs) and tail.pair.left.bottom <= pair.left.top
      }

      offer(edit tails, next)
      unpassed.pop(ends_sooner)
    }

    depth = tails.partition_point(tail => tail.pair.right.bottom <= pair.right.top)
    if depth > 0 { previous[index] = tails[depth - 1].index }
    unpassed.push(Tail { index, depth, pair }, ends_sooner)
  }

  while unpassed.pop(ends_sooner) is some(next) { offer(edit tails, next) }

  var chain = List<Size>(), link = tails.last()?.index
  while link is some(index) {
    invariant every i in 1..chain.size { pairs[chain[i]].precedes(pairs[chain[i - 1]]) }
    invariant if chain.last() is some(last) { link == previous[last] }

    chain.push(index)
    link = previous[index]
  }

  chain.reversed()
}

// Every edge is in the key, so that pairs with empty regions come in an order that can be chained.
fn sweep_order(pairs: [Pair]) -> List<Size> {
  claim every index in result { index < pairs.size }
  claim every i in 1..result.size { pairs[result[i - 1]].left.top <= pairs[result[i]].left.top }

  List<Size>.filled_by(pairs.size, index => index).sorted_by(index => {
    pair = pairs[index]
    (pair.left.top, pair.left.bottom, pair.right.top, pair.right.bottom)
  })
}

fn ends_sooner(a: Tail, b: Tail) -> Bool { a.pair.left.bottom < b.pair.left.bottom }

fn offer(edit tails: List<Tail>, tail: Tail) {
  if tail.depth == tails.size {
    tails.push(tail)
  } else if tail.pair.right.bottom < tails[tail.depth].pair.right.bottom {
    tails[tail.depth] = tail
  }
}

spec fn Tail.is_from(self, pairs: [Pair]) -> Bool { @index < pairs.size and pairs[@index] == @pair }
