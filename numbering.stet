// How a layout's edges are numbered. The documents' top is edge 0, then come the top and bottom of
// each kept pair, and then the documents' bottom.

// Where a pair comes among those that its layout keeps, counting from 0. The documents' top counts
// as the bottom of rank -1, and their bottom as the top of the rank after the last.
internal type Rank = Int where -1 <= it <= 1 << 56

internal const first_edge = 0

internal fn last_edge(kept_count: Size) -> Int { top_edge(kept_count) }

internal fn top_edge(rank: Rank) -> Int { 2 * rank + 1 }

internal fn bottom_edge(rank: Rank) -> Int { 2 * rank + 2 }

internal fn rank_of(edge: Size) -> Rank { (edge + 1) / 2 - 1 }

internal fn is_top_edge(edge: Size) -> Bool { edge % 2 == 1 }
