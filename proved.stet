// Rules about several calls, each proved of a function that makes them.
import ./scrollsync { Layout, Pixels, Side, Sync }

pub fn going_again_changes_nothing(
  edit sync: Sync,
  pair_index: Int,
  margin: Pixels,
) -> ProofOnly<Bool> {
  claim if succeeds { result }

  _ = sync.go_to(pair_index, margin)
  spec arrived = sync
  commands = sync.go_to(pair_index, margin)
  proof_only(commands.is_empty() and identical(sync, arrived))
}

// The present layout only counts as one to go back to if a run of resizes has left its pairs in
// another order. Going back then outranks switching back.
pub fn switching_back_is_exact(
  edit sync: Sync,
  side: Side,
  first: Layout,
  other: Layout,
) -> ProofOnly<Bool> {
  proved require sync.has_layout(first) and not sync.would_go_back_to(first)
  proved require first.only_scrolls(side) and other.only_scrolls(side.other())
  proved require first.measured.pairs.size == other.measured.pairs.size
  claim succeeds and result

  spec before = sync
  _ = sync.keep_place(other)
  _ = sync.keep_place(first)
  proof_only(every either: Side { sync.offset(either) == before.offset(either) })
}

// A parameter's type could put a panic in the caller, where the package's own rule wouldn't see it.
pub fn no_offset_panics(edit sync: Sync, layout: Layout, side: Side, offsets: (Int, Int)) {
  claim never panics

  _ = layout.bands(offsets.0, offsets.1)
  _ = layout.follower_offset(side, offsets.0)
  _ = sync.scrolled(side, offsets.0)
}
