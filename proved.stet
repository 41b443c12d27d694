// Rules about several calls, each proved of a function that makes them.
import ./scrollsync { Pixels, Sync }

pub fn going_again_changes_nothing(
  edit sync: Sync,
  pair_index: Int,
  margin: Pixels,
) -> ProofOnly<Bool> {
  claim if succeeds { result }

  _ = sync.go_to(pair_index, margin)
  spec arrived = sync
  commands = sync.go_to(pair_index, margin)
  proof_only(commands.is_empty() and identical(sync, arrived))
}
