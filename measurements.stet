// What a layout is made from, and when two layouts count as measured the same.
import ./geometry { Pair, Pane, Side }

// The pairs are as the caller listed them, with any that a layout discards. `==` goes by that order
// too.
internal data Measurements { left: Pane, right: Pane, pairs: List<Pair> }

internal fn Measurements.pane(self, side: Side) -> Pane {
  match side {
    :left => @left
    :right => @right
  }
}

// Whether they have the same panes and the same pairs, in any order.
internal spec fn Measurements.are_like(self, other: Measurements) -> Bool {
  @left == other.left and @right == other.right and is_permutation(@pairs, other.pairs)
}

// The order of the pairs only decides their indexes.
internal type Likeness = equal | reordered | different

internal fn Measurements.compared_with(self, other: Measurements) -> Likeness {
  claim (result != :different) == @are_like(other)
  claim (result == :equal) == (self == other)

  if @left != other.left or @right != other.right or @pairs.size != other.pairs.size {
    return :different
  }

  if @pairs == other.pairs { return :equal }

  // Most changes show in a total, which is much quicker than a sort.
  is_reordered = @pairs.sum(Pair.edge_total) == other.pairs.sum(Pair.edge_total)
    and @pairs.sorted_by(Pair.edges) == other.pairs.sorted_by(Pair.edges)
  if is_reordered { :reordered } else { :different }
}
