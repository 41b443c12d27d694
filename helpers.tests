import ./geometry { Pair, Pane, Region }
import ./layout { Layout }

pub fn pair(left_top: Int, left_bottom: Int, right_top: Int, right_bottom: Int) -> Pair {
  Pair {
    left: Region { top: left_top, bottom: left_bottom },
    right: Region { top: right_top, bottom: right_bottom },
  }
}

// A piece of two generated documents, with its height in each. An unpaired one leaves a gap.
pub type Section = matched(u8, u8) | unpaired(u8, u8) | left_only(u8) | right_only(u8)

pub fn Section.heights(self) -> (Int, Int) {
  match self {
    :matched(a, b) | :unpaired(a, b) => (Int(a), Int(b))
    :left_only(height) => (Int(height), 0)
    :right_only(height) => (0, Int(height))
  }
}

pub data Documents { left: Pane, right: Pane, pairs: List<Pair> }

pub fn Documents.layout(self) -> Layout { Layout(@left, @right, @pairs) }

pub fn stack(sections: [Section], left_viewport: u8, right_viewport: u8) -> Documents {
  var pairs = List<Pair>(), left = 0, right = 0
  for section in sections {
    (left_height, right_height) = section.heights()
    if section is not :unpaired(_, _) {
      pairs.push(pair(left, left + left_height, right, right + right_height))
    }

    left += left_height
    right += right_height
  }

  Documents {
    left: Pane { content: left, viewport: left_viewport },
    right: Pane { content: right, viewport: right_viewport },
    pairs,
  }
}

pub fn unpaired(left: Size, right: Size, viewport: Size = 100) -> Layout {
  Layout(Pane { content: left, viewport }, Pane { content: right, viewport }, [])
}

// Each row has a pair, and the right document has one more row at `added`.
pub fn with_added_row(rows: Size, added: Size, viewport: Size) -> Layout {
  pairs = List.filled_by(rows, row => {
    matching = if row < added { row } else { row + 1 }
    pair(row, row + 1, matching, matching + 1)
  })

  Layout(Pane { content: rows, viewport }, Pane { content: rows + 1, viewport }, pairs)
}

// The documents are the same, except that only the left one has its section from 1000 to 1800.
pub fn with_left_section() -> Layout {
  Layout(Pane { content: 3800, viewport: 400 }, Pane { content: 3000, viewport: 400 }, [
    pair(0, 1000, 0, 1000),
    pair(1800, 3800, 1000, 3000),
  ])
}

// Only the right document has the 2000 between the two pairs.
pub fn around_section(content: Size = 6000, margin: Size = 0, left_viewport: Size = 800) -> Layout {
  Layout(Pane { content: 4000, viewport: left_viewport }, Pane { content, viewport: 800 }, [
    pair(0, 2000, margin, margin + 2000),
    pair(2000, 4000, margin + 4000, margin + 6000),
  ])
}

// Touching pairs that fill both documents, by their heights on the left and the right.
pub fn blocks(heights: [(Int, Int)], viewport: Size = 400) -> Layout {
  var pairs = List<Pair>(), left = 0, right = 0
  for (left_height, right_height) in heights {
    pairs.push(pair(left, left + left_height, right, right + right_height))
    left += left_height
    right += right_height
  }

  Layout(Pane { content: left, viewport }, Pane { content: right, viewport }, pairs)
}

// The same, but a pane that has no height has no viewport either.
pub fn view(heights: [(Int, Int)]) -> Layout {
  layout = blocks(heights)
  panes = [layout.pane(:left), layout.pane(:right)].map(pane => {
    if pane.content == 0 { Pane { content: 0, viewport: 0 } } else { pane }
  })

  Layout(panes[0], panes[1], layout.measured.pairs)
}

// Four blocks, each this tall on the left and 2000 tall on the right.
pub fn wrapped(height: Size, viewport: Size = 400) -> Layout {
  blocks(List<(Int, Int)>.filled(4, (height, 2000)), viewport)
}

// The same source, with its preview hidden.
pub fn source(height: Size = 1000) -> Layout { view(List<(Int, Int)>.filled(4, (height, 0))) }

pub fn with_right_viewport(layout: Layout, viewport: Size) -> Layout {
  Layout(layout.pane(:left), Pane { ..layout.pane(:right), viewport }, layout.measured.pairs)
}

pub fn with_more_pairs(layout: Layout, others: [Pair]) -> Layout {
  Layout(layout.pane(:left), layout.pane(:right), layout.measured.pairs + others)
}

pub fn with_pairs_reversed(layout: Layout) -> Layout {
  Layout(layout.pane(:left), layout.pane(:right), layout.measured.pairs.reversed())
}

type Row = Int where 0 <= it <= 12

// Five pairs anywhere in two short documents, so that most cross or overlap, and some are folded.
pub data Tangle {
  viewports: (Row, Row),
  margins: (Row, Row),
  regions: [((Row, Row), (Row, Row)); 5],
}

pub fn Tangle.layout(self) -> Layout {
  pairs = @regions.map(((a, b)) => pair(a.0, a.0 + a.1 / 3, b.0, b.0 + b.1 / 3))
  left = Pane { content: 16 + @margins.0, viewport: 2 * @viewports.0 }
  Layout(left, Pane { content: 16 + @margins.1, viewport: 2 * @viewports.1 }, pairs)
}
