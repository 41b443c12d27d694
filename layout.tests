import ./helpers { Section, pair, stack }

const page = Pane { content: 1000, viewport: 100 }

test "a bad region is refused, and named" {
  bad = each(pair(10, 20, -1, 5), pair(10, 20, 9, 8), pair(10, 20, 990, 1001))
  expect Layout(page, page, [pair(0, 5, 0, 5), bad]) fails BadRegion { pair_index: 1, side: :right }
}

expect Layout(page, page, [pair(5, 4, 0, 5)]) fails BadRegion { pair_index: 0, side: :left }

test "a discarded pair has no band" {
  layout = Layout(page, page, [pair(0, 10, 90, 99), pair(10, 20, 0, 10), pair(20, 30, 10, 20)])
  expect layout.kept() == [1, 2]
  expect layout.bands(0, 0).map(band => band.pair_index) == [1, 2]
}

test "a band crosses the gutter though neither of its regions is in view" {
  expect Layout(page, page, [pair(100, 120, 800, 850)]).bands(500, 400) == [
    Band {
      pair_index: 0,
      left: Region { top: -400, bottom: -380 },
      right: Region { top: 400, bottom: 450 },
    },
  ]
}

test "the bands are those that a full scan finds" (
  sections: List<Section>,
  viewports: (u8, u8),
  offsets: (u16, u16),
) {
  documents = stack(sections, viewports.0, viewports.1)
  left = Int(offsets.0) % (documents.left.max_offset() + 1)
  right = Int(offsets.1) % (documents.right.max_offset() + 1)

  var expected = List<Band>()
  for pair_index, given in documents.pairs {
    a = Region { top: given.left.top - left, bottom: given.left.bottom - left }
    b = Region { top: given.right.top - right, bottom: given.right.bottom - right }
    if max(a.bottom, b.bottom) >= 0 and (a.top <= viewports.0 or b.top <= viewports.1) {
      expected.push(Band { pair_index, left: a, right: b })
    }
  }

  expect Layout(documents.left, documents.right, documents.pairs).bands(left, right) == expected
}
