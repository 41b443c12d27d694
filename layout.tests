import ./helpers { Section, pair, stack, with_added_row, with_left_section, wrapped }

const page = Pane { content: 1000, viewport: 100 }

test "a bad region is refused, and named" {
  bad = each(pair(10, 20, -1, 5), pair(10, 20, 9, 8), pair(10, 20, 990, 1001))
  expect Layout(page, page, [pair(0, 5, 0, 5), bad]) fails BadRegion { pair_index: 1, side: :right }
}

expect Layout(page, page, [pair(5, 4, 0, 5)]) fails BadRegion { pair_index: 0, side: :left }

test "a discarded pair has no band" {
  layout = Layout(page, page, [pair(0, 10, 90, 99), pair(10, 20, 0, 10), pair(20, 30, 10, 20)])
  expect layout.kept() == [1, 2]
  expect layout.bands(0, 0).map(band => band.pair_index) == [1, 2]
}

test "a band crosses the gutter though neither of its regions is in view" {
  expect Layout(page, page, [pair(100, 120, 800, 850)]).bands(500, 400) == [
    Band {
      pair_index: 0,
      left: Region { top: -400, bottom: -380 },
      right: Region { top: 400, bottom: 450 },
    },
  ]
}

fn band(pair_index: Size, shown: Pair) -> Band {
  Band { pair_index, left: shown.left, right: shown.right }
}

// The offsets are read at run time, as a report's are.
fn bands_at(left: Str, right: Str) -> List<Band> {
  (a, b) = (left.to_int() else panic("not a number"), right.to_int() else panic("not a number"))
  wrapped(1000).bands(a, b)
}

test "bands are measured from an offset that's past the top, as from one that's past the bottom" {
  expect bands_at("-5", "0") == [band(0, pair(5, 1005, 0, 2000))]
  expect bands_at("0", "-5") == [band(0, pair(0, 1000, 5, 2005))]
  expect bands_at("3605", "7600") == [band(3, pair(-605, 395, -1600, 400))]
}

test "there are none if both panes are far beyond the same end" {
  offset = each(-500, Int.min_value(), Int.max_value())
  expect bands_at("{offset}", "{offset}").is_empty()
}

test "an offset that's too far out to measure from counts as the nearest that isn't" {
  top = Int.max_value() - 4000
  expect bands_at("{Int.min_value()}", "0") == [band(0, pair(top, top + 1000, 0, 2000))]
}

test "the bands are those that a full scan finds" (
  sections: List<Section>,
  viewports: (u8, u8),
  offsets: (u16, u16),
  bounces: (i32, i32)?,
) {
  documents = stack(sections, viewports.0, viewports.1)
  bounce = bounces else (0, 0)
  left = Int(offsets.0) % (documents.left.max_offset() + 1) + bounce.0
  right = Int(offsets.1) % (documents.right.max_offset() + 1) + bounce.1

  var expected = List<Band>()
  for pair_index, given in documents.pairs {
    a = Region { top: given.left.top - left, bottom: given.left.bottom - left }
    b = Region { top: given.right.top - right, bottom: given.right.bottom - right }
    if max(a.bottom, b.bottom) >= 0 and (a.top <= viewports.0 or b.top <= viewports.1) {
      expected.push(Band { pair_index, left: a, right: b })
    }
  }

  expect documents.layout().bands(left, right) == expected
}

fn followed(layout: Layout, leader: Side, offsets: [Int]) -> List<Int> {
  offsets.map(offset => layout.follower_offset(leader, offset))
}

test "with no pairs, the panes scroll in proportion" {
  layout = Layout(page, Pane { content: 1900, viewport: 100 }, [])
  expect followed(layout, :left, [-5, 0, 1, 450, 900, 905]) == [0, 0, 2, 900, 1800, 1800]
}

test "a landmark is in the middle of both viewports at once" {
  layout = Layout(page, Pane { content: 2000, viewport: 300 }, [pair(400, 500, 700, 1000)])
  expect followed(layout, :left, [350, 400, 450]) == [550, 700, 850]
  expect followed(layout, :right, [550, 700, 850]) == [350, 400, 450]
}

test "the follower waits for a section that it lacks" {
  expect followed(with_left_section(), :left, [799, 800, 1200, 1600, 1601])
    == [799, 800, 800, 800, 801]
}

test "the follower glides through a section that the leader lacks" {
  expect followed(with_left_section(), :right, [699, 700, 701, 800, 900, 901])
    == [699, 700, 705, 1200, 1700, 1701]
}

test "a section at the follower's very top or bottom is no jump" {
  layout = Layout(page, Pane { content: 2000, viewport: 100 }, [pair(0, 1000, 550, 1450)])
  expect followed(layout, :left, [0, 1, 899, 900]) == [0, 11, 1889, 1900]
}

test "a glide doesn't reach into the wait beside it" {
  pairs = [
    pair(0, 400, 0, 400),
    pair(400, 600, 400, 400),
    pair(600, 600, 400, 600),
    pair(600, 1000, 600, 1000),
  ]
  expect followed(Layout(page, page, pairs), :left, [325, 350, 450, 550, 575])
    == [325, 450, 450, 450, 575]
}

// Near an end, one row may round to no scrolling, and not on the same rows in both panes.
test "a row that rounds to no scrolling isn't one that the follower lacks" {
  for rows in 41..=120 {
    sections = [Section.right_only(1)] + List.filled(rows, Section.matched(1, 1))
    layout = stack(sections, 40, 40).layout()
    for side in Side.all {
      offsets = List.filled_by(
        layout.pane(side).max_offset() + 1,
        offset => layout.follower_offset(side, offset),
      )
      for offset in 1..offsets.size {
        expect offsets[offset] - offsets[offset - 1] <= 3
        expect (offsets[offset] - offset).abs() <= 2
      }
    }
  }
}

test "one added row never puts a follower more than two rows away" {
  viewport = each(0, 1, 2, 3, 4, 5, 12, 13, 25, 40)
  for rows in 0..=3 * viewport + 3 {
    for added in 0..=rows {
      layout = with_added_row(rows, added, viewport)
      for side in Side.all {
        for offset in 0..=layout.pane(side).max_offset() {
          expect (layout.follower_offset(side, offset) - offset).abs() <= 2
        }
      }
    }
  }
}

// The offset at which a point is on the reading line, as the README describes it, with no rounding.
fn unrounded_offset(pane: Pane, distance: Int) -> F64 {
  (content, viewport, at) = (F64(pane.content), F64(pane.viewport), F64(distance))
  if content <= 2.0 * viewport { return max(content - viewport, 0.0) * at / content }
  at - min(at, viewport) / 2.0 - max(at + viewport - content, 0.0) / 2.0
}

type Line = Int where 1 <= it <= 24
type Lines = Int where 1 <= it <= 200

// The leader's own rounding can't be helped, and one unit of that is at most four of the
// follower's.
test "lines that the follower can keep up with stay together, however they round" (
  heights: (Line, Line),
  lines: Lines,
  viewports: (Lines, Lines),
) {
  (a, b) = (heights.0, heights.1 * each(1, 2))
  left = Pane { content: lines * a, viewport: viewports.0 * a / 2 }
  right = Pane { content: lines * b, viewport: viewports.1 * a / 2 }
  pairs = List.filled_by(lines, i => pair(i * a, i * a + a, i * b, i * b + b))
  is_sudden = pairs.any(line => {
    run = unrounded_offset(left, line.left.bottom) - unrounded_offset(left, line.left.top)
    rise = unrounded_offset(right, line.right.bottom) - unrounded_offset(right, line.right.top)
    rise > 4.0 * run
  })

  if is_sudden { return }
  layout = Layout(left, right, pairs)
  for line in pairs {
    offset = layout.follower_offset(:left, left.offset_reading(line.left.top))
    expect (offset - right.offset_reading(line.right.top)).abs() <= 4
  }
}

// Near the leader's top, a line takes 10 or 11 pixels of its scrolling, and 42 of the follower's.
test "lines that are only too fast once they're rounded aren't glided over" {
  pairs = List.filled_by(100, i => pair(21 * i, 21 * i + 21, 42 * i, 42 * i + 42))
  layout =
    Layout(Pane { content: 2100, viewport: 840 }, Pane { content: 4200, viewport: 840 }, pairs)
  expect followed(layout, :left, [210, 315, 420]) == [420, 840, 1260]
}

test "rows that the leader really lacks are still glided over, even a few near an end" {
  rows = List.filled(10, Section.matched(1, 1))
  added = List.filled(4, Section.right_only(1))
  documents = stack(rows + added + List.filled(200, Section.matched(1, 1)), 40, 40)
  layout = documents.layout()
  expect followed(layout, :left, [4, 5, 6, 7, 10, 30]) == [4, 5, 6, 7, 11, 34]
}

// The follower has to wait on either side of the shared part, and to reach both ends.
test "documents that share less than half a viewport have only that much to glide over" {
  pairs = [pair(0, 500, 0, 0), pair(500, 504, 0, 1000), pair(504, 1000, 1000, 1000)]
  expect followed(Layout(page, page, pairs), :left, [450, 451, 452, 453, 454])
    == [0, 225, 450, 675, 900]
}

test "documents with nothing in common scroll in proportion" {
  layout = Layout(page, page, [pair(0, 1000, 0, 0)])
  expect followed(layout, each(Side.all), [0, 1, 899, 900]) == [0, 1, 899, 900]
}

test "an aligned follower goes from end to end, never back, and waits" (
  sections: List<Section>,
  viewports: (u8, u8),
  side: Side,
) {
  // The documents share at least two viewports in the middle.
  documents =
    stack(sections + [:matched(255, 255), :matched(255, 255)] + sections, viewports.0, viewports.1)
  layout = documents.layout()
  pane = layout.pane(side)
  offsets = List.filled_by(pane.max_offset() + 1, offset => layout.follower_offset(side, offset))
  expect offsets.is_sorted() and offsets[0] == 0
  expect offsets.last() == layout.pane(side.other()).max_offset()
  for given in documents.pairs {
    (own, other) = (given.on(side), given.on(side.other()))
    if other.top == other.bottom {
      expect offsets[pane.offset_reading(own.top)] == offsets[pane.offset_reading(own.bottom)]
    }
  }
}

// This goes by the middle of the viewport, and not by the code's own reading line.
test "the follower waits just while the leader's middle is in a section that it lacks" (
  before: List<Section>,
  height: u8,
  is_paired: Bool,
  after: List<Section>,
  viewports: (u8, u8),
) {
  // The panes only keep pace beyond the first and last viewport, where the reading line slides.
  margin = List.filled(3, Section.matched(255, 255))
  section: Section = if is_paired { :left_only(height) } else { :unpaired(height, 0) }
  above = before + margin
  documents = stack(above + [section] + margin + after, viewports.0, viewports.1)
  layout = documents.layout()

  (top, distance) = (stack(above, 0, 0).left.content, stack(above, 0, 0).right.content)
  first = top - viewports.0 / 2
  waiting = distance - viewports.1 / 2
  for offset in first..=first + height { expect layout.follower_offset(:left, offset) == waiting }
  expect followed(layout, :left, [first - 1, first + height + 1]) == [waiting - 1, waiting + 1]
}

type Height = u8 where 30 <= it <= 90

test "with no sudden stretch, every landmark is in the middle of both viewports at once" (
  heights: List<(Height, Height)>,
  side: Side,
) {
  margin: List<Section> = [:unpaired(250, 250)]
  documents = stack(margin + heights.map(((a, b)) => Section.matched(a, b)) + margin, 200, 120)
  layout = documents.layout()
  (own_middle, other_middle) = if side is :left { (100, 60) } else { (60, 100) }
  for given in documents.pairs {
    (own, other) = (given.on(side), given.on(side.other()))
    expect layout.follower_offset(side, own.top - own_middle) == other.top - other_middle
    expect layout.follower_offset(side, own.bottom - own_middle) == other.bottom - other_middle
  }
}

type Small = Int where 0 <= it <= 24

fn fitted(pane: Pane, a: Small, b: Small) -> Region {
  Region { top: min(min(a, b), pane.content), bottom: min(max(a, b), pane.content) }
}

test "any tangle of pairs in any small panes leads from end to end" (
  sizes: [Small; 4],
  edges: List<[Small; 4]>,
  side: Side,
) {
  left = Pane { content: sizes[0], viewport: sizes[1] }
  right = Pane { content: sizes[2], viewport: sizes[3] }
  pairs = edges.map(e => Pair { left: fitted(left, e[0], e[1]), right: fitted(right, e[2], e[3]) })
  layout = Layout(left, right, pairs)
  offsets = List.filled_by(25, offset => layout.follower_offset(side, offset))
  expect offsets.is_sorted() and offsets[0] == 0
  if layout.pane(side).max_offset() > 0 {
    expect offsets.last() == layout.pane(side.other()).max_offset()
  }
}

test "a pair is found by the caller's index, or refused with the reason" {
  pairs = [pair(200, 300, 200, 300), pair(0, 300, 10, 20), pair(0, 100, 0, 100)]
  layout = Layout(page, page, pairs)
  expect layout.kept_pair(0) == pairs[0] and layout.kept_pair(2) == pairs[2]
  expect layout.kept_pair(1) fails :discarded(1)
  expect layout.kept_pair(3) fails :unknown(3)
  expect layout.kept_pair(each(-1, Int.min_value(), Int.max_value())) fails :unknown(_)
  expect Layout(page, page, []).kept_pair(0) fails :unknown(0)
}

expect "{BadPair.unknown(-1)}" == "pair -1 isn't in the present layout"
expect "{BadPair.discarded(4)}" == "pair 4 was discarded, since it crosses or overlaps another"
