// What the caller measures: two panes, and the regions of their documents that correspond.

// A height or an offset. Any whole unit will do, such as terminal rows or 64ths of a pixel.
pub type Pixels = Size

pub type Side = left | right

pub fn Side.other(self) -> Side {
  claim result != self

  match self {
    :left => :right
    :right => :left
  }
}

// A vertical stretch. If `top == bottom`, it lies between two lines.
pub data Region { top: Int, bottom: Int }

// Two regions that correspond, each measured from the top of its document.
pub data Pair { left: Region, right: Region }

pub fn Pair.on(self, side: Side) -> Region {
  match side {
    :left => @left
    :right => @right
  }
}

// A key that sorts pairs from top to bottom, and only ties for equal ones.
internal fn Pair.edges(self) -> (Int, Int, Int, Int) {
  (@left.top, @left.bottom, @right.top, @right.bottom)
}

internal fn Pair.edge_total(self) -> i128 {
  i128(@left.top) + @left.bottom + @right.top + @right.bottom
}

// Whether this pair ends before the other begins, in both documents.
internal fn Pair.precedes(self, other: Pair) -> Bool {
  @left.bottom <= other.left.top and @right.bottom <= other.right.top
}

internal spec fn Pair.is_upright(self) -> Bool {
  @left.top <= @left.bottom and @right.top <= @right.bottom
}

// The heights of a document and of the window onto it.
pub data Pane { content: Pixels, viewport: Pixels }

// The offset at the bottom, which is 0 if the whole document fits.
pub fn Pane.max_offset(self) -> Pixels {
  claim result + @viewport == max(@content, @viewport)

  max(@content - @viewport, 0)
}

// An elastic pane reports offsets beyond its ends, and those count as the ends.
internal fn Pane.nearest_offset(self, offset: Int) -> Pixels {
  claim result == max(0, min(offset, @content - @viewport))

  offset.clamp(0, @max_offset())
}

// Returns the nearest offset from which the distance to the document's bottom fits in an Int.
internal fn Pane.measurable(self, offset: Int) -> Int {
  claim if @content - offset <= Int.max_value() {
    result == offset
  } else {
    @content - result == Int.max_value()
  }

  max(offset, @content - Int.max_value())
}

internal fn Pane.contains(self, region: Region) -> Bool {
  0 <= region.top <= region.bottom <= @content
}

// Returns the offset that puts the reading line some distance down the document.
//
// That line is the middle of the viewport, but slides out to the edge as the pane nears an end.
// Every point therefore reaches it, and the document's ends do so just at the pane's ends.
internal fn Pane.offset_reading(self, distance: Pixels) -> Pixels {
  require distance <= @content

  claim result <= @max_offset()
  claim result <= distance <= result + @viewport
  claim if distance == 0 { result == 0 }
  claim if distance == @content { result == @max_offset() }
  claim if @viewport < distance < @content - @viewport { distance == result + @viewport / 2 }

  if @content <= @viewport { return 0 }

  // A short document has no room for the line to rest in the middle.
  if @content <= 2 * @viewport { return share(@max_offset(), distance, @content) }

  below = @content - distance
  if distance < @viewport { return distance / 2 }
  if below <= @viewport { return @max_offset() - below / 2 }
  distance - @viewport / 2
}

// Whether the reading line is sliding at this distance, so that the offset for it may be rounded.
internal fn Pane.rounds(self, distance: Pixels) -> Bool {
  0 < min(distance, @content - distance) <= @viewport
}

// Points reach the reading line in order, and take no more scrolling than the way between them.
internal proof fn reads_in_order(pane: Pane, upper: Pixels, lower: Pixels) {
  require upper <= lower <= pane.content

  claim 0 <= pane.offset_reading(lower) - pane.offset_reading(upper) <= lower - upper
}

// Returns `amount * part / whole`, rounded down.
internal fn share(amount: Pixels, part: Pixels, whole: Pixels) -> Pixels {
  require part <= whole and whole > 0

  claim result * whole <= amount * part < (result + 1) * whole
  claim result <= amount
  claim if part == 0 { result == 0 }
  claim if part == whole { result == amount }

  amount.mul_div(part, whole, :floor) else never
}
