// What the caller measures: two panes, and the regions of their documents that correspond.

// A height or an offset. Any whole unit will do, such as terminal rows or 64ths of a pixel.
pub type Pixels = Size

pub type Side = left | right

pub fn Side.other(self) -> Side {
  claim result != self

  match self {
    :left => :right
    :right => :left
  }
}

// A vertical stretch. If `top == bottom`, it's the place between two lines.
pub data Region { top: Int, bottom: Int }

// Two regions that correspond, each measured from the top of its document.
pub data Pair { left: Region, right: Region }

pub fn Pair.on(self, side: Side) -> Region {
  match side {
    :left => @left
    :right => @right
  }
}

// Whether this pair ends before the other begins, in both documents.
internal fn Pair.precedes(self, other: Pair) -> Bool {
  @left.bottom <= other.left.top and @right.bottom <= other.right.top
}
