// Layouts that whole sessions are generated from.
import scrollsync { Layout }

import ../helpers { Section, stack, unpaired, with_pairs_reversed }

// Both documents begin and end with more than two viewports that they share.
pub fn layout_of(sections: [Section], viewport: u8) -> Layout {
  margin: List<Section> = [:matched(255, 255), :matched(255, 255)]
  stack(margin + sections + margin, viewport, viewport).layout()
}

pub data Edited { sections: List<Section>, viewports: (u8, u8) }

pub fn Edited.layout(self) -> Layout { stack(@sections, @viewports.0, @viewports.1).layout() }

pub type Rows = Int where 0 <= it <= 8

// In documents this short, commands and ends are often within the tolerance of each other.
pub data Short { left: Rows, right: Rows }

pub const eight_rows = Short { left: 8, right: 8 }

pub fn Short.layout(self) -> Layout { unpaired(@left, @right, viewport: 1) }

// The same pairs at other heights. They're given from the bottom up, and any may be folded away.
pub data Rewrapped { heights: [(Rows, Rows); 5], viewports: (Rows, Rows) }

pub fn Rewrapped.layout(self) -> Layout {
  sections = @heights.map(((left, right)) => Section.matched(u8(left), u8(right)))
  with_pairs_reversed(Edited { sections, viewports: (u8(@viewports.0), u8(@viewports.1)) }.layout())
}
