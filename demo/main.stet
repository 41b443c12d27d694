// Scrolls a recipe beside its translation, which has a note of its own, and prints what the panes
// show. Heights are in rows, and the gutter numbers each row by its band. Partway through, the
// French is rewrapped in a narrower pane.
import scrollsync { Band, Layout, Pair, Pane, Region, Side, Sync }

const rows = 6
const narrow_columns = 14

const french: List<Text> = [
  "CRÊPES",
  "Mélanger farine et œufs,",
  "puis verser le lait.",
  "Laisser reposer une heure.",
  "Beurrer le billig,",
  "étaler une louche de pâte",
  "et la laisser dorer.",
  "Retourner la crêpe,",
  "la sucrer, la plier",
  "et servir aussitôt.",
  "Recommencer.",
  "Bon appétit !",
]

const english: List<Text> = [
  "PANCAKES",
  "Mix the flour and eggs,",
  "and then pour in",
  "the milk.",
  "Rest it for an hour.",
  "Butter the billig,",
  "spread a ladle of batter",
  "and let it brown.",
  "  [Translator's note:",
  "  a billig is a round",
  "  Breton griddle. Any",
  "  wide pan will do.]",
  "Turn the pancake over,",
  "sugar it, fold it",
  "and serve it at once.",
  "Start again.",
  "Enjoy!",
]

fn pair(left_top: Int, left_bottom: Int, right_top: Int, right_bottom: Int) -> Pair {
  Pair {
    left: Region { top: left_top, bottom: left_bottom },
    right: Region { top: right_top, bottom: right_bottom },
  }
}

fn rewrapped(lines: [Text]) -> List<Text> {
  var wrapped = List<Text>()
  for line in lines {
    var row = ""
    for word in line.words() {
      longer = if row.is_empty() { "{word}" } else { "{row} {word}" }
      if longer.char_count() <= narrow_columns {
        row = longer
      } else {
        wrapped.push(row)
        row = word
      }
    }

    wrapped.push(row)
  }

  wrapped
}

fn rewrapped_region(region: Region) -> Region {
  Region {
    top: rewrapped(french[..region.top]).size,
    bottom: rewrapped(french[..region.bottom]).size,
  }
}

fn band_label(bands: [Band], side: Side, row: Int) -> Text {
  for band in bands {
    region = if side is :left { band.left } else { band.right }
    if region.top <= row < region.bottom { return "{band.pair_index}" }
  }

  " "
}

fn draw(title: Str, sync: Sync, left_lines: [Text] = french) {
  Console.print("--- {title} ({sync.leader.name} leads)")
  bands = sync.bands()
  for row in 0..rows {
    left = left_lines[sync.offset(:left) + row]
    gutter = "{band_label(bands, :left, row)} {band_label(bands, :right, row)}"
    Console.print("{left.pad_end(26)} |{gutter}| {english[sync.offset(:right) + row]}")
  }
}

// Both panes' scroll handlers would call this.
fn on_scroll(edit sync: Sync, side: Side, offset: Int) {
  command = sync.scrolled(side, offset) else return

  // A real program would scroll its widget here, and the echo would come back to this handler
  // later. These panes report nothing, so the echo is made here.
  _ = sync.scrolled(command.side, command.offset)
}

fn on_resize(edit sync: Sync, take layout: Layout) {
  for command in sync.keep_place(layout) { on_scroll(edit sync, command.side, command.offset) }
}

fn main() {
  left = Pane { content: french.size, viewport: rows }
  right = Pane { content: english.size, viewport: rows }
  pairs = [pair(0, 1, 0, 1), pair(1, 4, 1, 5), pair(4, 7, 5, 8), pair(7, 12, 12, 17)]
  var sync = Sync(Layout(left, right, pairs), tolerance: 0)
  draw("At the top", sync)

  on_scroll(edit sync, :right, 5)
  draw("The note arrives", sync)

  on_scroll(edit sync, :right, 9)
  draw("The French has waited", sync)

  on_scroll(edit sync, :left, 4)
  draw("Reading about the billig", sync)

  narrow = rewrapped(french)
  narrow_pairs = pairs.map(wide => Pair { ..wide, left: rewrapped_region(wide.left) })
  on_resize(edit sync, Layout(Pane { content: narrow.size, viewport: rows }, right, narrow_pairs))
  draw("Rewrapped, and at the same place", sync, narrow)

  on_resize(edit sync, Layout(left, right, pairs))
  draw("Wide again", sync)

  on_scroll(edit sync, :left, left.max_offset())
  draw("At the bottom", sync)
}
