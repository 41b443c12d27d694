// Scrolls a recipe beside its translation, which has a note of its own, and prints what the panes
// show. Heights are in rows, and the gutter numbers each row by its band.
import scrollsync { Band, Layout, Pair, Pane, Region, Side, Sync }

const rows = 6

const french: List<Text> = [
  "CRÊPES",
  "Mélanger farine et œufs,",
  "puis verser le lait.",
  "Laisser reposer une heure.",
  "Beurrer le billig,",
  "étaler une louche de pâte",
  "et la laisser dorer.",
  "Retourner la crêpe,",
  "la sucrer, la plier",
  "et servir aussitôt.",
  "Recommencer.",
  "Bon appétit !",
]

const english: List<Text> = [
  "PANCAKES",
  "Mix the flour and eggs,",
  "and then pour in",
  "the milk.",
  "Rest it for an hour.",
  "Butter the billig,",
  "spread a ladle of batter",
  "and let it brown.",
  "  [Translator's note:",
  "  a billig is a round",
  "  Breton griddle. Any",
  "  wide pan will do.]",
  "Turn the pancake over,",
  "sugar it, fold it",
  "and serve it at once.",
  "Start again.",
  "Enjoy!",
]

fn pair(left_top: Int, left_bottom: Int, right_top: Int, right_bottom: Int) -> Pair {
  Pair {
    left: Region { top: left_top, bottom: left_bottom },
    right: Region { top: right_top, bottom: right_bottom },
  }
}

fn band_label(bands: [Band], side: Side, row: Int) -> Text {
  for band in bands {
    region = if side is :left { band.left } else { band.right }
    if region.top <= row < region.bottom { return "{band.pair_index}" }
  }

  " "
}

fn draw(title: Str, sync: Sync) {
  Console.print("--- {title} ({sync.leader.name} leads)")
  bands = sync.bands()
  for row in 0..rows {
    left = french[sync.offset(:left) + row]
    gutter = "{band_label(bands, :left, row)} {band_label(bands, :right, row)}"
    Console.print("{left.pad_end(26)} |{gutter}| {english[sync.offset(:right) + row]}")
  }
}

// Both panes' scroll handlers would call this.
fn on_scroll(edit sync: Sync, side: Side, offset: Int) {
  command = sync.scrolled(side, offset) else return

  // A real program would scroll its widget here, and the echo would come back to this handler
  // later. These panes report nothing, so the echo is made here.
  _ = sync.scrolled(command.side, command.offset)
}

fn main() {
  left = Pane { content: french.size, viewport: rows }
  right = Pane { content: english.size, viewport: rows }
  pairs = [pair(0, 1, 0, 1), pair(1, 4, 1, 5), pair(4, 7, 5, 8), pair(7, 12, 12, 17)]
  var sync = Sync(Layout(left, right, pairs), tolerance: 0)
  draw("At the top", sync)

  on_scroll(edit sync, :right, 5)
  draw("The note arrives", sync)

  on_scroll(edit sync, :right, 9)
  draw("The French has waited", sync)

  on_scroll(edit sync, :left, left.max_offset())
  draw("At the bottom", sync)
}
