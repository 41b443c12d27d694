// Keeping the place beside pairs that are folded away, and so have no order.
import scrollsync { Layout, Pane, Sync }

import ../helpers { pair }
import ./reports { keep, left, offsets, right, scroll }

// Two documents that are alike, by the top and bottom of each pair.
fn alike(content: Size, regions: [(Int, Int)], viewport: Size = 400) -> Layout {
  page = Pane { content, viewport }
  Layout(page, page, regions.map(((top, bottom)) => pair(top, bottom, top, bottom)))
}

fn folded(viewport: Size = 400) -> Layout { alike(3000, [(1000, 1000), (1000, 1000)], viewport) }

fn unfolded(is_listed_in_order: Bool) -> Layout {
  regions = [(1000, 3000), (3000, 5000)]
  alike(7000, if is_listed_in_order { copy regions[..] } else { regions.reversed() })
}

fn folded_at(offset: Size) -> Sync {
  var sync = Sync(folded())
  scroll(edit sync, :left, offset, right(offset))
  expect keep(edit sync, folded(390)).is_empty()
  sync
}

test "unfolding sections below me moves nothing, however they're listed" {
  var sync = folded_at(500)
  expect keep(edit sync, unfolded(each(false, true))).is_empty()
  expect keep(edit sync, folded()).is_empty()
}

test "unfolding sections above me moves me past both" {
  var sync = folded_at(1500)
  expect keep(edit sync, unfolded(each(false, true))) == [left(5500), right(5500)]
  expect keep(edit sync, folded()) == [left(1500), right(1500)]
}

test "a place goes by whichever of them is left" {
  var sync = folded_at(501)
  _ = keep(edit sync, alike(2100, [(100, 100), (100, 100)]))
  _ = keep(edit sync, alike(3000, [(1000, 1000)]), [each(0, 1)])
  expect offsets(sync) == (501, 501)
}

test "a place in a folded section is found again, though the pairs were listed anew" {
  var sync = Sync(unfolded(true))
  scroll(edit sync, :left, 1500, right(1500))
  _ = keep(edit sync, folded())
  expect keep(edit sync, folded(), [1, 0]).is_empty()
  expect keep(edit sync, unfolded(true), [1, 0]) == [left(1500), right(1500)]
}
