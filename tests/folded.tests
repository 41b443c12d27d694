// Keeping the place beside pairs that are folded away, and so have no order.
import scrollsync { Layout, Pair, Pane, Side, Sync }

import ../helpers { pair }
import ./reports { keep, left, offsets, right, scroll }

// Two documents that are alike, by the top and bottom of each pair.
fn alike(content: Size, regions: [(Int, Int)], viewport: Size = 400) -> Layout {
  page = Pane { content, viewport }
  Layout(page, page, regions.map(((top, bottom)) => pair(top, bottom, top, bottom)))
}

fn folded(viewport: Size = 400) -> Layout { alike(3000, [(1000, 1000), (1000, 1000)], viewport) }

fn unfolded(is_listed_in_order: Bool) -> Layout {
  regions = [(1000, 3000), (3000, 5000)]
  alike(7000, if is_listed_in_order { copy regions[..] } else { regions.reversed() })
}

fn folded_at(offset: Size) -> Sync {
  var sync = Sync(folded())
  scroll(edit sync, :left, offset, right(offset))
  expect keep(edit sync, folded(390)).is_empty()
  sync
}

test "unfolding sections below me moves nothing, however they're listed" {
  var sync = folded_at(500)
  expect keep(edit sync, unfolded(each(false, true))).is_empty()
  expect keep(edit sync, folded()).is_empty()
}

test "unfolding sections above me moves me past both" {
  var sync = folded_at(1500)
  expect keep(edit sync, unfolded(each(false, true))) == [left(5500), right(5500)]
  expect keep(edit sync, folded()) == [left(1500), right(1500)]
}

test "a place goes by whichever of them is left" {
  var sync = folded_at(501)
  _ = keep(edit sync, alike(2100, [(100, 100), (100, 100)]))
  _ = keep(edit sync, alike(3000, [(1000, 1000)]), [each(0, 1)])
  expect offsets(sync) == (501, 501)
}

test "a place in a folded section is found again, though the pairs were listed anew" {
  var sync = Sync(unfolded(true))
  scroll(edit sync, :left, 1500, right(1500))
  _ = keep(edit sync, folded())
  expect keep(edit sync, folded(), [1, 0]).is_empty()
  expect keep(edit sync, unfolded(true), [1, 0]) == [left(1500), right(1500)]
}

test "so it is if they were listed anew between a resize and going back" {
  var sync = Sync(unfolded(true))
  scroll(edit sync, :left, 1500, right(1500))
  _ = keep(edit sync, folded(), [0, 1])
  _ = keep(edit sync, folded(390))
  _ = keep(edit sync, folded(390), [1, 0])
  _ = keep(edit sync, folded())
  expect keep(edit sync, unfolded(false)) == [left(1500), right(1500)]
}

type Rows = Int where 0 <= it <= 9
type Slot = Int where 0 <= it < 5

// A pair and the gap above it, with their heights in each pane. Most have none.
data Fold { gap: (Rows, Rows)?, body: (Rows, Rows)?, is_open: Bool }

data Outline { folds: [Fold; 5], below: (Rows, Rows), viewports: (Rows, Rows) }

// `listed` has the id of each pair as the caller gives them, and `ids` has them from top to bottom.
fn Outline.layout(self, ids: [Int], listed: [Int]) -> Layout {
  var pairs = List<Pair>(), at = (0, 0)
  for fold in @folds {
    gap = if fold.is_open { fold.gap else (0, 0) } else { (0, 0) }
    body = if fold.is_open { fold.body else (0, 0) } else { (0, 0) }
    top = (at.0 + gap.0, at.1 + gap.1)
    at = (top.0 + body.0, top.1 + body.1)
    pairs.push(pair(top.0, at.0, top.1, at.1))
  }

  Layout(
    Pane { content: at.0 + @below.0, viewport: @viewports.0 },
    Pane { content: at.1 + @below.1, viewport: @viewports.1 },
    listed.map(id => pairs[ids.find(id) else panic("every id is listed")]),
  )
}

type Change =
  | relist
  | rewrap(Outline)
  | replace(Slot, Outline)
  | swap(Slot, Slot, Outline)
  | type_in(Side, Outline)

type Step = drag(Side, Rows) | resize(Outline) | change(Change, [u8; 5])

// Takes the same steps in two sessions, which list their pairs in different orders.
fn expect_same_in_any_order(first: Outline, steps: [Step]) {
  var outline = first, ids: List<Int> = [0, 1, 2, 3, 4]
  var lists = [copy ids, ids.reversed()]
  var syncs = lists.map(listed => Sync(outline.layout(ids, listed)))
  for number, step in steps {
    match step {
      :drag(side, offset) => for edit sync in syncs { _ = sync.scrolled(side, 2 * offset) }
      :resize(next) => {
        outline = next
        for at, edit sync in syncs { _ = sync.keep_place(outline.layout(ids, lists[at])) }
      }
      :change(change, keys) => {
        var named: Side? = none
        match change {
          :relist => {}
          :rewrap(next) => outline = next
          :replace(slot, next) => {
            outline = next
            ids[slot] = 5 + number
          }
          :swap(a, b, next) => {
            outline = next
            ids.swap(a, b)
          }
          :type_in(side, next) => {
            outline = next
            named = side
          }
        }

        shuffled = List<Int>.filled_by(5, at => at).sorted_by(at => keys[at]).map(at => ids[at])
        for at, listed in [copy ids, shuffled] {
          old_indexes = listed.map(id => lists[at].find(id))
          _ = syncs[at].keep_place(outline.layout(ids, listed), old_indexes, named)
          lists[at] = listed
        }
      }
    }

    expect offsets(syncs[0]) == offsets(syncs[1]) and syncs[0].leader == syncs[1].leader
  }
}

test "the order in which pairs are listed makes no difference to where the panes go" (
  first: Outline,
  steps: [Step; 30],
) {
  expect_same_in_any_order(first, steps)
}

// Every pair is folded, and one has a gap above it.
fn with_gap(
  at: Slot,
  gap: (Rows, Rows),
  below: (Rows, Rows) = (0, 0),
  viewports: (Rows, Rows) = (0, 0),
) -> Outline {
  var folds = [Fold { gap: none, body: none, is_open: false }; 5]
  folds[at] = Fold { gap, body: none, is_open: true }
  Outline { folds, below, viewports }
}

// Two pairs trade places while everything is folded, and a resize then goes back to an outline.
fn trading(a: Slot, b: Slot, keys: [u8; 5], outline: Outline) -> List<Step> {
  shut = with_gap(0, (0, 0))
  [:resize(shut), :change(:swap(a, b, shut), keys), :resize(outline)]
}

test "nor does it if I go back after a pair has left a fold, and another has joined it" {
  start = with_gap(4, (0, 3), below: (4, 4), viewports: (4, 3))
  var steps: List<Step> = [:drag(:left, 1), :change(:rewrap(start), [0, 1, 0, 0, 1])]
  steps += trading(4, 0, [0; 5], start)
  steps.push(:change(:swap(3, 0, with_gap(3, (1, 0))), [0; 5]))
  expect_same_in_any_order(with_gap(2, (3, 0)), steps)
}

test "nor whichever pairs trade places before I go back" (
  first: Outline,
  rounds: [(Side, Rows, [Outline; 2], [(Slot, Slot, [u8; 5]); 2]); 8],
) {
  var steps = List<Step>()
  for (side, offset, outlines, trades) in rounds {
    steps += [:drag(side, offset), :change(:rewrap(outlines[0]), trades[1].2)]
    for (a, b, keys) in trades { steps += trading(a, b, keys, outlines[0]) }
    steps.push(:resize(outlines[1]))
  }

  expect_same_in_any_order(first, steps)
}
