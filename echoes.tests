// Returns the reports that were taken for the user's.
fn users_reports(commands: [Pixels], reports: [Int], tolerance: Pixels = 0) -> List<Int> {
  var echoes = Echoes(tolerance), users = List<Int>()
  for offset in commands { echoes.command(offset) }
  for report in reports {
    if not echoes.recognize(report) { users.push(report) }
  }

  users
}

test "each command is echoed once" { expect users_reports([10, 20], [10, 20, 10]) == [10] }

test "an echo settles the commands that the pane skipped" {
  expect users_reports([10, 20, 30], [30, 20]) == [20]
}

test "an offset that's commanded twice is echoed twice" {
  expect users_reports([10, 20, 10], [10, 20, 10]).is_empty()
}

test "a command is still awaited after the user has scrolled" {
  expect users_reports([10], [55, 10]) == [55]
}

test "a repeated report settles nothing" {
  expect users_reports([10, 20, 10], [10, 10, 20, 10, 10]).is_empty()
}

test "a pane may round an offset by the tolerance, and no more" {
  expect users_reports([10, 20], [8, 12, 9, 21], tolerance: 1) == [8, 12]
}

test "any command may be cut short while the document is shorter" {
  var echoes = Echoes(0)
  for offset in [900, 700] { echoes.command(offset) }
  for limit in [500, 1000] { echoes.set_limit(limit) }
  for report in [each(900, 500), each(700, 500)] { expect echoes.recognize(report) }
}

test "dragging a window's edge to and fro awaits each limit once" {
  var echoes = Echoes(0)
  echoes.command(900)
  for _ in 0..10 {
    for limit in [800, 600, 700, 1000] { echoes.set_limit(limit) }
  }

  expect echoes.awaited.map(entry => entry.offset) == [900, 800, 700, 600]
}

test "a pane that stops just short of its new end is still making an echo" {
  var echoes = Echoes(1)
  echoes.command(900)
  echoes.set_limit(500)
  expect echoes.recognize(499) and echoes.awaited.is_empty()
}
