test "the reading line is in the middle, except near an end" {
  pane = Pane { content: 3000, viewport: 600 }
  offsets = [0, 300, 600, 1500, 2400, 2700, 3000].map(distance => pane.offset_reading(distance))
  expect offsets == [0, 150, 300, 1200, 2100, 2250, 2400]
}

test "every small pane reads its document in order, from end to end" {
  for content in 0..30 {
    for viewport in 0..12 {
      pane = Pane { content, viewport }
      offsets = List.filled_by(content + 1, distance => pane.offset_reading(distance))
      expect offsets.is_sorted()
      expect offsets[0] == 0 and offsets[content] == max(0, content - viewport)
    }
  }
}

test "no row takes two rows of scrolling where the line comes to rest in an odd viewport" {
  pane = Pane { content: 30, viewport: 7 }
  expect [5, 6, 7, 8].map(distance => pane.offset_reading(distance)) == [2, 3, 4, 5]
}
