fn heights(curve: Curve) -> List<Int> { List.filled_by(curve.end().x + 1, x => curve.at(x)) }

test "a curve joins its points with straight lines" {
  var curve = Curve()
  curve.extend(2, 10)
  curve.extend(0, 0)
  curve.extend(2, 0)
  curve.extend(3, 2)
  expect heights(curve) == [0, 5, 10, 10, 10, 10, 11, 12]
}

test "a ramp is centered on its step, or moved to fit" {
  expect heights(Curve.of_ramps([Step { x: 3, rise: 8 }], 4, 6)) == [0, 0, 2, 4, 6, 8, 8]
  expect heights(Curve.of_ramps([Step { x: 0, rise: 8 }], 4, 6)) == [0, 2, 4, 6, 8, 8, 8]
  expect heights(Curve.of_ramps([Step { x: 6, rise: 8 }], 4, 6)) == [0, 0, 0, 2, 4, 6, 8]
}

test "many small steps climb as evenly as one large one" {
  expect heights(Curve.of_ramps(List.filled(8, Step { x: 2, rise: 1 }), 4, 4)) == [0, 2, 4, 6, 8]
}

type Distance = Int where 0 <= it <= 40
type Width = Int where 1 <= it <= 40

test "ramps add up" (drawn: List<(Distance, u16)>, width: Width) {
  curve = Curve.of_ramps(drawn.map(((x, rise)) => Step { x, rise }), width, 40)
  for x in 0..=40 {
    var total = 0
    for (middle, rise) in drawn {
      start = max(0, min(middle - width / 2, 40 - width))
      total += Int(rise) * (x - start).clamp(0, width)
    }

    // Between its points, a curve is rounded down a second time.
    lost = total / width - curve.at(x)
    expect lost == 0 or (lost == 1 and not curve.points.any(point => point.x == x))
  }
}
