fn segment(ax: F64, ay: F64, bx: F64, by_: F64) -> Segment {
  Segment { start: Point { x: ax, y: ay }, end: Point { x: bx, y: by_ } }
}

const axis = segment(0.0, 0.0, 1.0, 0.0)

// This crosses the axis at exactly 1/3.
const through_third = segment(0.0, -1.0, 1.0, 2.0)

test "a crossing has the nearest floats, however its lines are given" {
  a = each(axis, axis.reversed())
  b = each(through_third, through_third.reversed())
  expect Spot.crossing(a, b).at == Point { x: 1.0 / 3.0, y: 0.0 }
  expect Spot.crossing(b, a).order(Spot.crossing(axis, through_third)) == 0
}

test "the same crossing is recognized from other lines" {
  other = Spot.crossing(through_third, segment(-1.0, 4.0, 1.0, -2.0))
  expect other.order(Spot.crossing(axis, through_third)) == 0
  expect other.side_of(axis) == 0
}

test "spots that round to the same floats are still told apart" {
  third = Spot.crossing(each(axis, axis.reversed()), through_third)

  // The nearest F64 to 1/3 is a little less than it.
  rounded = Spot.of(third.at)
  expect rounded.order_along(third, axis) == -1 and third.order_along(rounded, axis) == 1
  expect rounded.order_along(third, axis.reversed()) == 1
  expect third.side_of(segment(third.at.x, 0.0, third.at.x, 1.0)) == -1
}

test "going east, a spot's true x comes before its y" {
  third = Spot.crossing(axis, through_third)
  above = Spot.of(Point { x: third.at.x, y: 1.0 })
  expect above.order_eastward(third) == -1 and third.order_eastward(above) == 1
  expect third.order_eastward(Spot.crossing(through_third, segment(-1.0, 4.0, 1.0, -2.0))) == 0

  // This crossing is at x = 1/3 too, and the next is at the F64 that's nearest to that.
  expect third.order_eastward(
    Spot.crossing(segment(0.0, 1.0, 1.0, 1.0), segment(0.0, 0.0, 1.0, 3.0))
  ) == -1
  due_south = Spot.crossing(axis, segment(third.at.x, -1.0, third.at.x, 1.0))
  expect due_south.order_eastward(above) == -1 and due_south.order_eastward(third) == -1
}

test "a crossing is on the correct side of any line" {
  // This is at (1/3, 0).
  third = Spot.crossing(each(axis, axis.reversed()), through_third)
  (ax, ay, bx, by_) = (each(-1..=1), each(-1..=1), each(-1..=2), each(-1..=2))
  expected = ((bx - ax) * -3 * ay - (by_ - ay) * (1 - 3 * ax)).sign()
  expect third.side_of(segment(F64(ax), F64(ay), F64(bx), F64(by_))) == expected
}

test "marks run from start to end, with no repeats" {
  third = Spot.crossing(axis, through_third)
  half = Spot.of(Point { x: 0.5, y: 0.0 })
  marks = Marks(axis.reversed(), [third, half, Spot.of(axis.end), third, Spot.of(third.at)])
  expect marks.spots.map(spot => spot.at.x) == [1.0, 0.5, 1.0 / 3.0, 1.0 / 3.0, 0.0]
  expect marks.number_of(third) == 2 and marks.number_of(Spot.of(third.at)) == 3
}
