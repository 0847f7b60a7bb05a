test "a point one step off a long line is on the correct side of it" {
  line = Segment { start: Point { x: 12.0, y: 12.0 }, end: Point { x: 24.0, y: 24.0 } }
  for i in 0..16 {
    for j in 0..16 {
      point = Point { x: 0.5 + F64(i).ldexp(-53), y: 0.5 + F64(j).ldexp(-53) }
      expect line.side_of(point) == (j - i).sign()
    }
  }
}

type Small = Int where -3 <= it <= 3

test "sides agree with whole numbers, at any scale" (numbers: [Small; 6]) {
  [ax, ay, bx, by_, cx, cy] = numbers
  power = each(-1070, -540, 0, 300)
  line = Segment { start: scaled(ax, ay, power), end: scaled(bx, by_, power) }
  expected = ((bx - ax) * (cy - ay) - (by_ - ay) * (cx - ax)).sign()
  expect line.side_of(scaled(cx, cy, power)) == expected
}

fn scaled(x: Int, y: Int, power: Int) -> Point {
  Point { x: F64(x).ldexp(power), y: F64(y).ldexp(power) }
}

test "a coordinate has to be a number within the limit" {
  expect Point3 { x: 1e100, y: -1e100, z: 0.0 }.is_in_range()
  bad = each(F64.nan(), F64.infinity(), -1.1e100)
  expect not Point { x: bad, y: 0.0 }.is_in_range() and not Point { x: 0.0, y: bad }.is_in_range()
  expect not Point3 { x: 0.0, y: 0.0, z: bad }.is_in_range()
}
