import random

test "a point one step off a long line is on the correct side of it" {
  line = Segment { start: Point { x: 12.0, y: 12.0 }, end: Point { x: 24.0, y: 24.0 } }
  for i in 0..16 {
    for j in 0..16 {
      point = Point { x: 0.5 + F64(i).ldexp(-53), y: 0.5 + F64(j).ldexp(-53) }
      expect line.side_of(point) == (j - i).sign()
    }
  }
}

type Small = Int where -3 <= it <= 3

test "sides agree with whole numbers, at any scale" (numbers: [Small; 6]) {
  [ax, ay, bx, by_, cx, cy] = numbers
  power = each(-1070, -540, 0, 300)
  line = Segment { start: scaled(ax, ay, power), end: scaled(bx, by_, power) }
  expected = ((bx - ax) * (cy - ay) - (by_ - ay) * (cx - ax)).sign()
  expect line.side_of(scaled(cx, cy, power)) == expected
}

fn scaled(x: Int, y: Int, power: Int) -> Point {
  Point { x: F64(x).ldexp(power), y: F64(y).ldexp(power) }
}

// The smaller scale makes the products subnormal.
test "the shortcut in floats never decides a near miss wrongly" (seed: Int) {
  var rng = random.new(seed)
  for _ in 0..300 {
    unit = if rng.chance(0.5) { 1.0 } else { 1.0.ldexp(-513) }
    slant = rng.float()
    on_line = List.filled_by(3, _ => {
      x = rng.normal() * unit
      Point { x, y: slant * x }
    })

    line = Segment { start: on_line[0], end: on_line[1] }
    expect line.side_of(on_line[2]) == cross(line, Segment { ..line, end: on_line[2] }).sign()
  }
}

test "segments on one line overlap just if they share some length" {
  (a, b, c, d) = (each(0..4), each(0..4), each(0..4), each(0..4))
  if a == b or c == d { return }
  (east, north) = each((1, -2), (0, 1))
  ends = [a, b, c, d].map(n => scaled(n * east, n * north, 0))
  from = max(min(a, b), min(c, d))
  to = min(max(a, b), max(c, d))
  expected: Point? = if from < to { scaled(from * east, from * north, 0) } else { none }
  line = Segment { start: ends[0], end: ends[1] }
  expect line.start_of_overlap(Segment { start: ends[2], end: ends[3] }) == expected
}

test "a coordinate has to be a number within the limit" {
  expect Point3 { x: 1e100, y: -1e100, z: 0.0 }.is_in_range()
  bad = each(F64.nan(), F64.infinity(), -1.1e100)
  expect not Point { x: bad, y: 0.0 }.is_in_range() and not Point { x: 0.0, y: bad }.is_in_range()
  expect not Point3 { x: 0.0, y: 0.0, z: bad }.is_in_range()
}
