// Exact positions. Where two lines cross is seldom a pair of floats, so a Spot remembers the lines,
// and a question that its rounded position can't settle is answered from them.

import ./exact { Exact }
import ./plan { Point, Segment, change, compare, cross }

// `at` has the nearest floats to the true position, which it equals if there are no `lines`.
pub type Spot { pub readonly at: Point, lines: (Segment, Segment)? }
  // A height comes from the lines, so it would be another position's if they didn't cross at `at`.
  claim if @lines is some((a, b)) {
    rounded_crossing(a, b) returns _ and identical(@at, rounded_crossing(a, b))
  }

// The position (x / weight, y / weight).
pub data Fraction { x: Exact, y: Exact, weight: Exact }

// The part of a segment between two spots, in the segment's direction.
pub data Stroke { line: Segment, from: Spot, to: Spot }

pub fn Stroke.eastward(self) -> Stroke {
  line = @line.eastward()
  if line == @line { self } else { Stroke { line, from: @to, to: @from } }
}

pub fn Spot.of(point: Point) -> Spot { Spot { at: point, lines: none } }

// Returns where two segments' lines cross. They mustn't be parallel.
pub fn Spot.crossing(a: Segment, b: Segment) -> Spot {
  for end in [a.start, a.end] {
    if b.side_of(end) == 0 { return Spot.of(end) }
  }

  for end in [b.start, b.end] {
    if a.side_of(end) == 0 { return Spot.of(end) }
  }

  Spot { at: rounded_crossing(a, b), lines: (a, b) }
}

fn rounded_crossing(a: Segment, b: Segment) -> Point {
  fraction = crossing_fraction(a, b)
  Point { x: fraction.x.over(fraction.weight), y: fraction.y.over(fraction.weight) }
}

pub fn Spot.is_exactly(self, point: Point) -> Bool { @lines is none and @at == point }

pub fn Spot.fraction(self) -> Fraction {
  if @lines is some((a, b)) { return crossing_fraction(a, b) }
  Fraction { x: Exact.of(@at.x), y: Exact.of(@at.y), weight: Exact.of(1.0) }
}

fn crossing_fraction(a: Segment, b: Segment) -> Fraction {
  // The crossing is share / weight of the way along a.
  weight = cross(a, b)
  share = cross(Segment { start: a.start, end: b.start }, b)
  x = Exact.of(a.start.x).times(weight).plus(share.times(change(a.start.x, a.end.x)))
  y = Exact.of(a.start.y).times(weight).plus(share.times(change(a.start.y, a.end.y)))
  Fraction { x, y, weight }
}

// Returns 1 if this is left of the line, -1 if it's right of it, and 0 if it's on it.
pub fn Spot.side_of(self, line: Segment) -> Int {
  if @lines is none { return line.side_of(@at) }
  fraction = @fraction()
  (east, north) = fraction.offset_from(line.start)
  left = change(line.start.x, line.end.x).times(north)
  right = change(line.start.y, line.end.y).times(east)
  left.minus(right).sign() * fraction.weight.sign()
}

// Returns how far east and north of the origin this is, each multiplied by the weight.
pub fn Fraction.offset_from(self, origin: Point) -> (Exact, Exact) {
  (@x.minus(Exact.of(origin.x).times(@weight)), @y.minus(Exact.of(origin.y).times(@weight)))
}

// Orders two spots on a segment's line: -1 if this one is reached first, and 0 if they're the same.
pub fn Spot.order_along(self, other: Spot, line: Segment) -> Int {
  (by_x, by_y) = @difference(other)
  if by_x != 0 { return by_x * compare(line.end.x, line.start.x) }
  by_y * compare(line.end.y, line.start.y)
}

// Orders any two spots, for sorting and searching. It returns 0 only if they're the same.
pub fn Spot.order(self, other: Spot) -> Int {
  (by_x, by_y) = @difference(other)
  if by_x != 0 { by_x } else { by_y }
}

// Orders two spots by their true x, and then by their true y. `order` is quicker, but may go by y
// where the x's only round to the same.
pub fn Spot.order_eastward(self, other: Spot) -> Int {
  if @at.x != other.at.x or (@has_exact_x() and other.has_exact_x()) { return @order(other) }
  if @has_lines_of(other) { return 0 }
  (by_x, by_y) = @exact_difference(other)
  if by_x != 0 { by_x } else { by_y }
}

fn Spot.has_exact_x(self) -> Bool {
  (a, b) = @lines else return true
  a.start.x == a.end.x or b.start.x == b.end.x
}

// Compares the x and the y of two spots. Rounding to nearest never swaps two numbers, so any
// difference between the rounded positions is a true one, and saves the exact work.
fn Spot.difference(self, other: Spot) -> (Int, Int) {
  if @at != other.at or @has_lines_of(other) {
    return (compare(@at.x, other.at.x), compare(@at.y, other.at.y))
  }

  @exact_difference(other)
}

fn Spot.exact_difference(self, other: Spot) -> (Int, Int) {
  a = @fraction()
  b = other.fraction()
  sign = a.weight.sign() * b.weight.sign()
  by_x = a.x.times(b.weight).minus(b.x.times(a.weight)).sign()
  by_y = a.y.times(b.weight).minus(b.y.times(a.weight)).sign()
  (by_x * sign, by_y * sign)
}

fn Spot.has_lines_of(self, other: Spot) -> Bool {
  (a, b) = @lines else return other.lines is none
  (c, d) = other.lines else return false
  (has_same_ends(a, c) and has_same_ends(b, d)) or (has_same_ends(a, d) and has_same_ends(b, c))
}

fn has_same_ends(a: Segment, b: Segment) -> Bool { a == b or a == b.reversed() }

// A segment's marks are the distinct spots at which something happens along it, in order from its
// start to its end. Numbering them lets the rest of the work be done on whole numbers.
pub type Marks { line: Segment, pub readonly spots: List<Spot> }

// The segment's ends have to differ, and the spots have to lie on it.
pub fn Marks.new(line: Segment, take spots: List<Spot>) -> Marks {
  claim result.spots.size >= 2
  claim identical(result.spots[0].at, line.start)
  claim identical(result.spots[result.last()].at, line.end)

  var in_order = take spots
  in_order.sort_with((a, b) => a.order_along(b, line) < 0)

  end = Spot.of(line.end)
  var distinct = List<Spot>()
  distinct.push(Spot.of(line.start))
  for spot in in_order {
    if distinct.last() is some(last) and last.order(spot) == 0 { continue }
    if spot.order(end) != 0 { distinct.push(spot) }
  }

  distinct.push(end)
  Marks { line, spots: distinct }
}

pub fn Marks.last(self) -> Int { @spots.size - 1 }

pub fn Marks.number_of(self, spot: Spot) -> Int {
  @spots.partition_point(mark => mark.order_along(spot, @line) < 0)
}

// Returns the stroke from a mark to the next one.
pub fn Marks.stroke(self, number: Int) -> Stroke {
  Stroke { line: @line, from: @spots[number], to: @spots[number + 1] }
}
