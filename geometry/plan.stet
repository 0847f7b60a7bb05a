// Points and segments as seen from above, with x to the east and y to the north.

import ./exact { Exact }

// The limit keeps every length and area well inside the range of an F64.
pub const max_coordinate = 1e100

pub data Point { x: F64, y: F64 }
pub data Point3 { x: F64, y: F64, z: F64 }
pub data Segment { start: Point, end: Point }

// This is false for a NaN too.
fn is_coordinate(x: F64) -> Bool { x.abs() <= max_coordinate }

pub fn Point.is_in_range(self) -> Bool { is_coordinate(@x) and is_coordinate(@y) }

pub fn Point.distance_to(self, other: Point) -> F64 { (other.x - @x).hypot(other.y - @y) }

pub fn Point.at_height(self, z: F64) -> Point3 { Point3 { x: @x, y: @y, z } }

pub fn Point3.is_in_range(self) -> Bool { @plan().is_in_range() and is_coordinate(@z) }

pub fn Point3.plan(self) -> Point { Point { x: @x, y: @y } }

pub fn Segment.reversed(self) -> Segment { Segment { start: @end, end: @start } }

// Returns 1 if the point is left of the segment's line, -1 if it's right of it, and 0 if it's on
// it.
pub fn Segment.side_of(self, point: Point) -> Int {
  if point == @end { return 0 }
  @turn_to(Segment { start: @start, end: point })
}

// Returns 1 if the other segment heads to the left of this one, -1 if it heads to the right, and 0
// if they're parallel.
pub fn Segment.turn_to(self, other: Segment) -> Int {
  left = (@end.x - @start.x) * (other.end.y - other.start.y)
  right = (@end.y - @start.y) * (other.end.x - other.start.x)

  // Rounding moves left - right by less than 4.5e-16 of the products' size, plus any underflow.
  doubt = 1e-15 * (left.abs() + right.abs()) + 1e-300
  if left - right > doubt { return 1 }
  if right - left > doubt { return -1 }

  // A product with a zero in it is common on a grid, and then the factors' signs are enough.
  left_sign = compare(@end.x, @start.x) * compare(other.end.y, other.start.y)
  right_sign = compare(@end.y, @start.y) * compare(other.end.x, other.start.x)
  if left_sign == 0 or right_sign == 0 { return left_sign - right_sign }
  cross(self, other).sign()
}

// Whether either segment is wholly on one side of the other's line, and so can't touch it.
pub fn Segment.is_clear_of(self, other: Segment) -> Bool {
  @side_of(other.start) * @side_of(other.end) > 0 or other.side_of(@start) * other.side_of(@end) > 0
}

// Whether each segment passes from one side of the other to its other side.
pub fn Segment.crosses(self, other: Segment) -> Bool {
  @side_of(other.start) * @side_of(other.end) < 0
    and other.side_of(@start) * other.side_of(@end) < 0
}

// Returns the west end, or else the south end, of any length that two segments have in common.
pub fn Segment.start_of_overlap(self, other: Segment) -> Point? {
  (a, b) = (@eastward(), other.eastward())
  if not is_before(a.start, b.end) or not is_before(b.start, a.end) { return none }
  if a.side_of(b.start) != 0 or a.side_of(b.end) != 0 { return none }
  if is_before(a.start, b.start) { b.start } else { a.start }
}

// Turns a segment, if need be, so that it heads east, or else due north.
pub fn Segment.eastward(self) -> Segment {
  if is_before(@start, @end) { self } else { @reversed() }
}

fn is_before(a: Point, b: Point) -> Bool { (a.x, a.y) < (b.x, b.y) }

// The cross product of the two segments' directions.
pub fn cross(a: Segment, b: Segment) -> Exact {
  left = change(a.start.x, a.end.x).times(change(b.start.y, b.end.y))
  right = change(a.start.y, a.end.y).times(change(b.start.x, b.end.x))
  left.minus(right)
}

pub fn change(from: F64, to: F64) -> Exact { Exact.of(to).minus(Exact.of(from)) }

pub fn compare(a: F64, b: F64) -> Int {
  if a < b { -1 } else if a > b { 1 } else { 0 }
}
