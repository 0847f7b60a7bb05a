// One triangle of ground: its heights, its slopes and the part of a segment that lies on it.

import ./bounds { Bounds }
import ./exact { Exact }
import ./plan { Point, Point3, Segment, change, cross }
import ./spot { Spot }

// Seen from above, the corners run counterclockwise and aren't in a line.
pub type Face { pub readonly corners: [Point3; 3] }

// The part of a segment that's on a face or its edges. If they only touch, `from` is `to`.
pub data Contact { from: Spot, to: Spot, has_face_on_left: Bool }

// An upward normal, of any length.
data Normal { x: Exact, y: Exact, z: Exact }

// Takes the corners in either order. Returns none if they enclose no area, seen from above.
pub fn Face.of(a: Point3, b: Point3, c: Point3) -> Face? {
  side = Segment { start: a.plan(), end: b.plan() }.side_of(c.plan())
  if side == 0 { return none }
  Face { corners: if side > 0 { [a, b, c] } else { [a, c, b] } }
}

// The face is on the left of each of its edges.
pub fn Face.edge(self, number: Int) -> Segment {
  Segment { start: @corners[number].plan(), end: @corners[(number + 1) % 3].plan() }
}

pub fn Face.bounds(self) -> Bounds { Bounds.around(@edge(0)).union(Bounds.at(@corners[2].plan())) }

pub fn Face.covers(self, point: Point) -> Bool {
  [0, 1, 2].all(number => @edge(number).side_of(point) >= 0)
}

// Returns the nearest F64 to the height of the face's plane.
pub fn Face.height_at(self, spot: Spot) -> F64 {
  for corner in @corners {
    if spot.is_exactly(corner.plan()) { return corner.z }
  }

  origin = @corners[0]
  normal = @normal()
  fraction = spot.fraction()
  (east, north) = fraction.offset_from(origin.plan())
  weight = normal.z.times(fraction.weight)
  drop = normal.x.times(east).plus(normal.y.times(north))
  Exact.of(origin.z).times(weight).minus(drop).over(weight)
}

pub fn Face.lift(self, spot: Spot) -> Point3 { spot.at.at_height(@height_at(spot)) }

// Returns the nearest F64 to the rise over the run in a segment's direction. This comes from the
// plane, since the rounded ends of a very short piece would give any slope at all.
pub fn Face.slope_along(self, line: Segment) -> F64 {
  normal = @normal()
  west = change(line.end.x, line.start.x)
  south = change(line.end.y, line.start.y)
  rise = normal.x.times(west).plus(normal.y.times(south))
  run_squared = west.squared().plus(south.squared()).times(normal.z.squared())
  steepness = rise.squared().root_over(run_squared)

  // Subtracting from zero never gives -0.
  if rise.sign() < 0 { 0.0 - steepness } else { steepness }
}

// Returns the nearest F64 to the rise over the run, straight uphill.
pub fn Face.tilt(self) -> F64 {
  normal = @normal()
  normal.x.squared().plus(normal.y.squared()).root_over(normal.z.squared())
}

fn Face.normal(self) -> Normal {
  [a, b, c] = @corners
  b_rise = change(a.z, b.z)
  c_rise = change(a.z, c.z)
  Normal {
    x: change(a.y, b.y).times(c_rise).minus(change(a.y, c.y).times(b_rise)),
    y: change(a.x, c.x).times(b_rise).minus(change(a.x, b.x).times(c_rise)),
    z: cross(@edge(0), @edge(1)),
  }
}

// Returns none if the segment misses the face. Its ends have to differ.
pub fn Face.contact(self, line: Segment) -> Contact? {
  [a, b, c] = @corners
  sides = [line.side_of(a.plan()), line.side_of(b.plan()), line.side_of(c.plan())]

  // The line comes in by an edge that runs from its left to its right, and leaves by one that runs
  // back. Either may just have an end on the line.
  var way_in: Segment? = none, way_out: Segment? = none
  for number in 0..3 {
    from = sides[number]
    to = sides[(number + 1) % 3]
    if from > to { way_in = @edge(number) }
    if from < to { way_out = @edge(number) }
  }

  entry = try way_in
  exit = try way_out
  if entry.side_of(line.end) < 0 or exit.side_of(line.start) < 0 { return none }

  starts_inside = entry.side_of(line.start) >= 0
  ends_inside = exit.side_of(line.end) >= 0
  Contact {
    from: if starts_inside { Spot.of(line.start) } else { Spot.crossing(line, entry) },
    to: if ends_inside { Spot.of(line.end) } else { Spot.crossing(line, exit) },
    has_face_on_left: sides.has(1),
  }
}

pub fn Contact.has_length(self) -> Bool { @from.order(@to) != 0 }
