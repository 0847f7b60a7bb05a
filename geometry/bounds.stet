// Rectangles along the axes, which include their edges.

import ./plan { Point, Segment }

pub data Bounds { west: F64, south: F64, east: F64, north: F64 }

pub fn Bounds.at(point: Point) -> Bounds {
  Bounds { west: point.x, south: point.y, east: point.x, north: point.y }
}

pub fn Bounds.around(line: Segment) -> Bounds { Bounds.at(line.start).union(Bounds.at(line.end)) }

pub fn Bounds.width(self) -> F64 { @east - @west }

pub fn Bounds.height(self) -> F64 { @north - @south }

pub fn Bounds.union(self, other: Bounds) -> Bounds {
  Bounds {
    west: min(@west, other.west),
    south: min(@south, other.south),
    east: max(@east, other.east),
    north: max(@north, other.north),
  }
}

pub fn Bounds.overlaps(self, other: Bounds) -> Bool {
  @west <= other.east and other.west <= @east and @south <= other.north and other.south <= @north
}

pub fn Bounds.meets(self, line: Segment) -> Bool {
  @overlaps(Bounds.around(line)) and @meets_line_through(line)
}

// Whether the endless line through a segment touches the rectangle.
fn Bounds.meets_line_through(self, line: Segment) -> Bool {
  heads_east = line.end.x > line.start.x
  heads_north = line.end.y > line.start.y
  (left_x, right_x) = if heads_north { (@west, @east) } else { (@east, @west) }
  (left_y, right_y) = if heads_east { (@north, @south) } else { (@south, @north) }
  line.side_of(Point { x: left_x, y: left_y }) >= 0
    and line.side_of(Point { x: right_x, y: right_y }) <= 0
}
