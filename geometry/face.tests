// The plane z = x + 2y, with its corners given clockwise.
fn ramp() -> Face {
  Face.of(corner(0, 0, 0), corner(0, 6, 12), corner(6, 0, 6)) else panic("it has an area")
}

fn corner(x: Int, y: Int, z: Int) -> Point3 { Point3 { x: F64(x), y: F64(y), z: F64(z) } }

fn segment(ax: Int, ay: Int, bx: Int, by_: Int) -> Segment {
  Segment { start: corner(ax, ay, 0).plan(), end: corner(bx, by_, 0).plan() }
}

fn clipped(ax: Int, ay: Int, bx: Int, by_: Int) -> Text {
  contact = ramp().contact(segment(ax, ay, bx, by_)) else return "misses"
  from = contact.from.at
  to = contact.to.at
  "{from.x},{from.y} {to.x},{to.y} {if contact.has_face_on_left { "left" } else { "right" }}"
}

test clipped {
  -1, 1, 9, 1  => "0,1 5,1 left"
  1, 1, 2, 2   => "1,1 2,2 left"
  -1, -1, 9, 9 => "0,0 3,3 left"
  -2, 0, 9, 0  => "0,0 6,0 left"
  9, 0, 2, 0   => "6,0 2,0 right"
  -1, 1, 1, -1 => "0,0 0,0 left"
  -3, 2, 0, 2  => "0,2 0,2 left"
  0, 2, -3, 2  => "0,2 0,2 left"
  -3, 2, -1, 2 => "misses"
  7, 0, 9, 0   => "misses"
  -1, 7, 9, 7  => "misses"
}

test "a wall isn't a face" {
  expect Face.of(corner(0, 0, 0), corner(1, 1, 9), corner(2, 2, 0)) is none
}

test "a face covers its edges and corners" {
  expect ramp().covers(Point { x: 3.0, y: 3.0 }) and ramp().covers(Point { x: 0.0, y: 6.0 })
  expect not ramp().covers(Point { x: 3.0, y: 3.0.nextafter(4.0) })
}

test "a height is that of the true crossing, rounded once" {
  spot = Spot.crossing(segment(0, 1, 1, 1), segment(0, 0, 1, 3))
  expect ramp().height_at(spot) == 7.0 / 3.0
}

test "a slope depends on the heading" {
  expect ramp().slope_along(segment(0, 0, 3, 4)) == 2.2
  expect ramp().slope_along(segment(5, 0, 0, 0)) == -1.0
  expect ramp().slope_along(segment(0, 1, 2, 0)) == 0.0
  expect ramp().tilt() == 5.0.sqrt()
}

test "the slope along a steep sliver's edge is the edge's own" {
  tip = Point3 { x: 1.5, y: 2.0.nextafter(3.0), z: 50.0 }
  sliver = Face.of(corner(0, 0, 0), corner(3, 4, 1), tip) else panic("it has an area")
  expect sliver.tilt() > 1e15
  expect sliver.slope_along(segment(0, 0, 3, 4)) == 0.2
}
