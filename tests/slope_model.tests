// Checks that each slope is the nearest F64 to the true one. Then ground that's at a limit is never
// over it, and of two slopes the gentler is never reported as the steeper.

import big { Integer }
import drape { Point, Point3, Polygon, Surface, point, point3 }
import random { Rng }

// Any F64 is a whole number of these units.
fn units(x: F64) -> Integer {
  (fraction, exponent) = x.frexp()
  digits = Integer.from_float(fraction.ldexp(53)) else panic("it isn't finite")
  digits.shl(exponent + 1074)
}

fn change(from: F64, to: F64) -> Integer { units(to).sub(units(from)) }

// Twice the area of a triangle, which is negative if it turns clockwise.
fn turn(a: Point, b: Point, c: Point) -> Integer {
  change(a.x, b.x).mul(change(a.y, c.y)).sub(change(a.y, b.y).mul(change(a.x, c.x)))
}

// How far a triangle's plane rises from one position to another, times the triangle's `turn`.
fn rise(corners: [Point3], from: Point, to: Point) -> Integer {
  var total = Integer.from_int(0)
  for i, corner in corners {
    (b, c) = (corners[(i + 1) % 3].plan(), corners[(i + 2) % 3].plan())
    total = total.add(units(corner.z).mul(turn(to, b, c).sub(turn(from, b, c))))
  }

  total
}

// The true slope, whose square is given as a fraction, has to be between the halfway points on
// each side of the reported one.
fn check_nearest(slope: F64, top: Integer, bottom: Integer) {
  scaled = top.mul(units(2.0).pow(2))
  (below, above) = (slope.nextafter(0.0), slope.nextafter(F64.infinity()))
  expect units(below).add(units(slope)).pow(2).mul(bottom).compare(scaled) <= 0
  expect units(above).add(units(slope)).pow(2).mul(bottom).compare(scaled) >= 0
}

// A whole number, a decimal, or a float of any size from 2^-spread to 2^spread.
fn any_number(edit rng: Rng, spread: Int) -> F64 {
  match rng.below(3) {
    0 => F64(rng.between(-9, 9))
    1 => F64(rng.between(-999, 999)) / 100.0
    else => (rng.float() - 0.5).ldexp(rng.between(-spread, spread))
  }
}

test "a piece's or a patch's slope is the nearest F64 to the true one" (seed: Int) {
  var rng = random.new(seed), corners = List<Point3>()
  spread = [0, 0, 200][rng.below(3)]

  // The heights are sometimes so small that the slopes are subnormal.
  height_unit = if rng.chance(0.2) { 1e-310 } else { 1.0 }
  for _ in 0..3 {
    (x, y) = (any_number(edit rng, spread), any_number(edit rng, spread))
    corners.push(point3(x, y, any_number(edit rng, spread) * height_unit))
  }

  outline = corners.map(corner => corner.plan())
  area = turn(outline[0], outline[1], outline[2])
  if area.is_zero() { return }
  surface = Surface(corners, [[0, 1, 2]])

  origin = point(0.0, 0.0)
  east = rise(corners, origin, point(1.0, 0.0))
  north = rise(corners, origin, point(0.0, 1.0))
  steepest = surface.drape_polygon(Polygon { outline }).patches[0].slope
  check_nearest(steepest, east.pow(2).add(north.pow(2)), area.mul(units(1.0)).pow(2))

  // This path follows the triangle's edges, and then wanders on and off it.
  var route = outline + [outline[0]]
  for _ in 0..4 {
    route.push(point(any_number(edit rng, spread), any_number(edit rng, spread)))
  }

  for piece in surface.drape_path(route).pieces() {
    (from, to) = (route[piece.segment], route[piece.segment + 1])
    climb = rise(corners, from, to)
    run_squared = change(from.x, to.x).pow(2).add(change(from.y, to.y).pow(2))
    check_nearest(piece.slope.abs(), climb.pow(2), area.pow(2).mul(run_squared))
    expect piece.slope == 0.0 or (piece.slope > 0.0) == (climb.sign() == area.sign())
    expect piece.slope.abs() <= steepest
  }
}
