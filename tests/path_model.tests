// Checks paths against a plain model, which tries every triangle in whole-number fractions.

import drape { Point, point }
import random
import ./worlds { Vertex, World, any_position, any_world, turn }

// How far along a segment something is. The bottom is positive.
data Share { top: Int, bottom: Int }

fn Share.is_before(self, other: Share) -> Bool { @top * other.bottom < other.top * @bottom }

// Blends a value at the segment's start with one at its end, and multiplies by the bottom.
fn Share.blend(self, start: Int, end: Int) -> Int { start * (@bottom - @top) + end * @top }

data Trip { a: Vertex, b: Vertex, unit: F64 }

fn Trip.position(self, share: Share) -> Point {
  x = F64(share.blend(@a.x, @b.x)) / F64(share.bottom)
  y = F64(share.blend(@a.y, @b.y)) / F64(share.bottom)
  point(x * @unit, y * @unit)
}

// The part of the segment that's on a triangle, if it has any length.
fn Trip.overlap(self, corners: [Vertex; 3]) -> (Share, Share)? {
  sign = turn(corners[0], corners[1], corners[2]).sign()
  var from = Share { top: 0, bottom: 1 }, to = Share { top: 1, bottom: 1 }
  for i in 0..3 {
    start = sign * turn(corners[i], corners[(i + 1) % 3], @a)
    end = sign * turn(corners[i], corners[(i + 1) % 3], @b)
    if start < 0 and end < 0 { return none }
    crossing = Share { top: start.abs(), bottom: start.abs() + end.abs() }
    if start < 0 and from.is_before(crossing) { from = crossing }
    if end < 0 and crossing.is_before(to) { to = crossing }
  }

  if from.is_before(to) { (from, to) } else { none }
}

fn Trip.height(self, corners: [Vertex; 3], share: Share) -> F64 {
  [p, q, r] = corners
  weighted = [@a, @b].map(v => p.z * turn(v, q, r) + q.z * turn(p, v, r) + r.z * turn(p, q, v))
  F64(share.blend(weighted[0], weighted[1])) / F64(share.bottom * turn(p, q, r)) * @unit
}

fn check(world: World, trip: Trip) {
  overlaps = world.triangles.map(corners => trip.overlap(corners))
  var stops: List<Share> = [Share { top: 1, bottom: 1 }], from = Share { top: 0, bottom: 1 }
  for (start, end) in overlaps.filter_map(overlap => overlap) { stops.extend([start, end]) }

  ends = [trip.a.scaled(trip.unit), trip.b.scaled(trip.unit)]
  for part in world.surface(trip.unit).drape_path(ends).parts {
    (start, end) = match part {
      :piece(piece) => (piece.start.plan(), piece.end.plan())
      :gap(gap) => (gap.start, gap.end)
    }

    to = stops.first_where(stop => trip.position(stop) == end) else panic("it ends at no edge")
    expect start == trip.position(from) and from.is_before(to)
    if part is :piece(piece) {
      (enters, leaves) = overlaps[piece.triangle] else panic("it isn't on its triangle")
      expect not from.is_before(enters) and not leaves.is_before(to)
      corners = world.triangles[piece.triangle]
      expect piece.start.z == trip.height(corners, from) and piece.end.z == trip.height(corners, to)
      expect piece.slope.is_near((piece.end.z - piece.start.z) / start.distance_to(end), 1e-9)
    } else {
      for (enters, leaves) in overlaps.filter_map(overlap => overlap) {
        expect not from.is_before(leaves) or not enters.is_before(to)
      }
    }

    from = to
  }

  expect from.top == from.bottom
}

// A unit that's a power of two changes no rounding, but a tiny one makes products underflow.
test "a path agrees with the model to the last bit, at any scale" (seed: Int) {
  var rng = random.new(seed)
  world = any_world(edit rng)
  for power in [0, 0, 0, -600, 300] {
    trip = Trip { a: any_position(edit rng), b: any_position(edit rng), unit: 1.0.ldexp(power) }
    if trip.a != trip.b { check(world, trip) }
  }
}
