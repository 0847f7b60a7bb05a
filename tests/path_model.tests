// Checks paths against a plain model, which tries every triangle in whole-number fractions.

import drape { Part, Point, point }
import random
import ./samples { ends_of }
import ./worlds { Vertex, World, any_route, any_world, turn }

// How far along a segment something is. The bottom is positive.
data Share { top: Int, bottom: Int }

fn Share.is_before(self, other: Share) -> Bool { @top * other.bottom < other.top * @bottom }

// Blends a value at the segment's start with one at its end, and multiplies by the bottom.
fn Share.blend(self, start: Int, end: Int) -> Int { start * (@bottom - @top) + end * @top }

data Trip { a: Vertex, b: Vertex, unit: F64 }

fn Trip.position(self, share: Share) -> Point {
  x = F64(share.blend(@a.x, @b.x)) / F64(share.bottom)
  y = F64(share.blend(@a.y, @b.y)) / F64(share.bottom)
  point(x * @unit, y * @unit)
}

fn Trip.length_to(self, share: Share) -> F64 {
  length = F64((@b.x - @a.x).pow(2) + (@b.y - @a.y).pow(2)).sqrt()
  length * F64(share.top) / F64(share.bottom) * @unit
}

// The part of the segment that's on a triangle, if it has any length.
fn Trip.overlap(self, corners: [Vertex; 3]) -> (Share, Share)? {
  sign = turn(corners[0], corners[1], corners[2]).sign()
  var from = Share { top: 0, bottom: 1 }, to = Share { top: 1, bottom: 1 }
  for i in 0..3 {
    start = sign * turn(corners[i], corners[(i + 1) % 3], @a)
    end = sign * turn(corners[i], corners[(i + 1) % 3], @b)
    if start < 0 and end < 0 { return none }
    crossing = Share { top: start.abs(), bottom: start.abs() + end.abs() }
    if start < 0 and from.is_before(crossing) { from = crossing }
    if end < 0 and crossing.is_before(to) { to = crossing }
  }

  if from.is_before(to) { (from, to) } else { none }
}

fn Trip.height(self, corners: [Vertex; 3], share: Share) -> F64 {
  [p, q, r] = corners
  weighted = [@a, @b].map(v => p.z * turn(v, q, r) + q.z * turn(p, v, r) + r.z * turn(p, q, v))
  F64(share.blend(weighted[0], weighted[1])) / F64(share.bottom * turn(p, q, r)) * @unit
}

// Checks the parts of one segment, which starts at some distance along its path.
fn check_segment(world: World, trip: Trip, distance: F64, parts: [Part]) {
  overlaps = world.triangles.map(corners => trip.overlap(corners))
  var stops: List<Share> = [Share { top: 1, bottom: 1 }], from = Share { top: 0, bottom: 1 }
  for (start, end) in overlaps.filter_map(overlap => overlap) { stops.extend([start, end]) }

  for number, part in parts {
    (start, end) = ends_of(part)
    to = stops.first_where(stop => trip.position(stop) == end) else panic("it ends at no edge")
    expect start == trip.position(from) and from.is_before(to)
    expect part.start_distance().is_near(distance + trip.length_to(from), 1e-12 * trip.unit)
    expect part.end_distance().is_near(distance + trip.length_to(to), 1e-12 * trip.unit)
    if part is :piece(piece) {
      (enters, leaves) = overlaps[piece.triangle] else panic("it isn't on its triangle")
      expect not from.is_before(enters) and not leaves.is_before(to)
      expect piece.triangle == rightful_triangle(overlaps, from) and not to.is_before(leaves)
      corners = world.triangles[piece.triangle]
      expect piece.start.z == trip.height(corners, from) and piece.end.z == trip.height(corners, to)
      expect piece.slope.is_near((piece.end.z - piece.start.z) / start.distance_to(end), 1e-9)
    } else {
      expect number == 0 or parts[number - 1] is :piece(_)
      for (enters, leaves) in overlaps.filter_map(overlap => overlap) {
        expect not from.is_before(leaves) or not enters.is_before(to)
      }
    }

    from = to
  }

  expect from.top == from.bottom
}

// Of the triangles that lead on from a place, it's the one reached first, and then given first.
fn rightful_triangle(overlaps: [(Share, Share)?], from: Share) -> Int? {
  var best: (Int, Share)? = none
  for triangle, overlap in overlaps {
    (enters, leaves) = overlap else continue
    if from.is_before(enters) or not from.is_before(leaves) { continue }
    if best is some((_, earliest)) and not enters.is_before(earliest) { continue }
    best = (triangle, enters)
  }

  best.map(((triangle, _)) => triangle)
}

fn check_path(world: World, corners: [Vertex], unit: F64) {
  parts = world.surface(unit).drape_path(corners.map(v => v.scaled(unit))).parts
  var checked = 0, distance = 0.0
  for segment in 0..corners.size - 1 {
    trip = Trip { a: corners[segment], b: corners[segment + 1], unit }
    if trip.a == trip.b { continue }
    count = parts.count(part => segment_of(part) == segment)
    check_segment(world, trip, distance, parts[checked..checked + count])
    checked += count
    distance += trip.length_to(Share { top: 1, bottom: 1 })
  }

  expect checked == parts.size and parts.is_sorted_by(part => segment_of(part))
}

fn segment_of(part: Part) -> Int {
  match part {
    :piece(piece) => piece.segment
    :gap(gap) => gap.segment
  }
}

// A unit that's a power of two changes no rounding, but a tiny one makes products underflow.
test "a path agrees with the model to the last bit, at any scale" (seed: Int) {
  var rng = random.new(seed)
  world = any_world(edit rng)
  for power in [0, 0, 0, -600, 300] { check_path(world, any_route(edit rng), 1.0.ldexp(power)) }
}
