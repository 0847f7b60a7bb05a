// Checks polygons against plain float geometry: the area on each triangle, and what covers each of
// many sample points.

import drape { DrapedPolygon, Point, Polygon, Surface, point }
import random { Rng }
import ./ring_model { any_lobes, check_verdict }
import ./worlds { Vertex, World, any_position, any_world, turn }

fn side(a: Point, b: Point, p: Point) -> F64 {
  (b.x - a.x) * (p.y - a.y) - (b.y - a.y) * (p.x - a.x)
}

fn sides_of(ring: [Point]) -> List<(Point, Point)> {
  List.filled_by(ring.size, i => (ring[i], ring[(i + 1) % ring.size]))
}

fn signed_area(ring: [Point]) -> F64 { sides_of(ring).sum(((a, b)) => a.x * b.y - a.y * b.x) / 2.0 }

fn is_in_ring(ring: [Point], p: Point) -> Bool {
  crossed = sides_of(ring).count(((a, b)) => {
    (a.y > p.y) != (b.y > p.y) and p.x < a.x + (p.y - a.y) / (b.y - a.y) * (b.x - a.x)
  })

  crossed % 2 == 1
}

fn is_in(polygon: Polygon, p: Point) -> Bool {
  is_in_ring(polygon.outline, p) and not polygon.holes.any(hole => is_in_ring(hole, p))
}

// Clips a ring by each side of a triangle in turn, as Sutherland and Hodgman do.
fn area_within(ring: [Point], triangle: [Point]) -> F64 {
  var kept = ring.list()
  for (a, b) in sides_of(triangle) {
    var next = List<Point>()
    for (p, q) in sides_of(kept) {
      (from, to) = (side(a, b, p) * signed_area(triangle), side(a, b, q) * signed_area(triangle))
      if from >= 0.0 { next.push(p) }
      if (from >= 0.0) != (to >= 0.0) {
        share = from / (from - to)
        next.push(point(p.x + share * (q.x - p.x), p.y + share * (q.y - p.y)))
      }
    }

    kept = next
  }

  signed_area(kept).abs()
}

fn flat_patches(draped: DrapedPolygon, triangle: Int) -> List<Polygon> {
  draped.patches.filter(patch => patch.triangle == triangle).map(patch => Polygon {
    outline: patch.outline.map(p => p.plan()),
    holes: patch.holes.map(hole => hole.map(p => p.plan())),
  })
}

fn check_areas(triangles: [List<Point>], polygon: Polygon, draped: DrapedPolygon) {
  var uncovered = signed_area(polygon.outline).abs()
  for hole in polygon.holes { uncovered -= signed_area(hole).abs() }
  for number, triangle in triangles {
    expected = area_within(polygon.outline, triangle)
      - polygon.holes.sum(hole => area_within(hole, triangle))

    expect turned_area(flat_patches(draped, number)).is_near(expected, 1e-9)
    uncovered -= expected
  }

  expect turned_area(draped.gaps).is_near(uncovered, 1e-9)
  expect draped.areas().gap_area.is_near(uncovered, 1e-9)
}

// This is only the true area if outlines run counterclockwise and holes clockwise.
fn turned_area(shapes: [Polygon]) -> F64 {
  shapes.sum(shape => signed_area(shape.outline) + shape.holes.sum(hole => signed_area(hole)))
}

// A sample's coordinates are off the lattice, so it's never on an edge.
fn check_cover(triangles: [List<Point>], polygon: Polygon, draped: DrapedPolygon, unit: F64) {
  patches = List.filled_by(triangles.size, number => flat_patches(draped, number))
  for n in 0..100 {
    p = point((F64(n) * 0.7548776662 % 1.0 * 40.0 - 8.1) * unit, (F64(n) * 0.4001237 - 7.9) * unit)
    var is_bare = is_in(polygon, p)
    for number, triangle in triangles {
      is_here = is_in(polygon, p) and is_in_ring(triangle, p)
      expect patches[number].count(patch => is_in(patch, p)) == if is_here { 1 } else { 0 }
      if is_here { is_bare = false }
    }

    expect draped.gaps.count(gap => is_in(gap, p)) == if is_bare { 1 } else { 0 }
  }
}

fn check_vertices(world: World, draped: DrapedPolygon, unit: F64) {
  for patch in draped.patches {
    [a, b, c] = world.triangles[patch.triangle]
    (p, q, r) = (a.scaled(unit), b.scaled(unit), c.scaled(unit))
    for v in patch.outline + patch.holes.flatten() {
      at = v.plan()
      weights = [side(at, q, r), side(p, at, r), side(p, q, at)].map(w => w / side(p, q, r))
      expect weights.all(weight => weight > -1e-12)
      height = weights[0] * F64(a.z) + weights[1] * F64(b.z) + weights[2] * F64(c.z)
      expect v.z.is_near(height * unit, 1e-12)
    }
  }
}

fn slope_of(corners: [Vertex; 3]) -> F64 {
  [a, b, c] = corners
  east = a.z * (b.y - c.y) + b.z * (c.y - a.y) + c.z * (a.y - b.y)
  north = a.z * (c.x - b.x) + b.z * (a.x - c.x) + c.z * (b.x - a.x)
  F64(east * east + north * north).sqrt() / F64(turn(a, b, c).abs())
}

fn check_measures(world: World, draped: DrapedPolygon) {
  var plan_area = 0.0, surface_area = 0.0
  for number, corners in world.triangles {
    patches = draped.patches.filter(patch => patch.triangle == number)
    slope = slope_of(corners)
    flat = turned_area(flat_patches(draped, number))
    tilted = flat * (1.0 + slope * slope).sqrt()
    expect patches.all(patch => patch.slope.is_near(slope, 1e-12))
    expect patches.sum(patch => patch.surface_area()).is_near(tilted, 1e-9)
    plan_area += flat
    surface_area += tilted
  }

  expect draped.areas().plan_area.is_near(plan_area, 1e-9)
  expect draped.areas().surface_area.is_near(surface_area, 1e-9)
}

// Returns a polygon that the model says is valid. The package has to agree about each ring that's
// tried on the way.
fn any_polygon(edit rng: Rng, unit: F64) -> Polygon {
  var polygon = Polygon { outline: [] }
  while not check_verdict(polygon) {
    polygon.outline = any_ring(edit rng, rng.between(3, 12), unit)
  }

  for _ in 0..rng.below(2) * 12 {
    polygon.holes.push(any_ring(edit rng, 3, unit))
    if not check_verdict(polygon) { _ = polygon.holes.pop() }
    polygon.holes.push(any_lobes(edit rng, any_position(edit rng).scaled(unit), 4.0 * unit))
    if not check_verdict(polygon) { _ = polygon.holes.pop() }
  }

  polygon
}

// Sorting by angle usually untangles the corners.
fn any_ring(edit rng: Rng, size: Int, unit: F64) -> List<Point> {
  var corners = List<Vertex>()
  for _ in 0..size { corners.push(any_position(edit rng)) }
  if rng.chance(0.8) {
    corners.sort_by(v => (F64(v.y) - 12.3).atan2(F64(v.x) - 11.9))
  }

  if rng.chance(0.5) { corners.reverse() }
  corners.map(v => v.scaled(unit))
}

// A unit of 0.1 is rounded, which turns each corner that was on an edge into a near miss.
test "patches and gaps make up the polygon" (seed: Int, is_rounded: Bool) {
  var rng = random.new(seed)
  unit = if is_rounded { 0.1 } else { 1.0 }
  world = any_world(edit rng, halves: not is_rounded)
  polygon = any_polygon(edit rng, unit)
  draped = world.surface(unit).drape_polygon(polygon)

  triangles = world.triangles.map(corners => corners.map(v => v.scaled(unit)))
  check_areas(triangles, polygon, draped)
  check_cover(triangles, polygon, draped, unit)
  check_vertices(world, draped, unit)
  check_measures(world, draped)
  expect draped.patches.is_sorted_by(patch => patch.triangle)

  // Where nothing is a near miss, no sliver is reported.
  if is_rounded { return }
  expect draped.patches.all(patch => patch.plan_area() > 1e-9)
  expect draped.gaps.all(gap => gap.area() > 1e-9)
}

// A power of two changes no rounding, but a tiny one makes products underflow.
test "a polygon has the same vertices at any scale" (seed: Int) {
  var rng = random.new(seed)
  world = any_world(edit rng)
  polygon = any_polygon(edit rng, 1.0)
  unit = 1.0.ldexp(if rng.chance(0.5) { -600 } else { 300 })
  expect rings_at(world, polygon, unit) == rings_at(world, polygon, 1.0)
}

// Drapes the polygon at another scale, and returns each ring's vertices at the original one.
fn rings_at(world: World, polygon: Polygon, unit: F64) -> List<List<(F64, F64, F64)>> {
  draped = world.surface(unit).drape_polygon(Polygon {
    outline: polygon.outline.map(p => point(p.x * unit, p.y * unit)),
    holes: polygon.holes.map(hole => hole.map(p => point(p.x * unit, p.y * unit))),
  })

  lifted = draped.patches.flat_map(patch => [patch.outline] + patch.holes)
  flat = draped.gaps.flat_map(gap => [gap.outline] + gap.holes)
  rings = lifted + flat.map(ring => ring.map(p => p.at_height(0.0)))
  rings.map(ring => ring.map(p => (p.x / unit, p.y / unit, p.z / unit)).sorted()).sorted()
}

test "a ring is accepted if no edges touch, and refused if two cross" (seed: Int) {
  var rng = random.new(seed), ring = List<Vertex>(), touches = false, crosses = false
  for _ in 0..rng.between(4, 6) { ring.push(any_position(edit rng)) }
  for i in 0..ring.size {
    for j in i + 2..min(ring.size, i + ring.size - 1) {
      (a, b, c, d) = (ring[i], ring[i + 1], ring[j], ring[(j + 1) % ring.size])
      apart = max(turn(a, b, c) * turn(a, b, d), turn(c, d, a) * turn(c, d, b))
      touches = touches or apart <= 0
      crosses = crosses or apart < 0
    }
  }

  polygon = Polygon { outline: ring.map(v => v.scaled(1.0)) }
  if not touches { expect Surface([], []).drape_polygon(polygon).gaps.size == 1 }
  if crosses {
    expect Surface([], []).drape_polygon(polygon) fails :tangled(_)
  }
}
