// Checks the areas of thin shapes against whole numbers. Their products are too long for an F64.

import drape { Patch, Point3, Polygon, point3 }
import random { Rng }
import ./worlds { Vertex }

fn twice_area(ring: [Vertex]) -> i128 {
  var total: i128 = 0
  for i, from in ring {
    to = ring[(i + 1) % ring.size]
    total += i128(from.x) * i128(to.y) - i128(from.y) * i128(to.x)
  }

  total.abs()
}

fn true_area(outline: [Vertex], holes: [List<Vertex>]) -> F64 {
  var total = twice_area(outline)
  for hole in holes { total -= twice_area(hole) }
  F64(total) / 2.0
}

// All the shapes are on this plane, which has 3 of area for each 1 on the map.
fn corner(x: Int, y: Int) -> Vertex { Vertex { x, y, z: 2 * x - 2 * y } }

fn vertices(ring: [Vertex]) -> List<Point3> { ring.map(v => point3(F64(v.x), F64(v.y), F64(v.z))) }

fn check_areas(outline: [Vertex], holes: [List<Vertex>]) {
  patch = Patch {
    triangle: 0,
    outline: vertices(outline),
    holes: holes.map(hole => vertices(hole)),
    slope: 8.0.sqrt(),
  }

  polygon = Polygon {
    outline: patch.outline.map(p => p.plan()),
    holes: patch.holes.map(hole => hole.map(p => p.plan())),
  }

  expected = true_area(outline, holes)
  expect polygon.area().is_near(expected, 1e-9 * expected)
  expect patch.plan_area().is_near(expected, 1e-9 * expected)
  expect patch.surface_area().is_near(3.0 * expected, 3e-9 * expected)
}

fn any_length(edit rng: Rng) -> Int { 9 + rng.below(2.pow(rng.between(1, 50))) }

test "a needle's area is right to nine digits, however long it is" (seed: Int) {
  var rng = random.new(seed)
  length = any_length(edit rng)
  tip = corner(length, length + rng.below(length))
  var outline: List<Vertex> = [corner(0, 0), corner(rng.between(1, 8), 0), tip]
  outline.rotate_left(rng.below(3))
  check_areas(outline, [])
}

test "the area of a band around a hole is right to nine digits, however large it is" (seed: Int) {
  var rng = random.new(seed)
  (east, north) = (any_length(edit rng), any_length(edit rng))
  var outline: List<Vertex> = [corner(-1, -1), corner(east + 1, 0), corner(0, north + 1)]
  outline.rotate_left(rng.below(3))
  check_areas(outline, [[corner(0, 0), corner(0, north), corner(east, 0)]])
}
