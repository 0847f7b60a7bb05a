// Says which polygons are valid without asking the package, and checks that the package agrees.

import drape { Point, Polygon, Surface, point }
import random { Rng }
import ./samples { points }

// An edge, with its ends in order of x and then y. It's 1 or -1 by which way its ring follows it.
data Edge { low: (Int, Int), high: (Int, Int), ring: Int, heading: Int }

// Whole numbers of this size can hold any tenth up to 32 exactly, with its rounding.
fn fixed(x: F64) -> Int {
  x.ldexp(56).to_int() else panic("the coordinate is too large")
}

fn edges_of(rings: [List<Point>]) -> List<Edge> {
  var edges = List<Edge>()
  for ring, given in rings {
    corners = given.map(p => (fixed(p.x), fixed(p.y)))
    for i, from in corners {
      to = corners[(i + 1) % corners.size]
      if from < to { edges.push(Edge { low: from, high: to, ring, heading: 1 }) }
      if to < from { edges.push(Edge { low: to, high: from, ring, heading: -1 }) }
    }
  }

  edges
}

// For each end of the other edge, this is 1 if it's north of this edge's line, and -1 if it's
// south.
fn Edge.sides(self, other: Edge) -> List<Int> {
  [other.low, other.high].map(((x, y)) => {
    left = i128(@high.0 - @low.0) * i128(y - @low.1)
    right = i128(@high.1 - @low.1) * i128(x - @low.0)
    if left > right { 1 } else if left < right { -1 } else { 0 }
  })
}

fn Edge.crosses(self, other: Edge) -> Bool {
  @sides(other).sorted() == [-1, 1] and other.sides(self).sorted() == [-1, 1]
}

fn Edge.runs_along(self, other: Edge) -> Bool {
  @low < other.high and other.low < @high and @sides(other) == [0, 0]
}

// The edges have to share some range of x, and not cross.
fn Edge.is_south_of(self, other: Edge) -> Bool { @sides(other).sum() > other.sides(self).sum() }

pub fn is_valid(polygon: Polygon) -> Bool {
  rings = [polygon.outline] + polygon.holes
  edges = edges_of(rings)
  if Set.of(edges.map(edge => edge.ring)).size < rings.size { return false }
  for i, edge in edges {
    if edges[..i].any(other => edge.crosses(other) or edge.runs_along(other)) { return false }
  }

  // Going north, just east of each corner, visits every area that the edges mark out.
  var seen = Set<(Int, Int)>()
  for x in Set.of(edges.map(edge => edge.low.0)) {
    var met = edges.filter(edge => edge.low.0 <= x < edge.high.0)
    met.sort_with((a, b) => a.is_south_of(b))
    var windings = List.filled(rings.size, 0)
    for Edge { ring, heading, .. } in met {
      windings[ring] += heading

      // A ring goes around each area at most once, and always the same way.
      if windings[ring].abs() > 1 or seen.has((ring, -windings[ring])) { return false }
      if windings[ring] != 0 { seen.add((ring, windings[ring])) }

      // A hole is inside the outline, and outside the other holes.
      if windings[1..].sum(winding => winding.abs()) > windings[0].abs() { return false }
    }
  }

  true
}

// Returns whether the polygon is valid, having checked that the package accepts it just if it is.
pub fn check_verdict(polygon: Polygon) -> Bool {
  if is_valid(polygon) {
    expect Surface([], []).drape_polygon(polygon) succeeds
    return true
  }

  expect Surface([], []).drape_polygon(polygon) fails :tangled(_) | :too_few_points(_)
  false
}

// A ring of one to three triangular lobes that meet at a hub, where it may touch or cross itself.
pub fn any_lobes(edit rng: Rng, hub: Point, step: F64) -> List<Point> {
  var ring = List<Point>()
  for _ in 0..rng.between(1, 3) {
    (x, y) = (rng.between(-2, 2), rng.between(-2, 2))
    (next_x, next_y) = (x + rng.between(-1, 1), y + rng.between(-1, 1))
    for (east, north) in [(0, 0), (x, y), (next_x, next_y)] {
      ring.push(point(hub.x + F64(east) * step, hub.y + F64(north) * step))
    }
  }

  ring.rotate_left(rng.below(ring.size))
  ring
}

test "rings that meet at their corners are accepted just if they mark out one area" (seed: Int) {
  var rng = random.new(seed)
  var polygon = Polygon { outline: points("0,0 4,0 4,4 0,4") }
  for _ in 0..40 {
    ring = any_lobes(edit rng, point(F64(rng.below(5)), F64(rng.below(5))), 1.0)
    _ = check_verdict(Polygon { outline: ring })
    polygon.holes.push(ring)
    if not check_verdict(polygon) { _ = polygon.holes.pop() }
  }
}

// Most of these double back, in one way or another.
test "every ring of five corners on two short rows gets the right verdict" {
  grid = points("0,0 1,0 2,0 3,0 0,1 1,1 2,1 3,1")
  for n in 0..8.pow(4) {
    outline = List.filled_by(5, corner => grid[n / 8.pow(corner) % 8])
    _ = check_verdict(Polygon { outline })
  }
}
