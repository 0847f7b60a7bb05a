// The areas of rings. A thin shape's is a small difference between large products, which floats
// can get wholly wrong.

import ./exact { Exact }
import ./plan { Point, Segment, cross }

// Twice a ring's area, which is negative if it turns clockwise.
pub fn twice_area(ring: [Point]) -> Exact {
  var total = Exact.of(0.0)
  for i in 2..ring.size {
    spoke = Segment { start: ring[0], end: ring[i - 1] }
    total = total.plus(cross(spoke, Segment { ..spoke, end: ring[i] }))
  }

  total
}

// Returns an outline's area less its holes', whichever way they turn, to nine digits. `view` says
// where each vertex is seen.
pub fn area_of<T>(outline: [T], holes: [List<T>], view: fn(T) -> Point) -> F64 {
  var (area, products) = estimate(outline, view)
  var count = outline.size
  for hole in holes {
    (hole_area, hole_products) = estimate(hole, view)
    area -= hole_area
    products += hole_products
    count += hole.size
  }

  // Rounding moves the area by less than this. A NaN or an infinity has no exact area.
  doubt = 2e-16 * F64(count) * products
  if doubt <= 1e-9 * area or not doubt.is_finite() { return area }

  var twice = twice_area(outline.map(view)).abs()
  for hole in holes { twice = twice.minus(twice_area(hole.map(view)).abs()) }

  // Rounding a sliver's vertices can leave its outline smaller than its holes.
  max(twice.over(Exact.of(2.0)), 0.0)
}

// Returns a ring's area in floats, and the total size of the products that went into it. It
// measures from the first corner, so a small ring far from the origin has small products.
fn estimate<T>(ring: [T], view: fn(T) -> Point) -> (F64, F64) {
  var total = 0.0, products = 0.0
  for i in 2..ring.size {
    (a, b, c) = (view(ring[0]), view(ring[i - 1]), view(ring[i]))
    left = (b.x - a.x) * (c.y - a.y)
    right = (b.y - a.y) * (c.x - a.x)
    total += left - right
    products += left.abs() + right.abs()
  }

  (total.abs() / 2.0, products)
}
