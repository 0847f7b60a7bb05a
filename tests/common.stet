// Helpers for both the tests here and the programs in bench/, which can't import a .tests file.

import drape { Point, Point3, Surface }
import math { exact_sum }

// Every three vertices are a triangle.
pub fn loose_surface(vertices: [Point3]) -> Surface {
  Surface(vertices, List.filled_by(vertices.size / 3, n => [3 * n, 3 * n + 1, 3 * n + 2]))
}

// A route's length on the map, from just the points that were drawn.
pub fn length_of(route: [Point]) -> F64 {
  exact_sum(List.filled_by(route.size - 1, i => route[i].distance_to(route[i + 1])))
}

// The hair of a path with this length and last point, as README.md defines it. This is what the
// package's own hair is checked against, so it mustn't call that.
pub fn hair_for(length: F64, last: Point) -> F64 {
  1e-12 * max(length, max(last.x.abs(), last.y.abs()))
}
