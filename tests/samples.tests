// Small surfaces that several tests use, and ways to write and read shapes.

import drape { DrapedPath, Part, Point, Point3, Surface, point, point3 }
import ./common { loose_surface }

// Reads "0,0 4,0 4,4" as three points.
pub fn points(text: Str) -> List<Point> { numbers(text).map(n => point(n[0], n[1])) }

pub fn points3(text: Str) -> List<Point3> { numbers(text).map(n => point3(n[0], n[1], n[2])) }

fn numbers(text: Str) -> List<List<F64>> {
  text.words().map(word => word.split(',').map(n => n.to_float() else panic("not a number")))
}

// Each text has the three corners of one triangle.
pub fn surface_of(triangles: [Str]) -> Surface {
  loose_surface(triangles.flat_map(text => points3(text)))
}

// An 8 by 8 square that rises to 3 in the middle. Its faces are south, east, north and west.
pub fn pyramid() -> Surface {
  Surface(points3("0,0,0 8,0,0 8,8,0 0,8,0 4,4,3"), [[0, 1, 4], [1, 2, 4], [2, 3, 4], [3, 0, 4]])
}

// The same, without its east face.
pub fn broken_pyramid() -> Surface {
  Surface(points3("0,0,0 8,0,0 8,8,0 0,8,0 4,4,3"), [[0, 1, 4], [2, 3, 4], [3, 0, 4]])
}

// Ground from y = 0 to y = 10, that's straight between the (x, height) pairs of each run.
pub fn strip_of(runs: [List<Point>]) -> Surface {
  var vertices = List<Point3>(), triangles = List<[Int; 3]>()
  for run in runs {
    for i, pair in run {
      at = vertices.size
      vertices.extend([point3(pair.x, 0.0, pair.y), point3(pair.x, 10.0, pair.y)])
      if i > 0 {
        triangles.extend([[at - 2, at, at + 1], [at - 2, at + 1, at - 1]])
      }
    }
  }

  Surface(vertices, triangles)
}

// Reads "0,0 8,4 | 9,20 25,21" as two such runs.
pub fn strip(text: Str) -> Surface { strip_of(text.split('|').map(run => points(run))) }

// A strip that's level, rises 5 in 20, and is level again.
pub const hill = "0,0 20,0 40,5 60,5"

// Follows y = 5 from a strip's first x to its last.
pub fn along(text: Str) -> DrapedPath {
  pairs = points(text.replace("|", ""))
  strip(text).drape_path([point(pairs[0].x, 5.0), point(pairs[pairs.size - 1].x, 5.0)])
}

// A part's start and end on the map.
pub fn ends_of(part: Part) -> (Point, Point) {
  match part {
    :piece(piece) => (piece.start.plan(), piece.end.plan())
    :gap(gap) => (gap.start, gap.end)
  }
}
