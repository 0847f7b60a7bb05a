// Drapes awkward polygons at two sizes, and fails if the time grows much faster than the size.

import drape { Point, Point3, Polygon, Surface, point, point3 }
import math { tau }

const small = 1000
const growth = 32

// Time that's proportional to the size takes 1 of this, and time that's quadratic takes up to 32.
const slack = 4

data Job { vertices: List<Point3>, polygon: Polygon }

// Each cell that has ground is two triangles, and is 10 across. Every three vertices are a
// triangle.
fn cells(columns: Int, rows: Int, has_ground: fn(Int, Int) -> Bool) -> List<Point3> {
  var vertices = List<Point3>()
  for column in 0..columns {
    for row in 0..rows {
      if not has_ground(column, row) { continue }
      for (east, north) in [(0, 0), (1, 0), (1, 1), (0, 0), (1, 1), (0, 1)] {
        (x, y) = (column + east, row + north)
        vertices.push(point3(10.0 * F64(x), 10.0 * F64(y), F64(x * y % 5)))
      }
    }
  }

  vertices
}

// A road's two verges, which wander to each side of the same creases all the way.
fn corridor(size: Int) -> Job {
  south = List.filled_by(size, i => point(10.0 * F64(i) + 3.0, 10.0 + F64(i).sin()))
  north = south.reversed().map(p => point(p.x, p.y + 10.0))
  Job { vertices: cells(size, 3, (_, _) => true), polygon: Polygon { outline: south + north } }
}

// A field with a hole for each tree, over a corner of four cells.
fn orchard(columns: Int, rows: Int) -> Job {
  holes = List.filled_by(columns * rows, n => {
    rectangle(10.0 * F64(n % columns) + 7.0, 10.0 * F64(n / columns) + 8.0, 5.0, 5.0)
  })

  outline = rectangle(1.0, 1.0, 10.0 * F64(columns + 1), 10.0 * F64(rows + 1))
  Job {
    vertices: cells(columns + 1, rows + 1, (_, _) => true),
    polygon: Polygon { outline, holes },
  }
}

fn rectangle(x: F64, y: F64, width: F64, height: F64) -> List<Point> {
  [point(x, y), point(x + width, y), point(x + width, y + height), point(x, y + height)]
}

// A long boundary around an atoll, so that the gap in its lagoon has a hole for each islet.
fn lagoon(size: Int) -> Job {
  last = 2 * size.isqrt() + 2
  vertices = cells(last + 1, last + 1, (x, y) => {
    min(x, y) == 0 or max(x, y) == last or (x % 2 == 0 and y % 2 == 0)
  })

  middle = 5.0 * F64(last + 1)
  outline = List.filled_by(size, i => {
    angle = tau * F64(i) / F64(size)
    point(middle * (1.0 + 2.0 * angle.cos()), middle * (1.0 + 2.0 * angle.sin()))
  })

  Job { vertices, polygon: Polygon { outline } }
}

// Turns everything about the origin, so that what was due east is in the heading's direction.
fn Job.turned(self, heading: Point) -> Job {
  Job {
    vertices: @vertices.map(v => turn(v.plan(), heading).at_height(v.z)),
    polygon: Polygon {
      outline: @polygon.outline.map(p => turn(p, heading)),
      holes: @polygon.holes.map(hole => hole.map(p => turn(p, heading))),
    },
  }
}

fn turn(p: Point, heading: Point) -> Point {
  point(p.x * heading.x - p.y * heading.y, p.x * heading.y + p.y * heading.x)
}

fn Job.time(self) -> Duration {
  triangles = List.filled_by(@vertices.size / 3, n => [3 * n, 3 * n + 1, 3 * n + 2])
  started = Clock.monotonic()
  _ = Surface(@vertices, triangles).drape_polygon(@polygon)
  Clock.monotonic() - started
}

fn grows_gently(name: Str, job_of: fn(Int) -> Job) -> Bool {
  // A busy machine can only add time, so a slow run is timed again.
  for _ in 0..2 {
    (before, after) = (job_of(small).time(), job_of(small * growth).time())
    Console.print("{name}: {before.ms()} ms, and {after.ms()} ms at {growth} times the size")
    if after <= before * growth * slack { return true }
  }

  false
}

fn main() -> u8 {
  var verdicts = List<Bool>()
  for (way, heading) in [
    ("east", point(1.0, 0.0)),
    ("north", point(0.0, 1.0)),
    ("aslant", point(-4.0, 3.0)),
  ] {
    verdicts.extend([
      grows_gently("corridor, {way}", size => corridor(size).turned(heading)),
      grows_gently("avenue, {way}", size => orchard(size / 4, 1).turned(heading)),
      grows_gently("orchard, {way}", size => orchard(size.isqrt(), size.isqrt()).turned(heading)),
      grows_gently("lagoon, {way}", size => lagoon(size).turned(heading)),
    ])
  }

  if verdicts.has(false) { 1 } else { 0 }
}
