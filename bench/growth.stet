// Drapes awkward polygons at two sizes, and fails if the time grows much faster than the size.

import drape { Point, Point3, Polygon, point, point3 }
import math { tau }
import /tests/common { loose_surface }
import ./scenes { Scene, cells_where, cut_northeast, vertices_of }
import ./timing { passes_either_try }

const small = 1000
const growth = 32

// Time that's proportional to the size takes 1 of this, and time that's quadratic takes up to 32.
const slack = 4

// Each cell is 10 across.
fn grid(columns: Int, rows: Int, has_ground: fn(Int, Int) -> Bool) -> List<Point3> {
  cells = cells_where(columns, rows, has_ground)
  vertices_of(cells, cut_northeast, (x, y) => point3(10.0 * F64(x), 10.0 * F64(y), F64(x * y % 5)))
}

// A road's two verges, which wander to each side of the same creases all the way.
fn corridor(size: Int) -> Scene {
  south = List.filled_by(size, i => point(10.0 * F64(i) + 3.0, 10.0 + F64(i).sin()))
  north = south.reversed().map(p => point(p.x, p.y + 10.0))
  Scene { vertices: grid(size, 3, (_, _) => true), polygon: Polygon { outline: south + north } }
}

// A field with a hole for each tree, over a corner of four cells.
fn orchard(columns: Int, rows: Int) -> Scene {
  holes = List.filled_by(columns * rows, n => {
    rectangle(10.0 * F64(n % columns) + 7.0, 10.0 * F64(n / columns) + 8.0, 5.0, 5.0)
  })

  outline = rectangle(1.0, 1.0, 10.0 * F64(columns + 1), 10.0 * F64(rows + 1))
  Scene {
    vertices: grid(columns + 1, rows + 1, (_, _) => true),
    polygon: Polygon { outline, holes },
  }
}

fn rectangle(x: F64, y: F64, width: F64, height: F64) -> List<Point> {
  [point(x, y), point(x + width, y), point(x + width, y + height), point(x, y + height)]
}

// A long boundary around an atoll, so that the gap in its lagoon has a hole for each islet.
fn lagoon(size: Int) -> Scene {
  last = 2 * size.isqrt() + 2
  vertices = grid(last + 1, last + 1, (x, y) => {
    min(x, y) == 0 or max(x, y) == last or (x % 2 == 0 and y % 2 == 0)
  })

  middle = 5.0 * F64(last + 1)
  outline = List.filled_by(size, i => {
    angle = tau * F64(i) / F64(size)
    point(middle * (1.0 + 2.0 * angle.cos()), middle * (1.0 + 2.0 * angle.sin()))
  })

  Scene { vertices, polygon: Polygon { outline } }
}

fn time(scene: Scene) -> Duration {
  started = Clock.monotonic()
  _ = loose_surface(scene.vertices).drape_polygon(scene.polygon)
  Clock.monotonic() - started
}

fn grows_gently(name: Str, scene_of: fn(Int) -> Scene) -> Bool {
  passes_either_try(() => {
    (before, after) = (time(scene_of(small)), time(scene_of(small * growth)))
    Console.print("{name}: {before.ms()} ms, and {after.ms()} ms at {growth} times the size")
    after <= before * growth * slack
  })
}

fn main() -> u8 {
  var verdicts = List<Bool>()
  for (way, heading) in [
    ("east", point(1.0, 0.0)),
    ("north", point(0.0, 1.0)),
    ("aslant", point(-4.0, 3.0)),
  ] {
    verdicts.extend([
      grows_gently("corridor, {way}", size => corridor(size).turned(heading)),
      grows_gently("avenue, {way}", size => orchard(size / 4, 1).turned(heading)),
      grows_gently("orchard, {way}", size => orchard(size.isqrt(), size.isqrt()).turned(heading)),
      grows_gently("lagoon, {way}", size => lagoon(size).turned(heading)),
    ])
  }

  if verdicts.has(false) { 1 } else { 0 }
}
