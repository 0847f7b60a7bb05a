// Times the package on a square of rolling ground at survey coordinates, and checks that the parts
// add up. Its argument is the number of cells along each side, and each cell has two triangles.

import drape { Point, Point3, Polygon, Surface, point, point3 }
import math { tau }
import random

const west = 500_000.0
const south = 4_100_000.0
const spacing = 10.0

data Mismatch { what: Text, found: F64, expected: F64 }

// One cell in a hundred is missing.
fn terrain(cells: Int) -> (List<Point3>, List<[Int; 3]>) {
  var rng = random.new(1), vertices = List<Point3>(), triangles = List<[Int; 3]>()
  for row in 0..=cells {
    for column in 0..=cells {
      x = (F64(column) + 0.4 * rng.float()) * spacing
      y = (F64(row) + 0.4 * rng.float()) * spacing
      vertices.push(
        point3(west + x, south + y, 800.0 + 90.0 * (x / 400.0).sin() * (y / 300.0).cos())
      )
      if row == cells or column == cells or rng.chance(0.01) { continue }
      at = row * (cells + 1) + column
      triangles.extend([[at, at + 1, at + cells + 2], [at, at + cells + 2, at + cells + 1]])
    }
  }

  (vertices, triangles)
}

// A ring around the middle that waves in and out, and overhangs the ground's edge.
fn wavy_ring(cells: Int, size: Int, waves: Int) -> List<Point> {
  half = F64(cells) * spacing / 2.0
  List.filled_by(size, i => {
    angle = tau * F64(i) / F64(size)
    radius = half * (0.9 + 0.2 * (F64(waves) * angle).sin())
    point(west + half + radius * angle.cos(), south + half + radius * angle.sin())
  })
}

fn expect_near(what: Str, found: F64, expected: F64) {
  if not found.is_near(expected, 1e-9 * expected) { fail Mismatch { what, found, expected } }
}

fn time_path(surface: Surface, points: [Point]) {
  started = Clock.monotonic()
  path = surface.drape_path(points)
  took = Clock.monotonic() - started
  Console.print("path of {points.size} points: {path.parts.size} parts in {took.ms()} ms")

  var length = 0.0
  for i in 1..points.size { length += points[i - 1].distance_to(points[i]) }
  expect_near("length", path.totals().plan_length + path.totals().gap_length, length)
}

fn time_polygon(surface: Surface, polygon: Polygon) {
  started = Clock.monotonic()
  field = surface.drape_polygon(polygon)
  took = Clock.monotonic() - started
  parts = "{field.patches.size} patches and {field.gaps.size} gaps"
  Console.print("polygon of {polygon.outline.size} points: {parts} in {took.ms()} ms")

  areas = field.areas()
  expect_near("area", areas.plan_area + areas.gap_area, polygon.area())
}

fn main() -> u8 {
  if Env.args() is [size] and size.to_int() is some(cells) and cells >= 10 {
    run(cells)
    return 0
  }

  Log.line("usage: bench CELLS, with at least 10")
  2
}

fn run(cells: Int) {
  (vertices, triangles) = terrain(cells)
  started = Clock.monotonic()
  surface = Surface(vertices, triangles)
  Console.print("surface of {triangles.size} triangles in {(Clock.monotonic() - started).ms()} ms")

  time_path(surface, wavy_ring(cells, 1000 * cells, 30))
  time_path(surface, wavy_ring(cells, cells + 3, cells / 3))
  time_polygon(surface, Polygon { outline: wavy_ring(cells, 100 * cells, 30) })
  time_polygon(surface, Polygon { outline: wavy_ring(cells, cells + 3, cells / 3) })
}
