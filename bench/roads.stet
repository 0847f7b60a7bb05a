// Drapes a square plot over 180,000 triangles of islands, with a road that divides the gap between
// them. It fails if the areas are wrong, or if that takes more than seconds.

import drape { Point, Point3, Polygon, Surface, point }

const side = 900

data Road { name: Str, is_turned: Bool = false, plan_area: F64, gap_area: F64 }

fn Road.place(self, x: F64, y: F64) -> Point {
  if @is_turned { point(0.8 * x - 0.6 * y, 0.6 * x + 0.8 * y) } else { point(x, y) }
}

fn Road.is_draped_well(self, covers: fn(Int, Int) -> Bool) -> Bool {
  var vertices = List<Point3>()
  for i in 0..side {
    for j in 0..side {
      if not (i % 3 == 0 and j % 3 == 0) and not covers(i, j) { continue }
      for (east, north) in [(0, 0), (1, 0), (1, 1), (0, 0), (1, 1), (0, 1)] {
        (x, y) = (i + east, j + north)
        vertices.push(@place(F64(x), F64(y)).at_height(F64(x * y % 7)))
      }
    }
  }

  ground = Surface(vertices, List.filled_by(vertices.size / 3, n => [3 * n, 3 * n + 1, 3 * n + 2]))
  outline = [(0.5, 0.5), (897.5, 0.5), (897.5, 897.5), (0.5, 897.5)].map(((x, y)) => @place(x, y))
  started = Clock.monotonic()
  field = ground.drape_polygon(Polygon { outline })
  took = Clock.monotonic() - started

  areas = field.areas()
  Console.print("{@name}: {areas} in {took.ms()} ms")
  areas.plan_area.is_near(@plan_area, 1e-4)
    and areas.gap_area.is_near(@gap_area, 1e-4)
    and took <= 10s
}

fn main() -> u8 {
  slanting = Road { name: "slanting", plan_area: 93_581.0, gap_area: 711_028.0 }
  ring = Road { name: "ring", plan_area: 92_961.0, gap_area: 711_648.0 }
  turned = Road { name: "turned", is_turned: true, plan_area: 93_587.0, gap_area: 711_022.0 }
  is_good = slanting.is_draped_well((i, j) => (i - j).abs() < 3)
    and ring.is_draped_well((i, j) => max((i - 450).abs(), (j - 450).abs()) == 445)
    and turned.is_draped_well((i, _) => (i - 450).abs() < 3)
  if is_good { 0 } else { 1 }
}
