// Drapes a square plot over islands, with roads that divide the gap between them. It fails if the
// areas are wrong, or if the roads make it slow.

import drape { Areas, Point, Polygon, point, point3 }
import /tests/common { loose_surface }
import ./scenes { Scene, cells_where, cut_northeast, vertices_of }
import ./timing { passes_either_try }

// Roads may add this many times to the time for each triangle, though they seldom double it.
const slack = 8

const upright = point(1.0, 0.0)
const aslant = point(0.8, 0.6)

data Trial { areas: Areas, triangles: Int, took: Duration }

// Of side × side cells, every third one each way is an island.
fn trial(side: Int, heading: Point, is_road: fn(Int, Int) -> Bool) -> Trial {
  cells = cells_where(side, side, (i, j) => (i % 3 == 0 and j % 3 == 0) or is_road(i, j))
  vertices = vertices_of(cells, cut_northeast, (x, y) => point3(F64(x), F64(y), F64(x * y % 7)))
  (near, far) = (0.5, F64(side) - 2.5)
  plot = Polygon {
    outline: [point(near, near), point(far, near), point(far, far), point(near, far)],
  }

  scene = Scene { vertices, polygon: plot }.turned(heading)

  ground = loose_surface(scene.vertices)
  started = Clock.monotonic()
  field = ground.drape_polygon(scene.polygon)
  took = Clock.monotonic() - started
  Trial { areas: field.areas(), triangles: 2 * cells.size, took }
}

fn Trial.gives(self, name: Str, plan_area: F64, gap_area: F64) -> Bool {
  Console.print("{name}: {@areas} in {@took.ms()} ms")
  @areas.plan_area.is_near(plan_area, 1e-4)
    and @areas.gap_area.is_near(gap_area, 1e-4)
    and @took <= 10s
}

fn costs_little(name: Str, heading: Point, is_road: fn(Int, Int) -> Bool) -> Bool {
  passes_either_try(() => {
    (bare, built) = (trial(360, heading, (_, _) => false), trial(360, heading, is_road))
    Console.print("{name}: {built.took.ms()} ms, and {bare.took.ms()} ms with no roads")
    built.took * bare.triangles <= bare.took * built.triangles * slack
  })
}

fn from_middle(i: Int, j: Int, middle: Int) -> Int { max((i - middle).abs(), (j - middle).abs()) }

fn main() -> u8 {
  // In most of these, an island is within the bounds of many gaps.
  var verdicts = List<Bool>()
  for (way, heading) in [("upright", upright), ("turned", aslant)] {
    verdicts.extend([
      costs_little("nested rings, {way}", heading, (i, j) => from_middle(i, j, 180) % 12 == 4),
      costs_little("slanting stripes, {way}", heading, (i, j) => (i + j) % 24 < 2),
      costs_little("blocks, {way}", heading, (i, j) => i % 15 == 1 or j % 15 == 1),
      costs_little("a comb, {way}", heading, (i, j) => j == 1 or (i % 12 == 1 and j < 350)),
    ])
  }

  verdicts.extend([
    trial(900, upright, (i, j) => (i - j).abs() < 3).gives("a slanting road", 93_581.0, 711_028.0),
    trial(900, upright, (i, j) => from_middle(i, j, 450) == 445)
      .gives("a ring road", 92_961.0, 711_648.0),
    trial(900, aslant, (i, _) => (i - 450).abs() < 3).gives("a turned road", 93_587.0, 711_022.0),
  ])

  if verdicts.has(false) { 1 } else { 0 }
}
