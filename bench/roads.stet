// Drapes a square plot over islands, with roads that divide the gap between them. It fails if the
// areas are wrong, or if the roads make it slow.

import drape { Areas, Point, Point3, Polygon, Surface, point }

// Roads may add this many times to the time for each triangle, though they seldom double it.
const slack = 8

data Trial { areas: Areas, triangles: Int, took: Duration }

fn place(x: F64, y: F64, is_turned: Bool) -> Point {
  if is_turned { point(0.8 * x - 0.6 * y, 0.6 * x + 0.8 * y) } else { point(x, y) }
}

// Of side × side cells, every third one each way is an island.
fn trial(side: Int, is_turned: Bool, is_road: fn(Int, Int) -> Bool) -> Trial {
  var vertices = List<Point3>()
  for i in 0..side {
    for j in 0..side {
      if not (i % 3 == 0 and j % 3 == 0) and not is_road(i, j) { continue }
      for (east, north) in [(0, 0), (1, 0), (1, 1), (0, 0), (1, 1), (0, 1)] {
        (x, y) = (i + east, j + north)
        vertices.push(place(F64(x), F64(y), is_turned).at_height(F64(x * y % 7)))
      }
    }
  }

  triangles = vertices.size / 3
  ground = Surface(vertices, List.filled_by(triangles, n => [3 * n, 3 * n + 1, 3 * n + 2]))
  (near, far) = (0.5, F64(side) - 2.5)
  outline =
    [(near, near), (far, near), (far, far), (near, far)].map(((x, y)) => place(x, y, is_turned))
  started = Clock.monotonic()
  field = ground.drape_polygon(Polygon { outline })
  took = Clock.monotonic() - started
  Trial { areas: field.areas(), triangles, took }
}

fn Trial.gives(self, name: Str, plan_area: F64, gap_area: F64) -> Bool {
  Console.print("{name}: {@areas} in {@took.ms()} ms")
  @areas.plan_area.is_near(plan_area, 1e-4)
    and @areas.gap_area.is_near(gap_area, 1e-4)
    and @took <= 10s
}

fn costs_little(name: Str, is_turned: Bool, is_road: fn(Int, Int) -> Bool) -> Bool {
  // A busy machine can only add time, so a slow run is timed again.
  for _ in 0..2 {
    (bare, built) = (trial(360, is_turned, (_, _) => false), trial(360, is_turned, is_road))
    Console.print("{name}: {built.took.ms()} ms, and {bare.took.ms()} ms with no roads")
    if built.took * bare.triangles <= bare.took * built.triangles * slack { return true }
  }

  false
}

fn from_middle(i: Int, j: Int, middle: Int) -> Int { max((i - middle).abs(), (j - middle).abs()) }

fn main() -> u8 {
  // In most of these, an island is within the bounds of many gaps.
  var verdicts = List<Bool>()
  for (way, is_turned) in [("upright", false), ("turned", true)] {
    verdicts.extend([
      costs_little("nested rings, {way}", is_turned, (i, j) => from_middle(i, j, 180) % 12 == 4),
      costs_little("slanting stripes, {way}", is_turned, (i, j) => (i + j) % 24 < 2),
      costs_little("blocks, {way}", is_turned, (i, j) => i % 15 == 1 or j % 15 == 1),
      costs_little("a comb, {way}", is_turned, (i, j) => j == 1 or (i % 12 == 1 and j < 350)),
    ])
  }

  verdicts.extend([
    trial(900, false, (i, j) => (i - j).abs() < 3).gives("a slanting road", 93_581.0, 711_028.0),
    trial(900, false, (i, j) => from_middle(i, j, 450) == 445)
      .gives("a ring road", 92_961.0, 711_648.0),
    trial(900, true, (i, _) => (i - 450).abs() < 3).gives("a turned road", 93_587.0, 711_022.0),
  ])

  if verdicts.has(false) { 1 } else { 0 }
}
