import random
import ./plan { Point }

// Takes rings such as "00 40 04", in which each corner is two digits. They're taken apart and
// shuffled, and each shape that comes back is shown with its rings starting at their least corner.
fn joined(seed: Int, rings: [Str]) -> List<Text> {
  var strokes = List<Stroke>(), rng = random.new(seed)
  for ring in rings {
    corners = ring.words().map(word => Point { x: F64(word[0] - '0'), y: F64(word[1] - '0') })
    for i, start in corners { strokes.push(stroke(start, corners[(i + 1) % corners.size])) }
  }

  rng.shuffle(edit strokes)
  shapes = shapes_of(strokes)
  shapes.map(s => ([shown(s.outline)] + s.holes.map(h => shown(h)).sorted()).join(" - ")).sorted()
}

fn stroke(start: Point, end: Point) -> Stroke {
  Stroke { line: Segment { start, end }, from: Spot.of(start), to: Spot.of(end) }
}

fn shown(ring: [Spot]) -> Text {
  var corners = ring.map(spot => "{spot.at.x}{spot.at.y}")
  corners.rotate_left(corners.find_min_by(corner => corner) else 0)
  corners.join(" ")
}

test "areas that touch at a corner are kept apart" (seed: Int) {
  expect joined(seed, ["00 22 04 02", "22 40 44"]) == ["00 22 04 02", "22 40 44"]
}

test "a hole that touches its outline once is still a hole" (seed: Int) {
  expect joined(seed, ["00 30 60 66 06", "30 22 42"]) == ["00 30 60 66 06 - 22 42 30"]
}

test "a hole that touches its outline twice cuts the area in two" (seed: Int) {
  expect joined(seed, ["00 30 60 66 36 06", "30 23 36 43"]) == ["00 30 23 36 06", "30 60 66 36 43"]
}

test "a hole belongs to the innermost outline around it" (seed: Int) {
  expect joined(seed, ["00 90 99 09", "11 18 88 81", "22 72 77 27", "33 34 43"])
    == ["00 90 99 09 - 11 18 88 81", "22 72 77 27 - 33 34 43"]
}

test "a hole doesn't belong to an outline that only reaches around it" (seed: Int) {
  expect joined(seed, ["00 90 91 11 19 09", "22 82 88 28", "33 34 43"])
    == ["00 90 91 11 19 09", "22 82 88 28 - 33 34 43"]
}

test "the innermost outline is chosen even if it's given first" {
  rings = [(0.0, 12.0), (1.0, 9.0), (2.0, 5.0)].map(((low, high)) => {
    corners = [Point { x: low, y: low }, Point { x: high, y: low }, Point { x: low, y: high }]
    List.filled_by(3, i => stroke(corners[i], corners[(i + 1) % 3]))
  })

  expect owners_of([rings[2]], [rings[0], rings[1]]) == [1]
  expect owners_of([rings[2]], [rings[1], rings[0]]) == [0]
}

const side = 9

// Square bands around the middle of a grid, with some cells changed. Rings then nest and touch.
fn any_cells(seed: Int) -> List<Point> {
  var rng = random.new(seed), cells = List<Point>()
  noise = 0.3 * rng.float()
  for x in 0..side {
    for y in 0..side {
      is_in_band = max((x - 4).abs(), (y - 4).abs()) is 1 | 2 | 4
      if is_in_band != rng.chance(noise) { cells.push(middle_of(x, y)) }
    }
  }

  cells
}

fn middle_of(x: Int, y: Int) -> Point { Point { x: F64(x), y: F64(y) } }

fn strokes_around(cells: [Point]) -> List<Stroke> {
  var strokes = List<Stroke>()
  for Point { x, y } in cells {
    for (east, north) in [(1.0, 0.0), (0.0, 1.0), (-1.0, 0.0), (0.0, -1.0)] {
      if cells.has(Point { x: x + east, y: y + north }) { continue }
      start = Point { x: x + (east + north) / 2.0, y: y + (north - east) / 2.0 }
      strokes.push(stroke(start, Point { x: start.x - north, y: start.y + east }))
    }
  }

  strokes
}

// Counts the sides that are due west of a cell's middle.
fn is_in(ring: [Spot], cell: Point) -> Bool {
  var is_inside = false
  for i, spot in ring {
    next = ring[(i + 1) % ring.size]
    if spot.at.x < cell.x and spot.at.y + next.at.y == 2.0 * cell.y { is_inside = not is_inside }
  }

  is_inside
}

test "the shapes around some cells cover each of them once, and no others" (seed: Int) {
  cells = any_cells(seed)
  shapes = shapes_of(strokes_around(cells))
  for n in 0..side * side {
    cell = middle_of(n / side, n % side)
    count = shapes.count(s => is_in(s.outline, cell) and not s.holes.any(h => is_in(h, cell)))
    expect count == cells.count(other => other == cell)
  }
}

fn cell_on_left(stroke: Stroke) -> Point {
  Segment { start, end } = stroke.line
  Point {
    x: (start.x + end.x + start.y - end.y) / 2.0,
    y: (start.y + end.y + end.x - start.x) / 2.0,
  }
}

fn cells_in(ring: [Stroke]) -> List<Point> {
  List
    .filled_by(side * side, n => middle_of(n / side, n % side))
    .filter(cell => is_in(spots_of(ring), cell))
}

test "a hole's owner is the smallest outline around the cell beside it" (seed: Int) {
  rings = trace_rings(strokes_around(any_cells(seed)))
  outlines = rings.filter(ring => is_counterclockwise(ring))
  holes = rings.filter(ring => not is_counterclockwise(ring))
  insides = outlines.map(ring => cells_in(ring))
  for hole, owner in owners_of(holes, outlines) {
    around = insides.filter(cells => cells.has(cell_on_left(holes[hole][0])))
    expect around.min_by(cells => cells.size) == insides[owner]
  }
}
