import random
import ./plan { Point }

// Takes rings such as "00 40 04", in which each corner is two digits. They're taken apart and
// shuffled, and each shape that comes back is shown with its rings starting at their least corner.
fn joined(seed: Int, rings: [Str]) -> List<Text> {
  var strokes = List<Stroke>(), rng = random.new(seed)
  for ring in rings {
    corners = ring.words().map(word => Point { x: F64(word[0] - '0'), y: F64(word[1] - '0') })
    for i, start in corners { strokes.push(stroke(start, corners[(i + 1) % corners.size])) }
  }

  rng.shuffle(edit strokes)
  shapes = shapes_of(strokes)
  shapes.map(s => ([shown(s.outline)] + s.holes.map(h => shown(h)).sorted()).join(" - ")).sorted()
}

fn stroke(start: Point, end: Point) -> Stroke {
  Stroke { line: Segment { start, end }, from: Spot.of(start), to: Spot.of(end) }
}

fn shown(ring: [Spot]) -> Text {
  var corners = ring.map(spot => "{spot.at.x}{spot.at.y}")
  corners.rotate_left(corners.find_min_by(corner => corner) else 0)
  corners.join(" ")
}

test "areas that touch at a corner are kept apart" (seed: Int) {
  expect joined(seed, ["00 22 04 02", "22 40 44"]) == ["00 22 04 02", "22 40 44"]
}

test "a hole that touches its outline once is still a hole" (seed: Int) {
  expect joined(seed, ["00 30 60 66 06", "30 22 42"]) == ["00 30 60 66 06 - 22 42 30"]
}

test "a hole that touches its outline twice cuts the area in two" (seed: Int) {
  expect joined(seed, ["00 30 60 66 36 06", "30 23 36 43"]) == ["00 30 23 36 06", "30 60 66 36 43"]
}

test "a hole belongs to the innermost outline around it" (seed: Int) {
  expect joined(seed, ["00 90 99 09", "11 18 88 81", "22 72 77 27", "33 34 43"])
    == ["00 90 99 09 - 11 18 88 81", "22 72 77 27 - 33 34 43"]
}

test "a hole doesn't belong to an outline that only reaches around it" (seed: Int) {
  expect joined(seed, ["00 90 91 11 19 09", "22 82 88 28", "33 34 43"])
    == ["00 90 91 11 19 09", "22 82 88 28 - 33 34 43"]
}

test "the innermost outline is chosen even if it's found first" {
  rings = [(0.0, 12.0), (1.0, 9.0), (2.0, 5.0)].map(((low, high)) => {
    corners = [Point { x: low, y: low }, Point { x: high, y: low }, Point { x: low, y: high }]
    List.filled_by(3, i => stroke(corners[i], corners[(i + 1) % 3]))
  })

  expect owner_of(rings[2], each([0, 1], [1, 0]), rings) == 1
}
