import drape { Surface, SurfaceProblem, point, point3 }
import ./samples { broken_pyramid, points3, pyramid, surface_of }

test "there's a height inside a triangle, and on its edges and corners" {
  expect pyramid().height_at(point(4.0, 2.0)) == 1.5
  expect pyramid().height_at(point(1.0, 1.0)) == 0.75
  expect pyramid().height_at(point(4.0, 4.0)) == 3.0
  expect pyramid().height_at(point(8.0, 8.0)) == 0.0
}

test "missing ground has no height, however near the ground is" {
  expect pyramid().height_at(point(-5e-324, 4.0)) is none
  expect broken_pyramid().height_at(point(4.0.nextafter(5.0), 4.0)) is none
  expect pyramid().height_at(point(F64.nan(), 4.0)) is none
  expect surface_of([]).height_at(point(0.0, 0.0)) is none
}

test "a triangle needs three vertices that exist and enclose an area" {
  vertices = points3("0,0,0 1,0,0 0,1,0 2,0,5")
  expect Surface(vertices, [[0, 1, 2], [0, 1, 4]]) fails :no_such_vertex(1, 4)
  expect Surface(vertices, [[-1, 1, 2]]) fails :no_such_vertex(0, -1)
  expect Surface(vertices, [[0, 1, 2], [0, 1, 3]]) fails :no_area(1)
  expect Surface(vertices, [[0, 1, 1]]) fails :no_area(0)
}

test "a vertex with no usable height is refused only if a triangle uses it" {
  vertices = points3("0,0,0 1,0,0 0,1,0") + [point3(1.0, 1.0, each(F64.nan(), -F64.max_value()))]
  expect Surface(vertices, [[0, 1, 2]]) succeeds
  expect Surface(vertices, [[0, 1, 2], [1, 3, 2]]) fails :out_of_range(3)
}

test "triangles that overlap are refused, even at the same height" {
  other = each(
    "0,0,0 6,0,0 0,6,0",    // the same triangle
    "0,0,0 6,0,0 1,1,0",    // folded back over an edge
    "1,1,0 2,1,0 1,2,0",    // wholly inside
    "4,4,0 -2,4,0 4,-2,0",  // with no corner inside
  )

  expect surface_of(["0,0,0 6,0,0 0,6,0", other]) fails :overlap(0, 1)
}

test "a closed solid is refused, though each of its edges is shared" {
  vertices = points3("0,0,0 6,0,0 0,6,0 1,1,5")
  expect Surface(vertices, [[0, 2, 1], [0, 1, 3], [1, 2, 3], [2, 0, 3]]) fails :overlap(0, 1)
}

test "a cliff is refused" {
  low = "0,0,0 6,0,0 0,6,0"
  expect surface_of([low, "6,0,0 6,6,0 0,6,1"]) fails :two_heights(0, 1, point(0.0, 6.0))
  expect surface_of([low, "-0,-0,1 -1,0,0 0,-1,0"]) fails :two_heights(0, 1, point(0.0, 0.0))
  expect surface_of([low, "3,3,1 6,5,0 5,6,0"]) fails :two_heights(0, 1, point(3.0, 3.0))
}

test "a corner may lie on another triangle's edge, at the nearest F64 to its height" {
  third = 1.0 / 3.0
  expect surface_of(["0,0,0 3,0,1 0,3,0", "0,0,0 1,0,{third} 0,-1,0"]) succeeds
  expect surface_of(["0,0,0 3,0,1 0,3,0", "0,0,0 1,0,0.333 0,-1,0"]) fails :two_heights(0, 1, _)
}

test "a refusal says what's wrong and where" {
  at = point(1.5, 2.0)
  expect "{SurfaceProblem.no_such_vertex(1, 9)}" == "triangle 1 names a missing vertex, 9"
  expect "{SurfaceProblem.no_area(1)}" == "triangle 1 has no area, seen from above"
  expect "{SurfaceProblem.overlap(1, 2)}" == "triangles 1 and 2 overlap, seen from above"
  expect "{SurfaceProblem.two_heights(1, 2, at)}".ends_with("different heights at (1.5, 2)")
  expect "{SurfaceProblem.out_of_range(3)}".starts_with("a coordinate of vertex 3 isn't a number")
}

// With corners on a grid this small, two triangles that overlap share one of the sampled points.
test "two level triangles are refused just if they share some area" (a: [Tick; 6], b: [Tick; 6]) {
  if twice_area(a) == 0 or twice_area(b) == 0 { return }
  var overlaps = false
  for x in 0..120 {
    for y in 0..120 {
      overlaps = overlaps or (is_inside(a, x, y) and is_inside(b, x, y))
    }
  }

  if overlaps {
    expect surface_of([level(a), level(b)]) fails :overlap(0, 1)
  } else {
    expect surface_of([level(a), level(b)]) succeeds
  }
}

type Tick = Int where 0 <= it <= 2

fn level(t: [Tick; 6]) -> Text { "{t[0]},{t[1]},0 {t[2]},{t[3]},0 {t[4]},{t[5]},0" }

fn twice_area(t: [Tick; 6]) -> Int {
  (t[2] - t[0]) * (t[5] - t[1]) - (t[3] - t[1]) * (t[4] - t[0])
}

// The point is in sixtieths.
fn is_inside(t: [Tick; 6], x: Int, y: Int) -> Bool {
  for i in 0..6 by 2 {
    j = (i + 2) % 6
    side = (t[j] - t[i]) * (y - 60 * t[i + 1]) - (t[j + 1] - t[i + 1]) * (x - 60 * t[i])
    if side * twice_area(t) <= 0 { return false }
  }

  true
}
