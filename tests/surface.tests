import drape { Surface, point, point3 }
import ./samples { broken_pyramid, points3, pyramid, surface_of }

test "there's a height inside a triangle, and on its edges and corners" {
  expect pyramid().height_at(point(4.0, 2.0)) == 1.5
  expect pyramid().height_at(point(1.0, 1.0)) == 0.75
  expect pyramid().height_at(point(4.0, 4.0)) == 3.0
  expect pyramid().height_at(point(8.0, 8.0)) == 0.0
}

test "missing ground has no height, however near the ground is" {
  expect pyramid().height_at(point(-5e-324, 4.0)) is none
  expect broken_pyramid().height_at(point(4.0.nextafter(5.0), 4.0)) is none
  expect pyramid().height_at(point(F64.nan(), 4.0)) is none
  expect surface_of([]).height_at(point(0.0, 0.0)) is none
}

test "a triangle needs three vertices that exist and enclose an area" {
  vertices = points3("0,0,0 1,0,0 0,1,0 2,0,5")
  expect Surface(vertices, [[0, 1, 2], [0, 1, 4]]) fails :no_such_vertex(1, 4)
  expect Surface(vertices, [[-1, 1, 2]]) fails :no_such_vertex(0, -1)
  expect Surface(vertices, [[0, 1, 2], [0, 1, 3]]) fails :no_area(1)
  expect Surface(vertices, [[0, 1, 1]]) fails :no_area(0)
}

test "a vertex with no usable height is refused only if a triangle uses it" {
  vertices = points3("0,0,0 1,0,0 0,1,0") + [point3(1.0, 1.0, each(F64.nan(), -F64.max_value()))]
  expect Surface(vertices, [[0, 1, 2]]) succeeds
  expect Surface(vertices, [[0, 1, 2], [1, 3, 2]]) fails :out_of_range(3)
}
