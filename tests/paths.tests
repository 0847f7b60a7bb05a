import drape { PathProblem, Point3, Surface, point, point3 }
import ./samples { broken_pyramid, points, pyramid, surface_of }

fn shown(p: Point3) -> Text { "{p.x},{p.y},{p.z}" }

fn draped(surface: Surface, path: Str) -> List<Text> {
  surface.drape_path(points(path)).parts.map(part => match part {
    :piece(piece) => "{piece.triangle}: {shown(piece.start)} {shown(piece.end)}"
    :gap(gap) => "gap: {gap.start.x},{gap.start.y} {gap.end.x},{gap.end.y}"
  })
}

test "a path gets a vertex at every crease" {
  expect draped(pyramid(), "0,2 8,2")
    == ["3: 0,2,0 2,2,1.5", "0: 2,2,1.5 6,2,1.5", "1: 6,2,1.5 8,2,0"]
}

test "triangles that a path only touches get no piece" {
  expect draped(pyramid(), "0,4 8,4") == ["3: 0,4,0 4,4,3", "1: 4,4,3 8,4,0"]
  expect draped(pyramid(), "-1,1 1,-1") == ["gap: -1,1 1,-1"]
}

test "a shared edge appears once, in the same triangle whichever way it's followed" {
  expect draped(pyramid(), "0,0 8,8") == ["0: 0,0,0 4,4,3", "1: 4,4,3 8,8,0"]
  expect draped(pyramid(), "8,8 0,0") == ["1: 8,8,0 4,4,3", "0: 4,4,3 0,0,0"]
}

test "an edge that's divided on just one side also appears once" {
  surface = surface_of(["0,0,0 2,0,1 0,-2,0", "0,0,0 4,0,2 0,4,0", "2,0,1 4,0,2 0,-2,0"])
  expect draped(surface, "0,0 4,0") == ["0: 0,0,0 2,0,1", "1: 2,0,1 4,0,2"]
}

test "on a divided edge, each segment keeps the triangle that it reached first" {
  surface = surface_of(["2,0,1 4,0,2 0,-2,0", "0,0,0 4,0,2 0,4,0", "0,0,0 2,0,1 0,-2,0"])
  expect draped(surface, "0,0 4,0") == ["1: 0,0,0 4,0,2"]
  expect draped(surface, "0,0 3,0 4,0") == ["1: 0,0,0 3,0,1.5", "0: 3,0,1.5 4,0,2"]
  expect draped(surface, "4,0 0,0") == ["0: 4,0,2 2,0,1", "1: 2,0,1 0,0,0"]
}

test "a shared edge goes to the first triangle, even if the index finds the other one first" {
  // The strip is given from east to west, and has too many triangles for one leaf of the index.
  vertices = List.filled_by(10, n => point3(F64(n / 2), F64(n % 2), 0.0))
  var triangles = List<[Int; 3]>()
  for n in [6, 4, 2, 0] { triangles.extend([[n, n + 2, n + 3], [n, n + 3, n + 1]]) }

  strip = Surface(vertices, triangles)
  expect draped(strip, "2,0 2,1") == ["3: 2,0,0 2,1,0"]
  expect draped(strip, "2,1 2,0") == ["3: 2,1,0 2,0,0"]
}

test "pieces that meet share the first one's vertex, where an edge's sides differ by a rounding" {
  (north, south) = ("0,0,0 3,0,1 0,3,0", "0,0,0 1,0,{1.0 / 3.0} 1,-3,0")
  crossing = point(0.625, 0.0)
  heights = [north, south].map(side => surface_of([side]).height_at(crossing))
  expect heights[0] != heights[1] and surface_of([north, south]).height_at(crossing) == heights[0]

  // The edge is crossed either way, in the middle of a segment or between two.
  route = points(each("0.625,1 0.625,-1", "0.625,1 0.625,0 0.625,-1"))
  pieces = surface_of([north, south]).drape_path(each(route, route.reversed())).pieces()
  expect pieces.size == 2 and pieces[0].end.plan() == crossing
  expect pieces[0].end.z == heights[pieces[0].triangle] and pieces[1].start == pieces[0].end
}

test "the rim is ground, and what's past it is a gap" {
  expect draped(pyramid(), "9,0 -1,0") == ["gap: 9,0 8,0", "0: 8,0,0 0,0,0", "gap: 0,0 -1,0"]
  expect draped(pyramid(), "1,-5e-324 2,-5e-324").size == 1
  expect pyramid().drape_path(points("1,-5e-324 2,-5e-324")).pieces().is_empty()
}

test "a path picks the ground up again after a hole" {
  expect draped(broken_pyramid(), "6,0 6,8")
    == ["0: 6,0,0 6,2,1.5", "gap: 6,2 6,6", "1: 6,6,1.5 6,8,0"]
}

test "a crack too thin to survive rounding is still a gap" {
  left = "0,0,0 {1.0.nextafter(2.0)},-1,0 1,1,0"
  right = "{1.0.nextafter(2.0)},-1,0 2,0,0 {1.0.nextafter(2.0)},1,0"
  expect surface_of([left, right]).drape_path(points("0.9,-0.5 1.1,-0.5")).gaps().size == 1
}

test "a path that just misses a corner has a piece there, though its ends round together" {
  expect draped(pyramid(), "0,4 1024,{4.0.nextafter(5.0)}")[..3]
    == ["3: 0,4,0 4,4,3", "2: 4,4,3 4,4,3", "1: 4,4,3 8,4,0"]
}

test "pieces know their segment and distance, across repeated points and a turn back" {
  pieces = pyramid().drape_path(points("4,0 4,0 4,2 4,1")).pieces()
  expect pieces.map(p => (p.segment, p.start_distance, p.end_distance, p.slope))
    == [(1, 0.0, 2.0, 0.75), (2, 2.0, 3.0, -0.75)]
}

test "a bare stretch has a gap for each segment, which knows its number and distance" {
  gaps = pyramid().drape_path(points("7,4 9,4 9,4 9,6 7,6")).gaps()
  expect gaps.map(gap => (gap.segment, gap.start_distance, gap.end_distance))
    == [(0, 1.0, 2.0), (2, 2.0, 4.0), (3, 4.0, 5.0)]
}

test "a path needs a length, and numbers for its points" {
  expect pyramid().drape_path(points(each("", "1,1", "1,1 1,1"))) fails :no_length
  expect pyramid().drape_path([point(0.0, 0.0), point(F64.nan(), 0.0)]) fails :out_of_range(1)
}

test "a refusal says what's wrong and where" {
  expect "{PathProblem.out_of_range(3)}".starts_with("a coordinate of point 3 isn't a number")
  expect "{PathProblem.no_length}" == "a path needs two different points"
}
