import drape { DrapedPolygon, Point3, Polygon, PolygonProblem, Surface, point }
import ./samples { broken_pyramid, points, pyramid, surface_of }

// The first ring is the outline.
fn draped(surface: Surface, rings: [Str]) -> DrapedPolygon {
  holes = rings[1..].map(ring => points(ring))
  surface.drape_polygon(Polygon { outline: points(rings[0]), holes })
}

fn patches(surface: Surface, rings: [Str]) -> List<Text> {
  draped(surface, rings).patches.map(patch => {
    shown_rings = ([patch.outline] + patch.holes).map(ring => shown(ring.map(p => shown3(p))))
    "{patch.triangle}: {shown_rings.join(" - ")}"
  })
}

fn shown3(p: Point3) -> Text { "{p.x},{p.y},{p.z}" }

// A ring is shown from its least corner.
fn shown(take corners: List<Text>) -> Text {
  var ring = take corners
  ring.rotate_left(ring.find_min_by(corner => corner) else 0)
  ring.join(" ")
}

test "a field over a summit gets a patch on each face, however its ring is written" {
  ring = each("2,2 6,2 6,6 2,6", "2,2 2,6 6,6 6,2", "2,2 6,2 6,2 6,6 2,6 2,2")
  expect patches(pyramid(), [ring]) == [
    "0: 2,2,1.5 6,2,1.5 4,4,3",
    "1: 4,4,3 6,2,1.5 6,6,1.5",
    "2: 2,6,1.5 4,4,3 6,6,1.5",
    "3: 2,2,1.5 4,4,3 2,6,1.5",
  ]
}

test "a polygon that follows a triangle's edges gets nothing from its neighbors" {
  expect patches(pyramid(), ["0,0 8,0 4,4"]) == ["0: 0,0,0 8,0,0 4,4,3"]
}

test "a polygon keeps its hole inside one triangle" {
  expect patches(pyramid(), ["1,0 7,0 4,3", "3,1 5,1 4,2"])
    == ["0: 1,0,0 7,0,0 4,3,2.25 - 3,1,0.75 4,2,1.5 5,1,0.75"]
}

test "a polygon that enters a triangle twice has two patches there" {
  expect patches(pyramid(), ["2,1 2,-2 6,-2 6,1 5,-1 3,-1"])
    == ["0: 2,0,0 2.5,0,0 2,1,0.75", "0: 5.5,0,0 6,0,0 6,1,0.75"]
}

test "a triangle inside the polygon is whole, and one inside a hole is left out" {
  surface = surface_of(["1,1,0 2,1,0 1,2,0", "5,5,0 6,5,0 5,6,0"])
  expect patches(surface, ["0,0 9,0 9,9 0,9", "4,4 8,4 4,8"]) == ["0: 1,1,0 2,1,0 1,2,0"]
}

test "a bad ring is refused by its number" {
  expect draped(pyramid(), [each("", "1,1 2,2 1,1")]) fails :too_few_points(0)
  expect draped(pyramid(), ["0,0 8,0 0,8", "1,1 1,1 1,1"]) fails :too_few_points(1)
  expect draped(pyramid(), ["0,0 8,0 0,8", "1,1 2,1 1,1e200"]) fails :out_of_range(1, 2)
  expect draped(pyramid(), ["0,0 6,6 6,0 0,6"]) fails :tangled(_)
}

test "a side that doubles back over itself is refused" {
  found = "0,0 1.6,0 0.1,0 2.4,0 1.4,1.5 0,3.2 1,0.6 0.6,1.4"
  expect draped(pyramid(), [each(found, "0,2 7,2 1,2 8,2 4,7")]) fails :tangled(_)
}

test "a refusal says what's wrong and where" {
  at = point(1.5, 2.0)
  expect "{PolygonProblem.out_of_range(1, 3)}".starts_with("a coordinate of point 3 in ring 1")
  expect "{PolygonProblem.too_few_points(1)}" == "ring 1 needs three different points"
  expect "{PolygonProblem.tangled(at)}".starts_with("near (1.5, 2), edges cross")
}

fn gaps(surface: Surface, rings: [Str]) -> List<Text> {
  draped(surface, rings).gaps.map(gap => {
    ([gap.outline] + gap.holes).map(ring => shown(ring.map(p => "{p.x},{p.y}"))).join(" - ")
  })
}

test "a polygon that's just covered has no gap" {
  expect gaps(pyramid(), ["0,0 8,0 8,8 0,8"]).is_empty()
}

test "a hole in the ground is a gap" {
  expect gaps(broken_pyramid(), ["2,1 6,1 6,7 2,7"]) == ["4,4 6,2 6,6"]
}

test "a polygon that's beside the ground is one gap, and has no patch" {
  expect gaps(pyramid(), ["8,0 9,0 8,8"]) == ["8,0 9,0 8,8"]
  expect patches(pyramid(), ["8,0 9,0 8,8"]).is_empty()
}

test "an island is a hole in the gap around it" {
  expect gaps(pyramid(), ["-1,-1 9,-1 9,9 -1,9"]) == ["-1,-1 9,-1 9,9 -1,9 - 0,0 0,8 8,8 8,0"]
}

test "there's no gap along an edge that's divided on just one side" {
  surface = surface_of(["0,0,0 2,0,1 2,-2,0", "0,0,0 4,0,2 2,4,0", "2,0,1 4,0,2 2,-2,0"])
  expect gaps(surface, ["1,0 2,-1 3,0 2,1"]).is_empty()
}

// The first triangle is so thin that the hole's edge crosses its two long sides at spots whose x's
// round to the same. The sweep has to take them in their true order.
test "an island is a hole in the right gap, though other crossings differ by less than a rounding" {
  surface = surface_of(["1.0000000000000002,4,0 1,9,0 1,11,0", "7,5,0 4,5,0 8,1,0"])
  field = draped(surface, ["0,0 10,0 10,10 0,10", "1,10 6,0 1,8"])
  expect field.patches.map(patch => patch.triangle) == [0, 0, 1]
  expect field.areas().plan_area.is_near(6.0, 1e-13)

  [west, east] = field.gaps.sorted_by(gap => gap.area()) else panic("it has two")
  expect west.area().is_near(30.0, 1e-13) and west.holes.is_empty()
  expect east.area().is_near(59.0, 1e-13)
  expect east.holes.map(hole => shown(hole.map(p => "{p.x},{p.y}"))) == ["4,5 7,5 8,1"]
}
