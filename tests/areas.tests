import drape { Areas, BadLimit, Polygon, point }
import ./samples { broken_pyramid, points, pyramid, surface_of }

test "a hill has more ground than the map shows, and a gap has none" {
  field = Polygon { outline: points("2,2 6,2 6,6 2,6") }
  expect broken_pyramid().drape_polygon(field).areas()
    == Areas { plan_area: 12.0, surface_area: 15.0, gap_area: 4.0 }
}

test "holes are taken off patches and gaps" {
  field = Polygon { outline: points("-1,-1 9,-1 9,9 -1,9"), holes: [points("3,1 5,1 4,2")] }
  expect field.area() == 99.0
  expect pyramid().drape_polygon(field).areas()
    == Areas { plan_area: 63.0, surface_area: 78.75, gap_area: 36.0 }
}

test "a face that tilts along both axes has its true area" {
  surface = surface_of(["0,0,0 1,0,{each(4, -4)} 0,1,{each(8, -8)}"])
  expect surface.drape_polygon(Polygon { outline: points("0,0 1,0 0,1") }).areas()
    == Areas { plan_area: 0.5, surface_area: 4.5, gap_area: 0.0 }
}

test "a small plot far from the origin keeps its area" {
  surface = surface_of(["1e12,1e12,0 1000000000008,1e12,6 1e12,1000000000008,0"])
  plot = Polygon { outline: points("1e12,1e12 1000000000002,1e12 1e12,1000000000001") }
  expect surface.drape_polygon(plot).areas()
    == Areas { plan_area: 1.0, surface_area: 1.25, gap_area: 0.0 }
}

test "only patches over the limit are steep" {
  surface = surface_of(["0,0,0 4,0,0 0,4,1", "0,0,0 4,0,0 0,-4,3"])
  field = surface.drape_polygon(Polygon { outline: points("0,-1 1,0 0,1") })
  expect field.steeper_than(each(0.0, 0.2)).map(patch => patch.slope) == [0.25, 0.75]
  expect field.steeper_than(0.25).map(patch => patch.triangle) == [1]
  expect field.steeper_than(each(F64.nan(), -1.0)) fails BadLimit {}
}

test "a 35% bank isn't steeper than 35%, though it faces along neither axis" {
  bank = surface_of(["0,0,0 100,0,21 0,100,28"])
  field = bank.drape_polygon(Polygon { outline: points("1,1 2,1 1,2") })
  expect field.steeper_than(0.35).is_empty()
}

test "a steep triangle in the middle of a field is reported, in its turn" {
  surface = surface_of(["-2,1,0 2,1,2 -2,3,0", "4,4,0 8,4,3 4,8,0"])
  field = surface.drape_polygon(Polygon { outline: points("0,0 9,0 9,9 0,9") })
  expect field.steeper_than(0.25).map(patch => (patch.triangle, patch.slope))
    == [(0, 0.5), (1, 0.75)]
}

test "a boundary that's just outside the ground leaves a small gap, and not a negative one" {
  ground = surface_of(["0.1,0.3,0 77,0.9,0 0.1,58.8,0"])
  near = "0.09999999999999999,0.29999999999999993 77.00000000000001,0.9"
  boundary = Polygon { outline: points("{near} 38.55,29.85 0.1,58.800000000000004") }
  expect ground.drape_polygon(boundary).areas().gap_area.is_near(3.755967759e-13, 1e-21)
}

test "a long, thin plot has one area, whichever corner it starts from" {
  var outline = points("0,0 1,0 1e18,1e18")
  outline.rotate_left(each(0..3))
  expect Polygon { outline }.area() == 5e17
}

test "a sliver whose hole has been rounded past its outline has no area" {
  hole = points("0,0 1,0 0,{1.0.nextafter(2.0)}")
  expect Polygon { outline: points("0,0 1,0 0,1"), holes: [hole] }.area() == 0.0
}

test "a polygon that isn't made of numbers has no number for its area" {
  ring = points("0,0 1,0") + [point(2.0, each(F64.nan(), F64.infinity()))]
  expect not Polygon { outline: ring }.area().is_finite()
  expect not Polygon { outline: points("0,0 9,0 0,9"), holes: [ring] }.area().is_finite()
}
