import drape { BadLimit, DrapedPath, Surface, Totals }
import ./samples { along, broken_pyramid, points, points3, pyramid, strip, surface_of }

test "crossing a hill is longer than the map says" {
  expect pyramid().drape_path(points("0,4 6,4")).totals()
    == Totals { plan_length: 6.0, surface_length: 7.5, climb: 3.0, descent: 1.5, steepest: 0.75 }
}

test "climbs and descents add up, and the steepest piece needn't be first or last" {
  expect pyramid().drape_path(points("2,3 2,4 7,4 3,4 3,5")).totals() == Totals {
    plan_length: 11.0,
    surface_length: 13.25,
    climb: 3.75,
    descent: 3.0,
    steepest: 0.75,
  }
}

test "a gap adds no climb and no surface length" {
  totals = broken_pyramid().drape_path(points("6,2 6,6 6,8")).totals()
  expect totals == Totals {
    plan_length: 2.0,
    surface_length: 2.5,
    gap_length: 4.0,
    descent: 1.5,
    steepest: 0.75,
  }
}

test "a path with no ground has no slope and no profile" {
  path = pyramid().drape_path(points("10,0 13,4"))
  expect path.totals() == Totals { gap_length: 5.0 } and path.profile().is_empty()
}

test "a profile breaks at a gap, and its distances go on across it" {
  profile = broken_pyramid().drape_path(points("6,-1 6,7 4,7")).profile()
  expect profile.map(line => line.map(sample => (sample.distance, sample.height)))
    == [[(1.0, 0.0), (3.0, 1.5)], [(7.0, 1.5), (8.0, 0.75), (10.0, 0.75)]]
}

fn steep(path: DrapedPath, limit: F64) -> List<(F64, F64)> {
  path.steeper_than(limit).map(stretch => (stretch.start_distance, stretch.end_distance))
}

test "steep pieces join into one stretch, over a corner or a summit" {
  [stretch] = pyramid().drape_path(points("-1,4 2,4 6,4 6,5")).steeper_than(0.5) else {
    panic("there should be one")
  }

  expect (stretch.first, stretch.end) == (1, 4)
  expect (stretch.start_distance, stretch.end_distance) == (1.0, 7.0)
  expect (stretch.totals.climb, stretch.totals.descent) == (3.0, 1.5)
}

test "level ground or a gap ends a stretch" {
  expect steep(pyramid().drape_path(points("6,0 6,8")), 0.0) == [(0.0, 2.0), (6.0, 8.0)]
  expect steep(broken_pyramid().drape_path(points("6,0 6,8")), 0.0) == [(0.0, 2.0), (6.0, 8.0)]
}

test "even a sliver of level ground or of gap ends a stretch" {
  path = along(each("-10,0 0,5 1e-20,5 10,10", "-10,0 0,5 | 1e-20,5 10,10"))
  expect steep(path, 0.1) == [(0.0, 10.0), (10.0, 20.0)]
}

test "a ramp that's built exactly to the limit is never over it" {
  ramp = surface_of(["0,0,0 100,0,10 0,100,0"])
  for tenths in 1..100 {
    path = ramp.drape_path(points("0.05,1 {F64(tenths) / 10.0},1"))
    expect steep(path, 0.1).is_empty() and steep(path, 0.0999999999).size == 1
  }
}

test "a 6% ramp isn't steeper than 6%, though the path's length is rounded" {
  path = surface_of(["0,0,0 100,0,6 0,100,0"]).drape_path(points("0.1,1 1.1,1"))
  expect steep(path, 0.06).is_empty()
}

test "a level trail isn't steep where it passes the toe of a bank" {
  corners = points3("10,3.3,0 0,0,0 20,0,0 20,20,0 15,20,0 10,20,15 5,20,0 0,20,0")
  bank = Surface(corners, List.filled_by(7, i => [0, i + 1, (i + 1) % 7 + 1]))
  path = bank.drape_path(points("0,3.2 20,3.4"))
  expect path.totals().steepest == 0.0 and steep(path, 0.1).is_empty()
  expect path.pieces().size == 6 and path.pieces().any(piece => piece.slope > 3.0)
}

test "a wall that's under a hair wide is steep, since it's long over the ground" {
  path = along("0,0 10,0 10.000000000001,5 20,5")
  [stretch] = path.steeper_than(0.1) else panic("it has one")
  expect stretch.totals.climb == 5.0
  expect path.totals().steepest is some(slope) and slope.is_near(5e12, 1e10)
}

// These paths are 20 long, so their hair is 2e-11.
test "a step is left out of the stretches and the steepest slopes just if it's a hair long or less" {
  low = along("-10,0 0,0 1e-20,1.9e-11 10,2")
  expect steep(low, 0.5).is_empty() and steep(low, 0.1) == [(10.0, 20.0)]
  sustained = low.sustained_steeper_than(0.1, 4.0).stretches[0]
  for totals in [low.totals(), low.steeper_than(0.1)[0].totals, sustained.totals] {
    expect totals.steepest is some(slope) and slope.is_near(0.2, 1e-9)
  }

  // Each of this step's two pieces is under a hair long, but together they're over it.
  [stretch] = along("-10,0 0,0 1e-20,2.1e-11 10,2").steeper_than(0.5) else panic("it has one")
  expect stretch.totals.steepest is some(slope) and slope.is_near(2.1e9, 1.0)
}

test "a path whose only ground is a sliver has that sliver's slope, and no stretch" {
  path = strip("0,0 1e-20,1e-20").drape_path(points("-10,5 10,5"))
  expect path.totals().steepest == 1.0 and steep(path, 0.1).is_empty()
  expect path.totals().plan_length == 1e-20
}

test "a limit that would hide every slope, or report level ground, is refused" {
  path = pyramid().drape_path(points("0,4 8,4"))
  expect path.steeper_than(each(F64.nan(), -0.1)) fails BadLimit {}
  expect steep(path, F64.infinity()).is_empty()
  expect "{BadLimit {}}" == "a limit on slope has to be 0 or more"
}
