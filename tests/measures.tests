import drape { Totals }
import ./samples { broken_pyramid, points, pyramid }

test "crossing a hill is longer than the map says" {
  expect pyramid().drape_path(points("0,4 6,4")).totals()
    == Totals { plan_length: 6.0, surface_length: 7.5, climb: 3.0, descent: 1.5, steepest: 0.75 }
}

test "a gap adds no climb and no surface length" {
  totals = broken_pyramid().drape_path(points("6,2 6,6 6,8")).totals()
  expect totals == Totals {
    plan_length: 2.0,
    surface_length: 2.5,
    gap_length: 4.0,
    descent: 1.5,
    steepest: 0.75,
  }
}

test "a path with no ground has no slope and no profile" {
  path = pyramid().drape_path(points("10,0 13,4"))
  expect path.totals() == Totals { gap_length: 5.0 } and path.profile().is_empty()
}

test "a profile breaks at a gap, and its distances go on across it" {
  profile = broken_pyramid().drape_path(points("6,-1 6,7 4,7")).profile()
  expect profile.map(line => line.map(sample => (sample.distance, sample.height)))
    == [[(1.0, 0.0), (3.0, 1.5)], [(7.0, 1.5), (8.0, 0.75), (10.0, 0.75)]]
}
