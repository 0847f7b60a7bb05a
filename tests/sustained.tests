import drape { BadAllowance, BadLimit, BadWindow, DrapedPath, Sustained, Window, point3 }
import ./samples { along, hill, points, pyramid, strip }

fn spans(path: DrapedPath, limit: F64, window: F64, allowance: F64 = 0.0) -> List<(F64, F64)> {
  found = path.sustained_steeper_than(limit, window, allowance)
  found.stretches.map(stretch => (stretch.start_distance, stretch.end_distance))
}

fn too_short(path: DrapedPath, window: F64) -> List<(F64, F64)> {
  path.sustained_steeper_than(0.1, window).too_short
    .map(run => (run.start_distance, run.end_distance))
}

test "a stretch begins and ends within pieces, and has the totals of just that part" {
  path = along(hill)
  [stretch] = path.sustained_steeper_than(0.125, window: 10.0).stretches else panic("it has one")
  expect (stretch.start_distance, stretch.end_distance) == (15.0, 45.0)
  expect (stretch.start, stretch.end) == (point3(15.0, 5.0, 0.0), point3(45.0, 5.0, 5.0))
  expect stretch.steepest_window == Window { start_distance: 20.0, end_distance: 30.0, grade: 0.25 }

  totals = stretch.totals
  expect (totals.plan_length, totals.gap_length, totals.steepest) == (30.0, 0.0, some(0.25))
  expect (totals.climb, totals.descent) == (5.0, 0.0)
  expect totals.surface_length.is_near(10.0 + 425.0.sqrt(), 1e-14)
}

test "an allowance shortens a stretch, and a window that's at the limit isn't steep" {
  path = along(hill)
  expect spans(path, 0.125, 10.0, allowance: 0.5) == [(17.0, 43.0)]
  expect spans(path, each(0.25, F64.infinity()), 10.0).is_empty()
  expect spans(path, 0.125, 10.0, allowance: each(1.25, F64.infinity())).is_empty()
  expect spans(along("0,0 200,0 210,29 400,29"), 0.29, 100.0).is_empty()
}

test "a short bump isn't sustained, though its pieces are steep" {
  path = along("0,0 10,0 11,0.5 12,0 30,0")
  expect spans(path, 0.1, 10.0).is_empty()
  expect path.steeper_than(0.1).map(s => (s.start_distance, s.end_distance)) == [(10.0, 12.0)]
}

test "a run that's shorter than the window is listed, and isn't judged" {
  path = along("0,0 8,4 | 9,20 25,21")
  expect spans(path, 0.1, 10.0).is_empty() and too_short(path, 10.0) == [(0.0, 8.0)]
  expect spans(path, 0.1, 8.0) == [(0.0, 8.0)] and too_short(path, 8.0).is_empty()
  expect spans(path, 0.1, 20.0).is_empty() and too_short(path, 20.0) == [(0.0, 8.0), (9.0, 25.0)]
}

test "a crack ends a stretch, though it's too thin to show in the distances" {
  path = along("-8,0 0,4 | 1e-20,4 8,8")
  expect spans(path, 0.1, 8.0) == [(0.0, 8.0), (8.0, 16.0)]
  expect too_short(path, 9.0) == [(0.0, 8.0), (8.0, 16.0)]
}

test "a climb and a descent are one stretch once their windows touch" {
  path = along("0,0 20,5 30,5 50,0")
  expect spans(path, 0.1875, 10.0) == [(0.0, 22.5), (27.5, 50.0)]
  expect path.sustained_steeper_than(0.1875, 10.0).stretches.map(s => s.steepest_window) == [
    Window { start_distance: 0.0, end_distance: 10.0, grade: 0.25 },
    Window { start_distance: 30.0, end_distance: 40.0, grade: -0.25 },
  ]

  expect spans(path, 0.125, 10.0) == [(0.0, 50.0)]
  totals = path.sustained_steeper_than(0.125, 10.0).stretches[0].totals
  expect (totals.climb, totals.descent) == (5.0, 5.0)
  expect spans(path, 0.1250000001, 10.0).size == 2
}

test "windows that touch aren't parted by the rounding of the vertices between" {
  ground = strip("0,0 20,5 30,5 50,0")
  for tenths in 1..100 {
    y = F64(tenths) / 10.0
    expect spans(ground.drape_path(points("0,{y} 50,{y}")), 0.125, 10.0) == [(0.0, 50.0)]
  }
}

test "a stretch turns a corner" {
  path = strip("0,0 40,10").drape_path(points("0,0 12,0 12,10"))
  expect spans(path, 0.125, 8.0) == [(0.0, 16.0)]
  expect path.sustained_steeper_than(0.125, 8.0).stretches[0].end == point3(12.0, 4.0, 3.0)
}

test "a ramp that's at the limit is never steep, and one just over it is steep throughout" {
  path = strip("0,0 50,3 100,6").drape_path(points("0,2 33.3,2 100,2"))
  window = each(5e-324, 1e-20, 0.1, 7.0, 99.9)
  expect spans(path, 0.06, window).is_empty()
  expect spans(path, 0.06.nextafter(0.0), window) == [(0.0, 100.0)]
}

test "an allowance cures a ramp that decimal heights put just over the limit" {
  path = along("0,100.1 12,100.7")
  expect path.steeper_than(0.05).size == 1 and spans(path, 0.05, 10.0) == [(0.0, 12.0)]
  expect spans(path, 0.05, 10.0, allowance: 0.001).is_empty()
}

test "a step is in its stretch's climb, though it's too thin to show in the distances" {
  path = along("-1000,0 0,0 1e-20,5 1000,5")
  expect spans(path, 0.1, 10.0) == [(990.0, 1010.0)]
  expect path.sustained_steeper_than(0.1, 10.0).stretches[0].totals.climb == 5.0
}

test "a sustained stretch is reported even if it's under a hair long" {
  path = along("-10,0 0,0 1e-12,1e-12 10,1e-12")
  expect path.totals().steepest == 0.0 and path.steeper_than(0.5).is_empty()

  [stretch] = path.sustained_steeper_than(0.5, window: 1e-13).stretches else panic("it has one")
  expect (stretch.end_distance - stretch.start_distance).is_near(1.1e-12, 1e-14)
  expect stretch.totals.plan_length.is_near(1.1e-12, 1e-14)
  expect stretch.steepest_window.grade == 1.0 and stretch.totals.steepest == 1.0
}

test "a path with no ground has no stretch, and nothing too short" {
  path = pyramid().drape_path(points("10,0 13,4"))
  expect path.sustained_steeper_than(0.0, 1.0) == Sustained { stretches: [], too_short: [] }
}

test "a refusal says which number was wrong, with or without ground" {
  path = pyramid().drape_path(points(each("0,4 8,4", "10,0 13,4")))
  for bad in [0.0, -1.0, F64.infinity(), F64.nan()] {
    expect path.sustained_steeper_than(0.1, bad) fails BadWindow {}
  }

  for bad in [-0.1, F64.nan()] {
    expect path.sustained_steeper_than(bad, 1.0) fails BadLimit {}
    expect path.sustained_steeper_than(0.1, 1.0, bad) fails BadAllowance {}
  }

  expect "{BadAllowance {}}" == "an allowance on height has to be 0 or more"
}

test "if several numbers are wrong, the first is the one that's refused" {
  path = along(hill)
  expect path.sustained_steeper_than(-1.0, 0.0, -1.0) fails BadLimit {}
  expect path.sustained_steeper_than(0.1, 0.0, -1.0) fails BadWindow {}
}
