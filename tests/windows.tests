import drape { BadWindow, DrapedPath, point }
import random
import ./samples { along, hill, points, pyramid, strip, strip_of }
import ./worlds { any_route, any_world }

fn steepest(path: DrapedPath, length: F64) -> (F64, F64, F64)? {
  path.steepest_window(length).map(w => (w.start_distance, w.end_distance, w.grade))
}

test "the steepest window is the first of its equals, and is negative downhill" {
  expect steepest(along(hill), 10.0) == (20.0, 30.0, 0.25)
  expect steepest(strip(hill).drape_path(points("60,5 0,5")), 10.0) == (20.0, 30.0, -0.25)
  expect steepest(along("0,5 20,0 40,5"), 10.0) == (0.0, 10.0, -0.25)
}

test "a window may start within a piece" {
  expect steepest(along("0,0 10,0 11,0.5 12,0 30,0"), 10.0) == (1.0, 11.0, 0.05)
}

test "a window stays within one run of ground, which it may fill" {
  path = along("0,0 8,4 | 9,20 25,21")
  expect steepest(path, 10.0) == (9.0, 19.0, 0.0625)
  expect steepest(path, 8.0) == (0.0, 8.0, 0.5)
  expect steepest(path, 20.0) is none
  expect steepest(pyramid().drape_path(points("10,0 13,4")), 1.0) is none
}

test "a window doesn't wrap around a closed path" {
  loop_path = strip("0,0 40,10").drape_path(points("4,0 8,0 8,8 0,8 0,0 4,0"))
  expect steepest(loop_path, 8.0) == (12.0, 20.0, -0.25)
}

test "every window on an even ramp has the ramp's slope, so the first wins" {
  path = strip("0,0 50,3 100,6").drape_path(points("0,2 33.3,2 100,2"))
  length = each(5e-324, 1e-20, 0.1, 7.0, 99.9)
  expect steepest(path, length) == (0.0, length, 0.06)
}

test "a window that's too short to add to a distance still finds the steepest piece" {
  expect steepest(along("0,0 20,1 24,3 30,3"), 1e-20) == (20.0, 20.0, 0.5)
}

test "a step counts though it's too thin to show in the distances" {
  path = strip("-1000,0 0,0 1e-20,5 1000,5").drape_path(points("-1000,5 1000,5"))
  expect steepest(path, 10.0) == (990.0, 1000.0, 0.5)
}

test "the way out wins its tie with the way back" (seed: Int) {
  var rng = random.new(seed)
  surface = any_world(edit rng, halves: false).surface(1.0)
  out = any_route(edit rng).map(v => v.scaled(1.0))
  turn = surface.drape_path(out).parts.last()?.end_distance() else panic("it has parts")
  if steepest(surface.drape_path(out + out.reversed()), 0.1 + 9.0 * rng.float()) is some(found) {
    expect (found.0 + found.1) / 2.0 <= turn + 1e-9
  }
}

test "the way out wins at survey coordinates too, on a trail of many short segments" (seed: Int) {
  var rng = random.new(seed)
  east = each(0.0, 500_000.0)
  ground = strip_of([List.filled_by(21, i => point(east + F64(i), 800.0 + 0.1 * rng.float()))])
  out = List.filled_by(50, i => point(east + 0.4 * F64(i), 5.0 + 0.1 * rng.float()))
  turn = ground.drape_path(out).totals().plan_length
  found = steepest(ground.drape_path(out + out.reversed()), 10.0) else panic("a window fits")
  expect (found.0 + found.1) / 2.0 <= turn + 1e-9
}

test "a later window wins if it's steeper by more than rounding" {
  path = along("0,0 10,0 13,1 30,1 33,2.000000000001 50,2.000000000001")
  expect path.steepest_window(10.0)?.start_distance == 23.0
  expect along("0,0 8,1 | 16,0 24,1.0000000000000002").steepest_window(4.0)?.start_distance == 16.0
}

test "grades that are over 1e-9 apart don't tie, however large the coordinates are" {
  path = along("4e6,0 4000002,0 4000002.5,1 4000005,1 4000005.5,2.000000003 4000008,2.000000003")
  (start, end, grade) = steepest(path, 1.0) else panic("a window fits")
  expect (start, end) == (4.5, 5.5) and grade.is_near(1.000000003, 1e-15)
}

test "a length that isn't finite and over 0 is refused, with or without ground" {
  path = pyramid().drape_path(points(each("0,4 8,4", "10,0 13,4")))
  expect path.steepest_window(each(0.0, -1.0, F64.infinity(), F64.nan())) fails BadWindow {}
  expect "{BadWindow {}}" == "a window's length has to be finite and over 0"
}
