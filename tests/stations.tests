import drape { BadDistance, DrapedPath, Station, point }
import ./samples { along, hill, points, pyramid, strip, surface_of }

fn place(path: DrapedPath, distance: F64) -> (F64, F64, F64?) {
  station = path.station_at(distance)
  expect station.distance == distance
  (station.position.x, station.position.y, station.height)
}

test "a station's distance is from the path's start, whichever way it goes" {
  path = strip(hill).drape_path(points("60,5 0,5"))
  expect path.station_at(25.0)
    == Station { distance: 25.0, position: point(35.0, 5.0), height: 3.75 }
  expect place(path, 0.0) == (60.0, 5.0, 5.0)
  expect place(path, 60.0) == (0.0, 5.0, 0.0)
}

test "a steep stretch is staked out by its distances along the whole path" {
  path = along(hill)
  [stretch] = path.steeper_than(0.1) else panic("it has one")
  expect (stretch.first, stretch.end, path.parts.size) == (2, 4, 6)
  expect place(path, stretch.start_distance + 10.0) == (30.0, 5.0, 2.5)
}

test "a station has the ground's height, on a bump too" {
  path = along("0,0 10,0 11,0.5 12,0 30,0")
  expect place(path, 10.5) == (10.5, 5.0, 0.25)
  expect place(path, 11.0) == (11.0, 5.0, 0.5)
}

test "a station in a gap has a position but no height, and the gap's two ends are ground" {
  path = along("0,0 8,4 | 16,20 24,21")
  expect place(path, 8.0) == (8.0, 5.0, 4.0)
  expect place(path, 10.0) == (10.0, 5.0, none)
  expect place(path, 16.0) == (16.0, 5.0, 20.0)
  expect path.station_at(each(8.0.nextafter(9.0), 16.0.nextafter(9.0))).height is none
}

test "a path may start and end off the ground, or only touch it" {
  path = pyramid().drape_path(points("-2,4 10,4 10,8"))
  expect place(path, 0.0) == (-2.0, 4.0, none)
  expect place(path, 13.0) == (10.0, 5.0, none)
  expect place(path, 16.0) == (10.0, 8.0, none)
  expect place(pyramid().drape_path(points("8,4 10,4")), 0.0) == (8.0, 4.0, none)
}

test "at a crack or a step too thin to show in the distances, a station is on the near side" {
  path = along(each("-1000,0 0,1 | 1e-20,5 1000,5", "-1000,0 0,1 1e-20,5 1000,5"))
  expect place(path, 1000.0) == (0.0, 5.0, 1.0)
}

test "an island too thin to show in the distances is still ground" {
  path = strip("0,1 1e-20,2").drape_path(points("-1000,5 1000,5"))
  expect place(path, 1000.0) == (0.0, 5.0, 1.0)
}

test "the last station is at the very end, unless that's just off the ground" {
  expect place(along("-1000,0 0,1 1e-20,5"), 1000.0) == (1e-20, 5.0, 5.0)
  past = strip("-1000,0 0,1").drape_path(points("-1000,5 1e-20,5"))
  expect place(past, 1000.0) == (0.0, 5.0, 1.0)
}

test "a distance that's a hair past the end, as the totals' may be, gives the end's station" {
  path = strip(hill).drape_path(points("0,0 40,9"))
  expect path.station_at(each(path.totals().plan_length, 41.00000000000001, 41.00000000004))
    == Station { distance: 41.0, position: point(40.0, 9.0), height: 5.0 }
  expect path.station_at(each(41.00000000005, -1e-15)) fails BadDistance { .. }
  expect strip(hill).drape_path(points("0,5 70,5")).station_at(70.00000000001)
    == Station { distance: 70.0, position: point(70.0, 5.0), height: none }
}

test "a trail of many points has a station at its own length" {
  route = List.filled_by(1001, i => point(F64(6 * i) / 100.0, F64(8 * i) / 100.0))
  ground = surface_of(["0,0,0 6000,0,60 6000,8000,60", "0,0,0 6000,8000,60 0,8000,0"])
  station = ground.drape_path(route).station_at(100.0)
  expect station.position.distance_to(point(60.0, 80.0)) <= 1e-13
  expect station.height is some(height) and height.is_near(0.6, 1e-15)
}

test "a distance that isn't on the path is refused" {
  distance = each(-1.0, -5e-324, 60.5, 60.000000000061, F64.infinity(), F64.nan())
  expect along(hill).station_at(distance) fails BadDistance { .. }
}

test "a refusal names the distance" {
  message = ("{along(hill).station_at(60.5).distance}") catch e { "{e}" }
  expect message == "a distance has to be from 0 to the path's end, and 60.5 isn't"
}
