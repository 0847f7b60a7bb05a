// Checks what's promised to within a hair, on ground and trails that are typed in decimals. Such a
// trail misses the corners that it's meant to go through, and isn't quite as long as it's meant to.

import drape { BadDistance, DrapedPath, Point, point }
import math { exact_sum }
import random
import ./worlds { Vertex, any_route, any_world }

// The length is worked out from the route that was drawn.
data Trail { path: DrapedPath, length: F64, hair: F64 }

// The lattice's steps are 0.3 or much less, and it's at 0 or at survey coordinates of either sign.
fn any_trail(seed: Int) -> Trail {
  var rng = random.new(seed)
  origin = [point(0.0, 0.0), point(512_000.0, 4_123_000.0), point(-4e6, 7.0)][rng.below(3)]
  step = [0.3, 0.3, 1e-6][rng.below(3)]
  surface = any_world(edit rng, halves: false).surface(step, origin)
  route = any_route(edit rng).map(v => v.scaled(step, origin))
  length = exact_sum(List.filled_by(route.size - 1, i => route[i].distance_to(route[i + 1])))
  last = route[route.size - 1]
  hair = 1e-12 * max(length, max(last.x.abs(), last.y.abs()))
  Trail { path: surface.drape_path(route), length, hair }
}

test "a distance up to a hair past the end gives the last row's station, and no other does" (
  seed: Int,
) {
  Trail { path, length, hair } = any_trail(seed)
  end = path.stations_every(length).last()?.station else panic("a table has rows")
  totals = path.totals()
  expect end.distance.is_near(length, hair)
  expect (totals.plan_length + totals.gap_length).is_near(length, hair)
  expect path.station_at(totals.plan_length + totals.gap_length) succeeds
  expect path.station_at(end.distance + 0.99 * hair) == end
  expect path.station_at(end.distance + 1.01 * hair) fails BadDistance { .. }
}

// The spacings put a multiple on the end, or to one side or the other of a hair before it.
test "a table has the row at 0, each multiple that's over a hair from the end, and the end" (
  seed: Int,
) {
  Trail { path, length, hair } = any_trail(seed)
  short = min(each(0.0, 0.93, 1.07) * hair, 0.37 * length)
  spacing = (length - short) / each(1.0, 3.0, 10.0)
  multiples =
    List.filled_by(20, i => F64(i + 1) * spacing).filter(multiple => length - multiple > hair)
  expect path.stations_every(spacing).map(row => row.station.distance)
    == [0.0] + multiples + [length]
}
