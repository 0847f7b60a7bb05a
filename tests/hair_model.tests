// Checks what's promised to within a hair, on ground and trails that are typed in decimals. Such a
// trail misses the corners that it's meant to go through, and isn't quite as long as it's meant to.

import drape { BadDistance, DrapedPath, Piece, Point, point }
import random
import ./common { hair_for, length_of }
import ./worlds { Vertex, any_route, any_world }

// The length is worked out from the route that was drawn.
data Trail { path: DrapedPath, length: F64, hair: F64 }

// The lattice's steps are 0.3 or much less, and it's at 0 or at survey coordinates of either sign.
fn any_trail(seed: Int) -> Trail {
  var rng = random.new(seed)
  origin = [point(0.0, 0.0), point(512_000.0, 4_123_000.0), point(-4e6, 7.0)][rng.below(3)]
  step = [0.3, 0.3, 1e-6][rng.below(3)]
  surface = any_world(edit rng, halves: false).surface(step, origin)
  route = any_route(edit rng).map(v => v.scaled(step, origin))
  length = length_of(route)
  Trail { path: surface.drape_path(route), length, hair: hair_for(length, route[route.size - 1]) }
}

test "a distance up to a hair past the end gives the last row's station, and no other does" (
  seed: Int,
) {
  Trail { path, length, hair } = any_trail(seed)
  end = path.stations_every(length).last()?.station else panic("a table has rows")
  totals = path.totals()
  expect end.distance.is_near(length, hair)
  expect (totals.plan_length + totals.gap_length).is_near(length, hair)
  expect path.station_at(totals.plan_length + totals.gap_length) succeeds
  expect path.station_at(end.distance + 0.99 * hair) == end
  expect path.station_at(end.distance + 1.01 * hair) fails BadDistance { .. }
}

// The spacings put a multiple on the end, or to one side or the other of a hair before it.
test "a table has the row at 0, each multiple that's over a hair from the end, and the end" (
  seed: Int,
) {
  Trail { path, length, hair } = any_trail(seed)
  short = min(each(0.0, 0.93, 1.07) * hair, 0.37 * length)
  spacing = (length - short) / each(1.0, 3.0, 10.0)
  multiples =
    List.filled_by(20, i => F64(i + 1) * spacing).filter(multiple => length - multiple > hair)
  expect path.stations_every(spacing).map(row => row.station.distance)
    == [0.0] + multiples + [length]
}

// Only the pieces that are over a hair long count, if there are any.
fn steepest_of(pieces: [Piece], hair: F64) -> F64? {
  long = pieces.filter(piece => piece.surface_length() > hair)
  (if long.is_empty() { pieces.list() } else { long }).map(piece => piece.slope.abs()).max()
}

test "the steep stretches are just those over a hair long, and no sliver is the steepest" (
  seed: Int,
) {
  Trail { path, hair, .. } = any_trail(seed)
  expect path.totals().steepest == steepest_of(path.pieces(), hair)

  limit = each(0.0, 0.25, 0.5)
  var expected = List<(Int, Int, F64?)>(), first = 0
  for run in path.parts.chunks_by(part => part is :piece(piece) and piece.slope.abs() > limit) {
    pieces = run.filter_map(part => if part is :piece(piece) { piece } else { none })
    if pieces.any(piece => piece.slope.abs() > limit)
        and pieces.sum(piece => piece.surface_length()) > hair {
      expected.push((first, first + run.size, steepest_of(pieces, hair)))
    }

    first += run.size
  }

  expect path.steeper_than(limit).map(s => (s.first, s.end, s.totals.steepest)) == expected
}

// On the lattice itself a trail hits its corners exactly, and so has no slivers.
test "a trail in decimals is as steep as the same trail in whole numbers" (seed: Int) {
  var rng = random.new(seed)
  (world, route) = (any_world(edit rng, halves: false), any_route(edit rng))
  whole = world.surface(1.0).drape_path(route.map(v => v.scaled(1.0)))
  decimal = world.surface(0.3).drape_path(route.map(v => v.scaled(0.3)))

  // A trail along the rim may be just off the ground.
  if not decimal.totals().gap_length.is_near(0.3 * whole.totals().gap_length, 1e-9) { return }
  steepest = whole.totals().steepest else return
  expect decimal.totals().steepest is some(slope) and slope.is_near(steepest, 1e-9)
  expect decimal.steeper_than(steepest + 1e-9).is_empty()
}
