// Coordinates that no survey would give.

import drape { Point, Polygon, point }
import random { Rng }
import ./common { hair_for }
import ./samples { broken_pyramid, ends_of, surface_of }

// Mostly on the pyramid's lines or just off them, and sometimes vast.
fn wild_point(edit rng: Rng) -> Point {
  var both = [0.0, 0.0]
  for edit x in both {
    x = F64(2 * rng.between(0, 4))
    match rng.below(8) {
      0 => x = x.nextafter(9.0)
      1 => x = x.nextafter(-1.0)
      2 => x = (rng.float() - 0.5).ldexp(rng.between(-1074, 332))
      else => {}
    }
  }

  point(both[0], both[1])
}

test "a wild path is still unbroken from its first point to its last" (seed: Int) {
  var rng = random.new(seed)
  corners = [point(-1.0, 3.0), wild_point(edit rng), wild_point(edit rng), wild_point(edit rng)]
  var reached = corners[0], distance = 0.0
  for part in broken_pyramid().drape_path(corners).parts {
    (start, end) = ends_of(part)
    expect start == reached
      and part.start_distance() == distance
      and part.end_distance() >= distance
    if part is :piece(piece) {
      expect 0.0 <= piece.end.z <= 3.0 and piece.slope.abs() <= 0.75001
    }

    reached = end
    distance = part.end_distance()
  }

  expect reached == corners[3]
}

test "a wild path's stretches are in order and on the ground, for a window of any size" (
  seed: Int,
) {
  var rng = random.new(seed), reached = 0.0
  corners = [point(-1.0, 3.0), wild_point(edit rng), wild_point(edit rng), wild_point(edit rng)]
  path = broken_pyramid().drape_path(corners)
  length = (1.0 + rng.float()).ldexp(rng.between(each(-1074, -60, -2), 2))
  found = path.sustained_steeper_than(0.3, length)
  steepest = path.steepest_window(length)
  hair = hair_for(path.parts[path.parts.size - 1].end_distance(), corners[3])
  expect (steepest is none) == (found.too_short.size == path.profile().size)
  expect found.stretches.is_empty() == ((steepest?.grade.abs() else 0.0) <= 0.3)
  for stretch in found.stretches {
    (from, to, window) = (stretch.start_distance, stretch.end_distance, stretch.steepest_window)
    expect reached <= from <= window.start_distance <= window.end_distance <= to

    // A window may lie in a piece of the stretch that's too short to be its steepest.
    is_in_sliver = path.pieces().any(piece => {
      run = min(piece.end_distance, to) - max(piece.start_distance, from)
      0.0 <= run * piece.slope.hypot(1.0) <= hair and window.grade.abs() <= piece.slope.abs()
    })

    expect 0.3 < window.grade.abs()
    expect window.grade.abs() <= (stretch.totals.steepest else 0.0) or is_in_sliver
    expect 0.0 <= stretch.start.z <= 3.0 and 0.0 <= stretch.end.z <= 3.0
    expect path.gaps().all(gap => gap.end_distance <= from or to <= gap.start_distance)
    reached = to
  }
}

test "a wild path's table is in order, and has heights and grades only on the ground" (seed: Int) {
  var rng = random.new(seed)
  corners = [point(-1.0, 3.0), wild_point(edit rng), wild_point(edit rng), wild_point(edit rng)]
  path = broken_pyramid().drape_path(corners)
  for part in path.parts {
    // This spacing puts a row on the part's end, which slivers may share.
    rows = path.stations_every(
      max(part.end_distance(), (path.parts.last()?.end_distance() else 0.0) / 64.0)
    )
    expect rows[0].station.position == corners[0]
    for i in 1..rows.size {
      (from, station) = (rows[i - 1].station.distance, rows[i].station)
      to = station.distance
      expect from < to and station == path.station_at(to)
      expect (station.height is not none)
        == path.pieces().any(piece => piece.start_distance <= to <= piece.end_distance)
      if station.height is some(height) { expect 0.0 <= height <= 3.0 }
      if rows[i].grade is some(grade) {
        expect grade.abs() <= 0.76
        expect path.gaps().all(gap => gap.end_distance <= from or to <= gap.start_distance)
      }
    }
  }
}

test "a step has the ground's slope, however short it is" {
  step = each(5e-324, 1e-320, 1e-308, 0.25)
  start = each(point(0.0, 0.0), point(step, 3.0 * step))
  path =
    surface_of(["0,0,0 2,0,2 0,2,2"]).drape_path([start, point(start.x + step, start.y + step)])
  expect path.pieces()[0].slope.is_near(2.0.sqrt(), 1e-15)
}

test "a wild polygon and its mirror image cover the same ground" (seed: Int) {
  var rng = random.new(seed), outline = List<Point>()
  for _ in 0..rng.between(3, 5) { outline.push(wild_point(edit rng)) }
  image = Polygon { outline: outline.map(p => point(p.y, p.x)) }
  field = broken_pyramid().drape_polygon(Polygon { outline }) catch _ {
    expect broken_pyramid().drape_polygon(image) fails :tangled(_) | :too_few_points(_)
    return
  }

  // Swapping x and y moves the missing face, so only the south and west ones are compared.
  mirrored = broken_pyramid().drape_polygon(image)
  south = field.patches.filter(patch => patch.triangle == 0).flat_map(patch => patch.outline)
  west = mirrored.patches.filter(patch => patch.triangle == 2).flat_map(patch => patch.outline)
  expect south.map(p => (p.x, p.y, p.z)).sorted() == west.map(p => (p.y, p.x, p.z)).sorted()
}
