// Fails if rounding builds up along a path of very many parts, so that a length is off by over a
// hair, or a table lists its end twice.

import drape { DrapedPath, Point, Surface, point, point3 }
import /tests/common { hair_for, length_of, loose_surface }
import ./scenes { Cell, cut_northwest, vertices_of }

fn is_measured_well(name: Str, route: [Point], path: DrapedPath) -> Bool {
  length = length_of(route)
  hair = hair_for(length, route[route.size - 1])

  totals = path.totals()
  end = path.parts[path.parts.size - 1].end_distance()
  misses = [end, totals.plan_length + totals.gap_length].map(found => (found - length).abs() / hair)
  Console.print("{name}, {path.parts.size} parts: the end and the totals are off by {misses} hairs")
  misses.all(miss => miss <= 1.0)
}

// A straight 10 km from (0, 0) to (6000, 8000).
fn straight(segments: Int) -> List<Point> {
  List.filled_by(
    segments + 1,
    i => point(F64(6000 * i) / F64(segments), F64(8000 * i) / F64(segments)),
  )
}

fn ramp() -> Surface {
  corners = [
    point3(0.0, 0.0, 0.0),
    point3(6000.0, 0.0, 60.0),
    point3(6000.0, 8000.0, 60.0),
    point3(0.0, 8000.0, 0.0),
  ]
  Surface(corners, [[0, 1, 2], [0, 2, 3]])
}

// A corner of a grid of decimals, at survey coordinates.
fn corner(column: Int, row: Int) -> Point {
  point(F64(41_230_000 + 3 * column) / 10.0, F64(41_230_000 + 7 * row) / 10.0)
}

// The cells along that grid's diagonal. A line along it just misses each corner, where it has parts
// so short that their rounded ends are far from its heading.
fn band(size: Int, has_verges: Bool) -> Surface {
  var cells = List<Cell>()
  for i in 0..size {
    if has_verges { cells.extend([(i, i - 1), (i, i), (i, i + 1)]) } else { cells.push((i, i)) }
  }

  loose_surface(vertices_of(cells, cut_northwest, (x, y) => corner(x, y).at_height(0.0)))
}

fn is_staked_well(segments: Int) -> Bool {
  route = straight(segments)
  path = ramp().drape_path(route)
  rows = path.stations_every(20.0)
  end = rows[rows.size - 1].station
  Console.print("10 km in {segments} segments: {rows.size} rows, ending with {end}")
  is_measured_well("straight", route, path)
    and rows.size == 501
    and end.position == point(6000.0, 8000.0)
    and end.height == 60.0
}

fn main() -> u8 {
  staircase =
    List.filled_by(1_000_001, i => point(-F64(i / 2 * 6) / 1e3, F64((i + 1) / 2 * 7) / 1e3))
  laps = List.filled_by(151, i => corner(i % 2 * 1999, i % 2 * 1999))
  verdicts = [
    is_staked_well(100_000),
    is_staked_well(1_000_000),
    is_measured_well("a staircase off the ground", staircase, ramp().drape_path(staircase)),
    is_measured_well("laps past corners", laps, band(1999, has_verges: true).drape_path(laps)),
    is_measured_well("laps past gaps", laps, band(1999, has_verges: false).drape_path(laps)),
  ]

  if verdicts.has(false) { 1 } else { 0 }
}
