// Checks stations against a plain model, which paces out the route that was drawn and takes each
// height from a triangle's corners.

import drape { DrapedPath, Point, Station, point }
import random
import ./common { hair_for, length_of }
import ./worlds { Hike, Vertex, World, any_hike, turn }

// The model works on the lattice, and the path is `unit` times as large.
data Survey { world: World, route: List<Point>, unit: F64, path: DrapedPath }

fn Survey.position_at(self, distance: F64) -> Point {
  var left = distance
  for i in 1..@route.size {
    (a, b) = (@route[i - 1], @route[i])
    length = a.distance_to(b)
    if left < length {
      return point(a.x + (b.x - a.x) * left / length, a.y + (b.y - a.y) * left / length)
    }

    left -= length
  }

  @route[@route.size - 1]
}

// A triangle's height at a position, if that's at least `margin` of the way in from each edge.
fn height_on(corners: [Vertex; 3], at: Point, margin: F64) -> F64? {
  var height = 0.0
  for i, corner in corners {
    (a, b) = (corners[(i + 1) % 3], corners[(i + 2) % 3])
    area = F64(b.x - a.x) * (at.y - F64(a.y)) - F64(b.y - a.y) * (at.x - F64(a.x))
    weight = area / F64(turn(a, b, corner))
    if weight < margin { return none }
    height += weight * F64(corner.z)
  }

  height
}

fn Survey.check(self, station: Station) {
  at = @position_at(station.distance / @unit)
  expect point(station.position.x / @unit, station.position.y / @unit).distance_to(at) <= 1e-12
  if station.height is some(height) {
    heights = @world.triangles.filter_map(corners => height_on(corners, at, -1e-12))
    expect not heights.is_empty() and heights.all(h => h.is_near(height / @unit, 1e-11))
  } else {
    expect @world.triangles.all(corners => height_on(corners, at, 1e-12) is none)
  }

  // The model can't say which side of the rim a station is on, but the pieces can.
  expect (station.height is not none)
    == @path.pieces().any(piece => piece.start_distance <= station.distance <= piece.end_distance)
}

fn Survey.check_table(self, spacing: F64) {
  rows = @path.stations_every(spacing * @unit)
  (length, last) = (length_of(@route), @route[@route.size - 1])
  expect rows.size == ((length - hair_for(length, last)) / spacing).ceil().to_int().map(n => n + 1)
  for i, row in rows {
    @check(row.station)
    distance = row.station.distance
    expect row.station == @path.station_at(distance)
    if i < rows.size - 1 {
      expect distance == F64(i) * spacing * @unit
    } else {
      expect distance == @path.parts.last()?.end_distance()
      expect row.station.position == point(last.x * @unit, last.y * @unit)
    }

    before = rows.get(i - 1)?.station else {
      expect row.grade is none
      continue
    }

    if @path.gaps()
        .any(gap => before.distance < gap.end_distance and gap.start_distance < distance) {
      expect row.grade is none
    } else {
      rise = (row.station.height else panic("no height")) - (before.height else panic("no height"))
      pieces = @path.pieces()
        .filter(piece => before.distance < piece.end_distance and piece.start_distance < distance)
      grade = row.grade else panic("no grade")
      expect (grade * (distance - before.distance)).is_near(rise, 1e-13 * @unit)
      expect pieces.any(piece => piece.slope <= grade) and pieces.any(piece => grade <= piece.slope)
    }
  }
}

fn any_survey(seed: Int, unit: F64) -> Survey {
  var rng = random.new(seed)
  Hike { world, route, path } = any_hike(edit rng, unit)
  Survey { world, route: route.map(v => v.scaled(1.0)), unit, path }
}

test "a station agrees with the model at each end of a part, and within it" (seed: Int) {
  survey = any_survey(seed, 1.0.ldexp(each(0, -600, 300)))
  for part in survey.path.parts {
    (start, end) = (part.start_distance(), part.end_distance())
    for distance in [start, start.nextafter(end), 0.7 * start + 0.3 * end, end] {
      survey.check(survey.path.station_at(distance))
    }
  }
}

// Whole spacings often land on corners and edges, and a share of the length lands near the end.
test "a table agrees with the model, and with single stations" (seed: Int) {
  survey = any_survey(seed, 1.0.ldexp(each(0, -600, 300)))
  for spacing in [1.0, 4.0, 2.7, 19.0, length_of(survey.route) / 7.0] {
    survey.check_table(spacing)
  }
}
