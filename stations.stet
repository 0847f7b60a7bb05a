// Stations for staking out a path: where it is at a given distance, and how high.

part of drape

// A place on a path. It has no height if it's in a gap.
pub data Station { distance: F64, position: Point, height: F64? }

// A distance was negative, over a hair past the path's end, or NaN.
pub data BadDistance { distance: F64 }

BadDistance is Shown {
  fn text(self) -> Text {
    "a distance has to be from 0 to the path's end, and {@distance} isn't"
  }
}

// Returns the station at a distance from the path's start, as measured on the flat map. A distance
// that's past the end by a hair or less gives the end's station.
pub fn DrapedPath.station_at(self, distance: F64) -> Station fails BadDistance {
  spec end = @parts[@parts.size - 1].end_distance()

  claim succeeds == (0.0 <= distance and (distance <= end or distance - end <= hair_of(@parts)))
  claim if succeeds {
    identical(result.distance, if distance > end { end } else { distance })
  }

  // Missing ground is never given a height, and ground that's there always is.
  claim if succeeds and go_forward(@parts) {
    (result.height is not none)
      == any part in @parts { part is :piece(_) and part.spans(result.distance) }
  }

  proof parts_are_in_order(self)
  is_near = distance <= @length() or distance - @length() <= @hair()
  if not (0.0 <= distance and is_near) { fail BadDistance { distance } }
  along = if distance > @length() { @length() } else { distance }
  @station_in(@part_at(along), along)
}

// Returns the number of the part that a station is in. Several reach its distance where they meet,
// or are too short to show in the distances, and then a piece comes before any gap.
fn DrapedPath.part_at(self, distance: F64) -> Int {
  claim if go_forward(@parts) and 0.0 <= distance <= @length() {
    @parts.get(result) is some(found)
      and found.spans(distance)
      and (found is :piece(_)
        or every part in @parts { part is :gap(_) or not part.spans(distance) })
  }

  proof parts_are_in_order(self)
  if distance == @length() and @parts.last() is some(:piece(_)) { return @parts.size - 1 }

  first = @parts.partition_point(part => part.end_distance() < distance)
  for number in first..@parts.size {
    if @parts[number].start_distance() > distance { break }
    if @parts[number] is :piece(_) { return number }
  }

  first
}

fn DrapedPath.station_in(self, number: Int, distance: F64) -> Station {
  part = @parts[number]
  (start, end) = (part.start_distance(), part.end_distance())

  // A part's distances may have rounded to one number, so its ends are settled without dividing.
  share = if distance == @length() {
    1.0
  } else if distance > start {
    (distance - start) / (end - start)
  } else {
    0.0
  }

  match part {
    :piece(piece) => {
      at = point_between(piece.start, piece.end, share)
      Station { distance, position: at.plan(), height: at.z }
    }
    :gap(gap) => {
      (x, y) = (between(gap.start.x, gap.end.x, share), between(gap.start.y, gap.end.y, share))
      Station { distance, position: point(x, y), height: none }
    }
  }
}

// A row of a table of stations. Its grade is from the row before, and is negative going downhill.
// The first row has none, and nor has one with any gap between it and the row before.
pub data StationRow { station: Station, grade: F64? }

const max_rows = 10_000_000

// A spacing wasn't finite and over 0, or would have made too many rows.
pub data BadSpacing { spacing: F64 }

BadSpacing is Shown {
  fn text(self) -> Text {
    "a spacing has to be finite and over 0, and make at most ten million rows, unlike {@spacing}"
  }
}

// Returns a row for the station at 0, at each whole multiple of the spacing, and at the path's end.
// A multiple other than 0 is left out if it's short of the end by a hair or less.
pub fn DrapedPath.stations_every(self, spacing: F64) -> List<StationRow> fails BadSpacing {
  claim succeeds == is_good_spacing(spacing, @length(), hair_of(@parts))

  // No station is skipped, the end isn't listed twice, and there are at most ten million rows.
  claim if succeeds {
    are_paced(result.map(row => row.station.distance), spacing, @length(), hair_of(@parts))
  }

  // A row and a single station at the same distance agree exactly.
  claim if succeeds and go_forward(@parts) {
    every row in result { identical(row.station, @station_at(row.station.distance)) }
  }

  // Nothing is measured across a gap.
  claim if succeeds and go_forward(@parts) {
    every i, row in result {
      if row.grade is not none {
        i > 0 and is_clear(@parts, result[i - 1].station.distance, row.station.distance)
      }
    }
  }

  proof parts_are_in_order(self)
  distances = table_distances(@length(), @hair(), spacing)
  var rows = List<StationRow>(), reached = 0
  rows.reserve(distances.size)
  for done, distance in distances {
    invariant rows.size == done
    invariant every i in 0..done { identical(rows[i].station.distance, distances[i]) }
    invariant if go_forward(@parts) and done > 0 {
      @parts.get(reached) is some(part) and part.spans(distances[done - 1])
    }

    invariant if go_forward(@parts) {
      every i in 0..done {
        if rows[i].grade is not none { i > 0 and is_clear(@parts, distances[i - 1], distances[i]) }
      }
    }

    number = @part_at(distance)
    station = @station_in(number, distance)
    grade = if rows.last() is some(before) {
      grade_over(@parts[reached..=number], before.station, station)
    } else {
      none
    }

    rows.push(StationRow { station, grade })
    reached = number
  }

  rows
}

// Each multiple is worked out afresh, since adding up the spacing would add up its rounding too.
fn table_distances(length: F64, hair: F64, spacing: F64) -> List<F64> fails BadSpacing {
  claim succeeds == is_good_spacing(spacing, length, hair)
  claim if succeeds { are_paced(result, spacing, length, hair) }
  claim if succeeds and length >= 0.0 and not hair < 0.0 {
    every distance in result { 0.0 <= distance <= length }
  }

  // The end takes a row, so the multiple numbered max_rows - 1 would be one too many.
  if not 0.0 < spacing < F64.infinity() or not length - F64(max_rows - 1) * spacing <= hair {
    fail BadSpacing { spacing }
  }

  var distances: List<F64> = [0.0]
  loop {
    invariant 0 < distances.size < max_rows

    multiple = F64(distances.size) * spacing
    if length - multiple <= hair { break }
    distances.push(multiple)
  }

  distances.push(length)
  distances
}

// Returns the grade from a station in the first of the parts to a later one in the last.
fn grade_over(parts: [Part], from: Station, to: Station) -> F64? {
  claim if result is not none {
    every part in parts { part is :piece(_) }
  }

  var least = F64.infinity(), most = -F64.infinity()
  for part in parts {
    :piece(piece) = part else return none

    // None of this piece is between the stations.
    if piece.start_distance < from.distance and piece.end_distance == from.distance { continue }
    least = min(least, piece.slope)
    most = max(most, piece.slope)
  }

  // The true grade is an average of the pieces' slopes. Holding the rounded one between them
  // matters where the stations are so close that their heights differ by little but rounding.
  rise = (try to.height) - (try from.height)
  (rise / (to.distance - from.distance)).clamp(least, most)
}
