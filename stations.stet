// Stations for staking out a path: where it is at a given distance, and how high.

part of drape

// A place on a path. It has no height if it's in a gap.
pub data Station { distance: F64, position: Point, height: F64? }

// A distance was negative, past the path's end or NaN.
pub data BadDistance { distance: F64 }

BadDistance is Shown {
  fn text(self) -> Text {
    "a distance has to be from 0 to the path's end, and {@distance} isn't"
  }
}

// Returns the station at a distance from the path's start, as measured on the flat map.
pub fn DrapedPath.station_at(self, distance: F64) -> Station fails BadDistance {
  if @parts.is_empty() or not 0.0 <= distance <= @length() { fail BadDistance { distance } }
  @station_in(@part_at(distance), distance)
}

fn DrapedPath.length(self) -> F64 { @parts.last()?.end_distance() else 0.0 }

// Returns the number of the part that a station is in. Several reach its distance where they meet,
// or are too short to show in the distances, and then a piece comes before any gap.
fn DrapedPath.part_at(self, distance: F64) -> Int {
  if distance == @length() and @parts.last() is some(:piece(_)) { return @parts.size - 1 }

  first = @parts.partition_point(part => part.end_distance() < distance)
  for number in first..@parts.size {
    if @parts[number].start_distance() > distance { break }
    if @parts[number] is :piece(_) { return number }
  }

  first
}

fn DrapedPath.station_in(self, number: Int, distance: F64) -> Station {
  part = @parts[number]
  (start, end) = (part.start_distance(), part.end_distance())

  // A part's distances may have rounded to one number, so its ends are settled without dividing.
  share = if distance == @length() {
    1.0
  } else if distance > start {
    (distance - start) / (end - start)
  } else {
    0.0
  }

  match part {
    :piece(piece) => {
      at = point_between(piece.start, piece.end, share)
      Station { distance, position: at.plan(), height: at.z }
    }
    :gap(gap) => {
      (x, y) = (between(gap.start.x, gap.end.x, share), between(gap.start.y, gap.end.y, share))
      Station { distance, position: point(x, y), height: none }
    }
  }
}
