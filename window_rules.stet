// The words that the claims about windows and sustained stretches use.

part of drape

// A stop lies within its run, and is no steeper than the steepest of its own pieces.
spec fn is_borne_out(stop: Stop, pieces: [Piece]) -> Bool {
  0 <= stop.first <= stop.last < pieces.size
    and any i in stop.first..=stop.last { not stop.window.grade.abs() > pieces[i].slope.abs() }
}

spec fn is_within(part: Part, limit: F64) -> Bool {
  if part is :piece(piece) { -limit <= piece.slope <= limit } else { true }
}

spec fn short_run(parts: [Part], run: Run, length: F64) -> ShortRun? {
  start_distance = (try parts.get(run.first)).start_distance()
  end_distance = (try parts.get(run.end - 1)).end_distance()
  if end_distance - start_distance >= length {
    none
  } else {
    ShortRun { start_distance, end_distance }
  }
}

spec fn has_steep_ends(extent: Extent, stops: [Stop], cutoff: F64) -> Bool {
  0 <= extent.first < extent.end <= stops.size
    and stops[extent.first].steepness() > cutoff
    and stops[extent.end - 1].steepness() > cutoff
}

// They're in order, and no two share a stop or could be joined.
spec fn are_apart(extents: [Extent]) -> Bool {
  every i in 1..extents.size {
    extents[i - 1].end < extents[i].first
      and not reaches(extents[i - 1].end_distance, extents[i].start_distance)
  }
}
