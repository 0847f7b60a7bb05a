// The words that the claims about totals and steep stretches use.

part of drape

// A piece that's a hair long or less only counts if they all are.
spec fn is_steepest(steepest: F64?, parts: [Part], hair: F64) -> Bool {
  if any part in parts { part is :piece(piece) and piece.surface_length() > hair } {
    is_steepest_where(steepest, parts, piece => piece.surface_length() > hair)
  } else {
    is_steepest_where(steepest, parts, _ => true)
  }
}

// It's the greatest slope, up or down, of the pieces that count, or none if none do.
spec fn is_steepest_where(steepest: F64?, parts: [Part], counts: fn(Piece) -> Bool) -> Bool {
  slope = steepest else return not any part in parts { part is :piece(piece) and counts(piece) }
  (any part in parts {
    part is :piece(piece) and counts(piece) and identical(piece.slope.abs(), slope)
  })
    and not any part in parts {
      part is :piece(piece) and counts(piece) and piece.slope.abs() > slope
    }
}

spec fn is_steep(part: Part, limit: F64) -> Bool {
  part is :piece(piece) and (piece.slope > limit or piece.slope < -limit)
}

// The parts numbered first..end are steep, and those on each side of them aren't.
spec fn is_steep_run(parts: [Part], first: Int, end: Int, limit: F64) -> Bool {
  0 <= first < end <= parts.size
    and (every at in first..end { is_steep(parts[at], limit) })
    and (first == 0 or not is_steep(parts[first - 1], limit))
    and (end == parts.size or not is_steep(parts[end], limit))
}

spec fn is_long(parts: [Part], first: Int, end: Int) -> Bool {
  0 <= first <= end <= parts.size
    and totals_of(parts[first..end], hair_of(parts)).surface_length > hair_of(parts)
}
