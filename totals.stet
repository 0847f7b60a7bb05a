// What a draped path adds up to: its lengths, its climb and its steepest slope.

part of drape

// Only `gap_length` counts the gaps. Nothing is known of the climb across one.
pub data Totals {
  plan_length: F64 = 0.0,     // The pieces' length on the flat map.
  surface_length: F64 = 0.0,  // Their length over the ground.
  gap_length: F64 = 0.0,
  climb: F64 = 0.0,
  descent: F64 = 0.0,  // This is positive too.

  // The greatest slope up or down, or none if there are no pieces. A piece that's a hair long or
  // less over the ground only counts if they all are.
  steepest: F64? = none,
}

pub fn DrapedPath.totals(self) -> Totals {
  claim is_steepest(result.steepest, @parts, hair_of(@parts))

  totals_of(@parts, @hair())
}

fn totals_of(parts: [Part], hair: F64) -> Totals {
  claim is_steepest(result.steepest, parts, hair)

  // The lengths are added exactly, which keeps them within a hair on a long path.
  var climb = 0.0, descent = 0.0, plan = ExactSum(), surface = ExactSum(), gaps = ExactSum()
  measure_each(parts, (part, length) => match part {
    :gap(_) => gaps.add(length)
    :piece(piece) => {
      rise = piece.rise()
      if rise > 0.0 { climb += rise } else { descent -= rise }
      plan.add(length)
      surface.add(length.hypot(rise))
    }
  })

  Totals {
    plan_length: plan.value(),
    surface_length: surface.value(),
    gap_length: gaps.value(),
    climb,
    descent,
    steepest: steepest_slope(parts, hair),
  }
}

// Visits each part in order, with its length on the map as measured along its segment. Rounded
// vertices zigzag about the segment, so the parts' own lengths would add up to too much.
fn measure_each(parts: [Part], visit: fn(Part, F64)) {
  for straight in parts.chunks_by(part => part.segment()) {
    heading = heading_of(straight[0].start(), straight[straight.size - 1].end())
    for part in straight {
      (start, end) = (part.start(), part.end())
      visit(part, (end.x - start.x) * heading.x + (end.y - start.y) * heading.y)
    }
  }
}

// Returns a step of length 1 from one point toward another, or no step if they're the same.
fn heading_of(from: Point, to: Point) -> Point {
  if from == to { return point(0.0, 0.0) }
  length = from.distance_to(to)
  point((to.x - from.x) / length, (to.y - from.y) / length)
}

// A line that just misses a corner has a sliver on a triangle that it was never meant to cross.
fn steepest_slope(parts: [Part], hair: F64) -> F64? {
  claim is_steepest(result, parts, hair)

  steepest_where(parts, piece => piece.surface_length() > hair)
    else steepest_where(parts, _ => true)
}

fn steepest_where(parts: [Part], passes: fn(Piece) -> Bool) -> F64? {
  claim is_steepest_where(result, parts, passes)

  var steepest: F64? = none
  for part in parts {
    :piece(piece) = part else continue
    is_steeper = if steepest is some(slope) { piece.slope.abs() > slope } else { true }
    if is_steeper and passes(piece) { steepest = piece.slope.abs() }
  }

  steepest
}
