// What a draped path adds up to: its lengths and climb, its profile and its steep stretches.

part of drape

// Only `gap_length` counts the gaps. Nothing is known of the climb across one.
pub data Totals {
  plan_length: F64 = 0.0,     // The pieces' length on the flat map.
  surface_length: F64 = 0.0,  // Their length over the ground.
  gap_length: F64 = 0.0,
  climb: F64 = 0.0,
  descent: F64 = 0.0,  // This is positive too.

  // The greatest slope up or down, or none if there are no pieces. A piece that's a hair long or
  // less over the ground only counts if they all are.
  steepest: F64? = none,
}

// A point of an elevation profile. Its distance is from the path's start, on the flat map.
pub data Sample { distance: F64, height: F64 }

pub fn DrapedPath.totals(self) -> Totals {
  claim is_steepest(result.steepest, @parts, hair_of(@parts))

  totals_of(@parts, @hair())
}

// A piece that's a hair long or less only counts if they all are.
spec fn is_steepest(steepest: F64?, parts: [Part], hair: F64) -> Bool {
  if any part in parts { part is :piece(piece) and piece.surface_length() > hair } {
    is_steepest_where(steepest, parts, piece => piece.surface_length() > hair)
  } else {
    is_steepest_where(steepest, parts, _ => true)
  }
}

// It's the greatest slope, up or down, of the pieces that count, or none if none do.
spec fn is_steepest_where(steepest: F64?, parts: [Part], counts: fn(Piece) -> Bool) -> Bool {
  slope = steepest else return not any part in parts { part is :piece(piece) and counts(piece) }
  (any part in parts {
    part is :piece(piece) and counts(piece) and identical(piece.slope.abs(), slope)
  })
    and not any part in parts {
      part is :piece(piece) and counts(piece) and piece.slope.abs() > slope
    }
}

fn totals_of(parts: [Part], hair: F64) -> Totals {
  claim is_steepest(result.steepest, parts, hair)

  var climb = 0.0, descent = 0.0, plan = ExactSum(), surface = ExactSum(), gaps = ExactSum()
  for straight in parts.chunks_by(part => part.segment()) {
    // Rounded vertices zigzag about their segment, so only the progress along it counts.
    heading = heading_of(straight[0].start(), straight[straight.size - 1].end())
    for part in straight {
      (start, end) = (part.start(), part.end())
      run = (end.x - start.x) * heading.x + (end.y - start.y) * heading.y
      match part {
        :gap(_) => gaps.add(run)
        :piece(piece) => {
          rise = piece.rise()
          if rise > 0.0 { climb += rise } else { descent -= rise }
          plan.add(run)
          surface.add(run.hypot(rise))
        }
      }
    }
  }

  Totals {
    plan_length: plan.value(),
    surface_length: surface.value(),
    gap_length: gaps.value(),
    climb,
    descent,
    steepest: steepest_slope(parts, hair),
  }
}

// A line that just misses a corner has a sliver on a triangle that it was never meant to cross.
fn steepest_slope(parts: [Part], hair: F64) -> F64? {
  claim is_steepest(result, parts, hair)

  steepest_where(parts, piece => piece.surface_length() > hair)
    else steepest_where(parts, _ => true)
}

fn steepest_where(parts: [Part], passes: fn(Piece) -> Bool) -> F64? {
  claim is_steepest_where(result, parts, passes)

  var steepest: F64? = none
  for part in parts {
    :piece(piece) = part else continue
    is_steeper = if steepest is some(slope) { piece.slope.abs() > slope } else { true }
    if is_steeper and passes(piece) { steepest = piece.slope.abs() }
  }

  steepest
}

// Returns a step of length 1 from one point toward another, or no step if they're the same.
fn heading_of(from: Point, to: Point) -> Point {
  if from == to { return point(0.0, 0.0) }
  length = from.distance_to(to)
  point((to.x - from.x) / length, (to.y - from.y) / length)
}

// Returns one line of samples for each unbroken run of ground, so that a chart can't draw a height
// across a gap. The ground is straight from each sample to the next.
pub fn DrapedPath.profile(self) -> List<List<Sample>> {
  var lines = List<List<Sample>>()
  for run in @ground() {
    pieces = @pieces_in(run)
    start = Sample { distance: pieces[0].start_distance, height: pieces[0].start.z }
    ends = pieces.map(piece => Sample { distance: piece.end_distance, height: piece.end.z })
    lines.push([start] + ends)
  }

  lines
}

// The unbroken runs of ground, in order.
fn DrapedPath.ground(self) -> List<Run> { runs_where(@parts, part => part is :piece(_)) }

fn DrapedPath.pieces_in(self, run: Run) -> List<Piece> { pieces_of(@parts[run.first..run.end]) }

// A run of steep pieces, which are `parts[first..end]` of its path.
pub data Stretch { first: Int, end: Int, start_distance: F64, end_distance: F64, totals: Totals }

// A limit on slope was negative or NaN.
pub data BadLimit {}

BadLimit is Shown {
  fn text(self) -> Text { "a limit on slope has to be 0 or more" }
}

// Returns the stretches where the path rises or falls more steeply than the limit, in order. A gap
// ends a stretch, and so does a piece that's exactly at the limit. A stretch that's a hair long or
// less over the ground is left out.
pub fn DrapedPath.steeper_than(self, limit: F64) -> List<Stretch> fails BadLimit {
  claim succeeds == (limit >= 0.0)

  // Each is a whole run of steep pieces, and is over a hair long.
  claim if succeeds {
    every stretch in result {
      is_steep_run(@parts, stretch.first, stretch.end, limit)
        and is_long(@parts, stretch.first, stretch.end)
    }
  }

  // Every such run is reported.
  claim if succeeds {
    every first in 0..@parts.size {
      every end in 0..=@parts.size {
        if is_steep_run(@parts, first, end, limit) and is_long(@parts, first, end) {
          any stretch in result { stretch.first == first and stretch.end == end }
        }
      }
    }
  }

  // None is empty, and no two overlap or could be joined.
  claim if succeeds {
    (every stretch in result { 0 <= stretch.first < stretch.end <= @parts.size })
      and every i in 1..result.size { result[i - 1].end < result[i].first }
  }

  if not limit >= 0.0 { fail BadLimit {} }
  runs = runs_where(@parts, part => part is :piece(piece) and piece.slope.abs() > limit)
  prove every run in runs { is_steep_run(@parts, run.first, run.end, limit) }

  hair = @hair()
  stretches = runs.map(run => Stretch {
    first: run.first,
    end: run.end,
    start_distance: @parts[run.first].start_distance(),
    end_distance: @parts[run.end - 1].end_distance(),
    totals: totals_of(@parts[run.first..run.end], hair),
  })

  stretches.filter(stretch => stretch.totals.surface_length > hair)
}

spec fn is_steep(part: Part, limit: F64) -> Bool {
  part is :piece(piece) and (piece.slope > limit or piece.slope < -limit)
}

// The parts numbered first..end are steep, and those on each side of them aren't.
spec fn is_steep_run(parts: [Part], first: Int, end: Int, limit: F64) -> Bool {
  0 <= first < end <= parts.size
    and (every at in first..end { is_steep(parts[at], limit) })
    and (first == 0 or not is_steep(parts[first - 1], limit))
    and (end == parts.size or not is_steep(parts[end], limit))
}

spec fn is_long(parts: [Part], first: Int, end: Int) -> Bool {
  0 <= first <= end <= parts.size
    and totals_of(parts[first..end], hair_of(parts)).surface_length > hair_of(parts)
}

// The items numbered first..end.
data Run { first: Int, end: Int }

// Returns the longest runs of items that pass a test, in order.
fn runs_where<T>(items: [T], passes: fn(T) -> Bool) -> List<Run> {
  claim every at, item in items {
    passes(item) == any run in result { run.first <= at < run.end }
  }

  claim every run in result { 0 <= run.first < run.end <= items.size }
  claim every i in 1..result.size { result[i - 1].end < result[i].first }
  claim every j in 0..result.size {
    every i in 0..j { result[i].end < result[j].first }
  }

  var runs = List<Run>(), first = 0
  for at, item in items {
    invariant 0 <= first <= at
    invariant every run in runs { 0 <= run.first < run.end < first }

    if not passes(item) {
      if first < at { runs.push(Run { first, end: at }) }
      first = at + 1
    }
  }

  if first < items.size { runs.push(Run { first, end: items.size }) }
  runs
}
