// What a draped path adds up to: its lengths and climb, its profile and its steep stretches.

part of drape

// Only `gap_length` counts the gaps. Nothing is known of the climb across one.
pub data Totals {
  plan_length: F64 = 0.0,     // The pieces' length on the flat map.
  surface_length: F64 = 0.0,  // Their length over the ground.
  gap_length: F64 = 0.0,
  climb: F64 = 0.0,
  descent: F64 = 0.0,     // This is positive too.
  steepest: F64? = none,  // The greatest slope up or down, or none if there are no pieces.
}

// A point of an elevation profile. Its distance is from the path's start, on the flat map.
pub data Sample { distance: F64, height: F64 }

pub fn Piece.plan_length(self) -> F64 { @start.plan().distance_to(@end.plan()) }

pub fn Piece.surface_length(self) -> F64 { @plan_length().hypot(@end.z - @start.z) }

pub fn Gap.length(self) -> F64 { @start.distance_to(@end) }

pub fn DrapedPath.totals(self) -> Totals { totals_of(@parts) }

fn totals_of(parts: [Part]) -> Totals {
  var totals = Totals {}
  for part in parts {
    match part {
      :gap(gap) => totals.gap_length += gap.length()
      :piece(piece) => {
        rise = piece.end.z - piece.start.z
        if rise > 0.0 { totals.climb += rise } else { totals.descent -= rise }
        totals.plan_length += piece.plan_length()
        totals.surface_length += piece.surface_length()
        totals.steepest = max(totals.steepest else 0.0, piece.slope.abs())
      }
    }
  }

  totals
}

// Returns one line of samples for each unbroken run of ground, so that a chart can't draw a height
// across a gap. The ground is straight from each sample to the next.
pub fn DrapedPath.profile(self) -> List<List<Sample>> {
  var lines = List<List<Sample>>()
  for run in runs_where(@parts, part => part is :piece(_)) {
    pieces = pieces_of(@parts[run.first..run.end])
    start = Sample { distance: pieces[0].start_distance, height: pieces[0].start.z }
    ends = pieces.map(piece => Sample { distance: piece.end_distance, height: piece.end.z })
    lines.push([start] + ends)
  }

  lines
}

// The parts numbered first..end.
data Run { first: Int, end: Int }

// Returns the longest runs of parts that pass a test, in order.
fn runs_where(parts: [Part], passes: fn(Part) -> Bool) -> List<Run> {
  var runs = List<Run>(), first = 0
  for at, part in parts {
    if not passes(part) {
      if first < at { runs.push(Run { first, end: at }) }
      first = at + 1
    }
  }

  if first < parts.size { runs.push(Run { first, end: parts.size }) }
  runs
}
