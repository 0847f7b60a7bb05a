// The stretches where a path stays steep over a window's length.

part of drape

// `too_short` has the runs of ground that no window fits in. They may be as steep as any stretch.
pub data Sustained { stretches: List<SustainedStretch>, too_short: List<ShortRun> }

// Steep windows that overlap or touch. Its totals are for just the ground between its two ends.
pub data SustainedStretch {
  start_distance: F64,
  end_distance: F64,
  start: Point3,
  end: Point3,
  totals: Totals,
  steepest_window: Window,
}

pub data ShortRun { start_distance: F64, end_distance: F64 }

// An allowance on height was negative or NaN.
pub data BadAllowance {}

BadAllowance is Shown {
  fn text(self) -> Text { "an allowance on height has to be 0 or more" }
}

// Returns the stretches that steep windows make up, in order. A window is steep if it rises or
// falls by more than the limit times its length, plus the allowance, which is for survey error.
pub fn DrapedPath.sustained_steeper_than(
  self,
  limit: F64,
  window: F64,
  allowance: F64 = 0.0,
) -> Sustained fails BadLimit | BadWindow | BadAllowance {
  claim succeeds == (limit >= 0.0 and 0.0 < window < F64.infinity() and allowance >= 0.0)

  // Each run that's shorter than the window is listed, and nothing else is.
  claim if succeeds {
    identical(result.too_short, @ground().filter_map(run => short_run(@parts, run, window)))
  }

  // No rounding makes a stretch of ground that's nowhere over the limit.
  claim if succeeds and (every part in @parts { is_within(part, limit) }) {
    result.stretches.is_empty()
  }

  if not limit >= 0.0 { fail BadLimit {} }
  check_window(window)
  if not allowance >= 0.0 { fail BadAllowance {} }

  cutoff = cutoff_grade(limit, window, allowance)
  var stretches = List<SustainedStretch>(), too_short = List<ShortRun>()
  for run in @ground() {
    start_distance = @parts[run.first].start_distance()
    end_distance = @parts[run.end - 1].end_distance()
    if end_distance - start_distance >= window {
      stretches.append(stretches_along(@pieces_in(run), window, cutoff, @hair()))
    } else {
      too_short.push(ShortRun { start_distance, end_distance })
    }
  }

  Sustained { stretches, too_short }
}

// The greatest grade that isn't steep. It's divided last, as a window's is, so that a rise which
// equals what's allowed rounds to the same grade.
fn cutoff_grade(limit: F64, length: F64, allowance: F64) -> F64 {
  claim not result < limit

  if allowance == 0.0 { limit } else { max(limit, (limit * length + allowance) / length) }
}

// Where a stretch is. It's steep at none of its run's stops but those numbered first..end.
data Extent { first: Int, end: Int, start_distance: F64, end_distance: F64 }

fn stretches_along(pieces: [Piece], length: F64, cutoff: F64, hair: F64) -> List<SustainedStretch> {
  claim if not result.is_empty() {
    any piece in pieces { not piece.slope.abs() <= cutoff }
  }

  stops = stops_along(pieces, length)
  extents_of(stops, cutoff).map(extent => {
    // Its ends are on the way to the stops on each side, and so in those stops' outer pieces.
    first = stops[max(extent.first - 1, 0)].first
    last = stops[min(extent.end, stops.size - 1)].last
    var inside = copy pieces[first..=last]
    inside[0].trim_start(extent.start_distance)
    inside[last - first].trim_end(extent.end_distance)
    steep = stops[extent.first..extent.end].filter(stop => stop.steepness() > cutoff)
    SustainedStretch {
      start_distance: extent.start_distance,
      end_distance: extent.end_distance,
      start: inside[0].start,
      end: inside[last - first].end,
      totals: totals_of(inside.map(piece => Part.piece(piece)), hair),
      steepest_window: steepest_of(steep) else panic("a stretch has a steep stop"),
    }
  })
}

// Two steep stops in a row are always in one stretch. If their grades differ at all, their windows
// overlap or touch, so it doesn't matter whether the grade passes through 0 on the way.
fn extents_of(stops: [Stop], cutoff: F64) -> List<Extent> {
  // Each steep stop is in an extent, and each extent begins and ends with a steep stop.
  claim every at, stop in stops {
    if stop.steepness() > cutoff {
      any extent in result { extent.first <= at < extent.end }
    }
  }

  claim every extent in result { has_steep_ends(extent, stops, cutoff) }
  claim are_apart(result)

  var extents = List<Extent>()
  runs = runs_where(stops, stop => stop.steepness() > cutoff)
  for done, run in runs {
    invariant if done == 0 { extents.is_empty() } else { extents.last()?.end == runs[done - 1].end }
    invariant every earlier in runs[..done] {
      any extent in extents { extent.first <= earlier.first and earlier.end <= extent.end }
    }

    invariant every extent in extents { has_steep_ends(extent, stops, cutoff) }

    start_distance = last_steep(stops, run.first, run.first - 1, cutoff).start_distance
    end_distance = last_steep(stops, run.end - 1, run.end, cutoff).end_distance
    if edit extents.last() is some(before) and reaches(before.end_distance, start_distance) {
      before.end = run.end
      before.end_distance = end_distance
    } else {
      extents.push(Extent { first: run.first, end: run.end, start_distance, end_distance })
    }
  }

  extents
}

// Ends that touch may have been rounded apart, so they count as touching if their distances agree
// to twelve digits. This isn't the hair, which is a share of the whole path's length or of its
// coordinates. It's a share of just the distance so far.
const touching_share = 1e-12

fn reaches(end: F64, next_start: F64) -> Bool { next_start - end <= touching_share * end }

// Slides a window from a steep stop toward a neighbor that isn't, until it ceases to be steep. If
// there's no such neighbor, it's at the end of its run already.
fn last_steep(stops: [Stop], from: Int, toward: Int, cutoff: F64) -> Window {
  steep = stops[from].window
  gentle = stops.get(toward)?.window else return steep
  sign = steep.grade.sign()
  share = (cutoff - sign * gentle.grade) / (sign * steep.grade - sign * gentle.grade)
  Window {
    start_distance: between(gentle.start_distance, steep.start_distance, share),
    end_distance: between(gentle.end_distance, steep.end_distance, share),
    grade: sign * cutoff,
  }
}
