// Slides a window of one length along a path, to find the grade that's held over that distance.

part of drape

// A part of a path within one unbroken run of ground. Its grade is its end's height less its
// start's, over its length on the flat map, so it's negative going downhill.
pub data Window { start_distance: F64, end_distance: F64, grade: F64 }

// A window's length wasn't finite and over 0.
pub data BadWindow {}

BadWindow is Shown {
  fn text(self) -> Text { "a window's length has to be finite and over 0" }
}

// Returns the first of the steepest windows, up or down, or none if no run of ground is that long.
pub fn DrapedPath.steepest_window(self, length: F64) -> Window? fails BadWindow {
  claim succeeds == (0.0 < length < F64.infinity())

  check_window(length)
  steepest_of(@ground().flat_map(run => stops_along(@pieces_in(run), length)))
}

fn check_window(length: F64) fails BadWindow {
  if not 0.0 < length < F64.infinity() { fail BadWindow {} }
}

// A window that has an end at a vertex. It starts in the piece of its run that's numbered `first`,
// and ends in `last`. Rounding may have moved its grade by `doubt`.
data Stop { window: Window, first: Int, last: Int, doubt: F64 }

// Grades that are further apart than this never tie, however much was rounded.
const max_doubt = 1e-9

// One rounding moves a number by at most 1.1e-16 of its size. This allows for nine, since a grade
// takes several steps to work out, and a tie is between two grades.
const rounding_share = 1e-15

// A window on its way along a run, with the steepest slopes up and down that are in it.
type Slider { pieces: [Piece], length: F64, uphill: Peak, downhill: Peak }

// Returns a run's stops in order. From each to the next, a sliding window's grade changes at a
// steady rate, so the stops say all there is to know about the windows between them.
fn stops_along(pieces: [Piece], length: F64) -> List<Stop> {
  claim every stop in result { is_borne_out(stop, pieces) }

  // A run that's long enough is judged right up to its end.
  claim if pieces.last() is some(end) and end.end_distance - pieces[0].start_distance >= length {
    result.last() is some(stop) and stop.last == pieces.size - 1
  }

  var stops = List<Stop>(), slider = Slider { pieces, length, uphill: Peak(), downhill: Peak() }

  // The window's start has reached this many pieces.
  var reached = 0
  for last, piece in pieces {
    invariant identical(slider.pieces, pieces)

    slider.uphill.add(last, piece.slope)
    slider.downhill.add(last, -piece.slope)

    // Comparing differences keeps a length that would be lost if it were added to a distance.
    while reached <= last and piece.end_distance - pieces[reached].start_distance >= length {
      stops.push(slider.stop(window_from(pieces[reached], piece, length), reached, last))
      reached += 1
    }

    if reached > 0 {
      stops.push(slider.stop(window_until(pieces[reached - 1], piece, length), reached - 1, last))
    }
  }

  stops
}

// The window that starts where one piece does, and ends within another.
fn window_from(first: Piece, last: Piece, length: F64) -> Window {
  share = last.share_of(length - (last.start_distance - first.start_distance))
  Window {
    start_distance: first.start_distance,
    end_distance: (first.start_distance + length).clamp(last.start_distance, last.end_distance),
    grade: (last.start.z - first.start.z + share * last.rise()) / length,
  }
}

// The window that starts within one piece, and ends where another does.
fn window_until(first: Piece, last: Piece, length: F64) -> Window {
  share = first.share_of(length - (last.end_distance - first.end_distance))
  Window {
    start_distance: (last.end_distance - length).clamp(first.start_distance, first.end_distance),
    end_distance: last.end_distance,
    grade: (last.end.z - first.end.z + share * first.rise()) / length,
  }
}

fn Slider.stop(edit self, window: Window, first: Int, last: Int) -> Stop {
  claim is_borne_out(result, @pieces)

  // The true grade is an average of the pieces' slopes. Holding the rounded one between them keeps
  // a ramp that's at a limit from going over it.
  inside = @pieces[first..=last]
  least = inside[@downhill.since(first) - first].slope
  most = inside[@uphill.since(first) - first].slope
  grade = window.grade.clamp(least, most)

  // Rounding moves the window's rise by a share of its heights, and of its positions and distances
  // times the slope. Each vertex is rounded once, and the distances once more for each segment.
  (start, end) = (@pieces[first], @pieces[last])
  segments = F64(end.segment - start.segment + 1)
  plan_size = end.end.x.abs() + end.end.y.abs() + segments * end.end_distance
  size = start.start.z.abs() + end.end.z.abs() + max(most, -least) * plan_size
  doubt = if least == most { 0.0 } else { min(rounding_share * size / @length, max_doubt) }
  Stop { window: Window { ..window, grade }, first, last, doubt }
}

// A tie mustn't be settled by rounding, which could move the answer to the far end of the path.
fn steepest_of(stops: [Stop]) -> Window? {
  top = try stops.max_by(stop => stop.steepness())
  stops.first_where(
    stop => stop.steepness() >= top.steepness() - max(stop.doubt, top.doubt)
  )?.window
}

fn Stop.steepness(self) -> F64 { @window.grade.abs() }
