// Checks windows and sustained stretches against two plain models. One is exact, on strips of whole
// numbers, where ties and touches are common. The other samples windows on random terrain.

import drape { DrapedPath, Piece, Point3, SustainedStretch, Window, point, point3 }
import random { Rng }
import ./samples { strip_of }
import ./worlds { any_hike }

// Heights are counted in 120ths, so that they're whole at every whole x, and so is every limit.
const unit = 120

data Ground { path: DrapedPath, heights: List<Int> }

fn any_ground(edit rng: Rng) -> Ground {
  var z = rng.between(-2, 2)
  var heights: List<Int> = [z * unit]
  var pairs = List.filled(1, point(0.0, F64(z)))
  for _ in 0..rng.between(1, 10) {
    (run, rise) = (rng.between(1, 6), rng.between(-2, 2))
    for step in 1..=run { heights.push(z * unit + rise * unit * step / run) }
    z += rise
    pairs.push(point(F64(heights.size - 1), F64(z)))
  }

  path = strip_of([pairs]).drape_path([point(0.0, 5.0), point(F64(heights.size - 1), 5.0)])
  Ground { path, heights }
}

// The rise of the window that starts at each whole x.
fn Ground.rises(self, length: Int) -> List<Int> {
  List.filled_by(max(@heights.size - length, 0), x => @heights[x + length] - @heights[x])
}

// Checks the steepest of the windows that start at a whole x from `from` to `to`.
fn check_steepest(found: Window?, rises: [Int], length: Int, from: F64, to: F64) {
  starts = List.filled_by(rises.size, x => x).filter(x => from <= F64(x) <= to)
  expect (found is none) == starts.is_empty()
  window = found else return
  x = starts.min_by(x => (-rises[x].abs(), x)) else panic("there's a window")
  expect (window.start_distance, window.end_distance) == (F64(x), F64(x + length))
  expect window.grade.is_near(F64(rises[x]) / F64(unit * length), 1e-14)
}

// The ground that steep windows cover. From one whole x to the next, the rise changes steadily.
fn steep_spans(rises: [Int], length: Int, most: Int) -> List<(F64, F64)> {
  var covered = List<(F64, F64)>(), joined = List<(F64, F64)>()
  for x in 0..rises.size {
    for sign in [1, -1] {
      here = sign * rises[x] - most
      if here <= 0 { continue }
      covered.push((F64(x), F64(x + length)))
      for way in [1, -1] {
        there = sign * (rises.get(x + way) else continue) - most
        fall = here - min(there, 0)
        start = x * fall + way * here
        covered.push((F64(start) / F64(fall), F64(start + length * fall) / F64(fall)))
      }
    }
  }

  for (start, end) in covered.sorted() {
    if edit joined.last() is some(last) and start <= last.1 {
      last.1 = max(last.1, end)
    } else {
      joined.push((start, end))
    }
  }

  joined
}

test "windows and stretches are those of an exact model" (seed: Int) {
  var rng = random.new(seed)
  ground = any_ground(edit rng)
  for _ in 0..10 {
    (length, eighths, halves) = (rng.between(1, 12), rng.below(5), rng.below(3))
    rises = ground.rises(length)
    check_steepest(ground.path.steepest_window(F64(length)), rises, length, 0.0, F64.infinity())

    found = ground.path.sustained_steeper_than(F64(eighths) / 8.0, F64(length), F64(halves) / 2.0)
    expected = steep_spans(rises, length, eighths * length * unit / 8 + halves * unit / 2)
    expect found.stretches.size == expected.size and found.too_short.is_empty() != rises.is_empty()
    for i, stretch in found.stretches {
      (start, end) = expected[i]
      expect stretch.start_distance.is_near(start, 1e-12)
        and stretch.end_distance.is_near(end, 1e-12)
      check_steepest(stretch.steepest_window, rises, length, start, end - F64(length))
    }
  }
}

fn runs_of(path: DrapedPath) -> List<List<Piece>> {
  var runs = List.filled(1, List<Piece>())
  for part in path.parts {
    if part is :piece(piece) { runs[runs.size - 1].push(piece) } else { runs.push([]) }
  }

  runs.filter(run => not run.is_empty())
}

fn position(run: [Piece], distance: F64) -> Point3 {
  piece = run.first_where(p => distance <= p.end_distance) else run[run.size - 1]
  share = (distance - piece.start_distance) / piece.plan_length()
  (a, b) = (piece.start, piece.end)
  point3(a.x + share * (b.x - a.x), a.y + share * (b.y - a.y), a.z + share * (b.z - a.z))
}

// How much of each piece is between two distances, with its slope.
fn overlaps(run: [Piece], from: F64, to: F64) -> List<(F64, F64)> {
  run
    .map(piece => (min(piece.end_distance, to) - max(piece.start_distance, from), piece.slope))
    .filter(((length, _)) => length > 0.0)
}

// This goes by slopes, where the package goes by heights.
fn rise(run: [Piece], from: F64, length: F64) -> F64 {
  overlaps(run, from, from + length).sum(((part, slope)) => part * slope)
}

fn is_near(a: Point3, b: Point3) -> Bool {
  a.plan().distance_to(b.plan()) < 1e-9 and a.z.is_near(b.z, 1e-9)
}

fn check_stretch(stretch: SustainedStretch, run: [Piece], length: F64, most: F64) {
  (from, to, totals) = (stretch.start_distance, stretch.end_distance, stretch.totals)
  expect is_near(stretch.start, position(run, from)) and is_near(stretch.end, position(run, to))

  parts = overlaps(run, from, to)
  surface_length = parts.sum(((part, slope)) => part * slope.hypot(1.0))
  expect totals.plan_length.is_near(to - from, 1e-9) and totals.gap_length == 0.0
  expect totals.surface_length.is_near(surface_length, 1e-9)
  expect totals.climb.is_near(parts.sum(((part, slope)) => part * max(slope, 0.0)), 1e-9)
  expect totals.descent.is_near(parts.sum(((part, slope)) => part * max(-slope, 0.0)), 1e-9)
  expect totals.steepest == parts.map(((_, slope)) => slope.abs()).max()

  // At each end, either the ground ends or the windows are just at the limit.
  expect from == run[0].start_distance or rise(run, from, length).abs().is_near(most, 1e-9)
  expect to == run[run.size - 1].end_distance
    or rise(run, to - length, length).abs().is_near(most, 1e-9)

  window = stretch.steepest_window
  expect from <= window.start_distance and window.end_distance <= to
  expect (window.end_distance - window.start_distance).is_near(length, 1e-9)
  expect (window.grade * length).is_near(rise(run, window.start_distance, length), 1e-9)
  expect window.grade.abs() * length > most
}

test "on any terrain, each steep window is in a stretch that has the right figures" (seed: Int) {
  var rng = random.new(seed), judged = 0, too_short = List<(F64, F64)>()
  path = any_hike(edit rng).path
  (length, limit, allowance) = (0.5 + 9.0 * rng.float(), 0.6 * rng.float(), rng.float())
  most = limit * length + allowance
  found = path.sustained_steeper_than(limit, length, allowance)
  steepest = path.steepest_window(length)?.grade.abs()
  for run in runs_of(path) {
    (from, to) = (run[0].start_distance, run[run.size - 1].end_distance)
    if to - from < length {
      too_short.push((from, to))
      continue
    }

    stretches = found.stretches.filter(s => from <= s.start_distance and s.end_distance <= to)
    judged += stretches.size
    for stretch in stretches { check_stretch(stretch, run, length, most) }
    for step in 0..=50 {
      start = from + (to - from - length) * F64(step) / 50.0
      grade = rise(run, start, length).abs() / length
      expect steepest is some(top) and grade <= top + 1e-9
      if grade * length > most {
        expect stretches.any(s => {
          s.start_distance <= start
            and start + length <= s.end_distance + 1e-9
            and grade <= s.steepest_window.grade.abs() + 1e-9
        })
      }
    }
  }

  expect judged == found.stretches.size
  expect found.too_short.map(run => (run.start_distance, run.end_distance)) == too_short
  for i in 1..judged {
    expect found.stretches[i - 1].end_distance < found.stretches[i].start_distance
  }
}

// Far from the origin and high up, the vertices' rounding is large beside the slopes'.
test "no window is steeper than the steepest piece, wherever the ground is" (seed: Int) {
  var rng = random.new(seed)
  (east, base) = (each(0.0, 500_000.1), each(0.0, 812.3))
  pairs = List.filled_by(6, i => point(east + 10.0 * F64(i), base + 0.6 * F64(i)))
  route = List.filled_by(8, _ => point(east + 50.0 * rng.float(), 3.3))
  path = strip_of([pairs]).drape_path(route)
  limit = path.totals().steepest else panic("it's on the ground")
  length = rng.float().ldexp(rng.between(-60, 5)) + 5e-324
  expect path.sustained_steeper_than(limit, length).stretches.is_empty()
  if path.steepest_window(length) is some(window) { expect window.grade.abs() <= limit }
}
