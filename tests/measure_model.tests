// Checks what paths add up to, on random terrain. The parts themselves are path_model's job.

import drape { DrapedPath, Part, Sample, Totals }
import random
import ./worlds { any_hike }

fn any_path(seed: Int) -> DrapedPath {
  var rng = random.new(seed)
  any_hike(edit rng).path
}

// This goes by distances and slopes, where the package goes by vertices.
fn check_totals(totals: Totals, parts: [Part]) {
  var runs = List<(F64, F64)>(), gap_length = 0.0
  for part in parts {
    match part {
      :piece(piece) => runs.push((piece.end_distance - piece.start_distance, piece.slope))
      :gap(gap) => gap_length += gap.end_distance - gap.start_distance
    }
  }

  surface_length = runs.sum(((run, slope)) => run * (1.0 + slope * slope).sqrt())
  expect totals.surface_length.is_near(surface_length, 1e-9)
  expect totals.plan_length.is_near(runs.sum(((run, _)) => run), 1e-9)
  expect totals.gap_length.is_near(gap_length, 1e-9)
  expect totals.climb.is_near(runs.sum(((run, slope)) => run * max(slope, 0.0)), 1e-9)
  expect totals.descent.is_near(runs.sum(((run, slope)) => run * max(-slope, 0.0)), 1e-9)
  expect totals.steepest == runs.map(((_, slope)) => slope.abs()).max()
}

test "a path's totals count every part" (seed: Int) {
  path = any_path(seed)
  check_totals(path.totals(), path.parts)
}

test "a steep stretch has the distances and totals of just its own pieces" (seed: Int) {
  path = any_path(seed)
  for stretch in path.steeper_than(each(0.0, 0.25, 0.5)) {
    parts = path.parts[stretch.first..stretch.end]
    expect stretch.start_distance == parts.map(part => part.start_distance()).min()
    expect stretch.end_distance == parts.map(part => part.end_distance()).max()
    check_totals(stretch.totals, parts)
  }
}

test "a profile draws each piece and nothing else, and only breaks at a gap" (seed: Int) {
  path = any_path(seed)
  profile = path.profile()
  var drawn = List<(Sample, Sample)>()
  for number, line in profile {
    expect line.size >= 2 and (number == 0 or profile[number - 1].last() != line[0])
    for i in 1..line.size { drawn.push((line[i - 1], line[i])) }
  }

  expect drawn == path.pieces().map(piece => {
    start = Sample { distance: piece.start_distance, height: piece.start.z }
    (start, Sample { distance: piece.end_distance, height: piece.end.z })
  })
}
