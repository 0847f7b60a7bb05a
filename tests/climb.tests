import drape { BadThreshold, Climb, DrapedPath, Point, point }
import random { Rng }
import ./samples { along, points, pyramid, strip_of }

fn climbed(path: DrapedPath, threshold: F64) -> (F64, F64) {
  Climb { climb, descent } = path.climb_without_bumps(threshold)
  (climb, descent)
}

test "a bump counts only if it's more than the threshold" {
  path = along("0,0 10,0 11,0.5 12,0 30,0")
  expect climbed(path, 0.25) == (0.5, 0.5) and climbed(path, 0.5) == (0.0, 0.0)
}

test "a summit needs a drop on both sides, and the path's ends always count" {
  path = along("0,0 10,3 20,2.5 30,10 40,4 50,4.5 60,1 70,1.5")
  expect climbed(path, 0.0) == (11.5, 10.0)
  expect climbed(path, each(0.5, 8.75)) == (10.0, 8.5)
  expect climbed(path, each(9.0, F64.infinity())) == (1.5, 0.0)
}

test "nothing is climbed across a gap" {
  expect climbed(along("0,0 8,4 | 9,20 25,21"), each(0.0, 100.0)) == (5.0, 0.0)
}

test "a path with no ground has no climb or descent" {
  expect climbed(pyramid().drape_path(points("10,0 13,4")), each(0.0, 1.0)) == (0.0, 0.0)
}

test "a threshold that's negative or NaN is refused, with or without ground" {
  path = pyramid().drape_path(points(each("0,4 8,4", "10,0 13,4")))
  expect path.climb_without_bumps(each(-0.1, F64.nan())) fails BadThreshold {}
  expect "{BadThreshold {}}" == "a threshold on height has to be 0 or more"
}

// Runs of ground whose heights often repeat. Some differ only by a tiny `jitter`.
fn any_path(edit rng: Rng, unit: F64, jitter: F64) -> DrapedPath {
  var runs = List<List<Point>>(), x = 0.0
  for _ in 0..rng.between(1, 3) {
    var run = List<Point>()
    for _ in 0..rng.between(2, 12) {
      run.push(point(x, F64(rng.between(-4, 4)) * unit + F64(rng.below(4)) * jitter))
      x += 1.0
    }

    runs.push(run)
  }

  strip_of(runs).drape_path([point(0.0, 5.0), point(x, 5.0)])
}

// Whether the ground drops more than the threshold below the top before rising above it.
fn drops_away(top: F64, beyond: [F64], threshold: F64) -> Bool {
  for height in beyond {
    if height > top { return false }
    if top - height > threshold { return true }
  }

  false
}

fn is_summit(heights: [F64], at: Int, threshold: F64) -> Bool {
  drops_away(heights[at], heights[at + 1..], threshold)
    and drops_away(heights[at], heights[..at].reversed(), threshold)
}

test "the climb is that of a model which looks both ways from every vertex" (seed: Int) {
  var rng = random.new(seed), climb = 0.0, descent = 0.0
  path = any_path(edit rng, 1.0, 0.0)
  threshold = F64(rng.below(18)) / 2.0
  for line in path.profile() {
    heights = line.map(sample => sample.height)
    depths = heights.map(height => -height)
    var before = heights[0]
    for at, height in heights {
      is_last = at == heights.size - 1
      if is_last or is_summit(heights, at, threshold) or is_summit(depths, at, threshold) {
        climb += max(height - before, 0.0)
        descent += max(before - height, 0.0)
        before = height
      }
    }
  }

  expect climbed(path, threshold) == (climb, descent)
}

test "a larger threshold never gives more climb, even in the last bit" (seed: Int) {
  var rng = random.new(seed)
  path = any_path(edit rng, 0.1, 3e-17)
  totals = path.totals()
  var before = climbed(path, 0.0)
  expect before == (totals.climb, totals.descent)
  for threshold in [5e-324, 3e-17, 6e-17, 1e-16, 0.1, 0.2, 0.3, 0.5, 0.7, F64.infinity()] {
    (climb, descent) = climbed(path, threshold)
    expect 0.0 <= climb <= before.0 and 0.0 <= descent <= before.1
    expect (climb - descent).is_near(totals.climb - totals.descent, 1e-14)
    before = (climb, descent)
  }
}
