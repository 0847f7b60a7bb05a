// A path's climb and descent, without the bumps that survey noise adds.

part of drape

// Both are 0 or more.
pub data Climb { climb: F64, descent: F64 }

// A threshold on height was negative or NaN.
pub data BadThreshold {}

BadThreshold is Shown {
  fn text(self) -> Text { "a threshold on height has to be 0 or more" }
}

// Adds up the rises and the falls between each run's start, its summits and hollows, and its end. A
// summit counts if, going each way, the ground drops more than the threshold below it before rising
// above it, and a hollow likewise.
pub fn DrapedPath.climb_without_bumps(self, threshold: F64) -> Climb fails BadThreshold {
  claim succeeds == (threshold >= 0.0)

  // Leaving out bumps never adds to the totals, and a threshold of 0 leaves out nothing.
  claim if succeeds {
    not result.climb > @totals().climb and not result.descent > @totals().descent
  }

  claim if succeeds and threshold == 0.0 {
    identical(result.climb, @totals().climb) and identical(result.descent, @totals().descent)
  }

  if not threshold >= 0.0 { fail BadThreshold {} }
  totals = @totals()
  if threshold == 0.0 {
    return Climb { climb: totals.climb, descent: totals.descent }
  }

  // In floats, leaving out a tiny bump could round a sum upward.
  var climb = Exact.of(0.0), descent = Exact.of(0.0)
  for line in @profile() {
    heights = without_bumps(line.map(sample => sample.height), threshold)
    for i in 1..heights.size {
      rise = change(heights[i - 1], heights[i])
      if rise.sign() > 0 { climb = climb.plus(rise) } else { descent = descent.minus(rise) }
    }
  }

  // The totals are added in floats, so they may be slightly under the exact sums.
  one = Exact.of(1.0)
  Climb {
    climb: min(climb.over(one), totals.climb),
    descent: min(descent.over(one), totals.descent),
  }
}

type Trend = unknown | rising | falling

// Returns the first height, the summits and hollows that count, and the last height.
fn without_bumps(heights: [F64], threshold: F64) -> List<F64> {
  require heights.size > 0

  // While the ground is rising, `high` is the summit so far, and it counts once the ground has
  // dropped far enough below it. Likewise `low`, while it's falling.
  var kept: List<F64> = [heights[0]]
  var trend = Trend.unknown, high = heights[0], low = heights[0]
  for height in heights {
    high = max(high, height)
    low = min(low, height)
    if trend != :falling and high - height > threshold {
      if trend == :rising { kept.push(high) }
      trend = :falling
      low = height
    } else if trend != :rising and height - low > threshold {
      if trend == :falling { kept.push(low) }
      trend = :rising
      high = height
    }
  }

  kept.push(heights[heights.size - 1])
  kept
}
