// Finds the unbroken runs in a list, such as of ground or of steep pieces.

// The items numbered first..end.
pub data Run { first: Int, end: Int }

// Returns the longest runs of items that pass a test, in order.
pub fn runs_where<T>(items: [T], passes: fn(T) -> Bool) -> List<Run> {
  claim every at, item in items {
    passes(item) == any run in result { run.first <= at < run.end }
  }

  claim every run in result { 0 <= run.first < run.end <= items.size }
  claim every j in 0..result.size {
    every i in 0..j { result[i].end < result[j].first }
  }

  var runs = List<Run>(), first = 0
  for at, item in items {
    invariant 0 <= first <= at
    invariant every run in runs { 0 <= run.first < run.end < first }

    if not passes(item) {
      if first < at { runs.push(Run { first, end: at }) }
      first = at + 1
    }
  }

  if first < items.size { runs.push(Run { first, end: items.size }) }
  runs
}
