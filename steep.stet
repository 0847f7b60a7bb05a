// The stretches where a path's pieces are steeper than a limit.

part of drape

// A run of steep pieces, which are `parts[first..end]` of its path.
pub data Stretch { first: Int, end: Int, start_distance: F64, end_distance: F64, totals: Totals }

// A limit on slope was negative or NaN.
pub data BadLimit {}

BadLimit is Shown {
  fn text(self) -> Text { "a limit on slope has to be 0 or more" }
}

// Returns the stretches where the path rises or falls more steeply than the limit, in order. A gap
// ends a stretch, and so does a piece that's exactly at the limit. A stretch that's a hair long or
// less over the ground is left out.
pub fn DrapedPath.steeper_than(self, limit: F64) -> List<Stretch> fails BadLimit {
  claim succeeds == (limit >= 0.0)

  // Each is a whole run of steep pieces, and is over a hair long.
  claim if succeeds {
    every stretch in result {
      is_steep_run(@parts, stretch.first, stretch.end, limit)
        and is_long(@parts, stretch.first, stretch.end)
    }
  }

  // Every such run is reported.
  claim if succeeds {
    every first in 0..@parts.size {
      every end in 0..=@parts.size {
        if is_steep_run(@parts, first, end, limit) and is_long(@parts, first, end) {
          any stretch in result { stretch.first == first and stretch.end == end }
        }
      }
    }
  }

  // They're in order, and no two overlap or could be joined.
  claim if succeeds {
    every i in 1..result.size { result[i - 1].end < result[i].first }
  }

  if not limit >= 0.0 { fail BadLimit {} }
  runs = runs_where(@parts, part => part is :piece(piece) and piece.slope.abs() > limit)
  prove every run in runs { is_steep_run(@parts, run.first, run.end, limit) }

  hair = @hair()
  stretches = runs.map(run => Stretch {
    first: run.first,
    end: run.end,
    start_distance: @parts[run.first].start_distance(),
    end_distance: @parts[run.end - 1].end_distance(),
    totals: totals_of(@parts[run.first..run.end], hair),
  })

  stretches.filter(stretch => stretch.totals.surface_length > hair)
}
