// Times windows, thresholds and stations on unbroken trails of a million pieces. It fails if an
// answer takes more than seconds, as it would if each window, summit or station were walked to.

import drape { DrapedPath, Piece, point3 }
import random

const pieces = 1_000_000

data TooSlow { what: Text, took: Duration }
data WrongSize { rows: Int }

// The pieces are made by hand, since draping them would take most of the time.
fn trail(height: fn(F64) -> F64) -> DrapedPath {
  vertices = List.filled_by(pieces + 1, i => point3(F64(i), 0.0, height(F64(i))))
  DrapedPath {
    parts: List.filled_by(pieces, triangle => {
      (start, end) = (vertices[triangle], vertices[triangle + 1])
      (start_distance, end_distance, slope) = (start.x, end.x, end.z - start.z)
      :piece(Piece { triangle, segment: 0, start, end, start_distance, end_distance, slope })
    }),
  }
}

fn time<E>(what: Str, answer: fn() -> Text fails E) {
  started = Clock.monotonic()
  found = answer()
  took = Clock.monotonic() - started
  Console.print("  {what}: {found} in {took.ms()} ms")
  if took > 10s { fail TooSlow { what, took } }
}

fn measure(name: Str, path: DrapedPath) {
  Console.print("{name}, {path.parts.size} pieces")
  for size in [0.01, 10.0, 500_000.0] {
    time("steepest {size} m", () => "grade {path.steepest_window(size)?.grade else 0.0}")
    time(
      "over 5% for {size} m",
      () => "{path.sustained_steeper_than(0.05, size).stretches.size} stretches",
    )
    time("bumps over {size} m", () => "climb {path.climb_without_bumps(size).climb}")
  }
}

fn measure_stations(path: DrapedPath) {
  length = F64(pieces)

  // The last of these is the most that a table may have.
  for count in [2, 1_000_000, 10_000_000] {
    time("a table of {count} rows", () => {
      rows = path.stations_every(length / F64(count - 1))
      if rows.size != count { fail WrongSize { rows: rows.size } }
      "last grade {rows.last()?.grade else panic("the trail has no gap")}"
    })
  }

  time("a million stations in no order", () => {
    var rng = random.new(2), total = 0.0
    for _ in 0..1_000_000 {
      total += path.station_at(length * rng.float()).height else panic("the trail has no gap")
    }

    "mean height {total / 1e6}"
  })
}

fn main() {
  var rng = random.new(1)
  hills = trail(x => 800.0 + 30.0 * (x / 400.0).sin() + 0.1 * rng.float())
  measure("noisy hills", hills)
  measure_stations(hills)
  measure("a dome, whose slope keeps falling", trail(x => x * (1.0 - x / F64(pieces))))
  measure("a growing zigzag", trail(x => x * x.floor_mod(2.0)))
}
