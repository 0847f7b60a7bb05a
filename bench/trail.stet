// Times windows, thresholds and stations on unbroken trails of a million pieces. It fails if an
// answer takes more than seconds, as it would if each window, summit or station were walked to.

import drape { DrapedPath, Surface, point, point3 }
import random

const pieces = 1_000_000

data TooSlow { what: Text, took: Duration }
data WrongSize { rows: Int }

// The ground is one triangle, which rises so steeply to the north that a trail can go east a meter
// at a time, and reach any height by a step aside that's too small to add to its length.
fn trail(height: fn(F64) -> F64) -> DrapedPath {
  (far, aside) = (2.0 * F64(pieces), 1.0.ldexp(-80))
  corners = [
    point3(-far, -1.0, -1.0 / aside),
    point3(far, -1.0, -1.0 / aside),
    point3(0.0, 2.0, 2.0 / aside),
  ]
  points = List.filled_by(pieces + 1, i => point(F64(i), height(F64(i)) * aside))
  Surface(corners, [[0, 1, 2]]).drape_path(points)
}

fn time<E>(what: Str, answer: fn() -> Text fails E) {
  started = Clock.monotonic()
  found = answer()
  took = Clock.monotonic() - started
  Console.print("  {what}: {found} in {took.ms()} ms")
  if took > 10s { fail TooSlow { what, took } }
}

fn measure(name: Str, path: DrapedPath) {
  Console.print("{name}, {path.parts.size} pieces")
  for size in [0.01, 10.0, 500_000.0] {
    time("steepest {size} m", () => "grade {path.steepest_window(size)?.grade else 0.0}")
    time(
      "over 5% for {size} m",
      () => "{path.sustained_steeper_than(0.05, size).stretches.size} stretches",
    )
    time("bumps over {size} m", () => "climb {path.climb_without_bumps(size).climb}")
  }
}

fn measure_stations(path: DrapedPath) {
  length = F64(pieces)

  // The last of these is the most that a table may have.
  for count in [2, 1_000_000, 10_000_000] {
    time("a table of {count} rows", () => {
      rows = path.stations_every(length / F64(count - 1))
      if rows.size != count { fail WrongSize { rows: rows.size } }
      "last grade {rows.last()?.grade else panic("the trail has no gap")}"
    })
  }

  time("a million stations in no order", () => {
    var rng = random.new(2), total = 0.0
    for _ in 0..1_000_000 {
      total += path.station_at(length * rng.float()).height else panic("the trail has no gap")
    }

    "mean height {total / 1e6}"
  })
}

fn main() {
  var rng = random.new(1)
  hills = trail(x => 800.0 + 30.0 * (x / 400.0).sin() + 0.1 * rng.float())
  measure("noisy hills", hills)
  measure_stations(hills)
  measure("a dome, whose slope keeps falling", trail(x => x * (1.0 - x / F64(pieces))))
  measure("a growing zigzag", trail(x => x * x.floor_mod(2.0)))
}
