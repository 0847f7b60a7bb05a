// Walks a trail over a small hill that has an unsurveyed face, and measures a field on it.

import drape { Polygon, Surface, point, point3 }

fn main() {
  // Four corners and a summit, in meters. There's no triangle on the east side.
  vertices = [
    point3(0.0, 0.0, 0.0),
    point3(80.0, 0.0, 0.0),
    point3(80.0, 80.0, 0.0),
    point3(0.0, 80.0, 0.0),
    point3(40.0, 40.0, 30.0),
  ]

  hill = Surface(vertices, [[0, 1, 4], [2, 3, 4], [3, 0, 4]])

  trail = hill.drape_path([point(0.0, 20.0), point(60.0, 20.0), point(60.0, 80.0)])
  for part in trail.parts {
    match part {
      :piece(piece) =>
        Console.print("triangle {piece.triangle}: {piece.start.z} m to {piece.end.z} m")
      :gap(gap) => Console.print("no ground for {gap.length()} m")
    }
  }

  totals = trail.totals()
  Console.print("{totals.surface_length} m on foot, climbing {totals.climb} m")
  for stretch in trail.steeper_than(0.5) {
    Console.print("steep from {stretch.start_distance} m to {stretch.end_distance} m")
  }

  outline = [point(20.0, 20.0), point(60.0, 20.0), point(60.0, 60.0), point(20.0, 60.0)]
  areas = hill.drape_polygon(Polygon { outline }).areas()
  Console.print("the field has {areas.surface_area} m² of ground, and {areas.gap_area} m² unknown")
}
