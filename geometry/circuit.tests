import random
import ./plan { Point }

// A random walk on a lattice, which crosses itself and often passes through the origin.
fn any_edges(seed: Int) -> List<Segment> {
  var rng = random.new(seed), corners = List<Point>(), x = 0, y = 0
  for _ in 0..rng.between(3, 300) {
    x = (x + rng.between(-2, 2)).clamp(-9, 9)
    y = (y + rng.between(-2, 2)).clamp(-9, 9)
    corners.push(Point { x: F64(x), y: F64(y) })
  }

  List.filled_by(corners.size, i => Segment {
    start: corners[i],
    end: corners[(i + 1) % corners.size],
  })
}

// Counts the edges that pass due west of a place, as if it were slightly to the north.
fn winding(edges: [Segment], place: Point) -> Int {
  edges.sum(edge => {
    if (edge.start.y > place.y) == (edge.end.y > place.y) { return 0 }
    southward = if edge.start.y > place.y { 1 } else { -1 }
    if edge.side_of(place) == southward { southward } else { 0 }
  })
}

test "shortcuts change neither the edges near a place nor the winding around it" (seed: Int) {
  edges = any_edges(seed)
  circuit = Circuit(edges)
  for n in 0..81 {
    place = Point { x: 1.5 * F64(n % 9 - 4), y: 1.5 * F64(n / 9 - 4) }
    spot = Bounds.at(place)
    seen = circuit.seen_from(bounds => bounds.overlaps(spot))
    expect winding(seen, place) == winding(edges, place)
    expect seen.filter(edge => Bounds.around(edge).overlaps(spot))
      == edges.filter(edge => Bounds.around(edge).overlaps(spot))
  }
}
