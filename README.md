# drape

A Stet package that lays flat paths and polygons onto a triangulated height surface. It adds a vertex at every crease, and reports climb, slope, and true length and area. Where there's no ground it reports a gap, which has no heights.

Add it to a program with `stet add PATH/TO/drape local/drape`.

```stet
import local/drape { Polygon, Surface, point, point3 }

fn main() {
  // A ramp that rises 30 m in 40 m, made of two triangles.
  vertices = [
    point3(0.0, 0.0, 0.0),
    point3(40.0, 0.0, 30.0),
    point3(40.0, 40.0, 30.0),
    point3(0.0, 40.0, 0.0),
  ]

  ramp = Surface(vertices, [[0, 1, 2], [0, 2, 3]])

  // This trail runs 10 m past the top.
  trail = ramp.drape_path([point(0.0, 20.0), point(50.0, 20.0)])
  totals = trail.totals()
  Console.print("{trail.pieces().size} pieces, {totals.surface_length} m")  // 2 pieces, 50 m
  Console.print("{totals.gap_length} m unknown")  // 10 m unknown
  for stretch in trail.steeper_than(0.1) {
    Console.print("steep until {stretch.end_distance} m")  // steep until 40 m
  }

  plot = Polygon { outline: [point(0.0, 0.0), point(20.0, 0.0), point(0.0, 20.0)] }
  Console.print("{ramp.drape_polygon(plot).areas().surface_area} m²")  // 250 m²
}
```

demo/main.stet is a longer example.

| Call | What it returns |
|-|-|
| `Surface(vertices, triangles)` | The ground. It may have holes and islands, and triangles may turn either way. It fails if triangles overlap, have no area from above, or give one position two heights. |
| `surface.height_at(point)` | The height, or none. |
| `surface.drape_path(points)` | A path whose `parts` are pieces and gaps, in the order of travel. A piece has its triangle's number, two 3D ends and a slope. |
| `path.pieces()`, `path.gaps()` | Just one kind of part. |
| `path.totals()` | Plan length, surface length, gap length, climb, descent and the steepest slope. |
| `path.profile()` | Heights by distance, as one line for each unbroken run of ground. |
| `path.steeper_than(limit)` | The stretches that rise or fall more steeply than the limit, each with its own totals. |
| `surface.drape_polygon(polygon)` | A field of 3D `patches`, each in one triangle, and flat `gaps`. The polygon may be concave and have holes, and so may they. It fails if rings cross or run along each other. |
| `field.areas()` | Plan area, surface area and gap area. |
| `field.steeper_than(limit)` | The patches whose triangles are steeper than the limit. |

All three axes have the same unit, so project longitudes and latitudes first. A slope is rise over run: 0.1 is a 10% grade. Coordinates have to be within ±1e100, which keeps areas from overflowing.

## Exactness
There's no tolerance to set. Which triangle a stretch is on is decided exactly, for the F64s that you pass, and each coordinate that comes out is the nearest F64 to the true one. So:
- A rounded vertex may be a hair off its edge.
- A line that misses a corner by a hair has a tiny piece there, whose ends may round to the same point. Use a piece's `slope`, and don't divide its rise by its length. Likewise, a sliver of a patch or a gap may round to no area.
- A crack in the surface is a gap, however thin it is.

## What's proved, and what's tested
Proved, for calls that return:
- Given where each triangle's ground starts and ends along a segment, the walk's steps make up that segment exactly, in order, and with no part twice, even on a shared edge. Each step is within the triangle that it names, and a gap has no ground under any of it. Finding where the ground starts and ends, and turning steps into coordinates, are only tested.
- A path's steep stretches hold every piece whose slope is over the limit and nothing else, and no two overlap or could be joined. A polygon's steep patches are just those whose slope is over the limit. A limit is refused only if it's negative or NaN. The slopes themselves, and a stretch's distances and totals, are only tested.

Everything else is tested:
- Paths' vertices are compared, to the last bit, with a model in whole-number fractions, on random terrain with holes.
- Polygons are compared with plain geometry, by the area on each triangle and by what covers sample points.
- Refusals, totals and profiles have examples, and overlaps and crossed rings have random tests too.

Indexes and whole-number arithmetic that aren't proved safe are checked at run time, and so is that each outline closes.

## Speed
bench/main.stet measured these on one core, with 2 million triangles, in about 600 MB:

| Job | Time |
|-|-|
| Checking and indexing the surface | 2.3 s |
| A path of a million points | 2.8 s |
| A polygon of 100,000 points, over 1.3 million triangles | 2.7 s |

A triangle that a polygon cuts costs more if many of the polygon's edges are in line with it, so one with 40,000 holes took 17 s. Long, thin, slanting triangles also slow each search.
