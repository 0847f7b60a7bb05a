# drape

A trail or a boundary that's drawn on a flat map cuts through hills if only its corners are given heights. This Stet package lays such paths and polygons onto a surface of triangles, and adds a vertex at every crease. It then tells you their true length or area, how much they climb, and where they're too steep. Where there's no ground it reports a gap, and never invents a height.

## Draping a trail and a plot
Add the package to your program with `stet add PATH/TO/drape local/drape`. Then make a `Surface` from your triangles, drape a shape on it, and ask the result for what you need. The comments here show what's printed.

```stet
import local/drape { Polygon, Surface, point, point3 }

fn main() {
  // A ramp that rises 30 m in 40 m, made of two triangles.
  vertices = [
    point3(0.0, 0.0, 0.0),
    point3(40.0, 0.0, 30.0),
    point3(40.0, 40.0, 30.0),
    point3(0.0, 40.0, 0.0),
  ]

  ramp = Surface(vertices, [[0, 1, 2], [0, 2, 3]])

  // This trail runs 10 m past the top.
  trail = ramp.drape_path([point(0.0, 20.0), point(50.0, 20.0)])
  totals = trail.totals()
  Console.print("{trail.pieces().size} pieces, {totals.surface_length} m")  // 2 pieces, 50 m
  Console.print("{totals.gap_length} m unknown")  // 10 m unknown
  for stretch in trail.steeper_than(0.1) {
    Console.print("steep until {stretch.end_distance} m")  // steep until 40 m
  }

  plot = Polygon { outline: [point(0.0, 0.0), point(20.0, 0.0), point(0.0, 20.0)] }
  Console.print("{ramp.drape_polygon(plot).areas().surface_area} m²")  // 250 m²
}
```

A draped path is made of *parts*. Each is either a *piece*, which lies in one triangle, or a *gap*, which has no ground under it. A draped polygon is likewise made of *patches* and gaps. demo/main.stet is a longer example.

All three axes have the same unit, so project longitudes and latitudes first. A slope is rise over run, so 0.1 is a 10% grade. Coordinates have to be within ±1e100, which keeps areas from overflowing.

## The calls
| Call | What it does |
|-|-|
| `Surface(vertices, triangles)` | It makes the ground, which may have holes and islands. Triangles may turn either way. It fails if they overlap, have no area from above, or give one position two heights. |
| `surface.height_at(point)` | It gives the height, or none where there's no ground. |
| `surface.drape_path(points)` | It gives a path whose `parts` are in the order of travel. You can read them, but can't change them or make a path from them. A piece has its triangle's number, two 3D ends and a slope. It fails if the path has no length. |
| `path.pieces()`, `path.gaps()` | Each gives just one kind of part. |
| `path.totals()` | It gives the plan length, surface length, gap length, climb, descent and steepest slope. |
| `path.profile()` | It gives heights by distance, as one line for each unbroken run of ground. |
| `path.steeper_than(limit)` | It gives the stretches that rise or fall more steeply than the limit, each with its own totals. It leaves out [slivers](#slivers-and-the-hair). |
| `path.steepest_window(length)` | It gives the two distances and the grade of the steepest window of that length, up or down, or none if no window fits. The first wins a tie. |
| `path.sustained_steeper_than(limit, window, allowance)` | It gives the `stretches` that steep windows make up, each with its two distances, its two 3D ends, its totals and its steepest window. With them come the runs of ground that are `too_short` to judge. The allowance is 0 if you leave it out. |
| `path.climb_without_bumps(threshold)` | It gives the climb and descent, counting just the summits and hollows that stand out by more than the threshold on both sides. |
| `path.station_at(distance)` | It gives the station there, with its distance, its position on the map and its height, which is none in a gap. |
| `path.stations_every(spacing)` | It gives a row for the station at 0, at each multiple of the spacing and at the end. Each has the grade from the row before, unless it's the first or there's a gap between them. |
| `surface.drape_polygon(polygon)` | It gives a field of 3D `patches`, each in one triangle, and flat `gaps`. The polygon may be concave and have holes, and so may they. It fails if rings cross or run along each other. |
| `field.areas()` | It gives the plan area, surface area and gap area. |
| `field.steeper_than(limit)` | It gives the patches whose triangles are steeper than the limit. |

NOTES.md has the finer rules, such as which triangle gets a shared edge.

## Grade over a distance, and climb without the bumps
On a noisy survey, single pieces are often steep, and every bump adds to the climb. For a standard such as "no more than 10% over any 10 m", judge windows instead. A window is any part of the path of one length on the flat map, within one unbroken run of ground. Its grade is its end's height less its start's, over that length.

```stet
import local/drape { Surface, point, point3 }

fn main() {
  // A strip of ground with a 50 cm bump, and then a 25% slope.
  heights = [(0.0, 0.0), (4.0, 0.0), (5.0, 0.5), (6.0, 0.0), (20.0, 0.0), (40.0, 5.0), (60.0, 5.0)]
  vertices = heights.flat_map(((x, z)) => [point3(x, 0.0, z), point3(x, 10.0, z)])
  strip = Surface(vertices, List.filled_by(vertices.size - 2, i => [i, i + 1, i + 2]))
  trail = strip.drape_path([point(0.0, 5.0), point(60.0, 5.0)])

  if trail.steepest_window(10.0) is some(window) {
    Console.print("{window.grade} from {window.start_distance} m")  // 0.25 from 20 m
  }

  // No more than 10% over any 10 m, allowing 25 cm for survey error.
  found = trail.sustained_steeper_than(0.1, window: 10.0, allowance: 0.25)
  for stretch in found.stretches {
    Console.print("{stretch.start_distance} m to {stretch.end_distance} m")  // 15 m to 45 m
  }

  // A trail with no stretches has only passed if there are none of these either.
  for run in found.too_short {
    Console.print("can't judge {run.start_distance} m to {run.end_distance} m")
  }

  climb = trail.climb_without_bumps(1.0).climb
  Console.print("{climb} m, not {trail.totals().climb} m")  // 5 m, not 5.5 m
}
```

A window is steep if it rises or falls by more than the limit times its length, plus the allowance. Steep windows that overlap or touch make one stretch. A window's length has to be finite and over 0, and the other numbers can't be negative or NaN. A bad one fails with `BadWindow`, `BadLimit`, `BadAllowance` or `BadThreshold`.

## Stations for staking out
A station is a place on the path, at a distance that's measured on the flat map. The spacing runs on around corners and across gaps. To stake out one stretch, ask the whole path for the stations from the stretch's `start_distance` to its `end_distance`.

```stet
import local/drape { Surface, point, point3 }

fn shown(figure: F64?) -> Text { figure.map(x => x.to_fixed(2)) else "-" }

fn main() {
  // A strip of ground with a 25% slope. The trail turns a corner, and runs off the side.
  heights = [(0.0, 0.0), (20.0, 0.0), (40.0, 5.0), (60.0, 5.0)]
  vertices = heights.flat_map(((x, z)) => [point3(x, 0.0, z), point3(x, 20.0, z)])
  strip = Surface(vertices, List.filled_by(vertices.size - 2, i => [i, i + 1, i + 2]))
  trail = strip.drape_path([point(0.0, 5.0), point(50.0, 5.0), point(50.0, 25.0)])

  Console.print("distance       x       y  height   grade")
  for row in trail.stations_every(20.0) {
    at = row.station
    figures: List<F64?> = [at.distance, at.position.x, at.position.y, at.height, row.grade]
    Console.print(figures.map(figure => shown(figure).pad_start(8)).join(""))
  }

  // Where is the steepest 10 m on the map?
  if trail.steepest_window(10.0) is some(window) {
    start = trail.station_at(window.start_distance).position
    Console.print("steepest from ({start.x}, {start.y})")
  }
}
```

```text
distance       x       y  height   grade
    0.00    0.00    5.00    0.00       -
   20.00   20.00    5.00    0.00    0.00
   40.00   40.00    5.00    5.00    0.25
   60.00   50.00   15.00    5.00    0.00
   70.00   50.00   25.00       -       -
steepest from (20, 5)
```

**A station in a gap has its row but no height, and no grade is measured across a gap,** even one that falls between two rows which both have heights. A gap's two ends count as ground, where a piece meets them.

The path's end is at its last part's `end_distance`. A distance that's negative, NaN or over a hair past the end fails with `BadDistance`. A *hair* is a tiny allowance for rounding, which the next section defines. A spacing that isn't finite and over 0, or would make over ten million rows, fails with `BadSpacing`. Each failure holds the number that was refused.

## Rounding and its limits
There's no tolerance to set. Which triangle a piece or a patch is on is decided exactly, for the F64s that you pass, and each coordinate and slope that comes out is the nearest F64 to the true one. So:
- A rounded vertex may be just off its edge, so where the ground ends, `height_at` may find none under it.
- A line that just misses a corner has a tiny piece there, whose ends may round to the same point. Use a piece's `slope`, and don't divide its rise by its length. Likewise, a sliver of a patch or a gap may round to no area, and `drape_polygon` may refuse such a gap if you pass it back. A large gap with a very thin tail may also be refused.
- Areas are those of the rounded vertices, to nine digits however thin the shape is, and are never negative.
- A crack in the surface is a gap, however thin it is.

Windows and sustained stretches are worked out from those rounded pieces, so their figures may be off in the last digits. That never makes a window steep when none of its pieces is over the limit. Grades that differ only by rounding count as a tie, and stretches whose ends agree to twelve digits count as touching.

Stations also come from the rounded pieces, and may be off in their last digits. A row's grade is never outside the slopes of the pieces that it spans, however close the two rows are.

### Slivers and the hair
**A path's hair is 1e-12 times the largest of its length and its last point's x and y,** ignoring sign. That's about 4 microns at survey coordinates. It never moves a piece or a patch, and only matters in these ways:
- The end's distance, and the totals' plan length plus gap length, are within a hair of the true length, even with a million points.
- A distance that's past the end by a hair or less gives the end's station, as the table's last row has it. So you can pass the totals' plan length plus gap length to `station_at`.
- A table leaves out a multiple that's short of the end by a hair or less, so that the end is listed once. The row at 0 always stays.
- A trail that just misses a corner, as one that's typed in decimals often does, has a sliver on the triangle beside it. So `path.steeper_than` leaves out a stretch that's a hair long or less over the ground. A wall is still steep however thin it is, since it's long over the ground.
- In any totals, a piece that short is never the steepest slope, unless all of their pieces are that short.

### Decimals that F64s don't hold
An F64 can't hold most decimals, such as 0.1, so the package gets numbers that are slightly off from those that you typed. That shows wherever you meant something to be exactly on an edge or exactly at a limit.
- **A path along the ground's rim may be all gap.** On the triangle (0, 0) (100, 0) (100, 30), the path (0, 0) (33, 9.9) (100, 30) is just off the ground all the way.
- **A corner on another triangle's edge may leave a crack or be refused.** On the edge from (0, 0) to (10, 3), a corner at (3, 0.9) leaves a crack, and one at (1, 0.3) is an overlap.
- **A midway corner at the midway height may do the same.** Halfway between the heights 100.1 and 100.3, a corner at 100.2 fails with `two_heights`. So tiles of two resolutions that were saved as text will seldom join.
- **A plot's steep patches may have no area.** A plot whose side just misses the toe of a bank gets slivers of the bank, and `field.steeper_than` reports them.
- **A ramp that was built to the limit may be just over it.** As F64s, 100.1 and 100.7 are slightly more than 0.6 apart, so 12 m between them is over 5%. For sustained stretches, a small allowance such as 0.001 cures that.
- **A bump that's exactly at the threshold may count or not.** At a threshold of 0.3, the heights 100.1, 100.4, 100.1 give a climb of 0.3, but 100.2, 100.5, 100.2 give none.
- **On an even ramp, the steepest window may not be the first.** Ground that rises from 100 by 0.6 every 20 m, up to 103, has its steepest 10 m from the 20 m point.
- **A run that's exactly one window long may be listed as too short.** Ground from x = 6.4 to x = 16.4 is 9.999999999999998 long, so no window of 10 fits in it.

## What's proved, and what's only tested
The proofs are about calls that return. They cover the logic, and take these three things as given, which are only tested:
- **The geometry is right.** That means the exact arithmetic, which side of a line a point is on, the order of crossings, the search for nearby triangles, and how a height, a slope or a distance is worked out.
- **A path's distances never go back, and end at its true length.** The proofs about stations assume that they never go back, and take the last part's `end_distance` as the end.
- **Each unbroken run of ground starts and ends in the right place.** Windows, `too_short`, `profile` and the climb without bumps all depend on that.

### The surface
It's proved that:
- A surface that's accepted has just your triangles, by your numbers, and its corners at one position have one height.
- A height from `height_at` is that of a triangle which was found to cover the position.

It's only tested that a sound surface is accepted, that an overlap or a wrong height in the middle of an edge is refused, and that `height_at` never misses ground.

### Paths
It's proved that:
- A path is refused just if a point is out of range or it has no two different points.
- Its parts run from your first point to your last, through all the others in order, with no break. Each names its segment.
- Its distances start at 0, and each part starts at the distance where the one before it ended. Pieces that meet share a vertex.
- The ground that was found under a segment is covered once, even on a shared edge, and no gap is on it.
- A piece is within the triangle that it names, and has that triangle's slope and heights, though it may take its first height from the piece before.

Finding the triangles under a segment, and where it enters and leaves each, is only tested. So is which one gets a shared edge. It's also only tested that the vertices between your points are on the line and in order, and so that nothing is doubled.

### Totals, steep stretches and climb
It's proved that:
- The totals' steepest slope is the greatest of the pieces whose `surface_length` is over a hair, or of all the pieces if none is that long.
- A path's steep stretches are just the whole runs of pieces whose slopes are over the limit, less those whose totals make them a hair long or less. They're in order, and no two overlap.
- The climb and descent without the bumps are capped at those of `totals`, and equal them at a threshold of 0.
- A limit or a threshold is refused just if it's negative or NaN.

The profile, and all lengths, climbs and descents, are only tested. That includes a stretch's distances and totals, and the length that a piece or a stretch is judged by. It's also only tested which summits and hollows count, that climb less descent stays the same up to rounding, and that a larger threshold never gives more climb.

### Windows and sustained stretches
It's proved that:
- A call fails just if a window's length isn't finite and over 0, or a limit or an allowance is negative or NaN.
- Of the runs of ground that were found, `too_short` has just those that are shorter than the window.
- A path with no piece over the limit has no sustained stretch.

It's only tested that steep ground is reported at all: that the stretches hold every steep window and nothing else, and never cross a gap. So are the allowance, a stretch's ends, totals and steepest window, and which failure is given. All that `steepest_window` returns is only tested too, including ties and when it gives none.

### Stations
It's proved that:
- A distance is refused just if it's negative, over a hair past the end, or NaN. The station has that distance, or the end's if that's less.
- A station has a height just if a piece reaches its distance.
- A spacing is refused just if it isn't finite and over 0, or would make over ten million rows.
- A table has a row at 0, at each multiple that's over a hair short of the end, and at the end, and has no others.
- Each row's station is exactly that of `station_at`. The first row has no grade, and no grade crosses a gap.

A station's position and height are only tested, and so it's only tested that it's on your path. That no station is repeated is only tested too, since it needs the end's distance to be within a hair of the true length. So are the grades' values, that a row with no gap since the row before has a grade, and that a crack too thin to show in the distances stops a grade when a row is right on it.

### Polygons
It's proved that:
- Patches are in the order of their triangles. Each has its triangle's slope, and every vertex has that triangle's height for its position before rounding.
- The steep patches are just those whose slope is over the limit. A limit is refused just if it's negative or NaN.

It's only tested that patches stay inside their triangles, that they and the gaps make up the polygon, and that gaps have no ground. The areas, and which polygons are refused, are only tested too.

### How it's tested
Besides examples, the tests compare the package with independent models, on random terrain with holes:
- Paths' vertices and single heights match whole-number fractions to the last bit, and each piece has to be on the triangle that NOTES.md gives it.
- Patches and gaps match plain geometry, to a tolerance, by their areas, slopes and heights, and by what covers sample points.
- Slopes are the nearest F64s to a model's in big integers, and thin shapes' areas match whole numbers to nine digits.
- Exact models say which surfaces and polygons are valid, and the package has to accept just those.
- Totals, stretches and profiles are worked out again from a path's parts.
- Windows and sustained stretches match a whole-number model on strips of ground, and are checked against sampled windows elsewhere. Climb without the bumps matches a model that looks both ways from every vertex of a strip.
- On decimal grids, at 0 and at survey coordinates, lengths and a table's rows match the route that was drawn. test/lengths.sh checks the lengths for a million points, and for a million parts that just miss corners.
- A trail on a 0.3 m grid is as steep as the same one in whole numbers, unless rounding takes it off the ground.
- Stations match a model that paces out the route as it was drawn, and takes heights from the triangles' corners.

These use coordinates on or near a small lattice, some at very large and small scales. Slopes aside, coordinates of wildly mixed sizes only get looser checks, such as that the parts add up, and so do large surfaces.

Some things are checked at run time: the indexes and whole-number arithmetic that aren't proved safe, that the walk's input is in order and in range, and that each outline closes and each hole has an outline.

## Speed
bench/main.stet measured these times on one core, with 2 million triangles, in about 600 MB:

| Job | Time |
|-|-|
| Checking and indexing the surface | 1.5 s |
| A path of a million points | 3.4 s |
| A polygon of 100,000 points, over 1.3 million triangles | 2.6 s |

On a path of a million pieces, the steepest window, the sustained stretches and the climb without the bumps each take about half a second or less, whatever the window or the threshold. A table of a million rows takes about 0.2 s, and a million single stations in no order about 1.2 s. The largest table takes about 1 s and 600 MB. test/trail.sh times them all.

test/growth.sh checks that the time grows about in step with the size, for long corridors and for many holes or islands. A square plot over 180,000 triangles of islands takes about 1 s, or 2 s if roads divide the gap between them, and test/roads.sh checks that for several networks of roads. These cases are known to take quadratic time:
- Thousands of long, thin triangles or edges that lie side by side at a slant to the axes. A path of 10,000 points over 20,000 such triangles took 8 s.
- Thousands of rings that touch at one point. 4,000 holes around a hub took 9 s.
- Asking again and again for the station at a distance that thousands of gaps in a row share, because each is too short to show in the distances. A table isn't slowed by them.
