# Reviews

## 2027-01-08, of 1dd8cab
Two bugs were found. Everything was run through a caller that isn't committed. Ground that's given as (x, height) pairs is a strip, as in the ticket for stations.

### Bugs
**1. A long trail's table lists its end twice.**
- Input: ground (0, 0) (6000, 60), from y = 0 to y = 8000. The path is a straight 10 km with a point every 10 cm: `point(F64(6 * i) / 100.0, F64(8 * i) / 100.0)` for i from 0 to 100,000. Call `stations_every(20.0)`.
- Right answer: 501 rows, of which the last is at (6000, 8000). The true length of those very F64s is 10,000 to fifteen digits, so the ticket leaves out the multiple 10,000, and the table "repeats none" (rule 11). The same line drawn with two points gives 501 rows.
- What it did: 502 rows. The last two are at 10000 and 10000.000000016717, so the crew gets two stakes at one spot, with a grade between them.
- A zigzag of 100,000 points did the same, and so did a straight line and a staircase of a million. The paths of 10,000 points that I tried were right.

**2. A square plot takes minutes over patchy ground that a slanting road crosses.**
- Input: for i and j from 0 to 899, the cell from (i, j) to (i + 1, j + 1) is two flat triangles if i and j are both multiples of 3, or if |i - j| < 3. That's 188,388 triangles, in islands and a road. Call `drape_polygon` on the square from (0.5, 0.5) to (897.5, 897.5).
- Right answer: a second or two. It takes 1.2 s with no road, and 1.3 s if the road runs north (|i - 450| < 3). README.md says that the time grows about in step with the size for many islands, and this is none of the slow cases that it lists.
- What it did: 283 s, with areas that add up. Grids of 300 and 600 cells a side took 11 s and 87 s. A grid of 800 a side, with the same road and a random fifth of its other triangles, was stopped after 100 s.

### For the owner to decide
Each of these follows README.md or NOTES.md, but could hurt a user.
1. **At survey coordinates, even a short table can list its end twice.** The path (500010, 4100000.1) (500010, 4100030.2) (500019.9, 4100030.2) is 40 m as typed. At spacing 20 its rows are at 0, 20, 40 and 40.000000000116415. Coordinates that large don't hold such a length to twelve digits, so mending bug 1 won't cure this. Should the rule allow for their size?
2. **A path's own length can be refused as a distance.** The first 1,001 points of bug 1 make 100 m, and `station_at(100.0)` fails with `BadDistance`. The plan length plus the gap length, from `totals`, was past the end on 28% of my random paths. Should a hair past the end count as the end?
3. **A path along the ground's rim can lose every height.** Take the triangle (0, 0, 0) (100, 0, 0) (100, 30, 3). The path (0, 0) (33, 9.9) (100, 30) is 104 m of gap, and no row has a height, not even at the triangle's corners. With (11, 3.3) as its middle point, it's all on ground.
4. **A stake on the rim can have no height.** On ground (0, 0) (10, 1), the path (10, 5) (20, 5) has none at 0, though `height_at` gives 1. That's an open question in NOTES.md. On ground (0, 0) (0.3, 1), the path (0, 5) (0.5, 5) at spacing 0.1 has none in its row for 0.3.
5. **A decimal corner on another triangle's edge leaves a crack, or is refused.** Take flat ground with the triangles (0, 0) (10, 0) (10, 3), then (0, 0) P (0, 3), then P (10, 3) (0, 3). If P is (3, 0.9), the path (5, 0) (5, 3) has a gap of length 0, and at spacing 1 its row at 2 has no grade. If P is (1, 0.3), the surface is refused as an overlap.
6. **On an even ramp with decimal heights, the steepest window may not be the first.** Ground that rises 100, 100.6, 101.2 and so on to 103, every 20 m, has its steepest 10 m from 20, and its steepest 30 m from 0. A 120 m ramp that rises 0.6 every 12 m from 100.1 has four stretches over 5% for 10 m, unless there's an allowance, as README.md warns.

### What else was tried, and found right
- 22,000 paths through the corners of decimal grids, with holes and at survey coordinates: stations' positions, which rows have heights and grades, the grades' values, and stretches' totals. No distance went back.
- 40,000 decimal strips, against a model in exact fractions: windows, stretches and climb without bumps. They differed only on ties and on grades exactly at the limit, as in item 6.
- 20,000 accepted polygons, some with holes, on decimal grids: the areas add up, and 1,300 of them were compared with exact clipping.
- An empty surface, a distance of -0, and the largest and smallest spacings.
- Times for a fan of 20,000 triangles, for grids with 30% to 80% of their triangles missing, and for every kind of answer on a 510 km spiral over a million triangles.

### What's called proved
Two slips were planted in a copy, and all 73 claims were still proved: ending a run of ground at every level piece, and multiplying by the window's length where the allowance should be divided by it. So finding the runs, and what counts as a steep window, are only tested. The claims about a table take the path's reported length as given, which is how bug 1 gets past them.

## 2027-01-08, second review, of 31e1e5a
One slow case was found, and no wrong answer. The code hasn't changed since the review above, so its two bugs stand. Everything was run through a caller that isn't committed, which added the package with `stet add`.

### Bugs
**1. A square plot takes minutes over patchy ground with a ring road, though nothing slants.** This may be bug 2 above by another way in, so try any cure for that on these inputs too.
- Input: for i and j from 0 to 899, the cell from (i, j) to (i + 1, j + 1) is two triangles if i and j are both multiples of 3, or if max(|i - 450|, |j - 450|) = 445. That's islands and a square ring road. The height at (i, j) is i × j mod 7. Call `drape_polygon` on the square from (0.5, 0.5) to (897.5, 897.5).
- Right answer: about a second. It takes 0.7 s with no road, and 0.8 s if the road lacks just the cell (5, 451). README.md says that the time grows about in step with the size for many islands, and this is none of its slow cases.
- What it did: 327 s, for 187,118 patches and two gaps whose areas add up. It took 81 s with 225 in place of 445.
- The fast case of bug 2 above, with the road running north, takes 115 s once the ground and the plot are both turned by (x, y) → (0.8x - 0.6y, 0.6x + 0.8y). Turned but with no road, it takes 0.7 s.

### For the owner to decide
Each of these follows README.md or NOTES.md, but could hurt a user.
1. **A level trail can be reported as 300% steep, where it passes the toe of a bank.** Take a fan of seven triangles around (10, 3.3, 0), out to (0, 0, 0) (20, 0, 0) (20, 20, 0) (15, 20, 0) (10, 20, 15) (5, 20, 0) (0, 20, 0). As typed, the path (0, 3.2) (20, 3.4) goes through the toe and is level all the way. But `totals().steepest` is 3.009, and `steeper_than(0.1)` gives a stretch of length 0. The plot (0, 0) (20, 0) (20, 3.4) (0, 3.2) likewise gets two patches of slope 3.13 and area 0. README.md warns of tiny pieces, but not that they can fail a trail. Windows aren't misled.
2. **A path that's made from some of another's parts gets a wrong table, with no warning.** `DrapedPath` is public data, and a `Stretch` gives `first` and `end`, so this is a natural way to stake out one stretch. On ground (0, 0) (20, 0) (40, 5) (60, 5), take the stretch that's over 0.1, and build `DrapedPath { parts: copy trail.parts[2..4] }`. At spacing 10, its rows at 0, 10 and 20 are all at (20, 5) with height 0, and the last two of those have grade 0.25. README.md only says that the proofs assume distances from 0. Should such a path be refused, or impossible to build?
3. **A corner midway along an edge, at the midway height, can be refused.** Take the triangle (0, 0, 100.1) (10, 0, 100.3) (5, -5, 100), and north of it two that meet along (5, 0, 100.2) (5, 5, 100). The surface fails with `two_heights` at (5, 0). Of the 190 pairs of heights from 100.0 to 101.9 in tenths, 32 have a decimal midpoint that isn't the F64 that's required. So tiles of two resolutions that were saved as text will seldom join.
4. **A bump that's exactly at the threshold counts or not by its elevation.** At threshold 0.3, the heights 100.1, 100.4, 100.1 give a climb of 0.3, and 100.2, 100.5, 100.2 give 0. Such ties are common in a survey that's rounded to tenths. README.md's warning about decimal heights only covers limits on slope.
5. **A ramp that's exactly one window long may not be judged.** On ground (6.4, 0) (16.4, 5), a window of 10 gives no steepest window and no stretch, whatever the allowance. The run is listed as too short, at 9.999999999999998.

### What else was tried, and found right
- 2,588 irregular surfaces with holes, in decimals and at survey coordinates, against a model in exact fractions. Shapes went through corners and along edges, and the package's own vertices, patches and gaps were then draped again.
  - 31,000 paths matched to the last bit in their triangles, vertices and heights. Their stretches held every sampled steep window.
  - 45,000 accepted polygons matched in each triangle's plan area, in its surface area where the slope is under 1,000, and in the gaps' area. About 1% of those that were passed back were refused, as README.md says they may be.
- 1,500 small surfaces with paths and polygons, with zeros changed to -0 at random. All that changed was which spot a `tangled` refusal names.
- README.md's three examples print what it says.
- Times for spirals, nested rings of ground, checkerboards of ground and of holes, a coast of 300,000 points, a viewshed, slanting vineyard rows, graded and stretched grids, a stray vertex at (0, 0), an edge with 150,000 corners on it, 405,000 separate triangles and 950 laps of a track. None took over about 7 s.
