# Notes

## Open questions
None.

## Rules that must always hold
1. Seen from above, my pieces and gaps make up exactly the line or polygon that I drew, with nothing lost, added or doubled. So a line that follows a shared edge appears only once.
2. Every piece lies in the one triangle that it names, at that triangle's heights, so it never cuts through a hill.
3. Missing ground is never given a height, and ground that's there is never reported as missing.
4. I'm told of every stretch that's steeper than my limit and more than a hair long over the ground, and of no other. README.md defines a hair.
5. A surface that has two heights at one position, as at a cliff or an overhang, is refused.
6. Every steep window lies within a reported sustained stretch, however short that is, and those stretches are made of nothing but steep windows.
7. Rounding may move a figure in its last digits, but never makes a window steep when none of its pieces is over the limit.
8. Nothing is measured across a gap, and ground that's too short to judge is never passed in silence.
9. At every threshold, climb less descent is the same, and a larger threshold never gives more climb.
10. Every station is on my path, at its distance, and the table skips none and repeats none. A row and a single station at the same distance agree exactly.
11. The end's distance, and the totals' plan length plus gap length, are within a hair of my path's true length.

## Other rules
### The ground
- A triangle's edges count as ground. But a shape that only touches ground at a point gets no piece or patch there, and a station there has no height, though `height_at` gives one. A polygon that only borders a triangle gets no patch.
- A triangle's corner may lie on another's edge if it's exactly on it from above, and has the nearest F64 to that edge's height. A corner that's inside, however slightly, is an overlap, and one that's outside leaves a crack. Along such an edge, the two sides' heights may differ by that rounding, and pieces that meet share the first one's vertex.
- A shared edge goes to the triangle that was given first, for `height_at` and for a path that follows it either way. If its two sides are divided differently, each segment stays on the triangle that it reached first until that one ends, and the next segment chooses afresh.
- A gap counts however thin it is, even if its rounded corners run together or it doesn't show in the distances. It's reported, it ends a run of ground and a stretch, and no row's grade is measured across it.

### Paths and their totals
- A path that retraces itself gets pieces for each pass. A repeated point is skipped.
- A path's gap never turns a corner, so bare ground under several segments is several gaps.
- Distances are measured on the flat map, and go on across gaps. Climb and surface length leave gaps out.
- Totals measure each part along its segment, so they may differ a little from the sum of the parts' own lengths, which follow the rounded vertices.
- A summit counts toward the climb without the bumps if, each way within its run, the ground drops more than the threshold below it before rising above it, and a hollow likewise. A run's start and end always count.

### Steep stretches and windows
- A slope or a grade that equals the limit isn't steep. The comparison uses the reported `slope`, or with no allowance the reported `grade`, so a rise of 6 in 100 equals a limit of 0.06, and one of 29 in 100 equals 0.29.
- Up and down count alike, so a steep climb and the steep descent that it meets are one stretch, whether they're made of pieces or of windows.
- A stretch's length over the ground is its totals' `surface_length`, so pieces that are each under a hair long may make one together. A sliver of gentle ground ends a stretch of steep pieces.
- A window may start anywhere and turn corners, but never wraps from a closed path's end to its start.
- Windows tie if their grades differ by no more than rounding can explain, as on a trail that comes back the way it went. Grades that are over 1e-9 apart never tie.
- Within a run, two steep windows touch if the second starts past the first's end by no more than 1e-12 of that end's distance.
- If a sustained stretch ends partway along a piece, that piece is only as long as the part that the stretch has, in deciding the stretch's steepest slope. But the stretch has all of a piece that's too short to show in the distances.
- A run is too short to judge if its end's distance less its start's, as reported, is under the window's length.
- A limit, an allowance or a threshold may be infinite. If several arguments are wrong, the first one's fault is reported.

### Stations
- If several pieces reach a station's distance, as on the two sides of a crack too thin to show in the distances, it's at the first place on them. But a path that ends on ground has its last station at its very end.
- A row's grade is its height less the row before's, over the difference in their distances. Within one piece it's that piece's `slope`.
- A table has a row at 0 and one at the end even if the whole path is shorter than a hair. Both count toward its ten million rows.

### Polygons
- A polygon's rings may touch at points. A spike, a side that doubles back over itself, a ring with no area, and a hole that's even partly outside the outline or inside another hole are refused.
- A ring may pass through one of its own corners again, as long as it goes around each area at most once, and always the same way. So a bow tie is refused, whatever other rings are there.
- A patch or a gap may have an extra vertex on a straight side, where something touches it.
