# Notes

## Open questions
None.

## Rules that must always hold
1. Seen from above, my pieces and gaps make up exactly the line or polygon that I drew, with nothing lost, added or doubled.
2. Every piece lies in the one triangle that it names, at that triangle's heights, so it never cuts through a hill.
3. A line that follows a shared edge appears only once.
4. Missing ground is never given a height, and ground that's there is never reported as missing.
5. I'm told of every stretch that's steeper than my limit and more than a hair long over the ground, and of no other.
6. A surface that has two heights at one position is refused.
7. Every steep window lies within a reported stretch, and stretches are made of nothing but steep windows.
8. Rounding may move a figure in its last digits, but never makes a window steep when none of its pieces is over the limit.
9. Nothing is measured across a gap, and ground that's too short to judge is never passed in silence.
10. At every threshold, climb less descent is the same, and a larger threshold never gives more climb.
11. Every station is on my path, at its distance, and the table skips none and repeats none.
12. A row and a single station at the same distance agree exactly.
13. The end's distance, and the totals' plan length plus gap length, are within a hair of my path's true length. README.md defines a hair.

## Other rules
- Every sliver of a gap is reported, even one whose rounded corners run together, and a surface with a cliff or an overhang is refused.
- A shared edge goes to the triangle that was given first, whichever way it's followed. If its two sides are divided differently, each segment stays on the triangle that it reached first until that one ends, and the next segment chooses afresh.
- A triangle's edges count as ground. A shape that only touches ground at a point gets no piece there, and a polygon that only borders a triangle gets no patch.
- A path that retraces itself gets pieces for each pass. A repeated point is skipped, and a path with no length is refused.
- A path's gap never turns a corner, so a bare stretch over several segments is several gaps.
- Distances are measured on the flat map, and go on across gaps. Climb and surface length leave gaps out.
- Totals measure each part along its segment, so they may differ a little from the sum of the parts' own lengths, which follow the rounded vertices.
- A slope that equals the limit isn't steep. The comparison uses the reported `slope`, which is the nearest F64 to the true one, so a rise of 6 in 100 equals a limit of 0.06.
- A stretch's length over the ground is its totals' `surface_length`, so pieces that are each under a hair long may make one together. A sliver of gap or of gentle ground still ends a stretch.
- A steep climb and the steep descent after it are one stretch.
- A triangle's corner may lie on another's edge if it's exactly on it from above, and has the nearest F64 to that edge's height. A corner that's inside, however slightly, is an overlap, and one that's outside leaves a crack. Along such an edge, the two sides' heights may differ by that rounding, and pieces that meet share the first one's vertex. `height_at` uses the triangle that was given first.
- A polygon's rings may touch at points. A spike, a side that doubles back over itself, a ring with no area, and a hole that's even partly outside the outline or inside another hole are refused.
- A ring may pass through one of its own corners again, as long as it goes around each area at most once, and always the same way. So a bow tie is refused, whatever other rings are there.
- A patch or a gap may have an extra vertex on a straight side, where something touches it.
- A window lies within one run of ground. It may start anywhere and turn corners, but never wraps from a closed path's end to its start. Even a crack too thin to show in the distances ends a run.
- Up and down count alike for the steepest window, and the first wins a tie. Grades that differ by no more than rounding can explain are a tie, as on a trail that comes back the way it went. Grades that are over 1e-9 apart never are.
- A window is steep if it rises or falls by more than the limit times its length, plus the allowance. With no allowance that compares the reported `grade` with the limit, so a rise of 29 in 100 equals a limit of 0.29.
- Steep windows that overlap or touch are one stretch, whether they rise or fall. Within a run, ends touch if the second is past the first by no more than 1e-12 of the first's distance.
- A sustained stretch is reported however short it is, as rule 7 asks. For its steepest slope, a piece that it ends partway along is only as long as the part that it has.
- If a piece is too short to show in the distances, a stretch that ends partway along it has all of it.
- A run is too short to judge if its end's distance less its start's, as reported, is under the window's length.
- A summit counts toward the climb if, each way within its run, the ground drops more than the threshold below it before rising above it, and a hollow likewise. A run's start and end always count. A threshold of 0 gives the totals' climb and descent to the last bit.
- A window's length has to be finite and over 0. A limit, an allowance or a threshold has to be 0 or more, and may be infinite. If several are wrong, the first argument's fault is the one reported.
- A station has a height just if a piece reaches its distance, as reported, so the two ends of a gap have the ground's. A station in a gap is still given, and still has its row. Where a path only touches ground at a point, a station has no height, though `height_at` gives one.
- If several pieces reach a station's distance, as on the two sides of a crack too thin to show in the distances, it's at the first place on them. But a path that ends on ground has its last station at its very end.
- A row's grade is its height less the row before's, over the difference in their distances. Rounding never takes it outside the slopes of the pieces between them, so within one piece it's that piece's `slope`. It has none if there's a gap between the two, however thin.
- A table always has a row at 0 and one at the end, even if the whole path is shorter than a hair.
- A spacing has to be finite and over 0, and may make ten million rows, counting both ends, but no more.
