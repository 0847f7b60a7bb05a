# Notes

## Open questions
- Should "exactly the original" hold of the printed numbers too? Most crossings have no exact F64. For now every decision is made on the exact values, and each output coordinate is the nearest F64 to the true one.
- Should a gap always be fit to drape again, as onto a second survey? For now even the thinnest is reported, and one whose rounded corners run together is refused as a polygon. That's common where a boundary was drawn along the ground's edge in decimals. The other choice is to drop or widen such slivers, which bends rule 1.
- Should a surface with a cliff or an overhang be usable? SPEC.md says "one height per position", so for now it's refused.
- Should a path keep its triangle past one of its own points, on a shared edge whose sides are divided differently? For now each segment chooses afresh, so it may change sides there. The edge still appears only once.
- Do thousands of long, thin, slanting triangles side by side, or of rings that touch at one point, have to be fast? For now they take quadratic time, since the index only has rectangles along the axes.

## Rules that must always hold
1. Seen from above, my pieces and gaps make up exactly the line or polygon that I drew, with nothing lost, added or doubled.
2. Every piece lies in the one triangle that it names, at that triangle's heights, so it never cuts through a hill.
3. A line that follows a shared edge appears only once.
4. Missing ground is never given a height, and ground that's there is never reported as missing.
5. I'm told of every stretch that's steeper than my limit, and of no other.
6. A surface that has two heights at one position is refused.

## Other rules
- A shared edge goes to the triangle that was given first, whichever way it's followed. If its two sides are divided differently, each segment stays on the triangle that it reached first until that one ends.
- A triangle's edges count as ground. A shape that only touches ground at a point gets no piece there, and a polygon that only borders a triangle gets no patch.
- A path that retraces itself gets pieces for each pass. A repeated point is skipped, and a path with no length is refused.
- A path's gap never turns a corner, so a bare stretch over several segments is several gaps.
- Distances are measured on the flat map, and go on across gaps. Climb and surface length leave gaps out.
- A slope that equals the limit isn't steep. The comparison uses the reported `slope`, which is the nearest F64 to the true one, so a rise of 6 in 100 equals a limit of 0.06.
- A steep climb and the steep descent after it are one stretch.
- A triangle's corner may lie on another's edge if it's exactly on it from above, and has the nearest F64 to that edge's height. A corner a hair inside is an overlap, and one a hair outside leaves a crack. Along such an edge, the two sides' heights may differ by that rounding, and pieces that meet share the first one's vertex. `height_at` uses the triangle that was given first.
- A polygon's rings may touch at points. A spike, a side that doubles back over itself, a ring with no area, and a hole that's even partly outside the outline or inside another hole are refused.
- A ring may pass through one of its own corners again, as long as it goes around each area at most once, and always the same way. So a bow tie is refused, whatever other rings are there.
- A patch or a gap may have an extra vertex on a straight side, where something touches it.
