# Notes

## Open questions
- Should "exactly the original" hold of the printed numbers too? Most crossings have no exact F64. For now every decision is made on the exact values, and each output coordinate is the nearest F64 to the true one.
- Should a surface with a cliff or an overhang be usable? SPEC.md says "one height per position", so for now it's refused.

## Rules that must always hold
1. Seen from above, my pieces and gaps make up exactly the line or polygon that I drew, with nothing lost, added or doubled.
2. Every piece lies in the one triangle that it names, at that triangle's heights, so it never cuts through a hill.
3. A line that follows a shared edge appears only once.
4. Missing ground is never given a height, and ground that's there is never reported as missing.
5. I'm told of every stretch that's steeper than my limit, and of no other.
6. A surface that has two heights at one position is refused.
