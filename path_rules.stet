// The words that `drape_path`'s claims use.

part of drape

// Whether the parts make up a path as far as its point numbered `reached`.
spec fn traces(parts: [Part], points: [Point], reached: Int) -> Bool {
  last = parts.last() else return stands_still(points, 0, reached)
  parts[0].leaves(points, 0)
    and (every i in 1..parts.size { parts[i].follows(parts[i - 1], points) })
    and last.arrives(points)
    and stands_still(points, last.segment() + 1, reached)
}

spec fn Part.follows(self, before: Part, points: [Point]) -> Bool {
  are_joined(before, self)
    and if @segment() == before.segment() {
      identical(before.end(), @start())
    } else {
      before.arrives(points) and @leaves(points, before.segment() + 1)
    }
}

// The distance runs on from one part to the next, and pieces that meet have the very same vertex.
spec fn are_joined(before: Part, after: Part) -> Bool {
  identical(before.end_distance(), after.start_distance())
    and if before is :piece(one) and after is :piece(other) { identical(one.end, other.start) }
}

// Whether a part starts the first segment that has any length, from the point numbered `from` on.
spec fn Part.leaves(self, points: [Point], from: Int) -> Bool {
  stands_still(points, from, @segment())
    and @start() == points[@segment()]
    and points.get(@segment() + 1) is some(next)
    and next != @start()
}

// Whether a part ends its segment.
spec fn Part.arrives(self, points: [Point]) -> Bool { points.get(@segment() + 1) == @end() }

// Whether the points numbered from..=to are all the same.
spec fn stands_still(points: [Point], from: Int, to: Int) -> Bool {
  0 <= from <= to < points.size and every i in from..=to { points[i] == points[from] }
}

spec fn Part.segment(self) -> Int {
  match self {
    :piece(piece) => piece.segment
    :gap(gap) => gap.segment
  }
}

spec fn Part.start(self) -> Point {
  match self {
    :piece(piece) => piece.start.plan()
    :gap(gap) => gap.start
  }
}

spec fn Part.end(self) -> Point {
  match self {
    :piece(piece) => piece.end.plan()
    :gap(gap) => gap.end
  }
}
