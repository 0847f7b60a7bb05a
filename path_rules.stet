// The words that `drape_path`'s claims use. They take the geometry as given: which triangles a
// segment touches, the order of its marks, and a face's heights and slopes. That's only tested.

part of drape

// Whether the parts make up a path as far as its point numbered `reached`.
spec fn traces(parts: [Part], points: [Point], reached: Int) -> Bool {
  last = parts.last() else return stands_still(points, 0, reached)
  parts[0].leaves(points, 0)
    and (every i in 1..parts.size { parts[i].follows(parts[i - 1], points) })
    and last.arrives(points)
    and stands_still(points, last.segment() + 1, reached)
}

spec fn Part.follows(self, before: Part, points: [Point]) -> Bool {
  are_joined(before, self)
    and if @segment() == before.segment() {
      identical(before.end(), @start())
    } else {
      before.arrives(points) and @leaves(points, before.segment() + 1)
    }
}

// The distance runs on from one part to the next, and pieces that meet have the very same vertex.
spec fn are_joined(before: Part, after: Part) -> Bool {
  identical(before.end_distance(), after.start_distance())
    and if before is :piece(one) and after is :piece(other) { identical(one.end, other.start) }
}

// Whether a part starts the first segment that has any length, from the point numbered `from` on.
spec fn Part.leaves(self, points: [Point], from: Int) -> Bool {
  stands_still(points, from, @segment())
    and @start() == points[@segment()]
    and points.get(@segment() + 1) is some(next)
    and next != @start()
}

// Whether a part ends its segment.
spec fn Part.arrives(self, points: [Point]) -> Bool { points.get(@segment() + 1) == @end() }

// Whether the points numbered from..=to are all the same.
spec fn stands_still(points: [Point], from: Int, to: Int) -> Bool {
  0 <= from <= to < points.size and every i in from..=to { points[i] == points[from] }
}

// Whether each part is true to the ground along the segment that it names.
spec fn Surface.bears_out(self, parts: [Part], points: [Point]) -> Bool {
  every i, part in parts {
    points.get(part.segment()) is some(start)
      and points.get(part.segment() + 1) is some(end)
      and @carries(part, Segment { start, end }, follows_piece(parts, i))
  }
}

spec fn follows_piece(parts: [Part], number: Int) -> Bool {
  parts.get(number - 1) is some(:piece(_))
}

// Whether a part is a leg between two of its segment's marks, and is true to the ground there.
spec fn Surface.carries(self, part: Part, line: Segment, shares_start: Bool) -> Bool {
  opaque
  if not (marks_of(line, @footings(line)) returns _) { return false }
  footings = @footings(line)
  marks = marks_of(line, footings)
  if not (legs_over(marks, footings) returns _) { return false }
  any leg in legs_over(marks, footings) {
    is_grounded(leg, marks, footings)
      and part.is_made_from(leg, marks.spots, @faces, line, shares_start)
  }
}

// A leg goes forward, and lies wholly on the triangle that it names, or else on none at all.
spec fn is_grounded(leg: Leg, marks: Marks, footings: [Footing]) -> Bool {
  opaque
  if not 0 <= leg.from < leg.to <= marks.last() { return false }
  if leg.triangle is none {
    return every footing in footings {
      footing.span(marks) returns _
        and min(footing.span(marks).to, leg.to) <= max(footing.span(marks).from, leg.from)
    }
  }

  any footing in footings {
    footing.span(marks) returns _
      and footing.triangle == leg.triangle
      and footing.span(marks).from <= leg.from
      and leg.to <= footing.span(marks).to
  }
}

// Whether a part has a leg's ends, and the heights and the slope of any triangle that the leg is
// on.
spec fn Part.is_made_from(
  self,
  leg: Leg,
  spots: [Spot],
  faces: [Face],
  line: Segment,
  shares_start: Bool,
) -> Bool {
  opaque
  from = spots.get(leg.from) else return false
  to = spots.get(leg.to) else return false
  if not is_same(@start(), from.at) or not is_same(@end(), to.at) { return false }
  :piece(piece) = self else return leg.triangle is none
  face = faces.get(piece.triangle) else return false
  piece.triangle == leg.triangle
    and (shares_start or is_lifted(piece.start, face, from))
    and is_lifted(piece.end, face, to)
    and face.slope_along(line) returns _
    and identical(piece.slope, face.slope_along(line))
}

spec fn is_lifted(vertex: Point3, face: Face, spot: Spot) -> Bool {
  face.lift(spot) returns _ and identical(vertex, face.lift(spot))
}

// A repeated point may have -0 for 0, and the prover can't tell that a crossing is never NaN.
spec fn is_same(a: Point, b: Point) -> Bool { a == b or identical(a, b) }

// A path's hair is 1e-12 times the largest of its length and its last point's x and y, ignoring
// sign.
spec fn hair_of(parts: [Part]) -> F64 {
  last = parts.last() else return 0.0
  1e-12 * max(last.end_distance(), max(last.end().x.abs(), last.end().y.abs()))
}

// Tells the prover which leg `carries` should pick.
proof fn leg_is_carried(surface: Surface, part: Part, line: Segment, leg: Int, shares_start: Bool) {
  spec footings = surface.footings(line)
  spec marks = marks_of(line, footings)
  spec legs = legs_over(marks, footings)

  require legs_over(marks, footings) returns _, 0 <= leg < legs.size
  require part.is_made_from(legs[leg], marks.spots, surface.faces, line, shares_start)

  claim surface.carries(part, line, shares_start)
}
