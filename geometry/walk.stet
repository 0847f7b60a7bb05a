// Walks a segment from triangle to triangle. Positions along it are the numbers of its marks,
// so nothing here can be upset by rounding.

// A triangle is under the segment from one mark to another.
pub data Span { from: Int, to: Int, triangle: Int }

// One step of the walk, which is on a triangle or across a gap.
pub data Leg { from: Int, to: Int, triangle: Int? }

// Goes from mark 0 to the last one. Where several triangles are under the segment, as on a
// shared edge, it stays on the earliest in the list until that one ends.
pub fn walk(spans: [Span], last: Int) -> List<Leg> {
  require last > 0
  require every span in spans { 0 <= span.from < span.to <= last }
  require spans.is_sorted_by(span => span.from)

  // The legs make up the whole segment, and no part of it twice.
  claim result.size > 0 and result[0].from == 0 and result[result.size - 1].to == last
  claim is_chain(result)
  claim every leg in result { 0 <= leg.from and leg.to <= last }

  // No ground is invented, and none is overlooked.
  claim every leg in result { is_faithful(leg, spans) }

  var legs = List<Leg>(), reached = 0
  for at, span in spans {
    invariant every done in spans[..at] { done.to <= reached }

    if span.to <= reached { continue }
    if reached < span.from {
      legs.push(Leg { from: reached, to: span.from, triangle: none })
    }

    legs.push(Leg { from: max(reached, span.from), to: span.to, triangle: span.triangle })
    reached = span.to
  }

  if reached < last { legs.push(Leg { from: reached, to: last, triangle: none }) }
  legs
}

// Each leg moves forward, from where the one before it ended.
spec fn is_chain(legs: [Leg]) -> Bool {
  (every leg in legs { leg.from < leg.to })
    and every i in 1..legs.size { legs[i - 1].to == legs[i].from }
}

// A leg lies wholly on the triangle that it names, and a gap has no triangle under any of it.
spec fn is_faithful(leg: Leg, spans: [Span]) -> Bool {
  if leg.triangle is some(triangle) {
    any span in spans {
      span.triangle == triangle and span.from <= leg.from and leg.to <= span.to
    }
  } else {
    every span in spans { span.to <= leg.from or leg.to <= span.from }
  }
}
