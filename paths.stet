// Lays a path on a surface.

part of drape

// The parts are in the order of travel, and each starts where the one before it ended. Only
// `drape_path` makes one.
pub type DrapedPath { pub readonly parts: List<Part> }
  // Stations rely on a path being whole, with no part cut off its start, skipped or out of order.
  claim @parts.first() is some(first) and first.start_distance() == 0.0
  claim every i in 1..@parts.size { are_joined(@parts[i - 1], @parts[i]) }

DrapedPath is Equal

// Why a path was refused. Its points are numbered from 0.
pub type PathProblem = out_of_range(point: Int) | no_length

PathProblem is Shown {
  fn text(self) -> Text {
    match self {
      :out_of_range(number) => "a coordinate of point {number} {out_of_range}"
      :no_length => "a path needs two different points"
    }
  }
}

// Lays the straight segments between the points on the ground, with a vertex at every edge that
// they cross. For a closed boundary, repeat the first point at the end.
pub fn Surface.drape_path(self, points: [Point]) -> DrapedPath fails PathProblem {
  claim succeeds == (points.all(p => p.is_in_range()) and points.any(p => p != points[0]))

  // The parts go from the first point to the last, by way of all the others, without a break.
  claim if succeeds { traces(result.parts, points, points.size - 1) }

  // Each piece is on the triangle that it names, and no gap is on a triangle that was found.
  claim if succeeds { @bears_out(result.parts, points) }

  if points.find_where(p => not p.is_in_range()) is some(number) {
    fail PathProblem.out_of_range(number)
  }

  var parts = List<Part>(), covered = ExactSum()
  for segment in 0..points.size - 1 {
    invariant if points.is_empty() { parts.is_empty() } else { traces(parts, points, segment) }

    line = Segment { start: points[segment], end: points[segment + 1] }
    if line.start != line.end { @drape_segment(line, segment, covered, edit parts) }
    covered.add(line.start.distance_to(line.end))
  }

  if parts.is_empty() { fail PathProblem.no_length }
  DrapedPath { parts }
}

// `covered` is the length of the segments before this one.
fn Surface.drape_segment(
  self,
  line: Segment,
  segment: Int,
  covered: ExactSum,
  edit parts: List<Part>,
) {
  proved require line.start.is_in_range()
  proved require if parts.last() is some(last) { last.end() == line.start }

  spec first = old parts.size

  claim parts.size > first and identical(parts[..first], old parts)
  claim if first == 0 { parts[0].start_distance() == 0.0 }
  claim parts[first].start() == line.start and identical(parts[parts.size - 1].end(), line.end)
  claim every i in first..parts.size { parts[i].segment() == segment }
  claim every i in first..parts.size { @carries(parts[i], line, follows_piece(parts, i)) }
  claim every i in max(first, 1)..parts.size { are_joined(parts[i - 1], parts[i]) }
  claim every i in first + 1..parts.size { identical(parts[i - 1].end(), parts[i].start()) }

  footings = @footings(line)
  marks = marks_of(line, footings)
  legs = legs_over(marks, footings)
  for done, leg in legs {
    invariant parts.size == first + done and identical(parts[..first], old parts)
    invariant if first == 0 and done > 0 { parts[0].start_distance() == 0.0 }
    invariant if done > 0 {
      parts[first].start() == line.start
        and identical(parts[parts.size - 1].end(), marks.spots[legs[done - 1].to].at)
    }

    invariant every i in first..parts.size { parts[i].segment() == segment }
    invariant every i in first..parts.size {
      parts[i].is_made_from(legs[i - first], marks.spots, @faces, line, follows_piece(parts, i))
    }

    invariant every i in max(first, 1)..parts.size { are_joined(parts[i - 1], parts[i]) }
    invariant every i in first + 1..parts.size { identical(parts[i - 1].end(), parts[i].start()) }

    from = marks.spots[leg.from]
    to = marks.spots[leg.to]
    start_distance = parts.last()?.end_distance() else 0.0
    end_distance = rounded_sum(covered, line.start.distance_to(to.at))
    triangle = leg.triangle else {
      parts.push(:gap(Gap { segment, start: from.at, end: to.at, start_distance, end_distance }))
      continue
    }

    // Pieces that meet have the very same vertex.
    face = @faces[triangle]
    start = if parts.last() is some(:piece(before)) { before.end } else { face.lift(from) }
    end = face.lift(to)
    slope = face.slope_along(line)
    parts.push(:piece(Piece { triangle, segment, start, end, start_distance, end_distance, slope }))
  }

  prove every i in first..parts.size { @carries(parts[i], line, follows_piece(parts, i)) } by {
    leg_is_carried(self, parts[i], line, i - first, follows_piece(parts, i))
  }
}

fn rounded_sum(sum: ExactSum, more: F64) -> F64 {
  var total = copy sum
  total.add(more)
  total.value()
}

fn marks_of(line: Segment, footings: [Footing]) -> Marks {
  var spots = List<Spot>()
  for footing in footings { spots.extend([footing.contact.from, footing.contact.to]) }
  Marks(line, spots)
}

fn Footing.span(self, marks: Marks) -> Span {
  from = marks.number_of(@contact.from)
  Span { from, to: marks.number_of(@contact.to), triangle: @triangle }
}

// The sort is stable, so a shared edge goes to the triangle that was given first.
fn legs_over(marks: Marks, footings: [Footing]) -> List<Leg> {
  claim result.size > 0 and result[0].from == 0 and result[result.size - 1].to == marks.last()
  claim every i in 1..result.size { result[i - 1].to == result[i].from }
  claim every leg in result { is_grounded(leg, marks, footings) }

  var spans = footings.map(footing => footing.span(marks))
  spans.retain(span => span.from < span.to)
  spans.sort_by(span => span.from)
  walk(spans, marks.last())
}

fn DrapedPath.length(self) -> F64 { @parts[@parts.size - 1].end_distance() }

// A length that rounding may explain. It grows with the coordinates, as their rounding does.
fn DrapedPath.hair(self) -> F64 {
  claim identical(result, hair_of(@parts)) and not result < 0.0

  end = @parts[@parts.size - 1].end()
  1e-12 * max(@length(), max(end.x.abs(), end.y.abs()))
}

pub fn DrapedPath.pieces(self) -> List<Piece> { pieces_of(@parts) }

pub fn DrapedPath.gaps(self) -> List<Gap> {
  @parts.filter_map(part => if part is :gap(gap) { gap } else { none })
}

// The unbroken runs of ground, in order.
fn DrapedPath.ground(self) -> List<Run> { runs_where(@parts, part => part is :piece(_)) }

fn DrapedPath.pieces_in(self, run: Run) -> List<Piece> { pieces_of(@parts[run.first..run.end]) }
