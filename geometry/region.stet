// A polygon that has been checked, and can say which parts of a segment are inside it.

import ./area { twice_area }
import ./bounds { Bounds }
import ./circuit { Circuit }
import ./plan { Point, Segment }
import ./spot { Marks, Spot, Stroke }
import ./tree { Place, Tree }

// Each edge has the inside on its left and the outside on its right.
pub type Region {
  pub readonly edges: List<Segment>,
  edge_tree: Tree,

  // The same edges, ring by ring.
  circuits: List<Circuit>,
  circuit_tree: Tree,
}

// The rings don't mark out one inside and one outside.
pub data Tangled { near: Point }

// A stroke, and how many times the rings wind around the area on each side of it.
pub data Flanks { stroke: Stroke, left: Int, right: Int }

// Where a segment meets an edge, and what that adds to the winding on each side of the segment.
data Meeting { spot: Spot, left: Int, right: Int }

// The first ring is the outline and the rest are holes. Each may turn either way, and has at least
// three points, none of which is the same as the next. Rings may touch at single points.
pub fn Region.new(rings: [List<Point>]) -> Region fails Tangled {
  var ring_edges = List<List<Segment>>()
  for number, ring in rings { ring_edges.push(edges_of(ring, is_hole: number > 0)) }
  whole = index_rings(ring_edges)

  // Edges are cut where a corner touches them, so that rings only ever meet end to end.
  var cut_rings = List<List<Segment>>()
  for ring, edges in ring_edges {
    var cut_edges = List<Segment>(), touched = List<Segment>()
    for number, edge in edges {
      touching = whole.edges_touching(edge)
      check_contacts(edge, touching)

      // An edge that only touches its two neighbors has the same windings as the one before it.
      if number > 0 and touching.size == 3 {
        cut_edges.push(edge)
        continue
      }

      if touching.size > 3 { touched.push(edge) }
      for Flanks { stroke, left, right } in whole.flanks(edge) {
        if left != 1 or right != 0 { fail Tangled { near: stroke.from.at } }
        cut_edges.push(Segment { start: stroke.from.at, end: stroke.to.at })
      }
    }

    if rings.size > 1 and not touched.is_empty() { check_alone(edges, touched, is_hole: ring > 0) }
    cut_rings.push(cut_edges)
  }

  if cut_rings == ring_edges { whole } else { index_rings(cut_rings) }
}

// The windings alone would allow three edges to cross at one spot, or to run along one line, since
// two of them cancel out. `touching` has the edge itself too.
fn check_contacts(edge: Segment, touching: [Segment]) fails Tangled {
  itself = touching.find(edge)
  for number, other in touching {
    if number == itself { continue }
    if other.crosses(edge) { fail Tangled { near: Spot.crossing(edge, other).at } }
    if edge.start_of_overlap(other) is some(near) { fail Tangled { near } }
  }
}

// A ring that crosses itself at a corner has a lobe that turns the wrong way, which another ring
// can hide in the total winding. Its own winding can only change on an edge that something touches.
fn check_alone(edges: [Segment], touched: [Segment], is_hole: Bool) fails Tangled {
  alone = index_rings([edges.list()])
  expected = if is_hole { 0 } else { 1 }
  for edge in touched {
    for Flanks { stroke, left, .. } in alone.flanks(edge) {
      if left != expected { fail Tangled { near: stroke.from.at } }
    }
  }
}

// Builds the indexes that a region is searched by. It doesn't check the rings.
fn index_rings(rings: [List<Segment>]) -> Region {
  edges = rings.flatten()
  edge_tree = Tree(edges.map(edge => Bounds.around(edge)))
  circuits = rings.map(ring => Circuit(ring))
  circuit_tree = Tree(circuits.map(circuit => circuit.bounds()))
  Region { edges, edge_tree, circuits, circuit_tree }
}

// An outline's edges run counterclockwise, and a hole's run clockwise.
fn edges_of(ring: [Point], is_hole: Bool) -> List<Segment> {
  edges = List.filled_by(ring.size, i => Segment { start: ring[i], end: ring[(i + 1) % ring.size] })
  is_clockwise = twice_area(ring).sign() < 0
  if is_clockwise == is_hole { edges } else { edges.reversed().map(edge => edge.reversed()) }
}

fn Region.edges_touching(self, line: Segment) -> List<Segment> {
  nearby = @edge_tree.search(bounds => bounds.meets(line)).map(number => @edges[number])
  nearby.filter(edge => not edge.is_clear_of(line))
}

// Returns the edges that are near a place, and enough others to give the same winding there.
fn Region.seen_from(self, is_near: fn(Bounds) -> Bool) -> List<Segment> {
  @circuit_tree.search(is_near).flat_map(number => @circuits[number].seen_from(is_near))
}

// Cuts a segment wherever it meets an edge, and says what's on each side of each stroke.
pub fn Region.flanks(self, line: Segment) -> List<Flanks> {
  // Both windings are 0 far behind the segment. Each side is followed as if the line were moved
  // slightly that way, so a corner that's on the line counts as being on its other side.
  var left = 0, right = 0, meetings = List<Meeting>()
  for edge in @seen_from(bounds => bounds.meets(line)) {
    from = line.side_of(edge.start)
    to = line.side_of(edge.end)
    inward = (from - to).sign()
    if inward == 0 or edge.side_of(line.end) * inward <= 0 { continue }

    left_change = if from > 0 or to > 0 { inward } else { 0 }
    right_change = if from < 0 or to < 0 { inward } else { 0 }
    if edge.side_of(line.start) * inward >= 0 {
      left += left_change
      right += right_change
    } else {
      spot = Spot.crossing(line, edge)
      meetings.push(Meeting { spot, left: left_change, right: right_change })
    }
  }

  marks = Marks(line, meetings.map(meeting => meeting.spot))
  var changes = List.filled(marks.last(), (0, 0)), flanks = List<Flanks>()
  for meeting in meetings {
    edit change = changes[marks.number_of(meeting.spot)]
    change = (change.0 + meeting.left, change.1 + meeting.right)
  }

  for number, (left_change, right_change) in changes {
    left += left_change
    right += right_change
    flanks.push(Flanks { stroke: marks.stroke(number), left, right })
  }

  flanks
}

// Returns the parts of a segment that have the inside on both sides.
pub fn Region.strokes_within(self, line: Segment) -> List<Stroke> {
  @flanks(line)
    .filter(flanks => flanks.left == 1 and flanks.right == 1)
    .map(flanks => flanks.stroke)
}

// A rectangle is on the border if any edge touches it.
pub fn Region.place_of(self, area: Bounds) -> Place {
  if @edge_tree.has_any(bounds => bounds.overlaps(area), edge => area.meets(@edges[edge])) {
    return :border
  }

  if @surrounds(Point { x: area.west, y: area.south }) { :inside } else { :outside }
}

// Counts the edges due west of a point, which mustn't be on one.
fn Region.surrounds(self, point: Point) -> Bool {
  crossed = @seen_from(bounds => bounds.overlaps(Bounds.at(point))).count(edge => {
    starts_north = edge.start.y > point.y
    starts_north != (edge.end.y > point.y) and starts_north == (edge.side_of(point) > 0)
  })

  crossed % 2 == 1
}
