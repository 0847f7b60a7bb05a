// The ground that shapes are laid on.

part of drape

// Triangles with one height for each position. They may leave holes, and needn't be connected.
pub type Surface {
  faces: List<Face>,
  face_tree: Tree,

  // Where the ground ends. Each segment has none on its left, and they only meet end to end.
  rim: List<Segment>,
  rim_tree: Tree,
}

// Why a surface was refused. Vertices and triangles are numbered from 0, in the order given.
pub type SurfaceProblem =
  | no_such_vertex(triangle: Int, vertex: Int)
  | out_of_range(vertex: Int)
  | no_area(triangle: Int)
  | overlap(triangle: Int, other: Int)
  | two_heights(triangle: Int, other: Int, at: Point)

SurfaceProblem is Shown {
  fn text(self) -> Text {
    match self {
      :no_such_vertex(triangle, vertex) => "triangle {triangle} names a missing vertex, {vertex}"
      :out_of_range(vertex) => "a coordinate of vertex {vertex} {out_of_range}"
      :no_area(triangle) => "triangle {triangle} has no area, seen from above"
      :overlap(triangle, other) => "triangles {triangle} and {other} overlap, seen from above"
      :two_heights(triangle, other, at) => {
        "triangles {triangle} and {other} have different heights at ({at.x}, {at.y})"
      }
    }
  }
}

// Each triangle is three positions in `vertices`, in either order of turning. A vertex that no
// triangle uses is ignored, so it may hold a NaN or another sign of missing data. Triangles that
// touch needn't share their vertices, but have to agree on the height there.
pub fn Surface.new(vertices: [Point3], triangles: [[Int; 3]]) -> Surface fails SurfaceProblem {
  // A piece or a patch names a face, so each face has to be the caller's triangle of that number.
  claim if succeeds {
    result.faces.size == triangles.size
      and every i, face in result.faces { has_corners(face, triangles[i], vertices) }
  }

  claim if succeeds { corners_agree(result.faces) }

  var faces = List<Face>()
  for triangle, corners in triangles {
    for vertex in corners {
      corner = vertices.get(vertex) else fail SurfaceProblem.no_such_vertex(triangle, vertex)
      if not corner.is_in_range() { fail SurfaceProblem.out_of_range(vertex) }
    }

    [a, b, c] = corners
    face = Face.of(vertices[a], vertices[b], vertices[c])
    faces.push(face else fail SurfaceProblem.no_area(triangle))
  }

  face_tree = Tree(faces.map(face => face.bounds()))
  var surface = Surface { faces, face_tree, rim: [], rim_tree: Tree([]) }
  open = open_edges(surface.faces)
  for edge in open { surface.check_open_edge(edge) }

  surface.rim = open.flat_map(edge => surface.rim_along(edge))
  surface.rim_tree = Tree(surface.rim.map(line => Bounds.around(line)))
  surface
}

spec fn has_corners(face: Face, corners: [Int; 3], vertices: [Point3]) -> Bool {
  a = vertices.get(corners[0]) else return false
  b = vertices.get(corners[1]) else return false
  c = vertices.get(corners[2]) else return false
  identical(face.corners, [a, b, c]) or identical(face.corners, [a, c, b])
}

// Corners that are at one position have one height.
spec fn corners_agree(faces: [Face]) -> Bool {
  every one in faces {
    every other in faces {
      every a in one.corners {
        every b in other.corners {
          if a.x == b.x and a.y == b.y { a.z == b.z }
        }
      }
    }
  }
}

// Returns none where there's no ground. A triangle's edges and corners count as ground.
pub fn Surface.height_at(self, position: Point) -> F64? {
  // A height is never invented.
  claim if result is some(height) {
    any face in @faces {
      face.covers(position) and identical(height, face.height_at(Spot.of(position)))
    }
  }

  if not position.is_in_range() { return none }
  nearby = @face_tree.search(bounds => bounds.overlaps(Bounds.at(position)))
  triangle = try nearby.filter(triangle => @faces[triangle].covers(position)).min()
  @faces[triangle].height_at(Spot.of(position))
}

// The part of a segment that's on one triangle.
data Footing { triangle: Int, contact: Contact }

// Returns every triangle that a segment touches, in the order that they were given.
fn Surface.footings(self, line: Segment) -> List<Footing> {
  claim result.is_sorted_by(footing => footing.triangle)
  claim every footing in result {
    0 <= footing.triangle < @faces.size
      and @faces[footing.triangle].contact(line) is some(contact)
      and identical(contact, footing.contact)
  }

  nearby = @face_tree.search(bounds => bounds.meets(line)).sorted()
  nearby.filter_map(triangle => Footing { triangle, contact: try @faces[triangle].contact(line) })
}

// An edge that no other triangle has in reverse. Its own triangle is on its left.
data OpenEdge { triangle: Int, line: Segment }

// A position that's a corner of some face, and the first triangle that had it.
data Corner { number: Int, triangle: Int, z: F64 }

// One triangle's use of an edge. Every use of that edge has the same key.
data EdgeUse { key: Int, triangle: Int, number: u8, is_rising: Bool }

fn open_edges(faces: [Face]) -> List<OpenEdge> fails SurfaceProblem {
  claim if succeeds { corners_agree(faces) }

  var edge_uses = list_edge_uses(faces), open = List<OpenEdge>()
  edge_uses.sort_by_int(use => use.key)
  for group in edge_uses.chunks_by(use => use.key) {
    if group is [one, other] and one.is_rising != other.is_rising { continue }
    for use in group {
      open.push(OpenEdge { triangle: use.triangle, line: faces[use.triangle].edge(use.number) })
    }
  }

  open
}

// Matches corners by their positions, and fails if two at one position have different heights.
fn list_edge_uses(faces: [Face]) -> List<EdgeUse> fails SurfaceProblem {
  claim if succeeds { corners_agree(faces) }

  // An edge's key has its two corners' numbers as its digits, in a base that no number can reach.
  // There are the most corners if no two faces share one.
  most_corners = 3 * faces.size

  var corners = Map<(u64, u64), Corner>(), edge_uses = List<EdgeUse>()
  for triangle, face in faces {
    var numbers = [0, 0, 0]
    for i, vertex in face.corners {
      invariant every t in 0..triangle {
        every c in 0..3 { is_listed(faces[t].corners[c], corners) }
      }

      invariant every c in 0..i { is_listed(face.corners[c], corners) }

      if_new = Corner { number: corners.size, triangle, z: vertex.z }
      corner = corners.get_or_insert(position_key(vertex), if_new)
      if corner.z != vertex.z {
        fail SurfaceProblem.two_heights(corner.triangle, triangle, vertex.plan())
      }

      numbers[i] = corner.number
    }

    for i, from in numbers {
      to = numbers[(i + 1) % 3]
      key = min(from, to) * most_corners + max(from, to)
      edge_uses.push(EdgeUse { key, triangle, number: u8(i), is_rising: from < to })
    }
  }

  edge_uses
}

// Adding zero turns -0 into 0, so that they have the same bits.
fn position_key(vertex: Point3) -> (u64, u64) { ((vertex.x + 0.0).bits(), (vertex.y + 0.0).bits()) }

spec fn is_listed(vertex: Point3, corners: Map<(u64, u64), Corner>) -> Bool {
  corners.get(position_key(vertex)) is some(corner) and corner.z == vertex.z
}

proof fn listed_corners_agree(a: Point3, b: Point3, corners: Map<(u64, u64), Corner>) {
  about is_listed(a, corners), is_listed(b, corners)

  require is_listed(a, corners), is_listed(b, corners), a.x == b.x, a.y == b.y

  claim a.z == b.z

  prove identical(a.x + 0.0, b.x + 0.0)
  prove identical(a.y + 0.0, b.y + 0.0)
}

// Only open edges need this check. Crossing a shared edge leaves one triangle and enters another,
// so wherever the ground is two deep, that area ends at an open edge. And a corner that touches
// the middle of a shared edge would overlap one of its triangles.
fn Surface.check_open_edge(self, edge: OpenEdge) fails SurfaceProblem {
  for footing in @footings(edge.line) {
    Footing { triangle: other, contact } = footing
    if other == edge.triangle { continue }
    (first, second) = (min(edge.triangle, other), max(edge.triangle, other))
    if contact.has_face_on_left and contact.has_length() {
      fail SurfaceProblem.overlap(first, second)
    }

    for spot in [contact.from, contact.to] {
      if @faces[first].height_at(spot) != @faces[second].height_at(spot) {
        fail SurfaceProblem.two_heights(first, second, spot.at)
      }
    }
  }
}

// An open edge may still have ground beyond it, where that side is divided differently. Triangles
// that don't overlap only meet at corners, so no end here has been rounded.
fn Surface.rim_along(self, edge: OpenEdge) -> List<Segment> {
  line = edge.line.reversed()
  strokes = bare_strokes(line, @footings(line))
  strokes.map(stroke => Segment { start: stroke.from.at, end: stroke.to.at })
}

// Returns the parts of a segment that have no ground on their left, cut wherever ground touches
// them.
fn bare_strokes(line: Segment, footings: [Footing]) -> List<Stroke> {
  marks = marks_of(line, footings)
  var strokes = List<Stroke>()
  for leg in legs_over(marks, footings.filter(footing => footing.contact.has_face_on_left)) {
    if leg.triangle is not none { continue }
    for number in leg.from..leg.to { strokes.push(marks.stroke(number)) }
  }

  strokes
}
