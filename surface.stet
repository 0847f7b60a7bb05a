// The ground that shapes are laid on.

part of drape

// Triangles with one height for each position. They may leave holes, and needn't be connected.
pub type Surface { faces: List<Face>, tree: Tree }

// Why a surface was refused. Vertices and triangles are numbered from 0, in the order given.
pub type SurfaceProblem =
  | no_such_vertex(triangle: Int, vertex: Int)
  | out_of_range(vertex: Int)
  | no_area(triangle: Int)

SurfaceProblem is Shown {
  fn text(self) -> Text {
    match self {
      :no_such_vertex(triangle, vertex) => "triangle {triangle} names a missing vertex, {vertex}"
      :out_of_range(vertex) => "a coordinate of vertex {vertex} {out_of_range}"
      :no_area(triangle) => "triangle {triangle} has no area, seen from above"
    }
  }
}

// Each triangle is three positions in `vertices`, in either order of turning. A vertex that no
// triangle uses is ignored, so it may hold a NaN or another mark for missing data.
pub fn Surface.new(vertices: [Point3], triangles: [[Int; 3]]) -> Surface fails SurfaceProblem {
  var faces = List<Face>()
  for triangle, corners in triangles {
    for vertex in corners {
      corner = vertices.get(vertex) else fail SurfaceProblem.no_such_vertex(triangle, vertex)
      if not corner.is_in_range() { fail SurfaceProblem.out_of_range(vertex) }
    }

    [a, b, c] = corners
    face = Face.of(vertices[a], vertices[b], vertices[c])
    faces.push(face else fail SurfaceProblem.no_area(triangle))
  }

  tree = Tree(faces.map(face => face.bounds()))
  Surface { faces, tree }
}

// Returns none where there's no ground. A triangle's edges and corners count as ground.
pub fn Surface.height_at(self, position: Point) -> F64? {
  if not position.is_in_range() { return none }
  nearby = @tree.search(bounds => bounds.overlaps(Bounds.at(position)))
  triangle = try nearby.filter(triangle => @faces[triangle].covers(position)).min()
  @faces[triangle].height_at(Spot.of(position))
}
