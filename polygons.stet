// Clips a polygon to the faces beneath it.

part of drape

// An area on the flat map. A ring's last point joins its first, which needn't be repeated.
pub data Polygon { outline: List<Point>, holes: List<List<Point>> = [] }

// A connected part of a polygon, inside one triangle. Seen from above, its outline runs
// counterclockwise and its holes run clockwise. Its slope is the triangle's, straight uphill.
pub data Patch { triangle: Int, outline: List<Point3>, holes: List<List<Point3>>, slope: F64 }

// The patches are in the order of their triangles. Each gap is a connected part of the polygon that
// has no ground under it, and its rings turn as a patch's do.
pub data DrapedPolygon { patches: List<Patch>, gaps: List<Polygon> }

// Why a polygon was refused. Ring 0 is the outline, and the holes follow it.
pub type PolygonProblem =
  | out_of_range(ring: Int, point: Int)
  | too_few_points(ring: Int)
  | tangled(near: Point)

PolygonProblem is Shown {
  fn text(self) -> Text {
    match self {
      :out_of_range(ring, number) => "a coordinate of point {number} in ring {ring} {out_of_range}"
      :too_few_points(ring) => "ring {ring} needs three different points"
      :tangled(near) => {
        "near ({near.x}, {near.y}), edges cross or run together, or a hole has no area around it"
      }
    }
  }
}

// The rings may turn either way, and may touch at single points. They may not cross or run along
// each other or themselves, since it would then be a guess which area was meant.
pub fn Surface.drape_polygon(self, polygon: Polygon) -> DrapedPolygon fails PolygonProblem {
  claim if succeeds { result.patches.is_sorted_by(patch => patch.triangle) }
  claim if succeeds {
    every patch in result.patches { @gives_heights_to(patch) }
  }

  region = region_of(polygon)

  // Each part of the polygon's edges goes to the triangle on its inner side, or else to the gaps.
  var cuts = Map<Int, List<Stroke>>(), bare = List<Stroke>()
  for line in region.edges {
    footings = @footings(line)
    bare.append(bare_strokes(line, footings))
    for Footing { triangle, contact } in footings {
      if contact.has_face_on_left and contact.has_length() {
        cuts.get_or_insert(triangle, []).push(Stroke { line, from: contact.from, to: contact.to })
      }
    }
  }

  DrapedPolygon { patches: @patches_in(region, cuts), gaps: @gaps_in(region, bare) }
}

// A patch names a real triangle, and has that triangle's slope, and its height at every vertex.
spec fn Surface.gives_heights_to(self, patch: Patch) -> Bool {
  opaque
  face = @faces.get(patch.triangle) else return false
  face.tilt() returns _
    and identical(patch.slope, face.tilt())
    and is_in_plane(patch.outline, face)
    and every hole in patch.holes { is_in_plane(hole, face) }
}

spec fn is_in_plane(ring: [Point3], face: Face) -> Bool {
  opaque
  every vertex in ring {
    (any corner in face.corners { identical(vertex, corner) })
      or any spot: Spot { is_lifted(vertex, face, spot) }
  }
}

fn region_of(polygon: Polygon) -> Region fails PolygonProblem {
  var rings: List<List<Point>> = [polygon.outline] + polygon.holes
  for number, edit ring in rings {
    if ring.find_where(p => not p.is_in_range()) is some(at) {
      fail PolygonProblem.out_of_range(number, at)
    }

    ring.dedup()
    if ring.size > 1 and ring.first() == ring.last() { _ = ring.pop() }
    if ring.size < 3 { fail PolygonProblem.too_few_points(number) }
  }

  Region(rings) catch Tangled(tangled) { fail PolygonProblem.tangled(tangled.near) }
}

fn Surface.patches_in(self, region: Region, cuts: Map<Int, List<Stroke>>) -> List<Patch> {
  claim result.is_sorted_by(patch => patch.triangle)
  claim every patch in result { @gives_heights_to(patch) }

  sifted = @face_tree.sift(bounds => region.place_of(bounds))
  var patches = sifted.inside.map(triangle => @whole_patch(triangle))
  for triangle in sifted.border {
    if cuts.get(triangle) is some(strokes) {
      patches.append(@cut_patches(triangle, strokes, region))
    } else if region.flanks(@faces[triangle].edge(0))[0].left == 1 {
      // No edge divides this triangle, so it's all on the same side as its first edge.
      patches.push(@whole_patch(triangle))
    }
  }

  patches.sort_by_int(patch => patch.triangle)
  patches
}

fn Surface.whole_patch(self, triangle: Int) -> Patch {
  claim @gives_heights_to(result)

  face = @faces[triangle]
  Patch { triangle, outline: face.corners.list(), holes: [], slope: face.tilt() }
}

// A patch is bounded by the polygon's edges in the triangle, and the triangle's edges in the
// polygon.
fn Surface.cut_patches(
  self,
  triangle: Int,
  take cuts: List<Stroke>,
  region: Region,
) -> List<Patch> {
  claim every patch in result { @gives_heights_to(patch) }

  face = @faces[triangle]
  var strokes = take cuts
  for number in 0..3 { strokes.append(region.strokes_within(face.edge(number))) }

  slope = face.tilt()
  var patches = List<Patch>()
  for shape in shapes_of(strokes) {
    invariant every patch in patches { @gives_heights_to(patch) }

    holes = shape.holes.map(hole => lift_ring(hole, face))
    lifted = Patch { triangle, outline: lift_ring(shape.outline, face), holes, slope }
    prove @gives_heights_to(lifted)
    patches.push(lifted)
  }

  patches
}

fn lift_ring(ring: [Spot], face: Face) -> List<Point3> {
  claim is_in_plane(result, face)

  ring.map(spot => face.lift(spot))
}

// A gap is bounded by the polygon's edges off the ground, and the ground's rim in the polygon.
fn Surface.gaps_in(self, region: Region, take bare: List<Stroke>) -> List<Polygon> {
  var strokes = take bare
  sifted = @rim_tree.sift(bounds => region.place_of(bounds))
  for number in sifted.border { strokes.append(region.strokes_within(@rim[number])) }
  for number in sifted.inside {
    line = @rim[number]
    strokes.push(Stroke { line, from: Spot.of(line.start), to: Spot.of(line.end) })
  }

  shapes_of(strokes).map(shape => Polygon {
    outline: shape.outline.map(spot => spot.at),
    holes: shape.holes.map(hole => hole.map(spot => spot.at)),
  })
}
