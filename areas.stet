// What a draped polygon adds up to: its areas and its steep patches.

part of drape

pub data Areas {
  plan_area: F64,     // The patches' area on the flat map.
  surface_area: F64,  // Their area over the ground.
  gap_area: F64,
}

pub fn DrapedPolygon.areas(self) -> Areas {
  Areas {
    plan_area: @patches.sum(patch => patch.plan_area()),
    surface_area: @patches.sum(patch => patch.surface_area()),
    gap_area: @gaps.sum(gap => gap.area()),
  }
}

pub fn Patch.plan_area(self) -> F64 { @area_vector().z.abs() }

pub fn Patch.surface_area(self) -> F64 {
  // This doesn't come from the slope, which in a sliver would magnify the plan area's rounding.
  vector = @area_vector()
  vector.x.hypot(vector.y).hypot(vector.z)
}

// Returns the outline's area less its holes', whichever way they turn. It doesn't check the rings.
pub fn Polygon.area(self) -> F64 { flat_area(@outline) - @holes.sum(hole => flat_area(hole)) }

// Returns the patches that are steeper than the limit, in order.
pub fn DrapedPolygon.steeper_than(self, limit: F64) -> List<Patch> fails BadLimit {
  claim succeeds == (limit >= 0.0)
  claim if succeeds {
    identical(result, @patches.filter(patch => patch.slope > limit))
  }

  if not limit >= 0.0 { fail BadLimit {} }
  @patches.filter(patch => patch.slope > limit)
}

fn flat_area(ring: [Point]) -> F64 { area_vector(ring.map(p => p.at_height(0.0))).z.abs() }

// The holes turn the other way, so adding them takes their area off.
fn Patch.area_vector(self) -> Vec3<F64> {
  var total = area_vector(@outline)
  for hole in @holes { total += area_vector(hole) }
  total
}

// Returns a vector at right angles to a flat ring, whose length is the ring's area. It measures
// from the ring's first corner, so a small ring far from the origin loses no accuracy.
fn area_vector(ring: [Point3]) -> Vec3<F64> {
  var total = Vec3<F64>.zero()
  for i in 2..ring.size {
    total += offset(ring[0], ring[i - 1]).cross(offset(ring[0], ring[i]))
  }

  total / 2.0
}

fn offset(from: Point3, to: Point3) -> Vec3<F64> {
  vec3(to.x - from.x, to.y - from.y, to.z - from.z)
}
