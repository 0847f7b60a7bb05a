// What a draped polygon adds up to: its areas and its steep patches.

part of drape

pub data Areas {
  plan_area: F64,     // The patches' area on the flat map.
  surface_area: F64,  // Their area over the ground.
  gap_area: F64,
}

pub fn DrapedPolygon.areas(self) -> Areas {
  Areas {
    plan_area: @patches.sum(patch => patch.plan_area()),
    surface_area: @patches.sum(patch => patch.surface_area()),
    gap_area: @gaps.sum(gap => gap.area()),
  }
}

pub fn Patch.plan_area(self) -> F64 { area_of(@outline, @holes, p => p.plan()) }

pub fn Patch.surface_area(self) -> F64 {
  // This doesn't come from the slope, which in a sliver would magnify the plan area's rounding.
  from_east = area_of(@outline, @holes, p => point(p.y, p.z))
  from_south = area_of(@outline, @holes, p => point(p.x, p.z))
  from_east.hypot(from_south).hypot(@plan_area())
}

// Returns the outline's area less its holes', whichever way they turn. It doesn't check the rings.
pub fn Polygon.area(self) -> F64 { area_of(@outline, @holes, p => p) }

// Returns the patches that are steeper than the limit, in order.
pub fn DrapedPolygon.steeper_than(self, limit: F64) -> List<Patch> fails BadLimit {
  claim succeeds == (limit >= 0.0)
  claim if succeeds {
    identical(result, @patches.filter(patch => patch.slope > limit))
  }

  if not limit >= 0.0 { fail BadLimit {} }
  @patches.filter(patch => patch.slope > limit)
}
