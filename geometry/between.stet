// Finds what is a share of the way from one number or point to another. A share is from 0 to 1.

import ./plan { Point3 }

// Measuring from the nearer end gives each end exactly, and never passes either.
pub fn between(a: F64, b: F64, share: F64) -> F64 {
  if share <= 0.5 { a + (b - a) * share } else { b - (b - a) * (1.0 - share) }
}

pub fn point_between(a: Point3, b: Point3, share: F64) -> Point3 {
  Point3 { x: between(a.x, b.x, share), y: between(a.y, b.y, share), z: between(a.z, b.z, share) }
}
