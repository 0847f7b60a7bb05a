// Lays flat paths and polygons onto a triangulated height surface.
//
// Every decision, such as which triangle a stretch is on, is made exactly, with no tolerance. The
// coordinates and slopes that come out are then the nearest F64s to the true ones. All three axes
// have the same unit, and a slope is rise over run, so 0.1 is a 10% grade.

pub module

part surface
part pieces
part paths
part path_rules
part totals
part profile
part steep
part measure_rules
part climb
part windows
part sustained
part window_rules
part stations
part station_rules
part polygons
part areas

import math { ExactSum }
import ./geometry/area { area_of }
import ./geometry/between { between, point_between }
import ./geometry/bounds { Bounds }
import ./geometry/exact { Exact }
import ./geometry/face { Contact, Face }
import ./geometry/peak { Peak }
import ./geometry/plan { Segment, change }
import ./geometry/region { Region, Tangled }
import ./geometry/rings { shapes_of }
import ./geometry/runs { Run, runs_where }
import ./geometry/spot { Marks, Spot, Stroke }
import ./geometry/tree { Tree }
import ./geometry/walk { Leg, Span, walk }

// A position on the flat map: `Point { x, y }`.
pub type Point = plan.Point

// A position with its height: `Point3 { x, y, z }`.
pub type Point3 = plan.Point3

pub fn point(x: F64, y: F64) -> Point { Point { x, y } }

pub fn point3(x: F64, y: F64, z: F64) -> Point3 { Point3 { x, y, z } }

const out_of_range = "isn't a number from -1e100 to 1e100"
