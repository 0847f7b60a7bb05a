// The pieces and gaps that a draped path is made of, and what each can say about itself.

part of drape

// A straight stretch of a path, inside one triangle or on its edge.
pub data Piece {
  triangle: Int,
  segment: Int,  // It's between the path's points numbered `segment` and `segment + 1`.
  start: Point3,
  end: Point3,
  start_distance: F64,  // Distances are from the path's start, as measured on the flat map.
  end_distance: F64,
  slope: F64,  // This is negative going downhill.
}

// A straight stretch of a path that has no ground under it, and so has no heights.
pub data Gap { segment: Int, start: Point, end: Point, start_distance: F64, end_distance: F64 }

pub type Part = piece(Piece) | gap(Gap)

pub fn Piece.plan_length(self) -> F64 { @start.plan().distance_to(@end.plan()) }

pub fn Piece.surface_length(self) -> F64 { @plan_length().hypot(@rise()) }

fn Piece.rise(self) -> F64 { @end.z - @start.z }

// How much of the piece a length covers, from 0 to 1. Any length covers all of a piece whose
// distances have rounded to the same number.
fn Piece.share_of(self, length: F64) -> F64 {
  whole = @end_distance - @start_distance
  if length >= whole { 1.0 } else if length > 0.0 { length / whole } else { 0.0 }
}

fn Piece.trim_start(edit self, distance: F64) {
  @start = point_between(@end, @start, @share_of(@end_distance - distance))
  @start_distance = distance
}

fn Piece.trim_end(edit self, distance: F64) {
  @end = point_between(@start, @end, @share_of(distance - @start_distance))
  @end_distance = distance
}

pub fn Gap.length(self) -> F64 { @start.distance_to(@end) }

pub fn Part.start_distance(self) -> F64 {
  match self {
    :piece(piece) => piece.start_distance
    :gap(gap) => gap.start_distance
  }
}

pub fn Part.end_distance(self) -> F64 {
  match self {
    :piece(piece) => piece.end_distance
    :gap(gap) => gap.end_distance
  }
}

fn Part.segment(self) -> Int {
  match self {
    :piece(piece) => piece.segment
    :gap(gap) => gap.segment
  }
}

fn Part.start(self) -> Point {
  match self {
    :piece(piece) => piece.start.plan()
    :gap(gap) => gap.start
  }
}

fn Part.end(self) -> Point {
  match self {
    :piece(piece) => piece.end.plan()
    :gap(gap) => gap.end
  }
}

fn pieces_of(parts: [Part]) -> List<Piece> {
  parts.filter_map(part => if part is :piece(piece) { piece } else { none })
}
