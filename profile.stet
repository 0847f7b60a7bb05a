// A draped path's heights by distance, for drawing a chart.

part of drape

// A point of an elevation profile. Its distance is from the path's start, on the flat map.
pub data Sample { distance: F64, height: F64 }

// Returns one line of samples for each unbroken run of ground, so that a chart can't draw a height
// across a gap. The ground is straight from each sample to the next.
pub fn DrapedPath.profile(self) -> List<List<Sample>> {
  var lines = List<List<Sample>>()
  for run in @ground() {
    pieces = @pieces_in(run)
    start = Sample { distance: pieces[0].start_distance, height: pieces[0].start.z }
    ends = pieces.map(piece => Sample { distance: piece.end_distance, height: piece.end.z })
    lines.push([start] + ends)
  }

  lines
}
