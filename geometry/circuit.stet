// A closed chain of edges, which says how it winds around a place without going through them all.

import ./bounds { Bounds }
import ./plan { Segment }
import ./tree { Tree }

pub type Circuit { edges: List<Segment>, tree: Tree }

// Each edge starts where the one before it ends, and the first starts where the last ends.
pub fn Circuit.new(take edges: List<Segment>) -> Circuit {
  require not edges.is_empty()

  tree = Tree.in_order(edges.map(edge => Bounds.around(edge)))
  Circuit { edges, tree }
}

pub fn Circuit.bounds(self) -> Bounds {
  var bounds = Bounds.at(@edges[0].start)
  for edge in @edges { bounds = bounds.union(Bounds.at(edge.end)) }
  bounds
}

// Returns the edges that are near a place, and a single shortcut for each run of others. A shortcut
// stays within its run's bounds, which aren't near, so the winding around the place is unchanged.
pub fn Circuit.seen_from(self, is_near: fn(Bounds) -> Bool) -> List<Segment> {
  @tree.runs(is_near).map(((first, last)) => {
    Segment { start: @edges[first].start, end: @edges[last].end }
  })
}
