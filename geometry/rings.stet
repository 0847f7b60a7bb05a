// Joins the strokes around an area into outlines and their holes.

import ./bounds { Bounds }
import ./plan { Segment }
import ./spot { Spot, Stroke }
import ./sweep { Reached, sweep }
import ./tree { Tree }

// One connected area. Its outline runs counterclockwise and its holes run clockwise. No ring visits
// a spot twice, though two rings may touch.
pub data Shape { outline: List<Spot>, holes: List<List<Spot>> }

// The strokes can be in any order. Each has the area on its left and none on its right, and they
// only meet end to end.
pub fn shapes_of(take strokes: List<Stroke>) -> List<Shape> {
  var outlines = List<List<Stroke>>(), holes = List<List<Stroke>>()
  for ring in trace_rings(strokes) {
    if is_counterclockwise(ring) { outlines.push(ring) } else { holes.push(ring) }
  }

  var shapes = outlines.map(ring => Shape { outline: spots_of(ring), holes: [] })
  for hole, owner in owners_of(holes, outlines) { shapes[owner].holes.push(spots_of(holes[hole])) }
  shapes
}

// Returns the innermost outline around each hole.
fn owners_of(holes: [List<Stroke>], outlines: [List<Stroke>]) -> List<Int> {
  if holes.is_empty() or outlines.size == 1 { return List.filled(holes.size, 0) }

  // Most outlines are usually far from any hole, and needn't be swept.
  corners = Tree(holes.map(hole => Bounds.at(hole[0].from.at)))
  var rings = holes.list(), owners = List<Int?>.filled(holes.size, none)
  for number, outline in outlines {
    area = bounds_of(outline)
    if corners.has_any(bounds => bounds.overlaps(area), _ => true) {
      rings.push(outline)
      owners.push(number)
    }
  }

  // Just below a hole is the area that it's in. So the next ring down is that area's outline, or
  // else another of its holes, which was reached earlier.
  for Reached { ring, below } in sweep(rings) {
    if ring < holes.size and below is some(neighbor) { owners[ring] = owners[neighbor] }
  }

  owners[..holes.size].map(owner => owner else panic("a hole has an outline around it"))
}

fn spots_of(ring: [Stroke]) -> List<Spot> { ring.map(stroke => stroke.from) }

fn bounds_of(ring: [Stroke]) -> Bounds {
  var bounds = Bounds.at(ring[0].from.at)
  for stroke in ring { bounds = bounds.union(Bounds.at(stroke.to.at)) }
  bounds
}

fn trace_rings(take unsorted: List<Stroke>) -> List<List<Stroke>> {
  var strokes = take unsorted
  strokes.sort_with((a, b) => a.from.order(b.from) < 0)

  // A spot is known by the number of the first stroke that leaves it. While it's on the trail,
  // `places` says where.
  var rings = List<List<Stroke>>(), trail = List<Int>()
  var is_used = List.filled(strokes.size, false), places = List<Int?>.filled(strokes.size, none)
  for first in 0..strokes.size {
    var number = first, spot = first_leaving(strokes, strokes[first].from)
    while not is_used[number] {
      decreases is_used.count(used => not used)

      is_used[number] = true
      places[spot] = trail.size
      trail.push(number)
      spot = first_leaving(strokes, strokes[number].to)
      number = sharpest_left(strokes, spot, strokes[number])

      // Coming back to a spot closes a ring, even partway, as where a hole touches its outline.
      if places[spot] is some(place) {
        ring = trail.split_off(place).map(step => strokes[step])
        for stroke in ring { places[first_leaving(strokes, stroke.from)] = none }
        rings.push(ring)
      }
    }

    if not trail.is_empty() { panic("the strokes around an area form closed rings") }
  }

  rings
}

fn first_leaving(strokes: [Stroke], spot: Spot) -> Int {
  strokes.partition_point(stroke => stroke.from.order(spot) < 0)
}

// Turning as far left as possible keeps apart two areas that touch at a point.
fn sharpest_left(strokes: [Stroke], first: Int, arriving: Stroke) -> Int {
  if strokes[first].from.order(arriving.to) != 0 { panic("a stroke ends where another starts") }
  var best = first
  for number in first + 1..strokes.size {
    if strokes[number].from.order(arriving.to) != 0 { break }
    (rival, held) = (strokes[number].line, strokes[best].line)
    lead = arriving.line.turn_to(rival) - arriving.line.turn_to(held)
    if lead > 0 or (lead == 0 and held.turn_to(rival) > 0) { best = number }
  }

  best
}

// A ring's heading makes one full turn, so this counts how it swings past due east. Unlike an area,
// that needs nothing from the rounded spots.
fn is_counterclockwise(ring: [Stroke]) -> Bool {
  var turns = 0
  for number, stroke in ring {
    (before, after) = (stroke.line, ring[(number + 1) % ring.size].line)
    if heads_south(before) and not heads_south(after) and before.turn_to(after) > 0 { turns += 1 }
    if heads_south(after) and not heads_south(before) and before.turn_to(after) < 0 { turns -= 1 }
  }

  turns > 0
}

// Due west counts as south, so that half of all headings do.
fn heads_south(line: Segment) -> Bool { (line.end.y, line.end.x) < (line.start.y, line.start.x) }
