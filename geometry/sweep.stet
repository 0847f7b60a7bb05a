// Finds what's next to each ring, by sweeping a line across them all from west to east. The line
// leans a little, so of two spots with the same x, it reaches the southern one first.

import ./ladder { Ladder }
import ./spot { Stroke }

// A ring, and the ring that's just below it on the line, where the line first reaches it.
pub data Reached { ring: Int, below: Int? }

// A ring's stroke, turned to head the way that the line goes.
data Side { ring: Int, stroke: Stroke }

// Returns the rings in the order that they're reached. Their strokes only meet end to end.
pub fn sweep(rings: [List<Stroke>]) -> List<Reached> {
  var sides = List<Side>()
  for ring, strokes in rings {
    for stroke in strokes { sides.push(Side { ring, stroke: stroke.eastward() }) }
  }

  sides.sort_with((a, b) => starts_before(a.stroke, b.stroke))

  // Both have the sides that the line is crossing: the ladder from south to north, and the heap by
  // where they end.
  var ladder = Ladder(), ending = Heap<Int>()
  var reached = List<Reached>(), is_reached = List.filled(rings.size, false)
  for number, side in sides {
    while ending.peek() is some(first)
        and sides[first].stroke.to.order_eastward(side.stroke.from) <= 0 {
      decreases ending.size

      ladder.remove(first, other => is_below(sides, other, first))
      ending.pop((a, b) => ends_before(sides[a].stroke, sides[b].stroke))
    }

    below = ladder.insert(number, other => is_below(sides, other, number))
    ending.push(number, (a, b) => ends_before(sides[a].stroke, sides[b].stroke))
    if not is_reached[side.ring] {
      is_reached[side.ring] = true
      reached.push(Reached { ring: side.ring, below: below.map(other => sides[other].ring) })
    }
  }

  reached
}

// Strokes that start at one spot are taken from south to north.
fn starts_before(a: Stroke, b: Stroke) -> Bool {
  order = a.from.order_eastward(b.from)
  order < 0 or (order == 0 and a.line.turn_to(b.line) > 0)
}

fn ends_before(a: Stroke, b: Stroke) -> Bool { a.to.order_eastward(b.to) < 0 }

// Compares two sides that the line is crossing. They stay as they were when the later one started.
fn is_below(sides: [Side], one: Int, other: Int) -> Bool {
  if one == other { return false }
  (earlier, later) = (sides[min(one, other)].stroke, sides[max(one, other)].stroke)
  (later.from.side_of(earlier.line) >= 0) == (one < other)
}
