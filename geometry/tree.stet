// Finds shapes by their bounds, without looking at all of them.

import ./bounds { Bounds }

const leaf_size = 6
const fan_out = 4

// The nodes are in depth-first order, and each one's entries are next to each other.
pub type Tree { nodes: List<Node>, entries: List<Entry> }

data Entry { bounds: Bounds, shape: Int }

// A node has the entries first..end. Its descendants follow it, up to the node numbered `next`.
data Node { bounds: Bounds, first: Int, end: Int, next: Int }

// A shape is known by its position in the list.
pub fn Tree.new(shapes: [Bounds]) -> Tree { tree_of(shapes, keeps_order: false) }

// This only groups shapes that are next to each other in the list, which suits a chain of edges.
pub fn Tree.in_order(shapes: [Bounds]) -> Tree { tree_of(shapes, keeps_order: true) }

fn tree_of(shapes: [Bounds], keeps_order: Bool) -> Tree {
  entries = List.filled_by(shapes.size, shape => Entry { bounds: shapes[shape], shape })
  var tree = Tree { nodes: [], entries }
  if not shapes.is_empty() { tree.add_node(0, shapes.size, keeps_order) }
  tree
}

fn Tree.add_node(edit self, first: Int, end: Int, keeps_order: Bool) {
  claim terminates
  decreases end - first

  var bounds = @entries[first].bounds
  for entry in @entries[first..end] { bounds = bounds.union(entry.bounds) }
  number = @nodes.size
  @nodes.push(Node { bounds, first, end, next: 0 })

  size = end - first
  if size > leaf_size {
    if not keeps_order {
      by_x = splits_better_by_x(@entries[first..end], bounds)
      @entries[first..end].sort_by_int(entry => middle_key(entry.bounds, by_x))
    }

    for child in 0..fan_out {
      // allow(deep-input): each level has a quarter of the entries of the one above it.
      @add_node(first + size * child / fan_out, first + size * (child + 1) / fan_out, keeps_order)
    }
  }

  @nodes[number].next = @nodes.size
}

// A group is split by the lines that cut the fewest of its shapes, so they run along any strips.
fn splits_better_by_x(entries: [Entry], group: Bounds) -> Bool {
  if group.width() == 0.0 or group.height() == 0.0 { return group.height() == 0.0 }
  cut_by_x = entries.sum(entry => entry.bounds.width()) / group.width()
  cut_by_y = entries.sum(entry => entry.bounds.height()) / group.height()
  cut_by_x < cut_by_y
}

// A whole number that grows with the x, or else the y, of a rectangle's middle.
fn middle_key(bounds: Bounds, by_x: Bool) -> Int {
  doubled = if by_x { bounds.west + bounds.east } else { bounds.south + bounds.north }
  Int(doubled.ordered_bits() >> 1)
}

// Returns the shapes whose bounds pass a test, in no particular order. If the test passes a
// rectangle, it has to pass any that contains it.
pub fn Tree.search(self, is_near: fn(Bounds) -> Bool) -> List<Int> {
  var found = List<Int>()
  @descend((bounds, entries) => {
    if not is_near(bounds) { return false }
    if entries is [only] { found.push(only.shape) }
    true
  })

  found
}

// Divides all the shapes of a tree that's in order into runs, and returns the first and last of
// each. A run is a single shape, or else its bounds fail the test.
pub fn Tree.runs(self, is_near: fn(Bounds) -> Bool) -> List<(Int, Int)> {
  var runs = List<(Int, Int)>()
  @descend((bounds, entries) => {
    if entries.size > 1 and is_near(bounds) { return true }
    runs.push((entries[0].shape, entries[entries.size - 1].shape))
    false
  })

  runs
}

// Whether any shape that `search` would return also matches.
pub fn Tree.has_any(self, is_near: fn(Bounds) -> Bool, matches: fn(Int) -> Bool) -> Bool {
  var is_found = false
  @descend((bounds, entries) => {
    if is_found or not is_near(bounds) { return false }
    if entries is [only] { is_found = matches(only.shape) }
    true
  })

  is_found
}

// Where a rectangle is, compared with some area.
pub type Place = inside | outside | border

pub data Sifted { inside: List<Int> = [], border: List<Int> = [] }

// Sorts shapes by where their bounds are. A whole branch that's inside or outside is asked once.
pub fn Tree.sift(self, place_of: fn(Bounds) -> Place) -> Sifted {
  var sifted = Sifted {}
  @descend((bounds, entries) => {
    place = place_of(bounds)
    if place is :inside {
      for entry in entries { sifted.inside.push(entry.shape) }
    }

    if place is :border and entries is [only] { sifted.border.push(only.shape) }
    place is :border
  })

  sifted
}

// Offers ever smaller groups of entries, down to single ones, within each group that's entered.
fn Tree.descend(self, enters: fn(Bounds, [Entry]) -> Bool) {
  var number = 0
  while number < @nodes.size {
    node = @nodes[number]
    if not enters(node.bounds, @entries[node.first..node.end]) {
      number = node.next
      continue
    }

    number += 1
    if node.next == number and node.end - node.first > 1 {
      for at in node.first..node.end { _ = enters(@entries[at].bounds, @entries[at..at + 1]) }
    }
  }
}
