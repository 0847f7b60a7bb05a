import random
import ./plan { Point, Segment }

fn any_segment(edit rng: random.Rng) -> Segment {
  start = Point { x: F64(rng.between(-9, 9)), y: F64(rng.between(-9, 9)) }
  end = Point { x: start.x + F64(rng.between(-4, 4)), y: start.y + F64(rng.between(-4, 4)) }
  Segment { start, end }
}

// With whole-number ends at most 4 apart, a segment can only reach a side at a twelfth of its
// length.
fn is_met(bounds: Bounds, line: Segment) -> Bool {
  for step in 0..=12 {
    x = (line.start.x * F64(12 - step) + line.end.x * F64(step)) / 12.0
    y = (line.start.y * F64(12 - step) + line.end.y * F64(step)) / 12.0
    if bounds.west <= x <= bounds.east and bounds.south <= y <= bounds.north { return true }
  }

  false
}

test "a search finds just the rectangles that a segment meets" (seed: Int, count: u8) {
  var rng = random.new(seed), shapes = List<Bounds>(), expected = List<Int>()
  line = any_segment(edit rng)
  for shape in 0..Int(count) {
    shapes.push(Bounds.around(any_segment(edit rng)))
    if is_met(shapes[shape], line) { expected.push(shape) }
  }

  expect Tree(shapes).search(bounds => bounds.meets(line)).sorted() == expected
}

// How many rectangles a search for one position has to test.
fn looks_for(tree: Tree, position: Point) -> Int {
  var looks = 0
  _ = tree.search(bounds => {
    looks += 1
    bounds.overlaps(Bounds.at(position))
  })

  looks
}

test "a search among long strips with ragged ends only looks at a few of them" {
  var rng = random.new(1), strips = List<Bounds>()
  for row in 0..4096 {
    (west, east) = (rng.float(), 5000.0 + rng.float())
    strips.push(Bounds { west, south: F64(row), east, north: F64(row + 1) })
  }

  expect looks_for(Tree(strips), Point { x: 2500.0, y: 2000.5 }) <= 100
}

// The tiles are in rows and columns, from one long row to one long column, and from far wider than
// they're tall to far taller than they're wide. Their sides are a little or very ragged.
test "a search only looks at a few tiles, whatever their shape and order" (seed: Int) {
  var rng = random.new(seed), tiles = List<Bounds>()
  columns = 2.pow(rng.between(0, 12))
  width = 1.0.ldexp(rng.between(-12, 12))
  ragged = [0.0, 0.001, 0.5][rng.below(3)]
  for n in 0..4096 {
    (x, y) = (F64(n % columns), F64(n / columns))
    (west, east) = ((x + ragged * rng.float()) * width, (x + 1.0 - ragged * rng.float()) * width)
    (south, north) = (y + ragged * rng.float(), y + 1.0 - ragged * rng.float())
    tiles.push(Bounds { west, south, east, north })
  }

  rng.shuffle(edit tiles)
  tree = Tree(tiles)
  for tile in tiles[..20] {
    expect looks_for(tree, Point { x: tile.west, y: tile.north }) <= 200
  }
}
