fn ring(text: Str) -> List<Point> {
  text.words().map(word => {
    numbers = word.split(',').map(n => n.to_float() else panic("not a number"))
    Point { x: numbers[0], y: numbers[1] }
  })
}

const square = "0,0 6,0 6,6 0,6"

fn region(rings: [Str]) -> Region { Region(rings.map(text => ring(text))) }

// Each stroke is shown by its windings and the x at which it ends.
fn flanks_of(shape: Region, ends: Str) -> Text {
  line = Segment { start: ring(ends)[0], end: ring(ends)[1] }
  shape.flanks(line).map(f => "{f.left}{f.right}>{f.stroke.to.at.x}").join(" ")
}

test "a segment is cut where it enters and leaves, whichever way the rings turn" {
  shape = region([each(square, "0,0 0,6 6,6 6,0"), each("2,2 4,2 3,4", "2,2 3,4 4,2")])
  expect flanks_of(shape, "-1,3 7,3") == "00>0 11>2.5 00>3.5 11>6 00>7"
  expect flanks_of(shape, "1,1 5,1") == "11>5"
  expect flanks_of(shape, "1,2 5,2") == "11>2 01>4 11>5"
  expect flanks_of(shape, "6,4 0,4") == "11>3 11>0"
  expect flanks_of(shape, "3,0 9,0") == "10>6 00>9"
}

test "rings may touch at points, and an edge is cut there" {
  expect region([square, "3,0 4,2 2,2"]).edges.size == 8
  expect region(["0,0 2,2 4,0 4,4 2,2 0,4"]) succeeds
}

test "a ring that crosses itself is refused, and the crossing is named" {
  _ = region([each("0,0 6,6 6,0 0,6", "0,0 3,3 6,6 6,0 3,3 0,6")]) catch Tangled(tangled) {
    expect tangled.near == Point { x: 3.0, y: 3.0 }
    return
  }

  panic("it was accepted")
}

test "a ring with no area, a spike or a second lap is refused" {
  outline = each("0,0 1,1 2,2", "0,0 6,0 9,0 6,0 6,6", "0,0 6,0 6,9 6,6 0,6", "{square} {square}")
  expect region([outline]) fails Tangled { .. }
}

test "a hole has to be inside the outline and outside the other holes" {
  hole = each("7,7 8,7 8,8", "5,1 7,1 7,2", "2,0 3,0 3,0.5", "2,2 3,2 2,3", "3,1.5 5.5,1 5.5,2")
  expect region([square, "1,1 5,1 1,5", hole]) fails Tangled { .. }
}

test "three edges that cross at one spot are refused, though every winding is 0 or 1" {
  expect region(["-8,-8 16,-4 16,28 0,8 32,24 20,20"]) fails Tangled { .. }
}

test "a ring that crosses itself at a corner is refused, even where another ring hides that" {
  // The hole's second lobe is outside the outline, or inside another hole.
  expect region([square, "6,3 2,1 2,5 6,3 7,2 7,4"]) fails Tangled { .. }
  expect region([square, "3,1 5.5,3 3,5", "3,3 1,1 1,5 3,3 4,2.5 4,3.5"]) fails Tangled { .. }

  // The outline makes a second lap, inside a hole.
  expect region(["{square} 0,0 2,1 1,2", "0,0 5,1 1,5"]) fails Tangled { .. }
}

test "a hole may touch itself on the outline" {
  expect region([square, "6,3 4,1 4,2 6,3 4,4 4,5"]) succeeds
}

test "a side that doubles back and goes on is refused, though every winding is 0 or 1" {
  (outline, near) = each(("0,0 4,0 2,0 6,0 3,3", "2,0"), ("0,6 0,2 0,4 0,0 3,3", "0,2"))
  _ = region([outline]) catch Tangled(tangled) {
    expect tangled.near == ring(near)[0]
    return
  }

  panic("it was accepted")
}
