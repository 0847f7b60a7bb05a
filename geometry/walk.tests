fn span(from: Int, to: Int, triangle: Int) -> Span { Span { from, to, triangle } }

fn walked(spans: [Span], last: Int) -> Text {
  walk(spans, last).map(leg => "{leg.from}-{leg.to}:{leg.triangle else -1}").join(" ")
}

test "with no ground, the segment is one gap" { expect walked([], 1) == "0-1:-1" }

test "gaps come before, between and after the triangles" {
  expect walked([span(1, 2, 7), span(3, 4, 8)], 5) == "0-1:-1 1-2:7 2-3:-1 3-4:8 4-5:-1"
}

test "a shared edge is walked once, even if its two sides are divided differently" {
  expect walked([span(0, 1, 3), span(0, 1, 4)], 1) == "0-1:3"
  expect walked([span(0, 1, 3), span(0, 3, 4), span(1, 2, 5), span(2, 4, 6)], 4)
    == "0-1:3 1-3:4 3-4:6"
}
