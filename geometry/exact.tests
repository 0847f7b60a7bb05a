test "a sum keeps what a float would lose" {
  sum = Exact.of(1e100).plus(Exact.of(5e-324))
  expect sum.minus(Exact.of(1e100)).over(Exact.of(1.0)) == 5e-324
}

// IEEE arithmetic rounds each single operation correctly, so the processor is a reference.
test "one operation rounds as the processor's does" (a: F64, b: F64) {
  if not a.is_finite() or not b.is_finite() { return }
  one = Exact.of(1.0)
  expect Exact.of(a).plus(Exact.of(b)).over(one) == a + b
  expect Exact.of(a).minus(Exact.of(b)).over(one) == a - b
  expect Exact.of(a).times(Exact.of(b)).over(one) == a * b
  if b != 0.0 { expect Exact.of(a).over(Exact.of(b)) == a / b }
}

test "a square root rounds as the processor's does" (a: F64, b: F64) {
  if not a.is_finite() or not b.is_finite() { return }
  expect Exact.of(a.abs()).root_over(Exact.of(1.0)) == a.abs().sqrt()
  if b != 0.0 {
    expect Exact.of(a).squared().root_over(Exact.of(b).squared()) == (a / b).abs()
  }
}

test "a root that's halfway goes to the even F64, and one just past that doesn't" {
  one = Exact.of(1.0)
  square = one.plus(Exact.of(1.0.ldexp(-53))).squared()
  expect square.root_over(one) == 1.0
  expect square.plus(Exact.of(each(1.0.ldexp(-118), 5e-324))).root_over(one) == 1.0.nextafter(2.0)
}

test "a quotient that's too large is an infinity with its sign" {
  expect Exact.of(-1e300).over(Exact.of(1e-300)) == -F64.infinity()
}

test "a quotient of zero has no minus sign" {
  expect Exact.of(each(0.0, 1e-300)).over(Exact.of(-1e300)).bits() == 0
}
