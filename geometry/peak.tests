test "the peak is the greatest value in the range" (steps: List<(i8, u8)>) {
  var peak = Peak(), values = List<F64>(), first = 0
  for number, (value, advance) in steps {
    values.push(F64(value))
    peak.add(number, F64(value))
    first = min(first + advance % 3, number)
    expect peak.since(first) >= first and values[peak.since(first)] == values[first..].max()
  }
}
