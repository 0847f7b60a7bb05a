// Each number is added, or else removed if it's there already. The order is from high to low.
test "a ladder agrees with a plain list, however small its blocks are" (numbers: List<u8>) {
  var ladder = Ladder(each(1, 2, 5, 256)), model = List<Int>()
  for byte in numbers + numbers.reversed() {
    number = Int(byte)
    if model.find(number) is some(at) {
      model.remove(at)
      ladder.remove(number, other => other > number)
    } else {
      expect ladder.insert(number, other => other > number)
        == model.filter(other => other > number).min()
      model.push(number)
    }

    expect ladder.blocks.flatten() == model.sorted().reversed()
    expect ladder.blocks.all(block => 1 <= block.size <= ladder.max_block)
  }
}
