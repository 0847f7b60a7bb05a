// Numbers that are kept in an order of the caller's choosing, which a SortedSet can't do.

// They're in short blocks, so that a change only moves a few of them. No block is empty.
pub type Ladder { blocks: List<List<Int>>, max_block: Int }

pub fn Ladder.new(max_block: Int = 256) -> Ladder { Ladder { blocks: [], max_block } }

// Adds a number above all those that `is_below` it, and returns the highest of them.
pub fn Ladder.insert(edit self, number: Int, is_below: fn(Int) -> Bool) -> Int? {
  if @blocks.is_empty() {
    @blocks.push([number])
    return none
  }

  which = @blocks[1..].partition_point(block => is_below(block[0]))
  edit block = @blocks[which]
  at = block.partition_point(is_below)
  block.insert(at, number)
  below = block.get(at - 1)
  if block.size > @max_block {
    upper = block.split_off(block.size / 2)
    @blocks.insert(which + 1, upper)
  }

  below
}

// Removes a number, which has to be just above all those that `is_below` it.
pub fn Ladder.remove(edit self, number: Int, is_below: fn(Int) -> Bool) {
  which = @blocks.partition_point(block => is_below(block[block.size - 1]))
  edit block = @blocks[which]
  if block.remove(block.partition_point(is_below)) != number { panic("the order never changes") }
  if block.is_empty() { @blocks.remove(which) }
}
