// Finds the greatest value in a range that slides forward over a list, in constant time on average.

data Entry { number: Int, value: F64 }

// It holds just the values that no later one matches, so they're in falling order.
pub type Peak { entries: Deque<Entry> }

pub fn Peak.new() -> Peak { Peak { entries: Deque() } }

// The numbers have to rise from call to call.
pub fn Peak.add(edit self, number: Int, value: F64) {
  while @entries.last() is some(last) and last.value <= value { @entries.pop_back() }
  @entries.push_back(Entry { number, value })
}

// Returns the number of the greatest value from `first` on, and forgets the earlier ones.
pub fn Peak.since(edit self, first: Int) -> Int {
  while @entries[0].number < first { @entries.pop_front() }
  @entries[0].number
}
