// The last level of the tables, which has the last axis's range after each kind of prefix.
import ./counted { Cell, Counted, Entry }

// The indexes `low..low + size`, and the running count at the first. An empty row's `low` is 0.
pub data Row { low: Int, start: Int, size: Int }

// Returns the running count at one of the row's indexes, or none for any other index.
pub inline fn Row.count_at(self, index: Int) -> Int? {
  if index < @low or index > @low + (@size - 1) { return none }
  @start + (index - @low)
}

// An entry only stores its row's `low`, since the counts give its size.
pub type Rows<N: Cell> { stored: Counted<N, N> }

// Returns none if some number doesn't fit in an N.
pub fn Rows.of(entries: [Entry<Int, Int>]) -> Rows<N>? {
  Rows { stored: try Counted<N, N>.of(entries, low => N.holding(low)) }
}

pub inline fn Rows.row(self, at: Int) -> Row {
  end = @stored.start(at + 1)
  Entry { start, item: low } = @stored.entries[at]
  Row { low: low.int(), start: start.int(), size: end - start.int() }
}

// Returns the row that has tuple number `count`, and that tuple's last index.
pub inline fn Rows.find(self, count: Int) -> (Int, Int) {
  at = @stored.find(count)
  Entry { start, item: low } = @stored.entries[at]
  (at, low.int() + (count - start.int()))
}

// Where a tuple's row is. That row's siblings, which differ in the last index but one, come `step`
// rows apart, until that index reaches `last_sibling`.
pub data RowPlace { at: Int = 0, step: Int = 0, last_sibling: Int = 0 }
