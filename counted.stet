// A list of items with a running count of their tuples, which can be searched by that count.

// How the tables store a number. They use i32 if all of theirs fit, which halves their size, and
// lets the compiler see that a lookup's sums can't overflow.
pub trait Cell: Plain {
  int(self) -> Int
  holding(number: Int) -> Self?
}

pub i32 is Cell {
  inline fn int(self) -> Int { Int(self) }
  inline fn holding(number: Int) -> i32? { i32.of(number) }
}

pub Int is Cell {
  inline fn int(self) -> Int { self }
  inline fn holding(number: Int) -> Int? { number }
}

// `start` is the number of tuples in the entries before this one. A list of entries ends with a
// blank one, whose `start` is the total.
pub data Entry<Item: Plain, N: Cell> { start: N, item: Item }

type Shift = Int where 0 <= it < 63

// The guide cuts the tuples into equal buckets of `1 << bits`, at most two for each entry. It has
// the entry that each bucket starts in, and then the last one.
pub type Counted<Item: Plain, N: Cell> {
  pub readonly entries: List<Entry<Item, N>> = [],
  guide: List<N> = [],
  bits: Shift = 0,
}

pub fn Counted.new() -> Counted<Item, N> { Counted<Item, N> {} }

// Stores entries in cells of type N, or returns none if some number doesn't fit.
pub fn Counted.of<Item: Plain, N: Cell, Draft: Plain>(
  drafts: [Entry<Draft, Int>],
  store: fn(Draft) -> Item?,
) -> Counted<Item, N>? {
  var entries = List<Entry<Item, N>>()
  entries.reserve_exact(drafts.size)
  for draft in drafts {
    entries.push(Entry { start: try N.holding(draft.start), item: try store(draft.item) })
  }

  Counted.guided(entries)
}

// Adds the guide to entries that are in their cells already. Returns none if it doesn't fit in
// them.
pub fn Counted.guided(take entries: List<Entry<Item, N>>) -> Counted<Item, N>? {
  entry_count = entries.size - 1
  total = entries[entry_count].start.int()
  if total == 0 { return Counted<Item, N> { entries } }

  bits = (total / (2 * entry_count)).bit_width()
  last_bucket = (total - 1) >> bits
  var guide = List<N>(), at = 0
  guide.reserve_exact(last_bucket + 2)
  for bucket in 0..=last_bucket {
    while entries[at + 1].start.int() <= bucket << bits { at += 1 }
    guide.push(try N.holding(at))
  }

  guide.push(try N.holding(entry_count - 1))
  Counted { entries, guide, bits }
}

pub inline fn Counted.start(self, at: Int) -> Int { @entries[at].start.int() }

// Finds the entry that has tuple number `count`, which is never an empty one.
pub inline fn Counted.find(self, count: Int) -> Int {
  // It's usually the bucket's first entry or the next, and that choice doesn't take a branch.
  var at = @guide[count >> @bits].int()
  at += Int(@start(at + 1) <= count)
  if @start(at + 1) > count { return at }

  @search(count, at + 1)
}

// Does the same for an entry that's known to be at `from` or later.
fn Counted.search(self, count: Int, from: Int) -> Int {
  last = @guide[(count >> @bits) + 1].int()
  from + @entries[from + 1..=last].partition_point(entry => entry.start.int() <= count)
}
