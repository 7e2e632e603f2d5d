// A list of items with a running count of their tuples, which can be searched by that count.

// How the tables store a number. They use i32 if all of theirs fit, which halves their size, and
// lets the compiler see that a lookup's sums can't overflow.
pub trait Cell: Plain {
  int(self) -> Int
  holding(number: Int) -> Self?
    claim if result is some(cell) { cell.int() == number }
}

pub i32 is Cell {
  inline fn int(self) -> Int { Int(self) }
  inline fn holding(number: Int) -> i32? { i32.of(number) }
}

pub Int is Cell {
  inline fn int(self) -> Int { self }
  inline fn holding(number: Int) -> Int? { number }
}

// `start` is the number of tuples in the entries before this one. A list of entries ends with a
// blank one, whose `start` is the total.
pub data Entry<Item: Plain, N: Cell> { start: N, item: Item }

type Shift = Int where 0 <= it < 63

// The guide cuts the tuples into equal buckets of `1 << bits`, at most two for each entry. It has
// the entry that each bucket starts in, and then the last one.
pub type Counted<Item: Plain, N: Cell> {
  pub readonly entries: List<Entry<Item, N>> = [],
  guide: List<N> = [],
  bits: Shift = 0,
}
  claim every bucket in 0..@guide.size - 1 {
    has_tuple(@entries, @guide[bucket].int(), bucket << @bits)
  }
  claim if total_of(@entries) > 0 {
    @guide.size == ((total_of(@entries) - 1) >> @bits) + 2
      and @guide[@guide.size - 1].int() == @entries.size - 2
  }

// Whether the running count starts at 0, and never goes down.
pub spec fn is_rising<Item: Plain>(entries: [Entry<Item, Int>]) -> Bool {
  entries.size > 0 and entries[0].start == 0 and every after in 0..entries.size {
    every before in 0..after { entries[before].start <= entries[after].start }
  }
}

// Whether tuple number `count` is in this entry.
pub spec fn has_tuple<Item: Plain, N: Cell>(
  entries: [Entry<Item, N>],
  at: Int,
  count: Int,
) -> Bool {
  0 <= at < entries.size - 1 and entries[at].start.int() <= count < entries[at + 1].start.int()
}

pub spec fn total_of<Item: Plain, N: Cell>(entries: [Entry<Item, N>]) -> Int {
  if entries.size == 0 { 0 } else { entries[entries.size - 1].start.int() }
}

pub fn Counted.new() -> Counted<Item, N> { Counted<Item, N> {} }

// Stores entries in cells of type N, or returns none if some number doesn't fit.
pub fn Counted.of<Item: Plain, N: Cell, Draft: Plain>(
  drafts: [Entry<Draft, Int>],
  store: fn(Draft) -> Item?,
) -> Counted<Item, N>? {
  require drafts.size > 0, drafts[0].start == 0
  claim if result is some(counted) {
    counted.entries.size == drafts.size and every at, draft in drafts {
      counted.entries[at].start.int() == draft.start
        and identical(store(draft.item), some(counted.entries[at].item))
    }
  }

  var entries = List<Entry<Item, N>>()
  entries.reserve_exact(drafts.size)
  for draft in drafts {
    entries.push(Entry { start: try N.holding(draft.start), item: try store(draft.item) })
  }

  Counted.guided(entries)
}

// Adds the guide to entries that are in their cells already. Returns none if it doesn't fit in
// them.
pub fn Counted.guided(take entries: List<Entry<Item, N>>) -> Counted<Item, N>? {
  require entries.size > 0, entries[0].start.int() == 0
  claim if result is some(counted) { identical(counted.entries, entries) }

  entry_count = entries.size - 1
  total = entries[entry_count].start.int()
  if total == 0 { return Counted<Item, N> { entries } }

  bits = (total / (2 * entry_count)).bit_width()
  last_bucket = (total - 1) >> bits
  var guide = List<N>(), at = 0
  guide.reserve_exact(last_bucket + 2)
  for bucket in 0..=last_bucket {
    invariant guide.size == bucket and 0 <= at < entries.size
    invariant entries[at].start.int() <= bucket << bits

    // Each bucket so far names the entry that has its first tuple.
    invariant every done in 0..guide.size { has_tuple(entries, guide[done].int(), done << bits) }

    while entries[at + 1].start.int() <= bucket << bits {
      invariant 0 <= at < entries.size and entries[at].start.int() <= bucket << bits

      at += 1
    }

    guide.push(try N.holding(at))
  }

  guide.push(try N.holding(entry_count - 1))
  Counted { entries, guide, bits }
}

pub inline fn Counted.start(self, at: Int) -> Int { @entries[at].start.int() }

// Finds the entry that has tuple number `count`, which is never an empty one.
pub inline fn Counted.find(self, count: Int) -> Int {
  claim if 0 <= count < total_of(@entries) { has_tuple(@entries, result, count) }

  // It's usually the bucket's first entry or the next, and that choice doesn't take a branch.
  var at = @guide[count >> @bits].int()
  at += Int(@start(at + 1) <= count)
  if @start(at + 1) > count { return at }

  @search(count, at + 1)
}

// Does the same for an entry that's known to be at `from` or later.
fn Counted.search(self, count: Int, from: Int) -> Int {
  last = @guide[(count >> @bits) + 1].int()
  from + @entries[from + 1..=last].partition_point(entry => entry.start.int() <= count)
}
