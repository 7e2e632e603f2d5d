// A faster form of the tables, for a layout whose numbers fit in 32 bits, and that has few sheets.
//
// A sheet is all the tuples that agree in all but their last two indexes. Here each sheet has an
// entry of its own, and so does each shorter prefix, while the rows are still shared. So a lookup
// adds nothing up until it reaches its sheet, and a reverse lookup goes straight there.
import ./building { Draft, Node, Place }
import ./counted { Counted, Entry }
import ./rows { Row, RowPlace, Rows }

// An axis's range after one prefix. An index leads to the next level's entry `base + index`.
type Fork { low: i32 = 0, high: i32 = -1, base: i32 = 0 }

inline fn Fork.child(self, index: Int) -> Int? {
  if index < @low or index > @high { return none }
  Int(@base) + index
}

// `fork` leads to the sheet's rows, and `shift` turns their running count into an offset.
type Sheet<rank> { prefix: [i32; max(rank - 2, 0)], fork: Fork = Fork {}, shift: i32 = 0 }

pub type Flat<rank> {
  // The first axis's fork, and those of the others that come before the sheets.
  root: Fork,
  forks: [List<Fork>; max(rank - 3, 0)],
  // Their running count is the offset.
  sheets: Counted<Sheet<rank>, i32>,
  // If the last axis's bounds don't use the index before it, a sheet repeats its first row.
  repeats_rows: Bool,
  pub readonly rows: Rows<i32>,
}

// The forks and sheets may outnumber the entries of the shared tables by this many.
const spare_entries = 1024

// A prefix, and where it leads in the shared tables.
type Path<rank> { prefix: [i32; max(rank - 2, 0)], place: Place }

// Returns none if the layout doesn't suit this form.
pub fn Flat.of(draft: Draft) -> Flat<rank>? {
  size = try i32.of(draft.size)

  var root = Fork {}, forks = [List<Fork>(); max(rank - 3, 0)]
  var paths: List<Path<rank>> = [Path { prefix: [0; max(rank - 2, 0)], place: Place {} }]
  var room = draft.entries + spare_entries
  for axis in 0..rank - 2 {
    var longer = List<Path<rank>>()
    for Path { prefix, place } in paths {
      node = draft.levels[axis][place.at].item
      fork = try fork_of(node, longer.size)
      if axis == 0 { root = fork } else { forks[axis - 1].push(fork) }

      room -= node.high - node.low + 1
      if room < 0 { return none }
      longer.reserve(node.high - node.low + 1)
      for index in node.low..=node.high {
        var path = Path<rank> { prefix, place: node.child(place.shifts, index - node.low) }
        path.prefix[axis] = i32(index)
        longer.push(path)
      }
    }

    paths = longer
  }

  var sheets = List<Entry<Sheet<rank>, i32>>(), repeats_rows = false
  if rank >= 2 {
    sheets.reserve_exact(paths.size + 1)
    for Path { prefix, place } in paths {
      Entry { start, item: node } = draft.levels[rank - 2][place.at]
      shift = try i32.of(place.shifts + node.shift)
      sheet = Sheet<rank> { prefix, fork: try fork_of(node, node.first), shift }
      sheets.push(Entry { start: i32(place.shifts + start), item: sheet })
      if rank == 2 { root = sheet.fork }
      if node.stride > 0 { repeats_rows = true }
    }
  }

  sheets.push(Entry { start: size, item: Sheet { prefix: [0; max(rank - 2, 0)] } })

  Flat {
    root,
    forks,
    sheets: if rank < 2 { Counted() } else { try Counted.guided(sheets) },
    repeats_rows,
    rows: try Rows<i32>.of(draft.rows),
  }
}

fn fork_of(node: Node, first: Int) -> Fork? {
  low = try i32.of(node.low)
  Fork { low, high: try i32.of(node.high), base: try i32.of(first - low) }
}

inline fn Flat.fork(self, axis: Int, at: Int) -> Fork {
  if axis == 0 { @root } else { @forks[axis - 1][at] }
}

// Returns the fork or the sheet that a prefix leads to.
inline fn Flat.follow(self, prefix: [Int]) -> Int? {
  var at = 0
  for axis, index in prefix { at = try @fork(axis, at).child(index) }
  at
}

// Calls `use` with the row that follows all but the last index, with its offset as its `start`.
pub inline fn Flat.with_row_after<rank, R>(self, prefix: [Int], use: fn(Row) -> R?) -> R? {
  if rank < 2 { return use(@rows.row(0)) }

  sheet = @sheet(try @follow(prefix[..rank - 2])).item
  at = try sheet.fork.child(prefix[rank - 2])
  if @repeats_rows {
    step = prefix[rank - 2] - sheet.fork.low
    row = @rows.row(at - step)
    return use(row.shifted(sheet.shift + step * row.size))
  }

  @rows.with_row(at, row => use(row.shifted(sheet.shift)))
}

// With two indexes, the root is the only sheet.
inline fn Flat.sheet(self, at: Int) -> Entry<Sheet<rank>, i32> {
  if rank == 2 {
    Entry { start: 0, item: Sheet<rank> { prefix: [0; max(rank - 2, 0)], fork: @root } }
  } else {
    @sheets.entries[at]
  }
}

// Returns the offsets at which a prefix's tuples start and end. It leaves out two indexes or more.
pub fn Flat.under(self, prefix: [Int]) -> (Int, Int)? {
  require prefix.size <= rank - 2

  // In each level, what's under the prefix is the entries `from..to`.
  var from = try @follow(prefix)
  var to = from + 1
  for axis in prefix.size..rank - 2 {
    if from == to { return none }
    (first, last) = (@fork(axis, from), @fork(axis, to - 1))
    (from, to) = (Int(first.base) + first.low, Int(last.base) + last.high + 1)
  }

  (@sheets.start(from), @sheets.start(to))
}

// Writes the tuple at an offset that's in range, and which sheet it's in.
pub inline fn Flat.find(
  self,
  offset: i32,
  edit tuple: [Int; rank],
  edit sheet_at: Int,
) -> RowPlace {
  require rank >= 1

  if rank < 2 {
    tuple[0] = @rows.row(0).low + offset
    return RowPlace {}
  }

  sheet_at = if rank == 2 { 0 } else { @sheets.find(offset) }
  Entry { start, item: sheet } = @sheet(sheet_at)
  for axis in 0..rank - 2 { tuple[axis] = sheet.prefix[axis] }

  Fork { low, high, base } = sheet.fork
  if @repeats_rows {
    row = @rows.row(Int(base) + low)
    tuple[rank - 2] = low + (Int(offset) - start) / row.size
    tuple[rank - 1] = row.low + (Int(offset) - start) % row.size
    return RowPlace { at: Int(base) + low, step: 0, siblings: high - tuple[rank - 2] }
  }

  (at, index) = @rows.find(Int(offset) - sheet.shift)
  tuple[rank - 2] = at - base
  tuple[rank - 1] = index
  RowPlace { at, step: 1, siblings: high - tuple[rank - 2] }
}

// Moves a tuple on to the first row of the next sheet, or returns none if that sheet is empty.
pub inline fn Flat.next_sheet(self, edit tuple: [Int; rank], edit sheet_at: Int) -> RowPlace? {
  require rank >= 3

  sheet_at += 1
  sheet = @sheet(sheet_at).item
  Fork { low, high, base } = sheet.fork
  if low > high { return none }

  for axis in 0..rank - 2 { tuple[axis] = sheet.prefix[axis] }
  tuple[rank - 2] = low
  RowPlace { at: Int(base) + low, step: Int(not @repeats_rows), siblings: Int(high) - low }
}
