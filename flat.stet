// A faster form of the tables, for a layout whose numbers fit in 32 bits, and that has few sheets.
//
// A sheet is all the tuples that agree in all but their last two rungs. Here each sheet has an
// entry of its own, and so does each shorter prefix, while the rows are still shared. So a lookup
// adds nothing up until it reaches its sheet, and a reverse lookup goes straight there.
//
// Here a tuple or a prefix is its rungs, and not its indexes, as ladders.stet explains.
part proofs/flat

import ./building {
  Draft, Node, Place, branch_is_sound, child_follows, child_is_inside, child_place, dead_end,
  descends, has_strides, node_adds_up, slot_in_row,
}
import ./counted { Counted, Entry }
import ./rows { Row, RowPlace, Rows, free_rows }

// An axis's range after one prefix. A rung leads to the next level's entry `base + rung`.
type Fork { low: i32 = 0, high: i32 = -1, base: i32 = 0 }

inline fn Fork.child(self, rung: Int) -> Int? {
  if rung < @low or rung > @high { return none }
  Int(@base) + rung
}

// `fork` leads to the sheet's rows, and `shift` turns their running count into an offset.
type Sheet<rank> { prefix: [i32; max(rank - 2, 0)], fork: Fork = Fork {}, shift: i32 = 0 }

pub type Flat<rank> {
  // The first axis's fork, and those of the others that come before the sheets.
  root: Fork,
  forks: [List<Fork>; max(rank - 3, 0)],
  // Their running count is the offset.
  sheets: Counted<Sheet<rank>, i32>,
  // If the last axis's bounds don't use the axis before it, a sheet repeats its first row.
  repeats_rows: Bool,
  pub readonly rows: Rows<i32>,
  // The draft that it was made from, and the prefix of each fork and each sheet.
  pub readonly draft: ProofOnly<Draft>,
  prefixes: ProofOnly<List<Prefixes>>,
}
  claim @draft.levels.size == max(rank - 1, 0) and identical(@rows.draft, @draft.rows)
  claim @prefixes.size == max(rank - 1, 1) and are_linked(@draft, @root, @forks, @prefixes)
  claim if rank >= 2 {
    has_sheets(@draft, @sheets.entries, @prefixes[rank - 2], @repeats_rows)
      and (rank > 2 or @root == @sheets.entries[0].item.fork)
  }

// The forks and sheets may outnumber the entries of the general tables by this many.
const spare_entries = 1024

// A band's rows aren't stored, so only this many count as entries here. That's still a sheet for
// each copy of a band, if it has more rows than copies and the layout's size fits in 32 bits.
const counted_band_rows = 1 << 16

// A prefix, and where it leads in the general tables.
type Path<rank> { prefix: [i32; max(rank - 2, 0)], place: Place }

// Returns none if the layout doesn't suit this form.
pub fn Flat.of(draft: Draft) -> Flat<rank>? {
  require draft.levels.size == max(rank - 1, 0)
  claim if result is some(flat) { identical(flat.draft, draft) }

  size = try i32.of(draft.size)

  var root = Fork {}, forks = [List<Fork>(); max(rank - 3, 0)]
  var paths: List<Path<rank>> = [Path { prefix: [0; max(rank - 2, 0)], place: Place {} }]
  band_rows = Int(free_rows(draft.rows.band.to - draft.rows.band.from))
  var room = draft.entries + min(band_rows, counted_band_rows) + spare_entries
  spec var prefixes: [Prefixes] = [prefixes_of(paths, 0)]
  for axis in 0..rank - 2 {
    invariant prefixes.size == axis + 1 and prefixes[axis] == prefixes_of(paths, axis)
    invariant are_linked(draft, root, forks, prefixes) and are_placed(draft, paths, axis)

    (level, longer) = try extend(draft, axis, paths, edit room)
    if axis == 0 { root = level[0] } else { forks[axis - 1] = level }
    paths = longer
    spec prefixes = prefixes + [prefixes_of(paths, axis + 1)]
  }

  var sheets = Counted<Sheet<rank>, i32>(), repeats_rows = false
  if rank >= 2 {
    nodes = draft.levels[rank - 2]
    repeats_rows = nodes[..nodes.size - 1].any(entry => entry.item.stride > 0)
    sheets = try Counted.guided(try sheets_of(draft, paths, size))
    if rank == 2 { root = sheets.entries[0].item.fork }
  }

  rows = try Rows<i32>.of(draft.rows)
  Flat {
    root,
    forks,
    sheets,
    repeats_rows,
    rows,
    draft: proof_only(draft),
    prefixes: proof_only(prefixes),
  }
}

// Returns a fork for each path, and the paths that are one rung longer. They use up `room`.
fn extend<rank>(
  draft: Draft,
  axis: Size,
  paths: [Path<rank>],
  edit room: Int,
) -> (List<Fork>, List<Path<rank>>)? {
  spec before = prefixes_of(paths, axis)
  require axis < rank - 2
  proved require draft.levels.size == rank - 1
  proved require are_placed(draft, paths, axis), before.cover(draft, draft.size)
  claim if result is some((forks, longer)) {
    after = prefixes_of(longer, axis + 1)
    are_placed(draft, longer, axis + 1)
      and after.cover(draft, draft.size)
      and forks.size == paths.size
      and lead_on(draft, forks, before, after)
  }

  var forks = List<Fork>(), longer = List<Path<rank>>()
  for at, Path { prefix, place } in paths {
    invariant forks.size == at and are_placed(draft, longer, axis + 1)
    invariant prefixes_of(longer, axis + 1).cover(draft, before.offset(draft, at))
    invariant lead_on(draft, forks, before, prefixes_of(longer, axis + 1))

    node = draft.levels[axis][place.at].item
    fork = try fork_of(node, longer.size)
    room -= node.high - node.low + 1
    if room < 0 { return none }

    spec earlier = prefixes_of(longer, axis + 1)
    extend_path(draft, axis, prefix, place, edit longer)
    proof one_more_fork(draft, forks, fork, before, earlier, prefixes_of(longer, axis + 1))
    forks.push(fork)
  }

  (forks, longer)
}

// Adds a path for each rung that can follow the prefix.
inline fn extend_path<rank>(
  draft: Draft,
  axis: Size,
  prefix: [i32; max(rank - 2, 0)],
  place: Place,
  edit longer: List<Path<rank>>,
) {
  require axis < rank - 2
  proved require draft.levels.size == rank - 1
  proved require draft.has_place(widened(prefix, axis), place), are_placed(draft, longer, axis + 1)
  claim are_placed(draft, longer, axis + 1)
  claim adds_children(
    prefixes_of(old longer, axis + 1),
    prefixes_of(longer, axis + 1),
    widened(prefix, axis),
    draft.node(axis, place.at).low,
    draft.node(axis, place.at).high + 1,
  )

  node = draft.levels[axis][place.at].item
  longer.reserve(node.high - node.low + 1)
  for rung in node.low..node.high + 1 {
    invariant are_placed(draft, longer, axis + 1)
    invariant adds_children(
      prefixes_of(old longer, axis + 1),
      prefixes_of(longer, axis + 1),
      widened(prefix, axis),
      node.low,
      rung,
    )

    var path = Path<rank> { prefix, place: node.child(place.shifts, rung - node.low) }
    path.prefix[axis] = i32(rung)
    proof child_place(draft, widened(prefix, axis), place, rung)
    longer.push(path)
  }
}

// Returns an entry for each path's sheet, and then a blank one.
fn sheets_of<rank>(draft: Draft, paths: [Path<rank>], size: i32) -> List<Entry<Sheet<rank>, i32>>? {
  require rank >= 2
  proved require draft.levels.size == rank - 1, are_placed(draft, paths, rank - 2)
  claim if result is some(sheets) {
    sheets.size == paths.size + 1
      and sheets[paths.size].start == size
      and sheets[paths.size].item.fork == Fork {}
      and every at, path in paths { is_sheet(draft, sheets[at], widened(path.prefix, rank - 2)) }
  }

  var sheets = List<Entry<Sheet<rank>, i32>>()
  sheets.reserve_exact(paths.size + 1)
  for Path { prefix, place } in paths {
    Entry { start, item: node } = draft.levels[rank - 2][place.at]
    shift = try i32.of(place.shifts + node.shift)
    sheet = Sheet<rank> { prefix, fork: try fork_of(node, node.first), shift }
    sheets.push(Entry { start: i32(place.shifts + start), item: sheet })
  }

  sheets.push(Entry { start: size, item: Sheet { prefix: [0; max(rank - 2, 0)] } })
  sheets
}

fn fork_of(node: Node, first: Int) -> Fork? {
  low = try i32.of(node.low)
  Fork { low, high: try i32.of(node.high), base: try i32.of(first - low) }
}

inline fn Flat.fork(self, axis: Int, at: Int) -> Fork {
  claim if 0 <= axis < rank - 2 and @prefixes[axis].items.get(at) is some(prefix) {
    result.leads_on(@draft, prefix, @prefixes[axis + 1])
  }

  claim axis == 0 or 0 <= at < @prefixes[axis].items.size

  if axis == 0 { @root } else { @forks[axis - 1][at] }
}

// Returns the fork or the sheet that a prefix leads to.
inline fn Flat.follow(self, prefix: [Int]) -> Int? {
  require prefix.size <= rank - 2
  claim never panics
  claim if result is some(at) {
    @prefixes[prefix.size].has(at, prefix)
  } else {
    not @draft.leads(prefix)
  }

  var at = 0
  for axis, rung in prefix {
    invariant @prefixes[axis].has(at, prefix[..axis])

    at = try @fork(axis, at).child(rung)
  }

  at
}

// Calls `use` with the row that follows all but the last rung, with its offset as its `start`.
pub inline fn Flat.with_row_after<rank, R>(self, prefix: [Int], use: fn(Row) -> R?) -> R? {
  require prefix.size == max(rank - 1, 0)
  claim if not @draft.leads(prefix) { result is none }
  claim if @draft.leads(prefix) {
    any row: Row { @draft.has_row(prefix, row) and identical(result, use(row)) }
  }

  if rank < 2 { return use(@rows.row(0)) }

  proof dead_end(@draft, prefix, rank - 2)
  sheet_at = try @follow(prefix[..rank - 2])
  entry = @sheet(sheet_at)
  sheet = entry.item
  proof row_in_sheet(@draft, entry, @repeats_rows, prefix)
  at = try sheet.fork.child(prefix[rank - 2])
  if @repeats_rows {
    position = prefix[rank - 2] - sheet.fork.low
    row = @rows.row(at - position)
    return use(row.shifted(sheet.shift + position * row.size))
  }

  @rows.with_row(at, row => use(row.shifted(sheet.shift)))
}

// With two axes, the root is the only sheet.
inline fn Flat.sheet(self, at: Int) -> Entry<Sheet<rank>, i32> {
  claim if rank > 2 or (rank == 2 and at == 0) { @sheets.entries.get(at) == result }

  if rank == 2 {
    Entry { start: 0, item: Sheet<rank> { prefix: [0; max(rank - 2, 0)], fork: @root } }
  } else {
    @sheets.entries[at]
  }
}

// Returns the offsets at which a prefix's tuples start and end. It leaves out two rungs or more.
pub fn Flat.under(self, prefix: [Int]) -> (Int, Int)? {
  require prefix.size <= rank - 2
  claim @draft.has_span(prefix, result)

  // In each level, what's under the prefix is the entries `from..to`.
  var from = try @follow(prefix)
  var to = from + 1
  for axis in prefix.size..rank - 2 {
    invariant 0 <= from <= @prefixes[axis].items.size and 0 <= to <= @prefixes[axis].items.size
    invariant @prefixes[axis].offset(@draft, from) == @draft.branch(prefix).start
    invariant @prefixes[axis].offset(@draft, to) == @draft.branch(prefix).end

    if from == to { return none }
    (first, last) = (@fork(axis, from), @fork(axis, to - 1))
    (from, to) = (Int(first.base) + first.low, Int(last.base) + last.high + 1)
  }

  (@sheets.start(from), @sheets.start(to))
}

// Whether a tuple is in this sheet.
pub spec fn Flat.is_sheet_of(self, tuple: [Int], at: Int) -> Bool {
  rank < 2 or (tuple.size == rank and @prefixes[rank - 2].has(at, tuple[..rank - 2]))
}

// Writes the tuple at an offset that's in range, and which sheet it's in.
pub inline fn Flat.find(
  self,
  offset: i32,
  edit tuple: [Int; rank],
  edit sheet_at: Int,
) -> RowPlace {
  require rank >= 1
  spec is_in_range = 0 <= offset < @draft.size
  claim if is_in_range { @draft.slot(tuple) == Int(offset) }
  claim if is_in_range { @draft.has_row_place(tuple[..rank - 1], result) }
  claim if is_in_range { @is_sheet_of(tuple, sheet_at) }

  if rank < 2 {
    tuple[0] = @rows.row(0).low + offset
    return RowPlace {}
  }

  sheet_at = if rank == 2 { 0 } else { @sheets.find(offset) }
  entry = @sheet(sheet_at)
  Entry { start, item: sheet } = entry
  for axis in 0..rank - 2 { tuple[axis] = sheet.prefix[axis] }
  spec prefix = widened(sheet.prefix, rank - 2)
  prove tuple[..rank - 2] == prefix
  prove if is_in_range {
    @prefixes[rank - 2].has(sheet_at, prefix)
      and is_sheet(@draft, entry, prefix)
      and @draft.leads(prefix)
      and start <= offset < @draft.branch(prefix).end
  }

  Fork { low, high, base } = sheet.fork
  if @repeats_rows {
    row = @rows.row(Int(base) + low)
    tuple[rank - 2] = low + (Int(offset) - start) / row.size
    tuple[rank - 1] = row.low + (Int(offset) - start) % row.size
    prove tuple[..rank - 2] == prefix
    proof if is_in_range { found_in_repeats(@draft, entry, offset, tuple) }
    return RowPlace { at: Int(base) + low, rows_apart: 0, siblings: high - tuple[rank - 2] }
  }

  (at, rung) = @rows.find(Int(offset) - sheet.shift)
  tuple[rank - 2] = at - base
  tuple[rank - 1] = rung
  prove tuple[..rank - 2] == prefix
  proof if is_in_range { found_in_rows(@draft, entry, offset, tuple) }
  RowPlace { at, rows_apart: 1, siblings: high - tuple[rank - 2] }
}

// Moves a tuple on to the first row of the next sheet, or returns none if that sheet is empty.
pub inline fn Flat.next_sheet(self, edit tuple: [Int; rank], edit sheet_at: Int) -> RowPlace? {
  require rank >= 3
  claim if @is_sheet_of(old tuple, old sheet_at) and result is some(place) {
    @is_sheet_of(tuple, sheet_at) and @draft.follows_sheet(old tuple, tuple, place)
  }

  spec is_in_sheet = @is_sheet_of(tuple, sheet_at)
  sheet_at += 1
  entry = @sheet(sheet_at)
  sheet = entry.item
  Fork { low, high, base } = sheet.fork
  if low > high { return none }

  for axis in 0..rank - 2 { tuple[axis] = sheet.prefix[axis] }
  tuple[rank - 2] = low
  spec prefix = widened(sheet.prefix, rank - 2)
  prove tuple[..rank - 2] == prefix and tuple[..rank - 1] == prefix + [low]
  proof if is_in_sheet {
    prove @prefixes[rank - 2].has(sheet_at, prefix) and is_sheet(@draft, entry, prefix)
    child_follows(@draft, prefix, low)
    row_in_sheet(@draft, entry, @repeats_rows, tuple[..rank - 1])
    node_adds_up(@draft, rank - 2, @draft.branch(prefix).at)
  }

  RowPlace { at: Int(base) + low, rows_apart: Int(not @repeats_rows), siblings: Int(high) - low }
}
