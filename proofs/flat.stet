// How the flat tables stand for the draft that they were made from.
part of flat

// The prefixes of one size that have a path, in order.
spec data Prefixes { items: [[Int]] }

spec fn Prefixes.has(self, at: Int, prefix: [Int]) -> Bool {
  0 <= at < @items.size and @items[at] == prefix
}

// Where the tuples under prefix number `at` should start.
spec fn Prefixes.offset(self, draft: Draft, at: Int) -> Int {
  previous = @items.get(at - 1) else return 0
  draft.branch(previous).end
}

// Whether their tuples have the offsets up to `end`, with no gaps.
spec fn Prefixes.cover(self, draft: Draft, end: Int) -> Bool {
  @offset(draft, @items.size) == end and every at, prefix in @items {
    draft.leads(prefix) and draft.branch(prefix).start == @offset(draft, at)
  }
}

// The first `size` rungs of a stored prefix, as Ints.
spec fn widened(prefix: [i32], size: Int) -> [Int] {
  opaque

  claim result.size == size.clamp(0, prefix.size)
  claim every at in 0..result.size { result[at] == prefix[at] }

  range_list(0, min(size, prefix.size)).map(at => Int(prefix[at]))
}

spec fn prefixes_of<rank>(paths: [Path<rank>], size: Int) -> Prefixes {
  opaque

  claim result.items.size == paths.size
  claim every at in 0..paths.size { result.items[at] == widened(paths[at].prefix, size) }

  Prefixes { items: paths.map(path => widened(path.prefix, size)) }
}

spec fn are_placed<rank>(draft: Draft, paths: [Path<rank>], size: Int) -> Bool {
  every path in paths { draft.has_place(widened(path.prefix, size), path.place) }
}

// Whether `after` is `before`, and then the prefix with each rung in `low..end`.
spec fn adds_children(
  before: Prefixes,
  after: Prefixes,
  prefix: [Int],
  low: Int,
  end: Int,
) -> Bool {
  after.items.size == before.items.size + max(end - low, 0) and every at, item in after.items {
    item
      == if at < before.items.size {
        before.items[at]
      } else {
        prefix + [low + (at - before.items.size)]
      }
  }
}

// Whether each of the fork's rungs leads to the prefix that has it added.
spec fn Fork.leads_on(self, draft: Draft, prefix: [Int], after: Prefixes) -> Bool {
  branch = draft.branch(prefix)
  (from, to) = (@base + @low, @base + @high + 1)
  @low == branch.low
    and @high == branch.high
    and 0 <= from <= to <= after.items.size
    and after.offset(draft, from) == branch.start
    and after.offset(draft, to) == branch.end
    and every at in from..to { after.items[at] == prefix + [at - @base] }
}

spec fn lead_on(draft: Draft, forks: [Fork], before: Prefixes, after: Prefixes) -> Bool {
  forks.size <= before.items.size
    and every at, fork in forks { fork.leads_on(draft, before.items[at], after) }
}

proof fn one_more_fork(
  draft: Draft,
  forks: [Fork],
  fork: Fork,
  before: Prefixes,
  earlier: Prefixes,
  after: Prefixes,
) {
  require forks.size < before.items.size

  spec prefix = before.items[forks.size]
  spec branch = draft.branch(prefix)

  require draft.leads(prefix), prefix.size < draft.levels.size
  require lead_on(draft, forks, before, earlier), earlier.cover(draft, branch.start)
  require fork.low == branch.low,
    fork.high == branch.high,
    fork.base + fork.low == earlier.items.size
  require adds_children(earlier, after, prefix, branch.low, branch.high + 1)

  claim after.cover(draft, branch.end) and lead_on(draft, forks + [fork], before, after)

  branch_is_sound(draft, prefix)
  prove every at in 0..=earlier.items.size { after.offset(draft, at) == earlier.offset(draft, at) }

  prove every at in earlier.items.size..after.items.size {
    draft.branch(after.items[at]).start == after.offset(draft, at)
  } by {
    child_is_inside(draft, prefix.size, branch, max(at - fork.base - 1, branch.low))
  }

  if branch.low <= branch.high { child_is_inside(draft, prefix.size, branch, branch.high) }
}

// Whether the forks lead from the empty prefix to those of each larger size.
spec fn are_linked(draft: Draft, root: Fork, forks: [List<Fork>], prefixes: [Prefixes]) -> Bool {
  0 < prefixes.size <= forks.size + 2
    and prefixes[0].items == [[]]
    and (every level in prefixes { level.cover(draft, draft.size) })
    and (prefixes.size == 1 or root.leads_on(draft, [], prefixes[1]))
    and every axis in 1..prefixes.size - 1 {
      forks[axis - 1].size == prefixes[axis].items.size
        and lead_on(draft, forks[axis - 1], prefixes[axis], prefixes[axis + 1])
    }
}

spec fn is_sheet<rank>(draft: Draft, entry: Entry<Sheet<rank>, i32>, prefix: [Int]) -> Bool {
  branch = draft.branch(prefix)
  node = draft.node(prefix.size, branch.at)
  Sheet { fork, shift, .. } = entry.item
  widened(entry.item.prefix, rank - 2) == prefix
    and entry.start == branch.start
    and fork.low == node.low
    and fork.high == node.high
    and fork.base + fork.low == node.first
    and shift == branch.start - draft.start(prefix.size, branch.at) + node.shift
}

spec fn has_sheets<rank>(
  draft: Draft,
  sheets: [Entry<Sheet<rank>, i32>],
  prefixes: Prefixes,
  repeats_rows: Bool,
) -> Bool {
  count = prefixes.items.size
  repeats(draft, repeats_rows)
    and sheets.size == count + 1
    and sheets[count].start == draft.size
    and sheets[count].item.fork == Fork {}
    and every at, prefix in prefixes.items { is_sheet(draft, sheets[at], prefix) }
}

spec fn repeats(draft: Draft, repeats_rows: Bool) -> Bool {
  nodes = draft.levels.last() else return false
  has_strides(nodes, nodes.size - 1, repeats_rows)
}

// Where a sheet has the row that follows all but the last rung.
proof fn row_in_sheet<rank>(
  draft: Draft,
  entry: Entry<Sheet<rank>, i32>,
  repeats_rows: Bool,
  prefix: [Int],
) {
  require rank >= 2, prefix.size == draft.levels.size == rank - 1

  spec (earlier, rung) = (prefix[..rank - 2], prefix[rank - 2])
  spec (fork, shift) = (entry.item.fork, entry.item.shift)
  spec row = draft.branch(prefix)

  require draft.leads(earlier), is_sheet(draft, entry, earlier), repeats(draft, repeats_rows)

  claim draft.leads(prefix) == (fork.low <= rung <= fork.high)
  claim if draft.leads(prefix) {
    size = draft.rows.size_of(row.at)
    row.at == fork.base + (if repeats_rows { Int(fork.low) } else { rung })
      and 0 <= row.at < draft.rows.count()
      and row.start
        == draft.rows.start_of(row.at)
          + shift
          + (if repeats_rows { (rung - fork.low) * size } else { 0 })
      and row.end == row.start + size
      and row.low == draft.rows.low_of(row.at)
      and (draft.node(rank - 2, draft.branch(earlier).at).stride > 0) == repeats_rows
  }

  branch_is_sound(draft, earlier)
  node_adds_up(draft, rank - 2, draft.branch(earlier).at)
}

spec fn is_in_sheet<rank>(
  draft: Draft,
  entry: Entry<Sheet<rank>, i32>,
  offset: Int,
  tuple: [Int],
) -> Bool {
  rank >= 2
    and tuple.size == rank
    and draft.levels.size == rank - 1
    and draft.leads(tuple[..rank - 2])
    and is_sheet(draft, entry, tuple[..rank - 2])
    and entry.start <= offset < draft.branch(tuple[..rank - 2]).end
}

// The search by offset, in a sheet that repeats its first row.
proof fn found_in_repeats<rank>(
  draft: Draft,
  entry: Entry<Sheet<rank>, i32>,
  offset: Int,
  tuple: [Int],
) {
  spec (low, high, base) = (entry.item.fork.low, entry.item.fork.high, entry.item.fork.base)
  spec size = draft.rows.size_of(base + low)

  require is_in_sheet(draft, entry, offset, tuple), repeats(draft, true), size != 0
  require tuple[rank - 2] == low + (offset - entry.start) / size
  require tuple[rank - 1] == draft.rows.low_of(base + low) + (offset - entry.start) % size

  claim draft.slot(tuple) == offset
  claim draft.has_row_place(tuple[..rank - 1], RowPlace {
    at: base + low,
    rows_apart: 0,
    siblings: high - tuple[rank - 2],
  })

  branch_is_sound(draft, tuple[..rank - 2])
  node_adds_up(draft, rank - 2, draft.branch(tuple[..rank - 2]).at)
  prove size > 0 and offset - entry.start < (high - low + 1) * size
  prove low <= tuple[rank - 2] <= high
  row_in_sheet(draft, entry, true, tuple[..rank - 1])
  slot_in_row(draft, tuple)
}

// The same, in a sheet that has a row for each rung.
proof fn found_in_rows<rank>(
  draft: Draft,
  entry: Entry<Sheet<rank>, i32>,
  offset: Int,
  tuple: [Int],
) {
  require is_in_sheet(draft, entry, offset, tuple), repeats(draft, false)

  spec (high, base) = (entry.item.fork.high, entry.item.fork.base)
  spec (at, count) = (base + tuple[rank - 2], offset - entry.item.shift)

  require if 0 <= count < draft.rows.start_of(draft.rows.count()) {
    0 <= at < draft.rows.count()
      and draft.rows.start_of(at) <= count < draft.rows.start_of(at + 1)
      and tuple[rank - 1] == draft.rows.low_of(at) + (count - draft.rows.start_of(at))
  }

  claim draft.slot(tuple) == offset
  claim draft.has_row_place(tuple[..rank - 1], RowPlace {
    at,
    rows_apart: 1,
    siblings: high - tuple[rank - 2],
  })

  prefix = tuple[..rank - 2]
  sheet = draft.branch(prefix)
  branch_is_sound(draft, prefix)
  node_adds_up(draft, rank - 2, sheet.at)
  descends(
    draft,
    prefix,
    offset,
    sheet.at,
    offset - sheet.start + draft.start(rank - 2, sheet.at),
    tuple[rank - 2],
    at,
    count,
  )
  prove prefix + [tuple[rank - 2]] == tuple[..rank - 1]
  row_in_sheet(draft, entry, false, tuple[..rank - 1])
  slot_in_row(draft, tuple)
}
