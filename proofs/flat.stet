// How the flat tables stand for the draft that they were made from.
part of flat

// The prefixes of one size that have a path, in order.
spec data Prefixes { items: [[Int]] }

// Where the tuples under prefix number `at` should start.
spec fn Prefixes.offset(self, draft: Draft, at: Int) -> Int {
  previous = @items.get(at - 1) else return 0
  draft.branch(previous).end
}

// Whether their tuples have the offsets up to `end`, with no gaps.
spec fn Prefixes.cover(self, draft: Draft, end: Int) -> Bool {
  @offset(draft, @items.size) == end and every at, prefix in @items {
    draft.leads(prefix) and draft.branch(prefix).start == @offset(draft, at)
  }
}

spec fn indexes(prefix: [i32], size: Int) -> [Int] {
  opaque

  claim result.size == size.clamp(0, prefix.size)
  claim every at in 0..result.size { result[at] == prefix[at] }

  range_list(0, min(size, prefix.size)).map(at => Int(prefix[at]))
}

spec fn prefixes_of<rank>(paths: [Path<rank>], size: Int) -> Prefixes {
  opaque

  claim result.items.size == paths.size
  claim every at in 0..paths.size { result.items[at] == indexes(paths[at].prefix, size) }

  Prefixes { items: paths.map(path => indexes(path.prefix, size)) }
}

spec fn are_placed<rank>(draft: Draft, paths: [Path<rank>], size: Int) -> Bool {
  every path in paths { draft.has_place(indexes(path.prefix, size), path.place) }
}

// Whether `after` is `before`, and then the prefix with each index in `low..end`.
spec fn adds_children(
  before: Prefixes,
  after: Prefixes,
  prefix: [Int],
  low: Int,
  end: Int,
) -> Bool {
  after.items.size == before.items.size + max(end - low, 0) and every at, item in after.items {
    item
      == if at < before.items.size {
        before.items[at]
      } else {
        prefix + [low + (at - before.items.size)]
      }
  }
}

// Whether each of the fork's indexes leads to the prefix that has it added.
spec fn Fork.leads_on(self, draft: Draft, prefix: [Int], after: Prefixes) -> Bool {
  branch = draft.branch(prefix)
  (from, to) = (@base + @low, @base + @high + 1)
  @low == branch.low
    and @high == branch.high
    and 0 <= from <= to <= after.items.size
    and after.offset(draft, from) == branch.start
    and after.offset(draft, to) == branch.end
    and every at in from..to { after.items[at] == prefix + [at - @base] }
}

spec fn lead_on(draft: Draft, forks: [Fork], before: Prefixes, after: Prefixes) -> Bool {
  forks.size <= before.items.size
    and every at, fork in forks { fork.leads_on(draft, before.items[at], after) }
}

proof fn one_more_fork(
  draft: Draft,
  forks: [Fork],
  fork: Fork,
  before: Prefixes,
  earlier: Prefixes,
  after: Prefixes,
) {
  require forks.size < before.items.size

  spec prefix = before.items[forks.size]
  spec branch = draft.branch(prefix)

  require draft.leads(prefix), prefix.size < draft.levels.size
  require lead_on(draft, forks, before, earlier), earlier.cover(draft, branch.start)
  require fork.low == branch.low,
    fork.high == branch.high,
    fork.base + fork.low == earlier.items.size
  require adds_children(earlier, after, prefix, branch.low, branch.high + 1)

  claim after.cover(draft, branch.end) and lead_on(draft, forks + [fork], before, after)

  branch_is_sound(draft, prefix)
  node_adds_up(draft, prefix.size, branch.at)
  prove every at in 0..=earlier.items.size { after.offset(draft, at) == earlier.offset(draft, at) }
  prove every at in earlier.items.size..after.items.size {
    draft.leads(after.items[at])
      and draft.branch(after.items[at]) == draft.child(prefix.size, branch, at - fork.base)
  }

  prove every at in earlier.items.size..after.items.size {
    draft.branch(after.items[at]).start == after.offset(draft, at)
  } by {
    child_is_inside(draft, prefix.size, branch, max(at - fork.base - 1, branch.low))
  }

  if branch.low <= branch.high { child_is_inside(draft, prefix.size, branch, branch.high) }
  prove fork.leads_on(draft, prefix, after)
}

// Whether the forks lead from the empty prefix to those of each larger size.
spec fn are_linked(draft: Draft, root: Fork, forks: [List<Fork>], prefixes: [Prefixes]) -> Bool {
  0 < prefixes.size <= forks.size + 2
    and prefixes[0].items == [[]]
    and (every level in prefixes { level.cover(draft, draft.size) })
    and (prefixes.size == 1 or root.leads_on(draft, [], prefixes[1]))
    and every axis in 1..prefixes.size - 1 {
      forks[axis - 1].size == prefixes[axis].items.size
        and lead_on(draft, forks[axis - 1], prefixes[axis], prefixes[axis + 1])
    }
}

spec fn is_sheet<rank>(draft: Draft, entry: Entry<Sheet<rank>, i32>, prefix: [Int]) -> Bool {
  branch = draft.branch(prefix)
  node = draft.node(prefix.size, branch.at)
  Sheet { fork, shift, .. } = entry.item
  indexes(entry.item.prefix, rank - 2) == prefix
    and entry.start == branch.start
    and fork.low == node.low
    and fork.high == node.high
    and fork.base + fork.low == node.first
    and shift == branch.start - draft.start(prefix.size, branch.at) + node.shift
}

spec fn has_sheets<rank>(
  draft: Draft,
  sheets: [Entry<Sheet<rank>, i32>],
  prefixes: Prefixes,
  repeats_rows: Bool,
) -> Bool {
  nodes = draft.levels.last() else return false
  count = prefixes.items.size
  has_strides(nodes, nodes.size - 1, repeats_rows)
    and sheets.size == count + 1
    and sheets[count].start == draft.size
    and sheets[count].item.fork == Fork {}
    and every at, prefix in prefixes.items { is_sheet(draft, sheets[at], prefix) }
}
