// The general form of the tables, which suits any bounds, and the lookups in it. building.stet says
// how the tables are made, and flat.stet has a faster form that suits most.
//
// Here a tuple or a prefix is its rungs, and not its indexes, as ladders.stet explains.
import ./building {
  Draft, Node, Place, branch_is_sound, child_fits, child_follows, child_place, descends, is_under,
  slot_in_row,
}
import ./counted { Counted, Entry }
import ./rows { Row, RowPlace, Rows }

// The lookups' claims say that they give the answers of `draft`, which is only kept in proofs.
pub type General<rank> {
  levels: [Counted<Node, Int>; max(rank - 1, 0)],
  pub readonly rows: Rows<Int>,
  pub readonly draft: ProofOnly<Draft>,
}
  claim @draft.levels.size == @levels.size and identical(@rows.draft, @draft.rows)
  claim every axis, level in @levels { level.entries == @draft.levels[axis] }

pub fn General.new(draft: Draft) -> General<rank> {
  require draft.levels.size == max(rank - 1, 0)
  claim identical(result.draft, draft)

  var levels = [Counted<Node, Int>(); max(rank - 1, 0)]
  for axis in 0..rank - 1 {
    nodes = draft.levels[axis]
    levels[axis] =
      Counted<Node, Int>.of(nodes, node => some(node)) else panic("an Int holds any count")
  }

  rows = Rows<Int>.of(draft.rows) else panic("an Int holds any row")
  General { levels, rows, draft: proof_only(draft) }
}

inline fn General.follow(self, prefix: [Int]) -> Place? {
  require prefix.size <= @levels.size
  claim never panics
  claim if result is some(place) {
    @draft.has_place(prefix, place)
  } else {
    not @draft.leads(prefix)
  }

  var place = Place {}
  for axis, rung in prefix {
    proof child_fits(@draft, prefix[..axis], place, rung)
    node = @levels[axis].entries[place.at].item
    proof { child_place(@draft, prefix[..axis], place, rung) }

    if rung < node.low or rung > node.high { return none }
    place = node.child(place.shifts, rung - node.low)
  }

  place
}

// Returns the row that follows all but the last rung, with its offset as its `start`.
pub inline fn General.row_after(self, prefix: [Int]) -> Row? {
  require prefix.size == @levels.size
  claim never panics
  claim @draft.has_row(prefix, result)

  Place { at, shifts } = try @follow(prefix)
  proof branch_is_sound(@draft, prefix)
  @rows.row(at).shifted(shifts)
}

// Returns the offsets at which a prefix's tuples start and end. It leaves out two rungs or more.
pub fn General.under(self, prefix: [Int]) -> (Int, Int)? {
  require prefix.size <= rank - 2
  claim @draft.has_span(prefix, result)

  Place { at, shifts } = try @follow(prefix)
  proof branch_is_sound(@draft, prefix)
  level = @levels[prefix.size]
  (shifts + level.start(at), shifts + level.start(at + 1))
}

// Whether `path` has the node that the tuple passes in each of the first `count` levels.
pub spec fn is_path(draft: Draft, tuple: [Int], path: [Int], count: Int) -> Bool {
  count <= tuple.size == path.size
    and every axis in 0..count { path[axis] == draft.branch(tuple[..axis]).at }
}

// Writes the tuple at an offset that's in range, and the node that it passes in each level.
pub inline fn General.find(
  self,
  offset: Int,
  edit tuple: [Int; rank],
  edit path: [Int; rank],
) -> RowPlace {
  require rank >= 1
  spec is_in_range = 0 <= offset < @draft.size
  claim if is_in_range { @draft.slot(tuple) == offset }
  claim if is_in_range { @draft.has_row_place(tuple[..rank - 1], result) }
  claim if is_in_range { is_path(@draft, tuple, path, rank - 1) }

  var at = 0, count = offset, place = RowPlace {}
  spec var prefix: [Int] = []
  for axis in 0..rank - 2 {
    invariant tuple[..axis] == prefix
    invariant if is_in_range { is_under(@draft, prefix, offset, at, count) }
    invariant if is_in_range {
      every done in 0..axis { path[done] == @draft.branch(prefix[..done]).at }
    }

    spec (parent, parent_count) = (at, count)
    path[axis] = at
    (tuple[axis], at) =
      descend(@levels[axis].entries[at], edit count, n => @levels[axis + 1].find(n))
    proof if is_in_range {
      descends(@draft, prefix, offset, parent, parent_count, tuple[axis], at, count)
    }

    spec prefix = prefix + [tuple[axis]]
  }

  if rank >= 2 {
    spec (parent, parent_count) = (at, count)
    path[rank - 2] = at
    sheet = @levels[rank - 2].entries[at]
    (tuple[rank - 2], at) = descend(sheet, edit count, n => @rows.find(n).0)
    proof if is_in_range {
      descends(@draft, prefix, offset, parent, parent_count, tuple[rank - 2], at, count)
    }

    spec prefix = prefix + [tuple[rank - 2]]
    place = row_place(sheet.item, at, tuple[rank - 2])
  }

  row = @rows.row(at)
  tuple[rank - 1] = row.low + (count - row.start)
  prove tuple[..rank - 1] == prefix
  proof if is_in_range { slot_in_row(@draft, tuple) }
  place
}

// Returns the rung and the child under which a node has the level's tuple number `count`, and
// turns `count` into the next level's number for it. `find` searches that level.
inline fn descend(entry: Entry<Node, Int>, edit count: Int, find: fn(Int) -> Int) -> (Int, Int) {
  Entry { start, item: node } = entry
  if node.stride > 0 {
    position = (count - start) / node.stride
    count -= position * node.stride + node.shift
    return (node.low + position, node.first)
  }

  count -= node.shift
  child = find(count)
  (node.low + (child - node.first), child)
}

inline fn row_place(node: Node, at: Int, rung: Int) -> RowPlace {
  RowPlace { at, rows_apart: Int(node.stride == 0), siblings: node.high - rung }
}

// Moves a tuple and its path on to the first row of the next sheet, which there has to be. Returns
// none if the next prefix leads nowhere.
pub inline fn General.next_sheet(
  self,
  edit tuple: [Int; rank],
  edit path: [Int; rank],
) -> RowPlace? {
  require rank >= 3
  spec is_in_sheet =
    @draft.leads((old tuple)[..rank - 2]) and is_path(@draft, old tuple, old path, rank - 1)
  spec end = @draft.branch((old tuple)[..rank - 2]).end
  claim if is_in_sheet and result is some(place) {
    is_path(@draft, tuple, path, rank - 1) and @draft.follows_sheet(old tuple, tuple, place)
  }

  // As in an odometer, the innermost rung that can go up does so, and the later ones start over.
  var raised = rank - 3
  while tuple[raised] == @levels[raised].entries[path[raised]].item.high {
    invariant if is_in_sheet {
      @draft.leads(tuple[..raised + 1]) and @draft.branch(tuple[..raised + 1]).end == end
    }

    proof if is_in_sheet { child_follows(@draft, tuple[..raised], tuple[raised]) }
    raised -= 1
  }

  spec var prefix: [Int] = tuple[..raised] + [tuple[raised] + 1]
  proof if is_in_sheet { child_follows(@draft, tuple[..raised], tuple[raised] + 1) }

  tuple[raised] += 1

  var node = @levels[raised].entries[path[raised]].item
  var at: Int = node.first + if node.stride == 0 { tuple[raised] - node.low } else { 0 }
  for axis in raised + 1..rank - 1 {
    invariant tuple[..axis] == prefix
    invariant if is_in_sheet {
      @draft.leads(prefix)
        and at == @draft.branch(prefix).at
        and @draft.branch(prefix).start == end
        and node == @draft.node(axis - 1, path[axis - 1])
        and (axis == raised + 1 or prefix[axis - 1] == node.low)
        and every done in 0..axis { path[done] == @draft.branch(prefix[..done]).at }
    }

    node = @levels[axis].entries[at].item
    if node.low > node.high { return none }
    proof if is_in_sheet { child_follows(@draft, prefix, node.low) }
    (tuple[axis], path[axis], at) = (node.low, at, node.first)
    spec prefix = prefix + [node.low]
  }

  proof if is_in_sheet { child_follows(@draft, prefix[..rank - 2], node.low) }
  row_place(node, at, node.low)
}
