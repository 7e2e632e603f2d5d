// What a draft means, as a tree of prefixes. The claims on the lookups are in these terms. Here,
// as in the tables, a tuple or a prefix is its rungs.
part of building

// The tuples that begin with one prefix. They have the offsets `start..end`, and their next rung
// is in `low..=high`. The prefix leads to entry `at` of its level.
pub spec data Branch { at: Int, start: Int, end: Int, low: Int, high: Int }

// Whether the tuples whose rungs have a path are just those that the bounds allow.
pub spec fn Draft.lays_out(self, axes: [Axis]) -> Bool {
  @levels.size == axes.size - 1
    and (every tuple: List<Int> {
      if tuple.size == axes.size { @reaches(axes, tuple) == allows(axes, tuple) }
    })
    and every rungs: List<Int> {
      if @leads(rungs) { are_in_range(axes, rungs) }
    }
}

// Whether a prefix of true indexes skips none, and its rungs have a path.
pub spec fn Draft.reaches(self, axes: [Axis], prefix: [Int]) -> Bool {
  is_on_rungs(axes, prefix) and @leads(rungs_of(axes, prefix))
}

// Whether each rung of the prefix is in the range that those before it lead to.
pub spec fn Draft.leads(self, prefix: [Int]) -> Bool {
  rung = prefix.last() else return true
  earlier = prefix[..prefix.size - 1]
  earlier.size <= @levels.size
    and @leads(earlier)
    and @branch(earlier).low <= rung <= @branch(earlier).high
}

pub spec fn Draft.branch(self, prefix: [Int]) -> Branch {
  rung = prefix.last() else return @branch_at(0, 0, 0)
  @child(prefix.size - 1, @branch(prefix[..prefix.size - 1]), rung)
}

pub spec fn Draft.child(self, level: Int, parent: Branch, rung: Int) -> Branch {
  opaque

  position = rung - parent.low
  if level >= @levels.size {
    return Branch {
      at: 0,
      start: parent.start + position,
      end: parent.start + position + 1,
      low: 0,
      high: -1,
    }
  }

  Node { first, stride, .. } = @node(level, parent.at)
  if stride > 0 {
    return @branch_at(level + 1, first, parent.start + position * stride)
  }

  passed = @start(level + 1, first + position) - @start(level + 1, first)
  @branch_at(level + 1, first + position, parent.start + passed)
}

pub spec fn Draft.branch_at(self, level: Int, at: Int, start: Int) -> Branch {
  size = @start(level, at + 1) - @start(level, at)
  if level < @levels.size {
    Branch { at, start, end: start + size, low: @node(level, at).low, high: @node(level, at).high }
  } else {
    Branch {
      at,
      start,
      end: start + size,
      low: @rows.low_of(at),
      high: @rows.low_of(at) + size - 1,
    }
  }
}

// The number of entries in a level.
pub spec fn Draft.count(self, level: Int) -> Int { starts_in(@levels, @rows, level).size - 1 }

pub spec fn Draft.start(self, level: Int, at: Int) -> Int {
  starts_in(@levels, @rows, level).get(at) else 0
}

pub spec fn Draft.node(self, level: Int, at: Int) -> Node {
  nodes = @levels.get(level) else return Node {}
  nodes.get(at)?.item else Node {}
}

// Whether this is the branch at some entry of the level, for some offset.
pub spec fn Draft.is_branch(self, level: Int, branch: Branch) -> Bool {
  0 <= level <= @levels.size
    and 0 <= branch.at < @count(level)
    and branch == @branch_at(level, branch.at, branch.start)
}

// The offset of a tuple's slot, or none if it has no path.
pub spec fn Draft.slot(self, tuple: [Int]) -> Int? {
  if @leads(tuple) { @branch(tuple).start } else { none }
}

// The same, for a tuple of true indexes.
pub spec fn Draft.slot_of(self, axes: [Axis], tuple: [Int]) -> Int? {
  if is_on_rungs(axes, tuple) { @slot(rungs_of(axes, tuple)) } else { none }
}

// Whether this is the row that follows all but the last rung, with its offset as its `start`.
pub spec fn Draft.has_row(self, prefix: [Int], found: Row?) -> Bool {
  row = found else return not @leads(prefix)
  Branch { start, end, low, .. } = @branch(prefix)
  @leads(prefix) and row.low == low and row.start == start and row.size == end - start
}

// Whether a row starts with this tuple at this offset, and has `size` tuples, which isn't 0.
pub spec fn Draft.has_run(self, first: [Int], offset: Int, size: Int) -> Bool {
  rung = first.last() else return false
  prefix = first[..first.size - 1]
  Branch { start, end, low, .. } = @branch(prefix)
  @leads(prefix) and rung == low and offset == start and 0 < size == end - start
}

// Whether these are the offsets at which a prefix's tuples start and end. None means it has none.
pub spec fn Draft.has_span(self, prefix: [Int], found: (Int, Int)?) -> Bool {
  Branch { start, end, .. } = @branch(prefix)
  span = found else return not @leads(prefix) or start == end
  @leads(prefix) and span.0 == start and span.1 == end
}

// Whether the prefix leads to this place.
pub spec fn Draft.has_place(self, prefix: [Int], place: Place) -> Bool {
  @leads(prefix)
    and place.at == @branch(prefix).at
    and place.shifts == @branch(prefix).start - @start(prefix.size, place.at)
}

// Whether the row that follows all but the last rung is at this place.
pub spec fn Draft.has_row_place(self, prefix: [Int], place: RowPlace) -> Bool {
  rung = prefix.last() else return place == RowPlace {}
  sheet = @branch(prefix[..prefix.size - 1])
  @leads(prefix)
    and place.at == @branch(prefix).at
    and place.rows_apart == (if @node(prefix.size - 1, sheet.at).stride == 0 { 1 } else { 0 })
    and place.siblings == sheet.high - rung
}

// Whether a tuple's row is at this place, and starts where an earlier tuple's sheet ends.
pub spec fn Draft.follows_sheet(self, earlier: [Int], tuple: [Int], place: RowPlace) -> Bool {
  earlier.size == tuple.size >= 2
    and @has_row_place(tuple[..tuple.size - 1], place)
    and @branch(tuple[..tuple.size - 1]).start == @branch(earlier[..tuple.size - 2]).end
}
