// The counting tables as they're built, before their form is chosen.
//
// Each axis has a level. The last level's entries are rows, and those of the others are nodes,
// whose children are in the next level. A level's running count numbers the tuples under its
// entries, and the first level's count is the offset. Every range is in rungs.
part of building

// Where a node or a row is in its level. A band can have more rows than a list has room for.
pub type Position = Int where it >= 0

// An axis's range after some prefix. If no tuple begins with that prefix, the range is empty.
pub data Node {
  low: Int = 0,
  high: Int = -1,
  // Where the child for `low` is, in the next level.
  first: Position = 0,
  // If no later bound uses this axis, all of its rungs have the same child, and this is that
  // child's size. Otherwise each has a child of its own, and this is 0.
  stride: Int = 0,
  // The running count at this node, less that at its first child. Along a path from the root these
  // add up to the number of tuples that the path has passed over, apart from those in strides.
  shift: Int = 0,
}

// Where a prefix leads: an entry of the next level, and the offset of that entry's first tuple less
// its running count.
pub data Place { at: Int = 0, shifts: Int = 0 }

// Returns where the rung `low + position` leads, given the `shifts` of the node's own place.
pub inline fn Node.child(self, shifts: Int, position: Int) -> Place {
  Place {
    at: @first + if @stride == 0 { position } else { 0 },
    shifts: shifts + (@shift + position * @stride),
  }
}

// `entries` counts the nodes and rows, apart from a band's free rows.
pub type Draft {
  pub readonly levels: List<List<Entry<Node, Int>>>,
  pub readonly rows: DraftRows,
  pub readonly entries: Int,
  pub readonly size: Int,
}
  claim @rows.is_sound() and @rows.is_in_range()
  claim every level, nodes in @levels { is_counted(nodes, starts_in(@levels, @rows, level + 1)) }
  claim starts_in(@levels, @rows, 0) == [0, @size]
  claim @levels.is_empty() or @levels[0][0].item.first == 0

// One axis, whose range is empty. Nothing calls this, but a project that imports the package can't
// prove its claims unless Stet finds some value of each type that a `ProofOnly` holds. See
// `stet doc 18.8`.
pub spec fn Draft.empty() -> Draft {
  blank = Entry<Int, Int> { start: 0, item: 0 }
  band = Band<Int> { from: 1, to: 1, start: 0, end: 0, low: 0, slope: 0, size: 1 }
  Draft { levels: [], rows: DraftRows { listed: [blank, blank], band }, entries: 1, size: 0 }
}

// A level's running count at each entry, and then its total.
pub spec fn starts_in(levels: [List<Entry<Node, Int>>], rows: DraftRows, level: Int) -> [Int] {
  opaque

  claim if 0 <= level < levels.size {
    result.size == levels[level].size
      and every at in 0..result.size { result[at] == levels[level][at].start }
  }

  claim if level == levels.size {
    result.size == max(rows.count() + 1, 0)
      and every at in 0..result.size { result[at] == rows.start_of(at) }
  }

  if levels.get(level) is some(nodes) { return nodes.map(entry => entry.start) }
  range_list(0, rows.count() + 1).map(at => rows.start_of(at))
}

// Whether a level's counts add up those of the next, which are `below`.
pub spec fn is_counted(nodes: [Entry<Node, Int>], below: [Int]) -> Bool {
  is_rising(nodes)
    and (every at in 0..nodes.size - 1 {
      nodes[at].item.adds_up(nodes[at].start, nodes[at + 1].start, below)
    })
    and (has_strides(nodes, nodes.size - 1, true) or has_strides(nodes, nodes.size - 1, false))
}

// Either all of a level's nodes that aren't empty have a stride, or none does.
pub spec fn has_strides(nodes: [Entry<Node, Int>], count: Int, is_strided: Bool) -> Bool {
  every at in 0..min(count, nodes.size) {
    node = nodes[at].item
    node.low > node.high or (node.stride > 0) == is_strided
  }
}

pub spec fn Node.adds_up(self, start: Int, end: Int, below: [Int]) -> Bool {
  if @low > @high { return self == Node {} and start == end }

  width = @high - @low + 1
  last = @first + if @stride == 0 { width } else { 1 }
  if last >= below.size or start >= end or @shift != start - below[@first] { return false }

  size = below[last] - below[@first]
  if @stride == 0 {
    end - start == size
  } else {
    @stride > 0 and @stride == size and end - start == width * @stride
  }
}
