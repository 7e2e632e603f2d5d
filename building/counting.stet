// Counts the tuples under each node. A node's children are side by side, so one running count over
// the next level serves every parent.
part of building

// Fills in each node's count, stride and shift, given the levels below it. The total is at most the
// size of the layout, since each node stands for a different prefix.
fn count_tuples(edit nodes: Nodes, is_strided: Bool, levels: [Nodes], rows: DraftRows)
    fails LayoutError {
  spec below = starts_in(levels, rows, 0)
  proved require is_uncounted(nodes), rows.is_sound()
  proved require levels.size == 0 or is_rising(levels[0])
  claim nodes.size == old nodes.size
  claim if succeeds { is_counted(nodes, below) }
  claim if succeeds {
    are_kept(old nodes, nodes, nodes.size - 1, is_strided, below)
  }

  prove every after in 0..below.size {
    every before in 0..after { below[before] <= below[after] }
  }

  var total = 0
  nodes[0].start = 0
  for at in 0..nodes.size - 1 {
    invariant nodes.size == old nodes.size and nodes[at].start == total
    invariant is_rising(nodes[..=at]) and has_strides(nodes, at, is_strided)

    // Each node so far has as many tuples as its children do.
    invariant every done in 0..at {
      nodes[done].item.adds_up(nodes[done].start, nodes[done + 1].start, below)
    }

    invariant every later in at..nodes.size { nodes[later].item == (old nodes)[later].item }

    edit node = nodes[at].item
    width = i128(node.high) - node.low + 1
    var size: i128 = 0
    if width > 0 {
      first = start_in(levels, rows, node.first)
      if is_strided {
        node.stride = start_in(levels, rows, node.first + 1) - first
        size = width * node.stride
      } else {
        size = start_in(levels, rows, Int(node.first + width)) - first
      }

      node.shift = total - first
    }

    if size == 0 { node = Node {} }
    prove size >= 0 and node.adds_up(total, total + size, below)
    total = Int.of(total + size) else fail :too_many_tuples
    nodes[at + 1].start = total
  }
}

// The running count at an entry of the first of these levels, or at a row if there are none.
inline fn start_in(levels: [Nodes], rows: DraftRows, at: Int) -> Int {
  claim if rows.is_sound() { starts_in(levels, rows, 0).get(at) == result }

  if levels.first() is some(nodes) { nodes[at].start } else { rows.start(at) }
}
