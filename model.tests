// A slow and obvious version of the spec, and random bounds to try it on.
import sim
import ./bounds { Axis, Bound }

fn value_of(bound: Bound, earlier: [Int]) -> Int {
  var value = bound.constant
  for at, multiple in bound.multiples { value += multiple * earlier[at] }
  value
}

pub fn is_allowed(axes: [Axis], tuple: [Int]) -> Bool {
  tuple.size.all_below(at => {
    axes[at].lows.all(low => value_of(low, tuple) <= tuple[at])
      and axes[at].highs.all(high => tuple[at] <= value_of(high, tuple))
  })
}

// Every allowed tuple, in order.
pub fn allowed_tuples<rank>(axes: [Axis; rank]) -> List<[Int; rank]> {
  var prefixes: List<List<Int>> = [[]]
  for axis in axes {
    prefixes = prefixes.flat_map(prefix => {
      var longer = List<List<Int>>()
      for index in value_of(axis.lows[0], prefix)..=value_of(axis.highs[0], prefix) {
        candidate = prefix + [index]
        if is_allowed(axes, candidate) { longer.push(candidate) }
      }

      longer
    })
  }

  prefixes.map(indexes => {
    var tuple = [0; rank]
    tuple.copy_from(indexes)
    tuple
  })
}

// Each tuple that's one step from this one, or far from it along one axis.
pub fn neighbors<rank>(tuple: [Int; rank]) -> List<[Int; rank]> {
  var found = List<[Int; rank]>()
  for at in 0..rank {
    for index in [tuple[at] - 1, tuple[at] + 1, Int.min_value(), Int.max_value()] {
      var other = tuple
      other[at] = index
      found.push(other)
    }
  }

  found
}

// Small bounds, with a mix of rectangular, dependent, shifted and empty ranges.
pub fn random_axes<rank>() -> [Axis; rank] {
  var axes = [Axis { lows: [], highs: [] }; rank]
  for at in 0..rank { axes[at] = random_axis(at) }
  axes
}

fn random_axis(earlier: Size) -> Axis {
  low = random_bound(earlier, -2)

  // The first two bounds are often parallel, or most layouts would be empty or huge.
  var high = if Sim.below(2) == 0 { random_bound(earlier, 0) } else { copy low }
  high.constant = low.constant + Sim.below(5)

  var axis = Axis { lows: [low], highs: [high] }
  if Sim.below(4) == 0 { axis.lows.push(random_bound(earlier, -3)) }
  if Sim.below(4) == 0 { axis.highs.push(random_bound(earlier, 1)) }
  if earlier >= 2 {
    axis.lows.push(Bound { constant: -5 })
    axis.highs.push(Bound { constant: 5 })
  }

  axis
}

fn random_bound(earlier: Size, least_constant: Int) -> Bound {
  multiples = List.filled_by(earlier, _ => sim.one_of([0, 0, 0, 0, 1, 1, -1, -1, 2, -2, 3]))
  Bound { constant: least_constant + Sim.below(4), multiples }
}
