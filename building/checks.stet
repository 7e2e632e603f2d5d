// Checks that the axes are well formed, before anything is built from them.
part of building

fn check_axes(axes: [Axis]) fails LayoutError {
  claim succeeds == are_well_formed(axes)

  for at, axis in axes {
    if axis.lows.is_empty() or axis.highs.is_empty() { fail :unbounded(at) }
    for bound in axis.lows + axis.highs {
      if uses_later(bound, at) { fail :not_earlier(at) }
    }

    if axis.condition is some(condition) {
      if condition.step < 1 { fail :bad_step(at) }
      if uses_later(condition.sum, at) { fail :condition_not_earlier(at) }
    }
  }
}

// Whether the bound uses the index of axis `at`, or one after it.
fn uses_later(bound: Bound, at: Size) -> Bool {
  claim result == not bound.only_uses(at)

  for used, multiple in bound.multiples {
    if used >= at and multiple != 0 { return true }
  }

  false
}
