// Builds a caller for several numbers of indexes. The tables' arrays shrink with that number, and a
// build refuses an index that's out of range for one of them, even where the tests pass.
import ragged { Array, Axis, Bound, Condition, Layout }

// Each index is either 0 or `step`.
fn use_every_call<rank>(step: Int) {
  plain = Axis { lows: [Bound {}], highs: [Bound { constant: step }] }
  axis = if step == 1 { plain } else { Axis { ..plain, condition: Condition { step } } }
  layout = Layout.new([axis; rank])
  last = [step; rank]
  var array = Array.filled_by(layout, tuple => tuple.sum())
  array.set(last, -1)
  array.edit_runs((_, edit values) => { values[1] *= 2 })

  var seen = 0
  array.each_run((_, values) => { seen += values.size })
  checks = [
    seen == 1 << rank,
    layout.steps() == [step; rank],
    layout.offset(last) == seen - 1,
    layout.tuple(seen - 1) == last,
    layout.run([step; rank - 1]) == layout.runs().last(),
    (rank + 1).all_below(size => layout.block(last[..size])?.size == seen >> size),
    array.with_layout(layout, 0).get(last) == -2,
    array.block(last[..rank - 1])?.last() == -2,
    Array.filled(layout, 3).values().sum() == 3 * seen,
  ]

  if checks.has(false) {
    panic("with {rank} indexes in steps of {step}, the checks gave {checks}")
  }
}

fn main() {
  for step in [1, 3] {
    use_every_call<1>(step)
    use_every_call<2>(step)
    use_every_call<3>(step)
    use_every_call<4>(step)
    use_every_call<5>(step)
    use_every_call<16>(step)
  }
}
