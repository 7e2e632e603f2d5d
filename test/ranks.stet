// Builds a caller for several numbers of indexes. The tables' arrays shrink with that number, and a
// build refuses an index that's out of range for one of them, even where the tests pass.
import ragged { Array, Axis, Bound, Layout }

fn use_every_call<rank>() {
  layout = Layout.new([Axis { lows: [Bound {}], highs: [Bound { constant: 1 }] }; rank])
  last = [1; rank]
  var array = Array.filled_by(layout, tuple => tuple.sum())
  array.set(last, -1)
  array.edit_runs((_, edit values) => { values[1] *= 2 })

  var seen = 0
  array.each_run((_, values) => { seen += values.size })
  checks = [
    seen == 1 << rank,
    layout.offset(last) == seen - 1,
    layout.tuple(seen - 1) == last,
    layout.run([1; rank - 1]) == layout.runs().last(),
    (rank + 1).all_below(size => layout.block(last[..size])?.size == seen >> size),
    array.with_layout(layout, 0).get(last) == -2,
    array.block(last[..rank - 1])?.last() == -2,
    Array.filled(layout, 3).values().sum() == 3 * seen,
  ]

  if checks.has(false) { panic("with {rank} indexes, the checks gave {checks}") }
}

fn main() {
  use_every_call<1>()
  use_every_call<2>()
  use_every_call<3>()
  use_every_call<4>()
  use_every_call<5>()
  use_every_call<16>()
}
