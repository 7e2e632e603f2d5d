// Keeps a frequency for each of the Earth's modes of vibration. A mode has an overtone n, a degree
// l and an order m from -l to l. The numbers are made up.
import ragged { Array, Layout }

fn modes(max_l: Int) -> Layout<3> {
  Layout.parse(["0 <= n <= 3", "0 <= l <= {max_l} - 2*n", "-l <= m <= l"])
}

fn main() {
  layout = modes(20)
  Console.print("{layout.size} modes, where a rectangular array would have {4 * 21 * 41} slots")
  Console.print("The tables have {layout.table_entries()} entries")

  // Tuples and offsets convert both ways.
  if layout.offset([1, 2, -1]) is some(offset) { Console.print("[1, 2, -1] is at {offset}") }
  if layout.tuple(1000) is some(tuple) { Console.print("Offset 1000 holds {tuple}") }

  var millihertz = Array.filled_by(layout, ([n, l, _]) => 0.1 + 0.4 * F64(n) + 0.1 * F64(l))
  millihertz.set([0, 2, 3], 1.0) catch e { Console.print("Refused: {e}") }

  // The Earth's rotation splits each degree's frequency by order. A run is a plain slice.
  millihertz.edit_runs(([_, _, first_m], edit values) => {
    for at in 0..values.size { values[at] += 0.005 * F64(first_m + at) }
  })

  print_degree_two("After splitting", millihertz)

  // These bounds have more degrees, and fewer orders.
  narrow = Layout.parse(["0 <= n <= 3", "0 <= l <= 40", "max(-l, -1) <= m <= min(l, 1)"])
  print_degree_two("With m from -1 to 1", millihertz.with_layout(narrow, 0.0))

  print_splitting()
}

// A mode's splitting coefficients have only even degrees s, so the odd ones get no slots.
fn print_splitting() {
  layout = Layout.parse(["0 <= l <= 3", "0 <= s <= 2*l, s = 0 mod 2"])
  Console.print("{layout.size} splitting degrees, in steps of {layout.steps()}")

  // The layout's step says which index each of a run's values has.
  var weights = Array.filled(layout, 0.0)
  [_, step] = layout.steps()
  weights.edit_runs(([_, first_s], edit values) => {
    for at, edit value in values { value = F64(2 * (first_s + at * step) + 1) }
  })

  if weights.block([3]) is some(values) { Console.print("For l = 3, 2s + 1 is {values}") }
  weights.set([3, 1], 1.0) catch e { Console.print("Refused: {e}") }
}

fn print_degree_two(title: Str, millihertz: Array<F64, 3>) {
  if millihertz.block([0, 2]) is some(values) {
    Console.print("{title}, [0, 2] has {values.map(value => value.to_fixed(3)).join(" ")}")
  }
}
