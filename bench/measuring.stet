// What the benches have in common: a timer, and a table of its times.
import ragged { Layout }

// A bench times some of these.
pub table Part | title: Str {
  build        | "build"
  fill         | "fill"
  random       | "random"
  nested       | "nested"
  in_order     | "in order"
  offset       | "offset"
  tuple        | "tuple"
  sweep        | "sweep"
  runs         | "runs"
  carry        | "carry"
  widen        | "wider"
  tighten      | "tighter"
}

// The time spent on each part, in the order that they were first timed.
pub data Times { spent: Map<Part, Duration> = Map() }

pub fn Times.time<R: Owned, E>(edit self, part: Part, work: fn() -> R fails E) -> R fails E {
  start = Clock.monotonic()
  answer = work()
  elapsed = Clock.monotonic() - start
  @spent.get_or_insert(part, 0s) += elapsed
  answer
}

// Keeps the best time for each part, of those so far and another round's.
pub fn Times.keep_best(edit self, round: Times) {
  for part, spent in round.spent { @spent[part] = min(@spent.get(part) else spent, spent) }
}

pub fn table_row(name: Str, cells: [Text]) -> Text {
  name.pad_end(28) + cells.map(cell => cell.pad_start(10)).join("")
}

pub fn tuple_at<rank>(layout: Layout<rank>, offset: Int) -> [Int; rank] {
  layout.tuple(offset) else panic("the offset is in range")
}
