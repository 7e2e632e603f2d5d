// Tries the default limit at full size: bounds that are over it, the largest tables that it allows,
// and one entry more with a higher limit. That takes about a gigabyte.
import ragged { Layout }

fn check(layout: Layout<2>, entries: Int, size: Int) {
  if layout.table_entries() != entries { panic("{layout.table_entries()} entries, not {entries}") }
  if layout.size != size { panic("{layout.size} tuples, not {size}") }

  last = entries - 2
  if layout.offset([last, last]) != size - 1 { panic("the last tuple isn't in the last slot") }
}

fn check_refused<rank>(lines: [Str; rank]) {
  require rank >= 1

  _ = Layout.parse(lines) catch error {
    if "{error}" == "the tables need more entries than max_table_entries, 25000000" { return }
    panic("{lines} gave the wrong refusal: {error}")
  }

  panic("{lines} was accepted")
}

fn main() {
  check_refused(["0 <= a < 25000000", "0 <= b <= a"])
  check_refused(["0 <= i < 24000000", "0 <= c < 3", "i - 2 <= j <= i + 2"])

  check(Layout.parse(["0 <= a < 24999999", "0 <= b <= a"]), 25_000_000, 312_499_987_500_000)
  check(
    Layout.parse(["0 <= a < 25000000", "0 <= b <= a"], 25_000_001),
    25_000_001,
    312_500_012_500_000,
  )
}
