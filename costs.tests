// What it costs to build a layout. No proof covers that: the claims would all hold of a builder
// that never found a band.
import tasks
import ./layout { Layout }

// Fails with a `tasks.StopReport` if the tables take more than a few megabytes to build.
fn size_in_little_memory<rank>(lines: [Str; rank]) -> Int {
  require rank >= 1

  tasks.isolated(limits: tasks.Limits { memory: 16 << 20 }, () => Layout.parse(lines).size)
}

test "a band's length doesn't make room for an unused index to be listed" {
  // Where a is 0 there's a long band, and where it's 1 there are many values of n.
  many = 100_000_000
  expect size_in_little_memory([
    "0 <= a <= 1",
    "0 <= n <= {many}*a",
    "0 <= i <= {many} - {many}*a",
    "i <= j <= i",
  ]) == 2 * many + 2
}
