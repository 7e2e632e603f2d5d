import sim

test "a search finds the entry that has each tuple, however uneven the entries are" (_run: u64) {
  var entries = List<Entry<Int, Int>>(), total = 0
  largest = sim.one_of([1, 9, 1 << 20, 1 << 52])
  for at in 0..1 + Sim.below(300) {
    entries.push(Entry { start: total, item: at })
    total += if Sim.below(40) == 0 { largest } else { sim.one_of([0, 0, 1, 2, 3]) }
  }

  entries.push(Entry { start: total, item: -1 })
  counted = try Counted.guided(entries)
  for at in 0..entries.size - 1 {
    (start, end) = (entries[at].start, entries[at + 1].start)
    if start == end { continue }
    for count in [start, start + Sim.below(end - start), end - 1] {
      expect counted.find(count) == at
    }
  }
}
