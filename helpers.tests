// What several files of tests use.
import tasks
import ./bounds { Axis }
import ./layout { Layout }
import ./notation { Mistake, parse_axes }

// Lays out the same bounds in each form of table. The first is what a caller gets, which is flat if
// it can be. The second has the general tables.
pub fn both_forms<rank>(axes: [Axis; rank]) -> List<Layout<rank>> {
  require rank >= 1

  [Layout.new(axes), Layout.built(axes, 1 << 56, may_be_flat: false)]
}

// What a caller is told: the layout's size, or else the refusal's message.
pub fn outcome_of<rank, E: Shown>(lay_out: fn() -> Layout<rank> fails E) -> Text {
  layout = lay_out() catch error { return "{error}" }
  "{layout.size} tuples"
}

// The same for some lines, without the part of a message that quotes the last of them.
pub fn outcome_of_lines<rank>(lines: [Str; rank]) -> Text {
  require rank >= 1

  outcome_of(() => Layout.parse(lines)).trim_prefix("in `{lines[rank - 1]}`: ")
}

// The same for a line that comes after the index l.
pub fn outcome_after_l(line: Str) -> Text { outcome_of_lines(["0 <= l <= 3", line]) }

// Fails with a `tasks.StopReport` if the work takes more than a few megabytes.
pub fn in_little_memory<R: Owned + Copy, E: Copy>(work: fn() -> R fails E) -> R {
  tasks.isolated(limits: tasks.Limits { memory: 16 << 20 }, () => work())
}

// Reads a line that comes after the indexes a and b.
pub fn third(line: Str) -> Axis { parse_axes(["0 <= a <= 1", "0 <= b <= 1", line])[2] }

// Why such a line is refused, or none if it's read.
pub fn mistake_in(line: Str) -> Mistake? {
  _ = third(line) catch e { return e.mistake }
  none
}
