// Checks that building or refusing bounds takes no more memory than README.md says. A process has
// just one peak, so this runs another copy of itself for each case.
import exec
import ragged { Layout }
import random { Rng }
import tasks
import unix { Process }

const readme: [u8] = embed "../README.md"
const bytes_per_bound = 50
const spare_entries = 50_000

// `outcome` is how the report of what happened has to end. If `is_tight`, the rule may give at most
// three times the peak.
type Case { lines: List<Text>, limit: Size, outcome: Text, is_tight: Bool = false }

// Works the rule out from the text, as a reader of README.md would.
fn promised_bytes(case: Case) -> Int {
  bounds = case.lines.sum(line => 2 + line.count(",") + line.count("abs("))
  characters = case.lines.sum(line => line.size)
  bytes_per_bound * bounds * (case.limit + characters + spare_entries)
}

fn check_readme() {
  rule = "{bytes_per_bound} × bounds × (limit + characters + {spare_entries.with_commas()})"
  if not readme.contains(rule) { panic("README.md's rule isn't {rule}") }
}

fn refusal(limit: Size) -> Text {
  "the tables need more entries than max_table_entries, {limit}"
}

fn unused_indexes(prefix: Str, count: Size, high: Int) -> List<Text> {
  List.filled_by(count, at => "0 <= {prefix}{at} <= {high}")
}

fn band_with_components(count: Size, outcome: Str) -> Case {
  band: List<Text> = ["0 <= i < 1249000", "0 <= c <= 2", "i - 2 <= j <= i + 2"]
  Case { lines: band + unused_indexes("d", count, 2), limit: 2_500_000, outcome }
}

fn refused_couplings(top: Int, limit: Size) -> Case {
  lines: List<Text> = [
    "0 <= a <= {top}",
    "-a <= p <= a",
    "0 <= b <= {top}",
    "-b <= q <= b",
    "max(abs(a - b), abs(p + q)) <= s <= a + b",
  ]

  Case { lines, limit, outcome: refusal(limit) }
}

// README.md's example of choosing a limit.
fn couplings_in_4_gb() -> Case {
  case = refused_couplings(3500, 6_100_000)
  if promised_bytes(case) > 4_000_000_000 { panic("the example's limit needs more than 4 GB") }
  case
}

fn hundreds_of_bounds() -> Case {
  last = "max({List.filled_by(400, at => "i - {at}").join(", ")}) <= j <= i + 2"
  lines: List<Text> = ["0 <= i <= 100000", "0 <= c <= 2", last]
  Case { lines, limit: 200_003, outcome: "200003 entries, 900009 tuples" }
}

// A line for j that has `count` bounds, with or without `abs` and a condition. Its range moves with
// i, and isn't empty.
fn moving_line(edit rng: Rng, count: Int) -> Text {
  conditions = if count > 2 { rng.below(2) } else { 0 }
  pairs = rng.below(2) * (count - 1 - conditions) / 2
  plain = count - 1 - conditions - 2 * pairs
  lows = List.filled_by(pairs, at => "abs(i) - {at}") + List.filled_by(plain, at => "i - {at}")
  "max({lows.join(", ")}) <= j <= i + 2{", j = i mod 2".repeat(conditions)}"
}

// What costs most is bounds that skip an index, since each value of i then keeps a sum for every
// later bound. The limit is just enough for the entries, or else it stops a level part way.
fn skipping(edit rng: Rng, rank: Size, bounds: Int) -> Case {
  skipped = min(one_of(edit rng, [1, 2, 2, 2, 3, 7]), rank - 2)
  after = rank - 2 - skipped
  length = 10_000_000 / (bounds + 2 * rank) / (skipped + 1)
  lines = ["0 <= i < {length}"]
    + unused_indexes("c", skipped, 0)
    + [moving_line(edit rng, bounds)]
    + unused_indexes("d", after, 0)
  entries = 1 + length * (skipped + 1) + after
  if rng.below(3) > 0 { return Case { lines, limit: entries, outcome: "tuples" } }

  limit = entries - 1 - rng.below(length)
  Case { lines, limit, outcome: refusal(limit) }
}

// Little costs more for each bound than this. Two levels' sums are in memory at once, each list of
// them is just over a kilobyte and is rounded up, and each list of those has just doubled.
fn costliest() -> Case {
  length = (1 << 17) + 1
  last = "max({"i, ".repeat(63)}i) <= j <= i + 2"
  lines = ["0 <= i < {length}"] + unused_indexes("c", 2, 0) + [last]
  Case { lines, limit: 1 + 3 * length, outcome: "tuples" }
}

// Flat tables copy a long prefix for each copy of a band, though those need no entries.
fn copies_of_band(edit rng: Rng, rank: Size) -> Case {
  band: List<Text> = ["0 <= a < {rng.between(16_385, 32_000)}", "0 <= i < 66000", "i <= j <= i"]
  Case { lines: unused_indexes("c", rank - 3, 0) + band, limit: rank - 1, outcome: "tuples" }
}

// Reading a line takes memory whatever the limit is.
fn long_line(piece: Str, outcome: Text) -> Case {
  Case { lines: ["0 <= i <= 1{piece.repeat((1 << 20) + 1)}"], limit: 0, outcome }
}

fn one_of(edit rng: Rng, choices: [Int]) -> Int { choices[rng.below(choices.size)] }

fn drawn_cases() -> List<Case> {
  var rng = random.new(1), drawn = List<Case>()
  for rank in [3, 4, 5, 12, 40, 300] {
    for bounds in [2, rng.between(3, 30), rng.between(30, 130), rng.between(130, 400)] {
      drawn.push(skipping(edit rng, rank, bounds))
    }

    drawn.push(copies_of_band(edit rng, rank))
  }

  drawn
}

fn cases() -> List<Case> {
  drawn_cases() + [
    Case { ..band_with_components(9, "2498010 entries, 368761005000 tuples"), is_tight: true },
    band_with_components(1, "2498002 entries, 56205000 tuples"),
    refused_couplings(1100, 2_500_000),
    couplings_in_4_gb(),
    hundreds_of_bounds(),
    costliest(),
    long_line("+1", refusal(0)),
    long_line("<", "a range is written as `low <= name <= high`"),
  ]
}

fn lay_out<rank>(case: Case) -> Text {
  require rank >= 1

  var lines: [Str; rank] = [""; rank]
  for at, line in case.lines { lines[at] = line }
  layout = Layout.parse(lines, case.limit) catch error { return "{error}" }
  "{layout.table_entries()} entries, {layout.size} tuples"
}

fn outcome_of(case: Case) -> Text {
  match case.lines.size {
    1 => lay_out<1>(case)
    3 => lay_out<3>(case)
    4 => lay_out<4>(case)
    5 => lay_out<5>(case)
    12 => lay_out<12>(case)
    40 => lay_out<40>(case)
    300 => lay_out<300>(case)
    else => panic("there's no arm for {case.lines.size} lines")
  }
}

// Runs the case in this process, and returns the process's peak in bytes. The runtime counts memory
// in its own way, so this also fails if the runtime finds that it's more than is promised.
fn peak_of(case: Case) -> Int {
  limits = tasks.Limits { memory: promised_bytes(case) }
  outcome = tasks.isolated(limits: limits, () => outcome_of(case))
  if not outcome.ends_with(case.outcome) { panic("{outcome}, and not {case.outcome}") }
  :ok(_, _, peak) = Process.resource_usage() else panic("the system reports the peak")
  peak
}

fn peak_in_child(number: Size) -> Int {
  exec.output("/proc/self/exe {number}").trim().to_int() else panic("a child prints its peak")
}

fn main() -> u8 {
  all = cases()
  if Env.args() is [number] {
    Console.print("{peak_of(all[number.to_int() else panic("a case is given by its number")])}")
    return 0
  }

  check_readme()
  var status: u8 = 0
  for number, case in all {
    (peak, promised) = (peak_in_child(number), promised_bytes(case))
    if peak > promised or (case.is_tight and promised > 3 * peak) {
      Log.line("case {number} took {peak} bytes, and the rule gives {promised}")
      status = 1
    }
  }

  status
}
