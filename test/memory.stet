// Checks that building or refusing bounds takes no more memory than README.md says. A process has
// just one peak, so this runs another copy of itself for each case.
import exec
import ragged { Layout }
import unix { Process }

// README.md gives 3.5 GB for 25,000,000 entries.
fn promised_bytes(case: Case) -> Int { 140 * case.limit }

// `outcome` is how the report of what happened has to end.
type Case { lines: List<Text>, limit: Size, outcome: Text }

fn refusal(limit: Size) -> Text {
  "the tables need more entries than max_table_entries, {limit}"
}

fn unused_indexes(prefix: Str, count: Size, high: Int) -> List<Text> {
  List.filled_by(count, at => "0 <= {prefix}{at} <= {high}")
}

fn band_with_components(count: Size, outcome: Str) -> Case {
  band: List<Text> = ["0 <= i < 1249000", "0 <= c <= 2", "i - 2 <= j <= i + 2"]
  Case { lines: band + unused_indexes("d", count, 2), limit: 2_500_000, outcome }
}

fn refused_couplings(top: Int, limit: Size) -> Case {
  lines: List<Text> = [
    "0 <= a <= {top}",
    "-a <= p <= a",
    "0 <= b <= {top}",
    "-b <= q <= b",
    "max(abs(a - b), abs(p + q)) <= s <= a + b",
  ]

  Case { lines, limit, outcome: refusal(limit) }
}

fn cases() -> List<Case> {
  [
    band_with_components(9, "2498010 entries, 368761005000 tuples"),
    band_with_components(1, "2498002 entries, 56205000 tuples"),
    refused_couplings(1100, 2_500_000),
  ]
}

fn lay_out<rank>(case: Case) -> Text {
  require rank >= 1

  var lines: [Str; rank] = [""; rank]
  for at, line in case.lines { lines[at] = line }
  layout = Layout.parse(lines, case.limit) catch error { return "{error}" }
  "{layout.table_entries()} entries, {layout.size} tuples"
}

// Runs the case in this process, and returns the process's peak in bytes.
fn peak_of(case: Case) -> Int {
  outcome = match case.lines.size {
    4 => lay_out<4>(case)
    5 => lay_out<5>(case)
    12 => lay_out<12>(case)
    else => panic("there's no arm for {case.lines.size} lines")
  }

  if not outcome.ends_with(case.outcome) { panic("{outcome}, and not {case.outcome}") }
  :ok(_, _, peak) = Process.resource_usage() else panic("the system reports the peak")
  peak
}

fn peak_in_child(number: Size) -> Int {
  exec.output("/proc/self/exe {number}").trim().to_int() else panic("a child prints its peak")
}

fn main() -> u8 {
  all = cases()
  if Env.args() is [number] {
    Console.print("{peak_of(all[number.to_int() else panic("a case is given by its number")])}")
    return 0
  }

  var status: u8 = 0
  for number, case in all {
    (peak, promised) = (peak_in_child(number), promised_bytes(case))
    if peak > promised {
      Log.line("case {number} took {peak} bytes, over {promised}")
      status = 1
    }
  }

  status
}
