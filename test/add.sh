#!/bin/sh
# Takes a new user's first steps, by README.md's own command and first example. The cache is empty,
# since a user has none of the proofs that this project's checks have found.
set -e
package=$PWD
work=$(mktemp -d)
trap 'rm -rf "$work"' EXIT
export STET_CACHE="$work/cache"

add() {
  name=$(sed -n 's|.*`stet add PATH/TO/ragged \([^`]*\)`.*|\1|p' "$package/README.md")
  if stet add "$package" "$name" >"$work/said" 2>&1 &&
    [ "$(tail -n 1 "$work/said")" = "add: passed." ] &&
    ! grep -q -e 'not proved:' -e 'NOT PROVED' "$work/said"; then
    return
  fi

  cat "$work/said"
  exit 1
}

# Builds the program, and compares what it prints with standard input.
expect_output() {
  stet build src/main.stet --dev -o "$work/main" </dev/null >/dev/null
  "$work/main" </dev/null >"$work/printed"
  diff - "$work/printed"
}

stet new "$work/project" tool >/dev/null
cd "$work/project"
add

awk '/^```/ { fences += 1; next } fences == 1' "$package/README.md" >src/main.stet
expect_output <<END
1764
446
[1, 2, -1]
2.5
END
add

cat >src/main.stet <<'END'
import local/ragged { Layout }

fn show(line: Str) {
  layout = Layout.parse([line]) catch e { return Console.print("{e}") }
  Console.print("{List.filled_by(layout.size, at => layout.tuple(at) else panic("a hole"))}")
}

fn main() {
  show("9223372036854775807 - 3 < i <= 9223372036854775807, i = 1 mod 2")
  show("-9223372036854775808 <= i < -9223372036854775808 + 3")
  show("9223372036854775807 - 2 <= i < 9223372036854775807 + 1")
  show("0 <= i < -9223372036854775808")

  triangle = Layout.parse(["0 <= a <= 2", "0 <= b <= 2", "abs(a - b) < s <= a + b"])
  Console.print("{triangle.size} from {triangle.tuple(0) else panic("no tuples")}")
}
END
expect_output <<'END'
[[9223372036854775805], [9223372036854775807]]
[[-9223372036854775808], [-9223372036854775807], [-9223372036854775806]]
[[9223372036854775805], [9223372036854775806], [9223372036854775807]]
in `0 <= i < -9223372036854775808`: a number doesn't fit in an Int
10 from [1, 1, 1]
END
