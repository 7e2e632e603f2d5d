#!/bin/sh
# Runs each of README.md's examples, and compares what it prints with the comments on its prints.
# add.sh runs the first one from a new project, so these just import the package by its own name.
set -e
work=tmp/readme
rm -rf "$work"
mkdir -p "$work"

awk -v work="$work" '
  /^```/ { file = $0 == "```stet" ? work "/example" ++count ".stet" : ""; next }
  file != "" { sub(/^import local\//, "import "); print >file }
' README.md

for example in "$work"/example*.stet; do
  stet build "$example" --dev -o "$work/main" >/dev/null
  "$work/main" >"$work/printed"
  sed -n 's|.*Console\.print(.*  // ||p' "$example" | diff - "$work/printed"
done
