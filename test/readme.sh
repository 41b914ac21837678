#!/bin/sh
# Runs each program in README.md as a new user would, and compares what it prints with the text block
# that comes after it.
set -eu

package=$(pwd)
out=$(mktemp -d)
trap 'rm -rf "$out"' EXIT
awk -v out="$out" '
  /^```stet$/ { n += 1; file = out "/" n ".stet"; next }
  /^```text$/ { file = out "/" n ".expected"; next }
  /^```$/ { file = "" }
  file { print > file }
' README.md

stet new "$out/user" tool empty >/dev/null
cd "$out/user"
stet add "$package" shuttle/contact >/dev/null
for program in "$out"/*.stet; do
  cp "$program" src/main.stet
  stet run src/main.stet >"$out/printed"
  diff "${program%.stet}.expected" "$out/printed"
done
