#!/bin/sh
# Holds README.md to what it says of a caller that forbids panics. That has to be a separate
# project, since a `must` line in this one would count the package as its own code.
set -eu

package=$PWD
caller=$(mktemp -d)
trap 'rm -rf "$caller"' EXIT
stet new "$caller/caller" tool empty
cd "$caller/caller"
stet add "$package" local/ruby

# Proves a program that begins with the given line and lays out one glyph.
prove_with() {
  cat > src/main.stet <<END
$1

import local/ruby

fn main() {
  lines = ruby.lay_out(ruby.plain([ruby.Glyph { text: "山", width: 20 }]), 70)
  Console.print("{lines.size}")
}
END
  stet prove
}

prove_with "must only panic explicitly"

# 3 means that the program compiles, but isn't ready for release.
status=0
prove_with "must not panic" > report 2>&1 || status=$?
cat report
test "$status" = 3
grep -q '`lay_out` may panic' report
