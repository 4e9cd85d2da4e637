#!/bin/sh
# Runs the built program, $PROGRAM, on the sample in code/, with Go's real standard library.
set -eu
GOROOT=$(go env GOROOT)
export GOROOT
here=$(dirname "$0")

"$PROGRAM" "$here/code" > out 2>&1
diff "$here/expected.md" out

# README.md's example prints just what's shown there.
arguments=$(sed -n 's|^    out/usage-picker ||p' "$here/../README.md")
(cd "$here/.." && "$PROGRAM" $arguments) > out 2>&1
sed -n '/^````markdown$/,/^````$/p' "$here/../README.md" | grep -v '^````' | diff - out
