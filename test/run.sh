#!/bin/sh
# Runs the built program, $PROGRAM, on the sample in code/, with Go's real standard library.
set -eu
GOROOT=$(go env GOROOT)
export GOROOT
here=$(dirname "$0")

"$PROGRAM" "$here/code" > out 2>&1
diff "$here/expected.md" out
