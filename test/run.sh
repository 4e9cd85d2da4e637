#!/bin/sh
# Tests the output and exit codes of the built program, $PROGRAM. It runs in an empty folder.
set -eu
GOROOT=$(go env GOROOT)
export GOROOT

code=$(dirname "$0")/code
test "$("$PROGRAM" "$code" --library example.com/kv 2>&1)" = example.com/kv
