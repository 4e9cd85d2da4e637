#!/bin/sh
# Tests the output and exit codes of the built program, $PROGRAM. It runs in an empty folder.
set -eu

mkdir -p code/kv
echo 'package kv' > code/kv/kv.go
test "$("$PROGRAM" code)" = kv
