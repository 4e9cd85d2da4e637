#!/bin/sh
# Audits the reports on sixteen libraries in Go's own source, and builds all of their examples.
# It takes some minutes. Run it as: PROGRAM=out/usage-picker slow/audit_go.sh
set -eu
GOROOT=$(go env GOROOT)
PROGRAM=$(realpath "$PROGRAM")
export GOROOT PROGRAM CGO_ENABLED=1

go run -C "$(dirname "$0")/../test/audit" -buildvcs=false . -packages "std cmd" "$GOROOT/src" \
  bufio bytes context encoding/json errors fmt go/types io net/http os reflect slices sort strings sync time
