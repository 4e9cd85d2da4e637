#!/bin/sh
# Has the program in audit/ check the built program's reports against the code that they came from.
set -eu
GOROOT=$(go env GOROOT)
export GOROOT GOCACHE="$PWD/cache" CGO_ENABLED=1
here=$(dirname "$0")

go build -C "$here/audit" -buildvcs=false -o "$PWD/audit" .
./audit "$here/awkward" example.com/awkward/lib > summary
diff - summary <<END
example.com/awkward/lib: 39 functions, 37 examples with 74 placeholders, 2 styles without one
the compiler built 37 examples, 4 of them in their caller's package
END

# Building cmd/ takes over a minute, so that's left to slow/audit_go.sh.
./audit -packages "std cmd" -unbuilt cmd/ "$GOROOT/src" os flag
