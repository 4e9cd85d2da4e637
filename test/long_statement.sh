#!/bin/sh
# Generated code can make thousands of calls in one statement. That takes seconds, and not minutes.
set -eu
GOROOT=$(go env GOROOT)
export GOROOT

# Reports on a function with $1 copies of the line $3 between $2 and $4, each of which calls Hash.
try() {
  rm -rf code
  mkdir -p code/app
  cp -R "$(dirname "$0")/code/kv" code/kv
  {
    echo "package app; import \"example.com/kv\"; func f(n int, all []int) { $2"
    seq "$1" | sed "s/.*/$3/"
    echo "$4 }"
  } > code/app/generated.go
  timeout 60 "$PROGRAM" code --function Hash > out || { echo "failed, or took a minute: $3"; exit 1; }
  tr -d , < out | grep -qx "$1 calls in 1 package."
}

try 2500 'if n == 0 {' '} else if n == kv.Hash("&") { println(&)' '}'
try 6000 'all = append(all,' 'kv.Hash("&"),' ')'
try 6000 'n = 0 +' 'kv.Hash("&") +' '0'
try 6000 'switch n { case' 'kv.Hash("&"),' '0: }'

# None of these calls has an example that compiles, since the list starts with a string.
try 6000 'all = append(all, "",' 'kv.Hash("&"),' ')'
