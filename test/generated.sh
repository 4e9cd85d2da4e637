#!/bin/sh
# Generated code can make thousands of calls in one function. Each package still has one vote, and
# the examples stay short.
set -eu
GOROOT=$(go env GOROOT)
export GOROOT

mkdir code
cp -R "$(dirname "$0")/code/kv" code/kv

# Writes the package $1, with 10,000 copies of the line $3 between $2 and $4.
generate() {
  mkdir "code/$1"
  {
    echo "package $1; import \"example.com/kv\"; $2"
    seq 10000 | sed "s/.*/$3/"
    echo "$4"
  } > "code/$1/generated.go"
}

generate puts 'func f(db *kv.DB) (err error) {' 'err = db.Put("&", nil); if err != nil { return }' 'return }'
generate table 'var _ = []int{' 'kv.Hash("&"),' '}'
generate cases 'func f(n int) { switch n {' 'case &: kv.Hash("&")' '} }'

"$PROGRAM" code > out
grep -v '^$' out | grep -A1 '^[0-9,]* calls' > counts
diff - counts <<END
20,000 calls in 2 packages.
### Style 1: 2 of 2 packages (100%)
--
10,000 calls in 1 package.
### Style 1: 1 of 1 package (100%)
END
test "$(wc -l < out)" -lt 60

# Two methods that take turns, on one object and then on many.
rm -r code/puts code/table code/cases
generate turns 'func f(db *kv.DB) {' 'db.Put("&", nil); db.Close()' '}'
generate loops 'func f(db *kv.DB, it *kv.Iterator) {' 'it = db.Scan("&"); for it.Next() {}; it.Key()' '}'

"$PROGRAM" code > out
grep -e '^Often' -e '^Steps' out > steps
diff - steps <<END
Steps: DB.Put → DB.Close
Often followed by DB.Close (1 package).
Steps: DB.Put → DB.Close
Steps: DB.Scan → Iterator.Next → Iterator.Key
Steps: DB.Scan → Iterator.Next → Iterator.Key
Often followed by Iterator.Key (1 package).
Steps: DB.Scan → Iterator.Next → loop → Iterator.Key
END
test "$(wc -l < out)" -lt 130

# One err that's set and checked over and over. No example has the whole run.
rm -r code/turns code/loops
open='func f(join func(a, b error) error, again error) error { db, err := kv.Open("", nil)'
generate chain "$open" 'if err == nil { err = db.Put("&", nil) }' 'if err != nil { db.Close() }; return err }'
generate joins "$open" 'if err = join(err, db.Put("&", nil)); err != nil { println() }' 'return err }'
generate retries "$open" 'if err == again { err = db.Put("&", nil) }' 'return err }'
generate exits "$open" 'if db.Put("&", nil) != nil { db.Close(); return again }' 'return join(err, db.Close()) }'

timeout 120 "$PROGRAM" code > out
grep -qx '40,000 calls in 4 packages.' out
test "$(wc -l < out)" -lt 400
