# Reviews

## 2027-01-09, at 474f7a3

**Tried, with nothing wrong.** `--styles` with 22 good and bad arguments, and folded against full reports
on four libraries. Thirty libraries in Go's own source. Files that are cut short, empty, in CRLF, or have
a BOM or a name that isn't UTF-8; odd imports and module names; a linked folder; a report written into
its own folder. Sixteen large inputs, up to 20,000 packages, took 9 seconds at most. Nothing panicked.

The bugs came from about a hundred small callers, and from one project inside another.

### Bugs, worst first

Unless it says otherwise, each function is a package of its own, beside test/code/kv. They all compile,
and only bug 9 gets a warning.

**1. A caller that handles an error in the call's own statement votes for ignoring it.**

```go
func f(db *kv.DB) { if errors.Is(db.Close(), os.ErrClosed) { panic(1) } }
func f(db *kv.DB) { log.Fatal(db.Close()) }
func f(db *kv.DB, err error) error { return errors.Join(err, db.Close()) }
func f(db *kv.DB) { check(db.Close()) } // With func check(error) {}.
func f(db *kv.DB) { db.Close() }
```

- Right: only the last has no step for its error. NOTES.md says that an error in a condition is checked,
  and otherwise is returned or passed on. The first two get those steps if they start `err := db.Close()`.
- Got: one style, `5 of 5 packages (100%)`, with `Steps: DB.Close` and the example `db.Close()`.

**2. Steps and examples take statements that can't run with the call, and lose a check that can.**

```go
func f(db *kv.DB, dry bool) error { err := db.Put("k", nil); if dry { err = os.Remove("x"); return err }; if err != nil { return err }; return nil }
func f(db *kv.DB, force bool) error { err := db.Put("k", nil); if force { err = nil }; if err != nil { return err }; return nil }
func f(db *kv.DB, quick bool) (err error) { if quick { err = db.Put("k", nil); return nil }; if err != nil { return err }; return nil }
func f(db *kv.DB, fresh bool) { if fresh { db, _ = kv.Open("p", nil); return }; db.Close() }
func f(ro bool) error { o := &kv.Options{}; if ro { o.ReadOnly = true; _, err := kv.Open("p", o); return err }; kv.Open("p", o); return nil }
```

| Caller | Right, and why | Got |
|-|-|-|
| 1 and 2 | `DB.Put → check error`, since Put's error reaches the last `if` | `DB.Put`, and an example with `_ = err` |
| 3 | `DB.Put`, since it returns before the check | `DB.Put → check error`, with the check right under the call |
| 4 | `Open`, since what it opens isn't closed | `Open → DB.Close`, with no `return` between them |
| 5 | The second Open has no `set ReadOnly`, since that branch returns | Both calls are `Options{} → set ReadOnly → Open`. The example has `if ro { …; return err }`, with `err` as a placeholder |

**3. A result that's kept in a field of a local variable loses its cleanup.** With `type S struct{ db *kv.DB }`:

```go
func f(s *S) { s.db, _ = kv.Open("p", nil); defer s.db.Close() }
func f() { s := &S{}; s.db, _ = kv.Open("p", nil); defer s.db.Close() }
```

- Right: `Open → defer DB.Close`, 2 of 2. Both do the same with the result, and that's a step by NOTES.md.
- Got: two styles of 50%. Style 1 is `Open`, and its example never closes the database.

**4. A helper that's only named like log.Fatal hides a partner.**

```go
func fatalIf(err error) { if err != nil { panic(err) } }
func f(db *kv.DB, keys []string) { for _, k := range keys { err := db.Put(k, nil); fatalIf(err) }; db.Close() }
```

- Right: `Often followed by DB.Close`, with Close in the example (rules 8 and 9), since it runs after Put.
  That's the answer if the helper is named `check`.
- Got: no partner, and no Close. A block that ends with a caller's own method, `span.Exit()`, does the same.

**5. A call on another object passes for one on the result.** With the `S` of bug 3:

```go
func f(s, old *S) { s.db, _ = kv.Open("p", nil); s = old; s.db.Close() }
```

- Right: `Open` alone. README.md says that assigning to `s` makes `s.db` a new object, and rule 8 that no
  call on one object passes for a call on another.
- Got: `Open → DB.Close`, shown as `db, _ = kv.Open("p", nil)`, `// ...` and `db.Close()`.

**6. A call gets no example, though one that compiles is easily cut from it.**

```go
var le = binary.LittleEndian
func f(b []byte) { n := kv.Hash("k"); le.PutUint32(b, uint32(n)) }

func use([5]int) {}
func f() { use([...]int{kv.Hash("a"), 2, 3, 4, 5}) }
```

- Right: `n := kv.Hash("k")` and `_ = n` for the first, and the whole statement for the second. Neither
  needs a type that its caller can't write, which is NOTES.md's reason for having no example.
- Got, for each: "No call in this style can be cut down to an example that compiles." So does a library
  function that takes a `[8]byte`, called with `[...]byte{1, 2, 3, 4, 5, 6, 7, 8}`.

**7. A partner is counted that can't run after the call, and one that must is missed.**

```go
func f(db *kv.DB, a, b bool) { if a { db.Put("k", nil); if b { return } else { return } }; db.Close() }
func f(db *kv.DB, n int) { switch n { case 1: db.Put("k", nil); fallthrough; case 2: db.Close() } }
```

- Right: Close follows Put in the second alone, by README.md's "can run after it".
- Got: the reverse, in both the partners and the examples.

**8. An example doesn't compile in a caller whose go.mod says `go 1.16`.** With `--library sync`:

```go
func f(a, b *sync.Map, ok bool) { v, _ := a.Load("k"); if ok { v = nil; v, _ = a.Load("j") }; b.Store("k", v) }
```

- Right: Map.Store's example builds in that package (rule 5), as it would with `interface{}`.
- Got: `var v any // placeholder`. There, `go build` says "predeclared any requires go1.18 or later".

**9. A copy inside a project can displace the project.** Copy test/code/backup to test/code/backup/archive.

- Right: `backup` is used, since NOTES.md says that the first folder by name is.
- Got: `warning: skipped backup: another folder also holds example.com/backup`, and an example
  `From backup/archive/backup.go:11`.

### For the owner to decide

README.md or NOTES.md allows each of these, but it could hurt a user.

- **A style's votes can include callers that differ in the step that matters.** Of two callers with
  `Options{} → Open → defer DB.Close`, one also checks the error. The report gives `2 of 2 packages` to
  the example that ignores it, and never shows the check. At four steps `defer DB.Close` and `DB.Close`
  merge too, although README.md says that `Lock → defer Unlock` and `Lock → Unlock` are separate styles.
- **An example can seem to leak.** After `db.Put(…)`, `if a { db.Close() } else { db.Close() }` is shown
  with only `// ...` in its `else`. After `d := db`, a `d.Close()` isn't shown at all.
- **Calls are left out with no warning** if their file is a link or is for another system, such as
  backup_windows.go. So are the methods that a library gets by embedding an internal type with no alias.
- **An older version of the library beats a newer one.** With kv@v1.0.0 beside kv@v1.2.0, the methods
  that only the newer has are missing from the report. There are warnings.
- **Two unrelated projects named `module app` have one vote.** There's a warning.
- **Other counts a package once, however many folded styles it uses.** That's NOTES.md's open question.
  It works as README.md says, and I saw no harm in it.

## 2027-01-09, second review, at 983c3b2

The code is the same as above, so those nine bugs are still open. They aren't repeated here.

**Tried, with nothing wrong.** The 3,337 files of Go's own test/ folder, many of them invalid on purpose,
with six libraries. The projects in cmd/vendor, copied out as callers, with ten. Ten more large inputs, such
as chains of variables, closures and methods: a table of 40,000 calls took 13 seconds, and the rest under 3.
Odd values of `--library`, `--function` and GOROOT. Nothing panicked, and I saw no placeholder of a wrong type.

The bugs came from about 120 small callers, and from reading real examples beside their source.

### Bugs, worst first

Each function is a package of its own, beside test/code/kv. They all compile, except that `dep` is a
package that isn't in the folder. Only those with `dep` get a warning, which says that calls may be missed.

**10. An early exit's Close takes the place of the usual one, so the example leaks.**

```go
func f(ro bool) error { db, err := kv.Open("p", nil); if err != nil { return err }; if ro { db.Close(); return nil }; defer db.Close(); return db.Put("k", nil) }
func f() error { db, _ := kv.Open("p", nil); if err := db.Put("k", nil); err != nil { db.Close(); return err }; return db.Close() }
```

- Right: Open's example has the `defer db.Close()` of the first, as a step, and the last Close of the second.
  That's how each handles the result. Lock's example does pass over an early exit's Unlock.
- Got: `Open → check error → DB.Close → DB.Put` for the first, with no `defer` in its steps or its code. Each
  example closes the database only in its early exit, though its source always closes it.

**11. Only the first statement that reads an error counts, so its real check is lost.**

```go
func f(db *kv.DB) error { err := db.Put("k", nil); log.Print(err); if err != nil { return err }; return nil }
func f(db *kv.DB) error { _, err := db.Get("k"); if err == io.EOF { return nil }; if err != nil { return err }; return nil }
func f(db *kv.DB) error { switch v, err := db.Get("k"); { case err != nil: return err; case v == nil: return io.EOF }; return nil }
```

- Right: each has `check error`, and shows its `err != nil`. SPEC.md gathers the statements that handle the
  result, and by NOTES.md an error that's in a condition is checked, and only otherwise is passed on.
- Got: no example has `err != nil`. The first is `DB.Put → pass error on`. The second handles only EOF. The
  third says `check error`, but shows only `case v == nil:`, with `_ = err`.
- On Go's own source, Style 2 of `io.ReadFull` is like the second (cmd/internal/codesign/codesign.go:253).

**12. Another call's error check is shown as this call's.**

```go
func f() (*kv.DB, error) { db, err := kv.Open("p", nil); if err != nil { return nil, err }; err = os.Chmod("p", 0o600); if err != nil { db.Close(); return nil, err }; return db, nil }
func f(db *kv.DB) error { _, err := db.Put("k", nil), os.Remove("x"); if err != nil { return err }; return nil }
```

- Right: the first shows Chmod, or leaves out Chmod's check. The second is `DB.Put` alone, since by NOTES.md
  an error that's assigned to `_` has no step.
- Got: the first has `if err != nil` twice running, with no `// ...` between. It reads as if a failed Open is
  closed, and its only Close can never run. The second is `DB.Put → check error`.
- On Go's own source, Style 8 of `os.OpenFile` is like the first (lockedfile_filelock.go:22).

**13. A caller that gives its error to a missing package votes for ignoring it.**

```go
func f(db *kv.DB) { err := db.Put("k", nil); if dep.Failed(err) { return } }
func f(db *kv.DB) { err := db.Put("k", nil); dep.Check(err) }
```

- Right: `check error` and `pass error on`, by NOTES.md. Neither depends on the types in `dep`.
- Got, for each: `Steps: DB.Put`, and an example that ends with `_ = err`. Such a caller shares a style with
  one that writes `_ = db.Put(…)`.

**14. An example calls a method on a variable that it has just declared as nil.**

```go
func f(ps []string) { var db *kv.DB; for _, p := range ps { if db != nil { db.Close() }; db, _ = kv.Open(p, nil) } }
```

- Right: `db` is marked as a placeholder, or its assignment is shown. The call is never given the nil.
- Got: Close's whole example is `var db *kv.DB` and `db.Close()`, with no `// placeholder`.
- On Go's own source, `var w io.WriteCloser` and `w.Close()`, which panics, is the example for 12 of the 41
  packages that call `io.Closer.Close` (Style 2, log_opts.go:464).

**15. More calls get no example, though one that compiles is easily cut.** These differ from bug 6.

```go
func f() *dep.T { println(kv.Hash("k")); return nil }
func f() { t := kv.NewToken(1); go func() { kv.Redeem(t) }() }
func f() { t := kv.NewToken(1); t = kv.NewToken(2); kv.Redeem(t) }
func f() { type L time.Time; var l L; kv.Encode(l) }
func (c *C[_, V]) f() { kv.Encode(c) } // With type C[K comparable, V any] struct{}.
```

- Right: `println(kv.Hash("k"))` for the first, and the whole body for the next three. The last needs a name
  for its `_`. None needs a type that its caller can't write, which is NOTES.md's reason for having no example.
- Got, for Hash, Redeem and Encode: "No call in this style can be cut down to an example that compiles."
  The first matters most, since a folder seldom holds all that its callers import.

**16. A partner is missed if the way to it is a `continue` or a `break` above a `return`.**

```go
func f(db *kv.DB, ks []string) error { for _, k := range ks { err := db.Put(k, nil); if err == nil { continue }; return err }; return db.Close() }
func f(db *kv.DB, ks []string) { for _, k := range ks { db.Put(k, nil); if k != "" { break }; return }; db.Close() }
```

- Right: `Often followed by DB.Close`, with Close in Put's example (rule 8), since it can run after Put.
  That's the answer if the first is written with `if err != nil { return err }`.
- Got, for each: no partner, and no Close.

**17. On Go's own source, the default library isn't the most imported package.** Give it $GOROOT/src alone.

- Right: `fmt`, by README.md's "the package that most others in the folder import". `go list` has 340 importers.
- Got: `# Examples of cmd/internal/objabi`, which has 53.

### For the owner to decide

- **A call in `defer func() { db.Close() }()` votes for a Close that isn't deferred.** Two such callers and one
  with `defer db.Close()` give 67% to a bare `db.Close()`, though all three defer it. Under Open, the same
  statement is `defer DB.Close`. A test says that this is meant, but README.md and NOTES.md don't.
- **An error check can be shown empty.** `if err != nil { return dep.Wrap(err) }` becomes `if err != nil { // ... }`,
  and the example carries on past the error. So does one that ends with `continue outer`.
- **A file's name goes into the Markdown as it is.** A caller's `<img src=x onerror=alert(1)>.go` is printed
  unescaped after `From`. That matters if reports on strangers' code are published as HTML.
- **A go.mod isn't seen if it's a link, or is above the folder that's given.** With the library and its callers
  in a module's pkg/, running on pkg/ says "no package in the folder imports another", though one does.
- **The methods of all unnamed interfaces share a heading,** such as `interface.Close`, and pool their votes.
