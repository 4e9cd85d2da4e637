# Reviews

## 2027-01-09, at 474f7a3

**Tried, with nothing wrong.** `--styles` with 22 good and bad arguments, and folded against full reports
on four libraries. Thirty libraries in Go's own source. Files that are cut short, empty, in CRLF, or have
a BOM or a name that isn't UTF-8; odd imports and module names; a linked folder; a report written into
its own folder. Sixteen large inputs, up to 20,000 packages, took 9 seconds at most. Nothing panicked.

The bugs came from about a hundred small callers, and from one project inside another.

### Bugs, worst first

Unless it says otherwise, each function is a package of its own, beside test/code/kv. They all compile,
and only bug 9 gets a warning.

**1. A caller that handles an error in the call's own statement votes for ignoring it.**

```go
func f(db *kv.DB) { if errors.Is(db.Close(), os.ErrClosed) { panic(1) } }
func f(db *kv.DB) { log.Fatal(db.Close()) }
func f(db *kv.DB, err error) error { return errors.Join(err, db.Close()) }
func f(db *kv.DB) { check(db.Close()) } // With func check(error) {}.
func f(db *kv.DB) { db.Close() }
```

- Right: only the last has no step for its error. NOTES.md says that an error in a condition is checked,
  and otherwise is returned or passed on. The first two get those steps if they start `err := db.Close()`.
- Got: one style, `5 of 5 packages (100%)`, with `Steps: DB.Close` and the example `db.Close()`.

**2. Steps and examples take statements that can't run with the call, and lose a check that can.**

```go
func f(db *kv.DB, dry bool) error { err := db.Put("k", nil); if dry { err = os.Remove("x"); return err }; if err != nil { return err }; return nil }
func f(db *kv.DB, force bool) error { err := db.Put("k", nil); if force { err = nil }; if err != nil { return err }; return nil }
func f(db *kv.DB, quick bool) (err error) { if quick { err = db.Put("k", nil); return nil }; if err != nil { return err }; return nil }
func f(db *kv.DB, fresh bool) { if fresh { db, _ = kv.Open("p", nil); return }; db.Close() }
func f(ro bool) error { o := &kv.Options{}; if ro { o.ReadOnly = true; _, err := kv.Open("p", o); return err }; kv.Open("p", o); return nil }
```

| Caller | Right, and why | Got |
|-|-|-|
| 1 and 2 | `DB.Put → check error`, since Put's error reaches the last `if` | `DB.Put`, and an example with `_ = err` |
| 3 | `DB.Put`, since it returns before the check | `DB.Put → check error`, with the check right under the call |
| 4 | `Open`, since what it opens isn't closed | `Open → DB.Close`, with no `return` between them |
| 5 | The second Open has no `set ReadOnly`, since that branch returns | Both calls are `Options{} → set ReadOnly → Open`. The example has `if ro { …; return err }`, with `err` as a placeholder |

**3. A result that's kept in a field of a local variable loses its cleanup.** With `type S struct{ db *kv.DB }`:

```go
func f(s *S) { s.db, _ = kv.Open("p", nil); defer s.db.Close() }
func f() { s := &S{}; s.db, _ = kv.Open("p", nil); defer s.db.Close() }
```

- Right: `Open → defer DB.Close`, 2 of 2. Both do the same with the result, and that's a step by NOTES.md.
- Got: two styles of 50%. Style 1 is `Open`, and its example never closes the database.

**4. A helper that's only named like log.Fatal hides a partner.**

```go
func fatalIf(err error) { if err != nil { panic(err) } }
func f(db *kv.DB, keys []string) { for _, k := range keys { err := db.Put(k, nil); fatalIf(err) }; db.Close() }
```

- Right: `Often followed by DB.Close`, with Close in the example (rules 8 and 9), since it runs after Put.
  That's the answer if the helper is named `check`.
- Got: no partner, and no Close. A block that ends with a caller's own method, `span.Exit()`, does the same.

**5. A call on another object passes for one on the result.** With the `S` of bug 3:

```go
func f(s, old *S) { s.db, _ = kv.Open("p", nil); s = old; s.db.Close() }
```

- Right: `Open` alone. README.md says that assigning to `s` makes `s.db` a new object, and rule 8 that no
  call on one object passes for a call on another.
- Got: `Open → DB.Close`, shown as `db, _ = kv.Open("p", nil)`, `// ...` and `db.Close()`.

**6. A call gets no example, though one that compiles is easily cut from it.**

```go
var le = binary.LittleEndian
func f(b []byte) { n := kv.Hash("k"); le.PutUint32(b, uint32(n)) }

func use([5]int) {}
func f() { use([...]int{kv.Hash("a"), 2, 3, 4, 5}) }
```

- Right: `n := kv.Hash("k")` and `_ = n` for the first, and the whole statement for the second. Neither
  needs a type that its caller can't write, which is NOTES.md's reason for having no example.
- Got, for each: "No call in this style can be cut down to an example that compiles." So does a library
  function that takes a `[8]byte`, called with `[...]byte{1, 2, 3, 4, 5, 6, 7, 8}`.

**7. A partner is counted that can't run after the call, and one that must is missed.**

```go
func f(db *kv.DB, a, b bool) { if a { db.Put("k", nil); if b { return } else { return } }; db.Close() }
func f(db *kv.DB, n int) { switch n { case 1: db.Put("k", nil); fallthrough; case 2: db.Close() } }
```

- Right: Close follows Put in the second alone, by README.md's "can run after it".
- Got: the reverse, in both the partners and the examples.

**8. An example doesn't compile in a caller whose go.mod says `go 1.16`.** With `--library sync`:

```go
func f(a, b *sync.Map, ok bool) { v, _ := a.Load("k"); if ok { v = nil; v, _ = a.Load("j") }; b.Store("k", v) }
```

- Right: Map.Store's example builds in that package (rule 5), as it would with `interface{}`.
- Got: `var v any // placeholder`. There, `go build` says "predeclared any requires go1.18 or later".

**9. A copy inside a project can displace the project.** Copy test/code/backup to test/code/backup/archive.

- Right: `backup` is used, since NOTES.md says that the first folder by name is.
- Got: `warning: skipped backup: another folder also holds example.com/backup`, and an example
  `From backup/archive/backup.go:11`.

### For the owner to decide

README.md or NOTES.md allows each of these, but it could hurt a user.

- **A style's votes can include callers that differ in the step that matters.** Of two callers with
  `Options{} → Open → defer DB.Close`, one also checks the error. The report gives `2 of 2 packages` to
  the example that ignores it, and never shows the check. At four steps `defer DB.Close` and `DB.Close`
  merge too, although README.md says that `Lock → defer Unlock` and `Lock → Unlock` are separate styles.
- **An example can seem to leak.** After `db.Put(…)`, `if a { db.Close() } else { db.Close() }` is shown
  with only `// ...` in its `else`. After `d := db`, a `d.Close()` isn't shown at all.
- **Calls are left out with no warning** if their file is a link or is for another system, such as
  backup_windows.go. So are the methods that a library gets by embedding an internal type with no alias.
- **An older version of the library beats a newer one.** With kv@v1.0.0 beside kv@v1.2.0, the methods
  that only the newer has are missing from the report. There are warnings.
- **Two unrelated projects named `module app` have one vote.** There's a warning.
- **Other counts a package once, however many folded styles it uses.** That's NOTES.md's open question.
  It works as README.md says, and I saw no harm in it.
