// How an example goes on to its method's partners, and shows the loop that its call finishes.
import server/scenarios
import ./fixtures { put_example, trimmed }
import ./report_fixtures { expect_report, heading, lone_call, style }

test "a lock's example unlocks, and an early exit's Unlock gives way to the usual one"
    with scenarios {
  a = `
    package a

    import "example.com/kv"

    type store struct {
      mu kv.Guard
      n  int
    }

    func (s *store) Add() {
      s.mu.Lock()
      defer s.mu.Unlock()
      s.n++
    }
    `
  b = `
    package b

    import "example.com/kv"

    func Size(g *kv.Guard, m map[string]int) int {
      g.Lock()
      if m == nil {
        g.Unlock()
        return 0
      }
      n := len(m)
      g.Unlock()
      return n
    }
    `
  c = `
    package c

    import "example.com/kv"

    func Say(guard *kv.Guard) {
      guard.Lock()
      defer guard.Unlock()
      println("hello")
    }
    `
  first = `
    func example() {
      var mu kv.Guard // placeholder

      mu.Lock()
      defer mu.Unlock()
    }
    `
  second = `
    func example() int {
      var g *kv.Guard // placeholder

      g.Lock()
      // ...
      g.Unlock()
      return 0
    }
    `
  expected = heading(
    "Guard.Lock",
    "3 calls in 3 packages.",
    "Often followed by Guard.Unlock (3 packages).",
  )
    + style("Style 1: 2 of 3 packages (67%)", "Guard.Lock → defer Guard.Unlock", "a/a.go:11", first)
    + style("Style 2: 1 of 3 packages (33%)", "Guard.Lock → Guard.Unlock", "b/b.go:6", second)
  expect_report([a, b, c], "-f Guard.Lock", expected)
}

test "a Put is followed by its Rollback and its Commit, but a Rollback by nothing" with scenarios {
  a = `
    package a

    import "example.com/kv"

    func Save(db *kv.DB, keys []string) error {
      tx, err := db.Begin()
      if err != nil {
        return err
      }
      for _, key := range keys {
        if err := tx.Put(key, nil); err != nil {
          tx.Rollback()
          return err
        }
      }
      return tx.Commit()
    }
    `
  first = `
    func example() error {
      var db *kv.DB  // placeholder
      var key string // placeholder

      tx, err := db.Begin()
      if err != nil {
        return err
      }
      if err := tx.Put(key, nil); err != nil {
        tx.Rollback()
        return err
      }
      // ...
      return tx.Commit()
    }
    `
  second = `
    func example() error {
      var db *kv.DB  // placeholder
      var key string // placeholder

      tx, err := db.Begin()
      if err != nil {
        return err
      }
      if err := tx.Put(key, nil); err != nil {
        tx.Rollback()
        return err
      }
      return nil
    }
    `
  expected = heading(
    "Tx.Put",
    "1 call in 1 package.",
    "Often followed by Tx.Commit (1 package), Tx.Rollback (1 package).",
  )
    + style(
      "Style 1: 1 of 1 package (100%)",
      "DB.Begin → Tx.Put → check error → Tx.Rollback → Tx.Commit",
      "a/a.go:11",
      first,
    )
    + heading("Tx.Rollback", "1 call in 1 package.")
    + style(
      "Style 1: 1 of 1 package (100%)",
      "DB.Begin → Tx.Put → Tx.Rollback",
      "a/a.go:12",
      second,
    )
  expect_report([a], "-f Tx.Put -f Tx.Rollback", expected)
}

test "three partners are shown, and an error check that isn't a step" with scenarios {
  a = `
    package a

    import "example.com/kv"

    func Fill(tx *kv.Tx) error {
      tx.Put("a", nil)
      tx.Tag()
      tx.Mark()
      tx.Audit()
      if err := tx.Commit(); err != nil {
        return err
      }
      return nil
    }
    `
  b = `
    package b

    import "example.com/kv"

    func Fill(tx *kv.Tx) {
      tx.Put("b", nil)
      tx.Tag()
    }

    func Touch(path string) error {
      db, err := kv.Open(path)
      if err != nil {
        return err
      }
      println("opened")
      db.Close()
      return nil
    }
    `
  first = `
    func example() {
      var tx *kv.Tx // placeholder

      tx.Put("b", nil)
      tx.Tag()
    }
    `
  second = `
    func example() error {
      var tx *kv.Tx // placeholder

      tx.Put("a", nil)
      tx.Tag()
      // ...
      tx.Audit()
      if err := tx.Commit(); err != nil {
        return err
      }
      return nil
    }
    `
  third = `
    func example() error {
      var path string // placeholder

      db, err := kv.Open(path)
      if err != nil {
        return err
      }
      // ...
      db.Close()
      return nil
    }
    `
  expected = heading(
    "Tx.Put",
    "2 calls in 2 packages.",
    "Often followed by Tx.Tag (2 packages), Tx.Audit (1 package), Tx.Commit (1 package).",
  )
    + style("Style 1: 1 of 2 packages (50%)", "Tx.Put → Tx.Tag", "b/b.go:6", first)
    + style(
      "Style 2: 1 of 2 packages (50%)",
      "Tx.Put → Tx.Tag → Tx.Audit → Tx.Commit",
      "a/a.go:6",
      second,
    )
    + heading("Open", "1 call in 1 package.")
    + style("Style 1: 1 of 1 package (100%)", "Open → check error → DB.Close", "b/b.go:11", third)
  expect_report([a, b], "-f Tx.Put -f Open", expected)
}

test "Err comes after the loop that Next drives" with scenarios {
  a = `
    package a

    import "example.com/kv"

    func List(db *kv.DB) error {
      it := db.Scan("u/")
      for it.Next() {
        println(it.Key())
      }
      return it.Err()
    }
    `
  first = `
    func example() error {
      var db *kv.DB // placeholder

      it := db.Scan("u/")
      for it.Next() {
        println(it.Key())
      }
      return it.Err()
    }
    `
  second = `
    func example() error {
      var db *kv.DB // placeholder

      it := db.Scan("u/")
      for it.Next() {
        println(it.Key())
      }
      return it.Err()
    }
    `
  expected = heading("Iter.Err", "1 call in 1 package.")
    + style(
      "Style 1: 1 of 1 package (100%)",
      "DB.Scan → Iter.Next → Iter.Err → return error",
      "a/a.go:10",
      first,
    )
    + heading(
      "Iter.Next",
      "1 call in 1 package.",
      "Often followed by Iter.Err (1 package), Iter.Key (1 package).",
    )
    + style(
      "Style 1: 1 of 1 package (100%)",
      "DB.Scan → Iter.Next → loop → Iter.Key → Iter.Err",
      "a/a.go:7",
      second,
    )
  expect_report([a], "-f Iter.Err -f Iter.Next", expected)
}

test "a partner's argument of a private type is defined above the call" with scenarios {
  a = `
    package a

    import "example.com/kv"

    func F(db *kv.DB) {
      t := kv.NewToken()
      db.Put("k")
      println("put")
      db.Sign(t)
    }
    `
  example = `
    import "example.com/kv"

    func example() {
      var db *kv.DB // placeholder

      t := kv.NewToken()
      db.Put("k")
      // ...
      db.Sign(t)
    }
    `
  token = `package kv; type token struct{}; func NewToken() token; func (*DB) Sign(t token) {}`
  partners = "Often followed by DB.Sign (1 package)."
  expected = lone_call("DB.Put", "DB.Put → DB.Sign", "a/a.go:7", example, partners)
  expect_report([a], "-f DB.Put", expected, [("kv/token.go", token)])
}

test "a partner is shown once: the first in a block around the call, or else the first of all" {
  (statements, example) = each(
    (`db.PUT; db.Scan("1"); db.Scan("2")`, `db.PUT db.Scan("1")`),
    (`db.PUT; if ok { db.Scan("1") }; db.Scan("2")`, `db.PUT // ... db.Scan("2")`),
    (`if ok { db.PUT; db.Scan("1") }; db.Scan("2")`, `db.PUT db.Scan("1")`),
    (`if ok { db.PUT; for { db.Scan("1") } }; db.Scan("2")`, `db.PUT // ... db.Scan("2")`),
    (
      `db.PUT; for ok { use(); db.Scan("1") }; if ok { db.Scan("2") }`,
      `db.PUT for ok { // ... db.Scan("1") }`,
    ),
    (`db.PUT; other.Scan("1"); db.Scan("2")`, `db.PUT // ... db.Scan("2")`),
    (`db.PUT; use(db.Scan("1"), other.Close())`, `db.PUT use(db.Scan("1"), other.Close())`),
  )
  expect put_example(statements) == "DB.Put, DB.Scan: {example}"
}

test "what rounds off an example doesn't show a partner again" {
  early = each(`db.Close()`, `return db.Close()`, `use(err, db.Close()); use()`)
  expect put_example("if err := db.PUT; err != nil \{ {early} }; db.Close()")
    == "DB.Put, check error, DB.Close: if err := db.PUT; err != nil \{ // ... } db.Close()"
}

test "a partner that also takes the call's result is one step" {
  expect put_example(`v, _ := db.Get(""); db.Put("", kv.Encode(v))`, "DB.Get")
    .starts_with("DB.Get, Encode, DB.Put: ")
  expect put_example(`v, _ := db.Get(""); db.PUT; db.Put("", v)`, "DB.Get")
    == `DB.Get, DB.Put: v, _ := db.Get("") db.PUT _ = v`
}

test "a partner's step says when it waits, and its error check is shown but isn't a step" {
  (statements, step) = each(
    (`defer db.Close()`, "defer DB.Close"),
    (`go db.Close()`, "go DB.Close"),
    (`defer use(db.Close())`, "DB.Close"),
    (`defer func() { db.Close() }()`, "defer DB.Close"),
    (`if err := db.Close(); err != nil { panic(err) }`, "DB.Close"),
    (`err = db.Close(); use(); if err != nil { panic(err) }`, "DB.Close"),
    (`if ok { err = db.Close() }; if err != nil { panic(err) }`, "DB.Close"),
    (`err = db.Close(); switch { case err != nil: panic(err) }`, "DB.Close"),
  )
  example = put_example("db.PUT; {statements}")
  expect example.starts_with("DB.Put, {step}: ")
  expect example.contains("panic") == statements.contains("panic")
}

test "a check of some other error isn't taken for a partner's" {
  statements = each(
    `if ok { err = db.Close() } else { use(); if err != nil { panic(err) } }`,
    `if ok { err = db.Close(); return nil }; if err != nil { panic(err) }`,
    `if ok { err = db.Close() }; if err = use(); err != nil { panic(err) }`,
  )
  expect not put_example("db.PUT; {statements}").contains("panic")
}

test "a partner's earlier calls are left out, but only on that object" {
  expect put_example(`db.PUT; db.Close(); db.PUT; db.Close()`)
    == "DB.Put, DB.Close: db.PUT db.Close()"
  expect put_example(`defer db.Close(); db.PUT; db.Close()`)
    == "DB.Put, DB.Close: db.PUT db.Close()"
  expect put_example(`defer db.Close(); db.PUT`)
    == "defer DB.Close, DB.Put: defer db.Close() db.PUT"
  expect put_example(`v, _ := other.Get(""); db.Put("", v); db.Get("")`)
    == `DB.Get, DB.Put, DB.Get: v, _ := other.Get("") db.Put("", v) db.Get("")`
}

test "a partner's call that can't be shown gives way to the next, or is left out with its step" {
  statement = each(
    `missing.Use(db.Close())`,
    `if missing.Ready() { db.Close() }`,
    `use(db.Close(), token)`,
    `if use(token) != nil { db.Close() }`,
  )
  expect put_example("db.PUT; {statement}") == "DB.Put: db.PUT"
  expect put_example("db.PUT; {statement}; if ok \{ db.Close() }")
    == "DB.Put, DB.Close: db.PUT if ok \{ db.Close() }"
}

test "a partner's argument is a placeholder, or is defined if its type can't be written" {
  expect put_example(`key := "k"; db.PUT; db.Get(key)`) == "DB.Put, DB.Get: db.PUT db.Get(key)"
  expect put_example(`t := kv.NewToken(1); u := t; db.PUT; use(db.Close(), u)`)
    == "DB.Put, DB.Close: t := kv.NewToken(1) u := t db.PUT use(db.Close(), u)"
  expect put_example(`t := kv.NewToken(1); go func() { db.PUT; use(db.Close(), t) }()`)
    == "DB.Put, DB.Close: t := kv.NewToken(1) go func() \{ db.PUT use(db.Close(), t) }()"
  expect put_example(`db.PUT; if db.Close() != nil { return use(token) }`)
    == "DB.Put, DB.Close: db.PUT if db.Close() != nil \{ // ... }"
}

test "a call shows the nearest loop whose header it follows" {
  (statements, example) = each(
    (`for it.Next() { use(); use() }; it.Key()`, `for it.Next() { // ... } it.Key()`),
    (`for it.Next() && ok {}; for it.Next() {}; it.Key()`, `for it.Next() { } it.Key()`),
    (`for it.Next() {}; for it.Next() && ok { it.Key() }`, `for it.Next() && ok { it.Key() }`),
    (`for it.Next() { break }; for ok {}; it.Key()`, `for it.Next() { break } // ... it.Key()`),
    (`if ok { for it.Next() {} }; it.Key()`, `if ok { for it.Next() { } } it.Key()`),
    (`for it.Next() {}; func() { it.Key() }()`, `for it.Next() { } func() { it.Key() }()`),
    (`for it.Next() { return use(token) }; it.Key()`, `for it.Next() { // ... } it.Key()`),
  )
  expect put_example(statements, "Iterator.Key") == "Iterator.Next, Iterator.Key: {example}"
}

test "a call doesn't show a loop that it doesn't follow, or that can't be shown" {
  statements = each(
    `for db.Scan("").Next() {}; it.Key()`,
    `for it.Next() {}; it = n.db.Scan(""); it.Key()`,
    `if ok { for it.Next() {}; return nil }; it.Key()`,
    `func() { for it.Next() {} }(); it.Key()`,
    `_ = it.Key(); for it.Next() {}; it.Key()`,
    `for ok { _ = it.Next() }; it.Key()`,
    `for it.Next() && missing.Ready() {}; it.Key()`,
  )
  example = put_example(statements, "Iterator.Key")
  expect not example.contains("Next") and not example.contains("for")
}

test "a call doesn't show a loop if it isn't that method's partner" {
  code = `func f(it *kv.Iterator) { for it.Next() {}; it.Key() }`
  expect trimmed("Iterator.Key", code, has_partners: false).starts_with("Iterator.Key\n")
}

test "a call on the receiver's earlier or later value doesn't pass for one on its object" {
  (receiver, renewal) = each(
    ("n.db", "n = n.next"),
    ("n.db", "n.db = db; use(n.db)"),
    ("m.db", "m = m.next"),
    ("m.db", "m.db = other"),
    ("db", "if ok \{ db = other }"),
  )
  statements = each(
    `X.Close(); SET; X.PUT`,
    `defer X.Close(); SET; X.PUT`,
    `X.PUT; SET; X.Close()`,
    `if X.PUT != nil { SET; return X.Close() }`,
  )
  written = statements.replace("X", receiver).replace("SET", renewal)
  example = put_example("m := n.next; {written}")
  expect not example.contains("Close")
}

test "such a call is still shown with the assignment that tells the two apart" {
  code = `
    func f(db *kv.DB, pick func([]byte, error) *kv.DB) { db = pick(db.Get("")); db.Close() }
    `
  expect trimmed("DB.Close", code).starts_with("DB.Get, DB.Close\n")
}
