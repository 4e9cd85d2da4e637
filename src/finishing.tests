// Whole reports on callers that finish the job that a method starts. These tests run the real main.
import server/scenarios
import ./report_fixtures { expect_report, heading, lone_call, style }

test "a lock's example unlocks, and an early exit's Unlock gives way to the usual one"
    with scenarios {
  a = `
    package a

    import "example.com/kv"

    type store struct {
      mu kv.Guard
      n  int
    }

    func (s *store) Add() {
      s.mu.Lock()
      defer s.mu.Unlock()
      s.n++
    }
    `
  b = `
    package b

    import "example.com/kv"

    func Size(g *kv.Guard, m map[string]int) int {
      g.Lock()
      if m == nil {
        g.Unlock()
        return 0
      }
      n := len(m)
      g.Unlock()
      return n
    }
    `
  c = `
    package c

    import "example.com/kv"

    func Say(guard *kv.Guard) {
      guard.Lock()
      defer guard.Unlock()
      println("hello")
    }
    `
  first = `
    func example() {
      var mu kv.Guard // placeholder

      mu.Lock()
      defer mu.Unlock()
    }
    `
  second = `
    func example() int {
      var g *kv.Guard // placeholder

      g.Lock()
      // ...
      g.Unlock()
      return 0
    }
    `
  expected = heading(
    "Guard.Lock",
    "3 calls in 3 packages.",
    "Often followed by Guard.Unlock (3 packages).",
  )
    + style("Style 1: 2 of 3 packages (67%)", "Guard.Lock → defer Guard.Unlock", "a/a.go:11", first)
    + style("Style 2: 1 of 3 packages (33%)", "Guard.Lock → Guard.Unlock", "b/b.go:6", second)
  expect_report([a, b, c], "-f Guard.Lock", expected)
}

test "Lock doesn't follow Unlock where they take turns" with scenarios {
  a = `
    package a

    import "example.com/kv"

    func Twice(g *kv.Guard) {
      g.Lock()
      println("one")
      g.Unlock()
      g.Lock()
      println("two")
      g.Unlock()
    }
    `
  first = `
    func example() {
      var g *kv.Guard // placeholder

      g.Lock()
      // ...
      g.Unlock()
    }
    `
  second = `
    func example() {
      var g *kv.Guard // placeholder

      g.Lock()
      // ...
      g.Unlock()
    }
    `
  expected = heading(
    "Guard.Lock",
    "2 calls in 1 package.",
    "Often followed by Guard.Unlock (1 package).",
  )
    + style("Style 1: 1 of 1 package (100%)", "Guard.Lock → Guard.Unlock", "a/a.go:6", first)
    + heading("Guard.Unlock", "2 calls in 1 package.")
    + style("Style 1: 1 of 1 package (100%)", "Guard.Lock → Guard.Unlock", "a/a.go:8", second)
  expect_report([a], "", expected)
}

test "a call on another object or in another branch doesn't follow" with scenarios {
  a = `
    package a

    import "example.com/kv"

    type account struct{ mutex kv.Guard }

    func Hand(from, to *account) {
      from.mutex.Lock()
      to.mutex.Unlock()
    }
    `
  b = `
    package b

    import "example.com/kv"

    type node struct {
      mu   kv.Guard
      next *node
    }

    func Walk(n *node) {
      n.mu.Lock()
      n = n.next
      n.mu.Unlock()
    }
    `
  c = `
    package c

    import "example.com/kv"

    func Toggle(guard *kv.Guard, on bool) {
      if on {
        guard.Lock()
      } else {
        guard.Unlock()
      }
    }
    `
  d = `
    package d

    import "example.com/kv"

    func Say(g *kv.Guard) {
      g.Lock()
      defer g.Unlock()
      println("hello")
    }
    `
  e = `
    package e

    import "example.com/kv"

    func Say(guard *kv.Guard) {
      guard.Lock()
      defer guard.Unlock()
      println("hello")
    }
    `
  first = `
    func example() {
      var mu kv.Guard // placeholder

      mu.Lock()
    }
    `
  second = `
    func example() {
      var g *kv.Guard // placeholder

      g.Lock()
      defer g.Unlock()
    }
    `
  expected = heading(
    "Guard.Lock",
    "5 calls in 5 packages.",
    "Often followed by Guard.Unlock (2 packages).",
  )
    + style("Style 1: 3 of 5 packages (60%)", "Guard.Lock", "b/b.go:11", first)
    + style("Style 2: 2 of 5 packages (40%)", "Guard.Lock → defer Guard.Unlock", "d/d.go:6", second)
  expect_report([a, b, c, d, e], "-f Guard.Lock", expected)
}

test "a Put is followed by its Rollback and its Commit, but a Rollback by nothing" with scenarios {
  a = `
    package a

    import "example.com/kv"

    func Save(db *kv.DB, keys []string) error {
      tx, err := db.Begin()
      if err != nil {
        return err
      }
      for _, key := range keys {
        if err := tx.Put(key, nil); err != nil {
          tx.Rollback()
          return err
        }
      }
      return tx.Commit()
    }
    `
  first = `
    func example() error {
      var db *kv.DB  // placeholder
      var key string // placeholder

      tx, err := db.Begin()
      if err != nil {
        return err
      }
      if err := tx.Put(key, nil); err != nil {
        tx.Rollback()
        return err
      }
      // ...
      return tx.Commit()
    }
    `
  second = `
    func example() error {
      var db *kv.DB  // placeholder
      var key string // placeholder

      tx, err := db.Begin()
      if err != nil {
        return err
      }
      if err := tx.Put(key, nil); err != nil {
        tx.Rollback()
        return err
      }
      return nil
    }
    `
  expected = heading(
    "Tx.Put",
    "1 call in 1 package.",
    "Often followed by Tx.Commit (1 package), Tx.Rollback (1 package).",
  )
    + style(
      "Style 1: 1 of 1 package (100%)",
      "DB.Begin → Tx.Put → check error → Tx.Rollback → Tx.Commit",
      "a/a.go:11",
      first,
    )
    + heading("Tx.Rollback", "1 call in 1 package.")
    + style(
      "Style 1: 1 of 1 package (100%)",
      "DB.Begin → Tx.Put → Tx.Rollback",
      "a/a.go:12",
      second,
    )
  expect_report([a], "-f Tx.Put -f Tx.Rollback", expected)
}

test "repeats and vendored copies don't make a partner" with scenarios {
  a = `
    package a

    import "example.com/kv"

    func One(db *kv.DB) {
      db.Put("k", nil)
      db.Sync()
      db.Close()
    }

    func Two(db *kv.DB) {
      db.Put("k", nil)
      db.Sync()
      db.Close()
    }

    func Three(db *kv.DB) {
      db.Put("k", nil)
      db.Sync()
      db.Close()
    }
    `
  b = `
    package b

    import "example.com/kv"

    func Save(db *kv.DB) {
      db.Put("b", nil)
      db.Close()
    }
    `
  c = `
    package c

    import "example.com/kv"

    func Save(db *kv.DB) {
      db.Put("c", nil)
    }
    `
  cart = `
    package cart

    import "example.com/kv"

    func Save(db *kv.DB) {
      db.Put("k", nil)
      db.Sync()
      db.Close()
    }
    `
  first = `
    func example() {
      var db *kv.DB // placeholder

      db.Put("b", nil)
      db.Close()
    }
    `
  second = `
    func example() {
      var db *kv.DB // placeholder

      db.Put("c", nil)
    }
    `
  expected = heading("DB.Put", "5 calls in 3 packages.", "Often followed by DB.Close (2 packages).")
    + style("Style 1: 2 of 3 packages (67%)", "DB.Put → DB.Close", "b/b.go:6", first)
    + style("Style 2: 1 of 3 packages (33%)", "DB.Put", "c/c.go:6", second)
  expect_report([a, b, c], "-f DB.Put", expected, [("c/vendor/example.com/cart/cart.go", cart)])
}

test "a later literal counts, but a call inside it is followed only there" with scenarios {
  a = `
    package a

    import "example.com/kv"

    func Run(group *kv.Group, work func()) {
      group.Add(1)
      go func() {
        defer group.Done()
        work()
      }()
      group.Wait()
    }
    `
  first = `
    func example() {
      var group *kv.Group // placeholder

      group.Add(1)
      go func() {
        defer group.Done()
        // ...
      }()
      group.Wait()
    }
    `
  second = `
    func example() {
      var group *kv.Group // placeholder

      defer group.Done()
    }
    `
  expected = heading(
    "Group.Add",
    "1 call in 1 package.",
    "Often followed by Group.Done (1 package), Group.Wait (1 package).",
  )
    + style(
      "Style 1: 1 of 1 package (100%)",
      "Group.Add → go Group.Done → Group.Wait",
      "a/a.go:6",
      first,
    )
    + heading("Group.Done", "1 call in 1 package.")
    + style("Style 1: 1 of 1 package (100%)", "defer Group.Done", "a/a.go:8", second)
  expect_report([a], "-f Group.Add -f Group.Done", expected)
}

test "three partners are shown, and an error check that isn't a step" with scenarios {
  a = `
    package a

    import "example.com/kv"

    func Fill(tx *kv.Tx) error {
      tx.Put("a", nil)
      tx.Tag()
      tx.Mark()
      tx.Audit()
      if err := tx.Commit(); err != nil {
        return err
      }
      return nil
    }
    `
  b = `
    package b

    import "example.com/kv"

    func Fill(tx *kv.Tx) {
      tx.Put("b", nil)
      tx.Tag()
    }

    func Touch(path string) error {
      db, err := kv.Open(path)
      if err != nil {
        return err
      }
      println("opened")
      db.Close()
      return nil
    }
    `
  first = `
    func example() {
      var tx *kv.Tx // placeholder

      tx.Put("b", nil)
      tx.Tag()
    }
    `
  second = `
    func example() error {
      var tx *kv.Tx // placeholder

      tx.Put("a", nil)
      tx.Tag()
      // ...
      tx.Audit()
      if err := tx.Commit(); err != nil {
        return err
      }
      return nil
    }
    `
  third = `
    func example() error {
      var path string // placeholder

      db, err := kv.Open(path)
      if err != nil {
        return err
      }
      // ...
      db.Close()
      return nil
    }
    `
  expected = heading(
    "Tx.Put",
    "2 calls in 2 packages.",
    "Often followed by Tx.Tag (2 packages), Tx.Audit (1 package), Tx.Commit (1 package).",
  )
    + style("Style 1: 1 of 2 packages (50%)", "Tx.Put → Tx.Tag", "b/b.go:6", first)
    + style(
      "Style 2: 1 of 2 packages (50%)",
      "Tx.Put → Tx.Tag → Tx.Audit → Tx.Commit",
      "a/a.go:6",
      second,
    )
    + heading("Open", "1 call in 1 package.")
    + style("Style 1: 1 of 1 package (100%)", "Open → check error → DB.Close", "b/b.go:11", third)
  expect_report([a, b], "-f Tx.Put -f Open", expected)
}

test "Err comes after the loop that Next drives" with scenarios {
  a = `
    package a

    import "example.com/kv"

    func List(db *kv.DB) error {
      it := db.Scan("u/")
      for it.Next() {
        println(it.Key())
      }
      return it.Err()
    }
    `
  first = `
    func example() error {
      var db *kv.DB // placeholder

      it := db.Scan("u/")
      for it.Next() {
        println(it.Key())
      }
      return it.Err()
    }
    `
  second = `
    func example() error {
      var db *kv.DB // placeholder

      it := db.Scan("u/")
      for it.Next() {
        println(it.Key())
      }
      return it.Err()
    }
    `
  expected = heading("Iter.Err", "1 call in 1 package.")
    + style(
      "Style 1: 1 of 1 package (100%)",
      "DB.Scan → Iter.Next → Iter.Err → return error",
      "a/a.go:10",
      first,
    )
    + heading(
      "Iter.Next",
      "1 call in 1 package.",
      "Often followed by Iter.Err (1 package), Iter.Key (1 package).",
    )
    + style(
      "Style 1: 1 of 1 package (100%)",
      "DB.Scan → Iter.Next → loop → Iter.Key → Iter.Err",
      "a/a.go:7",
      second,
    )
  expect_report([a], "-f Iter.Err -f Iter.Next", expected)
}

test "a partner's argument of a private type is defined above the call" with scenarios {
  a = `
    package a

    import "example.com/kv"

    func F(db *kv.DB) {
      t := kv.NewToken()
      db.Put("k")
      println("put")
      db.Sign(t)
    }
    `
  example = `
    import "example.com/kv"

    func example() {
      var db *kv.DB // placeholder

      t := kv.NewToken()
      db.Put("k")
      // ...
      db.Sign(t)
    }
    `
  token = `package kv; type token struct{}; func NewToken() token; func (*DB) Sign(t token) {}`
  partners = "Often followed by DB.Sign (1 package)."
  expected = lone_call("DB.Put", "DB.Put → DB.Sign", "a/a.go:7", example, partners)
  expect_report([a], "-f DB.Put", expected, [("kv/token.go", token)])
}
