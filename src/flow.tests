// Which calls follow which.
import server/scenarios
import ./fixtures { outline_of }
import ./golang { Checker }
import ./report_fixtures { expect_report, heading, style }

// Outlines a function that has these statements. In them, x.A() is short for x.Get(""), and so on.
fn outlined(statements: Str) -> Function {
  var body: Text = statements
  for (letter, method) in [("A", "Get(``)"), ("B", "Scan(``)"), ("C", "Close()")] {
    body = body.replace(".{letter}()", ".{method}")
  }

  var checker = Checker.new()
  outline_of(edit checker, """
    func use(...any) *kv.DB
    func list(...any) []*kv.DB
    type node struct\{ db *kv.DB; next *node }
    func f(x, y *kv.DB, n, m *node, all []*kv.DB, ok bool, ch chan *kv.DB) (_ any) \{ {body} }
    """)
}

// Returns the pairs in these statements, such as "AB AC".
fn pairs_in(statements: Str) -> Text {
  pairs = Flow.of(outlined(statements)).pairs().map(((first, second)) => {
    (first + second).replace("DB.Get", "A").replace("DB.Scan", "B").replace("DB.Close", "C")
  })

  pairs.sorted().join(" ")
}

test "a call in a later statement follows, wherever that is" {
  statements = each(
    `x.A(); println(); x.B()`,
    `x.A(); defer x.B()`,
    `go x.A(); x.B()`,
    `x.A(); if ok { x.B() }`,
    `if ok { x.A() }; x.B()`,
    `if _, err := x.A(); err != nil {} else { x.B() }`,
    `switch x.A(); { case ok: case x.B() == nil: }`,
    `switch { case ok: x.A(); break; default: return }; x.B()`,
    `switch { case ok: x.A(); fallthrough; default: }; x.B()`,
    `for ok { x.A(); continue }; x.B()`,
    `x.A(); if ok { return }; x.B()`,
    `x.A(); go func() { defer func() { x.B() }() }()`,
    `func() { x.A(); x.B() }()`,
    `out: for { for { x.A(); break out } }; x.B()`,
    `out: for { for { x.A(); continue out } }; x.B()`,
    `for range []any{0, 1, 2, 3, kv.Encode(x.A())} { x.B() }`,
    `n.db.A(); n.db.B()`,
  )
  expect pairs_in(statements) == "AB"
}

test "a call doesn't follow in another branch, past an exit, or on another object" {
  statements = each(
    `x.A(); x.A()`,
    `x.A(); y.B()`,
    `n.db.A(); m.db.B()`,
    `z := x; x.A(); z.B()`,
    `x.A(); { x := y; x.B() }`,
    `all[0].A(); all[0].B()`,
    `println(x.A(), x.B())`,
    `_ = []any{x.A(), x.B(), 2, 3, 4}`,
    `if ok { x.A() } else { x.B() }`,
    `if ok { x.A() } else if x.B() != nil {}`,
    `switch { case ok: x.A(); default: x.B() }`,
    `switch { case x.B() == nil: default: x.A() }`,
    `select { case <-ch: x.A(); default: x.B() }`,
    `if ok { x.A(); return }; x.B()`,
    `if ok { return x.A() }; x.B()`,
    `if ok { if ok { x.A() }; panic(0) }; x.B()`,
    `if ok { x.A(); log.Fatal() }; x.B()`,
    `for { if ok { x.A(); break }; x.B() }`,
    `for { switch { default: x.A(); continue }; x.B() }`,
    `out: for { for { x.A(); break out }; x.B() }`,
    `out: for { for { x.A(); continue out }; x.B() }`,
    `func() { x.A() }(); x.B()`,
    `defer x.A(); x.B()`,
  )
  expect pairs_in(statements) == ""
}

test "an assignment makes a new object just when it can run between two calls" {
  (statements, follows) = each(
    (`n.db.A(); SET; n.db.B()`, false),
    (`n.db.A(); if ok { SET }; n.db.B()`, false),
    (`n.db.A(); if SET; n.db.B() != nil {}`, false),
    (`if ok { n.db.A(); SET }; n.db.B()`, false),
    (`n.db.A(); func() { SET; return }(); n.db.B()`, false),
    (`n.db.A(); for { if ok { SET; break }; return }; n.db.B()`, false),
    (`for ; ok; SET { n.db.A() }; n.db.B()`, false),
    (`SET; n.db.A(); n.db.B(); SET`, true),
    (`n.db.A(); if ok { SET; return }; n.db.B()`, true),
    (`n.db.A(); if ok { SET } else { n.db.B() }`, true),
    (`if ok { n.db.A() } else { SET }; n.db.B()`, true),
    (`n.db.A(); defer func() { SET }(); n.db.B()`, true),
    (`for ; n.db.A() != nil; SET { n.db.B() }`, true),
  )
  written = statements.replace("SET", each("n = m", "n.db = x", "n, ok = n.next, true"))
  expect pairs_in(written) == if follows { "AB" } else { "" }
}

test "a statement's calls come before its assignment" {
  expect pairs_in(`x = use(x.A()); x.B()`) == ""
  expect pairs_in(`x.A(); x = use(x.B())`) == "AB"
  expect pairs_in(`x.A(); for _, x = range list(x.B()) { x.C() }`) == "AB"
  expect pairs_in(`x.A(); select { case x = <-ch: x.B(); default: x.C() }`) == "AC"
}

test "where two methods take turns on an object, only their first order counts" {
  (statements, pairs) = each(
    (`x.A(); x.B(); x.A(); x.B()`, "AB"),
    (`x.B(); x.A(); x.B()`, "BA"),
    (`x.A(); x.B(); x.A(); x.C(); x.B()`, "AB AC BC"),
    (`if ok { x.A(); x.B() } else { x.B(); x.A() }`, "AB"),
    (`if ok { x.B(); return }; x.A(); x.B()`, "AB"),
    (`defer x.B(); x.A(); x.B()`, "AB"),
    (`x.A(); x.B(); y.B(); y.A()`, "AB BA"),
    (`x.A(); x.B(); x = y; x.B(); x.A()`, "AB BA"),
  )
  expect pairs_in(statements) == pairs
}

test "a jump with nowhere to go doesn't stop the calls from being read" {
  expect pairs_in("x.A(); x.B(); {each("break", "continue", "break out", "goto out")}") == "AB"
}

test "Lock doesn't follow Unlock where they take turns" with scenarios {
  a = `
    package a

    import "example.com/kv"

    func Twice(g *kv.Guard) {
      g.Lock()
      println("one")
      g.Unlock()
      g.Lock()
      println("two")
      g.Unlock()
    }
    `
  first = `
    func example() {
      var g *kv.Guard // placeholder

      g.Lock()
      // ...
      g.Unlock()
    }
    `
  second = `
    func example() {
      var g *kv.Guard // placeholder

      g.Lock()
      // ...
      g.Unlock()
    }
    `
  expected = heading(
    "Guard.Lock",
    "2 calls in 1 package.",
    "Often followed by Guard.Unlock (1 package).",
  )
    + style("Style 1: 1 of 1 package (100%)", "Guard.Lock → Guard.Unlock", "a/a.go:6", first)
    + heading("Guard.Unlock", "2 calls in 1 package.")
    + style("Style 1: 1 of 1 package (100%)", "Guard.Lock → Guard.Unlock", "a/a.go:8", second)
  expect_report([a], "", expected)
}

test "a call on another object or in another branch doesn't follow" with scenarios {
  a = `
    package a

    import "example.com/kv"

    type account struct{ mutex kv.Guard }

    func Hand(from, to *account) {
      from.mutex.Lock()
      to.mutex.Unlock()
    }
    `
  b = `
    package b

    import "example.com/kv"

    type node struct {
      mu   kv.Guard
      next *node
    }

    func Walk(n *node) {
      n.mu.Lock()
      n = n.next
      n.mu.Unlock()
    }
    `
  c = `
    package c

    import "example.com/kv"

    func Toggle(guard *kv.Guard, on bool) {
      if on {
        guard.Lock()
      } else {
        guard.Unlock()
      }
    }
    `
  d = `
    package d

    import "example.com/kv"

    func Say(g *kv.Guard) {
      g.Lock()
      defer g.Unlock()
      println("hello")
    }
    `
  e = `
    package e

    import "example.com/kv"

    func Say(guard *kv.Guard) {
      guard.Lock()
      defer guard.Unlock()
      println("hello")
    }
    `
  first = `
    func example() {
      var mu kv.Guard // placeholder

      mu.Lock()
    }
    `
  second = `
    func example() {
      var g *kv.Guard // placeholder

      g.Lock()
      defer g.Unlock()
    }
    `
  expected = heading(
    "Guard.Lock",
    "5 calls in 5 packages.",
    "Often followed by Guard.Unlock (2 packages).",
  )
    + style("Style 1: 3 of 5 packages (60%)", "Guard.Lock", "b/b.go:11", first)
    + style("Style 2: 2 of 5 packages (40%)", "Guard.Lock → defer Guard.Unlock", "d/d.go:6", second)
  expect_report([a, b, c, d, e], "-f Guard.Lock", expected)
}

test "a later literal counts, but a call inside it is followed only there" with scenarios {
  a = `
    package a

    import "example.com/kv"

    func Run(group *kv.Group, work func()) {
      group.Add(1)
      go func() {
        defer group.Done()
        work()
      }()
      group.Wait()
    }
    `
  first = `
    func example() {
      var group *kv.Group // placeholder

      group.Add(1)
      go func() {
        defer group.Done()
        // ...
      }()
      group.Wait()
    }
    `
  second = `
    func example() {
      var group *kv.Group // placeholder

      defer group.Done()
    }
    `
  expected = heading(
    "Group.Add",
    "1 call in 1 package.",
    "Often followed by Group.Done (1 package), Group.Wait (1 package).",
  )
    + style(
      "Style 1: 1 of 1 package (100%)",
      "Group.Add → go Group.Done → Group.Wait",
      "a/a.go:6",
      first,
    )
    + heading("Group.Done", "1 call in 1 package.")
    + style("Style 1: 1 of 1 package (100%)", "defer Group.Done", "a/a.go:8", second)
  expect_report([a], "-f Group.Add -f Group.Done", expected)
}
