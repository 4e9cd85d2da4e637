// A result's usual cleanup is shown in place of an early exit's. An exit that's shown for another
// reason keeps its own.
import server/scenarios
import ./fixtures { clean_report, trimmed, with_code }
import ./report_fixtures { expect_report, heading, style }

test "an early exit's Close gives way to the usual one" with scenarios {
  a = `
    package a

    import "example.com/kv"

    func F(dry bool) error {
      db, err := kv.Open("p")
      if err != nil {
        return err
      }
      if dry {
        db.Close()
        return nil
      }
      defer db.Close()
      return db.Put("k")
    }
    `
  b = `
    package b

    import "example.com/kv"

    func F() error {
      db, _ := kv.Open("p")
      if err := db.Put("k"); err != nil {
        db.Close()
        return err
      }
      return db.Close()
    }
    `
  first = `
    import "example.com/kv"

    func example() error {
      db, _ := kv.Open("p")
      if err := db.Put("k"); err != nil {
        db.Close()
        return err
      }
      return db.Close()
    }
    `
  second = `
    import "example.com/kv"

    func example() error {
      db, err := kv.Open("p")
      if err != nil {
        return err
      }
      // ...
      defer db.Close()
      return db.Put("k")
    }
    `
  expected = heading("Open", "2 calls in 2 packages.")
    + style("Style 1: 1 of 2 packages (50%)", "Open → DB.Put → DB.Close", "b/b.go:6", first)
    + style(
      "Style 2: 1 of 2 packages (50%)",
      "Open → check error → defer DB.Close → DB.Put",
      "a/a.go:6",
      second,
    )
  expect_report([a, b], "-f Open", expected)
}

// Each closes db and leaves, with its own number in place of #. Some are shown for another reason,
// which is the first call of a method.
table Exit | code: Str                                        | reason: Str? {
  plain    | `if n == # { db.Close(); return nil }`           | none
  returned | `if n == # { return db.Close() }`                | none
  stopped  | `if n == # { db.Close(); panic(0) }`             | none
  cased    | `switch n { case #: db.Close(); return nil }`    | none
  nested   | `if n == # { if n > 9 { db.Close() }; return nil }` | none
  cleared  | `if n == # { db.Close(); db = nil; return nil }` | none
  other    | `err = os.Remove(""); if err != nil && n == # { db.Close(); return err }` | none
  put      | `if db.Put("", nil) != nil && n == # { db.Close(); return nil }` | "DB.Put"
  scan     | `if n == # { db.Scan(""); if n > 9 { db.Close() }; return nil }` | "DB.Scan"
  joined   | `if n == # { return errors.Join(db.Update(nil), db.Close()) }` | "DB.Update"
}

table Usual | code: Str                             | step: Str {
  deferred  | `defer db.Close()`                    | "defer DB.Close"
  literal   | `defer func() { db.Close() }()`       | "defer DB.Close"
  last      | `return db.Close()`                   | "DB.Close"
  direct    | `if n < 0 { db.Close() }; db.Close()` | "DB.Close"
  branch    | `if n > 0 { db.Close() }`             | "DB.Close"
}

fn expect_closed(exits: [Exit], usual: Usual) {
  statements = List.filled_by(exits.size, at => exits[at].code.replace("#", "{at}.0"))
  code = "func f(n int) error \{ db, err := kv.Open(``, nil); {statements.join("\n")}\n{usual.code}; return nil }"
  example = trimmed("Open", code)

  // A result isn't followed past an assignment, other than to its usual call.
  var reasons = List<Text>(), is_followed = true
  for at, exit in exits {
    is_shown = is_followed and exit.reason is some(reason) and not reasons.has(reason)
    if is_shown { reasons.push(exit.reason else panic("it has one")) }
    expect example.contains(" {at}.0") == is_shown
    is_followed = is_followed and exit != :cleared
  }

  steps = example.lines()[0].split_text(", ").filter(step => step.contains("DB."))
  expect steps.join(", ") == (reasons + [usual.step]).join(", ")
  expect example.count("db.Close()") == reasons.size + 1
  if not exits.is_empty() { expect not example.contains("n < 0") }
}

test "the usual Close is shown, and an early exit only with its own" (
  exits: List<Exit>,
  usual: Usual,
) {
  expect_closed(exits, usual)
}

test "so it is after any two early exits" {
  expect_closed([each(Exit.all), each(Exit.all)], each(Usual.deferred, Usual.last))
}

test "an early exit's Close stays if there's no later one that can be shown" {
  later = each(
    "",
    `if n == 2 { db.Close(); return nil }`,
    `missing.Use(db.Close())`,
    `db = nil; db.Close()`,
  )
  code = "func f(n int) error \{ db, _ := kv.Open(``, nil); if n == 1 \{ db.Close(); return nil }; {later} }"
  example = trimmed("Open", code)
  expect example.contains("n == 1") and example.count("db.Close()") == 1
}

test "the usual Close may be in a branch that returns, if the early exit is too" {
  code = `
    func f(dry bool) error {
      if db, err := kv.Open("", nil); err == nil {
        if dry { db.Close(); return nil }
        defer db.Close()
        return nil
      }
      return nil
    }
    `
  expect trimmed("Open", code).starts_with("Open, check error, defer DB.Close\n")
}

test "a result's usual Close is shown even if its type isn't the library's" with scenarios {
  library = `package kv; import "os"; func File() *os.File { return os.Open() }`
  early = each("f.Close()", "defer f.Close()")
  usual = each("return f.Close()", "defer f.Close(); return nil")
  code = """
    package a
    import "example.com/kv"
    func F(dry bool) error \{ f := kv.File(); if dry \{ {early}; return nil }; {usual} }
    """
  with_code([("kv/file.go", library), ("a/a.go", code)], () => {
    report = clean_report()
    expect report.contains(usual.cut(';').0) and not report.contains("dry")
  })
}
