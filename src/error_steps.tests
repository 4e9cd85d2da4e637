// Which step a call's error gets: check error, return error, pass error on, loop, or none.
import server/scenarios { run_command, write_file }
import ./fixtures {
  clean_report, each_overwrite, example_of, helpers, steps_of, trimmed, with_code,
}
import ./report_fixtures { expect_report, heading, style }

test "a test of an error is a check, wherever it's written" {
  place = each(
    `if CONDITION { panic("") }`,
    `if db == nil {} else if CONDITION { panic("") }`,
    `switch { case CONDITION: panic("") }`,
    `return CONDITION`,
    `failed := CONDITION; log.Print(failed)`,
  )
  condition = each("ERROR != nil", "db != nil && ERROR == nil", "isBad(ERROR)")
  (before, error) = each(("err := db.Close();", "err"), ("", "db.Close()"))
  body = place.replace("CONDITION", condition.replace("ERROR", error))
  code = "func isBad(error) bool; func f(db *kv.DB) bool \{ {before} {body}; return true }"
  expect trimmed("DB.Close", code).lines()[0] == "DB.Close, check error"
}

test "an error that's thrown away isn't said to be checked" {
  code = `func f(db *kv.DB) { if v, _ := db.Get(""); v != nil { log.Print(v) } }`
  expect trimmed("DB.Get", code).lines()[0] == "DB.Get, test result"
}

test "the steps mention an error just when the caller does something with it" {
  (body, is_handled) = each(
    (`CALL; log.Print(v, err)`, true),
    (`if CALL; v == nil || err != nil { panic("") }`, true),
    (`switch CALL; { case v == nil, err != nil: panic("") }`, true),
    (`CALL; log.Print(v); err = wrap(err); return err`, true),
    (`CALL; log.Print(v); err = nil; return err`, false),
    (`CALL; log.Print(v); if err = wrap(nil); err != nil { panic("") }`, false),
  )
  call =
    each(`v, err := db.Get("")`, `v, err = db.Get("")`, `v, _ := db.Get("")`, `v, _ = db.Get("")`)
  written = body.replace("CALL", call)
  code = "func wrap(error) error; func f(db *kv.DB, v []byte, err error) error \{ \{ {written} }; return nil }"
  expect trimmed("DB.Get", code).lines()[0].contains("error")
    == (is_handled and call.contains("err"))
}

test "an error that's overwritten has a step just when it's read first" {
  (written, step) = each_overwrite()
  is_read = each(true, false)
  variable = each("err", "s.err")
  next = written.replace("OLD", if is_read { "err" } else { "other" })
  body = "err = db.Close(); {next}".replace("err", variable)
  code = """
    type server struct\{ err error }
    func wrap(error) error
    func list(error) []error
    func f(db *kv.DB, s *server, err, other error) \{ {body} }
    """
  example = trimmed("DB.Close", code)
  expect example.lines()[0] == if is_read { "DB.Close, {step}" } else { "DB.Close" }
  expect example.contains("panic") == is_read
}

test "an error that's wrapped in an if's header is checked" with scenarios {
  checks = `
    package a

    import "example.com/kv"

    func Save(db *kv.DB, wrap func(error) error) error {
      err := db.Put("k", nil)
      if err = wrap(err); err != nil {
        return err
      }
      return nil
    }
    `
  drops =
    "package b\n\nimport \"example.com/kv\"\n\nfunc Save(db *kv.DB) \{\n\tdb.Put(\"k\", nil)\n}"
  expected = """
    # Examples of example.com/kv

    ## DB.Put

    2 calls in 2 packages.

    ### Style 1: 1 of 2 packages (50%)

    Steps: DB.Put

    From b/b.go:6:

    ```go
    import "example.com/kv"

    func example() \{
      var db *kv.DB // placeholder

      db.Put("k", nil)
    }
    ```

    ### Style 2: 1 of 2 packages (50%)

    Steps: DB.Put → check error

    From a/a.go:6:

    ```go
    import "example.com/kv"

    func example() error \{
      var db *kv.DB              // placeholder
      var wrap func(error) error // placeholder

      err := db.Put("k", nil)
      if err = wrap(err); err != nil \{
        return err
      }
      return nil
    }
    ```

    """
  with_code([("a/a.go", checks), ("b/b.go", drops)], () => expect clean_report() == expected)
}

test "an error that's dropped beside another call's isn't checked" with scenarios {
  a = `
    package a

    import (
      "example.com/kv"
      "os"
    )

    func F(db *kv.DB) error {
      _, err := db.Put("k"), os.Remove("x")
      if err != nil {
        return err
      }
      return nil
    }
    `
  b = `package b; import "example.com/kv"; func F(db *kv.DB) { db.Put("k") }`
  first = `
    import "example.com/kv"

    func example() {
      var db *kv.DB // placeholder

      db.Put("k")
    }
    `
  expected = heading("DB.Put", "2 calls in 2 packages.")
    + style("Style 1: 2 of 2 packages (100%)", "DB.Put", "b/b.go:1", first)
  expect_report([a, b], "-f DB.Put", expected)
}

test "of two calls in one assignment, each has the steps of its own error alone" {
  (own, other) = each(("_", "b"), ("a", "b"), ("a", "_"), ("s.err", "b"), ("a", "s.err"))
  (targets, values) = each(
    ("{own}, {other}", `db.Close(), os.Remove("")`),
    ("{other}, {own}", `os.Remove(""), (db.Close())`),
  )
  assignment = if "{own}{other}".contains(".") {
    "var a, b error; {targets} = {values}"
  } else {
    each(
      "var a, b error; {targets} = {values}",
      "{targets} := {values}",
      "var {targets} = {values}",
    )
  }

  (use, step) = each(
    (`if ERROR != nil { panic("") }`, "check error"),
    (`return ERROR`, "return error"),
    (`use(ERROR)`, "pass error on"),
  )
  used = each([own, other].filter(name => name != "_"))
  expect steps_of("DB.Close", "{assignment}; {use.replace("ERROR", used)}")
    == if used == own { "DB.Close, {step}" } else { "DB.Close" }
}

test "a header that drops the call's error and checks another's has no step" {
  header =
    each(`_, err := db.Close(), os.Remove("")`, `err, _ := os.Remove(""), db.Close()`, `db.Close()`)
  check = each(`if HEADER; err != nil { panic("") }`, `switch HEADER; err { case nil: panic("") }`)
  expect steps_of("DB.Close", "err := wrap(); {check.replace("HEADER", header)}") == "DB.Close"
}

test "an error that's handed on in the call's own statement has a step" with scenarios {
  a = `
    package a

    import (
      "errors"
      "example.com/kv"
      "os"
    )

    func F(db *kv.DB) {
      if errors.Is(db.Close(), os.ErrClosed) {
        panic("twice")
      }
    }
    `
  b = `
    package b

    import (
      "example.com/kv"
      "log"
    )

    func F(db *kv.DB) {
      log.Fatal(db.Close())
    }
    `
  c = `
    package c

    import (
      "example.com/kv"
      "log"
    )

    func F(db *kv.DB) {
      err := db.Close()
      log.Fatal(err)
    }
    `
  d = `
    package d

    import (
      "errors"
      "example.com/kv"
    )

    func F(db *kv.DB, err error) error {
      return errors.Join(err, db.Close())
    }
    `
  e = `
    package e

    import "example.com/kv"

    func F(db *kv.DB) {
      db.Close()
    }
    `
  first = `
    import (
      "example.com/kv"
      "log"
    )

    func example() {
      var db *kv.DB // placeholder

      log.Fatal(db.Close())
    }
    `
  second = `
    import "example.com/kv"

    func example() {
      var db *kv.DB // placeholder

      db.Close()
    }
    `
  third = `
    import (
      "errors"
      "example.com/kv"
      "os"
    )

    func example() {
      var db *kv.DB // placeholder

      if errors.Is(db.Close(), os.ErrClosed) {
        panic("twice")
      }
    }
    `
  fourth = `
    import (
      "errors"
      "example.com/kv"
    )

    func example() error {
      var err error // placeholder
      var db *kv.DB // placeholder

      return errors.Join(err, db.Close())
    }
    `
  expected = heading("DB.Close", "5 calls in 5 packages.")
    + style("Style 1: 2 of 5 packages (40%)", "DB.Close → pass error on", "b/b.go:9", first)
    + style("Style 2: 1 of 5 packages (20%)", "DB.Close", "e/e.go:6", second)
    + style("Style 3: 1 of 5 packages (20%)", "DB.Close → check error", "a/a.go:10", third)
    + style("Style 4: 1 of 5 packages (20%)", "DB.Close → return error", "d/d.go:9", fourth)
  expect_report([a, b, c, d, e], "-f DB.Close", expected)
}

test "a result that's handed on has a step only if it's an error" with scenarios {
  a = `
    package a

    import (
      "example.com/kv"
      "fmt"
    )

    func F(db *kv.DB) {
      fmt.Println(db.Get("k"))
    }
    `
  b = `
    package b

    import (
      "example.com/kv"
      "fmt"
    )

    func F() {
      fmt.Println(kv.Hash("k"))
    }
    `
  first = `
    import (
      "example.com/kv"
      "fmt"
    )

    func example() {
      var db *kv.DB // placeholder

      fmt.Println(db.Get("k"))
    }
    `
  second = `
    import (
      "example.com/kv"
      "fmt"
    )

    func example() {
      fmt.Println(kv.Hash("k"))
    }
    `
  expected = heading("DB.Get", "1 call in 1 package.")
    + style("Style 1: 1 of 1 package (100%)", "DB.Get → pass error on", "a/a.go:9", first)
    + heading("Hash", "1 call in 1 package.")
    + style("Style 1: 1 of 1 package (100%)", "Hash", "b/b.go:9", second)
  expect_report([a, b], "-f DB.Get -f Hash", expected)
}

// A statement that does something with ERROR, and the step that the notes give that.
fn each_use() -> (Text, Text) {
  (statement, step) = each(
    (`log.Fatal(VALUE)`, "pass error on"),
    (`use(VALUE)`, "pass error on"),
    (`defer log.Print(VALUE)`, "pass error on"),
    (`all = append(all, VALUE)`, "pass error on"),
    (`_ = holder{err: VALUE}`, "pass error on"),
    (`all[0] = VALUE`, "pass error on"),
    (`make(chan error, 1) <- VALUE`, "pass error on"),
    (`use(VALUE.Error())`, "pass error on"),
    (`if errors.Is(VALUE, os.ErrClosed) { panic("") }`, "check error"),
    (`switch { case isBad(VALUE): panic("") }`, "check error"),
    (`switch VALUE { case io.EOF: panic("") }`, "check error"),
    (`ok = errors.Is(VALUE, io.EOF)`, "check error"),
    (`return VALUE`, "return error"),
    (`for isBad(VALUE) { panic("") }`, "loop"),
  )
  value = each("ERROR", "errors.Join(nil, ERROR)", "wrap(ERROR)", `fmt.Errorf("%w", wrap(ERROR))`)
  (statement.replace("VALUE", value), step)
}

test "an error has one step, whether or not it's first put in a variable" {
  (statement, step) = each_use()
  (call, name, steps) = each(
    (`db.Close()`, "DB.Close", "DB.Close"),
    (`db.Put("", kv.Encode(0))`, "Encode", "Encode, DB.Put"),
  )
  expect steps_of(name, "err := {call}; {statement.replace("ERROR", "err")}") == "{steps}, {step}"
  expect steps_of(name, statement.replace("ERROR", call)) == "{steps}, {step}"
}

test "an error that's wrapped is passed on, and the check is the wrapper's" {
  wrapper = each("wrap", "errors.Join")
  statements = each("e := db.Close(); err := WRAP(e)", "err := WRAP(db.Close())")
  example =
    example_of("DB.Close", "{statements.replace("WRAP", wrapper)}; if err != nil \{ panic(0) }")
  expect example.starts_with("DB.Close, pass error on\n") and example.contains("panic")
}

test "a result that isn't an error gets no step from the function that it's given to" {
  (statement, _) = each_use()
  value = `fmt.Errorf("%d", kv.Hash(""))`
  expect steps_of("Hash", statement.replace("ERROR", value)) == "Hash"
}

test "an error that's given to a missing package has its step" with scenarios {
  a = `
    package a

    import (
      "example.com/errs"
      "example.com/kv"
    )

    func F(db *kv.DB) {
      err := db.Put("k")
      if errs.Failed(err) {
        return
      }
    }
    `
  b = `
    package b

    import (
      "example.com/errs"
      "example.com/kv"
    )

    func F(db *kv.DB) error {
      err := db.Put("k")
      if err = errs.Wrap(err); err != nil {
        return err
      }
      return nil
    }
    `
  c = `
    package c

    import "example.com/kv"

    func F(db *kv.DB) error {
      err := db.Put("k")
      if err != nil {
        return err
      }
      return nil
    }
    `
  d = `
    package d

    import (
      "example.com/errs"
      "example.com/kv"
    )

    func F(db *kv.DB) error {
      err := db.Put("k")
      return errs.Wrap(err)
    }
    `
  e = `
    package e

    import "example.com/kv"

    func F(db *kv.DB) error {
      err := db.Put("k")
      return err
    }
    `
  f = `
    package f

    import (
      "example.com/errs"
      "example.com/kv"
    )

    func F(db *kv.DB) {
      err := db.Put("k")
      errs.Check(err)
    }
    `
  g = `
    package g

    import (
      "example.com/kv"
      "log"
    )

    func F(db *kv.DB) {
      err := db.Put("k")
      log.Print(err)
    }
    `
  h = `
    package h

    import "example.com/kv"

    func F(db *kv.DB) {
      db.Put("k")
    }
    `
  first = `
    import "example.com/kv"

    func example() error {
      var db *kv.DB // placeholder

      err := db.Put("k")
      if err != nil {
        return err
      }
      return nil
    }
    `
  second = `
    import (
      "example.com/kv"
      "log"
    )

    func example() {
      var db *kv.DB // placeholder

      err := db.Put("k")
      log.Print(err)
    }
    `
  third = `
    import "example.com/kv"

    func example() error {
      var db *kv.DB // placeholder

      err := db.Put("k")
      return err
    }
    `
  fourth = `
    import "example.com/kv"

    func example() {
      var db *kv.DB // placeholder

      db.Put("k")
    }
    `
  expected = heading("DB.Put", "8 calls in 8 packages.")
    + style("Style 1: 3 of 8 packages (38%)", "DB.Put → check error", "c/c.go:6", first)
    + style("Style 2: 2 of 8 packages (25%)", "DB.Put → pass error on", "g/g.go:9", second)
    + style("Style 3: 2 of 8 packages (25%)", "DB.Put → return error", "e/e.go:6", third)
    + style("Style 4: 1 of 8 packages (13%)", "DB.Put", "h/h.go:6", fourth)
  expect_report([a, b, c, d, e, f, g, h], "-f DB.Put", expected)
}

const errs = `
  package errs
  type Fault struct{ Cause error }
  func Wrap(...any) error
  func Failed(error) bool
  func Code(error) int
  func Check(error)
  func Open() (int, error)
  `

// Expects the steps of DB.Close to be the same with and without errs, and its example to own up to
// what it can't show.
fn expect_same_without_errs(statements: Str) {
  code = """
    package a
    import ("errors"; "example.com/kv"; "errs"; "fmt"; "io"; "log"; "os")
    {helpers}
    func f(db *kv.DB, s *holder, ok bool, all []error) error \{ {statements}; return nil }
    """
  with_code([("a/a.go", code)], () => {
    missing = run_command("code -l example.com/kv -f DB.Close").stdout
    write_file("code/errs/errs.go", errs)
    present = run_command("code -l example.com/kv -f DB.Close").stdout
    steps = present.lines().filter(line => line.starts_with("Steps: DB.Close → "))
    expect steps.size == 1 and missing.lines().has(steps[0])
    expect not present.contains("handles the error")
    expect missing.contains("// The source handles the error") or missing.contains("No call in")
  })
}

test "an error that's wrapped has the same step without the package that wraps it" with scenarios {
  (statement, _) = each_use()
  (before, error) = each(("err := db.Close();", "err"), ("", "db.Close()"))
  expect_same_without_errs(before + statement.replace("ERROR", "errs.Wrap({error})"))
}

test "so has one that's handled in any other way, first or later" with scenarios {
  call = each(
    `err := db.Close()`,
    `err := db.Close(); if err == io.EOF { return nil }`,
    `_, err := errs.Open(); err = db.Close(); log.Print(err)`,
  )
  handling = each(
    `if errs.Failed(err) { return nil }`,
    `if err = errs.Wrap(err); err != nil { return err }`,
    `if err = fmt.Errorf("%w", errs.Wrap(err)); err != nil { return err }`,
    `if err != nil && errors.Is(errs.Wrap(err), io.EOF) { return err }`,
    `if errs.Failed(nil) { if err != nil { return err } }`,
    `if err != nil { return errs.Wrap(err) }`,
    `if err != nil { return errs.Wrap() }`,
    `if err != nil { errs.Check(err); return nil }`,
    `if err != nil { log.Print(err); return errs.Wrap(err) }`,
    `if err != nil { log.Fatal(errs.Wrap(err)) }`,
    `if err != nil { errs.Check(nil) }`,
    `if err == nil { use() } else { return errs.Wrap() }`,
    `switch { case errs.Failed(err): return nil }`,
    `switch { case errs.Code(err) == 1: return nil }`,
    `switch { case err != nil: return errs.Wrap() }`,
    `switch err { case errs.Wrap(): return nil }`,
    `ok = errs.Failed(err)`,
    `var failed bool = errs.Failed(err)`,
    `failed := errs.Failed(err); if failed { return nil }`,
    `use(!errs.Failed(err))`,
    `func(bool) {}(errs.Failed(err))`,
    `_ = struct{ failed bool }{failed: errs.Failed(err)}`,
    `_ = func() bool { return errs.Failed(err) }`,
    `return errs.Wrap(errs.Fault{Cause: err})`,
    `return fmt.Errorf("%v", errs.Fault{Cause: err})`,
  )
  expect_same_without_errs("{call}; {handling}")
}
