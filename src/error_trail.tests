// How far a call's error is followed.
import server/scenarios
import ./fixtures { example_of, outline_of, steps_of }
import ./golang { Checker }
import ./report_fixtures { expect_report, heading, lone_call, style }
import ./usage

test "an error is followed past its first reader" with scenarios {
  a = `
    package a

    import (
      "example.com/kv"
      "io"
    )

    func F(db *kv.DB) error {
      _, err := db.Get("k")
      if err == io.EOF {
        return nil
      }
      if err != nil {
        return err
      }
      return nil
    }
    `
  b = `
    package b

    import (
      "example.com/kv"
      "log"
    )

    func F(db *kv.DB) error {
      _, err := db.Get("k")
      log.Print(err)
      if err != nil {
        return err
      }
      return nil
    }
    `
  c = `
    package c

    import (
      "example.com/kv"
      "io"
    )

    func F(db *kv.DB) error {
      _, err := db.Get("k")
      if err == io.EOF {
        return nil
      }
      return err
    }
    `
  first = `
    import (
      "example.com/kv"
      "io"
    )

    func example() error {
      var db *kv.DB // placeholder

      _, err := db.Get("k")
      if err == io.EOF {
        return nil
      }
      if err != nil {
        return err
      }
      return nil
    }
    `
  second = `
    import (
      "example.com/kv"
      "io"
    )

    func example() error {
      var db *kv.DB // placeholder

      _, err := db.Get("k")
      if err == io.EOF {
        return nil
      }
      return err
    }
    `
  third = `
    import (
      "example.com/kv"
      "log"
    )

    func example() error {
      var db *kv.DB // placeholder

      _, err := db.Get("k")
      log.Print(err)
      if err != nil {
        return err
      }
      return nil
    }
    `
  expected = heading("DB.Get", "3 calls in 3 packages.")
    + style("Style 1: 1 of 3 packages (33%)", "DB.Get → check error", "a/a.go:9", first)
    + style(
      "Style 2: 1 of 3 packages (33%)",
      "DB.Get → check error → return error",
      "c/c.go:9",
      second,
    )
    + style(
      "Style 3: 1 of 3 packages (33%)",
      "DB.Get → pass error on → check error",
      "b/b.go:9",
      third,
    )
  expect_report([a, b, c], "-f DB.Get", expected)
}

test "an error is followed into a case, and until it's compared with nil or overwritten"
    with scenarios {
  a = `
    package a

    import (
      "example.com/kv"
      "io"
    )

    func F(db *kv.DB) error {
      switch v, err := db.Get("k"); {
      case err != nil:
        return err
      case v == nil:
        return io.EOF
      }
      return nil
    }
    `
  b = `
    package b

    import (
      "example.com/kv"
      "log"
      "os"
    )

    func F(db *kv.DB) error {
      err := db.Put("k")
      log.Print(err)
      err = os.Remove("x")
      if err != nil {
        return err
      }
      return nil
    }
    `
  c = `
    package c

    import "example.com/kv"

    func F(db *kv.DB) error {
      err := db.Put("k")
      if err != nil {
        return err
      }
      println("saved")
      return err
    }
    `
  first = `
    import "example.com/kv"

    func example() error {
      var db *kv.DB // placeholder

      err := db.Put("k")
      if err != nil {
        return err
      }
      return nil
    }
    `
  second = `
    import (
      "example.com/kv"
      "log"
    )

    func example() error {
      var db *kv.DB // placeholder

      err := db.Put("k")
      log.Print(err)
      return nil
    }
    `
  third = `
    import (
      "example.com/kv"
      "io"
    )

    func example() error {
      var db *kv.DB // placeholder

      switch v, err := db.Get("k"); {
      case err != nil:
        return err
      case v == nil:
        return io.EOF
      }
      return nil
    }
    `
  expected = heading("DB.Put", "2 calls in 2 packages.")
    + style("Style 1: 1 of 2 packages (50%)", "DB.Put → check error", "c/c.go:6", first)
    + style("Style 2: 1 of 2 packages (50%)", "DB.Put → pass error on", "b/b.go:10", second)
    + heading("DB.Get", "1 call in 1 package.")
    + style("Style 1: 1 of 1 package (100%)", "DB.Get → check error", "a/a.go:9", third)
  expect_report([a, b, c], "-f DB.Get -f DB.Put", expected)
}

test "an error is still followed after a check that sets it to nil" with scenarios {
  a = `
    package a

    import (
      "example.com/kv"
      "io"
    )

    func F(db *kv.DB) error {
      _, err := db.Get("k")
      if err == io.EOF {
        err = nil
      }
      if err != nil {
        return err
      }
      return nil
    }
    `
  example = `
    import (
      "example.com/kv"
      "io"
    )

    func example() error {
      var db *kv.DB // placeholder

      _, err := db.Get("k")
      if err == io.EOF {
        err = nil
      }
      if err != nil {
        return err
      }
      return nil
    }
    `
  expect_report([a], "", lone_call("DB.Get", "DB.Get → check error", "a/a.go:9", example))
}

test "an early exit keeps its overwrite, or its call, from the check below it" with scenarios {
  a = `
    package a

    import (
      "example.com/kv"
      "os"
    )

    func F(db *kv.DB, dry bool) error {
      err := db.Put("k")
      if dry {
        err = os.Remove("x")
        return nil
      }
      if err != nil {
        return err
      }
      return nil
    }
    `
  b = `
    package b

    import "example.com/kv"

    func F(db *kv.DB, quick bool) (err error) {
      if quick {
        err = db.Close()
        return nil
      }
      if err != nil {
        return err
      }
      return nil
    }
    `
  close = `
    import "example.com/kv"

    func example() error {
      var err error // placeholder
      var db *kv.DB // placeholder

      err = db.Close()
      _ = err
      return nil
    }
    `
  put = `
    import "example.com/kv"

    func example() error {
      var db *kv.DB // placeholder

      err := db.Put("k")
      if err != nil {
        return err
      }
      return nil
    }
    `
  expected = lone_call("DB.Close", "DB.Close", "b/b.go:7", close)
    + lone_call("DB.Put", "DB.Put → check error", "a/a.go:9", put)
  expect_report([a, b], "", expected)
}

// What can come after a call. Each has its own number in place of #. `first` is its step if it's
// the first to read the error, and `later` its step if it isn't. Some end the error's story.
table Next   | code: Str                                         | first: Str?     | later: Str?    | ends: Bool {
  unrelated  | `if ok { use(#); use() }`                         | none            | none           | false
  logged     | `use(err, #)`                                     | "pass error on" | none           | false
  compared   | `if err == io.EOF { return wrap(err, #) }`        | "check error"   | "check error"  | false
  cleared    | `if isBad(err, #) { err = nil }`                  | "check error"   | "check error"  | false
  cased      | `switch { case ok: case isBad(err, #): }`         | "check error"   | "check error"  | false
  switched   | `switch use(#); err { case io.EOF: return err }`  | "check error"   | "check error"  | false
  returned   | `if ok { return wrap(err, #) }`                   | "return error"  | "return error" | false
  left       | `if ok { err = wrap(#); return err }`             | none            | none           | false
  checked    | `if err != nil { return wrap(err, #) }`           | "check error"   | "check error"  | true
  nil_case   | `switch { case nil == err: case ok: }; _ = # + 0` | "check error"   | "check error"  | true
  nil_switch | `switch use(#); err { case nil: }`                | "check error"   | "check error"  | true
  rechecked  | `if err = wrap(err, #); ok {}`                    | "check error"   | "check error"  | true
  wrapped    | `err = wrap(err, #)`                              | "pass error on" | none           | true
  retried    | `if isBad(err, #) { err = wrap() }`               | "check error"   | "check error"  | true
  replaced   | `err = wrap(#)`                                   | none            | none           | true
  maybe      | `if ok { err = wrap(#) }`                         | none            | none           | true
}

fn expect_followed(call: Str, first_steps: [Text], sequence: [Next]) {
  statements = List.filled_by(sequence.size, at => sequence[at].code.replace("#", "{at}.0"))
  example = example_of("DB.Close", "{call}; {statements.join("; ")}")
  var steps = copy first_steps
  for at, next in sequence {
    if (if steps.is_empty() { next.first } else { next.later }) is some(step) {
      steps.push_unique(step)
      expect example.contains(if next == :nil_case { "case nil == err:" } else { "{at}.0" })
    }

    if next.ends { break }
  }

  expect example.lines()[0] == (["DB.Close"] + steps).join(", ")
}

test "each check and return of an error is shown, and has its step" (sequence: List<Next>) {
  expect_followed(`err := db.Close()`, [], sequence)
}

test "so does each of any two, even if the call's own header reads the error first" {
  sequence = [each(Next.all), each(Next.all)]
  expect_followed(`err := db.Close()`, [], sequence)
  expect_followed(`var err error; if err = db.Close(); isBad(err) {}`, ["check error"], sequence)
}

test "a statement that can't run after the call doesn't handle its error" {
  (exit, is_reached) = each(
    (`return nil`, false),
    (`continue`, false),
    (`panic("")`, false),
    (`use()`, true),
    (`if ok { break }; return nil`, true),
  )
  statements = "var err error; for \{ switch \{ default: err = db.Close(); {exit} }; return err }"
  expect steps_of("DB.Close", statements).contains("return error") == is_reached
}

test "an error is followed even if a missing package leaves its variable's type unknown" {
  (statements, steps) = each(
    (`var err missing.Error; err = db.Close(); log.Print(err)`, "DB.Close, pass error on"),
    (
      `err := missing.Do(); err = db.Close(); switch { case err != nil: }; err = &os.File{}`,
      "DB.Close, check error",
    ),
    (`undefined = db.Close(); if missing.Ready() {}`, "DB.Close, pass error on"),
  )
  var checker = Checker.new()
  function = outline_of(edit checker, "func f(db *kv.DB) \{ {statements} }")
  expect usage.usages_in("app", function, [], Map())[0].steps.join(", ") == steps
}
