// Whole reports on callers that handle errors and clean up. These tests run the real main.
import server/scenarios
import ./report_fixtures { expect_report, heading, lone_call, style }

test "a later check is shown with the statement that set its error" with scenarios {
  a = `
    package a

    import (
      "example.com/kv"
      "os"
    )

    func F() (*kv.DB, error) {
      db, err := kv.Open("p")
      if err != nil {
        return nil, err
      }
      err = os.Chmod("p", 0o600)
      if err != nil {
        db.Close()
        return nil, err
      }
      return db, nil
    }
    `
  b = `
    package b

    import (
      "example.com/kv"
      "os"
    )

    func F(db *kv.DB) error {
      _, err := db.Put("k"), os.Remove("x")
      if err != nil {
        return err
      }
      return nil
    }
    `
  c = `
    package c

    import "example.com/kv"

    func F(db *kv.DB) {
      db.Put("k")
    }
    `
  first = `
    import "example.com/kv"

    func example() {
      var db *kv.DB // placeholder

      db.Put("k")
    }
    `
  second = `
    import (
      "example.com/kv"
      "os"
    )

    func example() (*kv.DB, error) {
      db, err := kv.Open("p")
      if err != nil {
        return nil, err
      }
      err = os.Chmod("p", 0o600)
      if err != nil {
        db.Close()
        return nil, err
      }
      return nil, nil
    }
    `
  expected = heading("DB.Put", "2 calls in 2 packages.")
    + style("Style 1: 2 of 2 packages (100%)", "DB.Put", "c/c.go:6", first)
    + heading("Open", "1 call in 1 package.")
    + style("Style 1: 1 of 1 package (100%)", "Open → check error → DB.Close", "a/a.go:9", second)
  expect_report([a, b, c], "-f Open -f DB.Put", expected)
}

test "an error is followed past its first reader" with scenarios {
  a = `
    package a

    import (
      "example.com/kv"
      "io"
    )

    func F(db *kv.DB) error {
      _, err := db.Get("k")
      if err == io.EOF {
        return nil
      }
      if err != nil {
        return err
      }
      return nil
    }
    `
  b = `
    package b

    import (
      "example.com/kv"
      "log"
    )

    func F(db *kv.DB) error {
      _, err := db.Get("k")
      log.Print(err)
      if err != nil {
        return err
      }
      return nil
    }
    `
  c = `
    package c

    import (
      "example.com/kv"
      "io"
    )

    func F(db *kv.DB) error {
      _, err := db.Get("k")
      if err == io.EOF {
        return nil
      }
      return err
    }
    `
  first = `
    import (
      "example.com/kv"
      "io"
    )

    func example() error {
      var db *kv.DB // placeholder

      _, err := db.Get("k")
      if err == io.EOF {
        return nil
      }
      if err != nil {
        return err
      }
      return nil
    }
    `
  second = `
    import (
      "example.com/kv"
      "io"
    )

    func example() error {
      var db *kv.DB // placeholder

      _, err := db.Get("k")
      if err == io.EOF {
        return nil
      }
      return err
    }
    `
  third = `
    import (
      "example.com/kv"
      "log"
    )

    func example() error {
      var db *kv.DB // placeholder

      _, err := db.Get("k")
      log.Print(err)
      if err != nil {
        return err
      }
      return nil
    }
    `
  expected = heading("DB.Get", "3 calls in 3 packages.")
    + style("Style 1: 1 of 3 packages (33%)", "DB.Get → check error", "a/a.go:9", first)
    + style(
      "Style 2: 1 of 3 packages (33%)",
      "DB.Get → check error → return error",
      "c/c.go:9",
      second,
    )
    + style(
      "Style 3: 1 of 3 packages (33%)",
      "DB.Get → pass error on → check error",
      "b/b.go:9",
      third,
    )
  expect_report([a, b, c], "-f DB.Get", expected)
}

test "an error is followed into a case, and until it's compared with nil or overwritten"
    with scenarios {
  a = `
    package a

    import (
      "example.com/kv"
      "io"
    )

    func F(db *kv.DB) error {
      switch v, err := db.Get("k"); {
      case err != nil:
        return err
      case v == nil:
        return io.EOF
      }
      return nil
    }
    `
  b = `
    package b

    import (
      "example.com/kv"
      "log"
      "os"
    )

    func F(db *kv.DB) error {
      err := db.Put("k")
      log.Print(err)
      err = os.Remove("x")
      if err != nil {
        return err
      }
      return nil
    }
    `
  c = `
    package c

    import "example.com/kv"

    func F(db *kv.DB) error {
      err := db.Put("k")
      if err != nil {
        return err
      }
      println("saved")
      return err
    }
    `
  first = `
    import "example.com/kv"

    func example() error {
      var db *kv.DB // placeholder

      err := db.Put("k")
      if err != nil {
        return err
      }
      return nil
    }
    `
  second = `
    import (
      "example.com/kv"
      "log"
    )

    func example() error {
      var db *kv.DB // placeholder

      err := db.Put("k")
      log.Print(err)
      return nil
    }
    `
  third = `
    import (
      "example.com/kv"
      "io"
    )

    func example() error {
      var db *kv.DB // placeholder

      switch v, err := db.Get("k"); {
      case err != nil:
        return err
      case v == nil:
        return io.EOF
      }
      return nil
    }
    `
  expected = heading("DB.Put", "2 calls in 2 packages.")
    + style("Style 1: 1 of 2 packages (50%)", "DB.Put → check error", "c/c.go:6", first)
    + style("Style 2: 1 of 2 packages (50%)", "DB.Put → pass error on", "b/b.go:10", second)
    + heading("DB.Get", "1 call in 1 package.")
    + style("Style 1: 1 of 1 package (100%)", "DB.Get → check error", "a/a.go:9", third)
  expect_report([a, b, c], "-f DB.Get -f DB.Put", expected)
}

test "a check that's left empty gives way to one that can be shown" with scenarios {
  a = `
    package a

    import (
      "example.com/errs"
      "example.com/kv"
    )

    func F(db *kv.DB) error {
      err := db.Put("k")
      if err != nil {
        return errs.Wrap(err)
      }
      return nil
    }
    `
  b = `
    package b

    import (
      "example.com/kv"
      "fmt"
    )

    func F(db *kv.DB) error {
      err := db.Put("k")
      if err != nil {
        return fmt.Errorf("put: %w", err)
      }
      return nil
    }
    `
  first = `
    import (
      "example.com/kv"
      "fmt"
    )

    func example() error {
      var db *kv.DB // placeholder

      err := db.Put("k")
      if err != nil {
        return fmt.Errorf("put: %w", err)
      }
      return nil
    }
    `
  expected = heading("DB.Put", "2 calls in 2 packages.")
    + style("Style 1: 2 of 2 packages (100%)", "DB.Put → check error", "b/b.go:9", first)
  expect_report([a, b], "-f DB.Put", expected)
}

test "an example that can't show how its error is handled says so" with scenarios {
  header = `import ("example.com/errs"; "example.com/kv")`
  a = "package a; {header}; func F(db *kv.DB) error \{ err := db.Put(``); return errs.Wrap(err) }"
  first = """
    import "example.com/kv"

    func example() error \{
      var db *kv.DB // placeholder

      // The source handles the error, but not all of that can be shown.
      err := db.Put(``)
      _ = err
      return nil
    }
    """
  expected = heading("DB.Put", "1 call in 1 package.")
    + style("Style 1: 1 of 1 package (100%)", "DB.Put → return error", "a/a.go:1", first)
  expect_report([a], "", expected)
}

test "an early exit's Close gives way to the usual one" with scenarios {
  a = `
    package a

    import "example.com/kv"

    func F(dry bool) error {
      db, err := kv.Open("p")
      if err != nil {
        return err
      }
      if dry {
        db.Close()
        return nil
      }
      defer db.Close()
      return db.Put("k")
    }
    `
  b = `
    package b

    import "example.com/kv"

    func F() error {
      db, _ := kv.Open("p")
      if err := db.Put("k"); err != nil {
        db.Close()
        return err
      }
      return db.Close()
    }
    `
  first = `
    import "example.com/kv"

    func example() error {
      db, _ := kv.Open("p")
      if err := db.Put("k"); err != nil {
        db.Close()
        return err
      }
      return db.Close()
    }
    `
  second = `
    import "example.com/kv"

    func example() error {
      db, err := kv.Open("p")
      if err != nil {
        return err
      }
      // ...
      defer db.Close()
      return db.Put("k")
    }
    `
  expected = heading("Open", "2 calls in 2 packages.")
    + style("Style 1: 1 of 2 packages (50%)", "Open → DB.Put → DB.Close", "b/b.go:6", first)
    + style(
      "Style 2: 1 of 2 packages (50%)",
      "Open → check error → defer DB.Close → DB.Put",
      "a/a.go:6",
      second,
    )
  expect_report([a, b], "-f Open", expected)
}

test "an error is still followed after a check that sets it to nil" with scenarios {
  a = `
    package a

    import (
      "example.com/kv"
      "io"
    )

    func F(db *kv.DB) error {
      _, err := db.Get("k")
      if err == io.EOF {
        err = nil
      }
      if err != nil {
        return err
      }
      return nil
    }
    `
  example = `
    import (
      "example.com/kv"
      "io"
    )

    func example() error {
      var db *kv.DB // placeholder

      _, err := db.Get("k")
      if err == io.EOF {
        err = nil
      }
      if err != nil {
        return err
      }
      return nil
    }
    `
  expect_report([a], "", lone_call("DB.Get", "DB.Get → check error", "a/a.go:9", example))
}

test "only the call's own error gets the comment" with scenarios {
  a = `
    package a

    import (
      "example.com/errs"
      "example.com/kv"
    )

    func F() error {
      db, err := kv.Open("p")
      if err != nil {
        return errs.Wrap(err)
      }
      return db.Put("k")
    }
    `
  put = `
    import "example.com/kv"

    func example() error {
      db, err := kv.Open("p")
      if err != nil {
        // ...
      }
      return db.Put("k")
    }
    `
  open = `
    import "example.com/kv"

    func example() error {
      // The source handles the error, but not all of that can be shown.
      db, err := kv.Open("p")
      if err != nil {
        // ...
      }
      return db.Put("k")
    }
    `
  expected = lone_call("DB.Put", "Open → DB.Put → return error", "a/a.go:13", put)
    + lone_call("Open", "Open → check error → DB.Put", "a/a.go:9", open)
  expect_report([a], "", expected)
}

test "of a run of conditional setters, only the first and the last are shown" with scenarios {
  a = `
    package a

    import (
      "example.com/kv"
      "os"
    )

    func F(db *kv.DB) error {
      err := db.Put("k")
      if err == nil {
        err = os.Remove("w")
      }
      if err == nil {
        err = os.Remove("x")
      }
      if err == nil {
        err = os.Remove("y")
      }
      if err == nil {
        err = os.Remove("z")
      }
      if err != nil {
        db.Close()
        return err
      }
      return nil
    }
    `
  example = `
    import (
      "example.com/kv"
      "os"
    )

    func example() error {
      var db *kv.DB // placeholder

      err := db.Put("k")
      if err == nil {
        err = os.Remove("w")
      }
      if err == nil {
        err = os.Remove("z")
      }
      if err != nil {
        db.Close()
        return err
      }
      return nil
    }
    `
  steps = "DB.Put → check error → DB.Close"
  expected =
    lone_call("DB.Put", steps, "a/a.go:9", example, "Often followed by DB.Close (1 package).")
  expect_report([a], "-f DB.Put", expected)
}

test "an early exit keeps its overwrite, or its call, from the check below it" with scenarios {
  a = `
    package a

    import (
      "example.com/kv"
      "os"
    )

    func F(db *kv.DB, dry bool) error {
      err := db.Put("k")
      if dry {
        err = os.Remove("x")
        return nil
      }
      if err != nil {
        return err
      }
      return nil
    }
    `
  b = `
    package b

    import "example.com/kv"

    func F(db *kv.DB, quick bool) (err error) {
      if quick {
        err = db.Close()
        return nil
      }
      if err != nil {
        return err
      }
      return nil
    }
    `
  close = `
    import "example.com/kv"

    func example() error {
      var err error // placeholder
      var db *kv.DB // placeholder

      err = db.Close()
      _ = err
      return nil
    }
    `
  put = `
    import "example.com/kv"

    func example() error {
      var db *kv.DB // placeholder

      err := db.Put("k")
      if err != nil {
        return err
      }
      return nil
    }
    `
  expected = lone_call("DB.Close", "DB.Close", "b/b.go:7", close)
    + lone_call("DB.Put", "DB.Put → check error", "a/a.go:9", put)
  expect_report([a, b], "", expected)
}
