// An example says when it can't show all that's done with its error, and gives way to one that can.
import server/scenarios
import ./fixtures { example_of }
import ./report_fixtures { expect_report, heading, lone_call, style }

test "a check that's left empty gives way to one that can be shown" with scenarios {
  a = `
    package a

    import (
      "example.com/errs"
      "example.com/kv"
    )

    func F(db *kv.DB) error {
      err := db.Put("k")
      if err != nil {
        return errs.Wrap(err)
      }
      return nil
    }
    `
  b = `
    package b

    import (
      "example.com/kv"
      "fmt"
    )

    func F(db *kv.DB) error {
      err := db.Put("k")
      if err != nil {
        return fmt.Errorf("put: %w", err)
      }
      return nil
    }
    `
  first = `
    import (
      "example.com/kv"
      "fmt"
    )

    func example() error {
      var db *kv.DB // placeholder

      err := db.Put("k")
      if err != nil {
        return fmt.Errorf("put: %w", err)
      }
      return nil
    }
    `
  expected = heading("DB.Put", "2 calls in 2 packages.")
    + style("Style 1: 2 of 2 packages (100%)", "DB.Put → check error", "b/b.go:9", first)
  expect_report([a, b], "-f DB.Put", expected)
}

test "an example that can't show how its error is handled says so" with scenarios {
  header = `import ("example.com/errs"; "example.com/kv")`
  a = "package a; {header}; func F(db *kv.DB) error \{ err := db.Put(``); return errs.Wrap(err) }"
  first = """
    import "example.com/kv"

    func example() error \{
      var db *kv.DB // placeholder

      // The source handles the error, but not all of that can be shown.
      err := db.Put(``)
      _ = err
      return nil
    }
    """
  expected = heading("DB.Put", "1 call in 1 package.")
    + style("Style 1: 1 of 1 package (100%)", "DB.Put → return error", "a/a.go:1", first)
  expect_report([a], "", expected)
}

test "only the call's own error gets the comment" with scenarios {
  a = `
    package a

    import (
      "example.com/errs"
      "example.com/kv"
    )

    func F() error {
      db, err := kv.Open("p")
      if err != nil {
        return errs.Wrap(err)
      }
      return db.Put("k")
    }
    `
  put = `
    import "example.com/kv"

    func example() error {
      db, err := kv.Open("p")
      if err != nil {
        // ...
      }
      return db.Put("k")
    }
    `
  open = `
    import "example.com/kv"

    func example() error {
      // The source handles the error, but not all of that can be shown.
      db, err := kv.Open("p")
      if err != nil {
        // ...
      }
      return db.Put("k")
    }
    `
  expected = lone_call("DB.Put", "Open → DB.Put → return error", "a/a.go:13", put)
    + lone_call("Open", "Open → check error → DB.Put", "a/a.go:9", open)
  expect_report([a], "", expected)
}

test "an example says nothing of what it leaves out that isn't the error's handling" {
  statements = each(
    `if err != nil { missing.Count(); log.Print(err); return err }`,
    `if err != nil { return err } else { missing.Done() }`,
    `if err == nil { missing.Done() } else { return err }`,
    `switch { case err == nil: return missing.Done() }`,
    `if err != nil { return err }; return missing.Wrap(err)`,
    `if err != nil { use(); use() }`,
    `if err != nil { err = wrap(); missing.Log(err); return err }`,
    `log.Print(err); missing.Log(err)`,
    `err = missing.Do(); missing.Check(err)`,
  )
  expect not example_of("DB.Close", "err := db.Close(); {statements}").contains("handles")
}
