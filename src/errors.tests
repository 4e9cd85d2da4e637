// Whole reports on callers that handle errors and clean up. These tests run the real main.
import server/scenarios
import ./report_fixtures { expect_report, heading, style }

test "an early exit's Close gives way to the usual one" with scenarios {
  a = `
    package a

    import "example.com/kv"

    func F(dry bool) error {
      db, err := kv.Open("p")
      if err != nil {
        return err
      }
      if dry {
        db.Close()
        return nil
      }
      defer db.Close()
      return db.Put("k")
    }
    `
  b = `
    package b

    import "example.com/kv"

    func F() error {
      db, _ := kv.Open("p")
      if err := db.Put("k"); err != nil {
        db.Close()
        return err
      }
      return db.Close()
    }
    `
  first = `
    import "example.com/kv"

    func example() error {
      db, _ := kv.Open("p")
      if err := db.Put("k"); err != nil {
        db.Close()
        return err
      }
      return db.Close()
    }
    `
  second = `
    import "example.com/kv"

    func example() error {
      db, err := kv.Open("p")
      if err != nil {
        return err
      }
      // ...
      defer db.Close()
      return db.Put("k")
    }
    `
  expected = heading("Open", "2 calls in 2 packages.")
    + style("Style 1: 1 of 2 packages (50%)", "Open → DB.Put → DB.Close", "b/b.go:6", first)
    + style(
      "Style 2: 1 of 2 packages (50%)",
      "Open → check error → defer DB.Close → DB.Put",
      "a/a.go:6",
      second,
    )
  expect_report([a, b], "-f Open", expected)
}
