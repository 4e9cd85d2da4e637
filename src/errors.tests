// Whole reports on callers that handle errors and clean up. These tests run the real main.
import server/scenarios { run_command }
import ./fixtures { title, with_code }

const library = `
  package kv

  type DB struct{}

  func Open(path string) (*DB, error)        { return &DB{}, nil }
  func Hash(key string) int                  { return 0 }
  func (*DB) Get(key string) ([]byte, error) { return nil, nil }
  func (*DB) Put(key string) error           { return nil }
  func (*DB) Close() error                   { return nil }
  `

fn heading(name: Str, counts: Str) -> Text { "\n## {name}\n\n{counts}\n" }

fn style(share: Str, steps: Str, origin: Str, example: Str) -> Text {
  "\n### {share}\n\nSteps: {steps}\n\nFrom {origin}:\n\n```go\n{example}\n```\n"
}

// The callers are in a/a.go, b/b.go and so on. The only warnings are of example.com/errs, which
// isn't in the folder.
fn expect_report(callers: [Text], options: Str, expected: Str) {
  var files: List<(Text, Text)> = [("kv/kv.go", library)]
  for at, code in callers {
    name = "abcdefgh"[at..=at]
    files.push(("{name}/{name}.go", code))
  }

  with_code(files, () => {
    result = run_command("code --library example.com/kv {options}")
    expect result.exit_code == 0
    expect result.stderr.lines().all(line => line.contains("could not import example.com/errs"))
    expect result.stdout.replace("\t", "  ") == title + expected
  })
}

test "an error that's dropped beside another call's isn't checked" with scenarios {
  a = `
    package a

    import (
      "example.com/kv"
      "os"
    )

    func F(db *kv.DB) error {
      _, err := db.Put("k"), os.Remove("x")
      if err != nil {
        return err
      }
      return nil
    }
    `
  b = `package b; import "example.com/kv"; func F(db *kv.DB) { db.Put("k") }`
  first = `
    import "example.com/kv"

    func example() {
      var db *kv.DB // placeholder

      db.Put("k")
    }
    `
  expected = heading("DB.Put", "2 calls in 2 packages.")
    + style("Style 1: 2 of 2 packages (100%)", "DB.Put", "b/b.go:1", first)
  expect_report([a, b], "-f DB.Put", expected)
}
