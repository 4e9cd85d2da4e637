// Helpers for tests that run the real main, and spell out the whole report that they expect.
import server/scenarios { run_command }
import ./fixtures { with_code }

// It takes the place of test/code/kv. Its calls are shorter, and it has more kinds of object.
const library = `
  package kv

  type DB struct{}
  type Tx struct{}
  type Iter struct{}
  type Guard struct{}
  type Group struct{}

  func Open(path string) (*DB, error)               { return &DB{}, nil }
  func Hash(key string) int                         { return 0 }
  func (*DB) Begin() (*Tx, error)                   { return &Tx{}, nil }
  func (*DB) Scan(prefix string) *Iter              { return &Iter{} }
  func (*DB) Get(key string) ([]byte, error)        { return nil, nil }
  func (*DB) Put(key string, value ...[]byte) error { return nil }
  func (*DB) Sync() error                           { return nil }
  func (*DB) Close() error                          { return nil }
  func (*Tx) Put(key string, value []byte) error    { return nil }
  func (*Tx) Tag()                                  {}
  func (*Tx) Mark()                                 {}
  func (*Tx) Audit()                                {}
  func (*Tx) Commit() error                         { return nil }
  func (*Tx) Rollback() error                       { return nil }
  func (*Iter) Next() bool                          { return false }
  func (*Iter) Key() string                         { return "" }
  func (*Iter) Err() error                          { return nil }
  func (*Guard) Lock()                              {}
  func (*Guard) Unlock()                            {}
  func (*Group) Add(n int)                          {}
  func (*Group) Done()                              {}
  func (*Group) Wait()                              {}
  `

// Runs a scene with that library, with the callers in a/a.go, b/b.go and so on, and with any other
// files. A caller that has no package clause gets one, and an import of the library.
pub fn with_callers(callers: [Text], others: [(Text, Text)], scene: fn()) {
  var files: List<(Text, Text)> = [("kv/kv.go", library)]
  for at, code in callers {
    name = Char(u8('a' + at))
    text = if code.starts_with("package ") { code } else { "package {name}\n\n{importing(code)}\n" }
    files.push(("{name}/{name}.go", text))
  }

  with_code(files + others, scene)
}

// Expects these sections below the title, with two spaces for each tab. The only warnings are one
// for each caller that imports example.com/errs, which isn't in the folder.
pub fn expect_report(callers: [Text], options: Str, sections: Str, others: [(Text, Text)] = []) {
  with_callers(callers, others, () => {
    result = run_command("code --library example.com/kv {options}")
    warnings = result.stderr.lines()
    expect result.exit_code == 0
    expect warnings.size == callers.count(code => code.contains("example.com/errs"))
    expect warnings.all(line => line.contains("could not import example.com/errs"))
    expect result.stdout.replace("\t", "  ") == title + sections
  })
}

pub const title = "# Examples of example.com/kv\n"

pub fn heading(name: Str, counts: Str, partners: Str = "") -> Text {
  "\n## {name}\n\n{counts}\n" + if partners.is_empty() { "" } else { "\n{partners}\n" }
}

// An example that's written with no imports has just the library's.
pub fn style(share: Str, steps: Str, origin: Str, example: Str) -> Text {
  code = if example.starts_with("import ") { "{example}" } else { importing(example) }
  "\n### {share}\n\nSteps: {steps}\n\nFrom {origin}:\n\n```go\n{code}\n```\n"
}

// Returns what a report says of a function that's called once.
pub fn lone_call(name: Str, steps: Str, origin: Str, example: Str, partners: Str = "") -> Text {
  heading(name, "1 call in 1 package.", partners)
    + style("Style 1: 1 of 1 package (100%)", steps, origin, example)
}

fn importing(code: Str) -> Text { "import \"example.com/kv\"\n\n{code}" }
