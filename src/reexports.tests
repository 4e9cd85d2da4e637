// What a library re-exports is its own. These tests run the real main on a simulated machine.
import server/scenarios { run_command, write_file }
import ./fixtures { clean_report, lone_call, title, with_code }

test "a call of a variable is a use, unlike a method of a public package's type" with scenarios {
  library = `
    package kv
    import "example.com/kv/core"
    type Info = core.Info
    var Log = func(s string) {}
    `
  calls = `
    package a

    import "example.com/kv"

    func Start(info kv.Info) {
      info.Size()
      kv.Log("start")
    }
    `
  names = `
    package b
    import "example.com/kv"
    func Quiet(keep func(func(string))) {
      keep(kv.Log)
      kv.Log = func(string) {}
    }
    `
  example = `
    import "example.com/kv"

    func example() {
      kv.Log("start")
    }
    `
  core = `package core; type Info struct{}; func (Info) Size() int { return 0 }`
  with_code(
    [("kv/kv.go", library), ("kv/core/core.go", core), ("a/a.go", calls), ("b/b.go", names)],
    () => expect clean_report() == title + lone_call("Log", "Log", "a/a.go:7", example),
  )
}

// A library that declares everything itself, less its package clause.
const declarations = `
  type Limits struct{ Depth int }
  type Options struct {
    A, B, C, D, Size int
    Cache struct{ Size int }
    Limits
  }
  type Level int
  type conn struct{ Retries int }
  type DB struct{ conn }
  type Getter interface{ Get(key string) ([]byte, error) }
  func Open(path string, options *Options) (*DB, error) { return nil, nil }
  func Hash(key string, salts ...Level) int { return 0 }
  func Encode(value any) []byte { return nil }
  func Default() Level { return 0 }
  func (conn) Ping() {}
  func (*DB) Get(key string) ([]byte, error) { return nil, nil }
  func (*DB) Update(f func(*DB) error) error { return nil }
  func (*DB) Close() error { return nil }
  `

const functions: List<Text> = ["Open", "Hash", "Encode", "Default"]

// Each kind of step, and each way that an example names a function or a type.
const uses: List<Text> = [
  `func f() { db, err := kv.Open("", nil); if err != nil { panic(err) }; defer db.Close() }`,
  `func f() (*kv.DB, error) { return (kv.Open)("", &kv.Options{A: 1, B: 2, C: 3, D: 4, Size: 5}) }`,
  `func f() { o := kv.Options{}; o.A = 1; o.Cache.Size = 2; o.Depth = 3; kv.Open("", &o) }`,
  `type own kv.Options; func f(o own) { p := o; p.A = 1; kv.Open("", (*kv.Options)(&p)) }`,
  `func f() { db, _ := kv.Open("", nil); db.Retries = 1; db.Ping(); go kv.Encode(db) }`,
  `import . "example.com/kv"; var _ = Encode(Hash("")); var _ = kv.Default()`,
  `import "x.org/gone"; func f() { kv.Hash(gone.Key, gone.Salt); kv.Open("", gone.Options()) }`,
  `var db, _ = kv.Open("", nil); var get = db.Update; func f() { kv.Encode(get); db.Close() }`,
  `type own struct{ *kv.DB }; func f(x own) { x.Ping(); x.Close(); own.Ping(x) }`,
  `func f[T kv.Getter](x T, y interface{ kv.Getter }) { x.Get(""); y.Get("") }`,
  `type own kv.Getter; func f(x own, db *kv.DB) { x.Get(""); (*kv.DB).Close(db) }`,
  `func f(db *kv.DB) { db.Update(func(tx *kv.DB) error { return tx.Close() }) }`,
  `const level = kv.Level(1); func f() (o kv.Options) { kv.Hash("", level); panic("") }`,
  `func f(x map[kv.Level][]*kv.DB, y struct{ *kv.DB; kv.Limits }) { kv.Encode([]any{x, y}) }`,
]

// Expects the same report on each use, if the library is written as these files instead.
fn expect_as_if_declared(files: [(Text, Text)]) {
  caller = "package a; import \"example.com/kv\"; {each(uses)}"
  with_code([("kv/kv.go", "package kv\n{declarations}"), ("a/a.go", caller)], () => {
    declared = run_command("code -l example.com/kv")
    expect declared.stdout.contains("```go")

    for (name, text) in files { write_file("code/{name}", text) }
    expect run_command("code -l example.com/kv").stdout == declared.stdout
  })
}

test "a variable's calls are reported just as a function's are" with scenarios {
  var library: Text = declarations
  for name in functions {
    library = library.replace("func {name}(", "var {name} = func(")
  }

  expect_as_if_declared([("kv/kv.go", "package kv\n{library}")])
}

test "only a call of the library's variable itself is a use" with scenarios {
  library = `
    package kv
    type Hook func()
    var (Run Hook; All []Hook; Ref *Hook; Config struct{ Run Hook })
    `
  others = each(
    `kv.All[0]()`,
    `(*kv.Ref)()`,
    `kv.Config.Run()`,
    `run := kv.Run; run()`,
    `kv.Hook(kv.Run)()`,
    `kv.Run = nil`,
    `b.Run()`,
  )
  code =
    "package a; import (\"example.com/kv\"; \"b\"); var _ = b.Run; func f() \{ kv.Run(); {others} }"
  with_code(
    [("kv/kv.go", library), ("a/a.go", code), ("b/b.go", "package b; var Run func()")],
    () => {
      report = clean_report()
      expect report.count("\n## ") == 1 and report.contains("## Run\n\n1 call in 1 package.")
    },
  )
}

const small_impl = `
  package impl
  type DB struct{}
  func Open(path string) (*DB, error) { return &DB{}, nil }
  func (*DB) Close() error { return nil }
  func reset(db *DB) { db.Close() }
  `

// The files of a library that has these declarations, and `impl` as its internal package.
fn facade(impl: Str, declared: Str) -> List<(Text, Text)> {
  [
    ("kv/internal/impl/impl.go", impl),
    ("kv/kv.go", "package kv; import \"example.com/kv/internal/impl\"\n{declared}"),
  ]
}

test "an alias of an internal type is the library's own" with scenarios {
  code = `
    package a

    import "example.com/kv"

    func Load(path string) error {
      db, err := kv.Open(path)
      if err != nil {
        return err
      }
      defer db.Close()
      return nil
    }
    `
  example = `
    import "example.com/kv"

    func example() error {
      var path string // placeholder

      db, err := kv.Open(path)
      if err != nil {
        return err
      }
      defer db.Close()
      return nil
    }
    `
  with_code(
    facade(small_impl, "type DB = impl.DB; var Open = impl.Open") + [("a/a.go", code)],
    () => {
      expect clean_report()
        == title
          + lone_call("DB.Close", "Open → defer DB.Close", "a/a.go:10", example)
          + lone_call("Open", "Open → check error → defer DB.Close", "a/a.go:6", example)
    },
  )
}

test "a type with several aliases goes by the first in the alphabet" with scenarios {
  variable = each(`var db, _ = kv.Open("a.db")`, `var db *kv.Table`)
  code = "package a\n\nimport \"example.com/kv\"\n\n{variable}\n\nfunc Stop() \{\n\tdb.Close()\n}"
  example = `
    import "example.com/kv"

    func example() {
      var db *kv.Store // placeholder

      db.Close()
    }
    `
  aliases = each("Store = impl.DB; Table = impl.DB", "Table = impl.DB; Store = Table; A = *Table")
  with_code(
    facade(small_impl, "type ({aliases}); var Open = impl.Open") + [("a/a.go", code)],
    () => {
      expect clean_report("--function Store.Close")
        == title + lone_call("Store.Close", "Store.Close", "a/a.go:8", example)
    },
  )
}
