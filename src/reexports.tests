// What a library re-exports is its own. These tests run the real main on a simulated machine.
import server/scenarios { run_command, write_file }
import ./fixtures { clean_report, with_code }
import ./report_fixtures { lone_call, title }

test "a call of a variable is a use, unlike a method of a public package's type" with scenarios {
  library = `
    package kv
    import "example.com/kv/core"
    type Info = core.Info
    var Log = func(s string) {}
    `
  calls = `
    package a

    import "example.com/kv"

    func Start(info kv.Info) {
      info.Size()
      kv.Log("start")
    }
    `
  names = `
    package b
    import "example.com/kv"
    func Quiet(keep func(func(string))) {
      keep(kv.Log)
      kv.Log = func(string) {}
    }
    `
  example = `
    import "example.com/kv"

    func example() {
      kv.Log("start")
    }
    `
  core = `package core; type Info struct{}; func (Info) Size() int { return 0 }`
  with_code(
    [("kv/kv.go", library), ("kv/core/core.go", core), ("a/a.go", calls), ("b/b.go", names)],
    () => expect clean_report() == title + lone_call("Log", "Log", "a/a.go:7", example),
  )
}

// A library that declares everything itself, less its package clause.
const declarations = `
  type Limits struct{ Depth int }
  type Options struct {
    A, B, C, D, Size int
    Cache struct{ Size int }
    Limits
  }
  type Level int
  type conn struct{ Retries int }
  type DB struct{ conn }
  type Getter interface{ Get(key string) ([]byte, error) }
  type Set[T comparable] struct{ Size int }
  type Finder[T any] interface{ Find() T }
  func Names() *Set[string] { return nil }
  func (*Set[T]) Has(item T) bool { return false }
  func Open(path string, options *Options) (*DB, error) { return nil, nil }
  func Hash(key string, salts ...Level) int { return 0 }
  func Encode(value any) []byte { return nil }
  func Default() Level { return 0 }
  func (conn) Ping() {}
  func (*DB) Get(key string) ([]byte, error) { return nil, nil }
  func (*DB) Update(f func(*DB) error) error { return nil }
  func (*DB) Close() error { return nil }
  `

const functions: List<Text> = ["Names", "Open", "Hash", "Encode", "Default"]

// Each kind of step, and each way that an example names a function or a type.
const uses: List<Text> = [
  `func f() { db, err := kv.Open("", nil); if err != nil { panic(err) }; defer db.Close() }`,
  `func f() (*kv.DB, error) { return (kv.Open)("", &kv.Options{A: 1, B: 2, C: 3, D: 4, Size: 5}) }`,
  `func f() { o := kv.Options{}; o.A = 1; o.Cache.Size = 2; o.Depth = 3; kv.Open("", &o) }`,
  `type own kv.Options; func f(o own) { p := o; p.A = 1; kv.Open("", (*kv.Options)(&p)) }`,
  `func f() { db, _ := kv.Open("", nil); db.Retries = 1; db.Ping(); go kv.Encode(db) }`,
  `import . "example.com/kv"; var _ = Encode(Hash("")); var _ = kv.Default()`,
  `import "x.org/gone"; func f() { kv.Hash(gone.Key, gone.Salt); kv.Open("", gone.Options()) }`,
  `var db, _ = kv.Open("", nil); var get = db.Update; func f() { kv.Encode(get); db.Close() }`,
  `type own struct{ *kv.DB }; func f(x own) { x.Ping(); x.Close(); own.Ping(x) }`,
  `func f[T kv.Getter](x T, y interface{ kv.Getter }) { x.Get(""); y.Get("") }`,
  `type own kv.Getter; func f(x own, db *kv.DB) { x.Get(""); (*kv.DB).Close(db) }`,
  `func f(db *kv.DB) { db.Update(func(tx *kv.DB) error { return tx.Close() }) }`,
  `const level = kv.Level(1); func f() (o kv.Options) { kv.Hash("", level); panic("") }`,
  `func f(x map[kv.Level][]*kv.DB, y struct{ *kv.DB; kv.Limits }) { kv.Encode([]any{x, y}) }`,
  `var names = kv.Names(); func f() { names.Size = 1; if names.Has("") { kv.Encode(kv.Set[int]{}) } }`,
  `func f[K comparable](k K, x *kv.Set[K], y kv.Finder[kv.Level]) { x.Has(k); y.Find() }`,
  `func f(x struct{ *kv.Set[int] }) { kv.Encode(x); x.Has(1) }`,
]

// Expects the same report on each use, if the library is written as these files instead.
fn expect_as_if_declared(files: [(Text, Text)]) {
  caller = "package a; import \"example.com/kv\"; {each(uses)}"
  with_code([("kv/kv.go", "package kv\n{declarations}"), ("a/a.go", caller)], () => {
    declared = run_command("code -l example.com/kv")
    expect declared.stdout.contains("```go")

    for (name, text) in files { write_file("code/{name}", text) }
    expect run_command("code -l example.com/kv").stdout == declared.stdout
  })
}

test "a variable's calls are reported just as a function's are" with scenarios {
  var library: Text = declarations
  for name in functions {
    library = library.replace("func {name}(", "var {name} = func(")
  }

  expect_as_if_declared([("kv/kv.go", "package kv\n{library}")])
}

test "only a call of the library's variable itself is a use" with scenarios {
  library = `
    package kv
    type Hook func()
    var (Run Hook; All []Hook; Ref *Hook; Config struct{ Run Hook })
    `
  others = each(
    `kv.All[0]()`,
    `(*kv.Ref)()`,
    `kv.Config.Run()`,
    `run := kv.Run; run()`,
    `kv.Hook(kv.Run)()`,
    `kv.Run = nil`,
    `b.Run()`,
  )
  code =
    "package a; import (\"example.com/kv\"; \"b\"); var _ = b.Run; func f() \{ kv.Run(); {others} }"
  with_code(
    [("kv/kv.go", library), ("a/a.go", code), ("b/b.go", "package b; var Run func()")],
    () => {
      report = clean_report()
      expect report.count("\n## ") == 1 and report.contains("## Run\n\n1 call in 1 package.")
    },
  )
}

const small_impl = `
  package impl
  type DB struct{}
  func Open(path string) (*DB, error) { return &DB{}, nil }
  func (*DB) Close() error { return nil }
  func reset(db *DB) { db.Close() }
  `

// The files of a library that has these declarations, and `impl` as its internal package.
fn facade(impl: Str, declared: Str) -> List<(Text, Text)> {
  [
    ("kv/internal/impl/impl.go", impl),
    ("kv/kv.go", "package kv; import \"example.com/kv/internal/impl\"\n{declared}"),
  ]
}

test "an alias of an internal type is the library's own" with scenarios {
  code = `
    package a

    import "example.com/kv"

    func Load(path string) error {
      db, err := kv.Open(path)
      if err != nil {
        return err
      }
      defer db.Close()
      return nil
    }
    `
  example = `
    import "example.com/kv"

    func example() error {
      var path string // placeholder

      db, err := kv.Open(path)
      if err != nil {
        return err
      }
      defer db.Close()
      return nil
    }
    `
  with_code(
    facade(small_impl, "type DB = impl.DB; var Open = impl.Open") + [("a/a.go", code)],
    () => {
      expect clean_report()
        == title
          + lone_call("DB.Close", "Open → defer DB.Close", "a/a.go:10", example)
          + lone_call("Open", "Open → check error → defer DB.Close", "a/a.go:6", example)
    },
  )
}

test "a type with several aliases goes by the first in the alphabet" with scenarios {
  variable = each(`var db, _ = kv.Open("a.db")`, `var db *kv.Table`)
  code = "package a\n\nimport \"example.com/kv\"\n\n{variable}\n\nfunc Stop() \{\n\tdb.Close()\n}"
  example = `
    import "example.com/kv"

    func example() {
      var db *kv.Store // placeholder

      db.Close()
    }
    `
  aliases = each("Store = impl.DB; Table = impl.DB", "Table = impl.DB; Store = Table; A = *Table")
  with_code(
    facade(small_impl, "type ({aliases}); var Open = impl.Open") + [("a/a.go", code)],
    () => {
      expect clean_report("--function Store.Close")
        == title + lone_call("Store.Close", "Store.Close", "a/a.go:8", example)
    },
  )
}

test "what's re-exported is reported just as if the library had declared it" with scenarios {
  var exports = `
    type Set[T comparable] = impl.Set[T]
    type Finder[T any] = impl.Finder[T]
    type AnIntSet = impl.Set[int]
    `
  var impl = "package impl\n{declarations}"

  // The internal package may have its own name for a type, or an alias of its own.
  (hidden, aliased) = each(("DB", "DB"), ("Database", "Database"), ("database", "Handle"))
  impl = impl.replace("DB", hidden) + "\ntype Handle = {hidden}"
  exports.add("\ntype DB = impl.{aliased}")
  for name in ["Limits", "Options", "Level", "Getter"] {
    exports.add("\ntype {name} = impl.{name}")
  }

  for name in functions { exports.add("\nvar {name} = impl.{name}") }
  expect_as_if_declared(facade(impl, exports))
}

test "an alias names just the type that it stands for" with scenarios {
  impl = `
    package impl
    type Map[K comparable, V any] struct{}
    func (*Map[K, V]) Clear() {}
    type Handle = *Map[string, []int]
    func New() Handle { return nil }
    `
  (aliases, name, spelled) = each(
    ("Lists = impl.Map[string, []int]; Ints = impl.Map[int, int]", "Lists", "*kv.Lists"),
    ("Flip[V any, K comparable] = impl.Map[K, V]", "Flip", "*kv.Flip[[]int, string]"),
    ("Of[T any] = impl.Map[string, []T]; Both[T comparable] = impl.Map[T, T]", "Of", "*kv.Of[int]"),
    ("By[K any] = impl.Map[int, K]; Ref = impl.Handle", "Ref", "kv.Ref"),
    ("A[K ~int] = impl.Map[K, []int]; Ref = *impl.Map[string, []int]", "Ref", "kv.Ref"),
  )
  code = `package a; import "example.com/kv"; var m = kv.New(); func f() { m.Clear() }`
  with_code(facade(impl, "type ({aliases}); var New = impl.New") + [("a/a.go", code)], () => {
    expect clean_report("-f {name}.Clear").contains("var m {spelled} // placeholder\n")
  })
}

test "a generic alias's parameter can be deep inside its type" with scenarios {
  inside = each("*T", "map[T]bool", "chan [2]T", "func(string) T", "struct\{ x, Y T }")
  impl = `package impl; type Box[T any] struct{}; func (Box[T]) Clear() {}`
  code = `package a; import "example.com/kv"; func f(box kv.Of[int]) { box.Clear() }`
  with_code(facade(impl, "type Of[T comparable] = impl.Box[{inside}]") + [("a/a.go", code)], () => {
    expect clean_report("-f Of.Clear").contains("var box kv.Of[int] // placeholder\n")
  })
}

test "a package that can't import the library keeps the name that it can write" with scenarios {
  library = `package lib; import "x/internal/impl"; type DB = impl.DB`
  code = `package b; import (_ "x/a"; "x/internal/impl"); func f(db *impl.DB) { db.Close() }`
  with_code(
    [
      ("x/internal/impl/impl.go", small_impl),
      ("x/a/internal/lib/lib.go", library),
      ("x/a/a.go", `package a; import _ "x/a/internal/lib"`),
      ("x/b/b.go", code),
    ],
    () => {
      report = run_command("code -l x/a/internal/lib -f DB.Close").stdout
      expect report.contains("var db *impl.DB // placeholder\n")
    },
  )
}

test "a package votes on an internal type only if it imports the library" with scenarios {
  (imported, calls) = each(
    ("log", "1 call in 1 package."),
    ("example.com/kv", "2 calls in 2 packages."),
    ("a", "2 calls in 2 packages."),
  )
  code = `package a; import "example.com/kv"; var db *kv.DB; var _ = db.Close()`
  sibling = """
    package near; import (_ "{imported}"; "example.com/kv/internal/impl")
    func f(db *impl.DB) \{ db.Close() }
    """
  with_code(
    facade(small_impl, "type DB = impl.DB") + [("a/a.go", code), ("kv/near/near.go", sibling)],
    () => expect clean_report().contains("## DB.Close\n\n{calls}"),
  )
}

test "only an exported alias of a type from an internal package makes it the library's"
    with scenarios {
  (folder, alias, is_counted) = each(
    ("internal", "DB", true),
    ("internal/b/c", "DB", true),
    ("internal", "db", false),
    ("internals", "DB", false),
    ("noninternal/impl", "DB", false),
  )
  library = """
    package kv; import impl "example.com/kv/{folder}"
    type {alias} = impl.DB
    var Open = impl.Open
    """
  code = `package a; import "example.com/kv"; func f() { db, _ := kv.Open(""); db.Close() }`
  with_code([("kv/{folder}/impl.go", small_impl), ("kv/kv.go", library), ("a/a.go", code)], () => {
    expect clean_report().contains(".Close\n\n1 call") == is_counted
  })
}

test "the methods that the library embeds from an internal type with no alias aren't counted"
    with scenarios {
  library = facade(small_impl, "type Store struct\{ impl.DB }; func (Store) Sync() \{}")
  code = `package a; import "example.com/kv"; func f(s kv.Store) { s.Sync(); s.Close() }`
  with_code(library + [("a/a.go", code)], () => {
    report = clean_report()
    expect report.contains("## Store.Sync") and not report.contains("Close")
  })
}
