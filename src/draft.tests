import ./fixtures { outline_of }
import ./golang { Checker }
import ./usage

// Makes an example of the statements at these positions, counting in source order.
fn example_of(kept: [Size], code: Str) -> Text? {
  var checker = Checker.new()
  draft = try Draft.of(outline_of(edit checker, code), Cut { kept })
  checker.format(draft.source, "app", draft.own_types).replace("\t", "  ").trim_end()
}

test "what isn't defined is a placeholder, and what isn't read is discarded" {
  code = `
    const limit = 2 * time.Second
    func f(path string) (n int, err error) {
      wait := time.Second
      db, err := kv.Open(path /* a comment */, &kv.Options{Timeout: min(wait, limit)})
      if err != nil { log.Print("// no"); return }
      return kv.Hash(path), db.Close()
    }
    `
  expect example_of([1, 2, 4], code) == `
    import (
      "example.com/kv"
      "time"
    )

    func example() (int, error) {
      const limit time.Duration = 2000000000
      var path string        // placeholder
      var wait time.Duration // placeholder
      var n int              // placeholder

      db, err := kv.Open(path, &kv.Options{Timeout: min(wait, limit)})
      if err != nil {
        // ...
        return n, err
      }
      _ = db
      return 0, nil
    }
    `
}

test "the caller's functions, types and type parameters are accounted for" {
  code = `
    type config struct{ name string }
    func label(config) string { return "" }
    func f[K ~int | ~string](key K, c config) {
      type pair struct{ key K; next *pair }
      kv.NewSet(pair{key: key}).Has(pair{})
      kv.Hash(label(c))
    }
    `
  expect example_of([0, 1], code) == `
    import "example.com/kv"

    // Types of the calling package: config.
    func example[K ~int | ~string]() {
      type pair struct {
        key  K
        next *pair
      }
      var key K                     // placeholder
      var label func(config) string // placeholder
      var c config                  // placeholder

      kv.NewSet(pair{key: key}).Has(pair{})
      kv.Hash(label(c))
    }
    `
}

test "names that were in different scopes don't clash" {
  code = `
    func f(wait time.Duration, x string) {
      {
        time := kv.Hash(x)
        x := []any{time, wait}
        for _, x := range x { kv.Encode(x) }
      }
    }
    `
  expect example_of([1, 2, 3, 4], code) == `
    import (
      "example.com/kv"
      "time"
    )

    func example() {
      var x2 string          // placeholder
      var wait time.Duration // placeholder

      time2 := kv.Hash(x2)
      x := []any{time2, wait}
      for _, x := range x {
        kv.Encode(x)
      }
    }
    `
}

test "a type switch's variable has its case's type" {
  code = `func f(value any) { switch v := value.(type) { case int: log.Print(v); case string: kv.Hash(v) } }`
  expect example_of([4], code)?.contains("var v string // placeholder\n\n  kv.Hash(v)") == true
  expect example_of([0, 3, 4], code)?.contains("// ...\n  case string:\n    kv.Hash(v)\n  }")
    == true
  expect example_of([0, 1], code)?.contains("case int:\n    // ...\n    _ = v\n") == true
}

test "a gap at the top level is marked just above a call of one of the library's methods" {
  (statement, calls_method) = each(
    (`db.Close()`, true),
    (`defer db.Close()`, true),
    (`return db.Close()`, true),
    (`if db.Close() != nil {}`, true),
    (`_ = []error{db.Close(), nil, nil, nil, nil}`, true),
    (`kv.Hash("")`, false),
    (`os.Open().Close()`, false),
    (`if db != nil { db.Close() }`, false),
  )
  code = "func f(db *kv.DB) error \{ db.Scan(``); println(); {statement} }"
  var checker = Checker.new()
  function = outline_of(edit checker, code)
  last = List.filled_by(function.statements.size - 2, at => Size(at + 2))
  expect example_of([0] + last, code)?.count("// ...") == Int(calls_method)

  // There's no gap in the first of these, and in the second it's the example's first statement.
  expect example_of([0, 1] + last, code)?.count("// ...") == 0
  expect example_of(last, code)?.count("// ...") == 0
}

test "a gap is judged in the statement's own block, and its mark comes after any discard" {
  code = `func f(db *kv.DB) error { it := db.Scan(""); for { db.Get("") }; return db.Close() }`
  expect example_of([0, 2, 3], code)
      ?.ends_with("it := db.Scan(\"\")\n  db.Get(\"\")\n  _ = it\n  // ...\n  return db.Close()\n}")
    == true
}

test "there's no example if a placeholder's type can't be written" {
  code = `func f() { token := kv.NewToken(1); kv.Redeem(token) }`
  expect example_of([1], code) is none
  expect example_of([0, 1], code) is not none
}

test "an example that doesn't compile is refused" {
  expect example_of([0], `func f() { kv.Hash(1) }`) fails _
}

test "the caller's fields, methods and generic functions get stand-ins" {
  code = `
    type settings struct{ URLPath, Type string }
    type server struct{ *kv.DB; settings settings; spare *kv.DB }
    func (*server) key(n int) string { return "" }
    func first[T any](items ...T) T { return items[0] }
    func (s *server) f(other *server) {
      s.spare, _ = kv.Open(s.settings.URLPath+other.settings.URLPath, nil)
      s.Put(s.key(first[int](1)), nil)
      s.Get(first(s.settings.Type))
    }
    `
  expect example_of([0, 1, 2], code) == `
    import "example.com/kv"

    func example() {
      var spare *kv.DB                  // placeholder
      var urlPath string                // placeholder
      var urlPath2 string               // placeholder
      var db *kv.DB                     // placeholder
      var key func(int) string          // placeholder
      var first func(...int) int        // placeholder
      var first2 func(...string) string // placeholder
      var typeValue string              // placeholder

      spare, _ = kv.Open(urlPath+urlPath2, nil)
      db.Put(key(first(1)), nil)
      db.Get(first2(typeValue))
      _ = spare
    }
    `
}

test "a field has one stand-in, however its embedded fields are written" {
  code = `
    type inner struct{ *kv.DB }
    type outer struct{ inner }
    func (a outer) f(b outer) { a.Close(); a.inner.Close(); a.inner.DB.Close(); b.Close() }
    `
  expect example_of([0, 1, 2, 3], code)
      ?.ends_with("db.Close()\n  db.Close()\n  db.Close()\n  db2.Close()\n}")
    == true
}

test "a placeholder from an inner scope isn't captured by a variable around it" {
  code = `func f() { if n := kv.Hash(""); n > 0 { n := "inner"; log.Print(n) } }`
  example = example_of([0, 2], code) else ""
  expect example.contains("var n2 string // placeholder") and example.contains("log.Print(n2)")
}

test "an example can return a local type, and build one of the caller's" {
  local = `func f() { type point struct{ x int }; _ = func() point { return point{kv.Hash("")} } }`
  expect (example_of([1], local) else "").contains(
    "type point struct\{ x int }\n\nfunc example() point"
  )
  own = `type point struct{ x int }; func f() { kv.Encode(point{1}) }`
  expect example_of([0], own) is not none
}

test "an example is checked without the caller's variables" {
  var checker = Checker.new()
  _ = outline_of(edit checker, `type T int; var global = kv.Hash("")`)
  expect checker.format("var _ = global", "app", []) fails _
  expect checker.format("var _ T", "app", []) fails _
  expect checker.format("var _ T", "app", ["T"]) == "var _ T\n"
}

test "one of the caller's types can be the argument of another" {
  code = `type point struct{}; type box[T any] struct{}; func f() { kv.Encode(box[point]{}) }`
  expect example_of([0], code) is not none
}

// Generated functions. Each variable is an array of a length of its own, and each use converts it
// to that type. So an example compiles only if each name still means its own variable, of its own
// type.
type Name = x | x2 | example

table Form | code: Str                                  | is_block: Bool | defines: Bool {
  use      | `kv.Encode(OLD)`                           | false          | false
  derive   | `NEW := TYPE{OLD}`                         | false          | true
  declare  | `var NEW TYPE`                             | false          | true
  block    | `{`                                        | true           | false
  header   | `if NEW := (TYPE{OLD}); kv.Hash("") > 0 {` | true           | true
  looping  | `for _, NEW := range []TYPE{{OLD}} {`      | true           | true
  literal  | `_ = func(NEW TYPE) {`                     | true           | true
}

type Step = close | add(form: Form, new: Name, old_name: Name, is_kept: Bool)
data Scope { lengths: Map<Name, Int>, is_kept: Bool, is_inside_kept: Bool }

// Returns a function, and some of its statements that an example could keep.
fn generate(steps: [Step]) -> (Text, List<Size>) {
  var code = "func f(x [1]any, x2 [2]any, example [3]any) \{\nkv.Hash(``)\n"
  var kept: List<Size> = [0], statement = 0
  lengths = Map.of(Name.all, name => (name, Int(name) + 1))
  var scopes: List<Scope> = [Scope { lengths, is_kept: false, is_inside_kept: false }]
  for step in steps {
    :add(form, new, old_name, is_wanted) = step else {
      if scopes.size > 1 and scopes.pop() is not none { code.add("}\n") }
      continue
    }

    // Go doesn't let one scope declare a name twice.
    around = copy scopes[scopes.size - 1]
    if form.defines and not form.is_block and around.lengths.has(new) { continue }
    statement += 1
    length = statement + 3
    old_length =
      scopes.filter_map(scope => scope.lengths.get(old_name)).last() else panic("it's a parameter")
    line = form.code.replace("NEW", new.name).replace("TYPE", "[{length}]any")
    code.add("{line.replace("OLD", "[{old_length}]any({old_name.name})")}\n")
    is_kept = is_wanted and (around.is_kept or not around.is_inside_kept)
    if is_kept { kept.push(statement) }
    if form.is_block {
      scopes.push(Scope {
        lengths: Map(),
        is_kept,
        is_inside_kept: is_kept or around.is_inside_kept,
      })
    }

    if form.defines { scopes[scopes.size - 1].lengths[new] = length }
  }

  (code + "}\n".repeat(scopes.size), kept)
}

test "each name keeps its variable and its type, whatever is left out" (steps: List<Step>) {
  (code, kept) = generate(steps)
  var checker = Checker.new()
  function = outline_of(edit checker, code)
  drafts = [Draft.of(function, Cut { kept })]
    + usage.usages_in("app", function, [], Map()).map(each => each.draft?.value)
  for each_draft in drafts {
    draft = each_draft else panic("every type here can be written: {code}")
    expect checker.format(draft.source, "app", []) succeeds
  }
}
