import ./draft { Draft }
import ./fixtures { outline_of }
import ./golang { Checker }

// Returns the steps of the last call of `name`, and then its example from the `func` line on.
fn trimmed(name: Str, code: Str) -> Text {
  var checker = Checker.new()
  function = outline_of(edit checker, code)
  anchor = function.statements.find_last_where(
    each => each.operations.any(call => call.name == name)
  ) else panic("there's no such call")
  call = function.statements[anchor].operations.last_where(each => each.name == name)
    else panic("it was just found")
  found = trim(function, Survey.of(function), anchor, call)
  draft = Draft.of(function, found.kept) else panic("it has no example")
  example = checker.format(draft.source, "app", draft.own_types).replace("\t", "  ").trim_end()
  "{found.steps.join(", ")}\nfunc {example.cut_text("func ").1 else ""}"
}

test "what prepares the arguments is kept, and the rest isn't" {
  code = `
    func f(verbose bool) {
      path := os.Getenv("DB")
      log.Print(path)
      options := kv.Options{}
      if verbose { log.Print("opening") }
      options.Timeout = time.Second
      if verbose { kv.Open(path, &options) }
    }
    `
  expect trimmed("Open", code) == `
    Options{}, set Timeout, Open
    func example() {
      path := os.Getenv("DB")
      options := kv.Options{}
      options.Timeout = time.Second
      kv.Open(path, &options)
    }
    `
}

test "a value with a long or a private story is a placeholder" {
  story = each(
    `key := helper()`,
    `key := ""; if len(key) == 0 { key = "a" }`,
    `key := ""; for range 3 { key += "a" }`,
    `key := ""; key += "a"; key += "b"; key += "c"`,
    `var key string; for _, key = range []string{} {}`,
  )
  expect trimmed("Hash", "func helper() string; func f() \{ {story}; kv.Hash(key) }") == `
    Hash
    func example() {
      var key string // placeholder

      kv.Hash(key)
    }
    `
}

test "only the value that reaches the call is shown" {
  code =
    `func f(a bool) { key := "old"; key = "new"; if a { key = "other" } else { kv.Hash(key) } }`
  expect trimmed("Hash", code).ends_with("placeholder\n\n  key = \"new\"\n  kv.Hash(key)\n}")
}

test "a loop that the library drives is kept" {
  code = `
    func f(db *kv.DB, prefixes []string) {
      for _, prefix := range prefixes {
        it := db.Scan(prefix)
        for it.Next() { log.Print("next"); log.Print(it.Key()) }
      }
    }
    `
  expect trimmed("Iterator.Key", code) == `
    DB.Scan, Iterator.Next, Iterator.Key
    func example() {
      var db *kv.DB     // placeholder
      var prefix string // placeholder

      it := db.Scan(prefix)
      for it.Next() {
        // ...
        log.Print(it.Key())
      }
    }
    `
}

test "a repeated step is shown once" {
  code = `func f() { var b kv.Batch; b.Delete("a"); b.Delete("b"); b.Delete("c"); b.Commit() }`
  expect trimmed("Batch.Commit", code) == `
    Batch.Delete, Batch.Commit
    func example() {
      var b kv.Batch
      b.Delete("c")
      b.Commit()
    }
    `
}

test "a function literal is kept if the library calls it, and otherwise becomes the example" {
  called = `func f(db *kv.DB) { db.Update(func(b *kv.Batch) error { b.Delete(""); return nil }) }`
  expect trimmed("Batch.Delete", called).starts_with("DB.Update, Batch.Delete\n")

  spawned = `func f() error { b := &kv.Batch{}; go func() { b.Delete("") }(); return nil }`
  expect trimmed("Batch.Delete", spawned) == `
    Batch.Delete
    func example() {
      var b *kv.Batch // placeholder

      b.Delete("")
    }
    `
}

test "a value whose type is private is always defined" {
  code = `func seed() int; func f() { t := kv.NewToken(seed()); u := t; kv.Redeem(u) }`
  expect trimmed("Redeem", code).ends_with("t := kv.NewToken(seed())\n  u := t\n  kv.Redeem(u)\n}")
}

test "a long literal is cut down to the call" {
  code = `var sizes = []int{1, 2, kv.Hash("a"), kv.Hash("b"), 5}`
  expect trimmed("Hash", code).contains("[]int\{\n    // ...\n    kv.Hash(\"b\"),\n    // ...\n  }")
}
