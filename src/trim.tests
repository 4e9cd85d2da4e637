import ./fixtures { each_overwrite, trimmed }

test "what prepares the arguments is kept, and the rest isn't" {
  code = `
    func f(verbose bool) {
      path := os.Getenv("DB")
      log.Print(path)
      options := kv.Options{}
      if verbose { log.Print("opening") }
      options.Timeout = time.Second
      if verbose { kv.Open(path, &options) }
    }
    `
  expect trimmed("Open", code) == `
    Options{}, set Timeout, Open
    func example() {
      path := os.Getenv("DB")
      options := kv.Options{}
      options.Timeout = time.Second
      kv.Open(path, &options)
    }
    `
}

test "a value with a long or a private story is a placeholder" {
  story = each(
    `key := helper()`,
    `key := ""; if len(key) == 0 { key = "a" }`,
    `key := ""; for range 3 { key += "a" }`,
    `key := ""; key += "a"; key += "b"; key += "c"`,
    `var key string; for _, key = range []string{} {}`,
  )
  expect trimmed("Hash", "func helper() string; func f() \{ {story}; kv.Hash(key) }") == `
    Hash
    func example() {
      var key string // placeholder

      kv.Hash(key)
    }
    `
}

test "only the value that reaches the call is shown" {
  code =
    `func f(a bool) { key := "old"; key = "new"; if a { key = "other" } else { kv.Hash(key) } }`
  expect trimmed("Hash", code).ends_with("placeholder\n\n  key = \"new\"\n  kv.Hash(key)\n}")
}

test "a loop that the library drives is kept" {
  code = `
    func f(db *kv.DB, prefixes []string) {
      for _, prefix := range prefixes {
        it := db.Scan(prefix)
        for it.Next() { log.Print("next"); log.Print(it.Key()) }
      }
    }
    `
  expect trimmed("Iterator.Key", code) == `
    DB.Scan, Iterator.Next, Iterator.Key
    func example() {
      var db *kv.DB     // placeholder
      var prefix string // placeholder

      it := db.Scan(prefix)
      for it.Next() {
        // ...
        log.Print(it.Key())
      }
    }
    `
}

test "a repeated step is shown once" {
  code = `func f() { var b kv.Batch; b.Delete("a"); b.Delete("b"); b.Delete("c"); b.Commit() }`
  expect trimmed("Batch.Commit", code) == `
    Batch.Delete, Batch.Commit
    func example() {
      var b kv.Batch
      // ...
      b.Delete("c")
      b.Commit()
    }
    `
}

test "a function literal is kept if the library calls it, and otherwise becomes the example" {
  called = `func f(db *kv.DB) { db.Update(func(b *kv.Batch) error { b.Delete(""); return nil }) }`
  expect trimmed("Batch.Delete", called).starts_with("DB.Update, Batch.Delete\n")

  spawned = `func f() error { b := &kv.Batch{}; go func() { b.Delete("") }(); return nil }`
  expect trimmed("Batch.Delete", spawned) == `
    Batch.Delete
    func example() {
      var b *kv.Batch // placeholder

      b.Delete("")
    }
    `
}

test "a value whose type is private is always defined" {
  code = `func seed() int; func f() { t := kv.NewToken(seed()); u := t; kv.Redeem(u) }`
  expect trimmed("Redeem", code).ends_with("t := kv.NewToken(seed())\n  u := t\n  kv.Redeem(u)\n}")
}

test "a long literal is cut down to the call" {
  code = `var sizes = []int{1, 2, kv.Hash("a"), kv.Hash("b"), 5}`
  expect trimmed("Hash", code).contains("[]int\{\n    // ...\n    kv.Hash(\"b\"),\n    // ...\n  }")
}

test "what handles the results is kept, and the rest isn't" {
  code = `
    func f(path string, keys []string) error {
      db, err := kv.Open(path, nil)
      log.Print("opened")
      if err != nil { log.Print("oh"); log.Print(err); os.Getenv(""); return err }
      defer db.Close()
      log.Print(db)
      for _, key := range keys {
        err = db.Put(key, nil)
        if err != nil { continue }
        db.Put("again", nil)
      }
      return err
    }
    `
  expect trimmed("Open", code) == `
    Open, check error, defer DB.Close, DB.Put
    func example() error {
      var path string   // placeholder
      var keys []string // placeholder

      db, err := kv.Open(path, nil)
      if err != nil {
        // ...
        log.Print(err)
        // ...
        return err
      }
      defer db.Close()
      for _, key := range keys {
        err = db.Put(key, nil)
        if err != nil {
          continue
        }
        // ...
      }
      return nil
    }
    `
}

test "steps say what's done with a result, however it's written" {
  (body, steps) = each(
    (`if _, err := db.Get(""); err != nil { panic(err) }`, "DB.Get, check error"),
    (`_, err := db.Get(""); if err != nil { panic(err) }`, "DB.Get, check error"),
    (`return db.Get("")`, "DB.Get, return error"),
    (`v, err := db.Get(""); return v, err`, "DB.Get, return error"),
    (`_, err := db.Get(""); log.Print(err)`, "DB.Get, pass error on"),
    (`_, err := db.Get(""); err = db.Close(); if err != nil { panic(err) }`, "DB.Get"),
    (`v, _ := db.Get(""); if v == nil { panic("") }`, "DB.Get, test result"),
    (`v, _ := db.Get(""); for range v { break }`, "DB.Get, loop"),
    (`v, _ := db.Get(""); v = nil; kv.Encode(v)`, "DB.Get"),
    (`v, _ := db.Get(""); defer func() { kv.Encode(v) }()`, "DB.Get, defer Encode"),
    (
      `v, err := db.Get(""); if v == nil || err != nil { panic("") }`,
      "DB.Get, check error, test result",
    ),
    (`v, _ := db.Get(""); if n := len(v); n > 0 { panic("") }`, "DB.Get"),
    (`f := os.Open(); defer f.Close(); db.Get(f.Name())`, "os.Open, DB.Get"),
    (`go db.Get("")`, "go DB.Get"),
  )
  code = "func f(db *kv.DB) ([]byte, error) \{ {body}; return nil, nil }"
  expect trimmed("DB.Get", code).lines()[0] == steps
}

test "a preparing statement brings its error check, which isn't a step" {
  code = `func f() { db, err := kv.Open("", nil); if err != nil { log.Fatal(err) }; db.Scan("") }`
  expect trimmed("DB.Scan", code) == `
    Open, DB.Scan
    func example() {
      db, err := kv.Open("", nil)
      if err != nil {
        log.Fatal(err)
      }
      db.Scan("")
    }
    `
}

test "a continue keeps its loop, and a jump to a label is left out" {
  code = `
    func f(db *kv.DB) {
    outer:
      for range 2 {
        for range 3 {
          if db.Close() != nil { continue } else { break outer }
        }
      }
    }
    `
  expect trimmed("DB.Close", code).ends_with(`
      for range 3 {
        if db.Close() != nil {
          continue
        } else {
          // ...
        }
      }
    }
    `)
}

test "a value from a missing package takes its type from how it's used" {
  code = `
    func f(db *kv.DB, request *missing.Request) error {
      key, err := missing.Key()
      if err != nil { return err }
      err = db.Put(key, request.Body())
      if err != nil { missing.Count(); log.Print(err); return err }
      return nil
    }
    `
  expect trimmed("DB.Put", code) == `
    DB.Put, check error
    func example() error {
      var err error    // placeholder (guessed type)
      var db *kv.DB    // placeholder
      var key string   // placeholder (guessed type)
      var value []byte // placeholder (guessed type)

      err = db.Put(key, value)
      if err != nil {
        // ...
        log.Print(err)
        return err
      }
      return nil
    }
    `
}

test "an err that a missing package set first can be declared again" {
  code =
    `func f() { x, err := missing.F(); db, err := kv.Open(x, nil); if err != nil { panic(err) } }`
  expect trimmed("Open", code).starts_with("Open, check error\n")
  expect trimmed("Open", code)
    .contains("var x string // placeholder (guessed type)\n\n  db, err := kv.Open(x, nil)")
}

test "a test that comes before the call can prepare it" {
  code = `func f(it *kv.Iterator) { if !it.Next() { return }; if it != nil {}; it.Key() }`
  expect trimmed("Iterator.Key", code).starts_with("Iterator.Next, Iterator.Key\n")
}

test "a buffer isn't shown as empty when it's been filled" {
  code = `func f() { buffer := make([]byte, 9); copy(buffer[1:], "abc"); kv.Encode(buffer) }`
  expect trimmed("Encode", code).contains("9)\n  copy(buffer[1:], \"abc\")\n  kv.Encode(buffer)")
}

test "two values from a missing package aren't shown as one" {
  code = `func f() { log.Print(kv.Hash(""), missing.Point{1, 2}, missing.Point{3, 4}) }`
  expect trimmed("Hash", code).contains(`log.Print(kv.Hash(""), v, v2)`)
}

test "values from a missing package share a placeholder only if they're one variable" {
  variables: List<Text> = ["a", "b", "a.Size", "b.Size", "missing.Default"]
  others: List<Text> = [
    "missing.Point\{1}",
    "missing.Point\{2}",
    "missing.Next()",
    "<-a",
    "func(missing.T) \{ f(a, b) }",
  ]
  first = each(variables + others)
  second = each(variables + others)
  code = "func f(a, b missing.T) \{ log.Print(kv.Hash(``), {first}, {second}) }"
  count = trimmed("Hash", code).count("// placeholder")
  expect count == if first == second and variables.has(first) { 1 } else { 2 }
}

test "variables of a missing type that have one name each get a placeholder" {
  code = `func f(a missing.T) { if kv.Hash(a) > 0 { a := missing.Next(); panic(os.Getenv(a)) } }`
  expect trimmed("Hash", code).count("// placeholder") == 2
}

test "an argument of a go statement isn't said to run in the goroutine" {
  code = `func work(int); func f() { go work(kv.Hash("")) }`
  expect trimmed("Hash", code).lines()[0] == "Hash"
}

test "a step says defer or go just when the call waits, wherever the statement is" {
  keyword = each("defer", "go")
  (call, waits) = each(
    ("db.Scan(``)", true),
    ("func() \{ db.Scan(``) }()", true),
    ("func() \{ if db != nil \{ db.Scan(``) } }()", true),
    ("use(db.Scan(``))", false),
    ("log.Print(db.Scan(``))", false),
    ("func(*kv.Iterator) \{}(db.Scan(``))", false),
    ("later(db.Scan(``))()", false),
  )
  place = each("STATEMENT", "if db != nil \{ STATEMENT }", "for range 2 \{ STATEMENT }")
  body = "db, _ := kv.Open(``, nil); {place.replace("STATEMENT", "{keyword} {call}")}"
  code = "func use(any); func later(any) func(); func f() \{ {body} }"
  step = if waits { "{keyword} DB.Scan" } else { "DB.Scan" }
  expect trimmed("Open", code).lines()[0].split_text(", ").has(step)

  // A function literal becomes the example of a call that's inside it, so that call doesn't wait.
  if not call.starts_with("func() ") {
    expect trimmed("DB.Scan", code).lines()[0] == "Open, {step}"
  }
}

test "a preparing statement brings a check that overwrites its error, if that's read first" {
  (written, step) = each_overwrite()
  is_read = each(true, false)
  next = written.replace("OLD", if is_read { "err" } else { "other" })
  code = """
    func wrap(error) error
    func list(error) []error
    func f(other error) \{ db, err := kv.Open("", nil); {next}; db.Scan(""); log.Print(err) }
    """
  example = trimmed("DB.Scan", code)
  expect example.starts_with("Open, DB.Scan\n")
  expect example.contains("panic") == (is_read and step == "check error")
}

test "checks that each add to one error aren't all in every example" {
  check = `if err = join(err, db.Close()); err != nil { n++ }; `
  code = """
    func join(a, b error) error
    func f(db *kv.DB, n int) \{ err := db.Put("", nil); {check.repeat(9)} }
    """
  expect trimmed("DB.Put", code).count("if err") == 1
}
