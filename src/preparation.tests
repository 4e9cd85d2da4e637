// Which of the statements that prepare a call's arguments are shown.
import ./fixtures { trimmed }

test "what prepares the arguments is kept, and the rest isn't" {
  code = `
    func f(verbose bool) {
      path := os.Getenv("DB")
      log.Print(path)
      options := kv.Options{}
      if verbose { log.Print("opening") }
      options.Timeout = time.Second
      if verbose { kv.Open(path, &options) }
    }
    `
  expect trimmed("Open", code) == `
    Options{}, set Timeout, Open
    func example() {
      path := os.Getenv("DB")
      options := kv.Options{}
      options.Timeout = time.Second
      kv.Open(path, &options)
    }
    `
}

test "a value with a long or a private story is a placeholder" {
  story = each(
    `key := helper()`,
    `key := ""; if len(key) == 0 { key = "a" }`,
    `key := ""; for range 3 { key += "a" }`,
    `key := ""; key += "a"; key += "b"; key += "c"`,
    `var key string; for _, key = range []string{} {}`,
  )
  expect trimmed("Hash", "func helper() string; func f() \{ {story}; kv.Hash(key) }") == `
    Hash
    func example() {
      var key string // placeholder

      kv.Hash(key)
    }
    `
}

test "only the value that reaches the call is shown" {
  code =
    `func f(a bool) { key := "old"; key = "new"; if a { key = "other" } else { kv.Hash(key) } }`
  expect trimmed("Hash", code).ends_with("placeholder\n\n  key = \"new\"\n  kv.Hash(key)\n}")
}

test "a loop that the library drives is kept" {
  code = `
    func f(db *kv.DB, prefixes []string) {
      for _, prefix := range prefixes {
        it := db.Scan(prefix)
        for it.Next() { log.Print("next"); log.Print(it.Key()) }
      }
    }
    `
  expect trimmed("Iterator.Key", code) == `
    DB.Scan, Iterator.Next, Iterator.Key
    func example() {
      var db *kv.DB     // placeholder
      var prefix string // placeholder

      it := db.Scan(prefix)
      for it.Next() {
        // ...
        log.Print(it.Key())
      }
    }
    `
}

test "a repeated step is shown once" {
  code = `func f() { var b kv.Batch; b.Delete("a"); b.Delete("b"); b.Delete("c"); b.Commit() }`
  expect trimmed("Batch.Commit", code) == `
    Batch.Delete, Batch.Commit
    func example() {
      var b kv.Batch
      // ...
      b.Delete("c")
      b.Commit()
    }
    `
}

test "a value whose type is private is always defined" {
  code = `func seed() int; func f() { t := kv.NewToken(seed()); u := t; kv.Redeem(u) }`
  expect trimmed("Redeem", code).ends_with("t := kv.NewToken(seed())\n  u := t\n  kv.Redeem(u)\n}")
}

test "a test that comes before the call can prepare it" {
  code = `func f(it *kv.Iterator) { if !it.Next() { return }; if it != nil {}; it.Key() }`
  expect trimmed("Iterator.Key", code).starts_with("Iterator.Next, Iterator.Key\n")
}

test "a buffer isn't shown as empty when it's been filled" {
  code = `func f() { buffer := make([]byte, 9); copy(buffer[1:], "abc"); kv.Encode(buffer) }`
  expect trimmed("Encode", code).contains("9)\n  copy(buffer[1:], \"abc\")\n  kv.Encode(buffer)")
}
