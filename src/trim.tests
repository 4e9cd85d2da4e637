// What stays around a call, and when its step says defer or go.
import ./fixtures { trimmed }

test "a function literal is kept if the library calls it, and otherwise becomes the example" {
  called = `func f(db *kv.DB) { db.Update(func(b *kv.Batch) error { b.Delete(""); return nil }) }`
  expect trimmed("Batch.Delete", called).starts_with("DB.Update, Batch.Delete\n")

  spawned = `func f() error { b := &kv.Batch{}; go func() { b.Delete("") }(); return nil }`
  expect trimmed("Batch.Delete", spawned) == `
    Batch.Delete
    func example() {
      var b *kv.Batch // placeholder

      b.Delete("")
    }
    `
}

test "a long literal is cut down to the call" {
  code = `var sizes = []int{1, 2, kv.Hash("a"), kv.Hash("b"), 5}`
  expect trimmed("Hash", code).contains("[]int\{\n    // ...\n    kv.Hash(\"b\"),\n    // ...\n  }")
}

test "a continue keeps its loop, and a jump to a label is left out" {
  code = `
    func f(db *kv.DB) {
    outer:
      for range 2 {
        for range 3 {
          if db.Close() != nil { continue } else { break outer }
        }
      }
    }
    `
  expect trimmed("DB.Close", code).ends_with(`
      for range 3 {
        if db.Close() != nil {
          continue
        } else {
          // ...
        }
      }
    }
    `)
}

test "an argument of a go statement isn't said to run in the goroutine" {
  code = `func work(int); func f() { go work(kv.Hash("")) }`
  expect trimmed("Hash", code).lines()[0] == "Hash"
}

test "a step says defer or go just when the call waits, wherever the statement is" {
  keyword = each("defer", "go")
  (call, waits) = each(
    ("db.Scan(``)", true),
    ("func() \{ db.Scan(``) }()", true),
    ("func() \{ if db != nil \{ db.Scan(``) } }()", true),
    ("use(db.Scan(``))", false),
    ("log.Print(db.Scan(``))", false),
    ("func(*kv.Iterator) \{}(db.Scan(``))", false),
    ("later(db.Scan(``))()", false),
  )
  place = each("STATEMENT", "if db != nil \{ STATEMENT }", "for range 2 \{ STATEMENT }")
  body = "db, _ := kv.Open(``, nil); {place.replace("STATEMENT", "{keyword} {call}")}"
  code = "func use(any); func later(any) func(); func f() \{ {body} }"
  step = if waits { "{keyword} DB.Scan" } else { "DB.Scan" }
  expect trimmed("Open", code).lines()[0].split_text(", ").has(step)

  // A function literal becomes the example of a call that's inside it, so that call doesn't wait.
  if not call.starts_with("func() ") {
    expect trimmed("DB.Scan", code).lines()[0] == "Open, {step}"
  }
}
