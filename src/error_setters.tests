// No example shows one call's error check as another's.
import server/scenarios
import ./fixtures { outline_of, put_example }
import ./golang { Checker }
import ./partners
import ./report_fixtures { expect_report, heading, lone_call, style }
import ./usage

test "a later check is shown with the statement that set its error" with scenarios {
  a = `
    package a

    import (
      "example.com/kv"
      "os"
    )

    func F() (*kv.DB, error) {
      db, err := kv.Open("p")
      if err != nil {
        return nil, err
      }
      err = os.Chmod("p", 0o600)
      if err != nil {
        db.Close()
        return nil, err
      }
      return db, nil
    }
    `
  b = `
    package b

    import (
      "example.com/kv"
      "os"
    )

    func F(db *kv.DB) error {
      _, err := db.Put("k"), os.Remove("x")
      if err != nil {
        return err
      }
      return nil
    }
    `
  c = `
    package c

    import "example.com/kv"

    func F(db *kv.DB) {
      db.Put("k")
    }
    `
  first = `
    import "example.com/kv"

    func example() {
      var db *kv.DB // placeholder

      db.Put("k")
    }
    `
  second = `
    import (
      "example.com/kv"
      "os"
    )

    func example() (*kv.DB, error) {
      db, err := kv.Open("p")
      if err != nil {
        return nil, err
      }
      err = os.Chmod("p", 0o600)
      if err != nil {
        db.Close()
        return nil, err
      }
      return nil, nil
    }
    `
  expected = heading("DB.Put", "2 calls in 2 packages.")
    + style("Style 1: 2 of 2 packages (100%)", "DB.Put", "c/c.go:6", first)
    + heading("Open", "1 call in 1 package.")
    + style("Style 1: 1 of 1 package (100%)", "Open → check error → DB.Close", "a/a.go:9", second)
  expect_report([a, b, c], "-f Open -f DB.Put", expected)
}

test "of a run of conditional setters, only the first and the last are shown" with scenarios {
  a = `
    package a

    import (
      "example.com/kv"
      "os"
    )

    func F(db *kv.DB) error {
      err := db.Put("k")
      if err == nil {
        err = os.Remove("w")
      }
      if err == nil {
        err = os.Remove("x")
      }
      if err == nil {
        err = os.Remove("y")
      }
      if err == nil {
        err = os.Remove("z")
      }
      if err != nil {
        db.Close()
        return err
      }
      return nil
    }
    `
  example = `
    import (
      "example.com/kv"
      "os"
    )

    func example() error {
      var db *kv.DB // placeholder

      err := db.Put("k")
      if err == nil {
        err = os.Remove("w")
      }
      if err == nil {
        err = os.Remove("z")
      }
      if err != nil {
        db.Close()
        return err
      }
      return nil
    }
    `
  steps = "DB.Put → check error → DB.Close"
  expected =
    lone_call("DB.Put", steps, "a/a.go:9", example, "Often followed by DB.Close (1 package).")
  expect_report([a], "-f DB.Put", expected)
}

test "a later check comes with what can have set its error, and with no more" {
  (setters, shown) = each(
    (`err = use(1); err = use(2)`, `err = use(2)`),
    (`err = use(1); if ok { err = use(2) }`, `err = use(1) if ok { err = use(2) }`),
    (`err = use(1); if ok { err = use(2); return nil }`, `err = use(1)`),
    (`err = use(1); err = use(err, 2); err = use(err, 3)`, `err = use(1) err = use(err, 3)`),
    (
      "err = use(1)" + `; if err == nil { err = use(2) }`.repeat(9),
      "err = use(1)" + ` if err == nil { err = use(2) }`.repeat(2),
    ),
    (
      `err = use(1); for { err = use(2); if ok { break }; return nil }`,
      `err = use(1) for { err = use(2) // ... return nil }`,
    ),
  )
  expect put_example("err = db.PUT; {setters}; if err != nil \{ db.Close() }")
    == "DB.Put, DB.Close: err = db.PUT {shown} if err != nil \{ db.Close() }"
}

test "a check whose setter can't be shown is left out, and the next call is taken" {
  setter = each(`err = missing.Do()`, `err = use(token)`, `if missing.Ready() { err = use() }`)
  statements = "db.PUT; {setter}; if err != nil \{ db.Close() }"
  expect put_example(statements) == "DB.Put: db.PUT"
  expect put_example("{statements}; if ok \{ db.Close() }")
    == "DB.Put, DB.Close: db.PUT if ok \{ db.Close() }"
}

test "a deferred check needs no setter, and nor does one of a parameter or a placeholder" {
  expect put_example(`db.PUT; err = use(); defer func() { if err != nil { db.Close() } }()`)
    == "DB.Put, defer DB.Close: db.PUT defer func() \{ if err != nil \{ db.Close() } }()"
  expect put_example(`use(func(err error) { db.PUT; if err != nil { db.Close() } })`)
    == "DB.Put, DB.Close: db.PUT if err != nil \{ db.Close() }"
  expect put_example(`err = use(); if err == nil && db.PUT == nil {}`)
    == "DB.Put, check error: if err == nil && db.PUT == nil \{ }"
}

test "a setter's call on the receiver's later value comes with the assignment" {
  expect put_example(
    `v, _ := db.Get(""); db = other; err = db.Close(); if err != nil { kv.Encode(v) }`,
    "DB.Get",
  ).contains("db = other err = db.Close() if err != nil")
}

test "a check that also overwrites its error still comes with the link before it" {
  link = `if err == nil { err = use(2) }`
  check = `if err != nil { db.Close(); err = use(err) }`
  expect put_example("err = db.PUT; if err != nil \{ return err }; {link}; {check}").contains(link)
}

// Each line that sets or checks err has its own number in place of #, to be traced by.
table Form    | code: Str {
  set         | `err = os.Chmod("", #)`
  declare     | `n#, err := fmt.Println(#)`
  put         | `err = db.Put("#", nil)`
  missing     | `err = missing.Do(#)`
  maybe       | "if n > 0 \{\nerr = os.Chmod(``, #)\n}"
  header      | "if err = os.Chmod(``, #); n > 0 \{\nreturn nil\n}"
  check       | "if err != nil && n == # \{\nreturn err\n}"
  check_close | "if err != nil && n == # \{\ndb.Close()\nreturn err\n}"
  check_scan  | "switch \{\ncase err != nil && n == #:\ndb.Scan(``)\n}"
  check_call  | "if err != nil && n == # && db.Close() != nil \{\nreturn err\n}"
  close       | `db.Close()`
  get         | `db.Get("")`
}

// Returns each check's line, with the last line above it that sets err.
fn setters_in(code: Str) -> Map<Text, Text> {
  var setters = Map<Text, Text>(), setter: Text? = none
  for line in code.lines() {
    text = line.trim()
    if text.contains("err != nil") and setter is some(last) { setters[text] = last }
    if text.contains("err = ") or text.contains("err := ") { setter = text }
  }

  setters
}

fn expect_own_checks(forms: [Form]) {
  var code = "func f(n int) error \{\ndb, err := kv.Open(``, nil)\n"
  for at, form in forms { code.add("{form.code.replace("#", "{at}")}\n") }
  code.add("return nil\n}")

  var checker = Checker.new()
  function = outline_of(edit checker, code)
  source = setters_in(code)
  all_partners = partners.choose(partners.sightings_in("app", function))
  for call in usage.usages_in("app", function, [], all_partners) {
    draft = call.draft else panic("each call here has an example: {code}")
    example = checker.format(draft.source, "app", [])
    for check, setter in setters_in(example) { expect source[check] == setter }
  }
}

test "each check in an example reads the error that it does in the source" (forms: List<Form>) {
  expect_own_checks(forms)
}

test "so does each in any two statements after a call of one of the library's methods" {
  expect_own_checks([:get, each(Form.all), each(Form.all)])
}
