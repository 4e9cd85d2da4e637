// Tests of whole kinds of error handling, each against a plain statement of what's right.
import server/scenarios { run_command, write_file }
import ./fixtures { outline_of, trimmed, with_code }
import ./golang { Checker }
import ./usage

const helpers = `
  type holder struct{ err error }
  func use(...any)
  func wrap(...any) error
  func isBad(...any) bool
  `

// Returns the steps and the example of the last call of `name` in these statements.
fn example_of(name: Str, statements: Str) -> Text {
  parameters = "db *kv.DB, s *holder, ok bool, all []error"
  trimmed(name, "{helpers}\nfunc f({parameters}) (last error) \{\n{statements}\nreturn nil\n}")
}

fn steps_of(name: Str, statements: Str) -> Text { example_of(name, statements).lines()[0] }

test "of two calls in one assignment, each has the steps of its own error alone" {
  (own, other) = each(("_", "b"), ("a", "b"), ("a", "_"), ("s.err", "b"), ("a", "s.err"))
  (targets, values) = each(
    ("{own}, {other}", `db.Close(), os.Remove("")`),
    ("{other}, {own}", `os.Remove(""), (db.Close())`),
  )
  assignment = if "{own}{other}".contains(".") {
    "var a, b error; {targets} = {values}"
  } else {
    each(
      "var a, b error; {targets} = {values}",
      "{targets} := {values}",
      "var {targets} = {values}",
    )
  }

  (use, step) = each(
    (`if ERROR != nil { panic("") }`, "check error"),
    (`return ERROR`, "return error"),
    (`use(ERROR)`, "pass error on"),
  )
  used = each([own, other].filter(name => name != "_"))
  expect steps_of("DB.Close", "{assignment}; {use.replace("ERROR", used)}")
    == if used == own { "DB.Close, {step}" } else { "DB.Close" }
}

test "a header that drops the call's error and checks another's has no step" {
  header =
    each(`_, err := db.Close(), os.Remove("")`, `err, _ := os.Remove(""), db.Close()`, `db.Close()`)
  check = each(`if HEADER; err != nil { panic("") }`, `switch HEADER; err { case nil: panic("") }`)
  expect steps_of("DB.Close", "err := wrap(); {check.replace("HEADER", header)}") == "DB.Close"
}

// A statement that does something with ERROR, and the step that the notes give that.
fn each_use() -> (Text, Text) {
  (statement, step) = each(
    (`log.Fatal(VALUE)`, "pass error on"),
    (`use(VALUE)`, "pass error on"),
    (`defer log.Print(VALUE)`, "pass error on"),
    (`all = append(all, VALUE)`, "pass error on"),
    (`_ = holder{err: VALUE}`, "pass error on"),
    (`all[0] = VALUE`, "pass error on"),
    (`make(chan error, 1) <- VALUE`, "pass error on"),
    (`use(VALUE.Error())`, "pass error on"),
    (`if errors.Is(VALUE, os.ErrClosed) { panic("") }`, "check error"),
    (`switch { case isBad(VALUE): panic("") }`, "check error"),
    (`switch VALUE { case io.EOF: panic("") }`, "check error"),
    (`ok = errors.Is(VALUE, io.EOF)`, "check error"),
    (`return VALUE`, "return error"),
    (`for isBad(VALUE) { panic("") }`, "loop"),
  )
  value = each("ERROR", "errors.Join(nil, ERROR)", "wrap(ERROR)", `fmt.Errorf("%w", wrap(ERROR))`)
  (statement.replace("VALUE", value), step)
}

test "an error has one step, whether or not it's first put in a variable" {
  (statement, step) = each_use()
  (call, name, steps) = each(
    (`db.Close()`, "DB.Close", "DB.Close"),
    (`db.Put("", kv.Encode(0))`, "Encode", "Encode, DB.Put"),
  )
  expect steps_of(name, "err := {call}; {statement.replace("ERROR", "err")}") == "{steps}, {step}"
  expect steps_of(name, statement.replace("ERROR", call)) == "{steps}, {step}"
}

test "an error that's wrapped is passed on, and the check is the wrapper's" {
  wrapper = each("wrap", "errors.Join")
  statements = each("e := db.Close(); err := WRAP(e)", "err := WRAP(db.Close())")
  example =
    example_of("DB.Close", "{statements.replace("WRAP", wrapper)}; if err != nil \{ panic(0) }")
  expect example.starts_with("DB.Close, pass error on\n") and example.contains("panic")
}

test "a result that isn't an error gets no step from the function that it's given to" {
  (statement, _) = each_use()
  value = `fmt.Errorf("%d", kv.Hash(""))`
  expect steps_of("Hash", statement.replace("ERROR", value)) == "Hash"
}

// What can come after a call. Each has its own number in place of #. `first` is its step if it's
// the first to read the error, and `later` its step if it isn't. Some end the error's story.
table Next   | code: Str                                         | first: Str?     | later: Str?    | ends: Bool {
  unrelated  | `if ok { use(#); use() }`                         | none            | none           | false
  logged     | `use(err, #)`                                     | "pass error on" | none           | false
  compared   | `if err == io.EOF { return wrap(err, #) }`        | "check error"   | "check error"  | false
  cleared    | `if isBad(err, #) { err = nil }`                  | "check error"   | "check error"  | false
  cased      | `switch { case ok: case isBad(err, #): }`         | "check error"   | "check error"  | false
  switched   | `switch use(#); err { case io.EOF: return err }`  | "check error"   | "check error"  | false
  returned   | `if ok { return wrap(err, #) }`                   | "return error"  | "return error" | false
  left       | `if ok { err = wrap(#); return err }`             | none            | none           | false
  checked    | `if err != nil { return wrap(err, #) }`           | "check error"   | "check error"  | true
  nil_case   | `switch { case nil == err: case ok: }; _ = # + 0` | "check error"   | "check error"  | true
  nil_switch | `switch use(#); err { case nil: }`                | "check error"   | "check error"  | true
  rechecked  | `if err = wrap(err, #); ok {}`                    | "check error"   | "check error"  | true
  wrapped    | `err = wrap(err, #)`                              | "pass error on" | none           | true
  retried    | `if isBad(err, #) { err = wrap() }`               | "check error"   | "check error"  | true
  replaced   | `err = wrap(#)`                                   | none            | none           | true
  maybe      | `if ok { err = wrap(#) }`                         | none            | none           | true
}

fn expect_followed(call: Str, first_steps: [Text], sequence: [Next]) {
  statements = List.filled_by(sequence.size, at => sequence[at].code.replace("#", "{at}.0"))
  example = example_of("DB.Close", "{call}; {statements.join("; ")}")
  var steps = copy first_steps
  for at, next in sequence {
    if (if steps.is_empty() { next.first } else { next.later }) is some(step) {
      steps.push_unique(step)
      expect example.contains(if next == :nil_case { "case nil == err:" } else { "{at}.0" })
    }

    if next.ends { break }
  }

  expect example.lines()[0] == (["DB.Close"] + steps).join(", ")
}

test "each check and return of an error is shown, and has its step" (sequence: List<Next>) {
  expect_followed(`err := db.Close()`, [], sequence)
}

test "so does each of any two, even if the call's own header reads the error first" {
  sequence = [each(Next.all), each(Next.all)]
  expect_followed(`err := db.Close()`, [], sequence)
  expect_followed(`var err error; if err = db.Close(); isBad(err) {}`, ["check error"], sequence)
}

test "a statement that can't run after the call doesn't handle its error" {
  (exit, is_reached) = each(
    (`return nil`, false),
    (`continue`, false),
    (`panic("")`, false),
    (`use()`, true),
    (`if ok { break }; return nil`, true),
  )
  statements = "var err error; for \{ switch \{ default: err = db.Close(); {exit} }; return err }"
  expect steps_of("DB.Close", statements).contains("return error") == is_reached
}

const errs = `
  package errs
  type Fault struct{ Cause error }
  func Wrap(...any) error
  func Failed(error) bool
  func Code(error) int
  func Check(error)
  func Open() (int, error)
  `

// Expects the steps of DB.Close to be the same with and without errs, and its example to own up to
// what it can't show.
fn expect_same_without_errs(statements: Str) {
  code = """
    package a
    import ("errors"; "example.com/kv"; "errs"; "fmt"; "io"; "log"; "os")
    {helpers}
    func f(db *kv.DB, s *holder, ok bool, all []error) error \{ {statements}; return nil }
    """
  with_code([("a/a.go", code)], () => {
    missing = run_command("code -l example.com/kv -f DB.Close").stdout
    write_file("code/errs/errs.go", errs)
    present = run_command("code -l example.com/kv -f DB.Close").stdout
    steps = present.lines().filter(line => line.starts_with("Steps: DB.Close → "))
    expect steps.size == 1 and missing.lines().has(steps[0])
    expect not present.contains("handles the error")
    expect missing.contains("// The source handles the error") or missing.contains("No call in")
  })
}

test "an error that's wrapped has the same step without the package that wraps it" with scenarios {
  (statement, _) = each_use()
  (before, error) = each(("err := db.Close();", "err"), ("", "db.Close()"))
  expect_same_without_errs(before + statement.replace("ERROR", "errs.Wrap({error})"))
}

test "so has one that's handled in any other way, first or later" with scenarios {
  call = each(
    `err := db.Close()`,
    `err := db.Close(); if err == io.EOF { return nil }`,
    `_, err := errs.Open(); err = db.Close(); log.Print(err)`,
  )
  handling = each(
    `if errs.Failed(err) { return nil }`,
    `if err = errs.Wrap(err); err != nil { return err }`,
    `if err = fmt.Errorf("%w", errs.Wrap(err)); err != nil { return err }`,
    `if err != nil && errors.Is(errs.Wrap(err), io.EOF) { return err }`,
    `if errs.Failed(nil) { if err != nil { return err } }`,
    `if err != nil { return errs.Wrap(err) }`,
    `if err != nil { return errs.Wrap() }`,
    `if err != nil { errs.Check(err); return nil }`,
    `if err != nil { log.Print(err); return errs.Wrap(err) }`,
    `if err != nil { log.Fatal(errs.Wrap(err)) }`,
    `if err != nil { errs.Check(nil) }`,
    `if err == nil { use() } else { return errs.Wrap() }`,
    `switch { case errs.Failed(err): return nil }`,
    `switch { case errs.Code(err) == 1: return nil }`,
    `switch { case err != nil: return errs.Wrap() }`,
    `switch err { case errs.Wrap(): return nil }`,
    `ok = errs.Failed(err)`,
    `var failed bool = errs.Failed(err)`,
    `failed := errs.Failed(err); if failed { return nil }`,
    `use(!errs.Failed(err))`,
    `func(bool) {}(errs.Failed(err))`,
    `_ = struct{ failed bool }{failed: errs.Failed(err)}`,
    `_ = func() bool { return errs.Failed(err) }`,
    `return errs.Wrap(errs.Fault{Cause: err})`,
    `return fmt.Errorf("%v", errs.Fault{Cause: err})`,
  )
  expect_same_without_errs("{call}; {handling}")
}

test "an error is followed even if a missing package leaves its variable's type unknown" {
  (statements, steps) = each(
    (`var err missing.Error; err = db.Close(); log.Print(err)`, "DB.Close, pass error on"),
    (
      `err := missing.Do(); err = db.Close(); switch { case err != nil: }; err = &os.File{}`,
      "DB.Close, check error",
    ),
    (`undefined = db.Close(); if missing.Ready() {}`, "DB.Close, pass error on"),
  )
  var checker = Checker.new()
  function = outline_of(edit checker, "func f(db *kv.DB) \{ {statements} }")
  expect usage.usages_in("app", function, [], Map())[0].steps.join(", ") == steps
}

test "an example says nothing of what it leaves out that isn't the error's handling" {
  statements = each(
    `if err != nil { missing.Count(); log.Print(err); return err }`,
    `if err != nil { return err } else { missing.Done() }`,
    `if err == nil { missing.Done() } else { return err }`,
    `switch { case err == nil: return missing.Done() }`,
    `if err != nil { return err }; return missing.Wrap(err)`,
    `if err != nil { use(); use() }`,
    `if err != nil { err = wrap(); missing.Log(err); return err }`,
    `log.Print(err); missing.Log(err)`,
    `err = missing.Do(); missing.Check(err)`,
  )
  expect not example_of("DB.Close", "err := db.Close(); {statements}").contains("handles")
}
