// Tests of whole kinds of error handling, each against a plain statement of what's right.
import ./fixtures { trimmed }

const helpers = `
  type holder struct{ err error }
  func use(...any)
  func wrap(...any) error
  func isBad(...any) bool
  `

// Returns the steps and the example of the last call of `name` in these statements.
fn example_of(name: Str, statements: Str) -> Text {
  parameters = "db *kv.DB, s *holder, ok bool, all []error"
  trimmed(name, "{helpers}\nfunc f({parameters}) (last error) \{\n{statements}\nreturn nil\n}")
}

fn steps_of(name: Str, statements: Str) -> Text { example_of(name, statements).lines()[0] }

test "of two calls in one assignment, each has the steps of its own error alone" {
  (own, other) = each(("_", "b"), ("a", "b"), ("a", "_"), ("s.err", "b"), ("a", "s.err"))
  (targets, values) = each(
    ("{own}, {other}", `db.Close(), os.Remove("")`),
    ("{other}, {own}", `os.Remove(""), (db.Close())`),
  )
  assignment = if "{own}{other}".contains(".") {
    "var a, b error; {targets} = {values}"
  } else {
    each(
      "var a, b error; {targets} = {values}",
      "{targets} := {values}",
      "var {targets} = {values}",
    )
  }

  (use, step) = each(
    (`if ERROR != nil { panic("") }`, "check error"),
    (`return ERROR`, "return error"),
    (`use(ERROR)`, "pass error on"),
  )
  used = each([own, other].filter(name => name != "_"))
  expect steps_of("DB.Close", "{assignment}; {use.replace("ERROR", used)}")
    == if used == own { "DB.Close, {step}" } else { "DB.Close" }
}

test "a header that drops the call's error and checks another's has no step" {
  header =
    each(`_, err := db.Close(), os.Remove("")`, `err, _ := os.Remove(""), db.Close()`, `db.Close()`)
  check = each(`if HEADER; err != nil { panic("") }`, `switch HEADER; err { case nil: panic("") }`)
  expect steps_of("DB.Close", "err := wrap(); {check.replace("HEADER", header)}") == "DB.Close"
}
