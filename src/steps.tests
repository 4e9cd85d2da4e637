// Tests of whole kinds of error handling, each against a plain statement of what's right.
import ./fixtures { example_of, outline_of, steps_of }
import ./golang { Checker }
import ./usage

// What can come after a call. Each has its own number in place of #. `first` is its step if it's
// the first to read the error, and `later` its step if it isn't. Some end the error's story.
table Next   | code: Str                                         | first: Str?     | later: Str?    | ends: Bool {
  unrelated  | `if ok { use(#); use() }`                         | none            | none           | false
  logged     | `use(err, #)`                                     | "pass error on" | none           | false
  compared   | `if err == io.EOF { return wrap(err, #) }`        | "check error"   | "check error"  | false
  cleared    | `if isBad(err, #) { err = nil }`                  | "check error"   | "check error"  | false
  cased      | `switch { case ok: case isBad(err, #): }`         | "check error"   | "check error"  | false
  switched   | `switch use(#); err { case io.EOF: return err }`  | "check error"   | "check error"  | false
  returned   | `if ok { return wrap(err, #) }`                   | "return error"  | "return error" | false
  left       | `if ok { err = wrap(#); return err }`             | none            | none           | false
  checked    | `if err != nil { return wrap(err, #) }`           | "check error"   | "check error"  | true
  nil_case   | `switch { case nil == err: case ok: }; _ = # + 0` | "check error"   | "check error"  | true
  nil_switch | `switch use(#); err { case nil: }`                | "check error"   | "check error"  | true
  rechecked  | `if err = wrap(err, #); ok {}`                    | "check error"   | "check error"  | true
  wrapped    | `err = wrap(err, #)`                              | "pass error on" | none           | true
  retried    | `if isBad(err, #) { err = wrap() }`               | "check error"   | "check error"  | true
  replaced   | `err = wrap(#)`                                   | none            | none           | true
  maybe      | `if ok { err = wrap(#) }`                         | none            | none           | true
}

fn expect_followed(call: Str, first_steps: [Text], sequence: [Next]) {
  statements = List.filled_by(sequence.size, at => sequence[at].code.replace("#", "{at}.0"))
  example = example_of("DB.Close", "{call}; {statements.join("; ")}")
  var steps = copy first_steps
  for at, next in sequence {
    if (if steps.is_empty() { next.first } else { next.later }) is some(step) {
      steps.push_unique(step)
      expect example.contains(if next == :nil_case { "case nil == err:" } else { "{at}.0" })
    }

    if next.ends { break }
  }

  expect example.lines()[0] == (["DB.Close"] + steps).join(", ")
}

test "each check and return of an error is shown, and has its step" (sequence: List<Next>) {
  expect_followed(`err := db.Close()`, [], sequence)
}

test "so does each of any two, even if the call's own header reads the error first" {
  sequence = [each(Next.all), each(Next.all)]
  expect_followed(`err := db.Close()`, [], sequence)
  expect_followed(`var err error; if err = db.Close(); isBad(err) {}`, ["check error"], sequence)
}

test "a statement that can't run after the call doesn't handle its error" {
  (exit, is_reached) = each(
    (`return nil`, false),
    (`continue`, false),
    (`panic("")`, false),
    (`use()`, true),
    (`if ok { break }; return nil`, true),
  )
  statements = "var err error; for \{ switch \{ default: err = db.Close(); {exit} }; return err }"
  expect steps_of("DB.Close", statements).contains("return error") == is_reached
}

test "an error is followed even if a missing package leaves its variable's type unknown" {
  (statements, steps) = each(
    (`var err missing.Error; err = db.Close(); log.Print(err)`, "DB.Close, pass error on"),
    (
      `err := missing.Do(); err = db.Close(); switch { case err != nil: }; err = &os.File{}`,
      "DB.Close, check error",
    ),
    (`undefined = db.Close(); if missing.Ready() {}`, "DB.Close, pass error on"),
  )
  var checker = Checker.new()
  function = outline_of(edit checker, "func f(db *kv.DB) \{ {statements} }")
  expect usage.usages_in("app", function, [], Map())[0].steps.join(", ") == steps
}

test "an example says nothing of what it leaves out that isn't the error's handling" {
  statements = each(
    `if err != nil { missing.Count(); log.Print(err); return err }`,
    `if err != nil { return err } else { missing.Done() }`,
    `if err == nil { missing.Done() } else { return err }`,
    `switch { case err == nil: return missing.Done() }`,
    `if err != nil { return err }; return missing.Wrap(err)`,
    `if err != nil { use(); use() }`,
    `if err != nil { err = wrap(); missing.Log(err); return err }`,
    `log.Print(err); missing.Log(err)`,
    `err = missing.Do(); missing.Check(err)`,
  )
  expect not example_of("DB.Close", "err := db.Close(); {statements}").contains("handles")
}
