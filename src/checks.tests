// No example shows one call's error check as another's.
import ./fixtures { outline_of }
import ./golang { Checker }
import ./partners
import ./usage

// Each line that sets or checks err has its own number in place of #, to be traced by.
table Form    | code: Str {
  set         | `err = os.Chmod("", #)`
  declare     | `n#, err := fmt.Println(#)`
  put         | `err = db.Put("#", nil)`
  missing     | `err = missing.Do(#)`
  maybe       | "if n > 0 \{\nerr = os.Chmod(``, #)\n}"
  header      | "if err = os.Chmod(``, #); n > 0 \{\nreturn nil\n}"
  check       | "if err != nil && n == # \{\nreturn err\n}"
  check_close | "if err != nil && n == # \{\ndb.Close()\nreturn err\n}"
  check_scan  | "switch \{\ncase err != nil && n == #:\ndb.Scan(``)\n}"
  check_call  | "if err != nil && n == # && db.Close() != nil \{\nreturn err\n}"
  close       | `db.Close()`
  get         | `db.Get("")`
}

// Returns each check's line, with the last line above it that sets err.
fn setters_in(code: Str) -> Map<Text, Text> {
  var setters = Map<Text, Text>(), setter: Text? = none
  for line in code.lines() {
    text = line.trim()
    if text.contains("err != nil") and setter is some(last) { setters[text] = last }
    if text.contains("err = ") or text.contains("err := ") { setter = text }
  }

  setters
}

fn expect_own_checks(forms: [Form]) {
  var code = "func f(n int) error \{\ndb, err := kv.Open(``, nil)\n"
  for at, form in forms { code.add("{form.code.replace("#", "{at}")}\n") }
  code.add("return nil\n}")

  var checker = Checker.new()
  function = outline_of(edit checker, code)
  source = setters_in(code)
  all_partners = partners.choose(partners.sightings_in("app", function))
  for call in usage.usages_in("app", function, [], all_partners) {
    draft = call.draft else panic("each call here has an example: {code}")
    example = checker.format(draft.source, "app", [])
    for check, setter in setters_in(example) { expect source[check] == setter }
  }
}

test "each check in an example reads the error that it does in the source" (forms: List<Form>) {
  expect_own_checks(forms)
}

test "so does each in any two statements after a call of one of the library's methods" {
  expect_own_checks([:get, each(Form.all), each(Form.all)])
}
