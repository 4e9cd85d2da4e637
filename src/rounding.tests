// The error checks that come with an example's other statements.
import ./fixtures { each_overwrite, trimmed }

test "a preparing statement brings its error check, which isn't a step" {
  code = `func f() { db, err := kv.Open("", nil); if err != nil { log.Fatal(err) }; db.Scan("") }`
  expect trimmed("DB.Scan", code) == `
    Open, DB.Scan
    func example() {
      db, err := kv.Open("", nil)
      if err != nil {
        log.Fatal(err)
      }
      db.Scan("")
    }
    `
}

test "a preparing statement brings a check that overwrites its error, if that's read first" {
  (written, step) = each_overwrite()
  is_read = each(true, false)
  next = written.replace("OLD", if is_read { "err" } else { "other" })
  code = """
    func wrap(error) error
    func list(error) []error
    func f(other error) \{ db, err := kv.Open("", nil); {next}; db.Scan(""); log.Print(err) }
    """
  example = trimmed("DB.Scan", code)
  expect example.starts_with("Open, DB.Scan\n")
  expect example.contains("panic") == (is_read and step == "check error")
}

test "checks that each add to one error aren't all in every example" {
  check = `if err = join(err, db.Close()); err != nil { n++ }; `
  code = """
    func join(a, b error) error
    func f(db *kv.DB, n int) \{ err := db.Put("", nil); {check.repeat(9)} }
    """
  expect trimmed("DB.Put", code).count("if err") == 1
}
