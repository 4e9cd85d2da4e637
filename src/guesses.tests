// A value from a package that's missing gets a placeholder with a guessed type.
import server/scenarios { run_command, write_file }
import ./fixtures { trimmed, with_code }
import ./report_fixtures { lone_call, title, with_callers }

test "an argument from a missing package is a guessed placeholder, with a warning" with scenarios {
  a = `
    package a

    import (
      "example.com/config"
      "example.com/kv"
    )

    func F() int {
      return kv.Hash(config.Name())
    }
    `
  example = `
    import "example.com/kv"

    func example() int {
      var key string // placeholder (guessed type)

      return kv.Hash(key)
    }
    `
  with_callers([a], [], () => {
    result = run_command("code --library example.com/kv")
    expect result.stdout.replace("\t", "  ")
      == title + lone_call("Hash", "Hash", "a/a.go:9", example)
    expect result.exit_code == 0 and result.stderr.contains("example.com/config")
  })
}

test "a value from a missing package takes its type from how it's used" {
  code = `
    func f(db *kv.DB, request *missing.Request) error {
      key, err := missing.Key()
      if err != nil { return err }
      err = db.Put(key, request.Body())
      if err != nil { missing.Count(); log.Print(err); return err }
      return nil
    }
    `
  expect trimmed("DB.Put", code) == `
    DB.Put, check error
    func example() error {
      var err error    // placeholder (guessed type)
      var db *kv.DB    // placeholder
      var key string   // placeholder (guessed type)
      var value []byte // placeholder (guessed type)

      err = db.Put(key, value)
      if err != nil {
        // ...
        log.Print(err)
        return err
      }
      return nil
    }
    `
}

test "an err that a missing package set first can be declared again" {
  code =
    `func f() { x, err := missing.F(); db, err := kv.Open(x, nil); if err != nil { panic(err) } }`
  expect trimmed("Open", code).starts_with("Open, check error\n")
  expect trimmed("Open", code)
    .contains("var x string // placeholder (guessed type)\n\n  db, err := kv.Open(x, nil)")
}

test "two values from a missing package aren't shown as one" {
  code = `func f() { log.Print(kv.Hash(""), missing.Point{1, 2}, missing.Point{3, 4}) }`
  expect trimmed("Hash", code).contains(`log.Print(kv.Hash(""), v, v2)`)
}

test "values from a missing package share a placeholder only if they're one variable" {
  variables: List<Text> = ["a", "b", "a.Size", "b.Size", "missing.Default"]
  others: List<Text> = [
    "missing.Point\{1}",
    "missing.Point\{2}",
    "missing.Next()",
    "<-a",
    "func(missing.T) \{ f(a, b) }",
  ]
  first = each(variables + others)
  second = each(variables + others)
  code = "func f(a, b missing.T) \{ log.Print(kv.Hash(``), {first}, {second}) }"
  count = trimmed("Hash", code).count("// placeholder")
  expect count == if first == second and variables.has(first) { 1 } else { 2 }
}

test "variables of a missing type that have one name each get a placeholder" {
  code = `func f(a missing.T) { if kv.Hash(a) > 0 { a := missing.Next(); panic(os.Getenv(a)) } }`
  expect trimmed("Hash", code).count("// placeholder") == 2
}

// Returns the words of each line that declares a placeholder and has no more to say about it.
fn plain_placeholders(report: Str) -> List<Text> {
  report.lines()
    .filter(line => line.ends_with("// placeholder"))
    .map(line => line.words().list().join(" "))
}

test "a missing package changes no placeholder's type without saying so" with scenarios {
  written = each("geo.Thing", "*geo.Point", "[]geo.Thing", "geo.Name", "geo.Closer")
  body = each(
    `kv.Encode(x)`,
    `kv.Encode(&x)`,
    `kv.Encode(s.x)`,
    `if kv.Hash(key) > 0 { log.Print(x) }`,
    `var c geo.Closer = file; if key == "" { c = file }; kv.Encode(c)`,
  )
  code = """
    package a
    import ("example.com/kv"; "geo"; "log"; "os")
    type server struct\{ x {written} }
    func (s server) f(x {written}, key string, file *os.File) \{ {body}; log.Print() }
    """
  geo =
    `package geo; type (Thing any; Point struct{}; Name string; Closer interface{ Close() error })`
  with_code([("a/a.go", code)], () => {
    without_geo = run_command("code -l example.com/kv").stdout
    expect without_geo.contains("// placeholder")

    write_file("code/geo/geo.go", geo)
    with_geo = run_command("code -l example.com/kv")
    expect with_geo.stderr == ""
    for line in plain_placeholders(without_geo) {
      expect plain_placeholders(with_geo.stdout).has(line)
    }
  })
}
