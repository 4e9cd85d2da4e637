// A small library for tests to call, and a stand-in for Go's standard library.
import server/scenarios { run_command }
import ./draft { Draft }
import ./golang { Checker, Source, SourceFile }
import ./main
import ./outline { Function }
import ./partners
import ./survey { Survey }
import ./trim

const kv: [u8] = embed "../test/code/kv/kv.go"

const standard: List<(Text, Text)> = [
  ("time", `package time; type Duration int64; const Second Duration = 1e9`),
  ("errors", `package errors; func Is(err, target error) bool; func Join(errs ...error) error`),
  ("fmt", `package fmt; func Errorf(string, ...any) error; func Println(...any) (int, error)`),
  ("io", `package io; var EOF error`),
  ("log", `package log; func Fatal(v ...any) {}; func Print(v ...any) {}`),
  (
    "os",
    `
      package os
      type File struct{}
      func Open() *File
      func (*File) Name() string
      func (*File) Close() error
      func Getenv(key string) string
      func Chmod(name string, mode int) error
      func Remove(name string) error
      var ErrClosed error
      `,
  ),
]

// Runs a scene on a simulated machine, whose folder named code has the library and these files.
// They may replace the library's own.
pub fn with_code(files: [(Text, Text)], scene: fn()) {
  texts = standard.map(((name, text)) => ("go/src/{name}/{name}.go", text))
    + files.map(((name, text)) => ("code/{name}", text))
  var disk: List<(Str, [u8])> = [("code/kv/kv.go", kv), ("code/kv/go.mod", "module example.com/kv")]
  for (name, text) in texts { disk.push((name, text.bytes)) }
  scenarios.run(main.main, autostart: false, settings: ["GOROOT=go"], files: disk, scene)
}

// Returns the report on the library, with two spaces for each tab. There can't be any warning.
pub fn clean_report(options: Str = "") -> Text {
  result = run_command("code --library example.com/kv {options}")
  expect result.stderr == "" and result.exit_code == 0
  result.stdout.replace("\t", "  ")
}

const paths: List<Text> = ["errors", "example.com/kv", "fmt", "io", "log", "os", "time"]

fn source(path: Str, contents: [u8]) -> Source {
  imports = Map.of(paths, each => (each, each))
  is_standard = standard.any(((name, _)) => name == path)
  Source { path, files: [SourceFile { name: "{path}/x.go", contents }], imports, is_standard }
}

// Outlines the last function in `code` that calls the library. It can use any of the packages here.
pub fn outline_of(edit checker: Checker, code: Str) -> Function {
  for (name, text) in standard { _ = checker.declare(source(name, text)) }
  _ = checker.declare(source("example.com/kv", kv))
  header = "package app; import (\"{paths.join(`"; "`)}\"); "
  analysis = checker.analyze(source("app", header + code), "example.com/kv")
  analysis.functions.last() else panic("nothing calls the library: {analysis.problems}")
}

// Returns the steps of the last call of `name`, and then its example from the `func` line on.
// If it `has_partners`, they're chosen from this code alone.
pub fn trimmed(name: Str, code: Str, has_partners: Bool = false) -> Text {
  var checker = Checker.new()
  function = outline_of(edit checker, code)
  anchor = function.statements.find_last_where(
    each => each.operations.any(call => call.name == name)
  ) else panic("there's no such call")
  call = function.statements[anchor].operations.last_where(each => each.name == name)
    else panic("it was just found")
  sightings = if has_partners { partners.sightings_in("app", function) } else { [] }
  found = trim.trim(function, Survey.of(function), anchor, call, partners.choose(sightings))
  draft = Draft.of(function, found.cut) else panic("it has no example")
  example = checker.format(draft.source, "app", draft.own_types).replace("\t", "  ").trim_end()
  "{found.steps.join(", ")}\nfunc {example.cut_text("func ").1 else ""}"
}

pub const helpers = `
  type holder struct{ err error }
  func use(...any)
  func wrap(...any) error
  func isBad(...any) bool
  `

// Returns the steps and the example of the last call of `name` in these statements.
pub fn example_of(name: Str, statements: Str) -> Text {
  parameters = "db *kv.DB, s *holder, ok bool, all []error"
  trimmed(name, "{helpers}\nfunc f({parameters}) (last error) \{\n{statements}\nreturn nil\n}")
}

pub fn steps_of(name: Str, statements: Str) -> Text { example_of(name, statements).lines()[0] }

// A statement that overwrites err, and the step for an earlier error if OLD reads that.
pub fn each_overwrite() -> (Text, Text) {
  (statement, step) = each(
    (`if SET; err != nil { panic("") }`, "check error"),
    (`if db == nil {} else if SET; err != nil { panic("") }`, "check error"),
    (`if SET; err != nil { panic("") } else if err = wrap(err); err != nil {}`, "check error"),
    (`switch SET; { case err != nil: panic("") }`, "check error"),
    (`switch SET; err { case nil: panic("") }`, "check error"),
    (`switch SET; err.(type) { case nil: panic("") }`, "check error"),
    (`if OLD != nil { panic("") } else if err = wrap(nil); err != nil {}`, "check error"),
    (`for SET; err != nil; { panic("") }`, "loop"),
    (`for ; OLD != nil; err = wrap(nil) { panic("") }`, "loop"),
    (`for _, err = range list(OLD) { panic("") }`, "loop"),
    (`SET; if err != nil { panic("") }`, "pass error on"),
  )
  assignment = each("err = wrap(OLD)", "_, err = 0, OLD", "(err) = wrap(wrap(OLD))")
  (statement.replace("SET", assignment), step)
}

// Returns the steps and the statements of the example of the last DB.Put, on one line.
pub fn put_example(statements: Str, name: Str = "DB.Put") -> Text {
  code = """
    type node struct\{ db *kv.DB; next *node }
    var token = kv.NewToken(0)
    func use(...any) error
    func f(db, other *kv.DB, it *kv.Iterator, n *node, ok bool, err error) error \{
      {statements.replace("PUT", `Put("", nil)`)}
      return nil
    }
    """
  lines = trimmed(name, code, has_partners: true).lines().map(line => line.trim())
  body = lines[2..lines.size - 1].filter(
    line => not line.is_empty() and not line.contains("// placeholder")
  )
  "{lines[0]}: {body.join(" ").trim_suffix(" return nil").replace(`Put("", nil)`, "PUT")}"
}
