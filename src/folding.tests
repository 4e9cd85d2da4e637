// Runs the real main with --styles.
import server/scenarios { run_command }
import ./fixtures { clean_report, lone_call, title, with_code }

const library = `
  package kv
  type DB struct{}
  type Guard struct{}
  func Open(path string) (*DB, error) { return &DB{}, nil }
  func Hash(s string) int { return 0 }
  func (*DB) Close() error { return nil }
  func (*Guard) Lock() {}
  func (*Guard) Unlock() {}
  `

// The first four are the styles of Open.
const load = `
  func Load() error {
    db, err := kv.Open("data")
    if err != nil {
      return err
    }
    defer db.Close()
    return nil
  }
  `
const get = "func Get() (*kv.DB, error) \{\n  return kv.Open(\"data\")\n}"
const touch = "func Touch() \{\n  kv.Open(\"data\")\n}"
const peek = "func Peek() \{\n  db, _ := kv.Open(\"data\")\n  db.Close()\n}"
const hold = "func Hold(g *kv.Guard) \{\n  g.Lock()\n  defer g.Unlock()\n}"
const flash = "func Flash(g *kv.Guard) \{\n  g.Lock()\n  g.Unlock()\n}"
const sum = "func Sum() \{\n  kv.Hash(\"key\")\n}"

// Each caller is the code of one package. They're named a, b, c and so on.
fn with_callers(callers: [Str], scene: fn()) {
  var files: List<(Text, Text)> = [("kv/kv.go", library)]
  for at, code in callers {
    name = Char(u8('a' + at))
    files.push(("{name}/{name}.go", "package {name}\n\nimport \"example.com/kv\"\n\n{code}\n"))
  }

  with_code(files, scene)
}

fn style(heading: Str, steps: Str, origin: Str, function: Str) -> Text {
  "\n### {heading}\n\nSteps: {steps}\n\nFrom {origin}:\n\n"
    + "```go\nimport \"example.com/kv\"\n\n{function}\n```\n"
}

fn load_style(share: Str) -> Text {
  steps = "Open → check error → defer DB.Close"
  style("Style 1: {share}", steps, "a/a.go:6", load.replace("Load", "example"))
}

fn get_style(share: Str, origin: Str) -> Text {
  style("Style 2: {share}", "Open → return error", origin, get.replace("Get", "example"))
}

test "the styles after the first N are folded into Other" with scenarios {
  with_callers([load, load, load, get, get, touch, peek], () => {
    expect clean_report("--function Open --styles 2")
      == "{title}\n## Open\n\n7 calls in 7 packages.\n"
        + load_style("3 of 7 packages (43%)")
        + get_style("2 of 7 packages (29%)", "d/d.go:6")
        + "\n### Other: 2 of 7 packages (29%)\n\nFolded from 2 styles.\n"
  })
}

test "a function with N styles or fewer has no Other" with scenarios {
  count = each("2", "3", "+2", "02", "9223372036854775807", "9".repeat(40))
  with_callers([load, load, get], () => {
    expect clean_report("--function Open --styles {count}")
      == "{title}\n## Open\n\n3 calls in 3 packages.\n"
        + load_style("2 of 3 packages (67%)")
        + get_style("1 of 3 packages (33%)", "c/c.go:6")
  })
}

test "one style is folded too" with scenarios {
  with_callers([load, load, load, get, get], () => {
    expect clean_report("--function Open -s 1")
      == "{title}\n## Open\n\n5 calls in 5 packages.\n"
        + load_style("3 of 5 packages (60%)")
        + "\n### Other: 2 of 5 packages (40%)\n\nFolded from 1 style.\n"
  })
}

test "Other comes last, even with the most votes" with scenarios {
  with_callers([load, load, load, get, get, touch, peek, get, load, touch, peek], () => {
    expect clean_report("--function Open --styles 1")
      == "{title}\n## Open\n\n11 calls in 11 packages.\n"
        + load_style("4 of 11 packages (36%)")
        + "\n### Other: 7 of 11 packages (64%)\n\nFolded from 3 styles.\n"
  })
}

test "each function is folded by itself, and keeps its counts and partners" with scenarios {
  heading = "Style 1: 2 of 3 packages (67%)"
  steps = "Guard.Lock → defer Guard.Unlock"
  held = "func example() \{\n  var g *kv.Guard // placeholder\n\n  g.Lock()\n  defer g.Unlock()\n}"
  other = "\n### Other: 1 of 3 packages (33%)\n\nFolded from 1 style.\n"
  hashed = "import \"example.com/kv\"\n\n{sum.replace("Sum", "example")}"
  with_callers(["{hold}\n\n{sum}", hold, flash], () => {
    expect clean_report("--styles 1")
      == "{title}\n## Guard.Lock\n\n3 calls in 3 packages.\n"
        + "\nOften followed by Guard.Unlock (3 packages).\n"
        + style(heading, steps, "a/a.go:6", held)
        + other
        + "\n## Guard.Unlock\n\n3 calls in 3 packages.\n"
        + style(heading, steps, "a/a.go:7", held)
        + other
        + lone_call("Hash", "Hash", "a/a.go:11", hashed)
  })
}

test "a package can vote for both a style that's shown and Other" with scenarios {
  with_callers(["{load}\n\n{touch}"], () => {
    expect clean_report("--function Open --styles 1")
      == "{title}\n## Open\n\n2 calls in 1 package.\n"
        + style(
          "Style 1: 1 of 1 package (100%)",
          "Open",
          "a/a.go:15",
          touch.replace("Touch", "example"),
        )
        + "\n### Other: 1 of 1 package (100%)\n\nFolded from 1 style.\n"
  })
}

test "a package that uses several folded styles has one vote for Other" with scenarios {
  with_callers([load, load, load, "{get}\n{touch}\n{peek}", "{get}\n{touch}"], () => {
    expect clean_report("--function Open --styles 1")
      == "{title}\n## Open\n\n8 calls in 5 packages.\n"
        + load_style("3 of 5 packages (60%)")
        + "\n### Other: 2 of 5 packages (40%)\n\nFolded from 3 styles.\n"
  })
}

test "N has to be a whole number, 1 or more" with scenarios {
  option = each("--styles ", "--styles=", "-s ")
  count = each("0", "two", "-1", "1.5", "1e3", "0x10", "00", "+", "++1", "-x", "")
  with_callers([load], () => {
    result = run_command("code --library example.com/kv {option}{count}")
    expect result.exit_code == 2 and result.stdout == ""
    expect result.stderr.contains("--styles")
  })
}

test "the help describes --styles" with scenarios {
  with_callers([], () => {
    expect run_command("--help").stdout.contains(
      "-s, --styles N       show each function's first N styles, and fold the rest into Other\n"
    )
  })
}
