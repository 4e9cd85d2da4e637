// Runs the real main with --styles.
import server/scenarios { run_command }
import ./report_fixtures { expect_report, heading, lone_call, style, with_callers }

// The first four are the styles of Open.
const load = `
  func Load() error {
    db, err := kv.Open("data")
    if err != nil {
      return err
    }
    defer db.Close()
    return nil
  }
  `
const get = "func Get() (*kv.DB, error) \{\n  return kv.Open(\"data\")\n}"
const touch = "func Touch() \{\n  kv.Open(\"data\")\n}"
const peek = "func Peek() \{\n  db, _ := kv.Open(\"data\")\n  db.Close()\n}"
const hold = "func Hold(g *kv.Guard) \{\n  g.Lock()\n  defer g.Unlock()\n}"
const flash = "func Flash(g *kv.Guard) \{\n  g.Lock()\n  g.Unlock()\n}"
const sum = "func Sum() \{\n  kv.Hash(\"key\")\n}"

fn load_style(share: Str) -> Text {
  steps = "Open → check error → defer DB.Close"
  style("Style 1: {share}", steps, "a/a.go:6", load.replace("Load", "example"))
}

fn get_style(share: Str, origin: Str) -> Text {
  style("Style 2: {share}", "Open → return error", origin, get.replace("Get", "example"))
}

test "the styles after the first N are folded into Other" with scenarios {
  expected = heading("Open", "7 calls in 7 packages.")
    + load_style("3 of 7 packages (43%)")
    + get_style("2 of 7 packages (29%)", "d/d.go:6")
    + "\n### Other: 2 of 7 packages (29%)\n\nFolded from 2 styles.\n"
  expect_report([load, load, load, get, get, touch, peek], "--function Open --styles 2", expected)
}

test "a function with N styles or fewer has no Other" with scenarios {
  count = each("2", "3", "+2", "02", "9223372036854775807", "9".repeat(40))
  expected = heading("Open", "3 calls in 3 packages.")
    + load_style("2 of 3 packages (67%)")
    + get_style("1 of 3 packages (33%)", "c/c.go:6")
  expect_report([load, load, get], "--function Open --styles {count}", expected)
}

test "one style is folded too" with scenarios {
  expected = heading("Open", "5 calls in 5 packages.")
    + load_style("3 of 5 packages (60%)")
    + "\n### Other: 2 of 5 packages (40%)\n\nFolded from 1 style.\n"
  expect_report([load, load, load, get, get], "--function Open -s 1", expected)
}

test "Other comes last, even with the most votes" with scenarios {
  expected = heading("Open", "11 calls in 11 packages.")
    + load_style("4 of 11 packages (36%)")
    + "\n### Other: 7 of 11 packages (64%)\n\nFolded from 3 styles.\n"
  expect_report(
    [load, load, load, get, get, touch, peek, get, load, touch, peek],
    "--function Open --styles 1",
    expected,
  )
}

test "each function is folded by itself, and keeps its counts and partners" with scenarios {
  share = "Style 1: 2 of 3 packages (67%)"
  steps = "Guard.Lock → defer Guard.Unlock"
  held = "func example() \{\n  var g *kv.Guard // placeholder\n\n  g.Lock()\n  defer g.Unlock()\n}"
  other = "\n### Other: 1 of 3 packages (33%)\n\nFolded from 1 style.\n"
  expected = heading(
    "Guard.Lock",
    "3 calls in 3 packages.",
    "Often followed by Guard.Unlock (3 packages).",
  )
    + style(share, steps, "a/a.go:6", held)
    + other
    + heading("Guard.Unlock", "3 calls in 3 packages.")
    + style(share, steps, "a/a.go:7", held)
    + other
    + lone_call("Hash", "Hash", "a/a.go:11", sum.replace("Sum", "example"))
  expect_report(["{hold}\n\n{sum}", hold, flash], "--styles 1", expected)
}

test "a package can vote for both a style that's shown and Other" with scenarios {
  expected = heading("Open", "2 calls in 1 package.")
    + style(
      "Style 1: 1 of 1 package (100%)",
      "Open",
      "a/a.go:15",
      touch.replace("Touch", "example"),
    )
    + "\n### Other: 1 of 1 package (100%)\n\nFolded from 1 style.\n"
  expect_report(["{load}\n\n{touch}"], "--function Open --styles 1", expected)
}

test "a package that uses several folded styles has one vote for Other" with scenarios {
  expected = heading("Open", "8 calls in 5 packages.")
    + load_style("3 of 5 packages (60%)")
    + "\n### Other: 2 of 5 packages (40%)\n\nFolded from 3 styles.\n"
  expect_report(
    [load, load, load, "{get}\n{touch}\n{peek}", "{get}\n{touch}"],
    "--function Open --styles 1",
    expected,
  )
}

test "N has to be a whole number, 1 or more" with scenarios {
  option = each("--styles ", "--styles=", "-s ")
  count = each("0", "two", "-1", "1.5", "1e3", "0x10", "00", "+", "++1", "-x", "")
  with_callers([load], [], () => {
    result = run_command("code --library example.com/kv {option}{count}")
    expect result.exit_code == 2 and result.stdout == ""
    expect result.stderr.contains("--styles")
  })
}

test "the help describes --styles" with scenarios {
  with_callers([], [], () => {
    expect run_command("--help").stdout.contains(
      "-s, --styles N       show each function's first N styles, and fold the rest into Other\n"
    )
  })
}
