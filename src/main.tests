// These tests run the real main on a simulated machine.
import server/scenarios { CommandResult, run_command }
import ./fixtures { with_code }
import ./report_fixtures { lone_call, title, with_callers }

fn refusal(message: Str) -> CommandResult {
  CommandResult { exit_code: 2, stderr: "usage-picker: {message}\n" }
}

// Returns the name of each function in a report, followed by the origins of its examples.
fn origins(report: Str) -> List<Text> {
  report.lines()
    .filter_map(line => {
      line.strip_prefix("## ") else line.strip_prefix("From ")?.trim_suffix(":")
    })
    .map(line => "{line}")
}

test "a report has each style's share, steps, origin and example" with scenarios {
  checked = `
    import "example.com/kv"
    func f(db *kv.DB) { if err := db.Close(); err != nil { panic(err) } }
    `
  with_code(
    [
      ("a/a.go", "package a\n{checked}"),
      ("b/b.go", "package b\n{checked}\nfunc g(d *kv.DB) \{ d.Close(); d.Close(); d.Close() }"),
      ("c/c.go", "package c\n{checked}"),
    ],
    () => {
      expected = """
        # Examples of example.com/kv

        ## DB.Close

        6 calls in 3 packages.

        ### Style 1: 3 of 3 packages (100%)

        Steps: DB.Close → check error

        From a/a.go:3:

        ```go
        import "example.com/kv"

        func example() \{
        \tvar db *kv.DB // placeholder

        \tif err := db.Close(); err != nil \{
        \t\tpanic(err)
        \t}
        }
        ```

        ### Style 2: 1 of 3 packages (33%)

        Steps: DB.Close

        From b/b.go:4:

        ```go
        import "example.com/kv"

        func example() \{
        \tvar d *kv.DB // placeholder

        \td.Close()
        }
        ```

        """
      expect run_command("code") == CommandResult { stdout: expected }
    },
  )
}

test "a call that doesn't compile counts, but is never the example" with scenarios {
  with_code(
    [
      ("a/a.go", `package a; import "example.com/kv"; func f() { kv.Hash(1); kv.Encode() }`),
      ("b/b.go", `package b; import "example.com/kv"; func f() { kv.Hash("a longer one") }`),
    ],
    () => {
      report = run_command("code").stdout
      expect origins(report) == ["Hash", "b/b.go:1", "Encode"]
      expect report.contains("Style 1: 2 of 2 packages (100%)")
      expect report.ends_with("an example that compiles. See a/a.go:1.\n")
    },
  )
}

test "--function narrows the report, and says what it didn't find" with scenarios {
  code = `package a; import "example.com/kv"; var _ = kv.Encode(kv.Hash(""))`
  with_code([("a/a.go", code)], () => {
    expect origins(run_command("code -f Hash").stdout) == ["Hash", "a/a.go:1"]
    result = run_command("code -f Hash -f Hush")
    expect origins(result.stdout) == ["Hash", "a/a.go:1"]
    expect result.exit_code == 1
    expect result.stderr == "usage-picker: found no calls of Hush in example.com/kv\n"
  })
}

test "the library is the package that most others import" with scenarios {
  with_code(
    [
      ("a/a.go", `package a; import (_ "example.com/kv"; _ "b"; _ "log")`),
      ("b/b.go", `package b; import (_ "example.com/kv"; _ "log")`),
      ("b/ignored.go", "//go:build ignore\n\npackage b; import _ \"a\""),
      ("log/log.go", `package log`),
    ],
    () => {
      expect run_command("code") == CommandResult {
        exit_code: 1,
        stderr: "usage-picker: found no calls of example.com/kv\n",
      }

      expect run_command("code --library time").stderr == "usage-picker: found no calls of time\n"
    },
  )
}

test "a tie for the library is left to the user" with scenarios {
  with_code(
    [("a/a.go", `package a; import (_ "example.com/kv"; _ "b")`), ("b/b.go", "package b")],
    () => {
      expect run_command("code")
        == refusal("b and example.com/kv have as many importers: choose one with --library")
    },
  )
}

test "what can't be found is named" with scenarios {
  with_code([], () => {
    expect run_command("x") == refusal("\"x\": no such file or folder")
    expect run_command("code")
      == refusal("no package in the folder imports another: name one with --library")
    expect run_command("code --library ../kv") == refusal("no package has the import path ../kv")
    expect run_command("GOROOT=nowhere code")
      == refusal("can't find Go's standard library: set GOROOT to what `go env GOROOT` prints")
  })
}

test "a library with errors is used, with a warning" with scenarios {
  with_code([("kv/bad.go", "package kv\nvar x y")], () => {
    expect run_command("code -l example.com/kv").stderr
      == "usage-picker: warning: example.com/kv has 1 error, so calls may be missed: "
        + "kv/bad.go:2:7: undefined: y\nusage-picker: found no calls of example.com/kv\n"
  })
}

test "finds calls however they're written, and nothing else" with scenarios {
  app = `
    package app
    import (
      store "example.com/kv"
      . "example.com/kv"
    )
    var seed = store.Hash("a")
    type wrapper struct{ *store.DB }
    func Shared() *store.DB { return nil }
    func hash() {}
    func f(w wrapper, g Getter) {
      hash()  // Hash("b")
    //line elsewhere.go:900
      w.Close()
      go func() { g.Get("Hash()") }()
      NewSet[int]().
        Has(1)
    }
    `
  with_code(
    [
      ("app/app.go", app),
      ("app/app_test.go", `package app; import "example.com/kv"; var _ = kv.Hash("")`),
      ("app/vendor/v/v.go", `package v; import "example.com/kv"; var _ = kv.Hash("")`),
      ("kv/inside.go", `package kv; var _ = Hash("")`),
      ("user/user.go", `package user; import ("app"; _ "v"); var _ = app.Shared().Close()`),
    ],
    () => {
      result = run_command("code -l example.com/kv")
      expect result.stderr == ""
      expect result.stdout.count("1 call in 1 package.") == 4
      expect result.stdout.contains("2 calls in 2 packages.")
      expect origins(result.stdout) == [
        "DB.Close", "app/app.go:13", "Getter.Get", "app/app.go:14",
        "Hash", "app/app.go:6", "NewSet", "app/app.go:15", "Set.Has", "app/app.go:16",
      ]
    },
  )
}

test "a cgo file is read, and not its fallback" with scenarios {
  with_code(
    [
      ("app/c.go", `package app; import ("C"; "example.com/kv"); var x = kv.Hash("")`),
      ("app/plain.go", "//go:build !cgo\n\npackage app; var x = 0"),
    ],
    () => {
      result = run_command("code")
      expect result.stderr == "" and origins(result.stdout) == ["Hash", "app/c.go:1"]
    },
  )
}

test "an example without loose ends beats a shorter one with them" with scenarios {
  header = `import "example.com/kv"; import "log"`
  with_code(
    [
      ("a/a.go", "package a; {header}; func f() \{ n := kv.Hash(``); for \{ log.Print(n) } }"),
      ("b/b.go", "package b; {header}; func f() \{ n := kv.Hash(`a longer key`); n = -n }"),
      ("c/c.go", "package c; {header}; func f(k string) \{ kv.Hash(k); log.Print() }"),
    ],
    () => expect origins(run_command("code").stdout) == ["Hash", "b/b.go:1"],
  )
}

test "missing packages, import cycles and damaged files don't stop the report" with scenarios {
  with_code(
    [
      (
        "a/a.go",
        `package a; import (_ "b"; "example.com/kv"; "x.org/gone"); var _ = kv.Hash(gone.Key)`,
      ),
      ("b/b.go", `package b; import _ "a"`),
      ("c/c.go", `package c; import "example.com/kv"; var _ = kv.Encode(1)`),
      ("c/damaged.go", "package c; func ("),
      ("d/go.mod", ""),
    ],
    () => {
      result = run_command("code")
      expect result.exit_code == 0
      expect origins(result.stdout) == ["Encode", "c/c.go:1", "Hash", "a/a.go:1"]
      expect result.stdout.contains("var key string // placeholder (guessed type)")
      warnings = result.stderr.lines().map(line => line.trim_prefix("usage-picker: warning: "))
      expect warnings.size == 3
      expect warnings[0] == "skipped d/go.mod: it has no module line"
      expect warnings[1].starts_with("a has 1 error") and warnings[1].contains("x.org/gone")
      expect warnings[2].starts_with("c has 1 error") and warnings[2].contains("c/damaged.go:1")
    },
  )
}

test "a caller's code can't send control characters to the terminal" with scenarios {
  code = "package a; import \"example.com/kv\"; var _ = kv.Hash(`\u{1b}[2J`)"
  with_code([("a/\u{1b}.go", code)], () => {
    report = run_command("code").stdout
    expect report.contains(`kv.Hash("\x1b[2J")`) and not report.contains("\u{1b}")
  })
}

test "a type of the caller's that has a builtin's name doesn't stop the report" with scenarios {
  code = `
    package a
    import "example.com/kv"
    type any interface{}
    func f() { for _, item := range kv.All { kv.Encode([]any{item}) } }
    func g(x any) { for _, item := range kv.All { kv.NewSet(x, item) } }
    func h(x any) { kv.Hash(x.(string)) }
    `
  with_code([("a/a.go", code), ("kv/all.go", "package kv; var All []any")], () => {
    result = run_command("code")
    expect result.exit_code == 0

    // The first two calls need both meanings of `any`, and one example can't have both.
    expect origins(result.stdout) == ["Encode", "Hash", "a/a.go:6", "NewSet"]
    expect result.stdout.count("No call in this style") == 2
  })
}

test "an example never imports what the go command would refuse" with scenarios {
  library = `
    package kv
    import "example.com/kv/internal/secret"
    type Keyed[T any] = map[secret.Key]T
    `
  header = `import "example.com/kv"`
  with_code(
    [
      ("kv/internal/secret/secret.go", "package secret; type Key int"),
      ("kv/keyed.go", library),
      (
        "kv/near/near.go",
        "package near; {header}; func f() kv.Keyed[int] \{ kv.Hash(``); return nil }",
      ),
      ("far/far.go", "package far; {header}; func f() kv.Keyed[int] \{ kv.Encode(1); return nil }"),
      ("tool/main.go", "package main; const Size = 1"),
      ("user/user.go", "package user; {header}; import t \"tool\"; var _ = kv.NewToken(t.Size)"),
    ],
    () => {
      report = run_command("code -l example.com/kv").stdout
      expect origins(report) == ["Encode", "Hash", "kv/near/near.go:1", "NewToken"]
    },
  )
}

test "a package that's in the folder several times still has one vote" with scenarios {
  code = `package a; import "example.com/kv"; var _ = kv.Hash("")`
  with_code(
    [
      ("a@v1/a.go", code),
      ("a@v2/a.go", code),
      ("b/b.go", `package b; import _ "a"`),
      ("b/vendor/a/a.go", code),
      ("fork/a.go", code),
      ("fork/go.mod", "module a"),
    ],
    () => {
      result = run_command("code -l example.com/kv")
      expect result.stdout.contains("1 call in 1 package.\n\n### Style 1: 1 of 1 package (100%)")
      expect origins(result.stdout) == ["Hash", "a@v1/a.go:1"]
      expect result.stderr
        == "usage-picker: warning: skipped a@v2: another folder also holds a\n"
          + "usage-picker: warning: skipped fork: another folder also holds a\n"
    },
  )
}

test "an origin is right in a file with a byte-order mark and CR LF" with scenarios {
  lines: List<Text> = [
    "\u{feff}package a",
    `import "example.com/kv"`,
    "/* two",
    "lines */ var _ = kv.Encode(`one",
    "two` + string(kv.",
    "Hash(",
    "``)))",
  ]
  with_code([("a/a.go", lines.join("\r\n"))], () => {
    report = run_command("code").stdout
    expect origins(report) == ["Encode", "a/a.go:4", "Hash", "a/a.go:6"]
    expect report.contains("kv.Encode(`one\ntwo` + string(") and not report.contains("\r")
  })
}

test "an example with real types beats a shorter one with a guessed type" with scenarios {
  header = `import "example.com/kv"`
  with_code(
    [
      ("a/a.go", "package a; {header}; import \"geo\"; func f(p geo.Point) \{ kv.Encode(p) }"),
      ("b/b.go", "package b; {header}; func f(names []string) \{ kv.Encode(names) }"),
    ],
    () => expect origins(run_command("code").stdout) == ["Encode", "b/b.go:1"],
  )
}

const embedding_library = `
  package kv
  type conn struct{}
  func (conn) Ping() {}
  type Client struct{ conn }
  type Pool[T any] struct{ *conn }
  type pinger interface{ Ping() }
  type Store interface{ pinger }
  `

test "a method has one name, even if a caller embeds its type" with scenarios {
  header = `import "example.com/kv"`
  with_code(
    [
      ("kv/embedding.go", embedding_library),
      ("a/a.go", "package a; {header}; func f(c *kv.Client) \{ c.Ping() }"),
      (
        "b/b.go",
        "package b; {header}; type own struct\{ *kv.Client }; func f(c own) \{ c.Ping() }",
      ),
    ],
    () => expect run_command("code -f Client.Ping").stdout.contains("2 calls in 2 packages."),
  )
}

test "a method is named for the library's public type, however a caller holds that" with scenarios {
  (held, name) = each(
    ("kv.Client", "Client.Ping"),
    ("*kv.Client", "Client.Ping"),
    ("kv.Pool[int]", "Pool.Ping"),
    ("kv.Store", "Store.Ping"),
  )
  uses: List<Text> = [
    `func f(x HELD) { x.Ping() }`,
    `type alias = HELD; func f(x alias) { x.Ping() }`,
    `func f(x struct{ kv.Options; HELD }) { x.Ping() }`,
    `type own struct{ HELD }; func f(x own) { own.Ping(x) }`,
    `type a struct{ *b }; type b struct{ *a; HELD }; func f(x *a) { x.Ping() }`,
  ]
  interface_uses: List<Text> = [
    `func f(x interface{ kv.Getter; HELD }) { x.Ping() }`,
    `type a interface{ HELD }; type b struct{ a }; func f(x b) { x.Ping() }`,
    `func f[T HELD](x T) { x.Ping() }`,
  ]
  use = each(if held == "kv.Store" { uses + interface_uses } else { uses })
  code = "package a; import \"example.com/kv\"; {use.replace("HELD", held)}"
  with_code([("kv/embedding.go", embedding_library), ("a/a.go", code)], () => {
    result = run_command("code")
    expect result.stderr == "" and origins(result.stdout) == [name, "a/a.go:1"]
  })
}

test "a caller whose only file is damaged above its imports gets a warning" with scenarios {
  code = `package a; import "example.com/kv"; var _ = kv.Hash("")`
  with_code([("a/a.go", code), ("b/b.go", "<<<<<<< HEAD\n{code}")], () => {
    expect run_command("code").stderr
      == "usage-picker: warning: b has 1 error, so calls may be missed: "
        + "b/b.go:1:1: expected 'package', found '<<'\n"
  })
}

test "wherever a caller is damaged, its call is counted or its file is named" with scenarios {
  parts: List<Text> = [
    "package",
    " b\n",
    "import (\n",
    `"log"`,
    "\n",
    `"example.com/kv"`,
    "\n)\n",
    "var _ = kv.Hash(``)\n",
  ]
  at = each(0..=parts.size)
  damage = each("\n<<<<<<< HEAD\n", "/*", "\"", "\u{0}", ")")
  damaged = parts[..at].join("") + damage + parts[at..].join("")
  sound = `package a; import "example.com/kv"; var _ = kv.Hash("")`
  with_code([("a/a.go", sound), ("b/b.go", damaged)], () => {
    result = run_command("code")
    expect result.stdout.contains("2 calls in 2 packages") or result.stderr.contains("b/b.go:")
  })
}

test "a file of package documentation is ignored, as the go command ignores it" with scenarios {
  with_code(
    [
      ("a/doc.go", "package documentation"),
      ("a/main.go", `package main; import "example.com/kv"; var _ = kv.Hash("")`),
    ],
    () => {
      result = run_command("code")
      expect result.stderr == "" and origins(result.stdout) == ["Hash", "a/main.go:1"]
    },
  )
}

test "the report on one function is printed even if another has no calls" with scenarios {
  a = `
    package a

    import "example.com/kv"

    type key string

    const prefix = "user/"

    func F(k key) int {
      return kv.Hash(prefix + string(k))
    }
    `
  example = `
    import "example.com/kv"

    // Types of the calling package: key.
    func example() int {
      const prefix = "user/"
      var k key // placeholder

      return kv.Hash(prefix + string(k))
    }
    `
  with_callers([a], [], () => {
    result = run_command("code --function Hash --function DB.Get")
    expect result.stdout.replace("\t", "  ")
      == title + lone_call("Hash", "Hash", "a/a.go:10", example)
    expect result.exit_code == 1 and result.stderr.contains("DB.Get")
  })
}

test "a package that only lends a constant can tie for the library" with scenarios {
  a = `
    package a

    import (
      "example.com/kv"
      "example.com/other"
    )

    func F() {
      kv.Hash(other.Key)
    }
    `
  other: List<(Text, Text)> = [
    ("other/go.mod", "module example.com/other"),
    ("other/other.go", `package other; const Key = "k"`),
  ]
  with_callers([a], other, () => {
    expect run_command("code") == refusal(
      "example.com/kv and example.com/other have as many importers: choose one with --library"
    )
  })
}
