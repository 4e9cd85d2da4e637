// These tests run the real main on a simulated machine.
import server/scenarios { CommandResult, run_command }
import ./fixtures { with_code }

fn refusal(message: Str) -> CommandResult {
  CommandResult { exit_code: 2, stderr: "usage-picker: {message}\n" }
}

test "the library is the package that most others import" with scenarios {
  with_code(
    [
      ("a/a.go", `package a; import (_ "example.com/kv"; _ "b"; _ "log")`),
      ("b/b.go", `package b; import (_ "example.com/kv"; _ "log")`),
      ("b/ignored.go", "//go:build ignore\n\npackage b; import _ \"a\""),
      ("log/log.go", `package log`),
    ],
    () => {
      expect run_command("code") == CommandResult { stdout: "example.com/kv\n" }
      expect run_command("code --library time") == CommandResult { stdout: "time\n" }
    },
  )
}

test "a tie for the library is left to the user" with scenarios {
  with_code(
    [("a/a.go", `package a; import (_ "example.com/kv"; _ "b")`), ("b/b.go", "package b")],
    () => {
      expect run_command("code")
        == refusal("b and example.com/kv have as many importers: choose one with --library")
    },
  )
}

test "what can't be found is named" with scenarios {
  with_code([], () => {
    expect run_command("x") == refusal("\"x\": no such file or folder")
    expect run_command("code")
      == refusal("no package in the folder imports another: name one with --library")
    expect run_command("code --library ../kv") == refusal("no package has the import path ../kv")
    expect run_command("GOROOT=nowhere code")
      == refusal("can't find Go's standard library: set GOROOT to what `go env GOROOT` prints")
  })
}

test "a library with errors is used, with a warning" with scenarios {
  with_code([("kv/bad.go", "package kv\nvar x y")], () => {
    expect run_command("code -l example.com/kv").stderr
      == "usage-picker: warning: example.com/kv has 1 error, so calls may be missed: "
        + "kv/bad.go:2:7: undefined: y\n"
  })
}

test "finds calls however they're written, and nothing else" with scenarios {
  app = `
    package app
    import (
      store "example.com/kv"
      . "example.com/kv"
    )
    var seed = store.Hash("a")
    type wrapper struct{ *store.DB }
    func Shared() *store.DB { return nil }
    func hash() {}
    func f(w wrapper, g Getter) {
      hash()  // Hash("b")
    //line elsewhere.go:900
      w.Close()
      go func() { g.Get("Hash()") }()
      NewSet[int]().
        Has(1)
    }
    `
  with_code(
    [
      ("app/app.go", app),
      ("app/app_test.go", `package app; import "example.com/kv"; var _ = kv.Hash("")`),
      ("app/vendor/v/v.go", `package v; import "example.com/kv"; var _ = kv.Hash("")`),
      ("kv/inside.go", `package kv; var _ = Hash("")`),
      ("user/user.go", `package user; import ("app"; _ "v"); var _ = app.Shared().Close()`),
    ],
    () => {
      result = run_command("code -l example.com/kv")
      expect result.stderr == ""
      expect result.stdout.lines() == [
        "app/app.go:6 Hash",
        "app/app.go:13 DB.Close",
        "app/app.go:14 Getter.Get",
        "app/app.go:15 NewSet",
        "app/app.go:16 Set.Has",
        "user/user.go:1 DB.Close",
        "example.com/kv",
      ]
    },
  )
}

test "a cgo file is read, and not its fallback" with scenarios {
  with_code(
    [
      ("app/c.go", `package app; import ("C"; "example.com/kv"); var x = kv.Hash("")`),
      ("app/plain.go", "//go:build !cgo\n\npackage app; var x = 0"),
    ],
    () => expect run_command("code")
      == CommandResult { stdout: "app/c.go:1 Hash\nexample.com/kv\n" },
  )
}
