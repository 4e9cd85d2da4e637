// What a library re-exports is its own. These tests run the real main on a simulated machine.
import server/scenarios
import ./fixtures { clean_report, lone_call, title, with_code }

test "a call of a variable is a use, unlike a method of a public package's type" with scenarios {
  library = `
    package kv
    import "example.com/kv/core"
    type Info = core.Info
    var Log = func(s string) {}
    `
  calls = `
    package a

    import "example.com/kv"

    func Start(info kv.Info) {
      info.Size()
      kv.Log("start")
    }
    `
  names = `
    package b
    import "example.com/kv"
    func Quiet(keep func(func(string))) {
      keep(kv.Log)
      kv.Log = func(string) {}
    }
    `
  example = `
    import "example.com/kv"

    func example() {
      kv.Log("start")
    }
    `
  core = `package core; type Info struct{}; func (Info) Size() int { return 0 }`
  with_code(
    [("kv/kv.go", library), ("kv/core/core.go", core), ("a/a.go", calls), ("b/b.go", names)],
    () => expect clean_report() == title + lone_call("Log", "Log", "a/a.go:7", example),
  )
}
