// These tests run the real main on a simulated machine.
import server/scenarios { CommandResult, run_command }

test "lists the packages in a folder" with scenarios {
  files: List<(Str, [u8])> = [
    ("code/kv/go.mod", "module x.org/kv"),
    ("code/kv/kv.go", "package kv"),
    ("code/kv/testdata/bad.go", "package bad"),
  ]
  scenarios.run(main, autostart: false, files: files, () => {
    expect run_command("code") == CommandResult { stdout: "x.org/kv\n" }
    expect run_command("x")
      == CommandResult { exit_code: 2, stderr: "usage-picker: \"x\": no such file or folder\n" }
  })
}
