// A simulated machine with a small library in code/kv, and a stand-in for Go's standard library.
import server/scenarios
import ./main

const kv: [u8] = embed "../test/code/kv/kv.go"

const installed: List<(Text, Text)> = [
  ("code/kv/go.mod", "module example.com/kv"),
  ("go/src/time/time.go", `package time; type Duration int64; const Second Duration = 1e9`),
  ("go/src/log/log.go", `package log; func Fatal(v ...any) {}; func Print(v ...any) {}`),
  ("go/src/os/os.go", `package os; func Getenv(key string) string; func Exit(code int)`),
]

// Runs a scene with these files added to the folder named code.
pub fn with_code(files: [(Text, Text)], scene: fn()) {
  added = files.map(((name, text)) => ("code/{name}", text))
  var disk: List<(Str, [u8])> = [("code/kv/kv.go", kv)]
  for (name, text) in installed { disk.push((name, text.bytes)) }
  for (name, text) in added { disk.push((name, text.bytes)) }
  scenarios.run(main.main, autostart: false, settings: ["GOROOT=go"], files: disk, scene)
}
