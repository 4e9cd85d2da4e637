// Reads Go source from the disk. No other module touches a file.
import io
import settings
import system
import ./golang { SourceFile }
import ./layout { Layout }

// Tells the user about something that's left out of the report.
pub fn warn(message: Str) {
  Log.line("usage-picker: warning: {system.unquoted_line(message)}")
}

// Finds the packages in a folder. Links inside it aren't followed.
pub fn scan(folder: Path) -> Layout {
  entries = io.walk(
    folder,
    enter: below => not layout.is_ignored(below),
    on_failure: (below, e) => warn("skipped {below}: {e.reason}"),
  )

  var files = List<Text>(), modules = Map<Text, Text>()
  for entry in entries {
    if entry.stat.kind != :file { continue }
    files.push(entry.name)
    if layout.base_name(entry.name) != "go.mod" { continue }
    match layout.module_path(io.read(entry.path).utf8_lossy()) {
      some(path) => modules[layout.parent(entry.name)] = path
      none => warn("skipped {entry.name}: it has no module line")
    }
  }

  found = Layout.of(files, modules)
  for package in found.duplicates {
    warn("skipped {package.folder}: another folder also holds {package.path}")
  }

  found
}

// Reads files by their names below `folder`.
pub fn read(folder: Path, names: [Text]) -> List<SourceFile> {
  names.map(name => {
    path = folder.inside(name) else panic("a listed name is inside its folder")
    SourceFile { name, contents: io.read(path) }
  })
}

// The source of Go's standard library, which comes with every install of Go.
pub type StandardLibrary { pub readonly folder: Path }

pub fn StandardLibrary.find() -> StandardLibrary {
  folder: Path = settings.path("GOROOT/src") else "/usr/local/go/src"
  if not io.exists(folder) { fail NoStandardLibrary {} }
  StandardLibrary { folder }
}

pub data NoStandardLibrary {}

pub NoStandardLibrary is Shown {
  fn text(self) -> LogLine {
    "can't find Go's standard library: set GOROOT to what `go env GOROOT` prints"
  }
}

// Returns the names of a package's files, or an empty list if it isn't in the standard library.
pub fn StandardLibrary.files(self, import_path: Str) -> List<Text> {
  // The go command's own source is in the same folder, but can't be imported.
  if import_path.cut('/').0 == "cmd" { return [] }
  package = @folder.inside(import_path) else return []
  entries = io.list(package) catch io.Error { reason: :missing | :not_folder | :invalid, .. } {
    return []
  }

  entries
    .filter(entry => entry.stat.kind == :file and layout.is_source(entry.name))
    .map(entry => "{import_path}/{entry.name}")
}
