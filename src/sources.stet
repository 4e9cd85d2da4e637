// Reads Go source from the disk. No other module touches a file.
import io
import system
import ./layout { Layout }

// Tells the user about something that's left out of the report.
pub fn warn(message: Str) {
  Log.line("usage-picker: warning: {system.unquoted_line(message)}")
}

// Finds the packages in a folder. Links inside it aren't followed.
pub fn scan(folder: Path) -> Layout {
  entries = io.walk(
    folder,
    enter: below => not layout.is_ignored(below),
    on_failure: (below, e) => warn("skipped {below}: {e.reason}"),
  )

  var files = List<Text>(), modules = Map<Text, Text>()
  for entry in entries {
    if entry.stat.kind != :file { continue }
    files.push(entry.name)
    if layout.base_name(entry.name) != "go.mod" { continue }
    match layout.module_path(io.read(entry.path).utf8_lossy()) {
      some(path) => modules[layout.parent(entry.name)] = path
      none => warn("skipped {entry.name}: it has no module line")
    }
  }

  found = Layout.of(files, modules)
  for package in found.duplicates {
    warn("skipped {package.folder}: another folder also holds {package.path}")
  }

  found
}
