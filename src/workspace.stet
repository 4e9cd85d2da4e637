// The packages of a folder and of the standard library, which are given to Go's type checker in the
// order of their imports.
import system
import ./golang { Checker, Go, Source }
import ./layout { Package }
import ./sources { StandardLibrary }

pub type Workspace {
  folder: Path,
  standard: StandardLibrary,
  packages: Map<Text, Package> = Map(),
  imports: Map<Text, List<Text>> = Map(),  // What each of `packages` imports.
  checker: Checker,
  visited: Set<Text> = Set(),
}

pub type LibraryProblem = nothing_imported | tie(Text, Text) | not_found(Text)

pub LibraryProblem is Shown {
  fn text(self) -> LogLine {
    message: Text = match self {
      :nothing_imported => "no package in the folder imports another: name one with --library"
      :tie(a, b) => "{a} and {b} have as many importers: choose one with --library"
      :not_found(path) => "no package has the import path {path}"
    }

    system.unquoted_line(message)
  }
}

pub fn Workspace.open(folder: Path) -> Workspace {
  var workspace = Workspace { folder, standard: StandardLibrary.find(), checker: Checker.new() }
  for path, package in sources.scan(folder).packages {
    // An import of "log" means the standard library's, so the folder's own needs another name.
    key = if workspace.standard.files(path).is_empty() { "{path}" } else { "./{path}" }
    workspace.imports[key] = Go.imports(sources.read(folder, package.files))
    workspace.packages[key] = Package { ..package, path: key }
  }

  workspace
}

// Returns the package in the folder that most others import.
pub fn Workspace.likely_library(self) -> Text {
  var importers = Map<Text, Int>()
  for path, imports in @imports {
    if not @is_own(path) { continue }
    for imported in imports {
      if imported != path and @is_own(imported) { importers.increment(imported) }
    }
  }

  match importers.entry_list().sorted_by(entry => -entry.value) {
    [] => fail LibraryProblem.nothing_imported
    [a, b, ..] if a.value == b.value => fail LibraryProblem.tie(a.key, b.key)
    [first, ..] => first.key
  }
}

// Whether this is one of the folder's packages, and not a vendored copy of someone else's.
fn Workspace.is_own(self, path: Str) -> Bool {
  @packages.get(path) is some(package) and not package.is_vendored
}

pub fn Workspace.load_library(edit self, library: Str) {
  if not @packages.has(library) and @standard.files(library).is_empty() {
    fail LibraryProblem.not_found(library)
  }

  warn_of(library, @load(library))
}

// Checks a package after all that it imports, unless that's been done. Returns its errors.
fn Workspace.load(edit self, path: Str) -> List<Text> {
  if path == "unsafe" or @visited.has(path) { return [] }
  @visited.add(path)

  source = @source(path)
  for _, imported in source.imports { _ = @load(imported) }
  @checker.declare(source)
}

fn Workspace.source(self, path: Str) -> Source {
  if @packages.get(path) is some(package) {
    imports = Map.of(@imports[path], each => (each, each))
    return Source { path, files: sources.read(@folder, package.files), imports }
  }

  // The standard library keeps its own copies of what it imports from elsewhere.
  files = sources.read(@standard.folder, @standard.files(path))
  imports = Map.of(Go.imports(files), each => {
    (each, if each.cut('/').0.contains(".") { "vendor/{each}" } else { each })
  })

  Source { path, files, imports }
}

fn warn_of(path: Str, problems: [Text]) {
  first = problems.first() else return
  count = problems.size.with_noun("error", "errors")
  sources.warn("{path} has {count}, so calls may be missed: {first}")
}
