// The packages of a folder and of the standard library, which are given to Go's type checker in the
// order of their imports.
import system
import ./draft { Draft }
import ./golang { Checker, Go, Imports, Source, SourceFile }
import ./layout { Package }
import ./outline { Function }
import ./sources { StandardLibrary }

pub type Workspace {
  folder: Path,
  standard: StandardLibrary,
  packages: Map<Text, Package> = Map(),
  imports: Map<Text, List<Text>> = Map(),  // What each of `packages` imports.
  checker: Checker,
  visited: Set<Text> = Set(),
}

pub type LibraryProblem = nothing_imported | tie(Text, Text) | not_found(Text)

pub LibraryProblem is Shown {
  fn text(self) -> LogLine {
    message: Text = match self {
      :nothing_imported => "no package in the folder imports another: name one with --library"
      :tie(a, b) => "{a} and {b} have as many importers: choose one with --library"
      :not_found(path) => "no package has the import path {path}"
    }

    system.unquoted_line(message)
  }
}

pub fn Workspace.open(folder: Path) -> Workspace {
  var workspace = Workspace { folder, standard: StandardLibrary.find(), checker: Checker.new() }
  for path, package in sources.scan(folder).packages {
    // An import of "log" means the standard library's, so the folder's own needs another name.
    key = if workspace.standard.files(path).is_empty() { "{path}" } else { "./{path}" }
    workspace.imports[key] = Go.imports(sources.read(folder, package.files))
    workspace.packages[key] = Package { ..package, path: key }
  }

  workspace
}

// Returns the package in the folder that most others import.
pub fn Workspace.likely_library(self) -> Text {
  var importers = Map<Text, Int>()
  for path, imports in @imports {
    if not @is_own(path) { continue }
    for imported in imports {
      if imported != path and @is_own(imported) { importers.increment(imported) }
    }
  }

  match importers.entry_list().sorted_by(entry => -entry.value) {
    [] => fail LibraryProblem.nothing_imported
    [a, b, ..] if a.value == b.value => fail LibraryProblem.tie(a.key, b.key)
    [first, ..] => first.key
  }
}

// Whether this is one of the folder's packages, and not a vendored copy of someone else's.
fn Workspace.is_own(self, path: Str) -> Bool {
  @packages.get(path) is some(package) and not package.is_vendored
}

// Passes `found` each function that calls the library, with the import path of its package.
pub fn Workspace.find_callers(edit self, library: Str, found: fn(Str, Function)) {
  // Calls are never looked for in a vendored copy, so it gets no vote.
  claim before Checker.analyze(_, source, _) {
    (old @packages).get(source.path) is some(package) and not package.is_vendored
  }

  if not @packages.has(library) and @standard.files(library).is_empty() {
    fail LibraryProblem.not_found(library)
  }

  var order = Map<Text, Imports>()
  @add_in_order(library, edit order)
  for path in @packages.keys() {
    if @is_own(path) { @add_in_order(path, edit order) }
  }

  // A package can call the library's methods without importing it, on a value from one that does.
  var reaches_library = Set.of(["{library}"])
  for path, imports in order {
    if imports.any((_, imported) => reaches_library.has(imported)) { reaches_library.add(path) }
    source = Source { path, files: @files(path), imports, is_standard: not @packages.has(path) }
    if path == library {
      warn_of(path, @checker.declare(source).all())
    } else if reaches_library.has(path) and @is_own(path) {
      analysis = @checker.analyze(source, library)
      warn_of(path, analysis.problems.all())
      for function in analysis.functions { found(path, function) }
    } else {
      // A syntax error may have hidden an import of the library.
      problems = @checker.declare(source)
      if @is_own(path) { warn_of(path, problems.syntax) }
    }
  }
}

// Returns a draft from the package `caller` as go/format prints it, or none if it doesn't compile.
pub fn Workspace.compile(self, caller: Str, draft: Draft) -> Text? {
  @checker.format(draft.source, caller, draft.own_types) catch _ { return none }
}

// Adds a package to `order` after all that it imports, unless it's been reached before.
fn Workspace.add_in_order(edit self, path: Str, edit order: Map<Text, Imports>) {
  if path == "unsafe" or @visited.has(path) { return }
  @visited.add(path)
  imports = @resolve_imports(path)
  for _, imported in imports { @add_in_order(imported, edit order) }
  order[path] = imports
}

fn Workspace.resolve_imports(self, path: Str) -> Imports {
  if @imports.get(path) is some(imports) { return Map.of(imports, each => (each, each)) }

  // The standard library keeps its own copies of what it imports from elsewhere.
  Map.of(Go.imports(@files(path)), each => {
    (each, if each.cut('/').0.contains(".") { "vendor/{each}" } else { each })
  })
}

// A package that's missing has no files.
fn Workspace.files(self, path: Str) -> List<SourceFile> {
  match @packages.get(path) {
    some(package) => sources.read(@folder, package.files)
    none => sources.read(@standard.folder, @standard.files(path))
  }
}

fn warn_of(path: Str, problems: [Text]) {
  first = problems.first() else return
  count = problems.size.with_noun("error", "errors")
  sources.warn("{path} has {count}, so calls may be missed: {first}")
}
