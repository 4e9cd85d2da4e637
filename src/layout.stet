// Works out which Go packages a folder holds, and their import paths, from the names of its files.

pub data Package {
  path: Text,  // Its import path.
  folder: Text,
  files: List<Text>,  // Like `folder`, these are relative to the top folder.
  is_vendored: Bool,
}

pub data Layout {
  packages: Map<Text, Package>,
  // Packages that are left out because another has their import path, as an older version would.
  duplicates: List<Package>,
}

// `modules` has the module path of each folder that holds a go.mod.
pub fn Layout.of(files: [Text], modules: Map<Text, Text>) -> Layout {
  var found = List<Package>()
  for folder, sources in files.filter(file => is_source(file)).group_by(file => parent(file)) {
    vendored = vendored_path(folder)
    path = vendored else import_path(folder, modules)
    found.push(Package { path, folder, files: sources, is_vendored: vendored is not none })
  }

  var layout = Layout { packages: Map(), duplicates: [] }
  for package in found.sorted_by(each => each.is_vendored) {
    if not layout.packages.has(package.path) {
      layout.packages[package.path] = package
    } else if not package.is_vendored {
      layout.duplicates.push(package)
    }
  }

  layout
}

// Whether the go command would pass over this file or folder.
pub fn is_ignored(path: Str) -> Bool {
  name = base_name(path)
  name.starts_with(".") or name.starts_with("_") or name == "testdata"
}

pub fn is_source(path: Str) -> Bool {
  path.ends_with(".go") and not path.ends_with("_test.go") and not is_ignored(path)
}

pub fn parent(path: Str) -> Text {
  (before, after) = path.cut_last('/')
  if after is none { "" } else { before }
}

pub fn base_name(path: Str) -> Str {
  (before, after) = path.cut_last('/')
  after else before
}

// Returns the path on a go.mod's `module` line.
pub fn module_path(go_mod: Str) -> Text? {
  for line in go_mod.lines() {
    (code, _) = line.cut_text("//")
    if code.words().list() is ["module", path] { return path.trim_prefix("\"").trim_suffix("\"") }
  }

  none
}

fn vendored_path(folder: Str) -> Text? {
  names = folder.split('/').list()
  at = try names[..names.size - 1].find_last_where(name => name == "vendor")
  names[at + 1..].join("/")
}

fn import_path(folder: Str, modules: Map<Text, Text>) -> Text {
  var top: Text = folder
  loop {
    if modules.get(top) is some(module) {
      below = folder.trim_prefix(top).trim_prefix("/")
      if below.is_empty() { return module }

      // The standard library's module is the only one whose name isn't part of its import paths.
      return if module == "std" { below } else { "{module}/{below}" }
    }

    if top.is_empty() { break }
    top = parent(top)
  }

  // Outside a module the folder is the import path, less any version, as in Go's module cache.
  if folder.is_empty() { "." } else { folder.split('/').map(name => name.cut('@').0).join("/") }
}
