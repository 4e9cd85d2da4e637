// Works out which Go packages a folder holds, and their import paths, from the names of its files.

pub data Package {
  path: Text,  // Its import path.
  folder: Text,
  files: List<Text>,  // Like `folder`, these are relative to the top folder.
  is_vendored: Bool,
}

pub data Layout {
  packages: Map<Text, Package>,
  // Packages that are left out because another has their import path, as an older version would.
  duplicates: List<Package>,
}

// `modules` has the module path of each folder that holds a go.mod.
pub fn Layout.of(files: [Text], modules: Map<Text, Text>) -> Layout {
  listed = Set.of(files.filter(file => base_name(file) == "modules.txt").map(file => parent(file)))
  var found = List<Package>()
  for folder, sources in files.filter(file => is_source(file)).group_by(file => parent(file)) {
    vendored = vendored_path(folder, modules, listed)
    path = vendored else import_path(folder, modules)
    found.push(Package { path, folder, files: sources, is_vendored: vendored is not none })
  }

  var layout = Layout { packages: Map(), duplicates: [] }
  for package in found.sorted_by(each => each.is_vendored) {
    if not layout.packages.has(package.path) {
      layout.packages[package.path] = package
    } else if not package.is_vendored {
      layout.duplicates.push(package)
    }
  }

  layout
}

// Whether the go command would pass over this file or folder.
pub fn is_ignored(path: Str) -> Bool {
  name = base_name(path)
  name.starts_with(".") or name.starts_with("_") or name == "testdata"
}

pub fn is_source(path: Str) -> Bool {
  path.ends_with(".go") and not path.ends_with("_test.go") and not is_ignored(path)
}

pub fn parent(path: Str) -> Text {
  (before, after) = path.cut_last('/')
  if after is none { "" } else { before }
}

pub fn base_name(path: Str) -> Str {
  (before, after) = path.cut_last('/')
  after else before
}

const quotes = ascii_set("\"`")

// Returns the path that a go.mod has after `module`, or in a block that `module (` opens.
pub fn module_path(go_mod: Str) -> Text? {
  var block = ""
  for line in go_mod.lines() {
    code = line.cut_text("//").0.replace("(", " ( ")
    match code.words().list() {
      [verb, "("] => block = verb
      [")"] => block = ""
      ["module", path] if block.is_empty() => return path.trim_chars(quotes)
      [path] if block == "module" => return path.trim_chars(quotes)
      else => {}
    }
  }

  none
}

// Returns a folder's import path if it's a vendored copy. `listed` has the folders that hold a
// modules.txt.
fn vendored_path(folder: Str, modules: Map<Text, Text>, listed: Set<Text>) -> Text? {
  nearest = try vendors_above(folder).last()
  top = module_top(folder, modules) else return nearest.path_below
  is_project = top.size > nearest.folder.size and vendors_above(top).all(vendor => {
    vendor.path_below != modules[top] and not listed.has(vendor.folder)
  })

  if is_project { none } else { nearest.path_below }
}

data Vendor { folder: Text, path_below: Text }

// Returns the folders named vendor that this one is below, from the outside in.
fn vendors_above(folder: Str) -> List<Vendor> {
  names = folder.split('/').list()
  var vendors = List<Vendor>()
  for at in 1..names.size {
    if names[at - 1] != "vendor" { continue }
    path_below = unescaped(names[at..].join("/"))
    vendors.push(Vendor { folder: names[..at].join("/"), path_below })
  }

  vendors
}

// Returns the nearest folder that holds a go.mod, from this one up.
fn module_top(folder: Str, modules: Map<Text, Text>) -> Text? {
  if modules.has(folder) { return folder }
  if folder.is_empty() { none } else { module_top(parent(folder), modules) }
}

fn import_path(folder: Str, modules: Map<Text, Text>) -> Text {
  if module_top(folder, modules) is some(top) {
    module = modules[top]
    below = unescaped(folder.trim_prefix(top).trim_prefix("/"))
    if below.is_empty() { return module }

    // The standard library's module is the only one whose name isn't part of its import paths.
    return if module == "std" { below } else { "{module}/{below}" }
  }

  // Outside a module the folder is the import path, less any version, as in Go's module cache.
  if folder.is_empty() { return "." }
  unescaped(folder.split('/').map(name => name.cut('@').0).join("/"))
}

// Go's module cache writes a capital as `!` and the small letter.
fn unescaped(name: Str) -> Text {
  var path = ""
  for letter in name.chars {
    if letter is 'a'..='z' and path.ends_with("!") {
      _ = path.pop()
      path.push_char(letter.upper_ascii())
    } else {
      path.push_char(letter)
    }
  }

  path
}
