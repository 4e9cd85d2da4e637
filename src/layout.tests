fn layout_of(files: [Str], modules: [(Str, Str)] = []) -> Layout {
  Layout.of(files.map(file => "{file}"), Map.of(modules, ((top, path)) => ("{top}", "{path}")))
}

test "a package's path comes from the nearest go.mod above it" {
  layout = layout_of(
    ["a.go", "b/b.go", "kv/kv.go", "kv/disk/disk.go"],
    [("", "x.org/top"), ("kv", "y.org/kv")],
  )
  expect layout.packages.keys() == ["x.org/top", "x.org/top/b", "y.org/kv", "y.org/kv/disk"]
  expect layout_of(["net/url/url.go"], [("", "std")]).packages.keys() == ["net/url"]
}

test "outside a module, the folder is the path" {
  layout = layout_of(["a.go", "x.org/kv@v1.2.0/disk/disk.go", "vendor/vendor.go"])
  expect layout.packages.keys() == [".", "x.org/kv/disk", "vendor"]
}

test "tests, hidden files and other languages aren't sources" {
  layout = layout_of(["a/a.go", "a/a_test.go", "a/_old.go", "a/.new.go", "a/a.c", "b/b_test.go"])
  expect layout.packages.values().map(package => package.files) == [["a/a.go"]]
}

test "a vendored copy is used only when there's no other" {
  layout = layout_of(["app/vendor/kv/kv.go", "app/vendor/x.org/log/log.go", "kv/kv.go"])
  expect layout.packages.map((path, package) => "{path} {package.folder} {package.is_vendored}")
    == ["kv kv false", "x.org/log app/vendor/x.org/log true"]
  expect layout.duplicates.is_empty()
}

test "two versions of a package count as one" {
  layout = layout_of(["app@v1/app.go", "app@v2/app.go"])
  expect layout.packages.keys() == ["app"]
  expect layout.duplicates.map(package => package.folder) == ["app@v2"]
}

expect module_path("// module no\nmodule x.org/kv // yes\r\n\ngo 1.22\n") == "x.org/kv"
expect module_path("module\t\"x.org/kv\"") == "x.org/kv"
expect module_path("module (\n`x.org/kv`\n)") == "x.org/kv"
expect module_path("go 1.22\n") is none

// Returns the import path of each package, marked if it's vendored.
fn paths_in(layout: Layout) -> List<Text> {
  layout.packages
    .map((path, each) => if each.is_vendored { "copy of {path}" } else { path })
    .sorted()
}

test "a project is laid out the same wherever it's kept" {
  top = each("p", "vendor/p", "a/vendor/x.org/p", "vendor/a/vendor/p", "vendor/p@v1")
  around = each("", "x.org", "x.org/app")
  files = ["a.go", "b/b.go", "vendor/y.org/c/c.go", "vendor/y.org/d/d.go", "modules.txt"]
  var modules: List<(Text, Text)> = [(top, "x.org/app"), ("{top}/vendor/y.org/d", "y.org/d")]
  if not around.is_empty() { modules.push(("", around)) }

  // A modules.txt only counts in a vendor folder that's above the project.
  others: List<Text> = ["modules.txt", "other/vendor/modules.txt"]
  layout = Layout.of(files.map(file => "{top}/{file}") + others, Map.of_pairs(modules))
  expect paths_in(layout) == ["copy of y.org/c", "copy of y.org/d", "x.org/app", "x.org/app/b"]
}

test "a vendored copy is never one of the folder's own, whatever go.mod it has" {
  vendor = each("vendor", "app/vendor", "vendor/app/vendor")
  (module, is_listed) = each(("", false), ("", true), ("y.org/c", false), ("y.org/fork", true))
  var files = ["c.go", "d/d.go", "vendor/e/e.go"].map(file => "{vendor}/y.org/c/{file}")
  var modules = Map<Text, Text>()
  modules[each("{parent(vendor)}", "{vendor}")] = "x.org/app"
  if not module.is_empty() { modules["{vendor}/y.org/c"] = module }
  if is_listed {
    files.push("{vendor}/modules.txt")
    modules["{vendor}/y.org/c/vendor/e"] = "z.org/e"
  }

  expect paths_in(Layout.of(files, modules))
    == ["copy of e", "copy of y.org/c", "copy of y.org/c/d"]
}

type PathPart = a | z | capital_a | capital_z | digit | slash

test "an import path comes back from its name in a module cache" (parts: List<PathPart>) {
  var path = "x.org/", escaped = "x.org/"
  for part in parts {
    (plain, written) = match part {
      :a => ("a", "a")
      :z => ("z", "z")
      :capital_a => ("A", "!a")
      :capital_z => ("Z", "!z")
      :digit => ("1", "1")
      :slash => ("x/x", "x/x")
    }

    path.add(plain)
    escaped.add(written)
  }

  file = "{escaped}x@v1.0.0-!r!c1/b/b.go"
  expect layout_of([file]).packages.map((key, each) => (key, each.files)) == [("{path}x/b", [file])]
  expect paths_in(layout_of(["{escaped}x/b.go"], [("", "top")])) == ["top/{path}x"]
  expect paths_in(layout_of(["vendor/{escaped}x/b.go"], [("vendor/{escaped}x", "{path}x")]))
    == ["copy of {path}x"]
}

test "an exclamation mark that's before no small letter is kept" {
  expect paths_in(layout_of(["!A!1!é!!b!/a.go"])) == ["!A!1!é!B!"]
}

test "a go.mod names its module in each way that the go command reads" {
  before =
    each("", "// module no\n\n", "require (\n\tmodule v1.0.0\n)\n", "tool (\n\tx.org/tool\n)\n")
  directive = each("module PATH\n", "module (\n\tPATH\n)\n", "module(\n\n// (no)\nPATH\n\n  )\n")
  path = each("x.org/kv", `"x.org/kv"`)
  ending = each("\n", "\r\n", " // module (\n", "//)\n")
  go_mod = "{before}{directive}go 1.24\n".replace("PATH", path).replace("\n", ending)
  expect module_path(go_mod) == "x.org/kv"
}

expect module_path(each("module (\n)\ngo 1.24\n", "module (\n", "module ()\n")) is none
