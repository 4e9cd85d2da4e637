fn layout_of(files: [Str], modules: [(Str, Str)] = []) -> Layout {
  Layout.of(files.map(file => "{file}"), Map.of(modules, ((top, path)) => ("{top}", "{path}")))
}

test "a package's path comes from the nearest go.mod above it" {
  layout = layout_of(
    ["a.go", "b/b.go", "kv/kv.go", "kv/disk/disk.go"],
    [("", "x.org/top"), ("kv", "y.org/kv")],
  )
  expect layout.packages.keys() == ["x.org/top", "x.org/top/b", "y.org/kv", "y.org/kv/disk"]
  expect layout_of(["net/url/url.go"], [("", "std")]).packages.keys() == ["net/url"]
}

test "outside a module, the folder is the path" {
  layout = layout_of(["a.go", "x.org/kv@v1.2.0/disk/disk.go", "vendor/vendor.go"])
  expect layout.packages.keys() == [".", "x.org/kv/disk", "vendor"]
}

test "tests, hidden files and other languages aren't sources" {
  layout = layout_of(["a/a.go", "a/a_test.go", "a/_old.go", "a/.new.go", "a/a.c", "b/b_test.go"])
  expect layout.packages.values().map(package => package.files) == [["a/a.go"]]
}

test "a vendored copy is used only when there's no other" {
  layout = layout_of(["app/vendor/kv/kv.go", "app/vendor/x.org/log/log.go", "kv/kv.go"])
  expect layout.packages.map((path, package) => "{path} {package.folder} {package.is_vendored}")
    == ["kv kv false", "x.org/log app/vendor/x.org/log true"]
  expect layout.duplicates.is_empty()
}

test "two versions of a package count as one" {
  layout = layout_of(["app@v1/app.go", "app@v2/app.go"])
  expect layout.packages.keys() == ["app"]
  expect layout.duplicates.map(package => package.folder) == ["app@v2"]
}

expect module_path("// module no\nmodule x.org/kv // yes\r\n\ngo 1.22\n") == "x.org/kv"
expect module_path("module\t\"x.org/kv\"") == "x.org/kv"
expect module_path("go 1.22\n") is none
