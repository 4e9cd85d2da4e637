// Go's own parser and type checker. golang.go answers the port. It's given the text of each file,
// so it needs no access to the disk.

pub data SourceFile { name: Text, contents: List<u8> }

pub data Source {
  path: Text,
  files: List<SourceFile>,
  // For each import as it's written, the path of the package that it stands for.
  imports: Map<Text, Text>,
}

// Remembers the packages that it has checked, so that later ones can import them.
pub foreign type Checker

pub port Go {
  // Files that this machine's build constraints rule out are passed over, here and below.
  imports(files: [SourceFile]) readonly -> List<Text>

  Checker.new() -> Checker

  // Checks a package's declarations, and returns its errors. What it imports has to come first.
  Checker.declare(edit self, source: Source) -> List<Text>
}
