// Go's own parser and type checker. golang.go answers the port. It's given the text of each file,
// so it needs no access to the disk.
import glue
import ./outline { Function }

pub data SourceFile { name: Text, contents: List<u8> }

// For each import as it's written, the path of the package that it stands for.
pub type Imports = Map<Text, Text>

pub data Source { path: Text, files: List<SourceFile>, imports: Imports, is_standard: Bool }

// A file with a syntax error is left out, but type errors don't stop the checker.
pub data Problems { syntax: List<Text>, typing: List<Text> }

pub fn Problems.all(self) -> List<Text> { @syntax + @typing }

pub data Analysis { functions: List<Function>, problems: Problems }

// Remembers the packages that it has checked, so that later ones can import them.
pub foreign type Checker

pub port Go {
  // Files that this machine's build constraints rule out are passed over, here and below.
  imports(files: [SourceFile]) readonly -> List<Text>

  Checker.new() -> Checker

  // Checks a package's declarations, and returns its errors. What it imports has to come first.
  Checker.declare(edit self, source: Source) -> Problems

  // Checks all of a package, and also outlines each of its functions that calls the library.
  Checker.analyze(edit self, source: Source, library: Str) -> Analysis

  // Checks an example, which can name these types of the analyzed package `caller`, and returns it
  // as go/format prints it. Fails if it doesn't compile.
  Checker.format(self, source: Str, caller: Str, own_types: [Text]) readonly -> Text
    fails glue.LibraryError
}
