import cli
import io
import ./workspace { Workspace }

// Picks typical examples of how a Go library's functions are called.
data Options {
  folder: cli.File,  // a folder that holds the library and its callers
  library: Text?,    // the library's import path (default: the folder's most imported package)
}

Options is cli.Cli { folder as "FOLDER", library as "-l --library PATH" }

fn run(options: Options) {
  var code = Workspace.open(options.folder.path())
  library = options.library else code.likely_library()
  code.find_callers(library, (_, function) => {
    for statement in function.statements {
      for call in statement.operations {
        if call.is_library_call() { Console.print("{function.file}:{call.line} {call.name}") }
      }
    }
  })

  Console.print(library)
}

fn main() -> u8 {
  options = cli.read<Options>("usage-picker") catch e { return cli.report(e) }
  run(options) catch e { return io.report(2, "usage-picker: {e}") }
  0
}
