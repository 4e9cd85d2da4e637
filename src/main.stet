import cli
import io
import ./sources

// Picks typical examples of how a Go library's functions are called.
data Options {
  folder: cli.File,  // a folder that holds the library and its callers
}

Options is cli.Cli { folder as "FOLDER" }

fn run(options: Options) {
  for path, _ in sources.scan(options.folder.path()).packages { Console.print(path) }
}

fn main() -> u8 {
  options = cli.read<Options>("usage-picker") catch e { return cli.report(e) }
  run(options) catch e { return io.report(2, "usage-picker: {e}") }
  0
}
