// usage-picker [--library PATH] [--function NAME]... [--styles N] FOLDER
//
// Finds the calls of a Go library, groups them by the steps around them, and prints an example of
// each group.
import cli
import io
import system
import ./golang { Checker }
import ./limit { Limit }
import ./outline { Function }
import ./partners
import ./report
import ./usage { Usage }
import ./workspace { Workspace }

// The code in the folder is only read. It's never changed or run.
claim never uses files except [files.read]
claim never uses programs

// Picks typical examples of how a Go library's functions are called.
data Options {
  folder: cli.File,       // a folder that holds the library and its callers
  library: Text?,         // the library's import path (default: the folder's most imported package)
  functions: List<Text>,  // report only this function, such as Open or DB.Get
  styles: Limit?,         // show each function's first N styles, and fold the rest into Other
}

Options is cli.Cli {
  folder as "FOLDER",
  library as "-l --library PATH",
  functions as "-f --function NAME",
  styles as "-s --styles N"
}

fn run(options: Options) -> u8 {
  // A function's calls vote for the package that Go found it in, and only --function leaves
  // any out.
  claim before usage.usages_in(package, function, wanted, _) {
    wanted == options.functions
      and any Checker.analyze(_, source, _) returned analysis {
        source.path == package and analysis.functions.has(function)
      }
  }

  // The partners that are listed are chosen from what Go found, and each function counts for the
  // package that it was found in.
  claim before partners.sightings_in(package, function) {
    any Checker.analyze(_, source, _) returned analysis {
      source.path == package and analysis.functions.has(function)
    }
  }

  claim before partners.choose(counted) {
    (every partners.sightings_in(_, _) returned seen {
      every sighting in seen { counted.has(sighting) }
    })
      and every sighting in counted {
        any partners.sightings_in(_, _) returned seen { seen.has(sighting) }
      }
  }

  claim before report.choose(_, listed, _) {
    last partners.choose(_) returned chosen and identical(listed, chosen)
  }

  // The report is on all the calls that were found, and on no others.
  claim before report.choose(counted, _, _) {
    (every usage.usages_in(_, _, _, _) returned found {
      every call in found { counted.has(call) }
    })
      and every call in counted {
        any usage.usages_in(_, _, _, _) returned found { found.has(call) }
      }
  }

  // What's printed is the report on the sections that were chosen, and nothing else. Only --styles
  // folds any of it.
  claim if succeeds {
    (result != 0 and not report.choose called) or any report.choose(_, _, _) returned sections {
      any report.write(_, written, limit) returned text {
        identical(written, sections) and limit == options.styles and io.printed() == text.bytes
      }
    }
  }

  var code = Workspace.open(options.folder.path())
  library = options.library else code.likely_library()
  var callers = List<(Text, Function)>()
  code.find_callers(library, (package, function) => callers.push((package, function)))

  // No example can be cut until every package has had its say on the partners.
  all_partners = partners.choose(
    callers.flat_map(((package, function)) => partners.sightings_in(package, function))
  )
  var usages = List<Usage>()
  for (package, function) in callers {
    usages.append(usage.usages_in(package, function, options.functions, all_partners))
  }

  if not usages.is_empty() {
    sections = report.choose(usages, all_partners, code)
    text = report.write(library, sections, options.styles)
    io.with_stdout(add => add(text))
  }

  uncalled = options.functions.filter(name => not usages.any(each => each.callee == name))
  if not uncalled.is_empty() {
    return complain(1, "found no calls of {uncalled.join(" or ")} in {library}")
  }

  if usages.is_empty() { complain(1, "found no calls of {library}") } else { 0 }
}

fn complain(exit_code: u8, message: Str) -> u8 {
  io.report(exit_code, "usage-picker: {system.unquoted_line(message)}")
}

fn main() -> u8 {
  options = cli.read<Options>("usage-picker") catch e { return cli.report(e) }
  run(options) catch e { io.report(2, "usage-picker: {e}") }
}
