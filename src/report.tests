// Compares the whole report that main prints with a plain model's, on generated folders of Go code.
import server/scenarios { run_command }
import ./fixtures { with_code }

// Each is a package. They all have one name, and the first two are in one module.
table Caller | folder: Str {
  outer      | "one/app"
  inner      | "one/app/app"
  other      | "two/app"
}

// Each is a style, with few enough steps that no two are similar. KEY tells one call from another.
table Way | callee: Str | steps: Str           | code: Str {
  hash    | "Hash"      | "Hash"               | `kv.Hash(KEY)`
  tested  | "Hash"      | "Hash → test result" | "if kv.Hash(KEY) > 0 \{\n\t\tpanic(0)\n\t}"
  spawned | "Hash"      | "go Hash"            | `go kv.Hash(KEY)`
  encode  | "Encode"    | "Encode"             | `kv.Encode(KEY)`
  later   | "Encode"    | "defer Encode"       | `defer kv.Encode(KEY)`
}

data Sample {
  caller: Caller,
  is_in_second_file: Bool,
  starts_function: Bool,
  way: Way,
  is_broken: Bool,  // It has an argument too many, so it votes but can't be the example.
}

data Call { sample: Sample, file: Text, line: Int, code: Text }

// Returns the files that make these calls, and where each call ended up.
fn write_code(samples: [Sample]) -> (List<(Text, Text)>, List<Call>) {
  var sources = Map<Text, Text>(), calls = List<Call>()
  for at, sample in samples {
    file = "{sample.caller.folder}/{if sample.is_in_second_file { "b" } else { "a" }}.go"
    edit source =
      sources.get_or_insert(file, "package app\nimport \"example.com/kv\"\nfunc _() \{\n")
    if sample.starts_function { source.add("}\n\nfunc _() \{\n") }
    key = "\"{at.zero_pad(6)}\"{if sample.is_broken { ", 0" } else { "" }}"
    code = sample.way.code.replace("KEY", key)
    calls.push(Call { sample, file, line: source.count("\n") + 1, code })
    source.add("{code}\n")
  }

  modules: List<(Text, Text)> = [("one/go.mod", "module one"), ("two/go.mod", "module two")]
  (modules + sources.map((file, source) => (file, "{source}}\n")), calls)
}

fn count_callers(calls: [Call]) -> Int {
  Caller.all.count(caller => calls.any(call => call.sample.caller == caller))
}

fn model_share(calls: [Call], callers: Int) -> Text {
  votes = count_callers(calls)
  percent = (100.0 * F64(votes) / F64(callers)).round()
  "{votes} of {callers.with_noun("package", "packages")} ({percent}%)"
}

fn model_report(calls: [Call], most_styles: Int?) -> Text {
  var text = "# Examples of example.com/kv\n"
  functions = calls.group_by(call => "{call.sample.way.callee}").entry_list()
  for function in functions.sorted_by(each => (-count_callers(each.value), each.key)) {
    callers = count_callers(function.value)
    packages = callers.with_noun("package", "packages")
    text.add("\n## {function.key}\n\n")
    text.add("{function.value.size.with_noun("call", "calls")} in {packages}.\n")
    ways = function.value.group_by(call => call.sample.way).entry_list().sorted_by(each => {
      (-count_callers(each.value), each.key.steps.count("→"), "{each.key.steps}")
    })

    var folded_calls = List<Call>(), folded = 0
    for index, way in ways {
      if most_styles is some(most) and index >= most {
        folded_calls.extend(way.value)
        folded += 1
        continue
      }

      text.add("\n### Style {index + 1}: {model_share(way.value, callers)}\n\n")
      text.add("Steps: {way.key.steps}\n\n{model_example(way.value)}")
    }

    if folded > 0 {
      text.add("\n### Other: {model_share(folded_calls, callers)}\n\n")
      text.add("Folded from {folded} style{if folded == 1 { "" } else { "s" }}.\n")
    }
  }

  text
}

// A style's examples are all as long as each other, so the first that compiles is chosen.
fn model_example(calls: [Call]) -> Text {
  call = calls.min_by(each => (each.sample.is_broken, each.file, each.line))
    else panic("a style has a call")
  origin = "{call.file}:{call.line}"
  if call.sample.is_broken {
    return "No call in this style can be cut down to an example that compiles. See {origin}.\n"
  }

  "From {origin}:\n\n```go\nimport \"example.com/kv\"\n\nfunc example() \{\n\t{call.code}\n}\n```\n"
}

fn expect_model_report(samples: [Sample], most_styles: Int? = none) {
  option = most_styles.map(most => "--styles {most}") else ""
  (files, calls) = write_code(samples)
  with_code(files, () => {
    result = run_command("code --library example.com/kv {option}")
    expect result.stdout == if calls.is_empty() { "" } else { model_report(calls, most_styles) }
    expect result.exit_code == if calls.is_empty() { 1 } else { 0 }
  })
}

test "the printed votes, origins and examples are a plain model's" (samples: List<Sample>)
    with scenarios {
  expect_model_report(samples)
}

// No function here has more than three styles.
type FewStyles = Int where 1 <= it <= 3

test "a folded report is a plain model's" (samples: List<Sample>, most_styles: FewStyles)
    with scenarios {
  expect_model_report(samples, most_styles)
}

test "a package has one vote, however many files and functions repeat a style" with scenarios {
  plain = Sample {
    caller: :outer,
    is_in_second_file: false,
    starts_function: true,
    way: :hash,
    is_broken: false,
  }

  expect_model_report([
    plain,
    plain,
    Sample { ..plain, is_in_second_file: true },
    Sample { ..plain, way: :tested, caller: :inner },
    Sample { ..plain, way: :tested, caller: :other },
  ])
}
