// Writes the report, in Markdown.
import printf
import ./styles { Style }
import ./usage { Usage }

// `compile` returns a call's formatted example, or none if it doesn't compile.
pub fn write(library: Str, usages: [Usage], compile: fn(Usage) -> Text?) -> Text {
  var text = "# Examples of {printf.replace_control_chars(library)}\n"
  functions = usages.group_by(usage => usage.callee).entry_list()
  for function in functions.sorted_by(each => (-styles.packages_of(each.value).size, each.key)) {
    calls = function.value
    packages = styles.packages_of(calls).size
    text.add("\n## {function.key}\n\n")
    text.add(
      "{calls.size.with_noun("call", "calls")} in {packages.with_noun("package", "packages")}.\n"
    )
    for index, style in styles.group(calls) {
      text.add("\n### Style {index + 1}: {share(style.votes(), packages)}\n\n")
      text.add("Steps: {style.steps.join(" → ")}\n\n")
      text.add(best_example(style, compile))
    }
  }

  text
}

fn share(votes: Size, packages: Size) -> Text {
  percent = (votes * 100 + packages / 2) / packages
  "{votes.with_commas()} of {packages.with_noun("package", "packages")} ({percent}%)"
}

fn best_example(style: Style, compile: fn(Usage) -> Text?) -> Text {
  for usage in style.candidates() {
    if compile(usage) is some(code) { return example(usage, code) }
  }

  first = style.usages.min_by(usage => (usage.file, usage.line)) else panic("a style has a call")
  "No call in this style can be cut down to an example that compiles. See {origin(first)}.\n"
}

// No line of Go starts with three backticks, so the code can't end the fence.
fn example(usage: Usage, code: Str) -> Text {
  // An example starts by naming its file and line.
  claim result.starts_with("From {printf.replace_control_chars(usage.file)}:{usage.line}:")

  "From {origin(usage)}:\n\n```go\n{code}```\n"
}

fn origin(usage: Usage) -> Text { "{printf.replace_control_chars(usage.file)}:{usage.line}" }
