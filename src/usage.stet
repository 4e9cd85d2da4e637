// One call of a library function, as it's counted and shown.
import ./draft { Draft }
import ./outline { Function, Line }
import ./survey { Survey }
import ./trim

pub data Usage {
  callee: Text,
  package: Text,  // The caller's import path.
  file: Text,
  line: Line,
  steps: List<Text>,
  draft: Draft?,  // A call that can't be made into an example still counts.
}

// Returns a function's calls of the library, or only those of `wanted` if that names any.
pub fn usages_in(package: Str, function: Function, wanted: [Text]) -> List<Usage> {
  survey = Survey.of(function)
  var usages = List<Usage>()
  for anchor, statement in function.statements {
    for call in statement.operations {
      if not call.is_library_call() or not (wanted.is_empty() or wanted.has(call.name)) { continue }
      trimmed = trim.trim(function, survey, anchor, call)
      usages.push(Usage {
        callee: call.name,
        package,
        file: function.file,
        line: call.line,
        steps: trimmed.steps,
        draft: Draft.of(function, trimmed.kept),
      })
    }
  }

  usages
}
