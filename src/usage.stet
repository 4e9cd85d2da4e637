// One call of a library function, as it's counted and shown.
import ./draft { Draft }
import ./excerpt { Cut }
import ./outline { Function, Line, Operation }
import ./partners { Partners }
import ./survey { Survey }
import ./trim

pub data Usage {
  callee: Text,
  package: Text,  // The caller's import path.
  file: Text,
  line: Line,
  steps: List<Text>,
  draft: Frozen<Draft>?,  // A call that can't be made into an example still counts.
}

spec fn is_counted(call: Operation, wanted: [Text]) -> Bool {
  call.is_library and call.kind == :call and (wanted.size == 0 or wanted.has(call.name))
}

spec fn counted_in(operations: [Operation], wanted: [Text]) -> [(Text, Line)] {
  operations.filter(call => is_counted(call, wanted)).map(call => (call.name, call.line))
}

// Whether this is the draft of the statements that are kept for one of the calls on its line.
spec fn Usage.has_own_draft(self, function: Function, all_partners: Partners) -> Bool {
  any anchor, statement in function.statements {
    any call in statement.operations {
      call.name == @callee
        and call.line == @line
        and @draft == draft_of(
          function,
          trim.trim(function, Survey.of(function), anchor, call, all_partners).cut,
        )
    }
  }
}

fn draft_of(function: Function, cut: Cut) -> Frozen<Draft>? {
  Frozen.of(try Draft.of(function, cut))
}

// Returns a function's calls of the library, or only those of `wanted` if that names any.
pub fn usages_in(
  package: Str,
  function: Function,
  wanted: [Text],
  all_partners: Partners,
) -> List<Usage> {
  // A call votes for the package that it's in, and names its own file.
  claim every usage in result { usage.package == package and usage.file == function.file }

  // Each call is there once, with its own name and line.
  claim result.map(usage => (usage.callee, usage.line))
    == function.statements.flat_map(statement => counted_in(statement.operations, wanted))

  // Sharing drafts never gives a call another's.
  claim every usage in result { usage.has_own_draft(function, all_partners) }

  survey = Survey.of(function)
  var usages = List<Usage>()
  for anchor, statement in function.statements {
    invariant every usage in usages { usage.has_own_draft(function, all_partners) }

    // A statement may have thousands of calls. Those that have the same cut share a draft.
    var drafts = Map<Cut, Frozen<Draft>?>()
    for call in statement.operations {
      invariant every usage in usages { usage.has_own_draft(function, all_partners) }
      invariant every cut, draft in drafts { draft == draft_of(function, cut) }

      if not call.is_library_call() or not (wanted.is_empty() or wanted.has(call.name)) { continue }
      trimmed = trim.trim(function, survey, anchor, call, all_partners)
      cut = trimmed.cut
      if not drafts.has(cut) { drafts[cut] = draft_of(function, cut) }
      usages.push(Usage {
        callee: call.name,
        package,
        file: function.file,
        line: call.line,
        steps: trimmed.steps,
        draft: drafts[cut],
      })
    }
  }

  usages
}
