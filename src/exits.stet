// Lets a result's call in an early exit give way to a later call of the same method.
part of trim

data MethodCall { statement: Size, operation: Operation }

// Keeps the usual call of each of a value's methods that's first called in an early exit, and notes
// the calls that it displaces. Returns the statements of the usual calls.
fn Trimmer.choose_usual_calls(edit self, variable: Size) -> List<Size> {
  var chosen = List<Size>()
  calls = @method_calls(variable).filter(each => not @shown_operations.has(each.operation.name))
  for _, same in calls.group_by(each => (each.operation.name, each.operation.receiver else [])) {
    at = same.find_where(each => @can_be_usual(each.statement)) else continue
    exit = @exits_around(same[at].statement).first() else continue

    // The usual call may still be in an exit, if that's around the first one.
    later = same[at + 1..].filter(each => {
      @exits_around(each.statement)
          .all(other => other != exit and @is_within(same[at].statement, other))
        and @can_be_usual(each.statement)
    })

    usual = later.min_by(
      each => (@exits_around(each.statement).size, not @is_in_line(each.statement))
    ) else continue
    _ = @keep(usual.statement, :full)
    chosen.push(usual.statement)
    for each in same {
      if each.statement < usual.statement { @displaced[each.operation.offset] = each.statement }
    }
  }

  chosen
}

// Returns the calls, such as v.Close() or v.Body.Close(), on the value that the anchor gives a
// variable.
fn Trimmer.method_calls(self, variable: Size) -> List<MethodCall> {
  function = @function
  survey = @survey
  var calls = List<MethodCall>(), ahead = survey.reach_after(function, @anchor)
  for mention in survey.after(variable, @anchor) {
    statement = function.statements[mention.statement]
    if ahead.ends_before(statement) { break }
    if not ahead.has(statement) { continue }
    for operation in statement.operations {
      first =
        statement.pieces[operation.start..operation.end].first_where(each => each is not :code(_))
      if operation.kind == :call and first is some(:name(symbol, _)) and symbol == variable {
        calls.push(MethodCall { statement: mention.statement, operation })
      }
    }

    if mention.replaces {
      ahead.remove(survey.reach_after(function, mention.statement))
    }
  }

  calls
}

fn Trimmer.can_be_usual(self, statement: Size) -> Bool {
  not @misleads(statement) and @can_keep(statement)
}

// Returns the blocks that end by leaving, and have this statement but not the call, innermost
// first.
fn Trimmer.exits_around(self, statement: Size) -> List<Size> {
  function = @function
  at = function.statements[statement].block
  if @open_blocks.has(at) { return [] }
  block = function.blocks[at]
  outer = @exits_around(block.owner else panic("the function's body is open"))
  is_exit = block.kind == :code
    and function.statements[block.statements[block.statements.size - 1]].is_exit()
  if is_exit { [at] + outer } else { outer }
}

// An early exit that's shown for another reason keeps its call, which isn't a step.
fn Trimmer.keep_displaced(edit self, block: Size) {
  for statement in @displaced.values() {
    if block == (@exits_around(statement).first() else @function.statements[statement].block) {
      @keep_as_filler(statement)
    }
  }
}
