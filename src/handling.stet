// Follows a call's results on to the statements that handle them.
part of trim

fn Trimmer.handle(edit self, call: Operation) {
  function = @function
  statement = function.statements[@anchor]
  chain = statement.operations.filter(each => is_inside(call, each))

  // What comes out of another package's function isn't the library's result.
  own = chain[..chain.find_where(each => not each.is_library) else chain.size]
  failing = own.first_where(each => each.error is some(:assigned(_) | :used))
  if failing is some(each) { @handle_error(each) }
  if own.size < chain.size { return }

  // `if _, err := f(), g(); err != nil` tests nothing of f's.
  values = @results_of(@anchor).filter(at => not function.symbols[at].is_error)
  is_unused = values.is_empty() and chain.any(each => each.error == :dropped)
  if failing is none
      and not (is_unused and statement.kind == :branch)
      and value_step(statement.kind) is some(step) {
    @add_step(@anchor, step)
  }

  for variable in values { @follow_value(variable) }
}

// Returns the variables that a statement gives a new value.
fn Trimmer.results_of(self, statement: Size) -> List<Size> {
  symbols_in(@function.statements[statement].pieces).filter(variable => {
    @survey.mention(variable, statement) is some(mention) and mention.replaces
  })
}

// The step, if any, that a statement of this kind takes with a result that isn't an error.
table value_step(kind: StatementKind) -> Str? {
  :looping => "loop"
  :branch  => "test result"
  else     => none
}

// Shows each new thing that the library does with a value, how it's cleaned up, and its first use.
fn Trimmer.follow_value(edit self, variable: Size) {
  var is_first = true, has_cleanup = false
  survey = @survey
  usual_calls = @choose_usual_calls(variable)
  for mention in survey.after(variable, @anchor) {
    statement = mention.statement
    if @is_elsewhere(statement) { continue }
    if mention.reads {
      kind = @function.statements[statement].kind

      // `if err := use(value); err != nil` tests the outcome of that use, and not the value.
      is_test = kind == :branch and @results_of(statement).is_empty()
      control = if is_test or kind == :looping { value_step(kind) } else { none }
      if @uses_library(statement) {
        if @is_new(statement) { _ = @keep_as_step(statement) }
      } else if kind == :deferred {
        is_displaced =
          @function.statements[statement].operations.any(each => @displaced.has(each.offset))
        has_cleanup = has_cleanup or (not is_displaced and @keep_as_step(statement))
      } else if is_first and control is some(step) {
        if @keep(statement, :bare) { @add_step(statement, step) }
      } else if is_first and survey.clarity[statement] == :plain and @is_near(statement) {
        _ = @keep(statement, :bare)
      }

      is_first = false
    }

    if mention.replaces { break }
  }

  for statement in usual_calls { _ = @keep_as_step(statement) }
}

// Whether the statement can be kept without any more around it.
fn Trimmer.is_near(self, statement: Size) -> Bool {
  @is_in_line(statement) or (@function.parent(statement) is some(parent) and @kept.has(parent))
}
