// Follows a call's results on to the statements that handle them, and rounds off what's been kept.
part of trim

// How many of a switch's cases, or of a long literal's elements, give an idea of the rest.
const sample_size = 3

fn Trimmer.handle(edit self, call: Operation) {
  function = @function
  statement = function.statements[@anchor]
  chain = statement.operations.filter(each => is_inside(call, each))

  // What comes out of another package's function isn't the library's result.
  own = chain[..chain.find_where(each => not each.is_library) else chain.size]
  failing = own.first_where(each => each.error is some(:assigned(_) | :used))
  if failing is some(each) { @handle_error(each) }
  if own.size < chain.size { return }

  // `if _, err := f(), g(); err != nil` tests nothing of f's.
  values = @results_of(@anchor).filter(at => not function.symbols[at].is_error)
  is_unused = values.is_empty() and chain.any(each => each.error == :dropped)
  if failing is none
      and not (is_unused and statement.kind == :branch)
      and control_step(statement.kind, :value) is some(step) {
    @add_step(@anchor, step)
  }

  for variable in values { @follow_value(variable) }
}

// Returns the variables that a statement gives a new value.
fn Trimmer.results_of(self, statement: Size) -> List<Size> {
  symbols_in(@function.statements[statement].pieces).filter(variable => {
    @survey.mention(variable, statement) is some(mention) and mention.replaces
  })
}

// What a statement gets from a call.
type Outcome = value | error | tested_error

fn Outcome.of_error(is_tested: Bool) -> Outcome {
  if is_tested { :tested_error } else { :error }
}

// The step, if any, that a statement of this kind takes with it.
table control_step(kind: StatementKind, outcome: Outcome) -> Str? {
  :looping   | _             => "loop"
  _          | :tested_error => "check error"
  :branch    | :error        => "check error"
  :returning | :error        => "return error"
  :branch    | :value        => "test result"
  _          | _             => none
}

// Shows each new thing that the library does with a value, how it's cleaned up, and its first use.
fn Trimmer.follow_value(edit self, variable: Size) {
  var is_first = true, has_cleanup = false
  survey = @survey
  usual_calls = @choose_usual_calls(variable)
  for mention in survey.after(variable, @anchor) {
    statement = mention.statement
    if @is_elsewhere(statement) { continue }
    if mention.reads {
      kind = @function.statements[statement].kind

      // `if err := use(value); err != nil` tests the outcome of that use, and not the value.
      is_test = kind == :branch and @results_of(statement).is_empty()
      control = if is_test or kind == :looping { control_step(kind, :value) } else { none }
      if @uses_library(statement) {
        if @is_new(statement) { _ = @keep_as_step(statement) }
      } else if kind == :deferred {
        is_displaced =
          @function.statements[statement].operations.any(each => @displaced.has(each.offset))
        has_cleanup = has_cleanup or (not is_displaced and @keep_as_step(statement))
      } else if is_first and control is some(step) {
        if @keep(statement, :bare) { @add_step(statement, step) }
      } else if is_first and survey.clarity[statement] == :plain and @is_near(statement) {
        _ = @keep(statement, :bare)
      }

      is_first = false
    }

    if mention.replaces { break }
  }

  for statement in usual_calls { _ = @keep_as_step(statement) }
}

// Whether the statement can be kept without any more around it.
fn Trimmer.is_near(self, statement: Size) -> Bool {
  @is_in_line(statement) or (@function.parent(statement) is some(parent) and @kept.has(parent))
}

// Gives each kept statement its error check, and enough of its blocks to make sense.
fn Trimmer.round_off(edit self) {
  @round_off_from(0)

  // These come last, since a block that already shows something isn't filled.
  done = @kept.size
  for handler in copy @handlers {
    if handler.is_visible { _ = @keep(handler.statement, :full) }
  }

  @round_off_from(done)
}

fn Trimmer.round_off_from(edit self, start: Size) {
  // Statements that this keeps are added to the end of the set, and so get their own turn.
  var done: Int = start
  while done < @kept.size {
    statement = @kept.key_at(done)
    done += 1
    @keep_error_check(statement)
    function = @function
    errors = @errors_in(statement)
    for piece in function.statements[statement].pieces {
      :block(block) = piece else continue
      @keep_displaced(block)
      @fill(function.blocks[block], errors)
    }
  }
}

fn Trimmer.keep_error_check(edit self, statement: Size) {
  for variable in @results_of(statement) {
    if not @function.symbols[variable].is_error { continue }
    next = @survey.after(variable, statement).first() else continue
    check = @function.statements[next.statement]
    source = @function.statements[statement]
    if check.block != source.block or check.kind != :branch or not next.reads_first { continue }

    // One check that wraps its error doesn't bring another, since there may be any number.
    if not (next.replaces and source.kind == :branch) { _ = @keep(next.statement, @support_so_far) }
  }
}

// `errors` is the error variables that the block's own statement names.
fn Trimmer.fill(edit self, block: Block, errors: [Size]) {
  last = block.statements.last() else return
  is_empty = not block.statements.any(each => @kept.has(each))
  if block.kind is :clauses | :elements {
    if not is_empty { return }
    for each in block.statements.first_items(sample_size) { @keep_as_filler(each) }
    return
  }

  if @function.statements[last].is_exit() { @keep_as_filler(last) }
  if not is_empty { return }

  // An error check shows what's done with the error. Any other block shows itself if it's tiny.
  report = block.statements.first_where(each => {
    errors.any(error => @survey.mention(error, each) is not none)
  })

  if report is some(statement) and @function.statements[statement].kind == :simple {
    @keep_as_filler(statement)
  } else if block.statements.size == 1 and @survey.clarity[last] == :plain {
    @keep_as_filler(last)
  }
}
