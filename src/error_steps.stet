// Finds the statements that handle the call's error, and gives them their steps.
part of trim

data Handler {
  statement: Size,
  error: Size?,  // The variable, unless the call's own statement uses the error without one.
  is_check: Bool,
  is_visible: Bool = true,  // It names the error somewhere that no guessed placeholder hides.
}

table ErrorUse | step: Str {
  looped       | "loop"
  checked      | "check error"
  returned     | "return error"
  passed_on    | "pass error on"
}

table use_of(kind: StatementKind, is_check: Bool) -> ErrorUse {
  :looping   | _     => :looped
  _          | true  => :checked
  :returning | false => :returned
  _          | false => :passed_on
}

fn Trimmer.handle_error(edit self, call: Operation) {
  statement = @function.statements[@anchor]
  is_check = statement.checks_error(call.is_tested)
  use = use_of(statement.kind, is_check)
  if call.error is some(:assigned(variables)) {
    if use != :passed_on { @add_step(@anchor, use.step) }  // Its own variable doesn't count.
    for error in variables {
      if is_check {
        @handlers.push(Handler { statement: @anchor, error, is_check })
      }

      @follow_error(error)
    }
  } else {
    @add_step(@anchor, use.step)
    if is_check {
      @handlers.push(Handler { statement: @anchor, error: none, is_check })
    }
  }
}

// An error is handled by its first reader, and then by each that checks or returns it.
fn Trimmer.follow_error(edit self, error: Size) {
  function = @function
  survey = @survey
  var trail = Trail.of(function, survey, error, @anchor)

  // A branch that has the call in its header is itself the first reader.
  if not function.statements[@anchor].checks_error(is_tested: false) {
    first = trail.next() else return

    // This one is kept at once. The others wait for round_off.
    if @add_handler(error, first).is_visible { _ = @keep(first.mention.statement, :bare) }
  }

  // The call's own statement may have compared it with nil, as a loop's header can.
  if survey.in_source_from(error, @anchor)[0].compares_nil { return }
  while trail.next() is some(reader) {
    if reader.is_check or function.statements[reader.mention.statement].kind == :returning {
      _ = @add_handler(error, reader)
    }
  }
}

// Notes a handler and its step. Inside a check, only another check has a step.
fn Trimmer.add_handler(edit self, error: Size, reader: Reader) -> Handler {
  at = reader.mention.statement
  if reader.is_check or not reader.is_inside_check {
    @add_step(at, use_of(@function.statements[at].kind, reader.is_check).step)
  }

  is_visible = not reader.mention.is_hidden or @survey.mention(error, at)?.reads_first == true
  handler = Handler { statement: at, error, is_check: reader.is_check, is_visible }
  @handlers.push(handler)
  handler
}
