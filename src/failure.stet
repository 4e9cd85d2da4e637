// Follows the call's error to the statements that handle it, and finds what of that can't be shown.
part of trim

data Handler {
  statement: Size,
  error: Size?,  // The variable, unless the call's own statement uses the error without one.
  is_check: Bool,
  is_visible: Bool = true,  // It names the error somewhere that no guessed placeholder hides.
}

fn Trimmer.handle_error(edit self, call: Operation) {
  kind = @function.statements[@anchor].kind
  step = control_step(kind, Outcome.of_error(call.is_tested))
  is_check = call.is_tested or kind == :branch
  if call.error is some(:assigned(variables)) {
    if step is some(own) { @add_step(@anchor, own) }
    for error in variables {
      if is_check {
        @handlers.push(Handler { statement: @anchor, error, is_check })
      }

      @follow_error(error)
    }
  } else {
    @add_step(@anchor, step else "pass error on")
    if is_check {
      @handlers.push(Handler { statement: @anchor, error: none, is_check })
    }
  }
}

// Follows an error until it's compared with nil, or overwritten. It's handled by its first reader,
// and then by whatever checks or returns it.
fn Trimmer.follow_error(edit self, error: Size) {
  function = @function
  survey = @survey
  anchor = function.statements[@anchor]
  mentions = survey.in_source_from(error, @anchor)
  var ahead = survey.reach_after(function, @anchor)
  var is_first = anchor.kind != :branch  // A branch checks the error of a call in its header.
  var check_end: Offset = if is_first { 0 } else { anchor.end }
  for mention in mentions[1..] {
    at = mention.statement
    statement = function.statements[at]
    if ahead.ends_before(statement) or (mentions[0].compares_nil and not is_first) { break }
    if not ahead.has(statement) { continue }
    is_in_check = statement.end <= check_end
    whole = if function.is_part(at) {
      function.parent(at) else panic("a part has a parent")
    } else {
      at
    }

    // `if err = wrap(err); err != nil` reads the old error, but with `err = f()` only the new one.
    is_check = @is_check(mention)
    if mention.reads_first and (is_first or is_check or statement.kind == :returning) {
      is_visible = not mention.is_hidden or survey.mention(error, at)?.reads_first == true
      @handlers.push(Handler { statement: at, error, is_check, is_visible })
      if is_first and is_visible { _ = @keep(at, :bare) }  // The others wait for round_off.
      if is_check or not is_in_check {
        step = control_step(statement.kind, Outcome.of_error(mention.tests))
        @add_step(at, step else "pass error on")
      }

      if is_check { check_end = max(check_end, function.statements[whole].end) }
      is_first = false
    }

    // After `if err == io.EOF { err = nil }`, any error that's left is still the call's.
    if mention.replaces and is_in_check and not statement.has_call {
      ahead.skip_block(function, statement.block)
    } else if mention.replaces or mention.compares_nil {
      ahead.remove(survey.reach_after(function, if mention.compares_nil { whole } else { at }))
    }
  }
}

// Whether the example lacks some of what a handler does, because that can't be shown.
fn Trimmer.is_cut_short(self, handler: Handler) -> Bool {
  if not @kept.has(handler.statement) { return true }
  if handler.error is some(error) {
    mentions = @survey.in_source_from(error, handler.statement)
    if mentions[0].is_hidden { return true }
    for mention in @mentions_inside(handler.statement, mentions[1..]) {
      if mention.reads_first and (mention.is_hidden or @is_lost(mention.statement)) { return true }
      if mention.replaces and not mention.reads_first { break }
    }
  }

  handler.is_check and @has_hollow_branch(handler.statement)
}

// Whether a check's branch for an error is left empty, or without its exit.
fn Trimmer.has_hollow_branch(self, check: Size) -> Bool {
  @function.statements[check].pieces.any(piece => {
    :block(at) = piece else return false
    block = @function.blocks[at]
    inner = block.statements
    last = inner.last() else return false
    match block.kind {
      :code if not block.is_success => (@function.statements[last].is_exit() and @is_lost(last))
        or (not inner.any(each => @kept.has(each)) and inner.any(each => @is_lost(each)))
      // Unless the cases check the error, the header does, and so they're all its branches.
      :clauses => not @handlers.any(
        each => each.is_check and @function.parent(each.statement) == check
      ) and inner.any(each => @is_lost(each) or (@kept.has(each) and @has_hollow_branch(each)))
      else => false
    }
  })
}

fn Trimmer.is_lost(self, statement: Size) -> Bool {
  not @kept.has(statement) and not @can_keep(statement)
}
