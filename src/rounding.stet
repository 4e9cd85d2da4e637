// Rounds off what's been kept, with error checks and with something in each block. None of it gives
// a step.
part of trim

// How many of a switch's cases, or of a long literal's elements, give an idea of the rest.
const sample_size = 3

// Gives each kept statement its error check, and enough of its blocks to make sense.
fn Trimmer.round_off(edit self) {
  @round_off_from(0)

  // These come last, since a block that already shows something isn't filled.
  done = @kept.size
  for handler in copy @handlers {
    if handler.is_visible { _ = @keep(handler.statement, :full) }
  }

  @round_off_from(done)
}

fn Trimmer.round_off_from(edit self, start: Size) {
  // Statements that this keeps are added to the end of the set, and so get their own turn.
  var done: Int = start
  while done < @kept.size {
    statement = @kept.key_at(done)
    done += 1
    @keep_check_below(statement)
    function = @function
    errors = @errors_in(statement)
    for piece in function.statements[statement].pieces {
      :block(block) = piece else continue
      @keep_displaced(block)
      @fill(function.blocks[block], errors)
    }
  }
}

// Any statement brings the check of its error, if that's a branch further down its own block.
fn Trimmer.keep_check_below(edit self, statement: Size) {
  function = @function
  source = function.statements[statement]
  for mention in @first_checks(statement, _ => true) {
    check = function.statements[mention.statement]
    if check.block != source.block or check.kind != :branch { continue }

    // One check that wraps its error doesn't bring another, since there may be any number.
    if mention.replaces and source.kind == :branch { continue }
    _ = @keep(mention.statement, @support_so_far)
  }
}

// A partner brings its check from anywhere that can run after it, since that may be outside its
// block, as after `if err == nil { err = tx.Commit() }`.
fn Trimmer.keep_partners_check(edit self, call: Call) {
  function = @function
  if function.statements[call.statement].kind == :branch { return }  // It checks that itself.
  ahead = call.reach(function)
  for mention in @first_checks(call.statement, later => ahead.has(function.statements[later])) {
    _ = @keep(mention.statement, :full)
  }
}

// For each error that a statement sets, returns its next mention, if that's a check. Only the
// statements that pass `counts` are looked at.
fn Trimmer.first_checks(self, statement: Size, counts: fn(Size) -> Bool) -> List<Mention> {
  @results_of(statement).filter_map(variable => {
    if not @function.symbols[variable].is_error { return none }
    next = try @survey.after(variable, statement).first_where(each => counts(each.statement))
    if next.is_check(@function) { next } else { none }
  })
}

// `errors` is the error variables that the block's own statement names.
fn Trimmer.fill(edit self, block: Block, errors: [Size]) {
  last = block.statements.last() else return
  is_empty = not block.statements.any(each => @kept.has(each))
  if block.kind is :clauses | :elements {
    if not is_empty { return }
    for each in block.statements.first_items(sample_size) { @keep_as_filler(each) }
    return
  }

  if @function.statements[last].is_exit() { @keep_as_filler(last) }
  if not is_empty { return }

  // An error check shows what's done with the error. Any other block shows itself if it's tiny.
  report = block.statements.first_where(each => {
    errors.any(error => @survey.mention(error, each) is not none)
  })

  if report is some(statement) and @function.statements[statement].kind == :simple {
    @keep_as_filler(statement)
  } else if block.statements.size == 1 and @survey.clarity[last] == :plain {
    @keep_as_filler(last)
  }
}
