// Follows a call's error down its function, until it's compared with nil or overwritten.
import ./outline { Function, Offset }
import ./reach { Reach }
import ./survey { Mention, Survey }

// A statement that reads the variable while it still holds the call's error.
pub data Reader {
  mention: Mention,
  is_check: Bool,
  is_inside_check: Bool,  // It's in a block, or a later case, of one that checked the error.
}

pub type Trail {
  function: read Function,
  survey: read Survey,
  unseen: [Mention],
  ahead: Reach,           // What would still find the call's error in the variable.
  checked_until: Offset,  // The end of the checks so far, or 0.
}

// `start` is the statement that puts the call's error in the variable `error`.
pub fn Trail.of(function: Function, survey: Survey, error: Size, start: Size) -> Trail {
  statement = function.statements[start]
  Trail {
    function,
    survey,
    unseen: survey.in_source_from(error, start)[1..],
    ahead: survey.reach_after(function, start),
    checked_until: if statement.checks_error(is_tested: false) { statement.end } else { 0 },
  }
}

pub fn Trail.next(edit self) -> Reader? {
  while @unseen.first() is some(mention) {
    statement = @function.statements[mention.statement]
    if @ahead.ends_before(statement) { break }
    @unseen = @unseen[1..]
    if not @ahead.has(statement) { continue }

    is_check = mention.is_check(@function)
    is_inside_check = statement.end <= @checked_until
    if is_check {
      @checked_until = max(@checked_until, @function.statements[@whole(mention)].end)
    }

    if mention.replaces or mention.compares_nil { @end_after(mention, is_inside_check) }

    // `if err = wrap(err); err != nil` reads the old error, but with `err = f()` only the new one.
    if mention.reads_first { return Reader { mention, is_check, is_inside_check } }
  }

  none
}

// An overwrite or a comparison with nil ends the trail, but only for what can run after it.
fn Trail.end_after(edit self, mention: Mention, is_inside_check: Bool) {
  statement = @function.statements[mention.statement]
  if mention.replaces and is_inside_check and not statement.has_call {
    // After `if err == io.EOF { err = nil }`, any error that's left is still the call's.
    @ahead.skip_block(@function, statement.block)
  } else {
    last = if mention.compares_nil { @whole(mention) } else { mention.statement }
    @ahead.remove(@survey.reach_after(@function, last))
  }
}

// A case stands for its whole switch, and an element for the statement that has its literal.
fn Trail.whole(self, mention: Mention) -> Size {
  if not @function.is_part(mention.statement) { return mention.statement }
  @function.parent(mention.statement) else panic("a part has a parent")
}
