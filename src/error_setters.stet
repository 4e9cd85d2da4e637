// Finds the statements that set the errors that an example checks. Without them, one call's check
// would seem to be another's.
part of trim

// Why a statement is in the example: for itself, or only because another needs it.
type Purpose = own_sake | support

// Returns the setters that have to be shown if this statement is, along with `others`.
fn Trimmer.setters_for(self, statement: Size, others: Set<Size>, purpose: Purpose) -> List<Size> {
  var setters = List<Size>()
  for error in @errors_in(statement) {
    if statement < @anchor {
      setters.extend(@setters_above_call(error, statement, others, purpose))
    } else if statement > @anchor and @checks(statement, error) {
      setters.extend(@setters_of(error, statement, purpose))
    }
  }

  setters + setters.flat_map(setter => @unshown_renewals(setter))
}

// As far as the call, an error can be a placeholder, unless it's seen to be set above its check.
// The statement may be either of those two.
fn Trimmer.setters_above_call(
  self,
  error: Size,
  statement: Size,
  others: Set<Size>,
  purpose: Purpose,
) -> List<Size> {
  var setters = List<Size>()
  for other in @kept.keys() + others.keys() {
    (above, below) = (min(statement, other), max(statement, other))
    if not (above < below <= @anchor and @sets(above, error) and @checks(below, error)) { continue }
    its_purpose: Purpose = if below == @anchor {
      :own_sake
    } else if below == statement {
      purpose
    } else {
      :support
    }

    setters.extend(@setters_of(error, below, its_purpose))
  }

  setters
}

// Returns up to three of the statements that set the error that's checked, the nearest first:
//
//   err = f()                    The origin is the nearest that must have set it.
//   if ok { err = g() }          Below that, the rival is the nearest that can have replaced it.
//   if err == nil { err = h() }  Below that, the link is the nearest that carries it on.
//   if err != nil { ... }
fn Trimmer.setters_of(self, error: Size, check: Size, purpose: Purpose) -> List<Size> {
  earlier = @survey.before(error, check)
  is_deferred = @is_deferred(check)
  start = earlier.find_last_where(each => {
    each.replaces
      and (@ends_search(each, is_deferred) or @must_set(each, check))
      and not @is_elsewhere(each.statement)
  })

  candidates = mentions_below(earlier, start)
  rival = candidates.find_last_where(each => {
    each.replaces and not @is_link(each, error) and @can_set(each, check)
  })

  // A link that's only there as support doesn't bring another check that's a link, since there may
  // be any number in a run.
  is_in_run = purpose == :support and @overwrites(check, error)
  link = mentions_below(candidates, rival).last_where(each => {
    each.replaces and not (is_in_run and @is_checked_first(each, error)) and @can_set(each, check)
  })

  var setters = List<Size>()
  if link is some(mention) { setters.push(mention.statement) }
  if rival is some(at) { setters.push(candidates[at].statement) }
  if start is some(at) and not @ends_search(earlier[at], is_deferred) {
    // With a nearer one shown, the first of all can be left to a placeholder.
    if at > 0 or setters.is_empty() { setters.push(earlier[at].statement) }
  }

  setters
}

// Returns the mentions after a position, or all of them if there's none.
fn mentions_below(mentions: [Mention], position: Size?) -> [Mention] {
  if position is some(at) { mentions[at + 1..] } else { mentions }
}

// Whether a check has no setter to show from here up. A parameter has none, and a deferred check is
// of whichever error is set last, unless a deferred statement sets it.
fn Trimmer.ends_search(self, setter: Mention, is_check_deferred: Bool) -> Bool {
  is_parameter = setter.defines and setter.reads_first
  is_parameter or (is_check_deferred and not @is_deferred(setter.statement))
}

// Whether a setter gives the variable a new error on every way to the check. The call's own error
// is new even if its statement reads the old one.
fn Trimmer.must_set(self, setter: Mention, check: Size) -> Bool {
  at = setter.statement
  (not setter.reads_first or at == @anchor)
    and (@is_in_line(at) or @is_within(check, @function.statements[at].block))
    and @can_run_after(check, at)
}

// Whether the check can see what a setter sets, on a run that makes the call.
fn Trimmer.can_set(self, setter: Mention, check: Size) -> Bool {
  not @is_elsewhere(setter.statement) and @can_run_after(check, setter.statement)
}

// A link carries an earlier error on, as `err = wrap(err)` and `if err == nil { err = f() }` do.
fn Trimmer.is_link(self, setter: Mention, error: Size) -> Bool {
  setter.reads_first or @is_checked_first(setter, error)
}

// Whether a setter is a check of the earlier error, or is directly inside one.
fn Trimmer.is_checked_first(self, setter: Mention, error: Size) -> Bool {
  setter.is_check(@function)
    or (@function.parent(setter.statement) is some(parent) and @checks(parent, error))
}

// Whether a check sets the error again, in its header or directly inside it, and so is a link too.
fn Trimmer.overwrites(self, check: Size, error: Size) -> Bool {
  inside = @mentions_inside(check, @survey.after(error, check))
  @sets(check, error)
    or inside.any(each => each.replaces and @function.parent(each.statement) == check)
}

// Whether the statement is in a function literal that's deferred.
fn Trimmer.is_deferred(self, statement: Size) -> Bool {
  @delay_of(statement, waits: false) == :deferred
}

fn Trimmer.can_run_after(self, later: Size, earlier: Size) -> Bool {
  @survey.reach_after(@function, earlier).has(@function.statements[later])
}

fn Trimmer.errors_in(self, statement: Size) -> List<Size> {
  symbols_in(@function.statements[statement].pieces).filter(at => @function.symbols[at].is_error)
}

fn Trimmer.sets(self, statement: Size, error: Size) -> Bool {
  @survey.mention(error, statement) is some(mention) and mention.replaces
}

// Whether the statement checks the error that it finds in this variable.
fn Trimmer.checks(self, statement: Size, error: Size) -> Bool {
  @survey.mention(error, statement) is some(mention) and mention.is_check(@function)
}

// Of a variable's mentions after a statement, returns those that are inside it.
fn Trimmer.mentions_inside(self, statement: Size, later: [Mention]) -> [Mention] {
  statements = @function.statements
  later[
    ..later.partition_point(each => statements[each.statement].end <= statements[statement].end)
  ]
}
