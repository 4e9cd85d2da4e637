// Finds the statements that set the errors that an example checks. Without them, one call's check
// would seem to be another's.
part of trim

// Returns the setters that have to be shown if this statement is, along with `others`.
// `is_wanted` says that it's shown for its own sake, and not for another statement's.
fn Trimmer.setters_for(self, statement: Size, others: Set<Size>, is_wanted: Bool) -> List<Size> {
  var setters = List<Size>()
  for error in @errors_in(statement) {
    if @checks(statement, error) and statement > @anchor {
      setters.extend(@setters_of(error, statement, is_wanted))
    }

    if statement >= @anchor { continue }

    // As far as the call, an error can be a placeholder, unless it's seen to be set above its
    // check.
    for other in @kept.keys() + others.keys() {
      (above, below) = (min(statement, other), max(statement, other))
      if above < below <= @anchor and @sets(above, error) and @checks(below, error) {
        setters.extend(
          @setters_of(
            error,
            below,
            is_wanted: below == @anchor or (below == statement and is_wanted),
          )
        )
      }
    }
  }

  setters + setters.flat_map(setter => @unshown_renewals(setter))
}

// Returns the nearest statement that can have set the error that's checked, and the nearest that
// must have. Of the links, such as `err = wrap(err)` and `if err == nil { err = f() }`, which carry
// an earlier error on, it returns one that's nearer still.
fn Trimmer.setters_of(self, error: Size, check: Size, is_wanted: Bool) -> List<Size> {
  function = @function
  survey = @survey
  is_deferred = @delay_of(check, waits: false) == :deferred
  inside = @mentions_inside(check, survey.after(error, check))
  is_link = @sets(check, error)
    or inside.any(each => each.replaces and function.parent(each.statement) == check)
  var setters = List<Size>(), has_nearest = false
  for at, mention in reverse survey.before(error, check) {
    setter = mention.statement
    if not mention.replaces or @is_elsewhere(setter) { continue }

    // A parameter has no setter, and a deferred check is of whichever error is set last.
    if mention.defines and mention.reads_first { break }
    if is_deferred and @delay_of(setter, waits: false) != :deferred { break }

    always_runs = @is_in_line(setter) or @is_within(check, function.statements[setter].block)
    if always_runs and (not mention.reads_first or setter == @anchor) {
      if not @can_run_after(check, setter) { continue }

      // With a nearer one shown, the first of all can be left to a placeholder.
      if at > 0 or setters.is_empty() { setters.push(setter) }
      break
    }

    // A link that's only there for another check doesn't bring a third. There may be any number.
    is_in_check = mention.is_check(@function)
      or (function.parent(setter) is some(parent) and @checks(parent, error))
    carries_on = mention.reads_first or is_in_check
    is_needed = if carries_on {
      setters.is_empty() and (is_wanted or not (is_link and is_in_check))
    } else {
      not has_nearest
    }

    if is_needed and @can_run_after(check, setter) {
      setters.push(setter)
      has_nearest = not carries_on
    }
  }

  setters
}

fn Trimmer.can_run_after(self, later: Size, earlier: Size) -> Bool {
  @survey.reach_after(@function, earlier).has(@function.statements[later])
}

fn Trimmer.errors_in(self, statement: Size) -> List<Size> {
  symbols_in(@function.statements[statement].pieces).filter(at => @function.symbols[at].is_error)
}

fn Trimmer.sets(self, statement: Size, error: Size) -> Bool {
  @survey.mention(error, statement) is some(mention) and mention.replaces
}

// Whether the statement checks the error that it finds in this variable.
fn Trimmer.checks(self, statement: Size, error: Size) -> Bool {
  @survey.mention(error, statement) is some(mention) and mention.is_check(@function)
}

// Of a variable's mentions after a statement, returns those that are inside it.
fn Trimmer.mentions_inside(self, statement: Size, later: [Mention]) -> [Mention] {
  statements = @function.statements
  later[
    ..later.partition_point(each => statements[each.statement].end <= statements[statement].end)
  ]
}
