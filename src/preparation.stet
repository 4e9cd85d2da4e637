// Follows a call's arguments back to the statements that prepare them. A variable whose story is
// long, or depends on the caller's own code, reads better as a placeholder.
part of trim

// How many changes by code other than the library's are worth showing for one variable.
const most_plain_changes = 2

// `is_direct` says that the library is given these variables. Others only lead to those that it's
// given, and are followed only if they come from the library too.
fn Trimmer.prepare(edit self, symbols: [Size], user: Size, is_direct: Bool) {
  for symbol in symbols {
    if not @function.symbols[symbol].is_variable() or @prepared.has(symbol) { continue }
    @prepared.add(symbol)
    for statement in @show_history(symbol, user, is_direct) {
      if not @is_in_line(statement) { continue }
      inputs = symbols_in(@function.statements[statement].pieces)
      @prepare(inputs, statement, is_direct: @uses_library(statement))
    }
  }
}

// Shows how a variable got the value that it has at `user`. Returns the statements that it added.
fn Trimmer.show_history(edit self, variable: Size, user: Size, is_direct: Bool) -> List<Size> {
  var shown = List<Size>(), plain_changes = List<Size>()
  var origin: Size? = none, is_origin_stale = false
  survey = @survey
  for mention in reverse survey.before(variable, user) {
    statement = mention.statement

    // A header such as `for rows.Next()` prepares a variable without writing to it.
    is_header = @path.has(statement) or @is_guard(statement)
    if not (mention.writes or is_header) or @is_elsewhere(statement) { continue }
    starts_afresh = mention.defines or (mention.replaces and not mention.reads)
    if starts_afresh and @is_in_line(statement) {
      origin = statement
      break
    }

    if starts_afresh {
      is_origin_stale = true
    } else if @uses_library(statement) {
      if @is_new(statement) and @keep_as_step(statement) { shown.push(statement) }
    } else if mention.writes {
      plain_changes.push(statement)
    }
  }

  first = origin else return shown
  if @function.symbols[variable].declaration is none {
    // It can't be a placeholder, so its origin is kept even if that would mislead.
    if @keep(first, :bare) {
      @add_steps(first, @function.statements[first].operations)
      shown.push(first)
    }
  } else if @is_new(first) and not is_origin_stale {
    if @keep_as_step(first) { shown.push(first) }
  } else if is_direct and not is_origin_stale and @is_simple_story(first, plain_changes) {
    for statement in [first] + plain_changes {
      if @keep_as_step(statement) { shown.push(statement) }
    }
  }

  shown
}

// Whether this is a test such as `if !rows.Next()`, which comes before the call and not around it.
fn Trimmer.is_guard(self, statement: Size) -> Bool {
  @function.statements[statement].kind == :branch
    and @function.statements[statement].operations.any(each => each.is_library_method())
    and @is_in_line(statement)
}

fn Trimmer.is_simple_story(self, origin: Size, changes: [Size]) -> Bool {
  changes.size <= most_plain_changes
    and not @uses_library(origin)
    and ([origin] + changes).all(each => {
      @function.statements[each].kind is :simple | :deferred
        and @survey.clarity[each] == :plain
        and @is_in_line(each)
        and not @path.has(each)
    })
}
