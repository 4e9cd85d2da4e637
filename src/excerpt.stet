// Strings some of a function's statements together as the body of a new function.
import ./outline { Function, Piece, Results }

// What an example takes from its function. Two calls with one cut have one example.
pub data Cut {
  kept: List<Size>,  // The statements, in source order. There's at least one.
  // The call's statement, if the source does something with its error that can't be shown.
  hides_handling_of: Size? = none,
}

pub data Excerpt {
  body: List<Piece>,  // It has no :block pieces.
  results: List<Piece>,
  // The variables that are declared at its top level, and not inside one of its statements.
  outer_variables: List<Size>,
  unread_count: Size,
}

type Builder {
  function: read Function,
  cut: read Cut,
  kept: read Set<Size>,       // The cut's statements, for looking up.
  marked: Set<Size> = Set(),  // The top-level statements that have `// ...` above them.
  read_symbols: Set<Size> = Set(),
  pieces: List<Piece> = [],
  unread_count: Size = 0,
}

// A kept statement whose parent isn't kept moves to the top level.
pub fn Excerpt.of(function: Function, cut: Cut) -> Excerpt {
  kept = Set.of(cut.kept)
  var builder = Builder { function, cut, kept }
  for statement in cut.kept {
    for piece in function.statements[statement].pieces {
      :name(symbol, role) = piece else continue
      if role.reads { builder.read_symbols.add(symbol) }
    }
  }

  top = cut.kept.filter(each => not (function.parent(each) is some(parent) and kept.has(parent)))
  builder.marked = Set.of(top[1..].filter(each => {
    builder.calls_method(each) and function.previous(each) is some(before) and not kept.has(before)
  }))

  :body(results) = function.blocks[function.body_around(top[0])].kind else panic("it's a body")
  outer_variables = builder.add_lines(top, assigned_only(function, cut.kept), results)
  Excerpt {
    body: builder.pieces,
    results: results.types,
    outer_variables,
    unread_count: builder.unread_count,
  }
}

// Returns the variables that these statements assign to, but don't declare.
fn assigned_only(function: Function, statements: [Size]) -> List<Size> {
  var assigned = Set<Size>(), declared = Set<Size>()
  for statement in statements {
    for piece in function.statements[statement].pieces {
      :name(symbol, role) = piece else continue
      if role.defines { declared.add(symbol) } else if role.writes { assigned.add(symbol) }
    }
  }

  assigned.difference(declared).keys()
}

// Whether the statement calls one of the library's methods, not counting the statements inside it.
fn Builder.calls_method(self, statement: Size) -> Bool {
  @function.statements[statement].operations.any(each => each.is_library_method())
    or @function.statements[statement].pieces.any(piece => {
      piece is :block(at)
        and @function.blocks[at].kind == :elements
        and @function.blocks[at].statements.any(each => @kept.has(each) and @calls_method(each))
    })
}

// Adds a block's kept statements, and marks the gaps. `in_scope` is the variables that its header
// declares. Returns those and the ones that its own statements declare.
fn Builder.add_lines(
  edit self,
  statements: [Size],
  take in_scope: List<Size>,
  results: Results?,
) -> List<Size> {
  last = statements.last()
  ending = if last is some(at) and @kept.has(at) and @function.statements[at].is_exit() {
    last
  } else {
    none
  }

  @add_each(
    if ending is none { statements } else { statements[..statements.size - 1] },
    edit in_scope,
  )

  // Go refuses a variable that's never read.
  for symbol in in_scope {
    if @read_symbols.has(symbol) { continue }
    @read_symbols.add(symbol)
    @unread_count += 1
    @pieces.append([:code("\n_ = "), :name(symbol, :read)])
  }

  if ending is some(exit) { @add_each([exit], edit in_scope) }
  has_returned = ending is some(exit) and @function.statements[exit].kind == :returning
  if results is some(needed) and not needed.zero_values.is_empty() and not has_returned {
    @pieces.push(:code("\nreturn"))
    @pieces.extend(needed.zero_values)
  }

  in_scope
}

fn Builder.add_each(edit self, statements: [Size], edit in_scope: List<Size>) {
  var is_in_gap = false
  for statement in statements {
    is_kept = @kept.has(statement)
    if is_kept {
      @pieces.push(:code(if @marked.has(statement) { "\n// ...\n" } else { "\n" }))
      if statement == @cut.hides_handling_of {
        @pieces.push(:code("// The source handles the error, but not all of that can be shown.\n"))
      }

      @add_statement(statement, edit in_scope)
    } else if not is_in_gap {
      @pieces.push(:code("\n// ..."))
    }

    is_in_gap = not is_kept
  }
}

fn Builder.add_statement(edit self, statement: Size, edit in_scope: List<Size>) {
  function = @function

  // A case takes over what its switch declares, since that has no other place to read it.
  var declared = if function.is_part(statement) { replace(edit in_scope, []) } else { [] }
  for piece in function.statements[statement].pieces {
    :block(at) = piece else {
      if piece is :name(symbol, :declare | :implied) { declared.push(symbol) }
      @pieces.push(piece)
      continue
    }

    block = function.blocks[at]
    size_before = @pieces.size
    match block.kind {
      :code => _ = @add_lines(block.statements, replace(edit declared, []), none)
      :body(results) => _ = @add_lines(block.statements, [], results)
      :clauses => {
        var header = replace(edit declared, [])
        @add_each(block.statements, edit header)
      }
      :elements => @add_each(block.statements, edit declared)
    }

    // A brace follows, unless this is the block of a case.
    is_case = block.kind == :code and function.is_part(statement)
    if @pieces.size > size_before and not is_case { @pieces.push(:code("\n")) }
  }

  in_scope.append(declared)
}
