// What Go's type checker found out about one of a caller's functions. It's flat, so that any of its
// statements can be left out. A number here is a position in one of the Function's lists.
//
// gooutline/outline.go has these types too, so a change here is also made there and in golang.go.

// A function, or a variable that's declared outside any function.
pub data Function {
  file: Text,
  symbols: List<Symbol>,
  statements: List<Statement>,  // In source order, so each comes before those inside it.
  blocks: List<Block>,          // The first is the function's body.
}

// A case of a switch and an element of a long literal count as statements too. A whole chain of
// `if` and `else` is one statement, with a block for each branch.
pub data Statement {
  kind: StatementKind,
  block: Size,  // The block that it's in.
  pieces: List<Piece>,
  operations: List<Operation>,  // In the order that they run. Those of its blocks aren't here.
  assignments: List<Assignment>,
  has_call: Bool,  // Of any function, even one of the caller's or of a missing package.
  end: Offset,
}

// A number of bytes from the start of the file.
pub type Offset = Size

// A variable, or a chain of fields from one: a number for the variable, and then one for each
// field, embedded or not. So a.mu starts with a.
pub type Place = List<Size>

// The offset is where it has taken effect. For the last part of a `for` header, that's the loop's
// end.
pub data Assignment { place: Place, offset: Offset }

pub type StatementKind =
  | simple
  | deferred
  | spawned  // A `go` statement.
  | branch   // An `if`, a `switch` or a `select`.
  | looping
  | returning
  | stopping            // A call such as panic or log.Fatal.
  | jump(target: Size)  // A `break` or a `continue`.
  // A jump to a label, or a `fallthrough`. Only a `break` or a `continue` has a target.
  | far_jump(target: Size?)

pub data Block {
  kind: BlockKind,
  owner: Size?,
  statements: List<Size>,
  is_success: Bool,  // It's the branch of a check that's taken when an error is nil.
}

pub type BlockKind = code | clauses | elements | body(Results)

// What a function returns. Both lists are empty if that's nothing.
pub data Results { types: List<Piece>, zero_values: List<Piece> }

// A part of a statement's text. Comments are left out.
pub type Piece =
  | code(Text)
  | name(symbol: Size, role: Role)
  // A name in an argument such as errs.Wrap(err), which a guessed placeholder stands for.
  | hidden(symbol: Size, role: Role)
  | block(Size)

pub table Role | defines: Bool | reads: Bool | writes: Bool | replaces: Bool {
  declare      | true          | false       | true         | true
  // The variable of a type switch, which each case declares again without naming it.
  implied      | true          | false       | true         | true
  // Go doesn't mind if a parameter is unused, so this counts as reading it.
  parameter    | true          | true        | true         | true
  assign       | false         | false       | true         | true
  // As in x = wrap(x), which reads the old value.
  update       | false         | true        | true         | true
  // As in x.field = 1, &x or x.Reset().
  change       | false         | true        | true         | false
  read         | false         | true        | false        | false
  // It's read in a condition, such as x > 0 or isEmpty(x).
  tested       | false         | true        | false        | false
  // As in x == nil, or a switch on x that has a `case nil`.
  nil_tested   | false         | true        | false        | false
}

// What a name stands for.
pub data Symbol {
  name: Text,
  kind: SymbolKind,
  // What follows the name where it's declared, which for a variable is its type. It's none if the
  // caller couldn't write that, as when the type is private to the library.
  declaration: List<Piece>?,
  is_error: Bool,
  is_guess: Bool,  // Its type is from a package that's missing, and was worked out from its use.
}

pub type SymbolKind =
  | variable
  // A variable that takes the place of something of the caller's, such as s.path or a function.
  | stand_in
  | constant
  | local_type
  | type_parameter
  | own_type  // A type that the caller declares outside any function.
  | builtin
  | package(path: Text, is_familiar: Bool)  // A reader knows the library and Go's own packages.
  | unknown  // The type checker couldn't tell, as when a package is missing.

// A use of another package. One that isn't a call is only noted if it's of the library.
pub data Operation {
  name: Text,  // Such as Open or DB.Get. Outside the library it has its package, as in os.Open.
  kind: OperationKind,
  is_library: Bool,
  is_standard: Bool,   // It's in Go's standard library, which the library itself may be.
  error: ErrorFate?,   // It's none unless its last result is an error.
  is_tested: Bool,     // It's inside a condition.
  waits: Bool,         // It follows `defer` or `go`. Its arguments don't wait.
  makes_object: Bool,  // Its first result is more than a number, a string or a list.
  receiver: Place?,    // Only a call of one of the library's methods can have one.
  line: Line,
  offset: Offset,
  start: Size,  // It's made of the statement's pieces[start..end].
  end: Size,
}

pub type OperationKind = call | literal | set_field

// What a call's own statement does with its error.
pub type ErrorFate =
  | dropped                          // Nothing takes it, or _ does.
  | assigned(variables: List<Size>)  // There's one, unless the call returns several errors.
  | used                             // As in `return f()`, `log.Print(f())` or `errs[i] = f()`.

pub type Line = Int where it >= 1

pub fn Operation.is_library_call(self) -> Bool { @is_library and @kind == :call }
pub fn Operation.is_library_method(self) -> Bool { @is_library_call() and @name.contains(".") }

pub fn Symbol.is_variable(self) -> Bool { @kind is :variable | :stand_in }

// Whether an example would have to declare it, but its caller couldn't write that.
pub fn Symbol.is_unwritable(self) -> Bool {
  @declaration is none and @kind is not :own_type | :builtin | :package(_, _)
}

// Whether control never passes from this statement to the next.
pub fn Statement.is_exit(self) -> Bool { @kind is :returning | :stopping | :jump(_) | :far_jump(_) }

// Whether the statement checks an error that it reads. It does if that's in a condition, or
// anywhere in the header of a branch.
pub fn Statement.checks_error(self, is_tested: Bool) -> Bool { is_tested or @kind == :branch }

// Returns the statement that this one is directly inside.
pub fn Function.parent(self, statement: Size) -> Size? {
  @blocks[@statements[statement].block].owner
}

// Returns the body of the innermost function or literal around a statement.
pub fn Function.body_around(self, statement: Size) -> Size {
  block = @statements[statement].block
  if @blocks[block].kind is :body(_) { return block }
  @body_around(@parent(statement) else panic("the outermost block is a body"))
}

// Returns the statement just before this one in its block.
pub fn Function.previous(self, statement: Size) -> Size? {
  siblings = @blocks[@statements[statement].block].statements
  siblings[..siblings.partition_point(each => each < statement)].last()
}

// Whether this is a case or an element, which can't stand without its parent.
pub fn Function.is_part(self, statement: Size) -> Bool {
  @blocks[@statements[statement].block].kind is :clauses | :elements
}
