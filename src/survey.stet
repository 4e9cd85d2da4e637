// Facts about a function's statements that are worked out once, and shared by all of its calls.
import ./flow { Flow }
import ./outline { Function, Piece, Role, Symbol }
import ./reach { Jumps, Reach }

// How one statement uses one variable, not counting the statements inside it.
pub data Mention {
  statement: Size,
  defines: Bool = false,
  reads: Bool = false,
  reads_first: Bool,  // It reads the value that the variable had before the statement.
  writes: Bool = false,
  replaces: Bool = false,
  tests: Bool = false,
  compares_nil: Bool = false,
  is_hidden: Bool = false,  // A guessed placeholder stands for some of it.
}

// Whether the statement checks the error that it finds in the variable.
pub fn Mention.is_check(self, function: Function) -> Bool {
  @reads_first and function.statements[@statement].checks_error(@tests)
}

// How well a statement would read in an example, from best to worst.
pub type Clarity =
  | plain
  | needs_caller  // It names one of the caller's own functions, fields or types.
  | unshowable    // It couldn't compile.

pub type Survey {
  pub readonly mentions: List<List<Mention>>,  // For each symbol, in source order.
  pub readonly clarity: List<Clarity>,         // For each statement.
  pub readonly flow: Flow,
  jumps: Jumps,
  // Like `mentions`, but with those that are hidden, and those of variables of no known type.
  source_mentions: List<List<Mention>>,
}

pub fn Survey.of(function: Function) -> Survey {
  var mentions = List.filled(function.symbols.size, List<Mention>())
  var source_mentions = List.filled(function.symbols.size, List<Mention>())
  for at, statement in function.statements {
    for piece in statement.pieces {
      match piece {
        :name(symbol, role) => {
          if function.symbols[symbol].is_variable() { note(edit mentions[symbol], at, role) }
          note(edit source_mentions[symbol], at, role)
        }
        :hidden(symbol, role) => note(edit source_mentions[symbol], at, role, is_hidden: true)
        :code(_) | :block(_) => {}
      }
    }
  }

  clarity = function.statements.map(statement => {
    named = symbols_in(statement.pieces).map(at => function.symbols[at])
    if statement.kind is :far_jump(_) or named.any(symbol => symbol.kind == :unknown) {
      Clarity.unshowable
    } else if named.any(symbol => needs_caller(function, symbol)) {
      :needs_caller
    } else {
      :plain
    }
  })

  Survey { mentions, source_mentions, clarity, flow: Flow.of(function), jumps: Jumps.of(function) }
}

fn note(edit mentions: List<Mention>, statement: Size, role: Role, is_hidden: Bool = false) {
  if mentions.last()?.statement != statement {
    mentions.push(Mention { statement, reads_first: role.reads })
  }

  edit mention = mentions[mentions.size - 1]
  mention.defines = mention.defines or role.defines
  mention.reads = mention.reads or role.reads
  mention.reads_first = mention.reads_first or (is_hidden and role == :update)
  mention.writes = mention.writes or role.writes
  mention.replaces = mention.replaces or role.replaces
  mention.tests = mention.tests or role is :tested | :nil_tested
  mention.compares_nil = mention.compares_nil or role == :nil_tested
  mention.is_hidden = mention.is_hidden or is_hidden
}

fn needs_caller(function: Function, symbol: Symbol) -> Bool {
  if is_callers(symbol) { return true }
  declaration = symbol.declaration else return false
  symbols_in(declaration).any(at => is_callers(function.symbols[at]))
}

fn is_callers(symbol: Symbol) -> Bool { symbol.kind is :stand_in | :own_type | :local_type }

// Returns the symbols that the pieces name, each once.
pub fn symbols_in(pieces: [Piece]) -> List<Size> {
  var symbols = Set<Size>()
  for piece in pieces {
    if piece is :name(symbol, _) { symbols.add(symbol) }
  }

  symbols.keys()
}

pub fn Survey.before(self, symbol: Size, statement: Size) -> [Mention] {
  @mentions[symbol][..@mentions[symbol].partition_point(each => each.statement < statement)]
}

pub fn Survey.after(self, symbol: Size, statement: Size) -> [Mention] {
  @mentions[symbol][@mentions[symbol].partition_point(each => each.statement <= statement)..]
}

// Returns what a statement and those after it do with a symbol, whether or not that can be shown.
pub fn Survey.in_source_from(self, symbol: Size, statement: Size) -> [Mention] {
  mentions = @source_mentions[symbol]
  mentions[mentions.partition_point(each => each.statement < statement)..]
}

pub fn Survey.mention(self, symbol: Size, statement: Size) -> Mention? {
  next = try @mentions[symbol].get(@before(symbol, statement).size)
  if next.statement == statement { next } else { none }
}

pub fn Survey.reach_after(self, function: Function, statement: Size) -> Reach {
  Reach.after_statement(function, statement, @jumps)
}
