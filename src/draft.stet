// Makes an excerpt into Go source that stands by itself, with its imports and placeholders.
import ./excerpt { Cut, Excerpt }
import ./names { Names, were_alike }
import ./outline { Function, Piece, Symbol }
import ./placeholders { Placeholder }

// An example that hasn't been checked or formatted yet.
pub data Draft {
  source: Text,           // It has no package clause.
  own_types: List<Text>,  // The calling package's types that it names.
  // How many of those it has, and packages other than the library and the standard ones.
  unfamiliar_count: Size,
  guess_count: Size,     // How many of its placeholders have a guessed type.
  hides_handling: Bool,  // It says that its source does more with the error than it can show.
  // How many variables come from nowhere or go nowhere: its placeholders and its unread results.
  loose_ends: Size,
}

// How much there is to read, in lines and then in bytes. A loose end's line counts double, since it
// leaves the reader to guess.
pub fn Draft.effort(self) -> (Int, Int) { (@source.count("\n") + @loose_ends, @source.size) }

// What a draft is written from.
data Plan { excerpt: Excerpt, variables: List<Placeholder>, used: List<Size>, names: Names }

// Every variable is defined or has a placeholder of its own type, and no two things are confused.
spec fn Plan.is_sound(self, symbols: [Symbol]) -> Bool {
  placeholders.cover(@variables, symbols, @excerpt.body)
    and placeholders.have_own_types(@variables, symbols)
    and every a, name in @names.of_symbol {
      every b, other in @names.of_symbol {
        if a != b and name == other {
          were_alike(symbols, a, b)
            and not (@excerpt.outer_variables.has(a) and @excerpt.outer_variables.has(b))
            and every variable in @variables { variable.symbol != a }
        }
      }
    }
}

// Returns none if a variable needs a placeholder, and its type can't be written.
fn Plan.of(function: Function, cut: Cut) -> Plan? {
  claim if result is some(plan) { plan.is_sound(function.symbols) }

  symbols = function.symbols
  excerpt = Excerpt.of(function, cut)
  variables = placeholders.needed_by(symbols, excerpt.body) catch _ { return none }

  var used = List<Size>(), seen = Set<Size>()
  for variable in variables { gather(symbols, variable.spelled_type, edit used, edit seen) }
  gather(symbols, excerpt.results + excerpt.body, edit used, edit seen)

  hoisted = Set.of(variables.map(variable => variable.symbol))
  names = Names.choose(symbols, used, Set.of(excerpt.outer_variables), hoisted)
  Plan { excerpt, variables, used, names }
}

spec fn Plan.placeholder_lines(self) -> [u8] {
  @variables.flat_map(variable => {
    name = @names.of_symbol.get(variable.symbol) else ""
    comment = if variable.is_guess { " // placeholder (guessed type)" } else { " // placeholder" }
    "\nvar {name} ".bytes + @names.spelling(variable.spelled_type) + comment.bytes
  })
}

spec fn Plan.is_ending(self, text: [u8]) -> Bool {
  statements = @names.spelling(@excerpt.body) + "\n}\n".bytes
  text == @placeholder_lines() + statements
    or text == @placeholder_lines() + "\n".bytes + statements
}

// Returns the rest of the function: a line for each placeholder, and then the statements.
fn Plan.ending(self, follows_declarations: Bool) -> Text {
  claim @is_ending(result.bytes)

  var text = ""
  for variable in @variables {
    name = @names.of_symbol[variable.symbol]
    comment = if variable.is_guess { " // placeholder (guessed type)" } else { " // placeholder" }
    text.add("\nvar {name} {@names.text(variable.spelled_type)}{comment}")
  }

  gap = if follows_declarations or not text.is_empty() { "\n" } else { "" }
  "{text}{gap}{@names.text(@excerpt.body)}\n}\n"
}

// Returns none if the statements name something that can't be declared.
pub fn Draft.of(function: Function, cut: Cut) -> Draft? {
  // The source ends with the placeholders and the statements of a sound plan.
  claim if result is some(draft) {
    Plan.of(function, cut) is some(plan)
      and plan.is_sound(function.symbols)
      and any at in 0..=draft.source.size { plan.is_ending(draft.source.bytes[at..]) }
  }

  symbols = function.symbols
  plan = try Plan.of(function, cut)
  Plan { excerpt, variables, used, names } = plan
  var imports = List<Text>(), own_types = List<Text>(), type_parameters = List<Text>()
  var declarations = "", local_types = ""
  for at in used {
    symbol = symbols[at]
    name = names.of_symbol[at]
    match symbol.kind {
      // These are declared elsewhere, so they can't take a number when one hides the other.
      :own_type | :builtin if name != symbol.name => return none
      :package(path, _) => imports.push("{if name == symbol.name { "" } else { name }} \"{path}\"")
      :own_type => own_types.push(name)
      :type_parameter => type_parameters.push(try names.declare(at, symbol))
      :local_type => local_types.add("\ntype {try names.declare(at, symbol)}")
      :constant => declarations.add("\nconst {try names.declare(at, symbol)}")
      :variable | :stand_in | :builtin => {}
      :unknown => return none
    }
  }

  var source = match imports {
    [] => ""
    [only] => "import {only}\n\n"
    else => "import (\n{imports.join("\n")}\n)\n\n"
  }

  // The function's results may name a local type, and a local type may name a type parameter.
  if type_parameters.is_empty() {
    source.add("{local_types}\n\n")
  } else {
    declarations = local_types + declarations
  }

  if not own_types.is_empty() {
    source.add("// Types of the calling package: {own_types.join(", ")}.\n")
  }

  source.add("func {names.function}")
  if not type_parameters.is_empty() { source.add("[{type_parameters.join(", ")}]") }
  source.add("() ({names.text(excerpt.results)}) \{{declarations}")
  spec start = source.size
  source.add(plan.ending(follows_declarations: not declarations.is_empty()))
  prove plan.is_ending(source.bytes[start..])
  unfamiliar_count = used.count(at => symbols[at].kind is :own_type | :package(_, false))
  guess_count = variables.count(variable => variable.is_guess)
  loose_ends = variables.size + excerpt.unread_count
  Draft {
    source,
    own_types,
    unfamiliar_count,
    guess_count,
    hides_handling: cut.hides_handling_of is not none,
    loose_ends,
  }
}

// Adds the symbols that the pieces name to `used`, each after those that its declaration needs.
fn gather(symbols: [Symbol], pieces: [Piece], edit used: List<Size>, edit seen: Set<Size>) {
  for piece in pieces {
    :name(at, _) = piece else continue
    if seen.has(at) { continue }
    seen.add(at)
    if not symbols[at].is_variable() and symbols[at].declaration is some(declaration) {
      gather(symbols, declaration, edit used, edit seen)
    }

    used.push(at)
  }
}
