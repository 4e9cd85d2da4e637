// Names an example's symbols. Statements from several scopes end up in one, where two things that
// had the same name would clash, so one of them gets a number.
import ./outline { Piece, Symbol }

pub type Names { pub readonly of_symbol: Map<Size, Text>, pub readonly function: Text }

// `outer` is the variables that the example's statements declare at its top level.
pub fn Names.choose(
  symbols: [Symbol],
  used: [Size],
  outer: Set<Size>,
  placeholders: Set<Size>,
) -> Names {
  var of_symbol = Map<Size, Text>()
  var anywhere = Set.of(used.map(at => symbols[at].name))
  var at_top = Set<Text>(), unshadowable = Set<Text>(), given = Set<Text>()
  for at in used.sorted_by(each => (placeholders.has(each), priority(symbols[each]))) {
    symbol = symbols[at]
    is_nested = symbol.is_variable() and not outer.has(at) and not placeholders.has(at)

    // A nested variable may shadow one that's declared where it was in the source. Other names may
    // have moved: a placeholder leaves its scope, and its type can name any package.
    is_taken = if placeholders.has(at) {
      given.has(symbol.name)
    } else if is_nested {
      unshadowable.has(symbol.name)
    } else {
      at_top.has(symbol.name)
    }

    name = if is_taken { numbered(symbol.name, anywhere) } else { symbol.name }
    of_symbol[at] = name
    anywhere.add(name)
    given.add(name)
    if not is_nested { at_top.add(name) }
    if not symbol.is_variable() { unshadowable.add(name) }
  }

  function = if at_top.has("example") { numbered("example", anywhere) } else { "example" }
  Names { of_symbol, function }
}

// Those that come first keep their names.
fn priority(symbol: Symbol) -> Int {
  match symbol.kind {
    :builtin | :own_type | :unknown => 0
    :package(_, _) => 1
    :constant | :local_type | :type_parameter => 2
    :variable => 3
    :stand_in => 4
  }
}

fn numbered(name: Str, taken: Set<Text>) -> Text {
  var number = 2
  while taken.has("{name}{number}") { number += 1 }
  "{name}{number}"
}

pub fn Names.text(self, pieces: [Piece]) -> Text {
  var text = ""
  for piece in pieces {
    match piece {
      :code(code) => text.add(code)
      :name(_, :implied) => {}
      :name(symbol, _) => text.add(@of_symbol[symbol])
      :block(_) => panic("an excerpt's blocks have been filled in")
    }
  }

  text
}

// Returns a constant's or a type's name and declaration, or none if that can't be written.
pub fn Names.declare(self, at: Size, symbol: Symbol) -> Text? {
  "{@of_symbol[at]} {@text(try symbol.declaration)}"
}
