// Names an example's symbols. Statements from several scopes end up in one, where two things that
// had the same name would clash, so one of them gets a number.
import ./outline { Piece, Symbol }

pub type Names { pub readonly of_symbol: Map<Size, Text>, pub readonly function: Text }

// Whether these are two variables that had one name in the source.
pub spec fn were_alike(symbols: [Symbol], a: Size, b: Size) -> Bool {
  a < symbols.size
    and b < symbols.size
    and symbols[a].kind is :variable | :stand_in
    and symbols[b].kind is :variable | :stand_in
    and symbols[a].name == symbols[b].name
}

// They may keep it if neither is a placeholder, and one is still inside the statement that declares
// it.
spec fn may_share(
  symbols: [Symbol],
  outer: Set<Size>,
  placeholders: Set<Size>,
  a: Size,
  b: Size,
) -> Bool {
  were_alike(symbols, a, b)
    and not placeholders.has(a)
    and not placeholders.has(b)
    and not (outer.has(a) and outer.has(b))
}

// `outer` is the variables that the example's statements declare at its top level.
pub fn Names.choose(
  symbols: [Symbol],
  used: [Size],
  outer: Set<Size>,
  placeholders: Set<Size>,
) -> Names {
  claim every at in used { result.of_symbol.has(at) }

  // No name stands for two things, unless it did in the source and they're still in two scopes.
  claim every a, name in result.of_symbol {
    every b, other in result.of_symbol {
      if a != b and name == other { may_share(symbols, outer, placeholders, a, b) }
    }
  }

  var of_symbol = Map<Size, Text>()
  var anywhere = Set.of(used.map(at => symbols[at].name))
  var at_top = Set<Text>(), unshadowable = Set<Text>(), given = Set<Text>()
  spec written = anywhere
  order = used.sorted_by(each => (placeholders.has(each), priority(symbols[each])))
  prove every at in order { at < symbols.size and written.has(symbols[at].name) }
  prove every i in 0..order.size {
    every j in i..order.size { is_named_before(symbols, placeholders, order[i], order[j]) }
  }

  for done, at in order {
    invariant every i in 0..done { of_symbol.has(order[i]) }
    invariant every name in written { anywhere.has(name) }
    invariant every a, name in of_symbol {
      a < symbols.size
        and given.has(name)
        and anywhere.has(name)
        and (name == symbols[a].name or not written.has(name))
        and (symbols[a].is_variable() or unshadowable.has(name))
        and (at_top.has(name)
          or (symbols[a].is_variable() and not outer.has(a))
          or placeholders.has(a))
    }

    invariant every a, _ in of_symbol {
      every j in done..order.size { is_named_before(symbols, placeholders, a, order[j]) }
    }

    invariant every a, name in of_symbol {
      every b, other in of_symbol {
        if a != b and name == other { may_share(symbols, outer, placeholders, a, b) }
      }
    }

    symbol = symbols[at]
    is_nested = symbol.is_variable() and not outer.has(at) and not placeholders.has(at)

    // A nested variable may shadow one that's declared where it was in the source. Other names may
    // have moved: a placeholder leaves its scope, and its type can name any package.
    is_taken = if placeholders.has(at) {
      given.has(symbol.name)
    } else if is_nested {
      unshadowable.has(symbol.name)
    } else {
      at_top.has(symbol.name)
    }

    name = if is_taken { numbered(symbol.name, anywhere) } else { symbol.name }
    of_symbol[at] = name
    anywhere.add(name)
    given.add(name)
    if not is_nested { at_top.add(name) }
    if not symbol.is_variable() { unshadowable.add(name) }
  }

  function = if at_top.has("example") { numbered("example", anywhere) } else { "example" }
  Names { of_symbol, function }
}

// Placeholders are named last, and other variables just before them.
spec fn is_named_before(symbols: [Symbol], placeholders: Set<Size>, a: Size, b: Size) -> Bool {
  a < symbols.size
    and b < symbols.size
    and (placeholders.has(b)
      or (not placeholders.has(a) and (symbols[b].is_variable() or not symbols[a].is_variable())))
}

// Those that come first keep their names.
fn priority(symbol: Symbol) -> Int {
  match symbol.kind {
    :builtin | :own_type | :unknown => 0
    :package(_, _) => 1
    :constant | :local_type | :type_parameter => 2
    :variable => 3
    :stand_in => 4
  }
}

fn numbered(name: Str, taken: Set<Text>) -> Text {
  claim not taken.has(result)

  var number = 2
  while taken.has("{name}{number}") { number += 1 }
  "{name}{number}"
}

pub spec fn Names.spelling(self, pieces: [Piece]) -> [u8] {
  pieces.flat_map(piece => match piece {
    :code(code) => code.bytes
    :name(symbol, role) if role != :implied => (@of_symbol.get(symbol) else "").bytes
    else => []
  })
}

pub fn Names.text(self, pieces: [Piece]) -> Text {
  claim result.bytes == @spelling(pieces)
  claim every piece in pieces {
    if piece is :name(symbol, role) and role != :implied { @of_symbol.has(symbol) }
  }

  var text = ""
  for piece in pieces {
    match piece {
      :code(code) => text.add(code)
      :name(_, :implied) | :hidden(_, _) => {}
      :name(symbol, _) => text.add(@of_symbol[symbol])
      :block(_) => panic("an excerpt's blocks have been filled in")
    }
  }

  text
}

// Returns a constant's or a type's name and declaration, or none if that can't be written.
pub fn Names.declare(self, at: Size, symbol: Symbol) -> Text? {
  "{@of_symbol[at]} {@text(try symbol.declaration)}"
}
