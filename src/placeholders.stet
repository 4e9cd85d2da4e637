// Finds the variables that an example uses but doesn't define.
import ./outline { Piece, Symbol }

pub data Placeholder { symbol: Size, spelled_type: List<Piece>, is_guess: Bool }

// A variable needs a placeholder, but its type can't be written.
pub data NoType { symbol: Size }

spec fn defines(piece: Piece, symbol: Size) -> Bool {
  piece is :name(named, role) and named == symbol and role is :declare | :implied | :parameter
}

// Whether the piece at `at` names this variable, and nothing up to there has defined it.
spec fn is_undefined_at(symbols: [Symbol], body: [Piece], at: Int, symbol: Size) -> Bool {
  0 <= at < body.size
    and body[at] is :name(named, _)
    and named == symbol
    and symbol < symbols.size
    and symbols[symbol].kind is :variable | :stand_in
    and every before in 0..=at { not defines(body[before], symbol) }
}

// Every variable is defined before it's used, or else has a placeholder.
pub spec fn cover(placeholders: [Placeholder], symbols: [Symbol], body: [Piece]) -> Bool {
  every at, piece in body {
    if piece is :name(symbol, _) and is_undefined_at(symbols, body, at, symbol) {
      any placeholder in placeholders { placeholder.symbol == symbol }
    }
  }
}

// A placeholder has its variable's own type, and knows if that's a guess.
pub spec fn have_own_types(placeholders: [Placeholder], symbols: [Symbol]) -> Bool {
  every placeholder in placeholders {
    placeholder.symbol < symbols.size
      and symbols[placeholder.symbol].declaration == placeholder.spelled_type
      and symbols[placeholder.symbol].is_guess == placeholder.is_guess
  }
}

pub fn needed_by(symbols: [Symbol], body: [Piece]) -> List<Placeholder> {
  claim if succeeds {
    cover(result, symbols, body) and have_own_types(result, symbols)
  }

  // It only gives up on a variable that has no type to write.
  claim if fails {
    any symbol in symbols { symbol.declaration is none }
  }

  var placeholders = List<Placeholder>(), seen = Set<Size>()
  for done, piece in body {
    invariant every symbol in seen {
      (any placeholder in placeholders { placeholder.symbol == symbol })
        or (any at in 0..done { defines(body[at], symbol) })
    }

    :name(symbol, role) = piece else continue
    if seen.has(symbol) or not symbols[symbol].is_variable() { continue }
    seen.add(symbol)
    if role.defines { continue }
    spelled_type = symbols[symbol].declaration else fail NoType { symbol }
    placeholders.push(Placeholder { symbol, spelled_type, is_guess: symbols[symbol].is_guess })
  }

  placeholders
}
