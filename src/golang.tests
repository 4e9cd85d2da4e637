import ./fixtures { outline_of }
import ./outline { Piece }

fn text_of(function: Function, pieces: [Piece]) -> Text {
  texts = pieces.map(piece => match piece {
    :code(text) => text
    :name(symbol, _) => function.symbols[symbol].name
    :hidden(_, _) => ""
    :block(_) => "…"
  })

  texts.join("")
}

// Returns the declaration that the outline has for x.
fn declaration_of_x(code: Str) -> Text? {
  var checker = Checker.new()
  function = outline_of(edit checker, code)
  x = function.symbols.first_where(symbol => symbol.name == "x") else panic("there's no x")
  text_of(function, try x.declaration)
}

test "a variable's type is spelled as it was declared" {
  written = each(
    "map[string][]*kv.DB",
    "[3]time.Duration",
    "chan (<-chan error)",
    "*kv.Set[int]",
    "func(int, ...string) (any, error)",
    `struct{kv.Options; Name string "json:\"name\""}`,
    "interface\{kv.Getter; Close() (error)}",
  )
  expect declaration_of_x("func f(x {written}) \{ kv.Encode(x) }") == written
}

test "a constant keeps its type and its value" {
  (written, declared) = each(
    ("2 * time.Second", "time.Duration = 2000000000"),
    ("1.0 / 2", " = 0.5"),
    ("4.0", " = 4.0"),
    ("'a' + 1", " = 'b'"),
    (`"a" + "\n"`, ` = "a\n"`),
  )
  expect declaration_of_x("const x = {written}; var _ = kv.Encode(x)") == declared
}

test "a type that's private to the library can't be declared" {
  expect declaration_of_x(`func f() { x := kv.NewToken(1); kv.Redeem(x) }`) is none
}

test "each mention of a variable has its role" {
  (statement, roles) = each(
    ("x = nil", "assign"),
    ("x, y := kv.Open(``, nil)", "declare"),
    ("x, y := x, 1", "update read"),
    ("x.Close()", "change"),
    ("_, _ = x.Get(``)", "read"),
    ("kv.Encode(&x)", "change"),
    ("_ = func(x int) \{}", "parameter"),
  )
  var checker = Checker.new()
  function = outline_of(edit checker, "func f(x *kv.DB) \{ {statement}; kv.Hash(``) }")
  found = function.statements[0].pieces.filter_map(piece => {
    :name(symbol, role) = piece else return none
    if function.symbols[symbol].name == "x" { role.name } else { none }
  })

  expect found.join(" ") == roles
}

test "a constant that's a difference of letters keeps its value" {
  expect declaration_of_x("const x = 'A' - 'a'; var _ = kv.Encode(x)") == ` = '\x00' - 32`
}

fn expect_same_constant(written: Str) {
  declared = declaration_of_x("const x = {written}; var _ = kv.Encode(x == x)")
    else panic("it has no private type")

  // Go refuses a map with two equal keys, and a comparison of two types. Dividing by itself keeps a
  // constant's type, and makes it small enough for a variable.
  comparison = """
    const a = {written}
    const b {declared}
    var _ = map[bool]int\{false: 0, a == b: 0}
    var x, y = a / a, b / b
    var _ = x == y
    """
  expect Checker.new().format(comparison, "app", []) succeeds
}

test "Go finds that a constant of any two kinds keeps its value and its type" {
  left = each("'a'", `'\U0010ffff'`, "3", "1e18", "1e100", "0.5", "1.23456789i")
  right = each("'b'", "0xd79f", "1.0", "2i")
  expect_same_constant("{left} {each("+", "-", "*")} {right}")
}

test "Go finds that an odd constant keeps its value and its type" {
  expect_same_constant(
    each(
      "min(1, 2.5)",
      "max(1, 'a' - 'b')",
      "real(3)",
      "1i * 1i",
      "1e-400",
      "1e400",
      "-0.1",
      "1 << 70",
      "float32(0.1)",
      "float64(1e100)",
      "complex64(1.1 - 2i)",
      "rune(-1)",
    )
  )
}

const holders = `
  type inner struct{ *kv.DB; spare *kv.DB }
  type outer struct{ inner; *kv.Batch; next *outer }
  var global *kv.DB
  `

// Outlines a function that has these statements, and a variable of each kind.
fn outline_with(statements: Str) -> Function {
  var checker = Checker.new()
  parameters = "a, b *outer, db *kv.DB, m map[int]*kv.DB, get func() *outer"
  outline_of(edit checker, "{holders}\nfunc f({parameters}) \{ {statements} }")
}

test "two receivers have one place just when they're one variable or field" {
  // Each list has some ways to write one receiver.
  receivers: List<List<Text>> = [
    ["db.Close()", "(db).Close()", "(*kv.DB).Close(db)"],
    ["global.Close()"],
    ["a.Close()", "a.DB.Close()", "a.inner.Close()", "(a.inner.DB).Close()"],
    ["a.spare.Close()", "a.inner.spare.Close()"],
    ["a.Commit()", "a.Batch.Commit()"],
    ["b.Close()"],
    ["a.next.Close()"],
  ]
  calls = receivers.flat_map(ways => ways)
  function = outline_with(calls.join("; "))
  places = function.statements.map(each => each.operations[0].receiver else panic("it has one"))
  for i, first in calls {
    for j, second in calls {
      expect (places[i] == places[j]) == receivers.any(ways => ways.has(first) and ways.has(second))
    }
  }
}

test "other receivers have no place, and nor do other calls" {
  call = each(
    "m[0].Close()",
    "get().Close()",
    "get().spare.Close()",
    `db.Scan("").Next()`,
    "kv.Hash(``)",
  )
  expect outline_with(call).statements[0].operations.last()?.receiver is none
}

test "an assignment's place starts a receiver's just when it replaces that" {
  (statement, replaces) = each(
    ("a = b", true),
    ("a, err := b, 0", true),
    ("_, a.spare = 0, db", true),
    ("a.inner = b.inner", true),
    ("*a = *b", true),
    ("(*a).spare = db", true),
    ("for _, a.spare = range m \{}", true),
    ("if a = b; true \{}", true),
    ("a.DB = db", false),
    ("b.spare = db", false),
    ("b = a", false),
    ("if a := b; true \{}", false),
    ("for _, a := range []*outer\{} \{}", false),
  )
  function = outline_with("a.spare.Close(); {statement}")
  receiver = function.statements[0].operations[0].receiver else panic("it has one")
  expect function.statements[1].assignments.any(
    each => receiver.first_items(each.place.size) == each.place
  ) == replaces
}
