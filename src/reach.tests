import ./fixtures { outline_of }
import ./golang { Checker }

test "calls, assignments and statements differ only over literals and jumps" {
  (statements, expected) = each(
    (`CALL`, (true, true, true)),
    (`if ok { CALL; return }`, (false, false, false)),
    (`func() { CALL }()`, (false, true, true)),
    (`defer func() { CALL }()`, (false, false, false)),
    (`for { CALL; if ok { break }; return }`, (false, false, true)),
  )
  body = statements.replace("CALL", "db.Close()")
  var checker = Checker.new()
  function = outline_of(edit checker, "func f(db *kv.DB, ok bool) \{ {body}; println() }")
  at = function.statements.find_where(each => not each.operations.is_empty())
    else panic("it calls Close")
  offset = function.statements[at].operations[0].offset
  last = function.statements[function.statements.size - 1]
  found = (
    Reach.after_call(function, at, offset).has(last),
    Reach.after_assignment(function, at, offset).has(last),
    Reach.after_statement(function, at, Jumps.of(function)).has(last),
  )
  expect found == expected
}
