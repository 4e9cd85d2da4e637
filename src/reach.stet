// Works out what can run after a point in a function. Only the code further down counts, and not a
// loop's next turn.
//
// The answer depends on what the point is, in two ways:
//
//   Reach.after_...   goes on below its function literal   sees a jump over a block's last exit
//   call              no                                   no
//   assignment        yes, unless that's deferred          no
//   statement         yes, unless that's deferred          yes
//
// So in `for { f(); if ok { break }; return }; g()`, g can run after the statement that calls f,
// and can handle its error, but isn't a partner that follows that call.
import ./outline { Function, Offset, Statement }

// A stretch of the file, up to but not including `to`.
pub data Span { from: Offset, to: Offset }

pub type Reach { pub readonly spans: List<Span> }  // They're in order.

// The blocks whose last statement can be skipped by a jump from a block inside them. It's worked
// out once for a function.
pub type Jumps { skipped_endings: Set<Size> = Set() }

pub fn Jumps.of(function: Function) -> Jumps {
  var skipped_endings = Set<Size>()
  for at, statement in function.statements {
    target: Size? = match statement.kind {
      :jump(target) => target
      :far_jump(target) => target
      else => continue
    }

    var inner = at
    while function.parent(inner) is some(parent) and parent != target {
      skipped_endings.add(function.statements[parent].block)
      inner = parent
    }
  }

  Jumps { skipped_endings }
}

fn Jumps.unseen() -> Jumps { Jumps {} }

pub fn Reach.nothing() -> Reach { Reach { spans: [] } }

pub fn Reach.after_call(function: Function, statement: Size, offset: Offset) -> Reach {
  Reach.within_body(function, statement, offset, Jumps.unseen())
}

pub fn Reach.after_assignment(function: Function, statement: Size, offset: Offset) -> Reach {
  Reach.beyond_literals(function, statement, offset, Jumps.unseen())
}

// It starts at the top of the file, and so includes the statement's own blocks. Ask it only about
// later statements.
pub fn Reach.after_statement(function: Function, statement: Size, jumps: Jumps) -> Reach {
  Reach.beyond_literals(function, statement, 0, jumps)
}

// Goes from an offset in a statement to the end of the innermost function or literal around it.
fn Reach.within_body(function: Function, statement: Size, offset: Offset, jumps: Jumps) -> Reach {
  var spans = List<Span>(), at = statement, from = offset
  var leaving: Size? = none  // The loop or the switch that a jump is on its way out of.
  loop {
    block = function.blocks[function.statements[at].block]
    if leaving == at { leaving = none }
    if leaving is none and block.kind != :elements {
      // One case doesn't lead to the next.
      last = function.statements[
        if block.kind == :clauses { at } else { block.statements[block.statements.size - 1] }
      ]
      spans.push(Span { from, to: last.end + 1 })
      match last.kind {
        _ if jumps.skipped_endings.has(last.block) => {}
        :returning | :stopping => return Reach { spans }
        :jump(target) | :far_jump(some(target)) => leaving = target
        else => {}
      }
    }

    if block.kind is :body(_) { return Reach { spans } }
    at = block.owner else panic("the outermost block is a body")
    if block.kind != :elements { from = function.statements[at].end }
  }
}

// What a function literal assigns may be seen by the code after it, unless that's deferred.
fn Reach.beyond_literals(
  function: Function,
  statement: Size,
  offset: Offset,
  jumps: Jumps,
) -> Reach {
  var after = Reach.within_body(function, statement, offset, jumps)
  body = function.blocks[function.body_around(statement)]
  if body.owner is some(owner) and function.statements[owner].kind != :deferred {
    last = function.statements[body.statements[body.statements.size - 1]]
    after.append(Reach.beyond_literals(function, owner, last.end + 1, jumps))
  }

  after
}

pub fn Reach.is_empty(self) -> Bool { @spans.is_empty() }

pub fn Reach.covers(self, offset: Offset) -> Bool {
  @spans.any(span => span.from <= offset < span.to)
}

pub fn Reach.has(self, statement: Statement) -> Bool { @covers(statement.end) }

pub fn Reach.ends_before(self, statement: Statement) -> Bool {
  @spans.all(span => span.to <= statement.end)
}

// All of `later` has to come after this.
pub fn Reach.append(edit self, take later: Reach) { @spans.append(take later.spans) }

// Moves the spans that end by an offset to the end of `earlier`.
pub fn Reach.move_spans_before(edit self, offset: Offset, edit earlier: Reach) {
  while @spans.first() is some(span) and span.to <= offset { earlier.spans.push(@spans.remove(0)) }
}

pub fn Reach.remove(edit self, other: Reach) {
  for span in other.spans { @remove_span(span) }
}

// Removes everything as far as the end of a block.
pub fn Reach.skip_block(edit self, function: Function, block: Size) {
  last = function.blocks[block].statements.last() else return
  @remove_span(Span { from: 0, to: function.statements[last].end + 1 })
}

fn Reach.remove_span(edit self, gap: Span) {
  var parts = List<Span>()
  for span in @spans {
    if span.from < gap.from { parts.push(Span { ..span, to: min(span.to, gap.from) }) }
    if span.to > gap.to { parts.push(Span { ..span, from: max(span.from, gap.to) }) }
  }

  @spans = parts
}
