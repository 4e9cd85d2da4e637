// Works out which calls of the library's methods follow which, in one function.
import ./outline { Function, Offset, Operation, Place, Statement }

// A stretch of the file, up to but not including `to`. Those in a list are in order.
data Span { from: Offset, to: Offset }

// A call of one of the library's methods, on a variable or a chain of fields from one.
pub data Call {
  name: Text,
  receiver: Place,
  offset: Offset,
  statement: Size,  // The one that has it among its operations.
  whole: Size,      // That statement, or for an element of a literal, the one that has the literal.
  is_deferred: Bool,
}

// An assignment, which makes a new object of each receiver that starts with its place.
data Renewal { statement: Size, offset: Offset, reach: List<Span> }

// What happens to one receiver. Each list is in source order.
type History {
  calls: Map<Text, List<Call>> = Map(),  // For each method.
  loop_calls: List<Call> = [],           // Those that are in the header of a loop.
  renewals: List<Renewal>,
  // Each method and one that follows it, with the renewal that made their object.
  orders: Set<(Offset?, Text, Text)> = Set(),
}

pub type Flow { histories: Map<Place, History>, jumped_out_of: Set<Size> }

pub fn Flow.of(function: Function) -> Flow {
  var calls = List<Call>()
  for at in 0..function.statements.size { calls.append(calls_in(function, at)) }
  calls.sort_by(call => call.offset)
  renewals = renewals_in(function, Set.of(calls.map(call => call.receiver[0])))
  var histories = Map<Place, History>()
  for call in calls {
    edit history =
      histories.get_or_insert_by(call.receiver, () => History.of(call.receiver, renewals))
    history.calls.get_or_insert(call.name, []).push(call)
    if function.statements[call.whole].kind == :looping { history.loop_calls.push(call) }
  }

  for call in calls { histories[call.receiver].note_orders(function, call) }
  Flow { histories, jumped_out_of: blocks_jumped_out_of(function) }
}

// Returns a statement's own calls, in the order that they run.
pub fn calls_in(function: Function, statement: Size) -> List<Call> {
  function.statements[statement].operations.filter_map(each => Call.of(function, statement, each))
}

pub fn Call.of(function: Function, statement: Size, operation: Operation) -> Call? {
  Call {
    receiver: try operation.receiver,
    name: operation.name,
    offset: operation.offset,
    statement,
    whole: whole_of(function, statement),
    is_deferred: operation.waits and function.statements[statement].kind == :deferred,
  }
}

fn whole_of(function: Function, statement: Size) -> Size {
  block = function.blocks[function.statements[statement].block]
  if block.kind != :elements { return statement }
  whole_of(function, block.owner else panic("a literal is in a statement"))
}

// Returns the assignments to these variables and their fields.
fn renewals_in(function: Function, variables: Set<Size>) -> Map<Place, List<Renewal>> {
  var renewals = Map<Place, List<Renewal>>()
  for at, statement in function.statements {
    for assignment in statement.assignments {
      if not variables.has(assignment.place[0]) { continue }
      reach = reach_beyond_literals(function, at, assignment.offset)
      renewals.get_or_insert(assignment.place, [])
        .push(Renewal { statement: at, offset: assignment.offset, reach })
    }
  }

  renewals
}

fn History.of(receiver: Place, renewals: Map<Place, List<Renewal>>) -> History {
  var own = List<Renewal>()
  for size in 1..=receiver.size {
    if renewals.get(receiver[..size]) is some(found) { own.extend(found) }
  }

  History { renewals: own.sorted_by(renewal => renewal.offset) }
}

// Calls are noted in source order, so where two methods take turns, their first order is kept.
fn History.note_orders(edit self, function: Function, call: Call) {
  if @calls.size == 1 { return }
  origin = @origin(call.offset)?.offset
  life = @life(function, call)
  for method, calls in @calls {
    if method == call.name or @orders.has((origin, method, call.name)) { continue }
    if life.any(span => within(calls, span).any(later => later.whole != call.whole)) {
      @orders.add((origin, call.name, method))
    }
  }
}

// Returns the last assignment that can have made the object of the call at this offset.
fn History.origin(self, offset: Offset) -> read Renewal? {
  earlier = @renewals[..@renewals.partition_point(each => each.offset <= offset)]
  earlier.last_where(each => covers(each.reach, offset))
}

// Returns what can run after a call, while its receiver is still the same object.
fn History.life(self, function: Function, call: Call) -> List<Span> {
  if call.is_deferred { return [] }  // It runs after the statements that come later.
  var past = List<Span>(), ahead = reach(function, call.statement, call.offset)
  for renewal in @renewals[@renewals.partition_point(each => each.offset <= call.offset)..] {
    if ahead.is_empty() { break }
    if covers(ahead, renewal.offset) {
      for span in renewal.reach { ahead = without(ahead, span) }
    }

    while ahead.first() is some(span) and span.to <= renewal.offset { past.push(ahead.remove(0)) }
  }

  past + ahead
}

// Returns each method that's followed somewhere in the function, with one that follows it.
pub fn Flow.pairs(self) -> List<(Text, Text)> {
  var pairs = Set<(Text, Text)>()
  for _, history in @histories {
    for (_, first, second) in history.orders { pairs.add((first, second)) }
  }

  pairs.keys()
}

// Returns the calls of a method that follow this call, in source order.
pub fn Flow.followers(self, function: Function, call: Call, method: Str) -> List<read Call> {
  history = @histories[call.receiver]
  var followers = List<read Call>()
  if not history.is_first_order(call, method) { return followers }
  for span in history.life(function, call) {
    for later in within(history.calls[method], span) {
      if later.whole != call.whole { followers.push(later) }
    }
  }

  followers
}

// Returns the wanted calls that this one follows, in the header of the nearest loop that has any.
pub fn Flow.loop_before(
  self,
  function: Function,
  call: Call,
  is_wanted: fn(Call) -> Bool,
) -> List<Call> {
  history = @histories[call.receiver]
  earlier = within(history.loop_calls, Span { from: 0, to: call.offset })
  nearest = earlier.last_where(each => is_wanted(each) and history.leads_to(function, each, call))
    else return []
  earlier.filter(each => {
    each.whole == nearest.whole and is_wanted(each) and history.leads_to(function, each, call)
  })
}

fn History.leads_to(self, function: Function, first: Call, second: Call) -> Bool {
  first.whole != second.whole
    and @is_first_order(first, second.name)
    and covers(@life(function, first), second.offset)
}

fn History.is_first_order(self, call: Call, follower: Str) -> Bool {
  @orders.has((@origin(call.offset)?.offset, call.name, "{follower}"))
}

// Returns the statement, if any, that may give two calls of one receiver different objects.
pub fn Flow.renewal_between(self, a: Offset, b: Offset, receiver: Place) -> Size? {
  renewal = try @histories[receiver].origin(max(a, b))
  if renewal.offset > min(a, b) { renewal.statement } else { none }
}

// Whether a later statement can run after a call, whatever becomes of its object.
pub fn Call.can_reach(self, function: Function, statement: Size) -> Bool {
  covers(reach(function, @statement, @offset), function.statements[statement].end)
}

// The later statements that can run after some statement.
pub type Reach { spans: List<Span> }

pub fn Flow.reach_of(self, function: Function, statement: Size) -> Reach {
  Reach { spans: reach_beyond_literals(function, statement, 0, @jumped_out_of) }
}

pub fn Reach.has(self, statement: Statement) -> Bool { covers(@spans, statement.end) }

pub fn Reach.ends_before(self, statement: Statement) -> Bool {
  @spans.all(span => span.to <= statement.end)
}

pub fn Reach.remove(edit self, other: Reach) {
  for span in other.spans { @spans = without(@spans, span) }
}

// Removes everything as far as the end of a block.
pub fn Reach.skip_block(edit self, function: Function, block: Size) {
  last = function.blocks[block].statements.last() else return
  @spans = without(@spans, Span { from: 0, to: function.statements[last].end + 1 })
}

// Returns the blocks whose last statement can be skipped by a jump from a block inside them.
fn blocks_jumped_out_of(function: Function) -> Set<Size> {
  var blocks = Set<Size>()
  for at, statement in function.statements {
    target: Size? = match statement.kind {
      :jump(target) => target
      :far_jump(target) => target
      else => continue
    }

    var inner = at
    while function.parent(inner) is some(parent) and parent != target {
      blocks.add(function.statements[parent].block)
      inner = parent
    }
  }

  blocks
}

// Returns the later code that can run after an offset in a statement, as far as the end of the
// function or the function literal that it's in. The last statement of a `leaky` block stops
// nothing.
fn reach(
  function: Function,
  statement: Size,
  offset: Offset,
  leaky: Set<Size> = Set(),
) -> List<Span> {
  var spans = List<Span>(), at = statement, from = offset
  var leaving: Size? = none  // The loop or the switch that a jump is on its way out of.
  loop {
    block = function.blocks[function.statements[at].block]
    if leaving == at { leaving = none }
    if leaving is none and block.kind != :elements {
      // One case doesn't lead to the next.
      last = function.statements[
        if block.kind == :clauses { at } else { block.statements[block.statements.size - 1] }
      ]
      spans.push(Span { from, to: last.end + 1 })
      match last.kind {
        _ if leaky.has(last.block) => {}
        :returning | :stopping => return spans
        :jump(target) | :far_jump(some(target)) => leaving = target
        else => {}
      }
    }

    if block.kind is :body(_) { return spans }
    at = block.owner else panic("the outermost block is a body")
    if block.kind != :elements { from = function.statements[at].end }
  }
}

// What a function literal assigns may be seen by the code after it, unless that's deferred.
fn reach_beyond_literals(
  function: Function,
  statement: Size,
  offset: Offset,
  leaky: Set<Size> = Set(),
) -> List<Span> {
  spans = reach(function, statement, offset, leaky)
  body = function.blocks[function.body_around(statement)]
  owner = body.owner else return spans
  if function.statements[owner].kind == :deferred { return spans }
  last = function.statements[body.statements[body.statements.size - 1]]
  spans + reach_beyond_literals(function, owner, last.end + 1, leaky)
}

fn covers(spans: [Span], offset: Offset) -> Bool {
  spans.any(span => span.from <= offset < span.to)
}

fn without(spans: [Span], gap: Span) -> List<Span> {
  var parts = List<Span>()
  for span in spans {
    if span.from < gap.from { parts.push(Span { ..span, to: min(span.to, gap.from) }) }
    if span.to > gap.to { parts.push(Span { ..span, from: max(span.from, gap.to) }) }
  }

  parts
}

fn within(calls: [Call], span: Span) -> [Call] {
  calls[
    calls.partition_point(each => each.offset < span.from)..calls.partition_point(
      each => each.offset < span.to
    )
  ]
}
