// Works out which calls of the library's methods follow which, in one function.
import ./outline { Function, Offset, Operation, Place }
import ./reach { Reach, Span }

// A call of one of the library's methods, on a variable or a chain of fields from one.
pub data Call {
  name: Text,
  receiver: Place,
  offset: Offset,
  statement: Size,  // The one that has it among its operations.
  whole: Size,      // That statement, or for an element of a literal, the one that has the literal.
  is_deferred: Bool,
}

// An assignment, which makes a new object of each receiver that starts with its place.
data Renewal { statement: Size, offset: Offset, reach: Reach }

// What happens to one receiver. Each list is in source order.
type History {
  calls: Map<Text, List<Call>> = Map(),  // For each method.
  loop_calls: List<Call> = [],           // Those that are in the header of a loop.
  renewals: List<Renewal>,
  // Each method and one that follows it, with the renewal that made their object.
  orders: Set<(Offset?, Text, Text)> = Set(),
}

pub type Flow { histories: Map<Place, History> }

pub fn Flow.of(function: Function) -> Flow {
  var calls = List<Call>()
  for at in 0..function.statements.size { calls.append(calls_in(function, at)) }
  calls.sort_by(call => call.offset)
  renewals = renewals_in(function, Set.of(calls.map(call => call.receiver[0])))
  var histories = Map<Place, History>()
  for call in calls {
    edit history =
      histories.get_or_insert_by(call.receiver, () => History.of(call.receiver, renewals))
    history.calls.get_or_insert(call.name, []).push(call)
    if function.statements[call.whole].kind == :looping { history.loop_calls.push(call) }
  }

  for call in calls { histories[call.receiver].note_orders(function, call) }
  Flow { histories }
}

// Returns a statement's own calls, in the order that they run.
pub fn calls_in(function: Function, statement: Size) -> List<Call> {
  function.statements[statement].operations.filter_map(each => Call.of(function, statement, each))
}

pub fn Call.of(function: Function, statement: Size, operation: Operation) -> Call? {
  Call {
    receiver: try operation.receiver,
    name: operation.name,
    offset: operation.offset,
    statement,
    whole: whole_of(function, statement),
    is_deferred: operation.waits and function.statements[statement].kind == :deferred,
  }
}

fn whole_of(function: Function, statement: Size) -> Size {
  block = function.blocks[function.statements[statement].block]
  if block.kind != :elements { return statement }
  whole_of(function, block.owner else panic("a literal is in a statement"))
}

// Returns the assignments to these variables and their fields.
fn renewals_in(function: Function, variables: Set<Size>) -> Map<Place, List<Renewal>> {
  var renewals = Map<Place, List<Renewal>>()
  for at, statement in function.statements {
    for assignment in statement.assignments {
      if not variables.has(assignment.place[0]) { continue }
      after = Reach.after_assignment(function, at, assignment.offset)
      renewals.get_or_insert(assignment.place, [])
        .push(Renewal { statement: at, offset: assignment.offset, reach: after })
    }
  }

  renewals
}

fn History.of(receiver: Place, renewals: Map<Place, List<Renewal>>) -> History {
  var own = List<Renewal>()
  for size in 1..=receiver.size {
    if renewals.get(receiver[..size]) is some(found) { own.extend(found) }
  }

  History { renewals: own.sorted_by(renewal => renewal.offset) }
}

// Calls are noted in source order, so where two methods take turns, their first order is kept.
fn History.note_orders(edit self, function: Function, call: Call) {
  if @calls.size == 1 { return }
  origin = @origin(call.offset)?.offset
  life = @life(function, call)
  for method, calls in @calls {
    if method == call.name or @orders.has((origin, method, call.name)) { continue }
    if life.spans.any(span => within(calls, span).any(later => later.whole != call.whole)) {
      @orders.add((origin, call.name, method))
    }
  }
}

// Returns the last assignment that can have made the object of the call at this offset.
fn History.origin(self, offset: Offset) -> read Renewal? {
  earlier = @renewals[..@renewals.partition_point(each => each.offset <= offset)]
  earlier.last_where(each => each.reach.covers(offset))
}

// Returns what can run after a call, while its receiver is still the same object.
fn History.life(self, function: Function, call: Call) -> Reach {
  if call.is_deferred { return Reach.nothing() }  // It runs after the statements that come later.

  // What's above a renewal is set aside, since no later one can take anything from it.
  var settled = Reach.nothing(), ahead = call.reach(function)
  for renewal in @renewals[@renewals.partition_point(each => each.offset <= call.offset)..] {
    if ahead.is_empty() { break }
    if ahead.covers(renewal.offset) { ahead.remove(renewal.reach) }
    ahead.move_spans_before(renewal.offset, edit settled)
  }

  settled.append(ahead)
  settled
}

// Returns each method that's followed somewhere in the function, with one that follows it.
pub fn Flow.pairs(self) -> List<(Text, Text)> {
  var pairs = Set<(Text, Text)>()
  for _, history in @histories {
    for (_, first, second) in history.orders { pairs.add((first, second)) }
  }

  pairs.keys()
}

// Returns the calls of a method that follow this call, in source order.
pub fn Flow.followers(self, function: Function, call: Call, method: Str) -> List<read Call> {
  history = @histories[call.receiver]
  var followers = List<read Call>()
  if not history.is_first_order(call, method) { return followers }
  for span in history.life(function, call).spans {
    for later in within(history.calls[method], span) {
      if later.whole != call.whole { followers.push(later) }
    }
  }

  followers
}

// Returns the wanted calls that this one follows, in the header of the nearest loop that has any.
pub fn Flow.loop_before(
  self,
  function: Function,
  call: Call,
  is_wanted: fn(Call) -> Bool,
) -> List<Call> {
  history = @histories[call.receiver]
  earlier = within(history.loop_calls, Span { from: 0, to: call.offset })
  nearest = earlier.last_where(each => is_wanted(each) and history.follows(function, call, each))
    else return []
  earlier.filter(each => {
    each.whole == nearest.whole and is_wanted(each) and history.follows(function, call, each)
  })
}

// To follow a call, it isn't enough to be able to run after it. The later call is also in another
// statement, on the same object, and in the order that the two methods first had there.
fn History.follows(self, function: Function, later: Call, earlier: Call) -> Bool {
  earlier.whole != later.whole
    and @is_first_order(earlier, later.name)
    and @life(function, earlier).covers(later.offset)
}

fn History.is_first_order(self, call: Call, follower: Str) -> Bool {
  @orders.has((@origin(call.offset)?.offset, call.name, "{follower}"))
}

// Returns the statement, if any, that may give two calls of one receiver different objects.
pub fn Flow.renewal_between(self, a: Offset, b: Offset, receiver: Place) -> Size? {
  renewal = try @histories[receiver].origin(max(a, b))
  if renewal.offset > min(a, b) { renewal.statement } else { none }
}

// Returns what can run after a call, whatever becomes of its object.
pub fn Call.reach(self, function: Function) -> Reach {
  Reach.after_call(function, @statement, @offset)
}

fn within(calls: [Call], span: Span) -> [Call] {
  calls[
    calls.partition_point(each => each.offset < span.from)..calls.partition_point(
      each => each.offset < span.to
    )
  ]
}
