// Chooses the statements that belong in the example of one call, and names their steps.
//
// The statement that holds the call is its anchor. The statements that enclose the anchor are left
// out unless they matter, and what's kept from inside them moves up to the example's top level.
part keeping, preparation, handling, exits, sequel, rounding, error_steps, error_setters, error_gaps

import ./error_trail { Reader, Trail }
import ./excerpt { Cut }
import ./flow { Call }
import ./outline { Block, Function, Offset, Operation, StatementKind }
import ./partners { Partner, Partners }
import ./survey { Mention, Survey, symbols_in }

pub data Trimmed { cut: Cut, steps: List<Text> }

type Trimmer {
  function: read Function,
  survey: read Survey,
  anchor: Size,
  call: Call?,             // The anchor's call, if it has an object.
  path: List<Size>,        // The anchor and the statements around it, from the inside out.
  open_blocks: Set<Size>,  // The blocks that those are in.
  kept: Set<Size> = Set(),
  steps: Map<Size, List<Text>> = Map(),
  shown_operations: Set<Text> = Set(),
  prepared: Set<Size> = Set(),
  sequel: List<Call> = [],  // The calls of the partners that are shown.
  // The calls in early exits that give way to a later one: each one's offset, and its statement.
  displaced: Map<Offset, Size> = Map(),
  handlers: List<Handler> = [],
  // The most that any statement has been kept with, which is what rounding off then uses. So what
  // rounds off a partner or a loop can't cost the call its example, any more than they can.
  support_so_far: Support = :bare,
}

// `call` is one of the operations of the statement `anchor`.
pub fn trim(
  function: Function,
  survey: Survey,
  anchor: Size,
  call: Operation,
  all_partners: Partners,
) -> Trimmed {
  var path: List<Size> = [anchor]
  while function.parent(path[path.size - 1]) is some(parent) { path.push(parent) }
  open_blocks = Set.of(path.map(each => function.statements[each].block))
  var trimmer = Trimmer {
    function,
    survey,
    anchor,
    call: Call.of(function, anchor, call),
    path,
    open_blocks,
  }

  // The anchor is kept even if it can't compile, since its call still counts.
  trimmer.kept.add(anchor)
  for inner in path {
    if not function.is_part(inner) { break }
    trimmer.kept.add(function.parent(inner) else panic("a part has a parent"))
  }

  statement = function.statements[anchor]
  trimmer.add_steps(anchor, statement.operations.filter(each => {
    is_inside(each, call) or (each.is_library and is_inside(call, each))
  }))

  trimmer.choose_sequel(partners.of(all_partners, call.name))
  trimmer.prepare(symbols_in(statement.pieces[call.start..call.end]), anchor, is_direct: true)
  trimmer.show_earlier_loop(all_partners)
  trimmer.handle(call)
  trimmer.show_sequel()
  trimmer.round_off()
  trimmer.finish()
}

fn is_inside(inner: Operation, outer: Operation) -> Bool {
  outer.start <= inner.start and inner.end <= outer.end
}

fn Trimmer.finish(self) -> Trimmed {
  // If a function literal around the call is left out, the example takes its place, and so can't
  // have statements from outside it: they'd return from a different function.
  literal =
    @path.find_where(each => @is_body(each) and not @kept.has(@function.parent(each) else each))
  body = if literal is some(at) { @function.statements[@path[at]].block } else { 0 }
  kept = @kept.keys().sorted().filter(each => @is_within(each, body))

  // A statement that handles the error has its step even if it can't be shown.
  var steps = List<Text>(), sequel_start = 0
  for statement in Set.of(@steps.keys() + [@anchor]).keys().sorted() {
    if not @is_within(statement, body) { continue }
    for step in @steps.get(statement) else [] {
      // A step that came before the call was on another object, and can't stand for a partner's.
      is_partner = @sequel.any(each => each.statement == statement and step.words().has(each.name))
      if not steps[if is_partner { sequel_start } else { 0 }..].has(step) { steps.push(step) }
    }

    if statement == @anchor { sequel_start = steps.size }
  }

  hides_handling = @handlers.any(each => @is_within(each.statement, body) and @is_cut_short(each))
  cut = Cut { kept, hides_handling_of: if hides_handling { @anchor } else { none } }
  Trimmed { cut, steps }
}

fn Trimmer.is_body(self, statement: Size) -> Bool {
  @function.blocks[@function.statements[statement].block].kind is :body(_)
}

fn Trimmer.is_within(self, statement: Size, block: Size) -> Bool {
  if @function.statements[statement].block == block { return true }
  @function.parent(statement) is some(parent) and @is_within(parent, block)
}

// Returns the statement, or the one around it, that's directly in one of the open blocks.
fn Trimmer.top_of(self, statement: Size) -> Size {
  if @open_blocks.has(@function.statements[statement].block) { return statement }
  @top_of(@function.parent(statement) else panic("the function's body is open"))
}

// Whether the statement is in another branch than the call, so that only one of the two runs.
fn Trimmer.is_elsewhere(self, statement: Size) -> Bool {
  top = @top_of(statement)
  if @path.has(top) { top != statement and top != @anchor } else { @function.is_part(top) }
}

// Whether the statement runs whenever the call does, jumps aside.
fn Trimmer.is_in_line(self, statement: Size) -> Bool {
  @open_blocks.has(@function.statements[statement].block) and not @is_elsewhere(statement)
}

fn Trimmer.uses_library(self, statement: Size) -> Bool {
  @function.statements[statement].operations.any(each => each.is_library)
}

// Whether the statement does something with the library that the example doesn't show yet. Leaving
// out repeats keeps it short, and gives a call the same steps however often it's repeated.
fn Trimmer.is_new(self, statement: Size) -> Bool {
  @function.statements[statement].operations.any(each => {
    each.is_library and not @shown_operations.has(each.name) and not @displaced.has(each.offset)
  })
}

fn Trimmer.add_steps(edit self, statement: Size, operations: [Operation]) {
  for operation in operations {
    delay = @delay_of(statement, operation.waits)

    // A standard call is a step if it makes an object for the call, or cleans up after it. Other
    // packages tend to be one caller's helpers, and would give each caller a style of its own.
    is_support = if statement <= @anchor { operation.makes_object } else { delay is :deferred }
    is_step = operation.is_library or (operation.is_standard and is_support)
    if not is_step or @displaced.has(operation.offset) { continue }
    @shown_operations.add(operation.name)

    prefix = match delay {
      :deferred => "defer "
      :spawned => "go "
      else => ""
    }

    @add_step(statement, match operation.kind {
      :call => "{prefix}{operation.name}"
      :literal => "{operation.name}\{}"
      :set_field => "set {operation.name}"
    })
  }
}

// Returns the kind of the outermost `defer` or `go` that puts off part of a statement. The
// statement itself only counts if that part `waits`.
fn Trimmer.delay_of(self, statement: Size, waits: Bool) -> StatementKind? {
  if @top_of(statement) != statement {
    parent = @function.parent(statement) else panic("it's nested")
    if @delay_of(parent, waits: true) is some(outer) { return outer }
  }

  kind = @function.statements[statement].kind
  if waits and kind is :deferred | :spawned { kind } else { none }
}

fn Trimmer.add_step(edit self, statement: Size, take step: Text) {
  @steps.get_or_insert(statement, []).push(step)
}
