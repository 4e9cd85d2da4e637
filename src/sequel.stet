// Shows what's done next with the object of a method's call, and the loop that the call finishes.
part of trim

// Chooses a call of each partner that follows this call and can be shown.
fn Trimmer.choose_sequel(edit self, candidates: [Partner]) {
  call = @call else return
  function = @function
  for partner in candidates {
    followers = @survey.flow.followers(function, call, partner.name)
    direct = followers.first_where(each => {
      @open_blocks.has(function.statements[each.whole].block) and @can_keep(each.statement)
    })

    chosen = direct else followers.first_where(each => @can_keep(each.statement)) else continue
    @sequel.push(chosen)
  }
}

fn Trimmer.show_sequel(edit self) {
  sequel = copy @sequel
  @show_calls(sequel)
  for call in sequel { @keep_partners_check(call) }
}

// Shows the loop, such as `for it.Next()`, whose method has this call as a partner.
fn Trimmer.show_earlier_loop(edit self, all_partners: Partners) {
  call = @call else return
  header = @survey.flow.loop_before(@function, call, earlier => {
    partners.of(all_partners, earlier.name).any(partner => partner.name == call.name)
  })

  first = header.first() else return
  literals = @literals_below(first.whole)
  if not (header.map(each => each.statement) + literals).all(each => @can_keep(each)) { return }
  for holder in literals { _ = @keep(holder, :full) }
  @show_calls(header)
}

// Makes steps of these calls, and of nothing else in their statements.
fn Trimmer.show_calls(edit self, calls: [Call]) {
  function = @function
  for statement in Set.of(calls.map(each => each.statement)) {
    // It could be shown when it was chosen, but a check that's been kept since may rule it out.
    if not @keep(statement, :full) { continue }
    @add_steps(statement, function.statements[statement].operations.filter(operation => {
      calls.any(each => each.offset == operation.offset)
    }))
  }
}

fn Trimmer.misleads(self, statement: Size) -> Bool {
  @repeats_partner(statement) or not @unshown_renewals(statement).is_empty()
}

// Returns each assignment that isn't shown, and without which one of a statement's calls would seem
// to be on the call's object.
fn Trimmer.unshown_renewals(self, statement: Size) -> List<Size> {
  call = @call else return []
  @function.statements[statement].operations.filter_map(operation => {
    if operation.receiver != call.receiver or @sequel.any(each => each.offset == operation.offset) {
      return none
    }

    renewal = try @survey.flow.renewal_between(operation.offset, call.offset, call.receiver)
    if renewal == statement or @kept.has(renewal) { none } else { renewal }
  })
}

// Whether a statement would show one of the sequel's methods on the object a second time.
fn Trimmer.repeats_partner(self, statement: Size) -> Bool {
  not @sequel.any(each => each.statement == statement)
    and @function.statements[statement].operations.any(operation => {
      @sequel.any(each => each.name == operation.name and operation.receiver == each.receiver)
    })
}
