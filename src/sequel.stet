// Shows what's done next with the object of a method's call, and the loop that the call finishes.
part of trim

// Chooses a call of each partner that follows this call and can be shown.
fn Trimmer.choose_sequel(edit self, candidates: [Partner]) {
  call = @call else return
  function = @function
  for partner in candidates {
    followers = @survey.flow.followers(function, call, partner.name)
    direct = followers.first_where(each => {
      @open_blocks.has(function.statements[each.whole].block) and @can_bring(each.statement)
    })

    chosen = direct else followers.first_where(each => @can_bring(each.statement)) else continue
    @sequel.push(chosen)
  }
}

fn Trimmer.show_sequel(edit self) {
  sequel = copy @sequel
  @show_calls(sequel)
  for call in sequel { @bring_error_check(call) }
}

// Shows the loop, such as `for it.Next()`, whose method has this call as a partner.
fn Trimmer.show_earlier_loop(edit self, all_partners: Partners) {
  call = @call else return
  header = @survey.flow.loop_before(@function, call, earlier => {
    partners.of(all_partners, earlier.name).any(partner => partner.name == call.name)
  })

  first = header.first() else return
  literals = @literals_below(first.whole)
  if not (header.map(each => each.statement) + literals).all(each => @can_bring(each)) { return }
  for holder in literals { _ = @bring(holder) }
  @show_calls(header)
}

// Makes steps of these calls, and of nothing else in their statements.
fn Trimmer.show_calls(edit self, calls: [Call]) {
  function = @function
  for statement in Set.of(calls.map(each => each.statement)) {
    // It could be shown when it was chosen, but a check that's been kept since may rule it out.
    if not @bring(statement) { continue }
    @add_steps(statement, function.statements[statement].operations.filter(operation => {
      calls.any(each => each.offset == operation.offset)
    }))
  }
}

// The check may be outside the partner's block, as after `if err == nil { err = tx.Commit() }`.
fn Trimmer.bring_error_check(edit self, call: Call) {
  function = @function
  survey = @survey
  if function.statements[call.statement].kind == :branch { return }  // It checks that itself.
  for variable in @results_of(call.statement) {
    if not function.symbols[variable].is_error { continue }
    later = survey.after(variable, call.statement)
    next = later.first_where(each => call.can_reach(function, each.statement)) else continue
    if @is_check(next) { _ = @bring(next.statement) }
  }
}

fn Trimmer.misleads(self, statement: Size) -> Bool {
  @repeats_partner(statement) or not @unshown_renewals(statement).is_empty()
}

// Returns each assignment that isn't shown, and without which one of a statement's calls would seem
// to be on the call's object.
fn Trimmer.unshown_renewals(self, statement: Size) -> List<Size> {
  call = @call else return []
  @function.statements[statement].operations.filter_map(operation => {
    if operation.receiver != call.receiver or @sequel.any(each => each.offset == operation.offset) {
      return none
    }

    renewal = try @survey.flow.renewal_between(operation.offset, call.offset, call.receiver)
    if renewal == statement or @kept.has(renewal) { none } else { renewal }
  })
}

// Whether a statement would show one of the sequel's methods on the object a second time.
fn Trimmer.repeats_partner(self, statement: Size) -> Bool {
  not @sequel.any(each => each.statement == statement)
    and @function.statements[statement].operations.any(operation => {
      @sequel.any(each => each.name == operation.name and operation.receiver == each.receiver)
    })
}

// Like keep, for a statement whose arguments aren't prepared. So that it doesn't cost the call its
// example, it also needs the definition of each variable that can't be a placeholder.
fn Trimmer.bring(edit self, statement: Size) -> Bool {
  needed = @needs_of(statement) else return false
  @kept.add_all(needed)
  @has_brought = true
  true
}

fn Trimmer.can_bring(self, statement: Size) -> Bool { @needs_of(statement) is not none }

fn Trimmer.needs_of(self, statement: Size) -> Set<Size>? {
  var needed = Set.of(@surroundings(statement)), done = 0
  wanted_count = needed.size
  while done < needed.size {
    user = needed.key_at(done)
    done += 1
    if @kept.has(user) { continue }
    if @survey.clarity[user] == :unshowable { return none }
    for setter in @setters_for(user, needed, is_wanted: done <= wanted_count) {
      needed.extend(@surroundings(setter))
    }

    for at in symbols_in(@function.statements[user].pieces) {
      if not @function.symbols[at].is_unwritable() or @survey.mention(at, @anchor) is not none {
        continue
      }

      first = try @survey.mentions[at].first()
      if not first.defines { return none }
      needed.extend(@surroundings(first.statement))
      if @is_within(user, @function.body_around(@anchor)) {
        needed.extend(@literals_below(first.statement))
      }
    }
  }

  needed
}

// Returns what holds each function literal that has the call in it, but not this statement. An
// example can only have both if it keeps those.
fn Trimmer.literals_below(self, statement: Size) -> List<Size> {
  @path.flat_map(inner => {
    is_below = @is_body(inner) and not @is_within(statement, @function.statements[inner].block)
    if is_below and @function.parent(inner) is some(holder) { @surroundings(holder) } else { [] }
  })
}
