// Puts a statement in the example, along with the others that it needs there.
//
// `keep` is the only way in, once the anchor is there. `keep_as_step` and `keep_as_filler` call it
// for a statement that the example can do without, and so pass over one that would mislead.
part of trim

// Which other statements are kept to support one.
type Support =
  // Just its surroundings. Its variables are left to `prepare`, or to placeholders. If that leaves
  // one whose type can't be written, the call has no example.
  | bare
  // Also the setters of the errors that it checks, and the definition of each variable that can't
  // be a placeholder. If one of those can't be shown, it's the statement that's left out.
  | full

// Returns false, and keeps nothing, if the statement or its support can't be shown.
//
// A check is never kept without its setters, so one that lacks them gets full support even if bare
// was asked for. Giving full support, for either reason, raises `support_so_far`.
fn Trimmer.keep(edit self, statement: Size, support: Support) -> Bool {
  wanted = @surroundings(statement)
  if wanted.any(each => not @kept.has(each) and @is_unshowable(each)) { return false }
  if support == :bare and not @lack_setters(wanted) {
    @kept.extend(wanted)
  } else {
    needed = @with_full_support(wanted) else return false
    @kept.add_all(needed)
    @support_so_far = :full
  }

  true
}

// Keeps a statement with bare support, and makes steps of its operations.
fn Trimmer.keep_as_step(edit self, statement: Size) -> Bool {
  if @misleads(statement) or not @keep(statement, :bare) { return false }
  @add_steps(statement, @function.statements[statement].operations)
  true
}

// Keeps a statement that only rounds off the others, and gives no step.
fn Trimmer.keep_as_filler(edit self, statement: Size) {
  if not @misleads(statement) { _ = @keep(statement, @support_so_far) }
}

// Whether the statement could be kept with full support.
fn Trimmer.can_keep(self, statement: Size) -> Bool {
  @with_full_support(@surroundings(statement)) is not none
}

fn Trimmer.is_unshowable(self, statement: Size) -> Bool {
  @survey.clarity[statement] == :unshowable
}

// Whether these statements need a setter that's neither among them nor kept already.
fn Trimmer.lack_setters(self, wanted: [Size]) -> Bool {
  wanted.any(each => {
    not @kept.has(each)
      and @setters_for(each, Set.of(wanted), :own_sake)
        .any(setter => not @kept.has(setter) and not wanted.has(setter))
  })
}

// Returns the wanted statements, then what they need, then what that needs, and so on. Returns none
// if any of it can't be shown.
fn Trimmer.with_full_support(self, wanted: [Size]) -> Set<Size>? {
  // What's found is added to the end of the set, and so gets its own turn.
  var needed = Set.of(wanted), done = 0
  while done < needed.size {
    user = needed.key_at(done)
    done += 1
    if @kept.has(user) { continue }
    if @is_unshowable(user) { return none }

    // A check that's only here as support gets fewer setters, or it could draw in a whole run.
    purpose: Purpose = if wanted.has(user) { :own_sake } else { :support }
    for setter in @setters_for(user, needed, purpose) { needed.extend(@surroundings(setter)) }
    needed.extend(try @definitions_for(user))
  }

  needed
}

// Returns what defines each of a statement's variables that can't be a placeholder, with its
// surroundings, or none if the function doesn't define one. The anchor's variables aren't included,
// since `prepare` sees to those.
fn Trimmer.definitions_for(self, user: Size) -> List<Size>? {
  var definitions = List<Size>()
  for at in symbols_in(@function.statements[user].pieces) {
    if not @function.symbols[at].is_unwritable() or @survey.mention(at, @anchor) is not none {
      continue
    }

    first = try @survey.mentions[at].first()
    if not first.defines { return none }
    definitions.extend(@surroundings(first.statement))
    if @is_within(user, @function.body_around(@anchor)) {
      definitions.extend(@literals_below(first.statement))
    }
  }

  definitions
}

// Returns the statement, and those around it that it can't do without, such as a jump's loop.
fn Trimmer.surroundings(self, statement: Size) -> List<Size> {
  var needed = List<Size>()
  @add_surroundings(statement, edit needed)
  if @function.statements[statement].kind is :jump(target) {
    @add_surroundings(target, edit needed)
  }

  needed
}

fn Trimmer.add_surroundings(self, statement: Size, edit needed: List<Size>) {
  needed.push(statement)

  // Inside a statement that's kept, the call stays as deep as it was.
  if @path.find(statement) is some(at) { needed.extend(@path[..at]) }
  if @top_of(statement) != statement or @function.is_part(statement) {
    @add_surroundings(@function.parent(statement) else panic("it's nested"), edit needed)
  }
}

// Returns what holds each function literal that has the call in it, but not this statement. An
// example can only have both if it keeps those.
fn Trimmer.literals_below(self, statement: Size) -> List<Size> {
  @path.flat_map(inner => {
    is_below = @is_body(inner) and not @is_within(statement, @function.statements[inner].block)
    if is_below and @function.parent(inner) is some(holder) { @surroundings(holder) } else { [] }
  })
}
