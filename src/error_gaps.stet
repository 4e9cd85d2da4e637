// Finds out whether some of what's done with the call's error can't be shown.
part of trim

// Whether the example lacks some of what a handler does, because that can't be shown.
fn Trimmer.is_cut_short(self, handler: Handler) -> Bool {
  if not @kept.has(handler.statement) { return true }
  if handler.error is some(error) {
    mentions = @survey.in_source_from(error, handler.statement)
    if mentions[0].is_hidden { return true }
    for mention in @mentions_inside(handler.statement, mentions[1..]) {
      if mention.reads_first and (mention.is_hidden or @is_lost(mention.statement)) { return true }
      if mention.replaces and not mention.reads_first { break }
    }
  }

  handler.is_check and @has_hollow_branch(handler.statement)
}

// Whether a check's branch for an error is left empty, or without its exit.
fn Trimmer.has_hollow_branch(self, check: Size) -> Bool {
  @function.statements[check].pieces.any(piece => {
    :block(at) = piece else return false
    block = @function.blocks[at]
    inner = block.statements
    last = inner.last() else return false
    match block.kind {
      :code if not block.is_success => (@function.statements[last].is_exit() and @is_lost(last))
        or (not inner.any(each => @kept.has(each)) and inner.any(each => @is_lost(each)))
      // Unless the cases check the error, the header does, and so they're all its branches.
      :clauses => not @handlers.any(
        each => each.is_check and @function.parent(each.statement) == check
      ) and inner.any(each => @is_lost(each) or (@kept.has(each) and @has_hollow_branch(each)))
      else => false
    }
  })
}

fn Trimmer.is_lost(self, statement: Size) -> Bool {
  not @kept.has(statement) and not @can_keep(statement)
}
