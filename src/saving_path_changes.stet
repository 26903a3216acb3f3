// What changing a path's components does to the tables. model/path_change.stet says which faults it
// affects. Most of the claims here are what the proofs of rules.stet need to know about this loop.
part of state

// Saves the path, with a line in the history of each fault that's affected. `summary` says what was
// done, as in "removed Mixer from the path".
pub fn State.change_path(edit self, edit tx: Tx, id: Str, path: SignalPath, summary: Str) {
  claim identical(self, State { ..old self, paths: @paths, history: @history })
  claim (tx.user_id, tx.role, tx.now) == (old tx.user_id, old tx.role, old tx.now)
  claim identical(tx.members, old tx.members)
  claim @has_only_added_lines(old self, tx.user_id)
  claim @paths.differs_only_at((old self).paths, id) and identical(@paths.row(id), some(path))

  // Each of those faults gains just one line, and no other fault gains any.
  claim (old self).paths.row(id) is some(was) and every number: Int {
    is_due =
      @faults.row(number)?.path == id and @is_affected(number, was.components, path.components)
    @line_count(number) == (old self).line_count(number) + (if is_due { 1 } else { 0 })
  }

  before = @paths.get(id)?.components else panic("its caller has just read it")
  after = path.components
  numbers = @faults.all_with_key(it => it.path, id).keys()
  for done, number in numbers {
    invariant identical(self, State { ..old self, history: @history })
    invariant (tx.user_id, tx.role, tx.now) == (old tx.user_id, old tx.role, old tx.now)
    invariant identical(tx.members, old tx.members)
    invariant @has_only_added_lines(old self, tx.user_id)
    invariant every other: Int {
      is_done = numbers[..done].has(other) and (old self).is_affected(other, before, after)
      @line_count(other) == (old self).line_count(other) + (if is_done { 1 } else { 0 })
    }

    if not @is_affected(number, before, after) { continue }
    note = @faults.read(number, fault => path_change.in_words(fault, before, after))
      else panic("the index has just listed it")
    spec earlier = self
    @log(edit tx, number, Event { kind: :path_changed, summary, note })
    prove every other: Int {
      @line_count(other) == earlier.line_count(other) + (if other == number { 1 } else { 0 })
    }

    prove not numbers[..done].has(number)
  }

  @paths.put(id, path)
}

// Whether the history has only gained lines, which are in this name and tell of no edit.
spec fn State.has_only_added_lines(self, before: State, by: Str) -> Bool {
  every id: (Int, Text) {
    identical(@history.row(id), before.history.row(id))
      or (before.history.row(id) is none
        and @history.row(id) is some(entry)
        and entry.event.replaced is none
        and entry.by == by)
  }
}
