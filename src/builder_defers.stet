// Adds defer statements to a graph.
part of builder

// How many of the graph's defers a path may skip.
data Skippable { in_branches: Size = 0, in_loops: Size = 0 }

// Each defer in a branch can double the graph, and each in a loop can triple it. Any more of either
// kind are treated as other closures are.
const max_skippable = 4

// What a literal does once it has detected a panic doesn't happen on a return, but the graph would
// show a path from one to the other. So such a literal is only followed for what it's sure to do.
fn is_uncertain(literal: Function) -> Bool {
  literal.may_detect_panic or not literal.results.is_empty()
}

fn find_overwrites(code: Code, variable_count: Size) -> Map<FunctionId, Overwrites> {
  var overwrites = Map<FunctionId, Overwrites>()

  // A statement comes after those inside it, so a literal's own defers are known by its turn.
  for statement in code.statements {
    :postpone(Defer { literal: some(id), .. }) = statement else continue
    literal = code.functions[id]
    if not is_uncertain(literal) { continue }
    assigned = literal.assigned_captures()
    var builder = Builder {
      code,
      overwrites,
      draft: Draft { function: literal.name, variable_count, locals: Set.of(assigned) },
      slot_count: variable_count,
      frame: Frame { function: id },
      outer: [],
    }

    graph = builder.graph()
    overwrites[id] = Overwrites.of(graph, assigned)
  }

  overwrites
}

fn Builder.outermost_loop(self) -> read Breakable? {
  @frame.enclosing.first_where(around => around.is_loop)
}

// Whether each turn of a loop that's open has a new `variable`.
fn Builder.is_per_turn(self, variable: VariableId) -> Bool {
  @outermost_loop() is some(around)
    and @scopes[around.depth - 1..].any(scope => scope.has(variable))
}

// Returns whether a defer that's here can be part of the graph, and counts it if so.
fn Builder.admit_defer(edit self, needs: [VariableId]) -> Bool {
  if @function().has_goto { return false }
  if @scopes.size == @frame.depth + 1 { return true }
  is_alone = @outermost_loop()?.has_one_defer
  edit count = if is_alone is none { @skippable.in_branches } else { @skippable.in_loops }
  if needs.is_empty() or is_alone == false or count == max_skippable { return false }
  count += 1
  true
}

fn Builder.postpone(edit self, statement: Defer) {
  if statement.literal is some(id) { @note_covered_calls(@code.functions[id].covered_calls) }
  @discard(statement.call, :deferred)
  awaited = if statement.may_wait { copy @outer } else { [] }
  if statement.literal is none and statement.pointers.is_empty() and awaited.is_empty() { return }
  captures = if statement.literal is some(id) { copy @code.functions[id].captures } else { [] }
  pointers = statement.pointers.map(pointer => pointer.variable)
  reads = pointers + captures.filter(capture => capture.is_read).map(capture => capture.variable)
  mentioned = pointers + captures.map(capture => capture.variable)
  needs = mentioned.filter(variable => not @is_per_turn(variable))
  if not @admit_defer(needs) {
    for variable in reads + awaited { @share(variable, statement.at) }
    return
  }

  // One slot can't stand for every turn's variable, so to those it's like any other closure.
  per_turn = reads.filter(variable => not needs.has(variable))
  for variable in per_turn { @share(variable, statement.at) }

  exit = @exit()
  body = replace(edit @open, [])
  entry = @draft.nodes.size
  if statement.literal is some(literal) and @can_inline(literal) {
    unfollowed = captures.map(capture => capture.variable).filter(variable => {
      pointers.has(variable)
        or not needs.has(variable)
        or @overwrites.get(literal)?.variables.has(variable) == false
    })

    examines = pointers + reads.filter(variable => unfollowed.has(variable))
    @add(statement.at, :runs_deferred, Node { examines })
    for variable in per_turn { @receive(variable, statement.at) }
    @inline_deferred(literal, unfollowed)
  } else {
    @add(statement.at, :calls_deferred, Node { examines: reads })
    if statement.literal is some(literal) {
      shared = reads.filter(variable => @overwrites[literal].shared.has(variable))
      for variable in shared { @share(variable, statement.at) }
    }

    if statement.may_wait { @give_way() }
  }

  @jump_to(exit)
  @open = body
  @draft.deferred[@draft.nodes.size] = Deferred { entry, exit, needs }
  @add(statement.at, :passes)
}

fn Builder.can_inline(self, literal: FunctionId) -> Bool {
  overwrites = @overwrites.get(literal) else return true
  not overwrites.variables.is_empty()
}

// Adds the code of a deferred literal, with gaps for what isn't followed there.
fn Builder.inline_deferred(edit self, literal: FunctionId, unfollowed: [VariableId]) {
  if unfollowed.is_empty() and not @overwrites.has(literal) and @outermost_loop() is none {
    @inlined.push(literal)
    return @inline(literal, caller: none)
  }

  gaps = copy @gaps
  skippable = @skippable
  @gaps.variables.extend(unfollowed)
  if @overwrites.get(literal) is some(overwrites) {
    @gaps.assignments.add_all(overwrites.spared)
    @gaps.is_uncertain = true
  }

  // It's left out of `inlined`, so that what the gaps hide is found when it's checked by itself.
  @inline(literal, caller: none)
  @gaps = gaps
  @skippable = skippable  // Its own have all run.
}
