// Adds defer statements to a graph. Each gets one Treatment, and draft.stet later links the code of
// those that are inlined or called into the paths that have passed them.
part of builder

type Treatment =
  | left_out  // It does nothing to any error variable.
  | shared  // The graph can't say when it runs, so it's like any other closure.
  | inlined(FunctionId)  // Its literal's code runs at the function's exit.
  | called(shares: List<VariableId>)  // One node stands for it there. It lets other code see these.

fn Builder.postpone(edit self, statement: Defer) {
  if statement.literal is some(id) { @note_excusable_calls(@code.functions[id].excusable_calls) }
  @discard(statement.call, :deferred)
  usage = @usage_of(statement)
  match @choose_treatment(statement, usage) {
    :left_out => {}
    :shared => {
      @share_each(usage.reads(), statement.at)
      if statement.may_wait { @share_each(@outer, statement.at) }
    }
    :inlined(literal) => {
      aside = @start_deferred(usage, statement.at)
      @inline_deferred(literal, usage, statement.at)
      @finish_deferred(aside, statement.at)
    }
    :called(shares) => {
      aside = @start_deferred(usage, statement.at)
      @add(statement.at, :calls_deferred, Node { examines: usage.reads() })
      @share_each(shares, statement.at)
      if statement.may_wait { @give_way() }
      @finish_deferred(aside, statement.at)
    }
  }
}

// Choosing a treatment

// The error variables that a deferred call uses.
data Usage {
  pointers: List<VariableId>,  // It's given their addresses.
  captures: List<Capture>,
  needs: List<VariableId>,  // those of both kinds that the graph has to keep until it runs
}

fn Usage.reads(self) -> List<VariableId> {
  @pointers + @captures.filter(capture => capture.is_read).map(capture => capture.variable)
}

// One slot can't stand for the variable of every turn of a loop, so these aren't kept.
fn Usage.per_turn_reads(self) -> List<VariableId> {
  @reads().filter(variable => not @needs.has(variable))
}

fn Builder.usage_of(self, statement: Defer) -> Usage {
  pointers = statement.pointers.map(pointer => pointer.variable)
  captures = if statement.literal is some(id) { copy @code.functions[id].captures } else { [] }
  needs = (pointers + captures.map(capture => capture.variable)).filter(
    variable => not @is_per_turn(variable)
  )
  Usage { pointers, captures, needs }
}

fn Builder.outermost_loop(self) -> read Breakable? {
  @frame.enclosing.first_where(around => around.is_loop)
}

// Whether each turn of a loop that's open has a new `variable`.
fn Builder.is_per_turn(self, variable: VariableId) -> Bool {
  @outermost_loop() is some(around)
    and @scopes[around.depth - 1..].any(scope => scope.has(variable))
}

// How many of the graph's defers a path may skip.
data Skippable { in_branches: Size = 0, in_loops: Size = 0 }

// Each defer in a branch can double the graph, and each in a loop can triple it. Any more of either
// kind are treated as other closures are.
const max_skippable = 4

// Returns whether a defer that's here can be part of the graph, and counts it if so.
fn Builder.admit_defer(edit self, needs: [VariableId]) -> Bool {
  if @function().has_goto { return false }
  if @scopes.size == @frame.depth + 1 { return true }
  is_alone = @outermost_loop()?.has_one_defer
  edit count = if is_alone is none { @skippable.in_branches } else { @skippable.in_loops }
  if needs.is_empty() or is_alone == false or count == max_skippable { return false }
  count += 1
  true
}

fn Builder.choose_treatment(edit self, statement: Defer, usage: Usage) -> Treatment {
  lets_outer_be_read = statement.may_wait and not @outer.is_empty()
  if statement.literal is none and usage.pointers.is_empty() and not lets_outer_be_read {
    return :left_out
  }

  if not @admit_defer(usage.needs) { return :shared }
  literal = statement.literal else return :called([])

  // An uncertain literal's code is only followed for the sake of what it's sure to overwrite.
  if @uncertain.get(literal) is some(effects) and effects.overwrites.variables.is_empty() {
    return :called(usage.reads().filter(variable => effects.shares.has(variable)))
  }

  :inlined(literal)
}

// Building a deferred call's code

// A deferred call whose code is being built, and the paths that wait at its statement meanwhile.
data Aside { call: Deferred, waiting: List<NodeId> }

fn Builder.share_each(edit self, variables: [VariableId], at: Position) {
  for variable in variables { @share(variable, at) }
}

// The nodes that are added next are the call's, and stand apart from the function's own.
fn Builder.start_deferred(edit self, usage: Usage, at: Position) -> Aside {
  @share_each(usage.per_turn_reads(), at)  // To those, it's like any other closure.
  exit = @exit()
  Aside {
    call: Deferred { entry: @draft.nodes.size, exit, needs: usage.needs },
    waiting: replace(edit @open, []),
  }
}

// Goes back to the function's own code, and adds the node from which the call is pending.
fn Builder.finish_deferred(edit self, take aside: Aside, at: Position) {
  @jump_to(aside.call.exit)
  @open = aside.waiting
  @draft.deferred[@draft.nodes.size] = aside.call
  @add(at, :passes)
}

// Whether the graph shows what an inlined literal does to one of the variables that it uses.
fn Builder.follows_into(self, literal: FunctionId, usage: Usage, variable: VariableId) -> Bool {
  if usage.pointers.has(variable) or not usage.needs.has(variable) { return false }
  effects = @uncertain.get(literal) else return true
  effects.overwrites.variables.has(variable)
}

// Adds the code of a deferred literal, with gaps for what isn't followed there.
fn Builder.inline_deferred(edit self, literal: FunctionId, usage: Usage, at: Position) {
  examines = usage.reads().filter(variable => not @follows_into(literal, usage, variable))
  @add(at, :runs_deferred, Node { examines })
  for variable in usage.per_turn_reads() { @receive(variable, at) }

  unfollowed = usage.captures
    .map(capture => capture.variable)
    .filter(variable => not @follows_into(literal, usage, variable))
  if unfollowed.is_empty() and not @uncertain.has(literal) and @outermost_loop() is none {
    @inlined.push(literal)
    return @inline(literal, caller: none)
  }

  gaps = copy @gaps
  skippable = @skippable
  @gaps.variables.extend(unfollowed)
  if @uncertain.get(literal) is some(effects) {
    @gaps.assignments.add_all(effects.overwrites.spared)
    @gaps.is_uncertain = true
  }

  // It's left out of `inlined`, so that what the gaps hide is found when it's checked by itself.
  @inline(literal, caller: none)
  @gaps = gaps
  @skippable = skippable  // Its own have all run.
}

// Uncertain literals

// What a literal does once recover or a flag has shown a failure doesn't happen on every return,
// but the graph would show a path from each. So such a literal is only followed for what it's sure
// to do.
fn is_uncertain(literal: Function) -> Bool {
  literal.recovers_or_tests_flag or not literal.results.is_empty()
}

// What an uncertain literal does to the variables around it, as its own graph shows.
data Effects {
  overwrites: Overwrites,
  shares: Set<VariableId>,  // It may leave a closure or a pointer that can read these.
}

// Returns the effects of each deferred literal that's uncertain.
fn find_uncertain(code: Code, variable_count: Size) -> Map<FunctionId, Effects> {
  var uncertain = Map<FunctionId, Effects>()

  // A statement comes after those inside it, so a literal's own defers are known by its turn.
  for statement in code.statements {
    :postpone(Defer { literal: some(id), .. }) = statement else continue
    literal = code.functions[id]
    if not is_uncertain(literal) { continue }
    assigned = literal.assigned_captures()
    var builder = Builder {
      code,
      uncertain,
      draft: Draft { function: literal.name, variable_count, locals: Set.of(assigned) },
      slot_count: variable_count,
      frame: Frame { function: id },
      outer: [],
    }

    graph = builder.graph()
    uncertain[id] = Effects {
      overwrites: Overwrites.of(graph, assigned),
      shares: Set.of(graph.shares().keys()),
    }
  }

  uncertain
}
