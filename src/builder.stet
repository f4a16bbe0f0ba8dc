// Builds the graph of each function in a declaration.
part builder_defers

import ./draft { Deferred, Draft }
import ./excuses { ExcusableCall }
import ./flow { Node, NodeId, Slot, Store }
import ./graph { Discard, Event, Graph, Origin, Step, Write, is_faithful }
import ./overwrites { Overwrites }
import ./tree {
  Assignment, Block, Capture, Code, ConditionId, Defer, Destination, ExpressionId, Function,
  FunctionId, Jump, Loop, Position, StatementId, Stop, Switch, Target, Test, VariableId,
}

type Builder {
  code: read Code,
  uncertain: read Map<FunctionId, Effects>,  // from find_uncertain
  draft: Draft,
  open: List<NodeId> = [],  // Control goes from each of these to the next node that's added.
  slot_count: Size,
  scopes: List<List<VariableId>> = [],  // the variables of each open scope, outermost first
  frame: Frame,
  outer: List<VariableId>,         // the variables from around the graph's function that it follows
  inlined: List<FunctionId> = [],  // the literals that are part of this graph
  skippable: Skippable = Skippable {},
  gaps: Gaps = Gaps {},
}
  claim @draft.is_faithful() and @draft.variable_count <= @slot_count
  claim every method { @draft.variable_count == old @draft.variable_count }

// What the graph doesn't follow of the deferred literals around the code in hand.
data Gaps {
  variables: Set<VariableId> = Set(),
  assignments: Set<Position> = Set(),  // They aren't taken to overwrite.
  is_uncertain: Bool = false,          // Nor is an error lost by an exit or a recovered panic.
}

// What belongs to the function in hand, which may be a literal inside the graph's own.
data Frame {
  function: FunctionId,
  depth: Size = 0,                  // how many scopes are open around it
  enclosing: List<Breakable> = [],  // outermost first
  labels: Map<Text, Landing> = Map(),
  variables: List<VariableId> = [],  // all that it has declared so far
  exit: NodeId? = none,  // where its returns go. Until it has one, each is the end of its path.
  caller: WayOut? = none,  // where a panic goes, if this is called on the spot
}

// The parts of a Frame that it takes to leave its function.
data WayOut { function: FunctionId, depth: Size, exit: NodeId? }

fn Frame.on_return(self) -> WayOut { WayOut { function: @function, depth: @depth, exit: @exit } }

fn Frame.on_panic(self) -> WayOut { @caller else @on_return() }

// A label's node, and how many scopes are open there.
data Landing { node: NodeId, depth: Size }

// A statement that `break` can leave, with the ends of the paths that have jumped so far.
data Breakable {
  label: Text?,
  is_loop: Bool,
  has_one_defer: Bool = false,  // that uses error variables
  depth: Size,                  // how many scopes are open around it
  breaks: List<NodeId> = [],
  continues: List<NodeId> = [],  // to a loop's next turn, or a switch's next clause
}

pub fn build(code: Code, variable_count: Size) -> List<Graph> {
  var graphs = List<Graph>(), inlined = Set<FunctionId>()
  uncertain = find_uncertain(code, variable_count)

  // Backwards, a function comes before the literals in it, so it's known which ones it took in.
  for id, function in reverse code.functions {
    if inlined.has(id) { continue }
    var builder = Builder {
      code,
      uncertain,
      draft: Draft { function: function.name, variable_count },
      slot_count: variable_count,
      frame: Frame { function: id },
      outer: function.unwatched,
      gaps: Gaps { assignments: uncertain.get(id)?.overwrites.spared else Set() },
    }

    graphs.push(builder.graph())
    inlined.extend(builder.inlined)
  }

  graphs
}

fn Builder.graph(edit self) -> Graph {
  claim result.variable_count == @draft.variable_count

  @add(@function().at, :passes)
  @function_body()
  @draft.unfold()
}

// Nodes

fn Builder.add_unlinked(
  edit self,
  at: Position,
  take event: Event,
  take node: Node = Node {},
) -> NodeId {
  proved require is_faithful(node, event, @draft.variable_count)

  @draft.nodes.push(node)
  @draft.steps.push(Step { at, event })
  @draft.nodes.size - 1
}

fn Builder.add(edit self, at: Position, take event: Event, take node: Node = Node {}) {
  proved require is_faithful(node, event, @draft.variable_count)

  @continue_at(@add_unlinked(at, event, node))
}

fn Builder.continue_at(edit self, id: NodeId) {
  @jump_to(id)
  @open = [id]
}

fn Builder.jump_to(edit self, target: NodeId) {
  for from in replace(edit @open, []) { @draft.nodes[from].next.push(target) }
}

// This adds no node, since a comment mustn't change which of a loss's paths is shown.
fn Builder.note_excusable_calls(edit self, lines: [Size]) {
  for line in lines {
    @draft.excusable_calls.push(ExcusableCall { line, after: @open })
  }
}

fn Builder.new_slot(edit self) -> Slot {
  @slot_count += 1
  @slot_count - 1
}

// Scopes

fn Builder.declare(edit self, variable: VariableId) {
  @draft.locals.add(variable)
  @frame.variables.push(variable)
  @scopes[@scopes.size - 1].push(variable)
}

// Adds a node that empties the variables of every scope but the outermost `depth`.
fn Builder.leave_scopes(edit self, depth: Size, at: Position) {
  clears = @scopes[depth..].flat_map(scope => copy scope)
  if not clears.is_empty() { @add(at, :ends_scope, Node { clears }) }
}

fn Builder.statements(edit self, ids: [StatementId]) {
  // A goto may come before its label, so the labels get their nodes first.
  for id in ids {
    :label(label) = @code.statements[id] else continue
    @frame.labels[label.name] = Landing {
      node: @add_unlinked(label.at, :may_loop),
      depth: @scopes.size,
    }
  }

  for id in ids { @statement(id) }
}

fn Builder.block(edit self, block: Block) {
  depth = @scopes.size
  @scopes.push([])
  @statements(block.statements)
  @leave_scopes(depth, block.end)
  @scopes.truncate(depth)
}

// Expressions

fn Builder.share(edit self, variable: VariableId, at: Position) {
  @add(at, :shares(variable), Node { examines: [variable] })
}

// Adds a place where the function around this one may run, and read its own variables.
fn Builder.give_way(edit self) {
  if not @outer.is_empty() { @add(@function().at, :passes_on, Node { examines: @outer }) }
}

// Passes every error on, where an uncertain literal's path may be one that no return takes.
fn Builder.give_up_if_uncertain(edit self, at: Position) {
  if @gaps.is_uncertain {
    @add(at, :passes_on, Node { examines: @draft.locals.keys() + @outer })
  }
}

// Makes a closure, which may run at any time, and is checked by itself.
fn Builder.enclose(edit self, literal: FunctionId) {
  function = @code.functions[literal]
  @note_excusable_calls(function.excusable_calls)
  for capture in function.captures {
    if capture.is_read { @share(capture.variable, function.at) }
  }
}

fn Builder.invoke(edit self, literal: FunctionId) {
  function = @code.functions[literal]

  // The graph can't tell whether it would recover, and so where its panic would lead.
  if function.has_panic and function.has_defer {
    @give_way()
    return @enclose(literal)
  }

  @note_excusable_calls(function.excusable_calls)
  @add(function.at, :runs_literal)
  @inlined.push(literal)
  @inline(literal, caller: @frame.on_panic())
}

// Evaluates an expression whose value is tested or passed on.
fn Builder.examine(edit self, id: ExpressionId) {
  match @code.expressions[id] {
    :variable(mention) => {
      @add(mention.at, :reads(mention.variable), Node { examines: [mention.variable] })
    }
    :address(mention) => @share(mention.variable, mention.at)
    :closure(literal) => @enclose(literal)
    :invoked(literal) => @invoke(literal)
    :excusable_call(line) => @note_excusable_calls([line])
    :call(call) => for operand in call.operands { @examine(operand) }
    :stop(stop) => @stop(stop)
    :logic(condition) => {
      when_false = @decide(condition)
      @open.append(when_false)
    }
    :wait(operands) => {
      for operand in operands { @examine(operand) }
      @give_way()
    }
    :other(operands) => for operand in operands { @examine(operand) }
  }
}

// Evaluates an expression whose value is still to be followed. Returns a temporary slot for each of
// its results that's an error, by the result's position.
fn Builder.load(edit self, id: ExpressionId) -> Map<Size, Slot> {
  claim every _, slot in result { slot >= @draft.variable_count }

  var slots = Map<Size, Slot>()
  match @code.expressions[id] {
    :variable(mention) => {
      slots[0] = @new_slot()
      store = Store { to: slots[0], from: mention.variable }
      @add(mention.at, :reads(mention.variable), Node { store })
    }
    :call(call) => {
      @examine(id)
      for position in call.error_results {
        slots[position] = @new_slot()
        suffix = if call.error_results.size > 1 { " (result {position + 1})" } else { "" }
        name = "{call.name}{suffix}"
        @add(call.at, :calls(Origin {
          slot: slots[position],
          name,
          list_names: call.list_names,
          is_routine: call.is_routine,
        }))
      }
    }
    else => @examine(id)
  }

  slots
}

fn Builder.discard(edit self, id: ExpressionId, how: Discard) {
  :call(call) = @code.expressions[id] else return @examine(id)
  @add(call.at, :discards(how), Node { clears: @load(id).values() })
}

fn Builder.answer(edit self, asked: Test, answer: Bool) {
  @add(asked.at, :answers(asked, answer))
  if asked.subject == :panic(answer) {
    @give_way()
    @give_up_if_uncertain(asked.at)
  }
}

// Leaves open the paths on which a condition is true, and returns the ends of the others.
fn Builder.decide(edit self, id: ConditionId) -> List<NodeId> {
  match @code.conditions[id] {
    :leaf(leaf) => {
      @examine(leaf.operand)
      fork = copy @open
      @answer(leaf, false)
      when_false = replace(edit @open, fork)
      @answer(leaf, true)
      when_false
    }
    :constant(value) => if value { [] } else { replace(edit @open, []) }
    :negation(inner) => {
      when_true = @decide(inner)
      replace(edit @open, when_true)
    }
    :both(left, right) => {
      var when_false = @decide(left)
      when_false.append(@decide(right))
      when_false
    }
    :either(left, right) => {
      left_is_false = @decide(left)
      var when_true = replace(edit @open, left_is_false)
      when_false = @decide(right)
      when_true.extend(@open)
      @open = when_true
      when_false
    }
  }
}

// Statements

// As in Go, every value is worked out before any is stored, so `a, b = b, a` loses nothing.
fn Builder.assign(edit self, assignment: Assignment, write: Write) {
  for target in assignment.targets {
    if target.place is :elsewhere(operands) { @examine(operands) }
  }

  var slots = Map<Size, Slot>()
  for first, value in assignment.values {
    for position, slot in @load(value) { slots[first + position] = slot }
  }

  for position, target in assignment.targets { @store(target, slots.get(position), write) }
}

fn Builder.follows(self, variable: VariableId) -> Bool {
  (@draft.locals.has(variable) or @outer.has(variable)) and not @gaps.variables.has(variable)
}

// `value` is none if what's stored isn't an error that's followed, as with nil.
fn Builder.store(edit self, target: Target, value: Slot?, write: Write) {
  proved require if value is some(slot) { slot >= @draft.variable_count }

  if target.place is :new_variable(variable) { @declare(variable) }
  match target.place {
    :variable(variable) | :new_variable(variable) if @follows(variable) => {
      if @gaps.assignments.has(target.at) {
        @add(target.at, :passes_on, Node { examines: [variable] })
      }

      @add(target.at, :assigns(variable, write), match value {
        some(from) => Node { store: Store { to: variable, from }, clears: [from] }
        none => Node { clears: [variable] }
      })
    }
    :blank => if value is some(slot) { @add(target.at, :discards(:blank), Node { clears: [slot] }) }
    // The function doesn't own this place, so an error that goes there has been passed on.
    else => if value is some(slot) { @add(target.at, :passes, Node { examines: [slot] }) }
  }
}

fn Builder.repeat(edit self, statement: Loop) {
  // A return that's above the defer has to run it too, for the turns before.
  has_one_defer = statement.error_defers == 1
  if has_one_defer { _ = @exit() }
  head = @draft.nodes.size
  @add(statement.at, :may_loop)
  when_false = @decide(statement.condition)
  @frame.enclosing.push(Breakable {
    label: statement.label,
    is_loop: true,
    has_one_defer,
    depth: @scopes.size,
  })

  @block(statement.body)
  jumps = @frame.enclosing.pop() else panic("the loop was pushed above")
  @open.extend(jumps.continues)
  @add(statement.body.end, :repeats)
  for post in statement.post { @statement(post) }
  @jump_to(head)
  @open = when_false + jumps.breaks
}

fn Builder.choose(edit self, switch: Switch) {
  if switch.is_select and switch.clauses.is_empty() {
    @add(switch.at, :blocks_forever)
    @open = []
    return
  }

  // The guards are tried in order, and the default comes last wherever it's written.
  var entries = List<List<NodeId>>()
  for clause in switch.clauses {
    match clause.guard {
      :holds(condition) => {
        when_false = @decide(condition)
        entries.push(replace(edit @open, when_false))
      }
      :may_match(candidates) => {
        var matched = Set<NodeId>()
        for candidate in candidates {
          @examine(candidate)
          matched.extend(@open)
        }

        entries.push(matched.keys())
      }
      :otherwise => entries.push([])
    }
  }

  if switch.clauses.find_where(clause => clause.guard is :otherwise) is some(fallback) {
    entries[fallback] = replace(edit @open, [])
  } else if switch.is_select {
    @open = []  // It waits until it can take a case.
  } else {
    @add(switch.at, :takes_no_clause)
  }

  around = @frame.enclosing.size
  breaks = replace(edit @open, [])
  @frame.enclosing.push(Breakable {
    label: switch.label,
    is_loop: false,
    depth: @scopes.size,
    breaks,
  })

  for index, clause in switch.clauses {
    @open = entries[index] + replace(edit @frame.enclosing[around].continues, [])
    @add(clause.at, :takes_clause(clause.title))
    @block(clause.body)
    @frame.enclosing[around].breaks.extend(@open)
  }

  @open = (@frame.enclosing.pop() else panic("the switch was pushed above")).breaks
}

fn Breakable.is_target_of(self, destination: Destination) -> Bool {
  match destination {
    :break_out(some(label)) | :next_turn(some(label)) => @label == label
    :next_turn(none) => @is_loop
    :break_out(none) | :next_clause => true
    :goto(_) => false
  }
}

fn Builder.jump(edit self, jump: Jump) {
  @add(jump.at, :jumps(jump.destination))
  if jump.destination is :goto(label) {
    @leave_scopes(@frame.labels[label].depth, jump.at)
    return @jump_to(@frame.labels[label].node)
  }

  target = @frame.enclosing.find_last_where(around => around.is_target_of(jump.destination))
    else panic("the type checker has matched each jump with a statement")
  @leave_scopes(@frame.enclosing[target].depth, jump.at)
  edit around = @frame.enclosing[target]
  edit ends = if jump.destination is :break_out(_) { around.breaks } else { around.continues }
  ends.append(replace(edit @open, []))
}

fn Builder.statement(edit self, id: StatementId) {
  match @code.statements[id] {
    :evaluate(expression) => @discard(expression, :ignored)
    :launch(expression) => @discard(expression, :launched)
    :postpone(statement) => @postpone(statement)
    :assign(assignment) =>
      @assign(assignment, if assignment.values.is_empty() { :zero } else { :value })
    :block(block) => @block(block)
    :branch(branch) => {
      when_false = @decide(branch.condition)
      @block(branch.then)
      after_then = replace(edit @open, when_false)
      for otherwise in branch.otherwise { @statement(otherwise) }
      @open.append(after_then)
    }
    :repeat(statement) => @repeat(statement)
    :choose(switch) => @choose(switch)
    :label(label) => @continue_at(@frame.labels[label.name].node)
    :jump(jump) => @jump(jump)
    :leave(leave) => {
      @assign(leave.results, :result)
      @leave_function(@frame.on_return(), leave.at, :returns)
    }
  }
}

// Functions

fn Builder.function(self) -> read Function { @code.functions[@frame.function] }

// Starts a variable off with a value from elsewhere, which may not be nil.
fn Builder.receive(edit self, variable: VariableId, at: Position) {
  @add(at, :assigns(variable, :value), Node { clears: [variable] })
}

fn Builder.function_body(edit self) {
  function = @code.functions[@frame.function]
  @scopes.push([])
  for variable in function.parameters + function.results { @declare(variable) }
  for variable in function.parameters { @receive(variable, function.at) }
  @statements(function.body.statements)
  @leave_function(@frame.on_return(), function.body.end, :ends_function)
  @scopes.truncate(@frame.depth)
}

fn Builder.leave_function(edit self, way: WayOut, at: Position, take event: Event) {
  proved require event is :returns | :stops(_) | :ends_function

  results = @code.functions[way.function].results
  if way.exit is some(exit) {
    variables = @scopes[way.depth..].flat_map(scope => copy scope)
    @add(at, event, Node { clears: variables.filter(variable => not results.has(variable)) })
    @jump_to(exit)
  } else {
    @give_way()
    @add(at, event, Node { examines: results })
    @open = []
  }
}

// Adds a node that hands a function's results to its caller.
fn Builder.add_exit(edit self, id: FunctionId) -> NodeId {
  function = @code.functions[id]
  @add_unlinked(function.body.end, :ends_function, Node { examines: function.results })
}

// Returns the node that the function's deferred calls come before. Its later returns go there too.
fn Builder.exit(edit self) -> NodeId {
  if @frame.exit is some(exit) { return exit }
  var exit = @add_exit(@frame.function)
  if not @outer.is_empty() {
    exit = @add_unlinked(@function().at, :passes_on, Node { examines: @outer, next: [exit] })
  }

  @frame.exit = exit
  exit
}

fn Builder.stop(edit self, stop: Stop) {
  @examine(stop.operands)

  // A deferred call may recover from a panic, and then the function returns its results.
  way = @frame.on_panic()
  if stop.runs_deferred and (@code.functions[way.function].has_defer or way.exit is not none) {
    return @leave_function(way, stop.at, :stops(stop.name))
  }

  if stop.runs_deferred { @give_way() } else { @give_up_if_uncertain(stop.at) }
  @add(stop.at, :stops(stop.name))
  @open = []
}

// Adds a literal's code, as if it were called here.
fn Builder.inline(edit self, literal: FunctionId, caller: WayOut?) {
  exit = @add_exit(literal)
  around = replace(edit @frame, Frame { function: literal, depth: @scopes.size, exit, caller })
  @function_body()
  @draft.nodes[exit].clears = replace(edit @frame, around).variables
  @open = [exit]
}
