// Works out whether a lost error was mistaken for another. This only chooses a finding's words, and
// never whether there is a finding.
import ./flow { NodeId, Slot }
import ./graph { Event, Graph, reachable }
import ./tree { Code, Declaration, NilCheck, Position, VariableId }

// A place where the code examines `other`, and seems to mean the lost error.
pub data Mistake { at: Position, other: VariableId, mix_up: MixUp }

pub type MixUp =
  | outer_for_inner  // The error was in an inner variable, which hid `other`.
  | inner_for_outer  // `other` hides the variable that holds the error.
  | stale            // `other` is tested right after the call, though it can only be nil.

fn hides(source: Declaration, inner: Slot, outer: Slot) -> Bool {
  var hidden = source.variables.get(inner)?.hides
  while hidden is some(variable) {
    if variable == outer { return true }
    hidden = source.variables[variable].hides
  }

  false
}

// Looks at a node that a path passes while the error is in `holders`.
pub fn on_path(source: Declaration, graph: Graph, id: NodeId, holders: [Slot]) -> Mistake? {
  step = graph.steps[id]
  :reads(other) = step.event else return none
  if holders.has(other) or not holders.any(holder => hides(source, other, holder)) { return none }
  Mistake { at: step.at, other, mix_up: :inner_for_outer }
}

// Returns the nearest node after `start` that reads the value which `variable` has there.
fn next_read(graph: Graph, start: NodeId, variable: VariableId) -> NodeId? {
  reached = reachable(graph.nodes, [start], id => not graph.nodes[id].replaces(variable))
  reached.keys().first_where(id => {
    graph.nodes[id].reads(variable) and graph.steps[id].event is not :passes_on
  })
}

// Looks past a node where the scope of the error's last holders ended.
pub fn after_scope(source: Declaration, graph: Graph, loss: NodeId, holders: [Slot]) -> Mistake? {
  if graph.steps[loss].event is not :ends_scope | :ends_function { return none }
  for holder in holders {
    var hidden = source.variables.get(holder)?.hides
    while hidden is some(other) {
      if next_read(graph, loss, other) is some(id) {
        return Mistake { at: graph.steps[id].at, other, mix_up: :outer_for_inner }
      }

      hidden = source.variables[other].hides
    }
  }

  none
}

// The variables of a declaration that can be set where their own graph doesn't show it.
pub type Aliases { set_at_any_time: Set<VariableId>, set_by_defer: Set<VariableId> }

pub fn Aliases.of(code: Code) -> Aliases {
  var set_at_any_time = Set<VariableId>(), set_by_defer = Set<VariableId>()
  for function in code.functions { set_at_any_time.extend(function.assigned_captures()) }

  for expression in code.expressions {
    if expression is :address(mention) { set_at_any_time.add(mention.variable) }
  }

  for statement in code.statements {
    :postpone(call) = statement else continue
    set_by_defer.extend(call.pointers.map(pointer => pointer.variable))
  }

  Aliases { set_at_any_time, set_by_defer }
}

// For each variable that only its own function assigns to, the places where it may not be nil.
// They aren't nodes, since a test is only pointless if it's so in each of its copies.
pub type Nilness { may_be_set_at: Map<VariableId, Set<Position>> }

fn shows_nil(event: Event, variable: VariableId) -> Bool {
  event is :answers(asked, answer) and asked.nil_check == NilCheck { variable, is_nil_when: answer }
}

pub fn Nilness.of(aliases: Aliases, graph: Graph) -> Nilness {
  own = graph.locals.keys().filter(variable => not aliases.set_at_any_time.has(variable))
  var writes = Map.of(own, variable => (variable, List<NodeId>())), deferred = List<NodeId>()
  for id, step in graph.steps {
    if step.event is :assigns(variable, :value | :result)
        and edit writes.get(variable) is some(ids) {
      ids.push(id)
    }

    if step.event is :runs_deferred { deferred.push(id) }
  }

  // By the time that deferred code runs, another deferred call may have used its pointers.
  for variable in own {
    if aliases.set_by_defer.has(variable) { writes[variable].extend(deferred) }
  }

  var may_be_set_at = Map<VariableId, Set<Position>>()
  for variable, starts in writes {
    reached = graph.nodes_after(starts, id => {
      not shows_nil(graph.steps[id].event, variable) and not graph.ends_scope_of(id, variable)
    })

    may_be_set_at[variable] = Set.of(reached.map(id => graph.steps[id].at))
  }

  Nilness { may_be_set_at }
}

// Looks for a pointless test that follows a call, as in `n, err2 := g(); if err != nil`.
pub fn Nilness.stale_test_after(self, graph: Graph, call: NodeId) -> Mistake? {
  var at = call
  while graph.nodes[at].next is [next] {
    if graph.steps[next].event is not :reads(_) | :assigns(_, _) | :discards(_) { return none }
    at = next
  }

  step = graph.steps[try graph.nodes[at].next.first()]
  :answers(asked, _) = step.event else return none
  other = try asked.nil_check?.variable
  if (try @may_be_set_at.get(other)).has(graph.steps[at].at) { return none }
  Mistake { at: step.at, other, mix_up: :stale }
}
