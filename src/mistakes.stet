// Works out whether a lost error was mistaken for another. This only chooses a finding's words, and
// never whether there is a finding.
import ./flow { NodeId, Slot }
import ./graph { Graph }
import ./tree { Declaration, Position, VariableId }

// A place where the code examines `other`, and seems to mean the lost error.
pub data Mistake { at: Position, other: VariableId, mix_up: MixUp }

pub type MixUp =
  | outer_for_inner  // The error was in an inner variable, which hid `other`.
  | inner_for_outer  // `other` hides the variable that holds the error.
  | stale            // `other` is tested right after the call, though nothing new can be in it.

fn hides(source: Declaration, inner: Slot, outer: Slot) -> Bool {
  var hidden = source.variables.get(inner)?.hides
  while hidden is some(variable) {
    if variable == outer { return true }
    hidden = source.variables[variable].hides
  }

  false
}

// Looks at a node that a path passes while the error is in `holders`.
pub fn on_path(source: Declaration, graph: Graph, id: NodeId, holders: [Slot]) -> Mistake? {
  step = graph.steps[id]
  :reads(other) = step.event else return none
  if holders.has(other) or not holders.any(holder => hides(source, other, holder)) { return none }
  Mistake { at: step.at, other, mix_up: :inner_for_outer }
}

// Returns the nearest node after `start` that reads the value which `variable` has there.
fn next_read(graph: Graph, start: NodeId, variable: VariableId) -> NodeId? {
  reached = graph.reachable([start], id => not graph.nodes[id].replaces(variable))
  reached.keys().first_where(id => graph.nodes[id].reads(variable))
}

// Looks past a node where the scope of the error's last holders ended.
pub fn after_scope(source: Declaration, graph: Graph, loss: NodeId, holders: [Slot]) -> Mistake? {
  if graph.steps[loss].event is not :ends_scope | :ends_function { return none }
  for holder in holders {
    var hidden = source.variables.get(holder)?.hides
    while hidden is some(other) {
      if next_read(graph, loss, other) is some(id) {
        return Mistake { at: graph.steps[id].at, other, mix_up: :outer_for_inner }
      }

      hidden = source.variables[other].hides
    }
  }

  none
}

// For each variable that only its own function assigns to, the nodes where it may have a value that
// hasn't been examined yet.
pub type News { unexamined_at: Map<VariableId, Set<NodeId>> }

pub fn News.of(source: Declaration, graph: Graph) -> News {
  var writes = Map.of(graph.locals.keys(), variable => (variable, List<NodeId>()))
  for id, step in graph.steps {
    if step.event is :assigns(variable, :value | :result) { writes[variable].push(id) }
  }

  for capture in source.functions.flat_map(function => function.captures) {
    if not capture.is_read { _ = writes.swap_remove(capture.variable) }
  }

  for expression in source.expressions {
    if expression is :address(mention) { _ = writes.swap_remove(mention.variable) }
  }

  var unexamined_at = Map<VariableId, Set<NodeId>>()
  for variable, starts in writes {
    unexamined_at[variable] = graph.reachable(starts, id => {
      not graph.nodes[id].examines.has(variable) and not graph.ends_scope_of(id, variable)
    })
  }

  News { unexamined_at }
}

// Looks for a test of an old value that follows a call, as in `n, err2 := g(); if err != nil`.
pub fn News.stale_test_after(self, graph: Graph, call: NodeId) -> Mistake? {
  var at = call, suspect: Mistake? = none
  while graph.nodes[at].next is [next] {
    at = next
    step = graph.steps[at]
    match step.event {
      :reads(other) => if @unexamined_at.get(other) is some(nodes) {
        if nodes.has(at) { return none }
        suspect = Mistake { at: step.at, other, mix_up: :stale }
      }
      :assigns(_, _) | :discards(_) if suspect is none => {}
      else => return none
    }
  }

  is_test = graph.nodes[at].next.any(next => graph.steps[next].event is :answers(_, _))
  if is_test { suspect } else { none }
}
