// Works out what a deferred literal is sure to overwrite, though it tests a flag or calls recover.
// Its function's graph can't show which way such a test goes on a given return.
import ./flow { NodeId }
import ./graph { Event, Graph, reachable }
import ./tree { Position, VariableId }

pub data Overwrites {
  variables: List<VariableId> = [],  // Each path through it assigns to these before it reads them.
  spared: Set<Position> = Set(),     // the assignments under a flag, if there's one that isn't
}

fn assigns(event: Event, variable: VariableId) -> Bool {
  event is :assigns(assigned, _) and assigned == variable
}

fn follows_panic(event: Event) -> Bool {
  event is :answers(asked, answer) and asked.subject == :panic(answer)
}

// Returns the nodes that control can reach without passing a barrier. A path that panics or exits
// doesn't go through the literal.
fn before(graph: Graph, is_barrier: fn(Event) -> Bool) -> Set<NodeId> {
  reachable(graph.nodes, [0], id => {
    graph.steps[id].event is not :stops(_) and not is_barrier(graph.steps[id].event)
  })
}

// Whether what `variable` held at the start may be read, or may still be there at the end.
fn can_survive(graph: Graph, variable: VariableId) -> Bool {
  before(graph, event => assigns(event, variable)).any(id => match graph.steps[id].event {
    :returns | :ends_function => graph.nodes[id].next.is_empty()
    :passes_on => false
    else => graph.nodes[id].reads(variable)
  })
}

// Returns the places that can be reached if every flag has this value.
fn places_with_flags(graph: Graph, value: Bool) -> Set<Position> {
  reached = before(graph, event => {
    event is :answers(asked, answer) and asked.subject == :flag and answer != value
  })

  Set.of(reached.map(id => graph.steps[id].at))
}

// `graph` is the literal's own, in which each of `assigned` is followed as if it were local.
pub fn Overwrites.of(graph: Graph, assigned: [VariableId]) -> Overwrites {
  var found = Overwrites {}
  unflagged = places_with_flags(graph, true).intersection(places_with_flags(graph, false))
  for variable in assigned {
    reached = before(graph, event => assigns(event, variable) or follows_panic(event))
    steps = reached.map(id => graph.steps[id]).filter(step => assigns(step.event, variable))
    first = Set.of(steps.map(step => step.at))
    if first.is_empty() or can_survive(graph, variable) { continue }
    found.variables.push(variable)
    if first.has_any(unflagged) { found.spared.add_all(first.difference(unflagged)) }
  }

  found
}
