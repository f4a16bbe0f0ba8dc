// Works out what a deferred literal is sure to overwrite, though it tests a flag or calls recover.
// Its function's graph can't show which way such a test goes on a given return.
import ./flow { NodeId }
import ./graph { Event, Graph, reachable }
import ./tree { Position, VariableId }

pub data Overwrites {
  variables: List<VariableId> = [],  // Each path through it assigns to these before it reads them.
  spared: Set<Position> = Set(),     // the assignments under a flag that aren't taken to overwrite
}

fn assigns(event: Event, variable: VariableId) -> Bool {
  event is :assigns(assigned, _) and assigned == variable
}

fn follows_panic(event: Event) -> Bool {
  event is :answers(asked, answer) and asked.subject == :panic(answer)
}

// Returns the value that a flag has on this path, if the event is an answer to a test of one.
fn flag_value(event: Event) -> Bool? {
  :answers(asked, answer) = event else return none
  :flag(is_set_when) = asked.subject else return none
  answer == is_set_when
}

// Returns the nodes that control can reach from `starts` without passing a barrier. A path that
// panics or exits doesn't go through the literal.
fn before(graph: Graph, starts: [NodeId], is_barrier: fn(Event) -> Bool) -> Set<NodeId> {
  reachable(graph.nodes, starts, id => {
    graph.steps[id].event is not :stops(_) and not is_barrier(graph.steps[id].event)
  })
}

// Returns where `variable` may next be assigned to, if there was no panic.
fn next_assignments(graph: Graph, starts: [NodeId], variable: VariableId) -> Set<Position> {
  reached = before(graph, starts, event => assigns(event, variable) or follows_panic(event))
  steps = reached.map(id => graph.steps[id]).filter(step => assigns(step.event, variable))
  Set.of(steps.map(step => step.at))
}

// Returns the nodes from which what `variable` holds may be read, or may last until the end.
fn survivors(graph: Graph, variable: VariableId) -> Set<NodeId> {
  var ends = List<NodeId>()
  for id, step in graph.steps {
    is_end = step.event is :returns | :ends_function and graph.nodes[id].next.is_empty()
    if is_end or (graph.nodes[id].reads(variable) and step.event is not :passes_on) {
      ends.push(id)
    }
  }

  reachable(graph.reversed(), ends, id => {
    graph.steps[id].event is not :stops(_) and not assigns(graph.steps[id].event, variable)
  })
}

// Returns the places that can be reached if every flag has this value.
fn places_with_flags(graph: Graph, value: Bool) -> Set<Position> {
  reached = before(graph, [0], event => flag_value(event) == (not value))
  Set.of(reached.map(id => graph.steps[id].at))
}

// Returns the assignments to `variable` that come next after a flag's test, if some answer to that
// test can save the error, whichever code stored it.
fn decided_by_flags(
  graph: Graph,
  flag_tests: [NodeId],
  can_survive: Set<NodeId>,
  variable: VariableId,
) -> Set<Position> {
  deciding = Set.of(flag_tests.filter(id => can_survive.has(id)).map(id => graph.steps[id].at))
  next_assignments(graph, flag_tests.filter(id => deciding.has(graph.steps[id].at)), variable)
}

// `graph` is the literal's own, in which each of `assigned` is followed as if it were local.
pub fn Overwrites.of(graph: Graph, assigned: [VariableId]) -> Overwrites {
  var found = Overwrites {}
  unflagged = places_with_flags(graph, true).intersection(places_with_flags(graph, false))
  flag_tests = List
    .filled_by(graph.steps.size, id => NodeId(id))
    .filter(id => flag_value(graph.steps[id].event) is not none)
  for variable in assigned {
    can_survive = survivors(graph, variable)
    var spared = decided_by_flags(graph, flag_tests, can_survive, variable)

    // An error from before the literal is lost at one of these, if no path lets it survive.
    first = next_assignments(graph, [0], variable)
    if not first.is_empty() and not can_survive.has(0) {
      found.variables.push(variable)
      if first.has_any(unflagged) {
        // The loss is reported at those that no flag guards, so the rest are spared, as the first
        // is in `if flag { err = nil }; err = nil`.
        spared = spared.union(first)
      } else {
        // A flag guards each, as in `if flag { err = nil } else { err = nil }`. The loss is still
        // certain, and sparing them would leave nowhere to report it.
        spared = spared.difference(first)
      }
    }

    // An assignment that no flag guards is never spared.
    found.spared.add_all(spared.difference(unflagged))
  }

  found
}
