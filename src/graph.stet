// A function's graph: what each node does to errors, and what it stands for in the source.
import ./flow { Node, NodeId, Slot }
import ./tree { Destination, Position, Test, VariableId }

// A variable's slot is its id, and later slots are temporary.
pub data Graph {
  function: Text,
  locals: Set<VariableId> = Set(),
  nodes: List<Node> = [],
  steps: List<Step> = [],      // There's one for each node.
  entries: List<NodeId> = [],  // where the function starts, and each deferred one that's in it
  origins: List<Origin> = [],
}

// A call's node, and the temporary slot that it leaves an error in.
pub data Origin { node: NodeId, slot: Slot, name: Text, is_routine: Bool }

pub data Step { at: Position, event: Event }

pub type Event =
  | passes  // The node only joins or splits paths.
  | calls
  | reads(VariableId)
  | shares(VariableId)  // From here on, other code can read the variable at any time.
  | assigns(VariableId, Write)
  | discards(Discard)
  | answers(Test, Bool)
  | takes_clause(Text)
  | takes_no_clause
  | blocks_forever
  | may_loop  // the head of a loop, or a label
  | repeats
  | jumps(Destination)
  | ends_scope
  | returns
  | stops(Text)
  | runs_deferred
  | ends_function

// A `result` is a named result that a return statement assigns to, and `zero` is a declaration that
// has no value.
pub type Write = value | result | zero

pub type Discard = blank | ignored | launched | deferred

// Returns `starts`, and the nodes that control can reach from them through nodes that it may pass.
// The nearest come first.
pub fn Graph.reachable(self, starts: [NodeId], may_pass: fn(NodeId) -> Bool) -> Set<NodeId> {
  var reached = Set.of(starts), pending = copy starts, done = 0
  while pending.get(done) is some(id) {
    done += 1
    if not may_pass(id) { continue }
    for next in @nodes[id].next {
      if reached.has(next) { continue }
      reached.add(next)
      pending.push(next)
    }
  }

  reached
}

// Marks an error as passed on when it's stored in a variable that a closure or a pointer may be
// watching, since the graph can't show when they read it.
pub fn Graph.pass_on_shared_errors(edit self) {
  var shares = Map<VariableId, List<NodeId>>()
  for id, step in @steps {
    if step.event is :shares(variable) { shares.get_or_insert(variable, []).push(id) }
  }

  for variable, starts in shares {
    // When its scope is entered again, it's a new variable that nothing has seen yet.
    watched = @reachable(starts, id => not @ends_scope_of(id, variable))
    for id in watched {
      edit node = @nodes[id]
      if node.store is some(store) and store.to == variable { node.examines.push(store.from) }
    }
  }
}

pub fn Graph.ends_scope_of(self, id: NodeId, variable: VariableId) -> Bool {
  @steps[id].event is :ends_scope and @nodes[id].clears.has(variable)
}

// Returns the nodes from which some path gets to the function's end.
fn Graph.nodes_that_can_end(self) -> Set<NodeId> {
  var reversed = Graph { function: @function, nodes: @nodes.map(_ => Node {}) }
  var ends = List<NodeId>()
  for id, node in @nodes {
    if node.next.is_empty() { ends.push(id) }
    for next in node.next { reversed.nodes[next].next.push(id) }
  }

  reversed.reachable(ends, _ => true)
}

// Empties each variable at the head of a loop that never ends and never touches it. Without this,
// its error would go round forever, neither examined nor lost.
pub fn Graph.abandon_in_endless_loops(edit self) {
  can_end = @nodes_that_can_end()
  for head in 0..@nodes.size {
    if @steps[head].event is not :may_loop or can_end.has(head) { continue }
    var touched = Set<Slot>()
    for id in @reachable([head], _ => true) {
      touched.extend(@nodes[id].examines)
      if @steps[id].event is :reads(variable) | :assigns(variable, _) { touched.add(variable) }
    }

    @nodes[head].clears = @locals.difference(touched).keys()
  }
}
