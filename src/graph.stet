// A function's graph: what each node does to errors, and what it stands for in the source.
import ./flow { Node, NodeId, Slot }
import ./tree { Destination, Position, Test, VariableId }

// A variable's slot is its id, and later slots are temporary.
pub type Graph {
  pub readonly function: Text,
  pub readonly variable_count: Size,
  pub readonly locals: Set<VariableId>,
  pub readonly nodes: List<Node>,
  pub readonly steps: List<Step>,
  pub readonly excused_lines: List<Size>,  // as excuses.stet explains
  only_after_panic: Set<NodeId>,           // the deferred code of a function that never returns
}
  claim is_well_formed(@nodes, @steps)
  claim are_faithful(@nodes, @steps, @variable_count)

pub spec fn is_well_formed(nodes: [Node], steps: [Step]) -> Bool {
  steps.size == nodes.size
    and every id in 0..nodes.size { is_linked(nodes[id], steps[id].event, nodes.size) }
}

// Each edge leads to a node, and a path only ends where its function does.
pub spec fn is_linked(node: Node, event: Event, node_count: Int) -> Bool {
  (every next in node.next { next < node_count })
    and (not node.next.is_empty() or event.may_end_path())
}

pub spec fn are_faithful(nodes: [Node], steps: [Step], variable_count: Int) -> Bool {
  steps.size == nodes.size
    and every id in 0..nodes.size { is_faithful(nodes[id], steps[id].event, variable_count) }
}

// Whether a node does to each variable what its event says, and nothing else.
pub spec fn is_faithful(node: Node, event: Event, variable_count: Int) -> Bool {
  every variable in 0..variable_count {
    is_read = node.examines.has(variable) or (node.store is some(store) and store.from == variable)
    is_replaced = node.clears.has(variable) or (node.store is some(store) and store.to == variable)
    match event {
      :reads(named) | :shares(named) => is_read == (variable == named) and not is_replaced
      :assigns(named, _) => is_replaced == (variable == named) and not is_read
      :runs_deferred | :calls_deferred | :passes_on => not is_replaced
      :ends_scope | :may_loop => not is_read and node.store is none
      :returns | :stops(_) | :ends_function => node.store is none
      else => not is_read and not is_replaced
    }
  }
}

// Reading or assigning to one variable never examines or destroys the error in another.
pub proof fn variables_are_kept_apart(
  graph: Graph,
  id: NodeId,
  named: VariableId,
  other: VariableId,
) {
  require id < graph.nodes.size and other < graph.variable_count and other != named
  require graph.steps[id].event is :reads(variable) | :shares(variable) | :assigns(variable, _)
    and variable == named
  claim not graph.nodes[id].examines.has(other)
  claim flow.holders_after(graph.nodes[id], [other]).has(other)
}

// A call, and the temporary slot that it leaves an error in.
pub data Origin { slot: Slot, name: Text, list_names: List<Text>, is_routine: Bool }

pub data Step { at: Position, event: Event }

pub type Event =
  | passes  // The node only joins or splits paths.
  | calls(Origin)
  | reads(VariableId)
  | shares(VariableId)  // From here on, other code can read the variable at any time.
  | passes_on           // Code that the graph doesn't show may read some variables here.
  | assigns(VariableId, Write)
  | discards(Discard)
  | answers(Test, Bool)
  | takes_clause(Text)
  | takes_no_clause
  | blocks_forever
  | may_loop  // the head of a loop, or a label
  | repeats
  | jumps(Destination)
  | ends_scope
  | returns
  | stops(Text)
  | runs_literal
  | runs_deferred   // Its code comes next.
  | calls_deferred  // Its code isn't in the graph.
  | ends_function

// A `result` is a named result that a return statement assigns to, and `zero` is a declaration that
// has no value.
pub type Write = value | result | zero

pub type Discard = blank | ignored | launched | deferred

// Whether the variables that its node clears have gone out of scope.
pub fn Event.ends_scopes(self) -> Bool {
  self is :ends_scope | :returns | :stops(_) | :ends_function
}

pub fn Event.may_end_path(self) -> Bool {
  self is :returns | :stops(_) | :ends_function | :blocks_forever
}

pub fn Graph.new(
  take function: Text,
  variable_count: Size,
  take locals: Set<VariableId>,
  take nodes: List<Node>,
  take steps: List<Step>,
  take excused_lines: List<Size>,
) -> Graph {
  proved require is_well_formed(nodes, steps) and are_faithful(nodes, steps, variable_count)
  claim result.variable_count == variable_count

  only_after_panic = Set.of(List.filled_by(nodes.size, id => NodeId(id)))
    .difference(reachable(nodes, [0], _ => true))
  var graph = Graph {
    function,
    variable_count,
    locals,
    nodes,
    steps,
    excused_lines,
    only_after_panic,
  }

  graph.pass_on_shared_errors()
  graph.abandon_in_endless_loops()
  graph
}

// Returns `starts`, and the nodes that control can reach from them through nodes that it may pass.
// The nearest come first.
pub fn reachable(nodes: [Node], starts: [NodeId], may_pass: fn(NodeId) -> Bool) -> Set<NodeId> {
  var reached = Set.of(starts), pending = copy starts, done = 0
  while pending.get(done) is some(id) {
    done += 1
    if not may_pass(id) { continue }
    for next in nodes[id].next {
      if reached.has(next) { continue }
      reached.add(next)
      pending.push(next)
    }
  }

  reached
}

// Like `reachable`, but it knows that a panic anywhere can run deferred code that no edge leads to.
pub fn Graph.nodes_after(self, starts: [NodeId], may_pass: fn(NodeId) -> Bool) -> Set<NodeId> {
  var reached = reachable(@nodes, starts, may_pass)
  if starts.any(id => not @only_after_panic.has(id)) {
    entries = @only_after_panic.keys().filter(id => @steps[id].event is :runs_deferred)
    reached.add_all(reachable(@nodes, entries, id => @only_after_panic.has(id) and may_pass(id)))
  }

  reached
}

// Returns the nodes that let a closure or a pointer see each variable, if any do.
pub fn Graph.shares(self) -> Map<VariableId, List<NodeId>> {
  var shares = Map<VariableId, List<NodeId>>()
  for id, step in @steps {
    if step.event is :shares(variable) { shares.get_or_insert(variable, []).push(id) }
  }

  shares
}

// Marks an error as passed on when it's stored in a variable that a closure or a pointer may be
// watching, since the graph can't show when they read it.
fn Graph.pass_on_shared_errors(edit self) {
  for variable, starts in @shares() {
    // When its scope is entered again, it's a new variable that nothing has seen yet.
    watched = @nodes_after(starts, id => not @ends_scope_of(id, variable))
    for id in watched {
      edit node = @nodes[id]
      if node.store is some(store) and store.to == variable { node.examines.push(store.from) }
    }
  }
}

pub fn Graph.ends_scope_of(self, id: NodeId, variable: VariableId) -> Bool {
  @steps[id].event.ends_scopes() and @nodes[id].clears.has(variable)
}

// Returns nodes that do nothing, and have the graph's edges turned around.
pub fn Graph.reversed(self) -> List<Node> {
  var reversed = @nodes.map(_ => Node {})
  for id, node in @nodes {
    for next in node.next { reversed[next].next.push(id) }
  }

  reversed
}

// Returns the nodes from which some path gets to the function's end.
fn Graph.nodes_that_can_end(self) -> Set<NodeId> {
  ids = List.filled_by(@nodes.size, id => NodeId(id))
  reachable(@reversed(), ids.filter(id => @nodes[id].next.is_empty()), _ => true)
}

// Empties each variable at the head of a loop that never ends and never touches it. Without this,
// its error would go round forever, neither examined nor lost.
fn Graph.abandon_in_endless_loops(edit self) {
  can_end = @nodes_that_can_end()
  for head in 0..@nodes.size {
    if @steps[head].event is not :may_loop or can_end.has(head) { continue }
    var touched = Set<Slot>()
    for id in reachable(@nodes, [head], _ => true) {
      touched.extend(@nodes[id].examines)
      if @steps[id].event is :reads(variable) | :assigns(variable, _) { touched.add(variable) }
    }

    @nodes[head].clears = @locals.difference(touched).keys()
  }
}
