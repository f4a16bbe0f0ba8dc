// Turns the builder's draft of a function into its graph.
//
// In a draft, a return goes straight to its function's exit, and the code of each deferred call
// stands apart. Which of those calls run depends on the path that came before. So the graph has a
// copy of a node for each stack of deferred calls that can be pending there, and no copy of one
// that can't be reached. A defer in a loop is on the stack at most twice, which stands for two or
// more times.
import ./excuses { ExcusableCall }
import ./flow { Node, NodeId }
import ./graph { Graph, Step, is_linked }
import ./tree { VariableId }

// The function starts at node 0.
pub data Draft {
  function: Text,
  variable_count: Size,
  locals: Set<VariableId> = Set(),
  nodes: List<Node> = [],
  steps: List<Step> = [],                   // There's one for each node.
  deferred: Map<NodeId, Deferred> = Map(),  // by the node of the defer statement
  excusable_calls: List<ExcusableCall> = [],
}

pub spec fn Draft.is_faithful(self) -> Bool { graph.are_faithful(@nodes, @steps, @variable_count) }

// A call's code starts at `entry`, and ends with an edge to the `exit` that it comes before.
pub data Deferred { entry: NodeId, exit: NodeId, needs: List<VariableId> }

// A draft's node, and the copy of the latest defer statement whose call is pending there. That
// copy's own `pending` is the one before it.
data Copy { of: NodeId, pending: NodeId? }

// A copy's position in the list is its id in the graph.
type Copies { list: List<Copy> = [], ids: Map<Copy, NodeId> = Map() }
  claim every _, id in @ids { id < @list.size }

fn Copies.id_of(edit self, wanted: Copy) -> NodeId {
  claim result < @list.size and old @list.size <= @list.size

  if @ids.get(wanted) is some(id) { return id }
  @ids[wanted] = @list.size
  @list.push(wanted)
  @list.size - 1
}

// Whether the latest pending call has been deferred more than once.
fn Copies.is_repeated(self, latest: NodeId) -> Bool {
  @list[latest].pending is some(earlier) and @list[earlier].of == @list[latest].of
}

// Returns where an edge to `target` can really lead.
fn Copies.follow(self, draft: Draft, target: NodeId, pending: NodeId?) -> List<Copy> {
  if pending is some(latest) {
    call = draft.deferred[@list[latest].of]
    if call.exit == target {
      entry = Copy { of: call.entry, pending: @list[latest].pending }
      return if @is_repeated(latest) { [entry, Copy { ..entry, pending }] } else { [entry] }
    }
  }

  [Copy { of: target, pending }]
}

fn Copies.redirect(edit self, draft: Draft, edit edges: List<NodeId>, pending: NodeId?) {
  claim old @list.size <= @list.size and every next in edges { next < @list.size }

  targets = replace(edit edges, []).flat_map(target => @follow(draft, target, pending))
  for target in targets { edges.push(@id_of(target)) }
}

fn Copies.is_needed(self, draft: Draft, variable: VariableId, pending: NodeId?) -> Bool {
  var left = pending
  while left is some(latest) {
    if draft.deferred[@list[latest].of].needs.has(variable) { return true }
    left = @list[latest].pending
  }

  false
}

fn Copies.excused_lines(self, draft: Draft) -> List<Size> {
  if draft.excusable_calls.is_empty() { return [] }
  excuses.excused_lines(draft.excusable_calls, reached: Set.of(@list.map(made => made.of)))
}

pub fn Draft.unfold(self) -> Graph {
  proved require @is_faithful()
  claim result.variable_count == @variable_count

  var copies = Copies {}, nodes = List<Node>(), steps = List<Step>()
  _ = copies.id_of(Copy { of: 0, pending: none })
  while nodes.size < copies.list.size {
    invariant every id in 0..nodes.size { is_linked(nodes[id], steps[id].event, copies.list.size) }

    original = copies.list[nodes.size].of
    step = @steps[original]
    var node = copy @nodes[original], pending = copies.list[nodes.size].pending
    if @deferred.get(original) is some(call) {
      // Its code is checked even if the function never returns, since a panic would run it.
      _ = copies.id_of(Copy { of: call.entry, pending })
      is_counted = pending is some(latest)
        and copies.list[latest].of == original
        and copies.is_repeated(latest)
      if not is_counted { pending = nodes.size }
    }

    if step.event.ends_scopes() {
      node.clears.retain(variable => not copies.is_needed(self, variable, pending))
    }

    copies.redirect(self, edit node.next, pending)

    // The search would take a dead end for the function's end, and report a loss there.
    if node.next.is_empty() and not step.event.may_end_path() { panic("a path was left open") }
    nodes.push(node)
    steps.push(step)
  }

  Graph.new(@function, @variable_count, @locals, nodes, steps, copies.excused_lines(self))
}
