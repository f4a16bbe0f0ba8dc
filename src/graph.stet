// A function's graph: what each node does to errors, and what it stands for in the source.
import ./flow { Node, NodeId, Slot }
import ./tree { Destination, Position, Question, VariableId }

// The function starts at node 0. A variable's slot is its id, and later slots are temporary.
pub data Graph {
  function: Text,
  nodes: List<Node> = [],
  steps: List<Step> = [],  // There's one for each node.
  origins: List<Origin> = [],
}

// A call's node, and the temporary slot that it leaves an error in.
pub data Origin { node: NodeId, slot: Slot, name: Text }

pub data Step { at: Position, event: Event }

pub type Event =
  | passes  // The node only joins or splits paths.
  | calls
  | reads(VariableId)
  | assigns(VariableId)
  | sets_result(VariableId)  // A return statement assigns to a named result.
  | discards(Discard)
  | answers(Question, Bool)
  | takes_clause(Text)
  | takes_no_clause
  | blocks_forever
  | repeats
  | jumps(Destination)
  | ends_scope
  | returns
  | ends_function

pub type Discard = blank | ignored | launched

// Returns the nodes that control can reach from `starts`, including those.
pub fn Graph.reachable(self, starts: [NodeId]) -> Set<NodeId> {
  var reached = Set.of(starts), pending = copy starts
  while pending.pop() is some(id) {
    for next in @nodes[id].next {
      if reached.has(next) { continue }
      reached.add(next)
      pending.push(next)
    }
  }

  reached
}
