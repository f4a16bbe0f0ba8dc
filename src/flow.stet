// Follows one error through a function's graph. This module knows nothing about Go: a graph is a
// list of nodes, and each node examines, copies or empties some numbered slots.

// A place that can hold an error: a variable, or a value in the middle of a statement.
pub type Slot = Size

// A node's position in its graph.
pub type NodeId = Size

pub data Store { to: Slot, from: Slot }

// A node does what its fields say, in the order that they're declared.
pub data Node {
  examines: List<Slot> = [],
  store: Store? = none,
  clears: List<Slot> = [],
  next: List<NodeId> = [],  // The function ends at a node that has none, and every slot is emptied.
}

pub fn Node.reads(self, slot: Slot) -> Bool { @examines.has(slot) or @store?.from == slot }

pub fn Node.replaces(self, slot: Slot) -> Bool { @clears.has(slot) or @store?.to == slot }

// The error has just passed `node`, unexamined, and is in each of `holders`.
data State { node: NodeId, holders: List<Slot> }

// A state, and the position of the visit that first led to it.
data Visit { state: State, parent: Size? }

// Returns the slots that hold the error after `node`. They're sorted, so that the same slots always
// make the same state.
pub fn holders_after(node: Node, holders: [Slot]) -> List<Slot> {
  if node.next.is_empty() { return [] }
  var after = copy holders
  if node.store is some(store) {
    after.retain(slot => slot != store.to)
    if holders.has(store.from) { after.push(store.to) }
  }

  after.retain(slot => not node.clears.has(slot))
  after.sorted()
}

fn path_to(visits: [Visit], last: Size) -> List<NodeId> {
  var path: List<NodeId> = [visits[last].state.node], at = last
  while visits[at].parent is some(parent) {
    path.push(visits[parent].state.node)
    at = parent
  }

  path.reversed()
}

// Follows the error that the node `call` leaves in `slot`. For each node that can lose the error's
// last copy before any copy is examined, returns a shortest path from the call to that node.
pub fn losing_paths(nodes: [Node], call: NodeId, slot: Slot) -> List<List<NodeId>> {
  start = State { node: call, holders: [slot] }
  var visits: List<Visit> = [Visit { state: start, parent: none }]
  var seen = Set.of([start]), losses = Map<NodeId, List<NodeId>>(), done = 0
  while done < visits.size {
    from = visits[done].state
    for next in nodes[from.node].next {
      if nodes[next].examines.any(examined => from.holders.has(examined)) { continue }

      state = State { node: next, holders: holders_after(nodes[next], from.holders) }
      if state.holders.is_empty() {
        if not losses.has(next) { losses[next] = path_to(visits, done) + [next] }
      } else if not seen.has(state) {
        seen.add(state)
        visits.push(Visit { state, parent: done })
      }
    }

    done += 1
  }

  losses.values()
}
