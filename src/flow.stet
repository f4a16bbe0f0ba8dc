// Follows one error through a function's graph. This module knows nothing about Go: a graph is a
// list of nodes, and each node examines, copies or empties some numbered slots.
part flow_proofs

// A place that can hold an error: a variable, or a value in the middle of a statement.
pub type Slot = Size

// A node's position in its graph.
pub type NodeId = Size

pub data Store { to: Slot, from: Slot }

// A node does what its fields say, in the order that they're declared.
pub data Node {
  examines: List<Slot> = [],
  store: Store? = none,
  clears: List<Slot> = [],
  next: List<NodeId> = [],  // The function ends at a node that has none, and every slot is emptied.
}

pub fn Node.reads(self, slot: Slot) -> Bool { @examines.has(slot) or @store?.from == slot }

pub fn Node.replaces(self, slot: Slot) -> Bool { @clears.has(slot) or @store?.to == slot }

// What it means to lose an error. In each of these, `path` starts at a call that leaves its error
// in the slot `origin`.

// Whether the error is in `slot` at the end of `path`.
pub spec fn is_in(nodes: [Node], origin: Slot, path: [NodeId], slot: Slot) -> Bool {
  if path.size <= 1 { return slot == origin }
  node = nodes.get(path[path.size - 1]) else return false
  if node.next.is_empty() or node.clears.has(slot) { return false }
  source = if node.store is some(store) and store.to == slot { store.from } else { slot }
  is_in(nodes, origin, path[..path.size - 1], source)
}

pub spec fn is_held(nodes: [Node], origin: Slot, path: [NodeId]) -> Bool {
  any slot: Slot { is_in(nodes, origin, path, slot) }
}

pub spec fn is_edge(nodes: [Node], from: NodeId, to: NodeId) -> Bool {
  from < nodes.size and to < nodes.size and nodes[from].next.has(to)
}

// Whether `path` goes from `call` along the graph's edges, and no node on it examines the error.
pub spec fn is_unexamined(nodes: [Node], call: NodeId, origin: Slot, path: [NodeId]) -> Bool {
  if path.size <= 1 { return path == [call] }
  before = path[..path.size - 1]
  last = path[path.size - 1]
  is_unexamined(nodes, call, origin, before)
    and is_edge(nodes, path[path.size - 2], last)
    and every slot in nodes[last].examines { not is_in(nodes, origin, before, slot) }
}

// Whether the last node of `path` loses the last copy of an error that was never examined.
pub spec fn loses(nodes: [Node], call: NodeId, origin: Slot, path: [NodeId]) -> Bool {
  path.size >= 2
    and is_unexamined(nodes, call, origin, path)
    and is_held(nodes, origin, path[..path.size - 1])
    and not is_held(nodes, origin, path)
}

// The search

// The error has just passed `node`, unexamined, and is in each of `holders`.
data State { node: NodeId, holders: List<Slot> }

// A state, the position of the visit that first led to it, and the whole path that did.
data Visit { state: State, parent: Size?, trail: ProofOnly<List<NodeId>> }

data Search {
  visits: List<Visit>,
  waiting: Heap<(Size, Size)>,  // the rank and position of each visit that hasn't had its turn
  seen: Map<State, Size>,       // each state's position in `visits`
  losses: Map<NodeId, List<NodeId>>,
  patience: Size,
}

// The nearest visits go first, which finds the shortest paths. But if the paths that copy an error
// are the short ones, no state is ever covered. So in the end, those with the fewest copies go
// first.
fn Search.wait_for_turn(edit self, at: Size) {
  rank = if at < @patience { 0 } else { @visits[at].state.holders.size }
  @waiting.push((rank, at), (a, b) => a < b)
}

fn Search.next_turn(edit self) -> Size {
  (_, at) = @waiting.pop((a, b) => a < b) else panic("a visit is waiting")
  at
}

// Returns the slots that hold the error after `node`. They're sorted, so that the same slots always
// make the same state.
pub fn holders_after(node: Node, holders: [Slot]) -> List<Slot> {
  claim is_step(node, holders, result)

  if node.next.is_empty() { return [] }
  var after = copy holders
  if node.store is some(store) {
    after.retain(slot => slot != store.to)
    if holders.has(store.from) { after.push(store.to) }
  }

  after.retain(slot => not node.clears.has(slot))
  after.sorted()
}

fn path_to(visits: [Visit], last: Size) -> List<NodeId> {
  proved require last < visits.size and are_linked(visits)
  claim result == visits[last].trail

  var backwards = List<NodeId>(), at = last
  while visits[at].parent is some(parent) {
    invariant at < visits.size and visits[at].trail + backwards.reversed() == visits[last].trail

    backwards.push(visits[at].state.node)
    at = parent
  }

  [visits[at].state.node] + backwards.reversed()
}

// Takes the edge from a visit's node to `next`.
fn Search.advance(
  edit self,
  nodes: [Node],
  call: NodeId,
  origin: Slot,
  parent: Size,
  next: NodeId,
) {
  proved require is_sound(nodes, call, origin, self) and parent < @visits.size
  proved require @visits[parent].state.node < nodes.size
    and nodes[@visits[parent].state.node].next.has(next)
  claim is_sound(nodes, call, origin, self)
  claim extends(old self, self) and keeps_waiting(old self, self)
  claim is_followed(nodes, self, @visits[parent].state, next)

  from = @visits[parent]
  if nodes[next].examines.any(slot => from.state.holders.has(slot)) { return }

  state = State { node: next, holders: holders_after(nodes[next], from.state.holders) }
  proof one_step(nodes, call, origin, from.trail, from.state, state)
  if state.holders.is_empty() {
    if not @losses.has(next) { @losses[next] = path_to(@visits, parent) + [next] }
  } else if not @seen.has(state) {
    @seen[state] = @visits.size
    @visits.push(Visit { state, parent, trail: proof_only(from.trail + [next]) })
    @wait_for_turn(@visits.size - 1)
  }
}

// Takes each edge from a visit's node.
fn Search.expand(edit self, nodes: [Node], call: NodeId, origin: Slot, at: Size) {
  proved require is_sound(nodes, call, origin, self) and at < @visits.size
  claim is_sound(nodes, call, origin, self)
  claim extends(old self, self) and keeps_waiting(old self, self)
  claim is_expanded(nodes, self, @visits[at].state)

  state = copy @visits[at].state
  for index, next in nodes[state.node].next {
    invariant every earlier in nodes[state.node].next[..index] {
      is_followed(nodes, self, state, earlier)
    }

    @advance(nodes, call, origin, at, next)
  }
}

// The states that have been expanded. For each node and each slot, this keeps the holders of the
// smallest one there that had the error in that slot.
data Expanded {
  smallest: Map<(NodeId, Slot), Frozen<List<Slot>>> = Map(),
  all: ProofOnly<List<State>> = proof_only([]),
}

// Whether `state` is the union of some smaller ones. Any path that loses its error then loses one
// of theirs at the same node, so there's no need to expand it. Without this, each variable that
// may or may not get a copy would double the search.
fn Expanded.covers(self, state: State) -> Bool {
  proved require is_indexed(self)
  claim if result { is_covered(@all, state) }

  state.holders.all(slot => {
    @smallest.get((state.node, slot)) is some(part) and part.all(held => state.holders.has(held))
  })
}

fn Expanded.add(edit self, state: State) {
  proved require is_indexed(self)
  claim is_indexed(self) and @all == old @all + [state]

  @all = proof_only(@all + [state])
  holders = Frozen.of(state.holders)
  for slot in state.holders {
    if @smallest.get((state.node, slot)) is some(known) and known.size <= holders.size { continue }
    @smallest[(state.node, slot)] = holders
  }
}

// Follows the error that the node `call` leaves in `origin`. For each node that can lose the
// error's last copy before any copy is examined, returns a path from the call to that node. It's a
// shortest one, unless the search has to visit more than `patience` states.
pub fn losing_paths(
  nodes: [Node],
  call: NodeId,
  origin: Slot,
  patience: Size = 10_000,
) -> List<List<NodeId>> {
  claim every path in result { loses(nodes, call, origin, path) }

  // No place where the error can be lost is missed.
  claim every path: List<NodeId> {
    if loses(nodes, call, origin, path) {
      any found in result { found.last() == path.last() }
    }
  }

  start = State { node: call, holders: [origin] }
  var expanded = Expanded {}
  var search = Search {
    visits: [Visit { state: start, parent: none, trail: proof_only([call]) }],
    waiting: Heap(),
    seen: Map.of_pairs([(start, 0)]),
    losses: Map(),
    patience,
  }

  search.wait_for_turn(0)
  while not search.waiting.is_empty() {
    invariant is_sound(nodes, call, origin, search) and has_start(call, origin, search)
    invariant is_indexed(expanded)
    invariant every state in expanded.all { is_expanded(nodes, search, state) }
    invariant every at in 0..search.visits.size {
      is_waiting(search, at) or is_covered(expanded.all, search.visits[at].state)
    }

    at = search.next_turn()
    state = copy search.visits[at].state
    if expanded.covers(state) { continue }
    spec before = search
    search.expand(nodes, call, origin, at)
    proof stays_followed(nodes, before, search)
    expanded.add(state)
  }

  prove every path: List<NodeId> {
    if loses(nodes, call, origin, path) { search.losses.has(path[path.size - 1]) }
  } by {
    finds_loss(nodes, call, origin, search, expanded.all, path)
  }

  search.losses.values()
}

// The rules as a user would put them

pub spec fn is_connected(nodes: [Node], call: NodeId, path: [NodeId]) -> Bool {
  path.first() == call and every at in 1..path.size { is_edge(nodes, path[at - 1], path[at]) }
}

pub spec fn is_examined_on(nodes: [Node], origin: Slot, path: [NodeId]) -> Bool {
  any at in 1..path.size {
    path[at] < nodes.size
      and any slot in nodes[path[at]].examines { is_in(nodes, origin, path[..at], slot) }
  }
}

// An error that's examined on every path, before the path has run out of copies, is never reported.
pub proof fn examined_errors_are_not_reported(nodes: [Node], call: NodeId, origin: Slot) {
  require every path: List<NodeId> {
    if is_connected(nodes, call, path) and not is_held(nodes, origin, path) {
      is_examined_on(nodes, origin, path)
    }
  }

  claim losing_paths(nodes, call, origin).is_empty()

  prove every path in losing_paths(nodes, call, origin) { false } by {
    unexamined_throughout(nodes, call, origin, path)
  }
}

// Each path starts at the call, skips nothing, and ends at a node that really destroys something.
pub proof fn paths_are_connected(nodes: [Node], call: NodeId, origin: Slot) {
  claim every path in losing_paths(nodes, call, origin) {
    is_connected(nodes, call, path) and can_destroy(nodes[path[path.size - 1]])
  }
}

pub spec fn can_destroy(node: Node) -> Bool {
  node.next.is_empty() or node.store is not none or not node.clears.is_empty()
}
