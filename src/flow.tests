import random

// In these graphs, node 0 is the call, and it leaves its error in slot 0.
fn losses(nodes: [Node]) -> List<List<NodeId>> { losing_paths(nodes, 0, 0) }

test "an error that both branches examine isn't lost" {
  expect losses([Node { next: [1, 2] }, Node { examines: [0] }, Node { examines: [0] }]).is_empty()
}

test "an error is lost on the branch that doesn't examine it" {
  expect losses([Node { next: [1, 2] }, Node { examines: [0] }, Node {}]) == [[0, 2]]
}

test "a store loses the error that its slot held" {
  overwrite = Node { store: Store { to: 0, from: 1 }, next: [2] }
  expect losses([Node { next: [1] }, overwrite, Node { examines: [0] }]) == [[0, 1]]
}

test "each branch may examine a different copy" {
  duplicate = Node { store: Store { to: 1, from: 0 }, next: [2, 3] }
  nodes = [Node { next: [1] }, duplicate, Node { examines: [0] }, Node { examines: [1] }]
  expect losses(nodes).is_empty()
}

test "a loop's second turn overwrites the error of its first" {
  assign = Node { store: Store { to: 1, from: 0 }, clears: [0], next: [0, 2] }
  expect losses([Node { next: [1] }, assign, Node { examines: [1] }]) == [[0, 1, 0, 1]]
}

const slot_count = 3
const node_count = 5

type SmallSlot = Int where 0 <= it < slot_count
type SmallId = Int where 0 <= it < node_count

data SmallNode {
  examines: SmallSlot?,
  store: (SmallSlot, SmallSlot)?,
  clears: SmallSlot?,
  next: [SmallId?; 2],
}

fn SmallNode.node(self) -> Node {
  var node = Node { store: @store.map(((to, from)) => Store { to, from }) }
  if @examines is some(slot) { node.examines.push(slot) }
  if @clears is some(slot) { node.clears.push(slot) }
  for next in @next {
    if next is some(id) { node.next.push(id) }
  }

  node
}

type Memory = [Bool; slot_count]

// Runs a node as a machine would. Returns none if it examines the error.
fn run_node(node: Node, take memory: Memory) -> Memory? {
  if node.examines.any(slot => memory[slot]) { return none }
  if node.store is some(store) { memory[store.to] = memory[store.from] }
  for slot in node.clears { memory[slot] = false }
  if node.next.is_empty() { [false; slot_count] } else { memory }
}

// Runs every path in step, and returns the size of the shortest one that ends in each loss.
fn shortest_losses(nodes: [Node]) -> Map<NodeId, Int> {
  var runs: List<(NodeId, Memory)> = [(0, [true, false, false])], sizes = Map<NodeId, Int>()
  for size in 2..=(nodes.size << slot_count) {
    var longer = List<(NodeId, Memory)>()
    for (at, memory) in runs {
      for next in nodes[at].next {
        after = run_node(nodes[next], memory) else continue
        if after.has(true) {
          longer.push_unique((next, after))
        } else if not sizes.has(next) {
          sizes[next] = size
        }
      }
    }

    runs = longer
  }

  sizes
}

fn expect_what_running_finds(nodes: [Node]) {
  found = losses(nodes)
  expect Map.of(found, path => (path[path.size - 1], path.size)) == shortest_losses(nodes)
  expect found.size == shortest_losses(nodes).size
  for path in found {
    expect path[0] == 0
    var memory: Memory = [true, false, false]
    for at in 1..path.size {
      expect nodes[path[at - 1]].next.has(path[at]) and memory.has(true)
      memory = run_node(nodes[path[at]], memory) else panic("the path examines the error")
    }

    expect not memory.has(true)
  }
}

test "the search finds what running every path finds" (small: [SmallNode; node_count]) {
  expect_what_running_finds(small.map(node => node.node()))
}

// Here many paths meet with different copies, so the search finds states that others cover.
test "the search finds what running every path finds, where each node may be skipped" (seed: u64) {
  size = 12
  var rng = random.new(seed), nodes = List<Node>()
  for id in 0..size {
    (to, from) = (rng.below(slot_count), rng.below(slot_count))
    next: List<NodeId> = [id + 1, min(id + 1 + rng.below(3), size)]
    nodes.push(match rng.below(6) {
      0 => Node { examines: [to], next }
      1 | 2 => Node { clears: [to], next }
      else => Node { store: Store { to, from }, next }
    })
  }

  expect_what_running_finds(nodes + [Node {}])
}

// The call is followed by `count` branches. Each either copies its error into a slot of its own, or
// passes `detour` nodes that do nothing. Then the slots are emptied one by one.
fn optional_copies(count: Size, detour: Size) -> List<Node> {
  var nodes = List<Node>()
  for to in 1..=count {
    fork = nodes.size
    nodes.push(Node { next: [fork + 1, fork + 2] })
    nodes.push(Node { store: Store { to, from: 0 }, next: [fork + 2 + detour] })
    for _ in 0..detour { nodes.push(Node { next: [nodes.size + 1] }) }
  }

  for slot in 0..=count { nodes.push(Node { clears: [slot], next: [nodes.size + 1] }) }
  nodes + [Node {}]
}

test "optional copies don't double the search, whichever branch is the shorter" {
  expect losing_paths(optional_copies(60, detour: each(0, 5)), 0, 0, patience: 100).size == 61
}
