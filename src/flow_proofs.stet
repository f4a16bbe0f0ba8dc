// Why flow.stet's search finds exactly the paths that lose an error.
part of flow

// Whether `node` takes an error that's in the slots `before` to the slots `after`.
spec fn is_step(node: Node, before: [Slot], after: [Slot]) -> Bool {
  every slot: Slot { after.has(slot) == is_kept(node, before, slot) }
}

spec fn is_kept(node: Node, before: [Slot], slot: Slot) -> Bool {
  source = if node.store is some(store) and store.to == slot { store.from } else { slot }
  not node.next.is_empty() and not node.clears.has(slot) and before.has(source)
}

spec fn leads_to(nodes: [Node], origin: Slot, path: [NodeId], state: State) -> Bool {
  path.size > 0
    and path[path.size - 1] == state.node
    and every slot: Slot { state.holders.has(slot) == is_in(nodes, origin, path, slot) }
}

spec fn are_linked(visits: [Visit]) -> Bool {
  every at in 0..visits.size {
    match visits[at].parent {
      none => visits[at].trail == [visits[at].state.node]
      some(parent) =>
        parent < at and visits[at].trail == visits[parent].trail + [visits[at].state.node]
    }
  }
}

spec fn is_real(nodes: [Node], call: NodeId, origin: Slot, visit: Visit) -> Bool {
  is_unexamined(nodes, call, origin, visit.trail)
    and leads_to(nodes, origin, visit.trail, visit.state)
    and not visit.state.holders.is_empty()
}

// Each visit and each loss so far comes from a real path.
spec fn is_sound(nodes: [Node], call: NodeId, origin: Slot, search: Search) -> Bool {
  are_linked(search.visits)
    and (every state, at in search.seen {
      at < search.visits.size and search.visits[at].state == state
    })
    and (every visit in search.visits { is_real(nodes, call, origin, visit) })
    and every node, path in search.losses {
      loses(nodes, call, origin, path) and path[path.size - 1] == node
    }
}

proof fn one_step(
  nodes: [Node],
  call: NodeId,
  origin: Slot,
  path: [NodeId],
  from: State,
  to: State,
) {
  require is_unexamined(nodes, call, origin, path) and leads_to(nodes, origin, path, from)
  require is_edge(nodes, from.node, to.node) and is_step(nodes[to.node], from.holders, to.holders)
  require every slot in nodes[to.node].examines { not from.holders.has(slot) }
  require not from.holders.is_empty()
  claim is_unexamined(nodes, call, origin, path + [to.node])
  claim leads_to(nodes, origin, path + [to.node], to)
  claim if to.holders.is_empty() { loses(nodes, call, origin, path + [to.node]) }
}

// Whether the search has dealt with the edge from a state's node to `next`.
spec fn is_followed(nodes: [Node], search: Search, from: State, next: NodeId) -> Bool {
  node = nodes.get(next) else return false
  node.examines.any(slot => from.holders.has(slot))
    or (search.losses.has(next) and is_step(node, from.holders, []))
    or any at in 0..search.visits.size {
      search.visits[at].state.node == next
        and is_step(node, from.holders, search.visits[at].state.holders)
    }
}

spec fn is_followed_up_to(nodes: [Node], search: Search, done: Int) -> Bool {
  done <= search.visits.size and every at in 0..done {
    search.visits[at].state.node < nodes.size
      and every next in nodes[search.visits[at].state.node].next {
        is_followed(nodes, search, search.visits[at].state, next)
      }
  }
}

spec fn extends(before: Search, after: Search) -> Bool {
  before.visits.size <= after.visits.size
    and (every at in 0..before.visits.size { after.visits[at].state == before.visits[at].state })
    and every node, _ in before.losses { after.losses.has(node) }
}

proof fn stays_followed(nodes: [Node], before: Search, after: Search) {
  require extends(before, after)
  claim every from: State {
    every next: NodeId {
      if is_followed(nodes, before, from, next) { is_followed(nodes, after, from, next) }
    }
  }
}

spec fn is_finished(nodes: [Node], call: NodeId, origin: Slot, search: Search) -> Bool {
  search.visits.size > 0
    and search.visits[0].state.node == call
    and search.visits[0].state.holders == [origin]
    and is_followed_up_to(nodes, search, search.visits.size)
}

spec fn is_visited(nodes: [Node], origin: Slot, search: Search, path: [NodeId]) -> Bool {
  any at in 0..search.visits.size { leads_to(nodes, origin, path, search.visits[at].state) }
}

// A path that goes one node beyond a visited one is visited too, or else ends in a known loss.
proof fn follows_edge(nodes: [Node], call: NodeId, origin: Slot, search: Search, path: [NodeId]) {
  require is_finished(nodes, call, origin, search) and is_unexamined(nodes, call, origin, path)
  require path.size >= 2 and is_visited(nodes, origin, search, path[..path.size - 1])
  claim is_visited(nodes, origin, search, path)
    or (search.losses.has(path[path.size - 1]) and not is_held(nodes, origin, path))
}

proof fn visits_path(nodes: [Node], call: NodeId, origin: Slot, search: Search, path: [NodeId]) {
  require is_finished(nodes, call, origin, search)
  require is_unexamined(nodes, call, origin, path) and is_held(nodes, origin, path)
  claim is_visited(nodes, origin, search, path)

  if path.size >= 2 {
    visits_path(nodes, call, origin, search, path[..path.size - 1])

    // The error is still held, so the last edge led to a visit and not to a loss.
    follows_edge(nodes, call, origin, search, path)
  }
}

proof fn finds_loss(nodes: [Node], call: NodeId, origin: Slot, search: Search, path: [NodeId]) {
  require is_finished(nodes, call, origin, search) and is_sound(nodes, call, origin, search)
  require loses(nodes, call, origin, path)
  claim search.losses.has(path[path.size - 1])

  visits_path(nodes, call, origin, search, path[..path.size - 1])
  follows_edge(nodes, call, origin, search, path)
}

proof fn unexamined_throughout(nodes: [Node], call: NodeId, origin: Slot, path: [NodeId]) {
  require is_unexamined(nodes, call, origin, path)
  claim is_connected(nodes, call, path) and not is_examined_on(nodes, origin, path)

  if path.size >= 2 {
    before = path[..path.size - 1]
    unexamined_throughout(nodes, call, origin, before)
  }
}
