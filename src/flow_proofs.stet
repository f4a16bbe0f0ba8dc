// Why flow.stet's search finds exactly the paths that lose an error.
part of flow

// Whether `node` takes an error that's in the slots `before` to the slots `after`.
spec fn is_step(node: Node, before: [Slot], after: [Slot]) -> Bool {
  every slot: Slot { after.has(slot) == is_kept(node, before, slot) }
}

spec fn is_kept(node: Node, before: [Slot], slot: Slot) -> Bool {
  source = if node.store is some(store) and store.to == slot { store.from } else { slot }
  not node.next.is_empty() and not node.clears.has(slot) and before.has(source)
}

spec fn leads_to(nodes: [Node], origin: Slot, path: [NodeId], state: State) -> Bool {
  path.size > 0
    and path[path.size - 1] == state.node
    and every slot: Slot { state.holders.has(slot) == is_in(nodes, origin, path, slot) }
}

spec fn are_linked(visits: [Visit]) -> Bool {
  every at in 0..visits.size {
    match visits[at].parent {
      none => visits[at].trail == [visits[at].state.node]
      some(parent) =>
        parent < at and visits[at].trail == visits[parent].trail + [visits[at].state.node]
    }
  }
}

spec fn is_real(nodes: [Node], call: NodeId, origin: Slot, visit: Visit) -> Bool {
  is_unexamined(nodes, call, origin, visit.trail)
    and leads_to(nodes, origin, visit.trail, visit.state)
    and not visit.state.holders.is_empty()
}

// Each visit and each loss so far comes from a real path.
spec fn is_sound(nodes: [Node], call: NodeId, origin: Slot, search: Search) -> Bool {
  are_linked(search.visits)
    and (every entry in search.waiting.items() { entry.1 < search.visits.size })
    and (every state, at in search.seen {
      at < search.visits.size and search.visits[at].state == state
    })
    and (every visit in search.visits { is_real(nodes, call, origin, visit) })
    and every node, path in search.losses {
      loses(nodes, call, origin, path) and path[path.size - 1] == node
    }
}

proof fn one_step(
  nodes: [Node],
  call: NodeId,
  origin: Slot,
  path: [NodeId],
  from: State,
  to: State,
) {
  require is_unexamined(nodes, call, origin, path) and leads_to(nodes, origin, path, from)
  require is_edge(nodes, from.node, to.node) and is_step(nodes[to.node], from.holders, to.holders)
  require every slot in nodes[to.node].examines { not from.holders.has(slot) }
  require not from.holders.is_empty()
  claim is_unexamined(nodes, call, origin, path + [to.node])
  claim leads_to(nodes, origin, path + [to.node], to)
  claim if to.holders.is_empty() { loses(nodes, call, origin, path + [to.node]) }
}

// Whether the search has dealt with the edge from a state's node to `next`.
spec fn is_followed(nodes: [Node], search: Search, from: State, next: NodeId) -> Bool {
  node = nodes.get(next) else return false
  node.examines.any(slot => from.holders.has(slot))
    or (search.losses.has(next) and is_step(node, from.holders, []))
    or any at in 0..search.visits.size {
      search.visits[at].state.node == next
        and is_step(node, from.holders, search.visits[at].state.holders)
    }
}

spec fn is_expanded(nodes: [Node], search: Search, state: State) -> Bool {
  state.node < nodes.size
    and every next in nodes[state.node].next { is_followed(nodes, search, state, next) }
}

spec fn is_covered(expanded: [State], state: State) -> Bool {
  every slot in state.holders {
    any part in expanded {
      part.node == state.node
        and part.holders.has(slot)
        and every held in part.holders { state.holders.has(held) }
    }
  }
}

spec fn is_indexed(expanded: Expanded) -> Bool {
  every key, holders in expanded.smallest {
    holders.has(key.1)
      and any state in expanded.all { state.node == key.0 and state.holders == holders }
  }
}

spec fn extends(before: Search, after: Search) -> Bool {
  before.visits.size <= after.visits.size
    and (every at in 0..before.visits.size { after.visits[at].state == before.visits[at].state })
    and every node, _ in before.losses { after.losses.has(node) }
}

proof fn stays_followed(nodes: [Node], before: Search, after: Search) {
  require extends(before, after)
  claim every from: State {
    every next: NodeId {
      if is_followed(nodes, before, from, next) { is_followed(nodes, after, from, next) }
    }
  }
}

spec fn is_waiting(search: Search, at: Int) -> Bool {
  any entry in search.waiting.items() { entry.1 == at }
}

// No visit has stopped waiting, and each new one waits too.
spec fn keeps_waiting(before: Search, after: Search) -> Bool {
  (every entry in before.waiting.items() { after.waiting.items().has(entry) })
    and every at in before.visits.size..after.visits.size { is_waiting(after, at) }
}

spec fn has_start(call: NodeId, origin: Slot, search: Search) -> Bool {
  search.visits.size > 0
    and search.visits[0].state.node == call
    and search.visits[0].state.holders == [origin]
}

spec fn is_finished(nodes: [Node], search: Search, expanded: [State]) -> Bool {
  (every state in expanded { is_expanded(nodes, search, state) })
    and every at in 0..search.visits.size { is_covered(expanded, search.visits[at].state) }
}

// Whether `part` has the error in `slot`, and only in slots where `path` leaves it.
spec fn is_part(nodes: [Node], origin: Slot, path: [NodeId], slot: Slot, part: State) -> Bool {
  path.size > 0
    and path[path.size - 1] == part.node
    and part.holders.has(slot)
    and every held in part.holders { is_in(nodes, origin, path, held) }
}

// A part of a path's state, taken one node further, is a part of the longer path's state. If that
// leaves nothing of the part, the search has noted a loss there.
proof fn follows_edge(
  nodes: [Node],
  call: NodeId,
  origin: Slot,
  search: Search,
  path: [NodeId],
  source: Slot,
  part: State,
) {
  require is_unexamined(nodes, call, origin, path) and path.size >= 2
  require is_expanded(nodes, search, part)
  require is_part(nodes, origin, path[..path.size - 1], source, part)
  claim every slot: Slot {
    if is_kept(nodes[path[path.size - 1]], part.holders, slot) {
      any visit in search.visits { is_part(nodes, origin, path, slot, visit.state) }
    }
  }

  claim if is_sound(nodes, call, origin, search) and not is_held(nodes, origin, path) {
    search.losses.has(path[path.size - 1])
  }

  last = path[path.size - 1]
  prove is_followed(nodes, search, part, last)
  prove not nodes[last].examines.any(slot => part.holders.has(slot))
  prove every slot: Slot {
    if is_kept(nodes[last], part.holders, slot) { is_in(nodes, origin, path, slot) }
  }
}

// Wherever a path leaves a copy of the error, a state that was expanded has that copy too.
proof fn expands_part(
  nodes: [Node],
  call: NodeId,
  origin: Slot,
  search: Search,
  expanded: [State],
  path: [NodeId],
  slot: Slot,
) {
  decreases path.size
  require has_start(call, origin, search) and is_finished(nodes, search, expanded)
  require is_unexamined(nodes, call, origin, path) and is_in(nodes, origin, path, slot)
  claim any part in expanded { is_part(nodes, origin, path, slot, part) }

  if path.size >= 2 {
    before = path[..path.size - 1]
    node = nodes[path[path.size - 1]]
    source = if node.store is some(store) and store.to == slot { store.from } else { slot }
    expands_part(nodes, call, origin, search, expanded, before, source)
    if expanded.first_where(part => is_part(nodes, origin, before, source, part)) is some(part) {
      follows_edge(nodes, call, origin, search, path, source, part)
    }
  }
}

proof fn finds_loss(
  nodes: [Node],
  call: NodeId,
  origin: Slot,
  search: Search,
  expanded: [State],
  path: [NodeId],
) {
  require has_start(call, origin, search) and is_finished(nodes, search, expanded)
  require is_sound(nodes, call, origin, search) and loses(nodes, call, origin, path)
  claim search.losses.has(path[path.size - 1])

  before = path[..path.size - 1]
  prove every slot: Slot {
    if is_in(nodes, origin, before, slot) { search.losses.has(path[path.size - 1]) }
  } by {
    expands_part(nodes, call, origin, search, expanded, before, slot)
    if expanded.first_where(part => is_part(nodes, origin, before, slot, part)) is some(part) {
      follows_edge(nodes, call, origin, search, path, slot, part)
    }
  }
}

pub proof fn unexamined_throughout(nodes: [Node], call: NodeId, origin: Slot, path: [NodeId]) {
  require is_unexamined(nodes, call, origin, path)
  claim is_connected(nodes, call, path) and not is_examined_on(nodes, origin, path)

  if path.size >= 2 {
    before = path[..path.size - 1]
    unexamined_throughout(nodes, call, origin, before)
  }
}
