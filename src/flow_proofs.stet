// Why flow.stet's search finds exactly the paths that lose an error.
part of flow

// Whether `node` takes an error that's in the slots `before` to the slots `after`.
spec fn is_step(node: Node, before: [Slot], after: [Slot]) -> Bool {
  every slot: Slot { after.has(slot) == is_kept(node, before, slot) }
}

spec fn is_kept(node: Node, before: [Slot], slot: Slot) -> Bool {
  source = if node.store is some(store) and store.to == slot { store.from } else { slot }
  not node.next.is_empty() and not node.clears.has(slot) and before.has(source)
}

spec fn leads_to(nodes: [Node], origin: Slot, path: [NodeId], state: State) -> Bool {
  path.size > 0
    and path[path.size - 1] == state.node
    and every slot: Slot { state.holders.has(slot) == is_in(nodes, origin, path, slot) }
}

spec fn are_linked(visits: [Visit]) -> Bool {
  every at in 0..visits.size {
    match visits[at].parent {
      none => visits[at].trail == [visits[at].state.node]
      some(parent) =>
        parent < at and visits[at].trail == visits[parent].trail + [visits[at].state.node]
    }
  }
}

spec fn is_real(nodes: [Node], call: NodeId, origin: Slot, visit: Visit) -> Bool {
  is_unexamined(nodes, call, origin, visit.trail)
    and leads_to(nodes, origin, visit.trail, visit.state)
    and not visit.state.holders.is_empty()
}

// Each visit and each loss so far comes from a real path.
spec fn is_sound(nodes: [Node], call: NodeId, origin: Slot, search: Search) -> Bool {
  are_linked(search.visits)
    and (every visit in search.visits { is_real(nodes, call, origin, visit) })
    and every node, path in search.losses {
      loses(nodes, call, origin, path) and path[path.size - 1] == node
    }
}

proof fn one_step(
  nodes: [Node],
  call: NodeId,
  origin: Slot,
  path: [NodeId],
  from: State,
  to: State,
) {
  require is_unexamined(nodes, call, origin, path) and leads_to(nodes, origin, path, from)
  require is_edge(nodes, from.node, to.node) and is_step(nodes[to.node], from.holders, to.holders)
  require every slot in nodes[to.node].examines { not from.holders.has(slot) }
  require not from.holders.is_empty()
  claim is_unexamined(nodes, call, origin, path + [to.node])
  claim leads_to(nodes, origin, path + [to.node], to)
  claim if to.holders.is_empty() { loses(nodes, call, origin, path + [to.node]) }

  prove (path + [to.node])[..path.size] == path
  prove is_in(nodes, origin, path, from.holders[0])
}
