// Follows every error in a declaration, and tells the story of each path that loses one.
import ./builder
import ./flow { NodeId, Slot }
import ./graph { Discard, Graph, Origin }
import ./mistakes { Mistake }
import ./tree { Declaration, Destination, Position, Question, Variable }

pub type Kind = overwritten | abandoned | mistaken

pub data Remark { at: Position, text: Text }

pub data Finding {
  file: Text,
  function: Text,
  callee: Text,
  kind: Kind,
  is_routine: Bool,  // It's a print whose error was never even stored.
  call: Remark,
  steps: List<Remark>,  // between the call and the loss
  loss: Remark,
  mistake: Remark?,  // where another error is examined in its place
}

table describe_discard(how: Discard) -> Str {
  :blank    => "it is assigned to _"
  :ignored  => "the result is ignored"
  :deferred => "the defer statement throws the result away"
  :launched => "the go statement throws the result away"
}

fn describe_answer(question: Question, answer: Bool) -> Text {
  match question {
    :is_true(condition) => "`{condition}` is {answer}"
    :has_item(items) if answer => "the range over `{items}` takes an item"
    :has_item(items) => "the range over `{items}` has no more items"
  }
}

fn describe_jump(destination: Destination) -> Text {
  match destination {
    :break_out(none) => "break"
    :break_out(some(label)) => "break {label}"
    :next_turn(none) => "continue"
    :next_turn(some(label)) => "continue {label}"
    :next_clause => "fallthrough"
    :goto(label) => "goto {label}"
  }
}

// Tells a variable apart from the others of its name.
fn identify(variable: Variable) -> Text {
  at = variable.declared_at else return "the package's {variable.name}"
  "the {variable.name} declared at {at.line}:{at.column}"
}

fn describe_mistake(variables: [Variable], mistake: Mistake) -> Remark {
  other = identify(variables[mistake.other])
  text = match mistake.mix_up {
    :outer_for_inner => "this examines {other}, which never got the error"
    :inner_for_outer => "this examines {other}, which hides the one that holds the error"
    :stale => "this tests {other}, which is always nil here"
  }

  Remark { at: mistake.at, text }
}

// Says what a node does to the error that's in `holders`, if it's worth a line.
fn describe(variables: [Variable], graph: Graph, id: NodeId, holders: [Slot]) -> Text? {
  node = graph.nodes[id]
  held_in = holders.filter_map(slot => variables.get(slot)?.name)
  names = if held_in.is_empty() { "it" } else { held_in.join(" and ") }
  is_loss = flow.holders_after(node, holders).is_empty()
  match graph.steps[id].event {
    :assigns(variable, _) if node.store is some(store) and holders.has(store.from) => {
      stored = "it is stored in {variables[variable].name}"
      hidden = variables[variable].hides else return stored
      "{stored}, which hides {identify(variables[hidden])}"
    }
    :assigns(variable, :result) if holders.has(variable) => {
      "the function returns another value in place of {variables[variable].name}"
    }
    :assigns(variable, _) if holders.has(variable) => "{variables[variable].name} is assigned again"
    :discards(how) if is_loss => describe_discard(how)
    :answers(asked, answer) => describe_answer(asked.question, answer)
    :takes_clause(title) => "`{title}` is taken"
    :takes_no_clause => "no case of the switch matches"
    :blocks_forever => "the select waits forever, and {names} is never examined"
    :may_loop if is_loss => "the code from here on runs forever, and never examines {names}"
    :repeats => "the loop goes back to its start"
    :jumps(destination) => describe_jump(destination)
    :ends_scope if holders.any(slot => node.clears.has(slot)) => {
      ended = holders.filter(slot => node.clears.has(slot)).map(slot => variables[slot].name)
      "the scope of {ended.join(" and ")} ends"
    }
    :returns if is_loss => "the function returns without examining {names}"
    :returns => "the function starts to return"
    :stops(name) if is_loss => "{name} stops the function before {names} is examined"
    :stops(name) => "{name} stops the function"
    :runs_literal => "the function literal runs"
    :runs_deferred => "the deferred function runs"
    :ends_function if is_loss => "the function ends without examining {names}"
    else => none
  }
}

fn explain(
  source: Declaration,
  graph: Graph,
  origin: Origin,
  path: [NodeId],
  stale_test: Mistake?,
) -> Finding {
  last = path[path.size - 1]
  var steps = List<Remark>(), holders: List<Slot> = [origin.slot], mistake: Mistake? = none
  for id in path[1..path.size - 1] {
    if describe(source.variables, graph, id, holders) is some(text) {
      steps.push(Remark { at: graph.steps[id].at, text })
    }

    mistake = mistake else mistakes.on_path(source, graph, id, holders)
    holders = flow.holders_after(graph.nodes[id], holders)
  }

  mistake = mistake else mistakes.after_scope(source, graph, last, holders) else stale_test
  loss = describe(source.variables, graph, last, holders)
    else panic("a node that loses an error has a description")
  is_overwritten = graph.steps[last].event is :assigns(_, :value | :zero)
  Finding {
    file: source.file,
    function: graph.function,
    callee: origin.name,
    kind: if mistake is not none {
      :mistaken
    } else if is_overwritten {
      :overwritten
    } else {
      :abandoned
    },
    is_routine: origin.is_routine and steps.is_empty(),
    call: Remark { at: graph.steps[path[0]].at, text: "{origin.name} returns an error" },
    steps,
    loss: Remark { at: graph.steps[last].at, text: loss },
    mistake: mistake.map(found => describe_mistake(source.variables, found)),
  }
}

data Loss { origin: Origin, path: List<NodeId> }

// Returns a path for each error and each place that loses it. Several nodes may stand for one
// place, and then the shortest path is kept.
fn losses(graph: Graph) -> List<Loss> {
  var by_place = Map<(Slot, Position), Loss>()
  for call, step in graph.steps {
    :calls(origin) = step.event else continue
    for path in flow.losing_paths(graph.nodes, call, origin.slot) {
      place = (origin.slot, graph.steps[path[path.size - 1]].at)
      if by_place.get(place) is some(known) and known.path.size <= path.size { continue }
      by_place[place] = Loss { origin, path }
    }
  }

  by_place.values()
}

// Returns a finding for each call and each place that loses its error, in the order of the source.
pub fn find(source: Declaration) -> List<Finding> {
  var findings = List<Finding>()
  for graph in builder.build(source.code, source.variables.size) {
    nilness = mistakes.Nilness.of(source, graph)
    for loss in losses(graph) {
      stale_test = nilness.stale_test_after(graph, loss.path[0])
      findings.push(explain(source, graph, loss.origin, loss.path, stale_test))
    }
  }

  findings.sort_by(finding => (finding.call.at, finding.loss.at))
  findings
}
