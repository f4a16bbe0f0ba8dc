// Follows every error in a declaration, and tells the story of each path that loses one.
import ./builder
import ./flow { NodeId, Slot }
import ./graph { Discard, Event, Graph, Origin }
import ./mistakes { Aliases, Mistake }
import ./tree { Declaration, Destination, Line, Position, Question, Variable }

pub type Kind = overwritten | abandoned | mistaken

pub data Remark { at: Position, text: Text }

pub data Finding {
  file: Text,
  function: Text,
  callee: Text,
  list_names: List<Text>,  // each way that a list may name its call
  kind: Kind,
  is_dropped: Bool,  // Its error is thrown away on the spot, and was never in a variable.
  is_routine: Bool,  // It's a print whose error was never even stored.
  call: Remark,
  steps: List<Remark>,  // between the call and the loss
  loss: Remark,
  mistake: Remark?,  // where another error is examined in its place
}

// What the graphs of some code show.
pub data Found {
  findings: List<Finding> = [],
  excused_lines: List<Line> = [],  // as excuses.stet explains
}

table describe_discard(how: Discard) -> Str {
  :blank    => "it is assigned to _"
  :ignored  => "the result is ignored"
  :deferred => "the defer statement throws the result away"
  :launched => "the go statement throws the result away"
}

fn describe_answer(question: Question, answer: Bool) -> Text? {
  match question {
    :is_true(condition) => "`{condition}` is {answer}"
    :has_item(items) if answer => "the range over `{items}` takes an item"
    :has_item(items) => "the range over `{items}` has no more items"
    :matches_case => none
  }
}

fn describe_jump(destination: Destination) -> Text {
  match destination {
    :break_out(none) => "break"
    :break_out(some(label)) => "break {label}"
    :next_turn(none) => "continue"
    :next_turn(some(label)) => "continue {label}"
    :next_clause => "fallthrough"
    :goto(label) => "goto {label}"
  }
}

// Tells a variable apart from the others of its name.
fn identify(variable: Variable) -> Text {
  at = variable.declared_at else return "the package's {variable.name}"
  "the {variable.name} declared at {at.line}:{at.column}"
}

fn describe_mistake(variables: [Variable], mistake: Mistake) -> Remark {
  other = identify(variables[mistake.other])
  text = match mistake.mix_up {
    :outer_for_inner => "this examines {other}, which never got the error"
    :inner_for_outer => "this examines {other}, which hides the one that holds the error"
    :stale => "this tests {other}, which is always nil here"
  }

  Remark { at: mistake.at, text }
}

// Says what a node does to the error that's in `holders`, if it's worth a line.
fn describe(variables: [Variable], graph: Graph, id: NodeId, holders: [Slot]) -> Text? {
  claim if is_turn(graph.steps[id].event) { result is not none }

  node = graph.nodes[id]
  held_in = holders.filter_map(slot => variables.get(slot)?.name)
  names = if held_in.is_empty() { "it" } else { held_in.join(" and ") }
  is_loss = flow.holders_after(node, holders).is_empty()
  match graph.steps[id].event {
    :assigns(variable, _) if node.store is some(store) and holders.has(store.from) => {
      stored = "it is stored in {variables[variable].name}"
      hidden = variables[variable].hides else return stored
      "{stored}, which hides {identify(variables[hidden])}"
    }
    :assigns(variable, :result) if holders.has(variable) => {
      "the function returns another value in place of {variables[variable].name}"
    }
    :assigns(variable, _) if holders.has(variable) => "{variables[variable].name} is assigned again"
    :discards(how) if is_loss => describe_discard(how)
    :answers(asked, answer) => describe_answer(asked.question, answer)
    :takes_clause(title) => "`{title}` is taken"
    :takes_no_clause => "no case of the switch matches"
    :blocks_forever => "the select waits forever, and {names} is never examined"
    :may_loop if is_loss => "the code from here on runs forever, and never examines {names}"
    :repeats => "the loop goes back to its start"
    :jumps(destination) => describe_jump(destination)
    :ends_scope if holders.any(slot => node.clears.has(slot)) => {
      ended = holders.filter(slot => node.clears.has(slot)).map(slot => variables[slot].name)
      "the scope of {ended.join(" and ")} ends"
    }
    :returns if is_loss => "the function returns without examining {names}"
    :returns => "the function starts to return"
    :stops(name) if is_loss => "{name} stops the function before {names} is examined"
    :stops(name) => "{name} stops the function"
    :runs_literal => "the function literal runs"
    :runs_deferred => "the deferred function runs"
    :ends_function if is_loss => "the function ends without examining {names}"
    else => none
  }
}

fn explain(
  source: Declaration,
  graph: Graph,
  origin: Origin,
  path: [NodeId],
  stale_test: Mistake?,
) -> Finding {
  proved require is_losing_path(graph, path)
  claim shows(graph, path, result)

  last = path[path.size - 1]
  var steps = List<Remark>(), holders: List<Slot> = [origin.slot], mistake: Mistake? = none
  between = path[1..path.size - 1]
  for done, id in between {
    invariant retraces(graph, between[..done], steps)

    if describe(source.variables, graph, id, holders) is some(text) {
      steps.push(Remark { at: graph.steps[id].at, text })
    }

    mistake = mistake else mistakes.on_path(source, graph, id, holders)
    holders = flow.holders_after(graph.nodes[id], holders)
  }

  mistake = mistake else mistakes.after_scope(source, graph, last, holders) else stale_test
  loss = describe(source.variables, graph, last, holders)
    else panic("a node that loses an error has a description")
  is_overwritten = graph.steps[last].event is :assigns(_, :value | :zero)
  Finding {
    file: source.file,
    function: graph.function,
    callee: origin.name,
    list_names: origin.list_names,
    kind: if mistake is not none {
      :mistaken
    } else if is_overwritten {
      :overwritten
    } else {
      :abandoned
    },
    is_dropped: graph.steps[last].event is :discards(_) and holders.has(origin.slot),
    is_routine: origin.is_routine and steps.is_empty(),
    call: Remark { at: graph.steps[path[0]].at, text: "{origin.name} returns an error" },
    steps,
    loss: Remark { at: graph.steps[last].at, text: loss },
    mistake: mistake.map(found => describe_mistake(source.variables, found)),
  }
}

// An error, where its call is, and where it's lost.
data Place { slot: Slot, call: Position, loss: Position }

data Loss { origin: Origin, path: List<NodeId> }

// Returns a path for each error and each place that loses it. Several nodes may stand for one
// place, and then the shortest path is kept.
fn losses(graph: Graph) -> List<Loss> {
  claim every loss in result { is_losing_path(graph, loss.path) }
  claim every path: List<NodeId> {
    if is_losing_path(graph, path) {
      any loss in result { ends_of(graph, loss.path) == ends_of(graph, path) }
    }
  }

  var kept = Map<Place, Loss>()
  for call, step in graph.steps {
    invariant every path: List<NodeId> {
      if is_losing_path(graph, path) and path[0] < call { is_filed(graph, kept, path) }
    }

    :calls(origin) = step.event else continue
    keep_losses(graph, call, origin, edit kept)
  }

  kept.values()
}

fn keep_losses(graph: Graph, call: NodeId, origin: Origin, edit kept: Map<Place, Loss>) {
  proved require call < graph.steps.size and graph.steps[call].event == :calls(origin)
  proved require are_filed(graph, kept)
  claim are_filed(graph, kept) and every place, _ in old kept { kept.has(place) }
  claim every path: List<NodeId> {
    if is_losing_path(graph, path) and path[0] == call { is_filed(graph, kept, path) }
  }

  paths = flow.losing_paths(graph.nodes, call, origin.slot)
  prove every path in paths { is_losing_path(graph, path) and path[0] == call } by {
    flow.unexamined_throughout(graph.nodes, call, origin.slot, path)
  }

  spec before = kept
  for done, path in paths {
    invariant are_filed(graph, kept) and every place, _ in before { kept.has(place) }
    invariant every earlier in paths[..done] { is_filed(graph, kept, earlier) }

    last = path[path.size - 1]
    place = Place { slot: origin.slot, call: graph.steps[call].at, loss: graph.steps[last].at }
    if kept.get(place) is some(known) and known.path.size <= path.size { continue }
    kept[place] = Loss { origin, path }
  }
}

fn find_in(source: Declaration, aliases: Aliases, graph: Graph) -> List<Finding> {
  claim every finding in result { is_true_of(graph, finding) }
  claim is_complete_for(graph, result)

  nilness = mistakes.Nilness.of(aliases, graph)
  found = losses(graph)
  var findings = List<Finding>()
  for done, loss in found {
    invariant findings.size == done

    // Each finding so far tells the story of the loss in the same position.
    invariant every at in 0..done { shows(graph, found[at].path, findings[at]) }

    stale_test = nilness.stale_test_after(graph, loss.path[0])
    findings.push(explain(source, graph, loss.origin, loss.path, stale_test))
  }

  findings
}

fn excused_in(file: Str, graphs: [Graph]) -> List<Line> {
  graphs.flat_map(graph => graph.excused_lines.map(number => Line { file, number }))
}

// Gives a finding for each call and each place that loses its error, in the order of the source.
pub fn find(source: Declaration) -> Found {
  // Each finding shows a path that loses an error, and each such path's ends are in a finding.
  claim every finding in result.findings {
    any graph in builder.build(source.code, source.variables.size) { is_true_of(graph, finding) }
  }

  claim every graph in builder.build(source.code, source.variables.size) {
    is_complete_for(graph, result.findings)
  }

  graphs = builder.build(source.code, source.variables.size)
  aliases = Aliases.of(source.code)
  var findings = List<Finding>()
  for done, graph in graphs {
    invariant every earlier in graphs[..done] { is_complete_for(earlier, findings) }

    findings.append(find_in(source, aliases, graph))
  }

  // A deferred literal may be in its function's graph, and have one of its own too.
  findings.sort_by(finding => (finding.call.at, finding.loss.at, finding.callee[..]))
  findings.dedup_by(finding => (finding.call.at, finding.loss.at, finding.callee[..]))
  Found { findings, excused_lines: excused_in(source.file, graphs) }
}

pub fn find_all(sources: [Declaration]) -> Found {
  // No declaration's findings are left out or changed.
  claim result.findings == sources.flat_map(source => find(source).findings)

  var all = Found {}
  for done, source in sources {
    invariant all.findings == sources[..done].flat_map(earlier => find(earlier).findings)

    Found { findings, excused_lines } = find(source)
    all.findings.append(findings)
    all.excused_lines.append(excused_lines)
  }

  all
}

// Renaming variables, so that any of them share a spelling or stop sharing one, changes neither
// which calls are reported nor where their errors are lost.
pub proof fn spelling_is_ignored(source: Declaration, renamed: Declaration) {
  require identical(source.code, renamed.code) and source.variables.size == renamed.variables.size
  claim if find(source) returns before {
    if find(renamed) returns after {
      every finding in before.findings {
        any same in after.findings {
          same.call.at == finding.call.at and same.loss.at == finding.loss.at
        }
      }
    }
  }
}

// What the claims mean

// Whether `path` starts at a call, and loses its error without examining it.
pub spec fn is_losing_path(graph: Graph, path: [NodeId]) -> Bool {
  path.size >= 2
    and (every id in path { id < graph.steps.size })
    and graph.steps[path[0]].event is :calls(origin)
    and flow.loses(graph.nodes, path[0], origin.slot, path)
}

pub spec fn ends_of(graph: Graph, path: [NodeId]) -> (Position?, Position?) {
  (place_of(graph, path.first()), place_of(graph, path.last()))
}

pub spec fn place_of(graph: Graph, id: NodeId?) -> Position? { graph.steps.get(try id)?.at }

pub spec fn has_ends_of(graph: Graph, path: [NodeId], finding: Finding) -> Bool {
  ends_of(graph, path).0 == finding.call.at and ends_of(graph, path).1 == finding.loss.at
}

// A switch's choice is the clause that it takes, and not the test of its flag that leads there.
pub spec fn is_turn(event: Event) -> Bool {
  if event is :answers(asked, _) { return asked.question is not :matches_case }
  event is :takes_clause(_) | :takes_no_clause | :jumps(_) | :repeats
}

// Whether `remarks` are about some of the nodes `ids`, in order, and leave out no choice or jump.
pub spec fn retraces(graph: Graph, ids: [NodeId], remarks: [Remark]) -> Bool {
  id = ids.last() else return remarks.is_empty()
  step = graph.steps.get(id) else return false
  before = ids[..ids.size - 1]
  (remarks.last()?.at == step.at and retraces(graph, before, remarks[..remarks.size - 1]))
    or (not is_turn(step.event) and retraces(graph, before, remarks))
}

pub spec fn shows(graph: Graph, path: [NodeId], finding: Finding) -> Bool {
  path.size >= 2
    and has_ends_of(graph, path, finding)
    and retraces(graph, path[1..path.size - 1], finding.steps)
}

pub spec fn is_true_of(graph: Graph, finding: Finding) -> Bool {
  any path: List<NodeId> { is_losing_path(graph, path) and shows(graph, path, finding) }
}

pub spec fn is_complete_for(graph: Graph, findings: [Finding]) -> Bool {
  every path: List<NodeId> {
    if is_losing_path(graph, path) {
      any finding in findings { has_ends_of(graph, path, finding) }
    }
  }
}

spec fn are_filed(graph: Graph, kept: Map<Place, Loss>) -> Bool {
  every place, loss in kept {
    is_losing_path(graph, loss.path)
      and ends_of(graph, loss.path).0 == place.call
      and ends_of(graph, loss.path).1 == place.loss
  }
}

spec fn is_filed(graph: Graph, kept: Map<Place, Loss>, path: [NodeId]) -> Bool {
  any place, _ in kept {
    ends_of(graph, path).0 == place.call and ends_of(graph, path).1 == place.loss
  }
}
