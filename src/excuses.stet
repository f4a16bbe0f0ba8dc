// A comment that accepts nothing is excused if it covers a call that can't be reached, since
// another platform may need it there. Only a graph can tell, so each *excusable call*, which is any
// call on a line that a comment covers, is handed along to one:
//
// 1. commentscan.ExcusableCalls finds them in a file.
// 2. syntax.go marks each in the tree, as an `:excusable_call` where it's evaluated. A literal also
//    lists its own in `excusable_calls`, since a graph may pass it without going into its code.
// 3. The builder notes where control is at each, as an ExcusableCall.
// 4. Once it's known which nodes can be reached, `excused_lines` gives the graph its answer.
// 5. `Comments.excuse` keeps the comments on those lines from being faulty.
import ./flow { NodeId }

// Control only gets to the call from the nodes `after`.
pub data ExcusableCall { line: Size, after: List<NodeId> }

pub fn excused_lines(calls: [ExcusableCall], reached: Set<NodeId>) -> List<Size> {
  calls.filter(call => not call.after.any(id => reached.has(id))).map(call => call.line)
}
