// Go code, cut down to what matters for following errors. Only variables whose types implement
// `error` appear, and each has its own id, so nothing that reads a tree has to look a name up.
//
// A part refers to the parts inside it by their positions in the lists of its Code, since a value
// from Go can't nest as deeply as a long chain of `else if` does.

pub type VariableId = Size
pub type ExpressionId = Size
pub type ConditionId = Size
pub type StatementId = Size
pub type FunctionId = Size

pub data Position { line: Size, column: Size }

pub Position is Ordered

pub data Line { file: Text, number: Size }

// A comment of the form //errtrack:accept REASON. Its reason is trimmed, and may be empty.
pub data Comment { at: Position, covers: Line, reason: Text }

// A top-level declaration that has code in it.
pub data Declaration { file: Text, variables: List<Variable>, code: Code }

// The graphs are built from this alone, so they can't depend on how a variable is spelled.
pub data Code {
  expressions: List<Expression>,
  conditions: List<Condition>,
  statements: List<Statement>,
  functions: List<Function>,  // its function literals, and then itself
}

pub data Variable {
  name: Text,
  declared_at: Position?,  // It's none for a variable of the package.
  hides: VariableId?,      // what its name would mean if it hadn't been declared
}

pub data Function {
  name: Text,
  at: Position,
  parameters: List<VariableId>,
  results: List<VariableId>,  // Only named results are variables.
  captures: List<Capture>,
  unwatched: List<VariableId>,  // those that it assigns to, and no other literal or pointer reads
  has_goto: Bool,
  has_defer: Bool,
  has_panic: Bool,  // in its own code, or in a literal that it defers or calls on the spot
  recovers_or_tests_flag: Bool,  // A flag is a variable of a function around it.
  excusable_calls: List<Size>,  // the lines of the calls of it, or in it. See excuses.stet.
  body: Block,
}

// A variable of an enclosing function that a literal mentions. It may only be assigned to.
pub data Capture { variable: VariableId, is_read: Bool }

pub fn Function.assigned_captures(self) -> List<VariableId> {
  @captures.filter(capture => not capture.is_read).map(capture => capture.variable)
}

pub type Expression =
  | variable(Mention)
  | address(Mention)
  | closure(FunctionId)
  | invoked(FunctionId)  // a literal that's called on the spot. It comes after its arguments.
  | call(Call)
  | stop(Stop)
  | excusable_call(Size)       // One starts here, on this line. See excuses.stet.
  | logic(ConditionId)         // && or ||, which may skip its right side
  | wait(List<ExpressionId>)   // It uses these, and then may wait while other code runs.
  | other(List<ExpressionId>)  // anything else, with the parts that it uses, in order

pub data Mention { variable: VariableId, at: Position }

pub data Call {
  name: Text,
  list_names: List<Text>,  // each way that a list of accepted drops may name it
  at: Position,
  operands: List<ExpressionId>,
  error_results: List<Size>,  // the positions of the results that are errors
  is_routine: Bool,  // It prints to the console or to memory, where nobody checks for errors.
}

pub type Condition =
  | leaf(Test)
  | constant(Bool)
  | negation(ConditionId)
  | both(ConditionId, ConditionId)
  | either(ConditionId, ConditionId)

pub data Test {
  at: Position,
  question: Question,
  operand: ExpressionId,
  nil_check: NilCheck?,
  subject: Subject,
}

// A test may be of an enclosing function's flag, or may compare what recover gave with nil.
pub type Subject = flag(is_set_when: Bool) | panic(has_panicked_when: Bool) | other

// A test of the form `err == nil` or `err != nil`, with nil on either side.
pub data NilCheck { variable: VariableId, is_nil_when: Bool }

// What a test asks, with the source that the report quotes.
pub type Question =
  | is_true(Text)
  | has_item(Text)
  | matches_case  // of a switch on a flag. A path shows the clause that's taken, and not this.

pub type Statement =
  | evaluate(ExpressionId)  // Its value is dropped.
  | launch(ExpressionId)    // go
  | postpone(Defer)
  | assign(Assignment)
  | block(Block)
  | branch(If)
  | repeat(Loop)
  | choose(Switch)
  | label(Label)
  | jump(Jump)
  | leave(Return)

pub data Defer {
  at: Position,
  literal: FunctionId?,     // the function that's called, if it's written in the statement
  pointers: List<Mention>,  // the arguments of the form &err
  call: ExpressionId,       // Its operands leave out those two.
  may_wait: Bool,
}

pub data Block { statements: List<StatementId>, end: Position }

// There's a value for each target, or else one for them all. In `var err error` there are none.
pub data Assignment { targets: List<Target>, values: List<ExpressionId> }

pub data Target { place: Place, at: Position }

pub type Place =
  | variable(VariableId)
  | new_variable(VariableId)
  | blank
  | elsewhere(ExpressionId)  // a field, an element, an unnamed result or a variable of another type

// A statement that comes before the condition, as in `if x := f(); x`, is in a block around this.
pub data If { condition: ConditionId, then: Block, otherwise: List<StatementId> }

// A range loop is one whose body starts by assigning to its variables. Those that a for clause
// declares are in a block around this, which every loop has.
pub data Loop {
  label: Text?,
  at: Position,
  condition: ConditionId,
  body: Block,
  post: List<StatementId>,
  error_defers: Size,  // how many of the function's defers are in it, and use error variables
}

// A switch or a select. What it evaluates before it chooses is in a block around this.
pub data Switch { label: Text?, at: Position, is_select: Bool, clauses: List<Clause> }

pub data Clause { at: Position, title: Text, guard: Guard, body: Block }

pub type Guard =
  | holds(ConditionId)             // in a switch whose tag is a flag, is constant or is left out
  | may_match(List<ExpressionId>)  // The first that matches skips the rest.
  | otherwise

// Marks the place that a goto goes to.
pub data Label { name: Text, at: Position }

pub data Jump { at: Position, destination: Destination }

// A case's text is the label that the statement names.
pub type Destination = break_out(Text?) | next_turn(Text?) | next_clause | goto(Text)

// `return a, b` assigns to the function's results, and then leaves.
pub data Return { at: Position, results: Assignment }

// A call that never returns. A panic runs the deferred calls, and os.Exit doesn't.
pub data Stop { at: Position, name: Text, operands: ExpressionId, runs_deferred: Bool }
