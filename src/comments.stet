// Accepts the findings that a package's //errtrack:accept comments cover, and finds the faulty
// ones.
import ./findings { Finding }
import ./tree { Comment, Line }

pub type Comments {
  all: List<Comment>,
  reasons: Map<Line, Text>,
  needed: Set<Line> = Set(),  // the lines that have been seen to need their comments
}

pub table Fault   | message: Str {
  no_reason       | "it gives no reason"
  accepts_nothing | "it accepts nothing"
}

pub data FaultyComment { comment: Comment, fault: Fault }

pub fn Comments.new(take all: List<Comment>) -> Comments {
  var reasons = Map<Line, Text>()
  for comment in all {
    if not comment.reason.is_empty() and not reasons.has(comment.covers) {
      reasons[comment.covers] = comment.reason
    }
  }

  Comments { all, reasons }
}

// Returns the reason, if a comment accepts the finding.
pub fn Comments.accept(edit self, finding: Finding) -> Text? {
  line = Line { file: finding.file, number: finding.call.at.line }
  reason = try @reasons.get(line)
  @needed.add(line)
  reason
}

fn Comments.fault_of(self, comment: Comment) -> Fault? {
  if comment.reason.is_empty() { return :no_reason }
  if @needed.has(comment.covers) { none } else { :accepts_nothing }
}

// This has to wait until each of the package's findings has been offered to `accept`.
pub fn Comments.faulty(self) -> List<FaultyComment> {
  @all.filter_map(comment => FaultyComment { comment, fault: try @fault_of(comment) })
}
