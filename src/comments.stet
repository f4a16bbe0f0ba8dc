// Accepts the findings that a package's //errtrack:accept comments cover, and finds the faulty
// ones.
import ./findings { Finding }
import ./tree { Comment, Line }

pub type Comments {
  pub readonly all: List<Comment>,
  reasons: Map<Line, Text>,
  needed: Set<Line> = Set(),  // the lines that have been seen to need their comments
}
  claim has_reasons_of(@all, @reasons)
  claim every method {
    @all == old @all and every line in old @needed { @needed.has(line) }
  }

spec fn has_reasons_of(all: [Comment], reasons: Map<Line, Text>) -> Bool {
  (every comment in all { comment.reason.is_empty() or reasons.has(comment.covers) })
    and every line, reason in reasons {
      any comment in all {
        comment.covers == line and comment.reason == reason and not reason.is_empty()
      }
    }
}

pub table Fault   | message: Str {
  no_reason       | "it gives no reason"
  accepts_nothing | "it accepts nothing"
}

pub data FaultyComment { comment: Comment, fault: Fault }

pub fn Comments.new(take all: List<Comment>) -> Comments {
  claim result.all == all

  var reasons = Map<Line, Text>()
  for done, comment in all {
    invariant has_reasons_of(all[..done], reasons)

    if not comment.reason.is_empty() and not reasons.has(comment.covers) {
      reasons[comment.covers] = comment.reason
    }
  }

  Comments { all, reasons }
}

pub spec fn accepts(comment: Comment, finding: Finding) -> Bool {
  comment.covers.file == finding.file
    and comment.covers.number == finding.call.at.line
    and not comment.reason.is_empty()
}

// Returns the reason, if a comment accepts the finding.
pub fn Comments.accept(edit self, finding: Finding) -> Text? {
  // It's accepted just if a comment with a reason covers the line where its call starts.
  claim (result is not none) == any comment in @all { accepts(comment, finding) }
  claim if result is some(reason) {
    any comment in @all { accepts(comment, finding) and comment.reason == reason }
  }

  // A comment that accepts a finding isn't faulty.
  claim every comment in @all {
    if accepts(comment, finding) { @fault_of(comment) is none }
  }

  line = Line { file: finding.file, number: finding.call.at.line }
  reason = try @reasons.get(line)
  @needed.add(line)
  reason
}

// Another platform may need the comments on these lines, as excuses.stet explains.
pub fn Comments.excuse(edit self, lines: [Line]) { @needed.extend(lines) }

fn Comments.fault_of(self, comment: Comment) -> Fault? {
  if comment.reason.is_empty() { return :no_reason }
  if @needed.has(comment.covers) { none } else { :accepts_nothing }
}

// This has to wait until all of the package's findings and excused lines have been seen.
pub fn Comments.faulty(self) -> List<FaultyComment> {
  @all.filter_map(comment => FaultyComment { comment, fault: try @fault_of(comment) })
}
