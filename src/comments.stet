// Accepts the findings that a package's //errtrack:accept comments cover.
import ./findings { Finding }
import ./tree { Comment, Line }

pub type Comments { reasons: Map<Line, Text> }

pub fn Comments.new(all: [Comment]) -> Comments {
  var reasons = Map<Line, Text>()
  for comment in all {
    if not comment.reason.is_empty() and not reasons.has(comment.covers) {
      reasons[comment.covers] = comment.reason
    }
  }

  Comments { reasons }
}

// Returns the reason, if a comment accepts the finding.
pub fn Comments.accept(self, finding: Finding) -> Text? {
  copy @reasons.get(Line { file: finding.file, number: finding.call.at.line })
}
