// Lays a finding out as text.
import printf
import ./findings { Finding }
import ./tree { Position }

fn place(at: Position) -> Text { "{at.line}:{at.column}" }

// The first line has the form that editors recognize, and each of the others is a step of the path.
pub fn render(finding: Finding) -> Text {
  var lines: List<Text> = [
    "{finding.file}:{place(finding.call.at)}: {finding.kind}: "
      + "the error from {finding.callee} is lost at line {finding.loss.at.line}, "
      + "in {finding.function}",
  ]

  remarks = [finding.call] + finding.steps + [finding.loss]
  width = remarks.map(remark => place(remark.at).size).max() else panic("a path has its call")
  for remark in remarks {
    lines.push("    {place(remark.at).pad_end(width)}  {remark.text}")
  }

  if finding.mistake is some(mistake) {
    lines.push("    note: {place(mistake.at)}: {mistake.text}")
  }

  // Names come from files that the user may not have written.
  lines.map(line => printf.replace_control_chars(line) + "\n").join("") + "\n"
}
