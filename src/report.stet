// Has the report's words: its findings, faulty comments, unused lines and summary.
import io
import printf
import ./accept_list
import ./comments { FaultyComment }
import ./findings { Finding, Remark }
import ./totals { Totals }
import ./tree { Position }

fn place(at: Position) -> Text { "{at.line}:{at.column}" }

// This has the form that editors recognize.
fn heading(finding: Finding) -> Text {
  "{finding.file}:{place(finding.call.at)}: {finding.kind}: "
    + "the error from {finding.callee} is lost at line {finding.loss.at.line}, "
    + "in {finding.function}"
}

spec fn starts_at(line: Str, at: Position) -> Bool {
  line.starts_with("    {at.line}:{at.column} ")
}

fn path_line(remark: Remark, width: Size) -> Text {
  claim starts_at(result, remark.at)

  "    {place(remark.at).pad_end(width)}  {remark.text}"
}

fn path_lines(finding: Finding) -> List<Text> {
  // The path starts at the call, has each step in order, and ends at the loss.
  claim result.size == finding.steps.size + 2
  claim starts_at(result[0], finding.call.at)
    and starts_at(result[result.size - 1], finding.loss.at)
  claim every at, step in finding.steps { starts_at(result[at + 1], step.at) }

  remarks = [finding.call] + finding.steps + [finding.loss]
  width = remarks.map(remark => place(remark.at).size).max() else panic("a path has its call")
  remarks.map(remark => path_line(remark, width))
}

// `reason` is why it was accepted, if it was.
pub fn render(finding: Finding, reason: Str? = none) -> Text {
  var lines = [heading(finding)] + path_lines(finding)
  if finding.mistake is some(mistake) {
    lines.push("    note: {place(mistake.at)}: {mistake.text}")
  }

  // Names and reasons come from files that the user may not have written. A tab does no harm.
  lines = lines.map(line => printf.replace_control_chars(line))
  if reason is some(text) {
    lines.push("    accepted: {text.split('\t').map(printf.replace_control_chars).join("\t")}")
  }

  lines.join("\n") + "\n\n"
}

pub fn render_faulty(faulty: FaultyComment) -> Text {
  file = printf.replace_control_chars(faulty.comment.covers.file)
  "{file}:{place(faulty.comment.at)}: faulty comment: {faulty.fault.message}\n"
}

pub fn unused_line(list_name: Str, entry: accept_list.Entry) -> Text {
  "{list_name}:{entry.line}: {entry.name} accepts nothing"
}

pub fn summary(totals: Totals) -> Text {
  var line = totals.findings.with_noun("finding", "findings")
  line.add(" in {totals.files_checked.with_noun("file", "files")}")
  if totals.accepted > 0 { line.add("; {totals.accepted.with_commas()} accepted") }
  if totals.faulty_comments > 0 {
    line.add("; {totals.faulty_comments.with_noun("faulty comment", "faulty comments")}")
  }

  if totals.routine_findings > 0 {
    line.add("; --all shows {totals.routine_findings.with_commas()} more")
  }

  if totals.files_left_out > 0 {
    line.add("; build constraints left out {totals.files_left_out.with_noun("file", "files")}")
  }

  if totals.broken_packages > 0 {
    line.add("; {totals.broken_packages.with_noun("package", "packages")} couldn't be checked")
  }

  if totals.cgo_packages > 0 {
    packages =
      totals.cgo_packages.with_noun("package uses cgo and was", "packages use cgo and were")
    line.add("; {packages} checked in part")
  }

  line
}

pub fn print_error(message: Str) { io.print_error(printf.replace_control_chars(message)) }
