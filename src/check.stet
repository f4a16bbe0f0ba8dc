// Checks each package of a module, and prints or accepts what's found.
import io
import settings
import ./accept_list { AcceptList, covers }
import ./comments { Comments, FaultyComment, accepts }
import ./findings { Finding }
import ./go_module { Module }
import ./options { Options }
import ./report
import ./syntax { CheckedPackage, Checker }
import ./totals { Totals }

// A claim can't see how `Checker.check` ends, since it takes a function, so they name this.
fn check_package(edit checker: Checker, module: Module, import_path: Str) -> CheckedPackage {
  checker.check(import_path, imported => module.find(imported))
}

spec fn printed(totals: Totals, options: Options) -> Int {
  totals.findings + totals.faulty_comments + if options.accepted { totals.accepted } else { 0 }
}

fn report_finding(
  options: Options,
  finding: Finding,
  edit comments: Comments,
  edit list: AcceptList,
  edit totals: Totals,
) {
  spec is_named = (any comment in (old comments).all { accepts(comment, finding) })
    or any entry in (old list).entries { covers(entry, finding) }

  // It's counted once, and as accepted just if a comment or a line names it.
  claim if succeeds {
    totals.found() == (old totals).found() + 1
      and totals.accepted == old totals.accepted + if is_named { 1 } else { 0 }
  }

  // Any other is counted and printed as it would be with no comments and no list.
  claim if succeeds and not is_named {
    if options.all or not finding.is_routine {
      totals.findings == old totals.findings + 1 and io.printed() == report.render(finding).bytes
    } else {
      totals.routine_findings == old totals.routine_findings + 1 and io.write_stdout never called
    }
  }

  listed = list.accept(finding)  // Its line is in use even if a comment's reason wins.
  if (comments.accept(finding) else listed) is some(reason) {
    if options.accepted { io.write_stdout(report.render(finding, reason)) }
    totals.accepted += 1
  } else if finding.is_routine and not options.all {
    totals.routine_findings += 1
  } else {
    io.write_stdout(report.render(finding))
    totals.findings += 1
  }
}

// Returns the package's faulty comments, which are printed later.
fn report_package(
  options: Options,
  package: CheckedPackage,
  edit list: AcceptList,
  edit totals: Totals,
) -> List<FaultyComment> {
  // The counts grow by the number of findings, whatever is accepted.
  claim if succeeds {
    totals.found() == (old totals).found() + findings.find_all(package.declarations).findings.size
  }

  var comments = Comments(package.comments)
  found = findings.find_all(package.declarations)
  for done, finding in found.findings {
    invariant totals.found() == (old totals).found() + done and report_finding.calls.size == done
    invariant printed(totals, options) == printed(old totals, options) + io.write_stdout.calls.size

    report_finding(options, finding, edit comments, edit list, edit totals)
  }

  comments.excuse(found.excused_lines)
  comments.faulty()
}

fn report_faulty_comments(take faulty: List<FaultyComment>, edit totals: Totals) {
  faulty.sort_by(found => (found.comment.covers.file[..], found.comment.at))
  for found in faulty {
    io.write_stdout(report.render_faulty(found))
    totals.faulty_comments += 1
  }
}

fn report_unused_lines(options: Options, list: AcceptList, totals: Totals) {
  file = options.accept else return

  // A package that wasn't checked may be the one that needs a line.
  if totals.broken_packages > 0 { return }
  for entry in list.unused() { report.print_error(report.unused_line(file.text(), entry)) }
}

fn open_module(options: Options) -> Module {
  standard_library = settings.path("GOROOT/src") else "/usr/local/go/src"
  Module.open(options.folder?.path() else ".", standard_library, options.tests)
}

pub fn check_module(options: Options) -> Totals {
  // Each package that was listed is checked, and no failure is swallowed.
  claim if succeeds {
    any Module.packages returned listed {
      every wanted in listed { check_package(import_path: wanted) returned _ }
    }
  }

  claim if succeeds { check_package never failed and io.write_stdout never failed }
  claim if succeeds and options.accept is not none { accept_list.load returned _ }

  claim after check_package returned checked {
    fails or report_package(package: checked) returned _
  }

  // The totals say what happened.
  claim if succeeds { result.found() == report_finding.calls.size }
  claim if succeeds { io.write_stdout.calls.size == printed(result, options) }

  claim if succeeds {
    (result.broken_packages == 0)
      == every check_package returned package { package.problems.is_empty() }
  }

  var list = AcceptList(if options.accept is some(file) { accept_list.load(file) } else { [] })
  module = open_module(options)
  var checker = Checker.new(options.build_tags())
  var totals = Totals {}, faulty = List<FaultyComment>()
  import_paths = module.packages()
  for done, import_path in import_paths {
    invariant every wanted in import_paths[..done] { check_package(import_path: wanted) returned _ }
    invariant totals.found() == report_finding.calls.size
    invariant printed(totals, options) == io.write_stdout.calls.size

    package = check_package(edit checker, module, import_path)
    for problem in package.problems { report.print_error(problem) }
    totals.add_package(package)
    faulty.append(report_package(options, package, edit list, edit totals))
  }

  report_faulty_comments(faulty, edit totals)
  report_unused_lines(options, list, totals)
  totals
}
