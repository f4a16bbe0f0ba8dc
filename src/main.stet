// errtrack [OPTIONS] [FOLDER]
//
// Reports the errors that are lost in the Go module in FOLDER.
import cli
import io
import printf
import settings
import ./accept_list { AcceptList, covers }
import ./comments { Comments, FaultyComment, accepts }
import ./findings { Finding }
import ./go_module { Module }
import ./report
import ./syntax { CheckedPackage, Checker }
import ./totals { Totals }

// Shows where the errors that a Go module's calls return are lost. Reads Go's standard library
// from $GOROOT, or else from /usr/local/go.
data Options {
  folder: cli.File?,  // the folder that has go.mod, if it isn't this one
  all: Bool,          // also show prints to the console or to memory whose errors are ignored
  accept: cli.File?,  // accept the drops of the calls that this file lists
  accepted: Bool,     // also show the accepted findings, with their reasons
  tests: Bool,        // also check the _test.go files
  tags: Text = "",    // build tags, with commas between them
}

Options is cli.Cli {
  folder as "FOLDER", accept as "--accept FILE", tags as "--tags TAGS"
}

fn print_error(message: Str) { io.print_error(printf.replace_control_chars(message)) }

// A claim can't see how `Checker.check` ends, since it takes a function, so they name this.
fn check_package(edit checker: Checker, module: Module, import_path: Str) -> CheckedPackage {
  checker.check(import_path, imported => module.find(imported))
}

data FaultyList { message: Text }

fn read_list(file: cli.File) -> List<accept_list.Entry> {
  text = io.read_text(file.path())
  accept_list.parse(text) catch e {
    fail FaultyList { message: "{file.text()}:{e.line}: {e.name} has no reason" }
  }
}

spec fn printed(totals: Totals, options: Options) -> Int {
  totals.findings + totals.faulty_comments + if options.accepted { totals.accepted } else { 0 }
}

fn report_finding(
  options: Options,
  finding: Finding,
  edit comments: Comments,
  edit list: AcceptList,
  edit totals: Totals,
) {
  spec is_named = (any comment in (old comments).all { accepts(comment, finding) })
    or any entry in (old list).entries { covers(entry, finding) }

  // It's counted once, and as accepted just if a comment or a line names it.
  claim if succeeds {
    totals.found() == (old totals).found() + 1
      and totals.accepted == old totals.accepted + if is_named { 1 } else { 0 }
  }

  // Any other is counted and printed as it would be with no comments and no list.
  claim if succeeds and not is_named {
    if options.all or not finding.is_routine {
      totals.findings == old totals.findings + 1 and io.printed() == report.render(finding).bytes
    } else {
      totals.routine_findings == old totals.routine_findings + 1 and io.write_stdout never called
    }
  }

  listed = list.accept(finding)  // Its line is in use even if a comment's reason wins.
  if (comments.accept(finding) else listed) is some(reason) {
    if options.accepted { io.write_stdout(report.render(finding, reason)) }
    totals.accepted += 1
  } else if finding.is_routine and not options.all {
    totals.routine_findings += 1
  } else {
    io.write_stdout(report.render(finding))
    totals.findings += 1
  }
}

fn findings_in(package: CheckedPackage) -> List<Finding> {
  package.declarations.flat_map(findings.find)
}

// Returns the package's faulty comments, which are printed later.
fn report_package(
  options: Options,
  package: CheckedPackage,
  edit list: AcceptList,
  edit totals: Totals,
) -> List<FaultyComment> {
  // The counts grow by the number of findings, whatever is accepted.
  claim if succeeds {
    totals.found() == (old totals).found() + findings_in(package).size
  }

  var comments = Comments(package.comments)
  for done, finding in findings_in(package) {
    invariant totals.found() == (old totals).found() + done and report_finding.calls.size == done
    invariant printed(totals, options) == printed(old totals, options) + io.write_stdout.calls.size

    report_finding(options, finding, edit comments, edit list, edit totals)
  }

  for declaration in package.declarations { comments.excuse_unreachable(declaration) }
  comments.faulty()
}

fn check_module(options: Options) -> Totals {
  // Each package that was listed is checked, and no failure is swallowed.
  claim if succeeds {
    any Module.packages returned listed {
      every wanted in listed { check_package(import_path: wanted) returned _ }
    }
  }

  claim if succeeds { check_package never failed and io.write_stdout never failed }
  claim if succeeds and options.accept is not none { read_list returned _ }

  claim after check_package returned checked {
    fails or report_package(package: checked) returned _
  }

  // The totals say what happened.
  claim if succeeds { result.found() == report_finding.calls.size }
  claim if succeeds { io.write_stdout.calls.size == printed(result, options) }

  claim if succeeds {
    (result.broken_packages == 0)
      == every check_package returned package { package.problems.is_empty() }
  }

  var list = AcceptList(if options.accept is some(file) { read_list(file) } else { [] })
  standard_library = settings.path("GOROOT/src") else "/usr/local/go/src"
  module = Module.open(options.folder?.path() else ".", standard_library, options.tests)
  tags = options.tags.split(',').map(tag => copy tag.trim())
  var checker = Checker.new(tags), totals = Totals {}, faulty = List<FaultyComment>()
  import_paths = module.packages()
  for done, import_path in import_paths {
    invariant every wanted in import_paths[..done] { check_package(import_path: wanted) returned _ }
    invariant totals.found() == report_finding.calls.size
    invariant printed(totals, options) == io.write_stdout.calls.size

    package = check_package(edit checker, module, import_path)
    for problem in package.problems { print_error(problem) }
    totals.add_package(package)
    faulty.append(report_package(options, package, edit list, edit totals))
  }

  faulty.sort_by(found => (found.comment.covers.file[..], found.comment.at))
  for found in faulty {
    invariant totals.found() == report_finding.calls.size
    invariant printed(totals, options) == io.write_stdout.calls.size

    io.write_stdout(report.render_faulty(found))
    totals.faulty_comments += 1
  }

  // A package that wasn't checked may be the one that needs a line.
  if options.accept is some(file) and totals.broken_packages == 0 {
    for entry in list.unused() {
      print_error("{file.text()}:{entry.line}: {entry.name} accepts nothing")
    }
  }

  totals
}

fn main() -> u8 {
  // The exit code is 2 if a failure stopped the check, or a package had a problem.
  claim if check_module failed _ { result == 2 }
  claim every check_package returned package { package.problems.is_empty() or result == 2 }

  // Otherwise it says whether there was a finding that counts, or a faulty comment.
  claim every check_module returned totals {
    if totals.broken_packages == 0 {
      result == if totals.findings == 0 and totals.faulty_comments == 0 { 0 } else { 1 }
    }
  }

  options = cli.read<Options>("errtrack") catch e { return cli.report(e) }
  totals = check_module(options) catch e {
    return match e {
      go_module.NoModulePath(_) => io.report(2, "errtrack: go.mod doesn't give the module's path")
      FaultyList(faulty) => {
        print_error("errtrack: {faulty.message}")
        2
      }
      io.Error(failure) => io.report(2, "errtrack: {failure}")
      settings.Invalid(failure) => io.report(2, "errtrack: {failure}")
    }
  }

  print_error("errtrack: {report.summary(totals)}")
  totals.exit_code()
}
