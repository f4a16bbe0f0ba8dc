// errtrack [OPTIONS] [FOLDER]
//
// Reports the errors that are lost in the Go module in FOLDER.
import cli
import io
import printf
import settings
import ./findings
import ./go_module { Module }
import ./report
import ./syntax { Checker }

// Shows where the errors that a Go module's calls return are lost. Reads Go's standard library
// from $GOROOT, or else from /usr/local/go.
data Options {
  folder: cli.File?,  // the folder that has go.mod, if it isn't this one
  all: Bool,          // also show prints to the console or to memory whose errors are ignored
  tests: Bool,        // also check the _test.go files
  tags: Text = "",    // build tags, with commas between them
}

Options is cli.Cli { folder as "FOLDER", tags as "--tags TAGS" }

data Totals {
  findings: Size = 0,
  routine_findings: Size = 0,  // those that weren't shown
  files_checked: Size = 0,
  files_left_out: Size = 0,
  broken_packages: Size = 0,
}

fn Totals.summary(self) -> Text {
  var summary = @findings.with_noun("finding", "findings")
  summary.add(" in {@files_checked.with_noun("file", "files")}")
  if @routine_findings > 0 {
    summary.add("; --all shows {@routine_findings.with_commas()} more")
  }

  if @files_left_out > 0 {
    summary.add("; build constraints left out {@files_left_out.with_noun("file", "files")}")
  }

  if @broken_packages > 0 {
    summary.add("; {@broken_packages.with_noun("package", "packages")} couldn't be checked")
  }

  summary
}

fn Totals.exit_code(self) -> u8 {
  if @broken_packages > 0 { 2 } else if @findings > 0 { 1 } else { 0 }
}

fn print_error(message: Str) { io.print_error(printf.replace_control_chars(message)) }

fn check_module(options: Options) -> Totals {
  standard_library = settings.path("GOROOT/src") else "/usr/local/go/src"
  module = Module.open(options.folder?.path() else ".", standard_library, options.tests)
  tags = options.tags.split(',').map(tag => copy tag.trim())
  var checker = Checker.new(tags), totals = Totals {}
  for import_path in module.packages() {
    package = checker.check(import_path, imported => module.find(imported))
    for problem in package.problems { print_error(problem) }
    if not package.problems.is_empty() { totals.broken_packages += 1 }
    for declaration in package.declarations {
      for finding in findings.find(declaration) {
        if finding.is_routine and not options.all {
          totals.routine_findings += 1
        } else {
          io.write_stdout(report.render(finding))
          totals.findings += 1
        }
      }
    }

    totals.files_checked += package.files_checked
    totals.files_left_out += package.files_left_out
  }

  totals
}

fn main() -> u8 {
  options = cli.read<Options>("errtrack") catch e { return cli.report(e) }
  totals = check_module(options) catch e {
    return match e {
      go_module.NoModulePath(_) => io.report(2, "errtrack: go.mod doesn't give the module's path")
      io.Error(failure) => io.report(2, "errtrack: {failure}")
      settings.Invalid(failure) => io.report(2, "errtrack: {failure}")
    }
  }

  print_error("errtrack: {totals.summary()}")
  totals.exit_code()
}
