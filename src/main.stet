// errtrack [OPTIONS] [FOLDER]
//
// Reports the errors that are lost in the Go module in FOLDER.
import cli
import io
import settings
import ./accept_list
import ./check { check_module }
import ./go_module
import ./options { Options }
import ./report

fn main() -> u8 {
  // The exit code is 2 if a failure stopped the check, or a package had a problem.
  claim if check_module failed _ { result == 2 }
  claim every check.check_package returned package { package.problems.is_empty() or result == 2 }

  // Otherwise it says whether there was a finding that counts, or a faulty comment.
  claim every check_module returned totals {
    if totals.broken_packages == 0 {
      result == if totals.findings == 0 and totals.faulty_comments == 0 { 0 } else { 1 }
    }
  }

  options = cli.read<Options>("errtrack") catch e { return cli.report(e) }
  totals = check_module(options) catch e {
    return match e {
      go_module.NoModulePath(_) => io.report(2, "errtrack: go.mod doesn't give the module's path")
      accept_list.FaultyList(faulty) => {
        report.print_error("errtrack: {faulty.message}")
        2
      }
      io.Error(failure) => io.report(2, "errtrack: {failure}")
      settings.Invalid(failure) => io.report(2, "errtrack: {failure}")
    }
  }

  report.print_error("errtrack: {report.summary(totals)}")
  totals.exit_code()
}
