// Asks go/parser and go/types about a package. syntax.go answers the port.
import glue
import ./go_module { Package }
import ./tree { Comment, Declaration }

pub data CheckedPackage {
  problems: List<Text>,             // Why it couldn't be parsed or type-checked.
  declarations: List<Declaration>,  // There are none if there's a problem.
  comments: List<Comment>,          // Nor are there any of these.
  files_checked: Size,
  is_checked_in_part: Bool,  // It imports "C", so some of its values have no known type.
  files_left_out: Size,      // Their build constraints aren't met.
}

// Remembers the types of the packages that have been imported so far.
pub foreign type Checker

pub port Syntax {
  Checker.new(build_tags: [Text]) -> Checker

  // The Go side can't open files, so it calls `find` for each package that it needs.
  Checker.check(
    edit self,
    import_path: Str,
    find: fn(Str) -> Package? fails glue.Stopped,
  ) -> CheckedPackage
}
