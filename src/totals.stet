// Counts what a check has seen, for its summary and its exit code.
import ./syntax { CheckedPackage }

pub data Totals {
  findings: Size = 0,
  accepted: Size = 0,
  faulty_comments: Size = 0,
  routine_findings: Size = 0,  // those that weren't shown
  files_checked: Size = 0,
  files_left_out: Size = 0,
  broken_packages: Size = 0,
  cgo_packages: Size = 0,
}

// This leaves out its findings and its comments, which are counted as they're reported.
pub fn Totals.add_package(edit self, package: CheckedPackage) {
  if not package.problems.is_empty() { @broken_packages += 1 }
  if package.is_checked_in_part { @cgo_packages += 1 }
  @files_checked += package.files_checked
  @files_left_out += package.files_left_out
}

pub fn Totals.exit_code(self) -> u8 {
  if @broken_packages > 0 { 2 } else if @findings > 0 or @faulty_comments > 0 { 1 } else { 0 }
}

pub spec fn Totals.found(self) -> Int { @findings + @accepted + @routine_findings }
